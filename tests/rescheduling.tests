import recurrence { Exclusion, RescheduleError, Series }
import zone { LocalTime }
import ./helpers { at, first, series_of, times }
import ./model { moment }
import ./samples { Sample }

fn lessons(take exclusions: List<Exclusion> = [], extras: Str = "") -> Series {
  series_of("FREQ=WEEKLY;COUNT=3", "2027-03-01T09:00", exclusions, extras)
}

test "a lesson can be put off, and put back" {
  put_off = lessons().rescheduled(at("2027-03-08T09:00"), at("2027-03-17T14:00"))
  expect first(put_off, 9) == times("03-01T09:00 03-15T09:00 03-17T14:00")
  expect put_off.rescheduled(at("2027-03-17T14:00"), at("2027-03-08T09:00")) == lessons()
}

test "an occurrence that's given several times leaves its old time altogether" {
  changed =
    lessons(extras: "03-08T09:00 03-08T09:00").rescheduled(at("2027-03-08T09:00"), at("2027-02-01"))
  expect first(changed, 9) == times("02-01 03-01T09:00 03-15T09:00")
}

test "an occurrence can go to a canceled time, whether or not anything was there" {
  new_time = at("2027-{each("03-15T09:00", "03-16T09:00", "03-22T09:00")}")
  series = lessons(
    [:at(new_time), :at(at("2027-03-15T09:00")), :at(at("2027-03-16T09:00"))],
    "03-16T09:00",
  )
  expect first(series.rescheduled(at("2027-03-08T09:00"), new_time), 9) == [series.start, new_time]
}

fn refusal(series: Series, old_time: LocalTime, new_time: LocalTime) -> Text? {
  _ = series.rescheduled(old_time, new_time) catch problem { return "{problem}" }
  none
}

test "a refusal gives its reason" {
  (old_time, new_time, reason) = each(
    ("03-09T09:00", "03-17", "nothing occurs at 2027-03-09T09:00:00"),
    ("03-01T09:00", "03-17", "nothing occurs at 2027-03-01T09:00:00"),
    ("03-22T09:00", "03-17", "nothing occurs at 2027-03-22T09:00:00"),
    ("03-08T09:00:00.001", "03-17", "nothing occurs at 2027-03-08T09:00:00.001"),
    ("03-08T09:00", "03-15T09:00", "there's already an occurrence at 2027-03-15T09:00:00"),
    ("03-08T09:00", "03-08T09:00", "there's already an occurrence at 2027-03-08T09:00:00"),
    ("03-08T09:00", "03-20T14:00", "there's already an occurrence at 2027-03-20T14:00:00"),
    ("03-08T09:00", "03-01T14:00", "all of 2027-03-01 is excluded"),
    ("03-08T09:00", "03-17T14:00:00.5", "an occurrence can only be rescheduled to a whole second"),
  )

  series = lessons([:on(at("2027-03-01").date)], "03-20T14:00")
  expect refusal(series, at("2027-{old_time}"), at("2027-{new_time}")) == reason
}

fn expect_one_swapped(sample: Sample, old_time: LocalTime, new_time: LocalTime) {
  (series, before) = (sample.series, sample.expected)
  is_free = new_time.time.ms == 0
    and not before.has(new_time)
    and not series.exclusions.has(:on(new_time.date))
  expect (refusal(series, old_time, new_time) is none) == (before.has(old_time) and is_free)
  changed = series.rescheduled(old_time, new_time) catch RescheduleError(_) { return }
  expected = (before.filter(one => one != old_time) + [new_time]).sorted_by(moment)
  expect first(changed, before.size + 1, sample.horizon) == expected
  expect first(changed.rescheduled(new_time, old_time), before.size + 1, sample.horizon) == before
}

test "rescheduling swaps one of the model's occurrences for another, and can be undone" (
  seed: Int,
) {
  sample = samples.draw(seed).with_extras(seed)
  places = sample.cuts() + sample.series.extra_times
  for index, old_time in places {
    expect_one_swapped(sample, old_time, places[(index * 7 + 3) % places.size])
  }
}
