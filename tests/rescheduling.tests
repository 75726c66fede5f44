import recurrence { EventLines, Exclusion, Form, RescheduleError, Rule, Series }
import time { Date }
import zone { LocalTime }
import ./helpers { at, first, series_of, times }
import ./model { moment }
import ./samples { Sample }

fn lessons(take exclusions: List<Exclusion> = [], extras: Str = "") -> Series {
  series_of("FREQ=WEEKLY;COUNT=3", "2027-03-01T09:00", exclusions, extras)
}

test "a lesson can be put off, and put back" {
  put_off = lessons().rescheduled(at("2027-03-08T09:00"), at("2027-03-17T14:00"))
  expect first(put_off, 9) == times("03-01T09:00 03-15T09:00 03-17T14:00")
  expect put_off.rescheduled(at("2027-03-17T14:00"), at("2027-03-08T09:00")) == lessons()
}

test "an occurrence that's given several times leaves its old time altogether" {
  changed =
    lessons(extras: "03-08T09:00 03-08T09:00").rescheduled(at("2027-03-08T09:00"), at("2027-02-01"))
  expect first(changed, 9) == times("02-01 03-01T09:00 03-15T09:00")
}

test "an occurrence can go to a canceled time, whether or not anything was there" {
  new_time = at("2027-{each("03-15T09:00", "03-16T09:00", "03-22T09:00")}")
  series = lessons(
    [:at(new_time), :at(at("2027-03-15T09:00")), :at(at("2027-03-16T09:00"))],
    "03-16T09:00",
  )
  expect first(series.rescheduled(at("2027-03-08T09:00"), new_time), 9) == [series.start, new_time]
}

fn refusal(series: Series, old_time: LocalTime, new_time: LocalTime) -> Text? {
  _ = series.rescheduled(old_time, new_time) catch problem { return "{problem}" }
  none
}

test "a refusal gives its reason" {
  (old_time, new_time, reason) = each(
    ("03-09T09:00", "03-17", "nothing occurs at 2027-03-09T09:00:00"),
    ("03-01T09:00", "03-17", "nothing occurs at 2027-03-01T09:00:00"),
    ("03-22T09:00", "03-17", "nothing occurs at 2027-03-22T09:00:00"),
    ("03-08T09:00:00.001", "03-17", "nothing occurs at 2027-03-08T09:00:00.001"),
    ("03-08T09:00", "03-15T09:00", "there's already an occurrence at 2027-03-15T09:00:00"),
    ("03-08T09:00", "03-08T09:00", "there's already an occurrence at 2027-03-08T09:00:00"),
    ("03-08T09:00", "03-20T14:00", "there's already an occurrence at 2027-03-20T14:00:00"),
    ("03-08T09:00", "03-01T14:00", "all of 2027-03-01 is excluded"),
    ("03-08T09:00", "03-17T14:00:00.5", "an occurrence can only be rescheduled to a whole second"),
  )

  series = lessons([:on(at("2027-03-01").date)], "03-20T14:00")
  expect refusal(series, at("2027-{old_time}"), at("2027-{new_time}")) == reason
}

test "an all-day event that has been saved can have a rescheduling undone" {
  weeks = "DTSTART;VALUE=DATE:20270301\r\nRRULE:FREQ=WEEKLY;COUNT=3\r\n"
  text = EventLines.parse(weeks)
    .to_series()
    .rescheduled(at("2027-03-08"), at("2027-03-10"))
    .to_lines(:date)
  expect text == "{weeks}RDATE;VALUE=DATE:20270310\r\nEXDATE;VALUE=DATE:20270308\r\n"

  saved = EventLines.parse(text).to_series()
  expect refusal(saved, at("2027-03-10"), at("2027-03-08T14:00")) == "all of 2027-03-08 is excluded"
  undone = saved.rescheduled(at("2027-03-10"), at("2027-03-08"))
  expect first(undone, 9) == times("03-01 03-08 03-15") and undone.to_lines(:date) == weeks
}

test "an occurrence can go to the one time that an excluded date cancels, extra or not" {
  (new_time, extras) = each(
    ("03-08T09:00", ""),
    ("03-08T09:00", "03-08T09:00"),
    ("03-09T14:00", "03-09T14:00 03-09T14:00"),
  )
  wanted = at("2027-{new_time}")
  series = lessons([:on(wanted.date), :at(wanted), :on(wanted.date)], extras)
  changed = series.rescheduled(series.start, wanted)
  expect first(changed, 9).has(wanted) and changed.exclusions == [:at(series.start)]
}

test "it can't go to a date that cancels several times, or none" {
  exclusions = times("03-02 03-09").map(one => Exclusion.on(one.date))
  (rule, extras, new_time) = each(
    ("FREQ=DAILY;COUNT=6;BYHOUR=9,17", "03-02T12:00", "03-02T09:00"),
    ("FREQ=DAILY;COUNT=6;BYHOUR=9,17", "03-02T12:00", "03-09T09:00"),
    ("FREQ=DAILY", "03-02T12:00", "03-02T09:00"),
    ("FREQ=DAILY", "03-02T12:00", "03-02T12:00"),
  )

  (series, wanted) =
    (series_of(rule, "2027-03-01T09:00", exclusions, extras), at("2027-{new_time}"))
  expect refusal(series, series.start, wanted) == "all of {wanted.date} is excluded"
}

// Returns the model's times on a date, as if nothing were excluded.
fn scheduled_on(sample: Sample, date: Date) -> List<LocalTime> {
  series = sample.series
  model.occurrences(
    series.rule,
    series.start,
    [],
    sample.time_zone,
    recurrence.end_of(date),
    series.extra_times,
  ).filter(one => one.date == date)
}

fn expect_one_swapped(sample: Sample, old_time: LocalTime, new_time: LocalTime) {
  (series, before) = (sample.series, sample.expected)
  is_free = new_time.time.ms == 0
    and not before.has(new_time)
    and (not series.exclusions.has(:on(new_time.date))
      or scheduled_on(sample, new_time.date) == [new_time])
  expect (refusal(series, old_time, new_time) is none) == (before.has(old_time) and is_free)
  changed = series.rescheduled(old_time, new_time) catch RescheduleError(_) { return }
  expected = (before.filter(one => one != old_time) + [new_time]).sorted_by(moment)
  expect first(changed, before.size + 1, sample.horizon) == expected
  expect first(changed.rescheduled(new_time, old_time), before.size + 1, sample.horizon) == before
}

test "rescheduling swaps one of the model's occurrences for another, and can be undone" (
  seed: Int,
) {
  sample = samples.draw(seed).with_extras(seed)
  places = sample.cuts() + sample.series.extra_times
  for index, old_time in places {
    expect_one_swapped(sample, old_time, places[(index * 7 + 3) % places.size])
  }
}

test "a rescheduling can be undone after the series is saved, in any form" (seed: Int) {
  sample = samples.draw(seed).with_extras(seed)
  days = sample.all_day() else return
  rule = Rule { ..days.rule, end: :count(9) }
  series = Series(rule, days.start, days.exclusions, none, days.extra_times)
  (before, new_time) = (first(series, 20, sample.horizon), at("1800-01-01"))
  for form in [Form.date, :local, :utc, :zoned("Some/Where")] {
    for old_time in before {
      saved = EventLines.parse(series.rescheduled(old_time, new_time).to_lines(form)).to_series()
      expect first(saved.rescheduled(new_time, old_time), 20, sample.horizon) == before
    }
  }
}
