import recurrence { Exclusion, ReachedHorizon, Rule, Series, SeriesError }
import ./helpers { at, end_of_time, first, series_of, times }

fn lessons() -> Series {
  extras = "04-07T14:00 03-08T09:00 02-24T14:00 03-10T14:00 04-07T14:00"
  series_of("FREQ=WEEKLY;COUNT=3", "2027-03-01T09:00", [:on(at("2027-03-10").date)], extras)
}

test "extra times are listed among the rule's, once each, unless they're excluded" {
  expect first(lessons(), 9) == times("02-24T14:00 03-01T09:00 03-08T09:00 03-15T09:00 04-07T14:00")
}

test "a series hasn't ended while an extra time remains" {
  var search = lessons().occurrences()
  search.skip_to(at("2027-03-15"))
  expect search.next(at("2027-03-31")) == :found(at("2027-03-15T09:00"))
  expect search.next(at("2027-03-31")) == :reached_horizon
  expect search.next(at("2027-04-07T13:59:59.999")) == :reached_horizon
  expect search.next(at("2027-04-07T14:00")) == :found(at("2027-04-07T14:00"))
  expect search.next(at("2027-03-31")) == :ended
}

test "an extra time that's canceled or skipped doesn't keep a series from ending" {
  canceled: List<Exclusion> = [:at(at("2027-06-01"))]
  var search = series_of("FREQ=DAILY;COUNT=1", "2027-03-01", canceled, "05-01 06-01").occurrences()
  search.skip_to(at("2027-05-01T00:00:00.001"))
  expect search.next(at("2027-03-02")) == :ended
}

test "a rule that gives nothing still has its extra times" {
  series = series_of("FREQ=DAILY;UNTIL=20270101", "2027-03-01", extras: "04-01 02-01")
  expect first(series, 9) == times("02-01 04-01")
}

test "extra times may be at either end of the calendar" {
  ends = ["0000-01-01", "9999-12-31T23:59:59"].map(at)
  series = Series(Rule.parse("FREQ=DAILY;COUNT=1"), at("2027-03-01"), extra_times: ends)
  expect series.between(ends[0], end_of_time).list() == [ends[0], series.start, ends[1]]
}

expect series_of(
  "FREQ=DAILY",
  "2027-03-01",
  extras: "03-02 03-03T09:00:00.5",
) fails SeriesError.fractional_extra_time

fn halves_at(series: Series, cut: Str, horizon: Str = "2027-12-31") -> (Series, Series) {
  halves = series.split(at(cut), at(horizon))
  (halves.earlier else panic("there's an earlier half"), halves.later else panic("and a later one"))
}

test "a half starts on its rule's first occurrence, and has the extra times on its side" {
  (earlier, later) = halves_at(lessons(), "2027-03-02")
  expect earlier.start == at("2027-03-01T09:00") and later.start == at("2027-03-08T09:00")
  expect first(earlier, 9) == times("02-24T14:00 03-01T09:00")
  expect first(later, 9) == times("03-08T09:00 03-15T09:00 04-07T14:00")
  expect earlier.extra_times == times("02-24T14:00") and later.extra_times.size == 4
}

test "a half with only extra times starts on the first, even past the horizon" {
  (_, later) = halves_at(lessons(), "2027-03-20", each("2027-12-31", "2027-03-21"))
  expect later.rule.text() == "FREQ=DAILY;COUNT=1" and later.start == at("2027-04-07T14:00")
  expect first(later, 9) == times("04-07T14:00")

  (earlier, _) = halves_at(lessons(), "2027-03-01T09:00")
  expect earlier.rule == later.rule and first(earlier, 9) == [earlier.start]
}

test "a canceled extra time doesn't start a half" {
  series =
    series_of("FREQ=DAILY;COUNT=1", "2027-03-01", [:at(at("2027-04-01"))], "04-02 04-01 02-01")
  expect halves_at(series, "2027-03-20").1.start == at("2027-04-02")

  all_canceled = Series(series.rule, series.start, series.exclusions, none, times("04-01"))
  expect all_canceled.split(at("2027-03-20"), end_of_time).later is none
}

test "an extra time doesn't save a split whose horizon is too near for the rule" {
  series = series_of("FREQ=YEARLY", "2027-03-01", extras: "05-01")
  expect series.split(at("2027-04-01"), at("2027-12-31")) fails ReachedHorizon { .. }
}
