import recurrence { Exclusion }
import ./helpers { at, dates, end_of_time, first, series_of }

test "an excluded occurrence isn't replaced by another" {
  series = series_of("FREQ=DAILY;COUNT=3", "2027-01-01T09:00", [:at(at("2027-01-01T09:00"))])
  expect dates(first(series, 9)) == "2027-01-02 2027-01-03"
}

test "an excluded time that isn't an occurrence changes nothing" {
  excluded = at(each("2027-01-01", "2027-01-01T09:00:00.001", "2026-12-31T09:00"))
  series = series_of("FREQ=DAILY;COUNT=2", "2027-01-01T09:00", [:at(excluded)])
  expect dates(first(series, 9)) == "2027-01-01 2027-01-02"
}

test "an excluded date takes all of its occurrences, and each uses up the count" {
  series = series_of("FREQ=HOURLY;COUNT=26", "1969-12-30T23:00", [:on(at("1969-12-31").date)])
  expect first(series, 9) == ["1969-12-30T23:00", "1970-01-01T00:00"].map(at)
}

test "a series whose last occurrence is excluded still ends" {
  var search = series_of("FREQ=DAILY;COUNT=1", "2027-01-01", [:at(at("2027-01-01"))]).occurrences()
  expect search.next(end_of_time) == :ended
}

test "ten years of excluded dates are passed a day at a time, and not a second at a time" {
  decade = at("2020-01-01").date.through(at("2029-12-31").date).map(date => Exclusion.on(date))
  expect first(series_of("FREQ=SECONDLY", "2020-01-01", decade), 1) == [at("2030-01-01")]
}
