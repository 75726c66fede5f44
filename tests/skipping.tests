import ./helpers { at, dates, end_of_time, series_of }

test "a window includes both of its ends" {
  series = series_of("FREQ=WEEKLY;INTERVAL=2", "2000-01-07T09:00")
  expect dates(series.between(at("2027-01-08T09:00"), at("2027-02-05T09:00")).list())
    == "2027-01-15 2027-01-29"
  expect dates(series.between(at("2027-01-15T09:00"), at("2027-01-29T09:00")).list())
    == "2027-01-15 2027-01-29"
  expect series.between(at("2027-01-15T09:00:00.001"), at("2027-01-29T08:59:59.999")).count() == 0
  expect series.between(at("2028-01-01"), at("2027-01-01")).count() == 0
}

test "occurrences that are skipped use up the count" {
  series = series_of("FREQ=MONTHLY;COUNT=3", "2027-01-31")
  expect dates(series.between(at("2027-04-01"), end_of_time).list()) == "2027-05-31"

  var search = series.occurrences()
  search.skip_to(end_of_time)
  expect search.next(end_of_time) == :ended
}

test "skipping never goes back" {
  var search = series_of("FREQ=DAILY;COUNT=2", "2027-01-01").occurrences()
  for expected in ["2027-01-01", "2027-01-02"] {
    search.skip_to(at("2026-01-01"))
    expect search.next(end_of_time) == :found(at(expected))
  }
}

test "a billion occurrences are skipped without being listed" {
  series = series_of("FREQ=SECONDLY;COUNT=1000000001", "1970-01-01")
  last = at("2001-09-09T01:46:40")
  expect series.between(last, end_of_time).list() == [last]
}
