import recurrence { Conflict, Rule, Series, SeriesError }
import ./helpers { at, dates, end_of_time, first, series_of }

test "the last Tuesday or Thursday of each month" {
  series = series_of("FREQ=MONTHLY;BYDAY=TU,TH;BYSETPOS=-1", "2027-01-01T09:00")
  expect first(series, 3) == ["2027-01-28T09:00", "2027-02-25T09:00", "2027-03-30T09:00"].map(at)
}

test "positions are counted in the whole period, even the part before the start" {
  series = series_of("FREQ=WEEKLY;BYDAY=MO,WE,FR;BYSETPOS=1", "2027-01-06")
  expect dates(first(series, 2)) == "2027-01-11 2027-01-18"
}

test "positions count times as well as days, and name each candidate once" {
  series = series_of("FREQ=MONTHLY;BYMONTHDAY=1,2;BYHOUR=9,17;BYSETPOS=-2,3,2,5", "2027-01-01")
  expect first(series, 3) == ["2027-01-01T17:00", "2027-01-02T09:00", "2027-02-01T17:00"].map(at)
}

test "week 1 belongs to its own year, even when it begins in December" {
  series = series_of("FREQ=YEARLY;INTERVAL=2;BYWEEKNO=1;BYDAY=MO", "2024-01-01")
  expect dates(first(series, 4)) == "2024-01-01 2025-12-29 2028-01-03 2029-12-31"

  from_december = Series(series.rule, at("2025-12-29"))
  expect dates(first(from_december, 3)) == "2025-12-29 2028-01-03 2029-12-31"
}

test "a search stops at its horizon, and carries on with a later one" {
  var search = series_of("FREQ=YEARLY", "2096-02-29T09:00").occurrences()
  expect search.next(at("2000-01-01")) == :reached_horizon
  expect search.next(at("2096-02-29T09:00")) == :found(at("2096-02-29T09:00"))
  expect search.next(at("2104-02-29T08:59:59.999")) == :reached_horizon
  expect search.next(at("2000-01-01")) == :reached_horizon
  expect search.next(end_of_time) == :found(at("2104-02-29T09:00"))
}

test "a rule that never occurs reaches the horizon" {
  rule = each(
    "FREQ=YEARLY;BYMONTH=2;BYMONTHDAY=30",
    "FREQ=MONTHLY;BYDAY=MO;BYSETPOS=6",
    "FREQ=SECONDLY;INTERVAL=2;BYSECOND=1",
  )

  var search = series_of(rule, "2027-01-01").occurrences()
  expect search.next(at("2127-01-01")) == :reached_horizon
}

test "periods may stick out of the calendar" {
  rule = each("FREQ=WEEKLY;BYDAY=FR,SU", "FREQ=YEARLY;BYWEEKNO=1,-1;BYDAY=FR,SU;WKST=FR")
  expect dates(first(series_of(rule, "0000-01-01"), 1)) == "0000-01-02"
  expect dates(first(series_of(rule, "9999-12-27"), 5)) == "9999-12-31"
}

test "the largest interval gives only the first period" {
  rule = Rule { frequency: each(recurrence.Frequency.all), interval: Int.max_value() }
  start = at(each("0000-01-01", "2027-01-01", "9999-12-31T23:59:59"))
  expect first(Series(rule, start), 2, start.plus(20_000h) else end_of_time) == [start]
}

test "a rule that's built by hand is checked too" {
  rule = Rule { frequency: :daily, by_position: [1] }
  expect Series(rule, at("2027-01-01")) fails Conflict.position_alone
}

expect series_of("FREQ=DAILY", "2027-01-01T09:00:00.5") fails SeriesError.fractional_start
