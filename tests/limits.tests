// The limits that README.md lists. Each answer may surprise a caller, and is meant to stay.

import recurrence { EventLines, MoveError, Rule, Series, WriteError }
import ./helpers {
  at, end_of_time, first, listed, new_york, rings, series_of, time_of_day, times, tokyo, utc,
}

test "moving a half that has only extra times moves the first of them" {
  (cut, expected) = each(
    ("2027-03-10", "03-15T18:00 04-07T14:00 04-08T10:00"),
    ("2027-03-20", "04-07T18:00 04-08T10:00"),
  )

  series = series_of("FREQ=WEEKLY;COUNT=3", "2027-03-01T09:00", extras: "04-07T14:00 04-08T10:00")
  later = try series.split(at(cut), end_of_time).later
  expect first(later.moved_to(time_of_day("18:00")), 9) == times(expected)
}

test "an hourly series has a gap of two hours when the clocks go back" {
  expect rings(series_of("FREQ=HOURLY;COUNT=4", "2027-11-07T00:00"), new_york())
    == utc("11-07T04:00 11-07T05:00 11-07T07:00 11-07T08:00")
}

test "a date as the start doesn't override BYHOUR, and an extra date takes the start's time" {
  text = """
    DTSTART;VALUE=DATE:20270301
    RRULE:FREQ=DAILY;COUNT=2;BYHOUR=9
    RDATE;VALUE=DATE:20270305
    """
  expect listed(text) == times("03-01T09:00 03-02T09:00 03-05T00:00")
  expect EventLines.parse(text).to_series().to_lines(:date) fails WriteError.not_all_day
}

test "near the end of 9999, a move is refused if no end can be written" {
  rule = Rule.parse("FREQ=DAILY;UNTIL=99991231T235959Z")
  series = Series(rule, at("2027-03-01T09:00"), [], new_york())
  expect series.moved_to(time_of_day("18:59:59"), new_york()).rule == rule
  expect series.moved_to(time_of_day("19:00"), new_york()) fails MoveError.no_such_end
}

test "a series in UTC has its end checked beside a TZID only if a zone is passed" {
  rule = "RRULE:FREQ=WEEKLY;UNTIL=20270308T150000Z"
  series = EventLines.parse("DTSTART:20270301T140000Z\n{rule}").to_series()
  expect series.to_lines(:zoned("America/New_York")).lines()
    == ["DTSTART;TZID=America/New_York:20270301T140000", rule]
  expect series.to_lines(:zoned("America/New_York"), new_york()) fails WriteError.end_moves_in_zone
  expect series.to_lines(:zoned("Asia/Tokyo"), tokyo()).lines()
    == ["DTSTART;TZID=Asia/Tokyo:20270301T140000", rule]
}
