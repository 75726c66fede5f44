// Events that start on a date, from programs that write their other values as times in UTC.

import recurrence { EventLines, ReadError }
import zone { LocalTime, Zone }
import ./helpers { first, new_york, times, tokyo }

fn listed(text: Str, time_zone: Zone?) -> List<LocalTime> {
  first(EventLines.parse(text).to_series(time_zone), 9)
}

fn all_day(until: Str, line: Str) -> Text {
  "DTSTART;VALUE=DATE:20270301\nRRULE:FREQ=DAILY;UNTIL={until}\n{line}"
}

test "the first or last second of a day in UTC is read as that date, and needs no zone" {
  time_zone = each(some(new_york()), some(tokyo()), none)
  clock = each("T000000Z", "T235959Z")
  text = all_day("20270303{each("T000000Z", "T235959Z")}", "EXDATE:20270302{clock}")
  expect listed(text, time_zone) == times("03-01 03-03")
  expect listed("{text}\nRDATE:20270310{clock}", time_zone) == times("03-01 03-03 03-10")
}

test "any other time in UTC is converted, and needs the zone" {
  text = all_day("20270302T150000Z", "EXDATE:20270301T150000Z")
  expect listed(text, tokyo()) == times("03-01 03-03")
  expect listed(text, none) fails ReadError.bad_line(_, :zone_needed)

  until = each("20270303T000001Z", "20270303T235958Z", "20270303T235960Z")
  expect listed(all_day(until, ""), none) fails ReadError.bad_line(_, :zone_needed)
}

test "so is midnight in UTC, if the start has a time" {
  text = "DTSTART:20270301T190000\nRRULE:FREQ=DAILY;COUNT=3\nEXDATE:20270302T000000Z"
  expect listed(text, new_york()) == times("03-02T19:00 03-03T19:00")
}

test "a local time is still a time" {
  expect listed(all_day("20270302", "EXDATE:20270302T235959\nRDATE:20270305T235959"), none)
    == times("03-01 03-02 03-05T23:59:59")
}
