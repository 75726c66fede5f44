// An event that starts in UTC, from a caller who passes their own zone to every call.

import recurrence { EventLines, Series }
import zone { Zone }
import ./helpers { at, end_of_time, new_york, times, tokyo }
import ./model { moment }

fn calls(time_zone: Zone) -> Series {
  EventLines.parse("DTSTART:20270301T140000Z\nRRULE:FREQ=WEEKLY;UNTIL=20270308T140000Z")
    .to_series(time_zone)
}

fn rings(series: Series, time_zone: Zone) -> List<Moment> {
  series.instants_between(time_zone, Moment.epoch(), moment(end_of_time)).list()
}

fn utc(text: Str) -> List<Moment> { times(text).map(moment) }

test "an event in UTC rings at its own times, whatever zone is passed" {
  series = calls(each(new_york(), tokyo()))
  expect rings(series, each(new_york(), tokyo())) == utc("03-01T14:00 03-08T14:00")
}

test "its halves stay in UTC" {
  halves = calls(new_york()).split(at("2027-03-02"), end_of_time)
  expect rings(try halves.earlier, new_york()) == utc("03-01T14:00")
  expect rings(try halves.later, new_york()) == utc("03-08T14:00")
}

test "it's moved on UTC's clock, and needs no zone for that" {
  time_zone: Zone? = if each(true, false) { new_york() } else { none }
  moved = calls(new_york()).moved_to(at("2027-03-01T15:00").time, time_zone)
  expect moved.rule.text() == "FREQ=WEEKLY;UNTIL=20270308T150000Z"
  expect rings(moved, new_york()) == utc("03-01T15:00 03-08T15:00")
}

test "it stays in UTC when an occurrence is rescheduled" {
  changed = calls(new_york()).rescheduled(at("2027-03-08T14:00"), at("2027-03-16T10:00"))
  expect rings(changed, new_york()) == utc("03-01T14:00 03-16T10:00")
}
