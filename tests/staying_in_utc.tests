// An event that starts in UTC, from a caller who passes their own zone to every call.

import recurrence { EventLines, Series, Until }
import time
import zone { Offset, Zone }
import ./helpers {
  HoursAhead, at, end_of_time, first, fixed_zone, new_york, rebuilt, rings, times, tokyo, utc,
}
import ./model { moment }
import ./samples

fn calls(time_zone: Zone) -> Series {
  EventLines.parse("DTSTART:20270301T140000Z\nRRULE:FREQ=WEEKLY;UNTIL=20270308T140000Z")
    .to_series(time_zone)
}

test "an event in UTC rings at its own times, whatever zone is passed" {
  series = calls(each(new_york(), tokyo()))
  expect rings(series, each(new_york(), tokyo())) == utc("03-01T14:00 03-08T14:00")
}

test "its halves stay in UTC" {
  halves = calls(new_york()).split(at("2027-03-02"), end_of_time)
  expect rings(try halves.earlier, new_york()) == utc("03-01T14:00")
  expect rings(try halves.later, new_york()) == utc("03-08T14:00")
}

test "so does a half that has only an extra time" {
  series = EventLines.parse("DTSTART:20270301T140000Z\nRDATE:20270310T100000Z").to_series(tokyo())
  later = try series.split(at("2027-03-05"), end_of_time).later
  expect first(later, 9) == times("03-10T10:00")
  expect rings(rebuilt(later), tokyo()) == utc("03-10T10:00")
}

test "it's moved on UTC's clock, and needs no zone for that" {
  time_zone: Zone? = if each(true, false) { new_york() } else { none }
  moved = calls(new_york()).moved_to(at("2027-03-01T15:00").time, time_zone)
  expect moved.rule.text() == "FREQ=WEEKLY;UNTIL=20270308T150000Z"
  expect rings(moved, new_york()) == utc("03-01T15:00 03-08T15:00")
}

test "it stays in UTC when an occurrence is rescheduled" {
  changed = calls(new_york()).rescheduled(at("2027-03-08T14:00"), at("2027-03-16T10:00"))
  expect rings(changed, new_york()) == utc("03-01T14:00 03-16T10:00")
}

test "it stays in UTC when it's made again from its parts" {
  expect rebuilt(calls(new_york()), tokyo()).is_in_utc
}

type Edit = keep_earlier | keep_later | move(time.Hour) | reschedule
type Edits = List<Edit> where it.size <= 6

// Returns none if the edit is refused, or leaves nothing.
fn edited(series: Series, change: Edit, middle: zone.LocalTime, time_zone: Zone) -> Series? {
  {
    match change {
      :keep_earlier => series.split(middle, middle).earlier
      :keep_later => series.split(middle, middle).later
      :move(hour) => series.moved_to(time.TimeOfDay { ..middle.time, hour }, time_zone)
      :reschedule => series.rescheduled(middle, samples.plus(middle, -1s))
    }
  } catch _ {
    none
  }
}

test "however an event in UTC is edited, no zone makes any difference to it" (
  seed: Int,
  edits: Edits,
  hours_ahead: HoursAhead,
) {
  mine = fixed_zone(hours_ahead)
  for drawn in [samples.draw(seed), samples.draw_daily_among_changes(seed)] {
    (given, horizon) = (drawn.with_extras(seed).series, drawn.horizon)
    extras = given.extra_times.map(extra => "RDATE:{Until.utc(extra)}").join("\n")
    lines = EventLines.parse("DTSTART:{Until.utc(given.start)}\nRRULE:{given.rule}\n{extras}")
    var series = lines.to_series(mine)
    expect series == lines.to_series()
    for change in edits {
      listed = series.occurrences().through(horizon).list()
      middle = listed.get(listed.size / 2) else break
      changed = edited(series, change, middle, mine)
      expect changed == edited(series, change, middle, Zone.new_utc())
      series = changed else continue
      expect series.instants_between(mine, moment(at("1800-01-01")), moment(horizon)).list()
        == series.occurrences().through(horizon).map(moment)
    }
  }
}
