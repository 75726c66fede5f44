// Events that start on a date, from programs that write their other values as times in UTC.

import random { Rng }
import recurrence { EventLines, Exclusion, ReadError, Rule, Until }
import time { Date }
import zone { LocalTime, Offset, Zone }
import ./helpers { HoursAhead, first, fixed_zone, listed, new_york, time_of_day, times, tokyo }
import ./model
import ./samples

fn all_day(until: Str, line: Str) -> Text {
  "DTSTART;VALUE=DATE:20270301\nRRULE:FREQ=DAILY;UNTIL={until}\n{line}"
}

test "the first or last second of a day in UTC is read as that date, and needs no zone" {
  time_zone = each(some(new_york()), some(tokyo()), none)
  ending = each("T000000Z", "T235959Z")
  text = all_day("20270303{each("T000000Z", "T235959Z")}", "EXDATE:20270302{ending}")
  expect listed(text, time_zone) == times("03-01 03-03")
  expect listed("{text}\nRDATE:20270310{ending}", time_zone) == times("03-01 03-03 03-10")
}

test "any other time in UTC is converted, and needs the zone" {
  text = all_day("20270302T150000Z", "EXDATE:20270301T150000Z")
  expect listed(text, tokyo()) == times("03-01 03-03")
  expect listed(text, none) fails ReadError.bad_line(_, :zone_needed)

  until = each("20270303T000001Z", "20270303T235958Z", "20270303T235960Z")
  expect listed(all_day(until, ""), none) fails ReadError.bad_line(_, :zone_needed)
}

test "an end on a leap second in UTC is converted too, however it's written" {
  until = each("20270303T235960Z", "20270303T2359\r\n 60z")
  expect listed(all_day(until, ""), tokyo()) == times("03-01 03-02 03-03 03-04")
}

test "so is midnight in UTC, if the start has a time" {
  text = "DTSTART:20270301T190000\nRRULE:FREQ=DAILY;COUNT=3\nEXDATE:20270302T000000Z"
  expect listed(text, new_york()) == times("03-02T19:00 03-03T19:00")
}

test "a local time is still a time" {
  expect listed(all_day("20270302", "EXDATE:20270302T235959\nRDATE:20270305T235959"), none)
    == times("03-01 03-02 03-05T23:59:59")
}

test "an exclusion can't be on a leap second, or be a time on a line of dates" {
  expect listed(all_day("20270303", "EXDATE:20270302T235960Z"), tokyo()) fails ReadError.bad_line(
    _,
    :bad_value(_),
  )
  expect listed(
    all_day("20270303", "EXDATE;VALUE=DATE:20270302T000000Z"),
    tokyo(),
  ) fails ReadError.bad_line(_, :wrong_value_type(_))
}

test "what's read as a date stays one when the event is moved, and is then written as a time" {
  text = all_day("20270303T235959Z", "EXDATE:20270302T000000Z")
  evenings = EventLines.parse(text).to_series().moved_to(time_of_day("18:00"))
  expect first(evenings, 9) == times("03-01T18:00 03-03T18:00")
  expect evenings.to_lines(:zoned("America/New_York"), new_york()).lines() == [
    "DTSTART;TZID=America/New_York:20270301T180000",
    "RRULE:FREQ=DAILY;UNTIL=20270304T045959Z",
    "EXDATE;TZID=America/New_York:20270302T180000",
  ]
}

// Writes a date in one of the ways that programs do.
fn spelled(edit rng: Rng, date: Date) -> Text {
  "{Until.date(date)}{["", "T000000Z", "T235959Z", "t000000z"][rng.below(4)]}"
}

test "an all-day event has the model's dates in every zone, however its dates are spelled" (
  seed: Int,
  hours_ahead: HoursAhead,
) {
  var rng = random.new(u64.wrap(seed))
  sample = samples.draw(seed).with_extras(seed)
  days = sample.all_day() else return
  (start, extra_times) = (days.start, days.extra_times)

  // The lines keep any times of day that the drawn rule has.
  rule = Rule { ..sample.series.rule, end: :endless }
  last = (rng.choice(sample.expected) else start).date
  canceled = sample.expected.filter(_ => rng.below(8) == 0).map(one => one.date)

  var lines: List<Text> = [
    "DTSTART;VALUE=DATE:{Until.date(start.date)}",
    "RRULE:{rule};UNTIL={spelled(edit rng, last)}",
  ]
  for extra in extra_times { lines.push("RDATE:{spelled(edit rng, extra.date)}") }
  for date in canceled.first_items(3) { lines.push("EXDATE:{spelled(edit rng, date)}") }
  rng.shuffle(edit lines)

  expected = model.occurrences(
    Rule { ..rule, end: :until(:date(last)) },
    start,
    canceled.first_items(3).map(date => Exclusion.on(date)),
    Zone.new_utc(),
    sample.horizon,
    extra_times,
  )

  for time_zone in [some(fixed_zone(hours_ahead)), none] {
    series = EventLines.parse(lines.join("\n")).to_series(time_zone)
    expect series.occurrences().through(sample.horizon).list() == expected
  }
}
