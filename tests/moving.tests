import recurrence { Exclusion, MoveError, Rule, Series, SeriesError }
import time { TimeOfDay }
import zone { LocalTime, Offset, Zone }
import ./helpers { at, dates, end_of_time, first, new_york, rebuilt, series_of, time_of_day, times }

// Moves a series, and checks that it's the same after it's saved and read back.
fn moved(series: Series, new_time: Str, time_zone: Zone? = none) -> Series {
  rebuilt(series.moved_to(time_of_day(new_time), time_zone), time_zone)
}

fn refusal(series: Series, new_time: Str, time_zone: Zone? = none) -> Text? {
  _ = series.moved_to(time_of_day(new_time), time_zone) catch problem { return "{problem}" }
  none
}

test "a later half that's moved keeps its cancellation and its last lesson" {
  lessons = series_of("FREQ=WEEKLY;UNTIL=20270329T090000", "2027-03-01T09:00", [
    :at(at("2027-03-22T09:00")),
  ])
  later = lessons.split(at("2027-03-10"), end_of_time).later else panic("two lessons are left")
  evenings = moved(later, "18:00")
  expect first(evenings, 9) == [at("2027-03-15T18:00"), at("2027-03-29T18:00")]
  expect evenings.rule.text() == "FREQ=WEEKLY;UNTIL=20270329T180000"
  expect evenings.exclusions == [:at(at("2027-03-22T18:00"))]
}

test "an earlier time gains no last date, and meets no exclusion that canceled nothing" {
  whole_day = Exclusion.on(at("2027-03-03").date)
  series = series_of("FREQ=DAILY;UNTIL=20270305T085959", "2027-03-01T09:00", [
    :at(at("2027-03-02T08:00")),
    whole_day,
  ])
  early = moved(series, "08:00")
  expect first(early, 9) == [at("2027-03-01T08:00"), at("2027-03-02T08:00"), at("2027-03-04T08:00")]
  expect early.exclusions == [whole_day]
}

test "an exclusion that's a fraction of a second off still cancels nothing" {
  series = series_of("FREQ=DAILY;COUNT=1", "2027-03-01T09:00", [:at(at("2027-03-01T09:00:00.001"))])
  expect first(moved(series, "18:00"), 9) == [at("2027-03-01T18:00")]
}

test "an end in UTC stays in UTC, and needs the zone" {
  series =
    Series(Rule.parse("FREQ=WEEKLY;UNTIL=20270315T130000Z"), at("2027-03-01T09:00"), [], new_york())
  late = moved(series, "21:30", new_york())
  expect first(late, 9) == [at("2027-03-01T21:30"), at("2027-03-08T21:30"), at("2027-03-15T21:30")]
  expect late.rule.text() == "FREQ=WEEKLY;UNTIL=20270316T013000Z"
  expect series.moved_to(time_of_day("21:30")) fails SeriesError.zone_needed
}

test "a last date can be moved to a time that the clocks skip" {
  series =
    Series(Rule.parse("FREQ=DAILY;UNTIL=20270314T060000Z"), at("2027-03-13T01:00"), [], new_york())
  skipped = moved(series, "02:30", new_york())
  expect first(skipped, 9) == [at("2027-03-13T02:30"), at("2027-03-14T02:30")]
  expect skipped.rule.text() == "FREQ=DAILY;UNTIL=20270314T073000Z"
}

test "an end that needn't change doesn't" {
  end = each(
    "",
    ";COUNT=3",
    ";UNTIL=20270315",
    ";UNTIL=20270315T235959",
    ";UNTIL=20270317T090000",
    ";UNTIL=99991231T235959Z",
  )
  series = Series(Rule.parse("FREQ=WEEKLY{end}"), at("2027-03-01T09:00"), [], new_york())
  expect moved(series, "21:30", new_york()).rule == series.rule
}

test "a last date that's canceled can be restored after a move" {
  series =
    series_of("FREQ=DAILY;UNTIL=20270302T090000", "2027-03-01T09:00", [:at(at("2027-03-02T09:00"))])
  evenings = moved(series, "18:00")
  expect dates(first(Series(evenings.rule, evenings.start), 9)) == "2027-03-01 2027-03-02"
}

test "a date that the start had missed isn't gained" {
  new_time = each("18:00", "08:00", "23:59:59")
  expect first(moved(series_of("FREQ=DAILY;COUNT=2;BYHOUR=9", "2027-03-01T10:00"), new_time), 9)
    == [at("2027-03-02T{new_time}"), at("2027-03-03T{new_time}")]

  fortnightly = series_of("FREQ=WEEKLY;INTERVAL=2;COUNT=2;BYHOUR=9", "2027-03-01T10:00")
  expect dates(first(moved(fortnightly, new_time), 9)) == "2027-03-15 2027-03-29"
  expect first(moved(series_of("FREQ=DAILY;BYHOUR=9", "9999-12-31T10:00"), new_time), 9) == []
}

test "a rule has one time of day even if it repeats a value, or also names a leap second" {
  parts = each("BYHOUR=9,9", "BYSECOND=60,0", "BYMINUTE=0;BYSETPOS=1")
  expect first(moved(series_of("FREQ=DAILY;COUNT=1;{parts}", "2027-03-01T09:00"), "18:15:30"), 9)
    == [at("2027-03-01T18:15:30")]
}

test "a move is refused, with the reason, unless it's from one time of day to a whole second" {
  several = "the rule's BYHOUR, BYMINUTE and BYSECOND give several times of day"
  no_time = "the rule's BYHOUR, BYMINUTE and BYSECOND give no time of day that exists"
  (rule, new_time, reason) = each(
    ("FREQ=HOURLY", "18:00", "a rule with FREQ=HOURLY has no single time of day to move"),
    (
      "FREQ=MINUTELY;INTERVAL=1440",
      "18:00",
      "a rule with FREQ=MINUTELY has no single time of day to move",
    ),
    ("FREQ=DAILY;BYHOUR=9,17", "18:00", several),
    ("FREQ=DAILY;BYMINUTE=0,30;BYSETPOS=1", "18:00", several),
    ("FREQ=DAILY;BYSECOND=60", "18:00", no_time),
    ("FREQ=DAILY;BYHOUR=9,17;BYSECOND=60", "18:00", no_time),
    ("FREQ=DAILY", "18:00:00.500", "a series can only be moved to a whole second"),
  )

  expect refusal(series_of(rule, "2027-03-01T09:00"), new_time) == reason
}

// The clocks skip from noon on March 2 to noon on March 3, so 18:00 is the same instant on both.
fn skips_a_day() -> Zone {
  Zone.from_changes(Offset { seconds: -12 * 3600, name: "-12" }, [
    (at("2027-03-03").date.start_of_day(), Offset { seconds: 12 * 3600, name: "+12" }),
  ])
}

test "a move is refused if no end gives the same dates, but not over a date that doesn't occur" {
  (until, start, time_zone, new_time, in_the_way) = each(
    ("20270302T210000Z", "2027-03-01T09:00", skips_a_day(), "18:00", "2027-03-03"),
    ("99991231T235959Z", "9999-12-30T09:00", new_york(), "21:30", "9999-12-31"),
    ("00000101T080000", "0000-01-01T09:00", new_york(), "00:00", "0000-01-01"),
  )

  rule = Rule.parse("FREQ=DAILY;UNTIL={until}")
  expect refusal(Series(rule, at(start), [], time_zone), new_time, time_zone)
    == "no UNTIL of the same form gives the same dates at the new time"

  series = Series(rule, at(start), [:on(at(in_the_way).date)], time_zone)
  expect dates(first(moved(series, new_time, time_zone), 9)) == dates(first(series, 9))
}

fn lessons(canceled: Str, extras: Str) -> Series {
  series_of("FREQ=WEEKLY;COUNT=2", "2027-03-01T09:00", times(canceled).map(one => :at(one)), extras)
}

test "extra times at the old time move, and the others stay, even if they're canceled" {
  evenings = moved(lessons("03-05T14:00", "03-03T09:00 03-04T14:00 03-05T14:00"), "18:00")
  expect first(evenings, 9) == times("03-01T18:00 03-03T18:00 03-04T14:00 03-08T18:00")
  expect evenings.extra_times == times("03-03T18:00 03-04T14:00 03-05T14:00")
}

test "a move is refused if two occurrences would become one" {
  extra = each("03-08T18:00", "03-03T18:00")
  series = lessons("03-05T14:00", "03-03T09:00 03-04T14:00 03-05T14:00 {extra}")
  expect refusal(series, "18:00")
    == "an occurrence would move onto the extra time at 2027-{extra}:00"
}

test "what's canceled at either time neither comes back nor cancels the other" {
  (canceled, extras, expected) = each(
    ("03-08T09:00", "03-08T18:00", "03-01T18:00 03-08T18:00"),
    ("03-08T18:00", "03-08T18:00", "03-01T18:00 03-08T18:00"),
    ("03-08T09:00 03-08T18:00", "03-08T18:00", "03-01T18:00"),
    ("03-03T09:00 03-04T18:00", "03-03T09:00 03-04T18:00", "03-01T18:00 03-08T18:00"),
  )

  expect first(moved(lessons(canceled, extras), "18:00"), 9) == times(expected)
}

test "one occurrence that's given twice isn't two that would become one" {
  series = lessons("", "03-08T09:00 03-08T09:00")
  new_time = each("09:00", "18:00")
  expect first(moved(series, new_time), 9) == times("03-01T{new_time} 03-08T{new_time}")
}

test "a date that the start had missed keeps its extra times" {
  (extra, expected) = each(("14:00", "14:00"), ("09:00", "18:00"), ("18:00", "18:00"))
  series = Series(Rule.parse("FREQ=DAILY;BYHOUR=9"), at("9999-12-31T10:00"), extra_times: [
    at("9999-12-31T{extra}"),
  ])
  expect first(moved(series, "18:00"), 9) == [at("9999-12-31T{expected}")]
}
