// The end that a series is written with, which has to suit the form of its start.

import recurrence { EventLines, Exclusion, Form, Rule, Series, Until, WriteError }
import zone { LocalTime, Zone }
import ./helpers { at, first, new_york, series_of, times, tokyo }
import ./model { moment }
import ./samples { Sample, modeled, plus }

test "a series with a date as its end and an excluded date is written with times" {
  series = series_of("FREQ=DAILY;UNTIL=20270304", "2027-03-01T09:00", [:on(at("2027-03-02").date)])
  (form, z) = each((Form.local, ""), (Form.utc, "Z"))
  expect series.to_lines(form).lines() == [
    "DTSTART:20270301T090000{z}",
    "RRULE:FREQ=DAILY;UNTIL=20270304T235959{z}",
    "EXDATE:20270302T090000{z}",
  ]
}

const zoned = Form.zoned("America/New_York")

test "beside a TZID, that end is in UTC" {
  series = series_of("FREQ=DAILY;UNTIL=20270304", "2027-03-01T09:00", [:on(at("2027-03-02").date)])
  expect series.to_lines(zoned, new_york()).lines() == [
    "DTSTART;TZID=America/New_York:20270301T090000",
    "RRULE:FREQ=DAILY;UNTIL=20270305T045959Z",
    "EXDATE;TZID=America/New_York:20270302T090000",
  ]
}

fn daily(
  start: Str,
  until: Str,
  take exclusions: List<Exclusion> = [],
  extras: Str = "",
) -> Series {
  Series(
    Rule.parse("FREQ=DAILY;UNTIL={until}"),
    at("2027-{start}"),
    exclusions,
    new_york(),
    times(extras),
  )
}

fn written_end(series: Series, form: Form, time_zone: Zone? = none) -> Text {
  series.to_lines(form, time_zone).lines()[1].trim_prefix("RRULE:FREQ=DAILY;UNTIL=")
}

test "an end is converted to suit the start, and needs the zone only to cross to or from UTC" {
  (start, until, form, needs_zone, expected) = each(
    ("03-01", "20270303", Form.date, false, "20270303"),
    ("03-01", "20270303T090000", Form.date, false, "20270303"),
    ("03-01", "20270303T000000Z", Form.date, true, "20270302"),
    ("03-01T09:00", "20270303T100000", Form.local, false, "20270303T100000"),
    ("03-01T09:00", "20270303T140000Z", Form.local, true, "20270303T090000"),
    ("03-01T09:00", "20270303T100000", Form.utc, false, "20270303T100000Z"),
    ("03-01T09:00", "20270303T140000Z", Form.utc, false, "20270303T140000Z"),
    ("03-01T09:00", "20270303", zoned, true, "20270304T045959Z"),
    ("03-01T09:00", "20270315T100000", zoned, true, "20270315T140000Z"),
    ("03-01T09:00", "20270303T140000Z", zoned, false, "20270303T140000Z"),
  )

  series = daily(start, until)
  expect written_end(series, form, new_york()) == expected
  if needs_zone {
    expect series.to_lines(form) fails WriteError.zone_needed
  } else {
    expect written_end(series, form) == expected and written_end(series, form, tokyo()) == expected
  }
}

test "where the clocks change, an end changes by as little as keeps the same occurrences" {
  (start, until, form, expected) = each(
    // This end is at the second showing of 01:15, which is after the first of 01:30.
    ("11-06T01:30", "20271107T061500Z", Form.local, "20271107T013000"),
    ("11-06T09:00", "20271107T061500Z", Form.local, "20271107T011500"),
    // This one is at 03:15, which is before a skipped 02:30.
    ("03-13T02:30", "20270314T071500Z", Form.local, "20270314T022959"),
    ("03-13T02:30", "20270314T031500", zoned, "20270314T073000Z"),
    ("03-13T03:15", "20270314T023000", zoned, "20270314T071459Z"),
  )

  expect written_end(daily(start, until), form, new_york()) == expected
}

test "it doesn't change for a time that's excluded, or is an extra time anyway" {
  series = each(
    daily("11-06T01:30", "20271107T061500Z", [:at(at("2027-11-07T01:30"))]),
    daily("11-06T01:30", "20271107T061500Z", extras: "11-07T01:30"),
  )

  expect written_end(series, :local, new_york()) == "20271107T011500"
}

test "writing is refused if no end in UTC gives the same occurrences" {
  series = series_of("FREQ=DAILY;BYHOUR=2,3;BYMINUTE=15,30;UNTIL=20270314T031500", "2027-03-14")
  expect first(series, 9) == times("03-14T02:15 03-14T02:30 03-14T03:15")
  expect series.to_lines(zoned, new_york()) fails WriteError.no_such_end
}

test "an end stays within the years that can be written, or is refused" {
  expect written_end(daily("03-01T09:00", "99991231"), zoned, new_york()) == "99991231T235959Z"
  expect daily("03-01T20:00", "99991231").to_lines(zoned, new_york()) fails WriteError.no_such_end

  rule = Rule.parse("FREQ=DAILY;UNTIL=00000101T000000Z")
  expect written_end(Series(rule, at("0000-01-02"), [], new_york()), :date, new_york())
    == "00000101"
  expect Series(rule, at("0000-01-01"), [], new_york())
    .to_lines(:date, new_york()) fails WriteError.no_such_end
}

test "a series that's in UTC has its end converted from UTC's clock, whatever zone is passed" {
  series = EventLines.parse("DTSTART:20270301T140000Z\nRRULE:FREQ=DAILY;UNTIL=20270308T150000Z")
    .to_series()
  expect written_end(series, :local) == "20270308T150000"
  expect written_end(series, :local, new_york()) == "20270308T150000"
}

test "it can't be given the TZID of a zone in which that end would lose an occurrence" {
  series = EventLines.parse("DTSTART:20270301T140000Z\nRRULE:FREQ=DAILY;UNTIL=20270308T150000Z")
    .to_series()
  expect series.to_lines(zoned, new_york()) fails WriteError.end_moves_in_zone
  expect written_end(series, :zoned("Etc/UTC"), Zone.new_utc()) == "20270308T150000Z"
}

fn is_right_end(sample: Sample, end: LocalTime, form: Form, expected: [LocalTime]) -> Bool {
  until: Until = if form == :local { :local(end) } else { :utc(end) }
  modeled(sample.series, sample.time_zone, sample.horizon, :until(until)) == expected
}

type Outcome = converted | changed | refused

fn expect_nearest_end(sample: Sample, until: Until, form: Form, converted: LocalTime) -> Outcome {
  given = sample.series
  expected = modeled(given, sample.time_zone, sample.horizon, :until(until))
  rule = Rule { ..given.rule, end: :until(until) }
  series = Series(rule, given.start, given.exclusions, sample.time_zone, given.extra_times)
  text = series.to_lines(form, sample.time_zone) catch WriteError.no_such_end {
    // If any end is right, so is the instant of one of the rule's times, or one before them all.
    endless = Rule { ..rule, end: :endless }
    ends = model.occurrences(endless, given.start, [], sample.time_zone, sample.horizon)
      .map(one => Zone.new_utc().to_local(model.instant_of(one, sample.time_zone)))
    expect form != :local
      and not (ends + [at("2027-01-01")]).any(end => is_right_end(sample, end, form, expected))
    return :refused
  }

  loaded = EventLines.parse(text).to_series(sample.time_zone)
  :until(:local(end) | :utc(end)) = loaded.rule.end else panic("the end has a time")
  expect is_right_end(sample, end, form, expected)
  expect loaded.occurrences().through(sample.horizon).list() == expected
  if end == converted { return :converted }

  // The ends that are right make one range, so it's enough to try a second nearer.
  nearer = plus(end, if moment(end) < moment(converted) { 1s } else { -1s })
  expect not is_right_end(sample, nearer, form, expected)
  :changed
}

fn expect_nearest_ends(seed: Int) -> List<Outcome> {
  drawn = samples.draw_among_changes(seed)
  sample = if seed % 2 == 0 { drawn } else { drawn.with_extras(seed) }
  :until(:utc(last)) = sample.series.rule.end else panic("these samples end in UTC")
  instant = Zone.new_utc().to_local(model.instant_of(last, sample.time_zone))
  [
    expect_nearest_end(sample, :utc(last), :local, sample.time_zone.to_local(moment(last))),
    expect_nearest_end(sample, :local(last), zoned, instant),
  ]
}

test "among changes of the clocks, the end is the nearest that's right, unless none is" (
  seed: Int,
) {
  _ = expect_nearest_ends(seed)
}

test "some of those ends are changed, and some are refused" {
  outcomes = List.filled_by(200, seed => seed).flat_map(expect_nearest_ends)
  expect Outcome.all.all(outcome => outcomes.count(one => one == outcome) > 3)
}
