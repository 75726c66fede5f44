import recurrence { Rule, Series }
import zone { Offset, Zone }
import ./helpers { at, end_of_time, new_york, rings, series_of, times, tokyo, utc }
import ./model { moment }

test "a series keeps its local time when the clocks change, so its instants shift" {
  series = series_of("FREQ=WEEKLY;COUNT=3", "2027-03-01T09:00")
  expect rings(series, new_york()) == utc("03-01T14:00 03-08T14:00 03-15T13:00")
}

test "a range includes both of its ends, and nothing if they're swapped" {
  series = series_of("FREQ=WEEKLY;COUNT=3", "2027-03-01T09:00")
  expect rings(series, new_york(), "03-08T14:00", "03-15T13:00") == utc("03-08T14:00 03-15T13:00")
  expect rings(series, new_york(), "03-08T14:00:00.001", "03-15T12:59:59.999") == []
  expect rings(series, new_york(), "03-15T13:00", "03-08T14:00") == []

  second = utc("03-08T14:00")[0]
  expect series.instants_between(new_york(), second, second).list() == [second]
  expect series.instants_between(new_york(), second + 1us, second + 1s).list() == []
  expect series.instants_between(new_york(), second - 1s, second - 1us).list() == []
}

test "an instant may be on the day before its local date" {
  series = series_of("FREQ=DAILY", "2027-01-01T08:00")
  expect rings(series, tokyo(), "01-10", "01-11T23:59:59") == utc("01-10T23:00 01-11T23:00")
}

test "a time that the clocks skip has the offset from before the jump" {
  series = series_of("FREQ=DAILY;COUNT=3", "2027-03-13T02:30")
  expect rings(series, new_york()) == utc("03-13T07:30 03-14T07:30 03-15T06:30")
  expect rings(series, new_york(), "03-14T07:15", "03-14T07:45") == utc("03-14T07:30")
}

test "a time that the clocks show twice means the first" {
  series = series_of("FREQ=DAILY;COUNT=3", "2027-11-06T01:30")
  expect rings(series, new_york()) == utc("11-06T05:30 11-07T05:30 11-08T06:30")
  expect rings(series, new_york(), "11-07T05:00", "11-07T06:10") == utc("11-07T05:30")
  expect rings(series, new_york(), "11-07T06:00", "11-07T07:00") == []
}

test "an end, an exclusion and a rescheduled occurrence all apply" {
  rule = Rule.parse("FREQ=WEEKLY;UNTIL=20270329T130000Z")
  series = Series(rule, at("2027-03-01T09:00"), [:on(at("2027-03-15").date)], new_york())
    .rescheduled(at("2027-03-08T09:00"), at("2027-03-10T14:00"))
  expect rings(series, new_york()) == utc("03-01T14:00 03-10T19:00 03-22T13:00 03-29T13:00")
}

test "the next instants are taken from a wide range, without listing those before or after" {
  series = series_of(each("FREQ=SECONDLY", "FREQ=SECONDLY;COUNT=999999999"), "2027-01-01")
  noon = moment(at("2030-06-01T12:00"))
  var window = series.instants_between(tokyo(), noon + 500ms, moment(end_of_time))
  expect window.next() == noon + 1s
  expect window.next() == noon + 2s
}

test "instants are in order, though a skipped time's is after that of a later time" {
  series = series_of("FREQ=MINUTELY;INTERVAL=45;COUNT=4", "2027-03-14T01:45")
  expect rings(series, new_york()) == utc("03-14T06:45 03-14T07:15 03-14T07:30 03-14T08:00")
  expect rings(series, new_york(), to: "03-14T07:20") == utc("03-14T06:45 03-14T07:15")
  expect rings(series, new_york(), from: "03-14T07:20") == utc("03-14T07:30 03-14T08:00")
}

test "an instant that two occurrences have is given once, and both use up the count" {
  series = series_of("FREQ=HOURLY;COUNT=4", "2027-03-14T01:30")
  expect rings(series, new_york()) == utc("03-14T06:30 03-14T07:30 03-14T08:30")
}

test "an instant that two occurrences have is given unless both are excluded" {
  (excluded, expected) = each(
    ("03-14T02:30", "03-14T07:30"),
    ("03-14T03:30", "03-14T07:30"),
    ("03-14T02:30 03-14T03:30", ""),
  )
  exclusions = times(excluded).map(one => recurrence.Exclusion.at(one))
  series = series_of("FREQ=DAILY;COUNT=1", "2027-03-14T02:30", exclusions, "03-14T03:30")
  expect rings(series, new_york()) == utc(expected)
}

test "a time that the clocks jump over, and then go back and show, means when it's shown" {
  jump = utc("03-14T02:00")[0]
  time_zone = Zone.from_changes(Offset { seconds: 0, name: "A" }, [
    (jump, Offset { seconds: 3 * 3600, name: "B" }),
    (jump + 1h, Offset { seconds: -3600, name: "C" }),
  ])

  series = series_of("FREQ=HOURLY;COUNT=4", "2027-03-14T02:30")
  expect rings(series, time_zone) == utc("03-14T02:30 03-14T03:30 03-14T04:30 03-14T05:30")
  expect rings(series, time_zone, "03-14T02:45", "03-14T04:00") == utc("03-14T03:30")
}

test "the zone that's passed doesn't change where an end in UTC stops a series" {
  rule = Rule.parse("FREQ=DAILY;UNTIL=20270102T000000Z")
  series = Series(rule, at("2027-01-01T09:00"), [], tokyo())
  expect rings(series, new_york()) == utc("01-01T14:00 01-02T14:00")
}

test "a range and its instants may be outside the years 0 to 9999" {
  forever = Duration.from_ms(Int.max_value())
  (dawn, dusk) = (Moment.epoch() - forever, Moment.epoch() + forever)
  (first, last) = (at("0000-01-01"), at("9999-12-31T23:59:59"))
  series = Series(Rule { frequency: :daily, end: :count(1) }, first, extra_times: [last])
  (posix, first_offset, last_offset) = each(
    ("JST-9", 9h, 9h),
    ("EST5EDT,M3.2.0,M11.1.0", -5h, -5h),
    // This zone's first summer time begins in October of the year 0.
    ("AEST-10AEDT,M10.1.0,M4.1.0/3", 10h, 11h),
  )

  time_zone = zone.parse_posix(posix) else panic("these zones are valid")
  (earliest, latest) = (moment(first) - first_offset, moment(last) - last_offset)
  expect series.instants_between(time_zone, dawn, dusk).list() == [earliest, latest]
  expect series.instants_between(time_zone, dawn, earliest).list() == [earliest]
  expect series.instants_between(time_zone, latest, dusk).list() == [latest]
  expect series.instants_between(time_zone, dawn, earliest - 1us).list() == []
  expect series.instants_between(time_zone, latest + 1us, dusk).list() == []
  for (from, to) in [(dawn, dawn), (dusk, dusk), (dusk, dawn)] {
    expect series.instants_between(time_zone, from, to).list() == []
  }
}
