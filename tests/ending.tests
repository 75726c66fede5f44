import recurrence { Exclusion, Rule, Series, SeriesError }
import time
import zone { Offset, Zone }
import ./helpers { at, dates, end_of_time, first, new_york, series_of, tokyo }

test "dates that don't exist are skipped without using up the count" {
  expect dates(first(series_of("FREQ=MONTHLY;COUNT=3", "2027-01-31"), 9))
    == "2027-01-31 2027-03-31 2027-05-31"
  expect dates(first(series_of("FREQ=YEARLY;COUNT=3", "2096-02-29"), 9))
    == "2096-02-29 2104-02-29 2108-02-29"
}

test "a start that doesn't match the rule uses none of the count" {
  series = series_of("FREQ=WEEKLY;COUNT=2;BYDAY=MO", "2027-01-01")
  expect dates(first(series, 9)) == "2027-01-04 2027-01-11"
}

test "a series says that it has ended as soon as its count is used up" {
  var search = series_of("FREQ=YEARLY;COUNT=1", "2027-01-01").occurrences()
  expect search.next(at("2027-01-01")) == :found(at("2027-01-01"))
  expect search.next(at("2027-01-01")) == :ended
  expect search.next(end_of_time) == :ended
}

test "an end date is included, with all of its day if it has no time" {
  (until, count) = each(("20270103", 3), ("20270103T090000", 3), ("20270103T085959", 2))
  expect first(series_of("FREQ=DAILY;UNTIL={until}", "2027-01-01T09:00"), 9).size == count
}

test "a series has ended only once the search has got to its end date" {
  var search = series_of("FREQ=MONTHLY;BYMONTHDAY=1;UNTIL=20270120", "2027-01-02").occurrences()
  expect search.next(at("2027-01-20T23:59:58")) == :reached_horizon
  expect search.next(at("2027-01-20T23:59:59")) == :ended
}

test "an end before the start leaves nothing" {
  var search = series_of("FREQ=DAILY;UNTIL=20261231", "2027-01-01").occurrences()
  expect search.next(end_of_time) == :ended
}

fn count_in(time_zone: Zone, until: Str, start: Str) -> Int {
  rule = Rule.parse("FREQ=DAILY;UNTIL={until}")
  first(Series(rule, at(start), time_zone: time_zone), 9).size
}

expect series_of("FREQ=DAILY;UNTIL=20270103T000000Z", "2027-01-01") fails SeriesError.zone_needed

test "an end in UTC is read on the local clock" {
  expect count_in(new_york(), "20270103T135959Z", "2027-01-01T09:00") == 2
  expect count_in(new_york(), "20270103T140000Z", "2027-01-01T09:00") == 3
  expect count_in(tokyo(), "20270103T000000Z", "2027-01-01T09:00") == 3
}

test "an end in the repeated hour keeps what occurred before the clocks went back" {
  until = each("20271107T060000Z", "20271107T061500Z")
  expect count_in(new_york(), until, "2027-11-06T01:30") == 2
  expect count_in(new_york(), until, "2027-11-06T02:00") == 1
}

test "an end in the repeated hour keeps those even if the zone has changed again since" {
  went_back = time.Date { year: 2027, month: 11, day: 7 }.start_of_day() + 6h
  time_zone = Zone.from_changes(Offset { seconds: -4 * 3600, name: "EDT" }, [
    (went_back, Offset { seconds: -5 * 3600, name: "-05" }),
    (went_back + 10m, Offset { seconds: -5 * 3600, name: "EST" }),
  ])

  rule = Rule.parse("FREQ=DAILY;UNTIL=20271107T061500Z")
  expect dates(first(Series(rule, at("2027-11-06T01:30"), [], time_zone), 9))
    == "2027-11-06 2027-11-07"
}

test "an end keeps those even if the clocks went back by a whole day" {
  went_back = time.Date { year: 1892, month: 7, day: 4 }.start_of_day() + 12h
  time_zone = Zone.from_changes(Offset { seconds: 12 * 3600, name: "+12" }, [
    (went_back, Offset { seconds: -12 * 3600, name: "-12" }),
  ])

  rule = Rule.parse("FREQ=DAILY;UNTIL=18920705T100000Z")
  expect dates(first(Series(rule, at("1892-07-03T23:00"), [], time_zone), 9))
    == "1892-07-03 1892-07-04"
}

test "against an end in UTC, a time that the clocks skip has the offset from before the jump" {
  expect count_in(new_york(), "20270314T065959Z", "2027-03-13T02:30") == 1
  expect count_in(new_york(), "20270314T070000Z", "2027-03-13T02:30") == 1
  expect count_in(new_york(), "20270314T072959Z", "2027-03-13T02:30") == 1
  expect count_in(new_york(), "20270314T073000Z", "2027-03-13T02:30") == 2
  expect count_in(new_york(), "20270314T070000Z", "2027-03-13T03:00") == 2
}

// The clocks skip 02:15 and 02:30. The end is after 02:15 and 03:15, and before 02:30.
fn around_the_jump(start: Str, take exclusions: List<Exclusion> = []) -> Series {
  rule = Rule.parse("FREQ=DAILY;BYHOUR=2,3;BYMINUTE=15,30;UNTIL=20270314T072000Z")
  Series(rule, at(start), exclusions, new_york())
}

test "nothing follows a skipped time that's after the end, even if that time is excluded" {
  var exclusions = List<Exclusion>()
  if each(false, true) { exclusions.push(:at(at("2027-03-14T02:30"))) }
  var search = around_the_jump("2027-03-14", exclusions).occurrences()
  expect search.next(at("2027-03-20")) == :found(at("2027-03-14T02:15"))
  expect search.next(at("2027-03-20")) == :ended
}

test "skipping or splitting past such a time finds nothing either" {
  series = around_the_jump("2027-03-14")
  expect series.between(at("2027-03-14T03:00"), end_of_time).list() == []
  expect series.split(at("2027-03-14T03:00"), end_of_time).later is none
}

test "a skipped time that's before the start doesn't end a series" {
  expect first(around_the_jump("2027-03-14T02:31"), 9) == [at("2027-03-14T03:15")]
}

test "a series has ended once the search has got to its end in UTC, even near a change" {
  (until, last) = each(("20270313T170000Z", "2027-03-13"), ("20270314T160000Z", "2027-03-14"))
  rule = Rule.parse("FREQ=MONTHLY;BYMONTHDAY=1;UNTIL={until}")
  var search = Series(rule, at("2027-03-02"), [], new_york()).occurrences()
  expect search.next(at("{last}T11:59:59")) == :reached_horizon
  expect search.next(at("{last}T12:00")) == :ended
}

test "an end in UTC may be outside the local calendar" {
  expect count_in(tokyo(), "99991231T235959Z", "9999-12-31T23:59:59") == 1
  expect count_in(new_york(), "00000101T000000Z", "0000-01-01") == 0
}
