import time
import ./wall_clock { local_time, second_of }

fn shown_in_new_york(instant: Str) -> List<Text> {
  time_zone = zone.parse_posix("EST5EDT,M3.2.0,M11.1.0") else panic("this zone is valid")
  in_utc = zone.LocalTime.read(instant) else panic("a test's times are valid")
  seconds_at(second_of(in_utc), Clocks(time_zone)).map(second => "{local_time(second)}")
}

expect shown_in_new_york("2027-03-14T06:59:59") == ["2027-03-14T01:59:59"]
expect shown_in_new_york("2027-03-14T07:30") == ["2027-03-14T02:30:00", "2027-03-14T03:30:00"]
expect shown_in_new_york("2027-11-07T05:30") == ["2027-11-07T01:30:00"]
expect shown_in_new_york("2027-11-07T06:30") == []
expect shown_in_new_york("0000-01-01T04:59:59") == []

fn earliest_in_new_york(instant: Str) -> Text {
  time_zone = zone.parse_posix("EST5EDT,M3.2.0,M11.1.0") else panic("this zone is valid")
  first = time.parse(instant) else panic("a test's times are valid")
  "{local_time(earliest_from(first, Clocks(time_zone)))}"
}

test "a search for instants begins before what the clocks show only within an hour of a change" {
  expect earliest_in_new_york("2027-03-14T06:59:59Z") == "2027-03-14T01:59:59"
  expect earliest_in_new_york("2027-03-14T07:30:00Z") == "2027-03-14T02:30:00"
  expect earliest_in_new_york("2027-03-14T08:00:01Z") == "2027-03-14T04:00:01"
  expect earliest_in_new_york("2027-11-07T04:59:59Z") == "2027-11-07T00:59:59"
  expect earliest_in_new_york("2027-11-07T05:30:00Z") == "2027-11-07T01:00:00"
  expect earliest_in_new_york("2027-11-07T07:00:00Z") == "2027-11-07T02:00:00"
}
