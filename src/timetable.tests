// Lists the times on a day, for a rule that starts at 09:10:20 on day 0.
fn times(rule: Str, day: DayNumber = 0) -> Text {
  timetable = Timetable(Rule.parse(rule), 9 * 3600 + 10 * 60 + 20)
  timetable.times_on(day).map(second => wall_clock.local_time(second).time.text()).join(" ")
}

test "parts that are shorter than the period add times, and the start gives the rest" {
  expect times("FREQ=WEEKLY") == "09:10:20"
  expect times("FREQ=DAILY;BYHOUR=17,8,8;BYSECOND=5,1") == "08:10:01 08:10:05 17:10:01 17:10:05"
}

test "the other parts filter" {
  expect times("FREQ=HOURLY;INTERVAL=2;BYHOUR=10,11;BYMINUTE=0,30") == "11:00:20 11:30:20"
  expect times("FREQ=SECONDLY;INTERVAL=2;BYSECOND=1") == ""
}

test "an interval carries on over midnight" {
  expect times("FREQ=HOURLY;INTERVAL=10", 1) == "05:10:20 15:10:20"
  expect times("FREQ=HOURLY;INTERVAL=50", 1) == ""
  expect times("FREQ=HOURLY;INTERVAL=50", 2) == "11:10:20"
}

test "the largest interval visits only the start" {
  expect times("FREQ=SECONDLY;INTERVAL=9223372036854775807") == "09:10:20"
  expect times("FREQ=SECONDLY;INTERVAL=9223372036854775807", 1) == ""
}

test "positions choose within each hour or day" {
  expect times("FREQ=DAILY;BYHOUR=1,2,3;BYSETPOS=-2") == "02:10:20"
  expect times("FREQ=HOURLY;INTERVAL=12;BYMINUTE=1,2,3;BYSETPOS=-1") == "09:03:20 21:03:20"
}

test "a leap second is skipped, and takes no position" {
  expect times("FREQ=DAILY;BYSECOND=60") == ""
  expect times("FREQ=HOURLY;BYHOUR=9;BYSECOND=59,60;BYSETPOS=-1") == "09:10:59"
}
