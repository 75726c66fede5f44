// Lists the days of 2027 that a rule allows, if it starts on Sunday, January 31.
fn allowed(rule: Str) -> Text {
  start = Date { year: 2027, month: 1, day: 31 }.day_number() * wall_clock.seconds_per_day
  filter = DayFilter(Rule.parse(rule), start)
  year = Date { year: 2027, month: 1, day: 1 }.through(Date { year: 2027, month: 12, day: 31 })
  dates = year.filter(date => filter.allows(date.day_number()))
  dates.map(date => "{date.month}/{date.day}").join(" ")
}

test "what a rule leaves out comes from its start" {
  expect allowed("FREQ=YEARLY") == "1/31"
  expect allowed("FREQ=YEARLY;BYMONTH=2,3") == "3/31"
  expect allowed("FREQ=YEARLY;BYWEEKNO=1") == "1/10"
  expect allowed("FREQ=MONTHLY") == "1/31 3/31 5/31 7/31 8/31 10/31 12/31"
  expect allowed("FREQ=WEEKLY;BYMONTH=2") == "2/7 2/14 2/21 2/28"
  expect allowed(each("FREQ=DAILY", "FREQ=HOURLY")).words().count() == 365
}

test "days and weeks are counted from either end" {
  expect allowed("FREQ=MONTHLY;BYMONTH=2,4;BYMONTHDAY=-1,-30,30") == "2/28 4/1 4/30"
  expect allowed("FREQ=YEARLY;BYYEARDAY=60,-1,366,-366") == "3/1 12/31"
  expect allowed("FREQ=YEARLY;BYWEEKNO=-1;BYDAY=FR") == "1/1 12/31"
}

test "a numbered weekday is counted in the year, unless the rule is about months" {
  expect allowed("FREQ=YEARLY;BYDAY=5MO,-1SU,53FR") == "2/1 12/26 12/31"
  expect allowed("FREQ=YEARLY;BYMONTH=2,3;BYDAY=5MO,-1SU") == "2/28 3/28 3/29"
  expect allowed("FREQ=MONTHLY;BYDAY=5MO") == "3/29 5/31 8/30 11/29"
}

test "a day needs one value of each part" {
  expect allowed("FREQ=MONTHLY;BYDAY=FR;BYMONTHDAY=13") == "8/13"
  expect allowed("FREQ=MONTHLY;BYMONTH=2;BYDAY=MO,1FR") == "2/1 2/5 2/8 2/15 2/22"
}

test "the start of the week decides which week is first" {
  expect allowed("FREQ=YEARLY;BYWEEKNO=1;BYDAY=SU;WKST=SU") == "1/3"
}
