expect Date.from_day_number(first_day).text() == "0000-01-01"
expect Date.from_day_number(last_day).text() == "9999-12-31"

test "periods cover the calendar with no gap or overlap" (unit: Unit, day: DayNumber) {
  span = unit.span_around(day)
  expect span.first <= day <= span.last
  if DayNumber.of(span.last + 1) is some(next) {
    expect unit.number_of(next) == unit.number_of(day) + 1
    expect unit.span_around(next).first == next
  }
}

test "weekdays and years agree with the standard library" (day: DayNumber) {
  date = Date.from_day_number(day)
  expect Int(weekday_of(day)) + 1 == date.weekday()
  expect day - Unit.year.span_around(day).first + 1 == date.day_of_year()
}

test "a week begins on the chosen weekday" (day: DayNumber, start: Weekday) {
  if DayNumber.of(Unit.week(start).span_around(day).first) is some(first) {
    expect weekday_of(first) == start
  }
}

test "years of weeks that begin on Monday are those of ISO 8601" {
  unit = Unit.year_of_weeks(:monday)
  first = each(first_day, -30_000, 10_000, last_day - 11_000)
  for day in first..=first + 11_000 {
    week = (day - unit.span_around(day).first) / 7 + 1
    expect (unit.number_of(day), week) == Date.from_day_number(day).iso_week()
  }
}
