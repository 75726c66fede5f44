// Cuts the calendar into numbered periods of whole days. Days are counted from January 1, 1970.

import time { Date, DayNumber }
import ./rules { Weekday }

pub const first_day: DayNumber = -719_528  // 0000-01-01
pub const last_day: DayNumber = 2_932_896  // 9999-12-31

// A week begins on the given weekday. A year of weeks begins with the week that holds January 4, so
// it can begin or end up to three days outside its calendar year.
pub type Unit = day | week(Weekday) | month | year | year_of_weeks(Weekday)

// No unit is shorter than a day, so its periods' numbers are within those of the days.
pub type Period = Int where first_day <= it <= last_day

// A year of 53 weeks has this many days.
pub const longest_period = 371

// A period's days, including both ends. A week can stick out of the years 0 to 9999.
pub data Span { first: Int, last: Int }

// Returns the number of the period that holds a day. Consecutive periods have consecutive numbers.
pub fn Unit.number_of(self, day: DayNumber) -> Period {
  claim never panics
  claim @has_period(result)

  match self {
    :day => day
    :week(start) => week_of(day, start)
    :month => {
      date = Date.from_day_number(day)
      date.year * 12 + date.month - 1
    }
    :year => Date.from_day_number(day).year
    :year_of_weeks(start) => {
      year = Date.from_day_number(day).year
      if day < week_one(year, start) { return year - 1 }
      if day < week_one(year + 1, start) { year } else { year + 1 }
    }
  }
}

// A month has to be in the years 0 to 9999, since its days come from a Date.
pub fn Unit.has_period(self, number: Period) -> Bool { self != :month or 0 <= number < 12 * 10_000 }

pub fn Unit.span(self, number: Period) -> Span {
  require @has_period(number)

  claim never panics
  claim 0 <= result.last - result.first < longest_period

  match self {
    :day => Span { first: number, last: number }
    :week(start) => {
      first = first_of_week(number, start)
      Span { first, last: first + 6 }
    }
    :month => {
      month = time.YearMonth { year: number / 12, month: number % 12 + 1 }
      Span { first: month.first_day().day_number(), last: month.last_day().day_number() }
    }
    :year => Span { first: new_year(number), last: new_year(number + 1) - 1 }
    :year_of_weeks(start) => Span {
      first: week_one(number, start),
      last: week_one(number + 1, start) - 1,
    }
  }
}

pub fn Unit.span_around(self, day: DayNumber) -> Span {
  claim never panics
  claim result.first <= day <= result.last

  proof periods_tile(self, day, @number_of(day))
  @span(@number_of(day))
}

// The periods cover the calendar in order, with no gap or overlap.
pub proof fn periods_tile(unit: Unit, day: DayNumber, number: Period) {
  require unit.has_period(number)

  claim (unit.number_of(day) < number) == (day < unit.span(number).first)
  claim (unit.number_of(day) > number) == (day > unit.span(number).last)
}

// Months and years are those of the standard library's dates.
pub proof fn spans_match_dates(day: DayNumber) {
  spec date = Date.from_day_number(day)
  spec month = Unit.month.span_around(day)
  spec year = Unit.year.span_around(day)

  claim month.first == Date { ..date, day: 1 }.day_number()
  claim month.last - month.first + 1 == time.days_in_month(date.year, date.month)
  claim year.first == Date { year: date.year, month: 1, day: 1 }.day_number()
  claim year.last == Date { year: date.year, month: 12, day: 31 }.day_number()
}

// A week begins on its weekday, and a year of weeks with the week that holds January 4.
pub proof fn weeks_begin_on(start: Weekday, day: DayNumber, year: time.Year) {
  spec week = Unit.week(start).span_around(day)
  spec weeks = Unit.year_of_weeks(start).span(year)
  spec fourth = Date { year, month: 1, day: 4 }.day_number()

  claim (day == week.first) == (weekday_of(day) == start) and week.last == week.first + 6
  claim weeks.first == Unit.week(start).span_around(fourth).first
}

const weekday_of_day_zero = Int(Weekday.thursday)

pub fn weekday_of(day: DayNumber) -> Weekday {
  claim Int(result) + 1 == Date.from_day_number(day).weekday()

  Weekday.all[(day + weekday_of_day_zero).floor_mod(7)]
}

inline fn week_of(day: Int, start: Weekday) -> Int {
  (day + weekday_of_day_zero - Int(start)).floor_div(7)
}

inline fn first_of_week(week: Int, start: Weekday) -> Int {
  week * 7 - weekday_of_day_zero + Int(start)
}

inline fn week_one(year: Int, start: Weekday) -> Int {
  first_of_week(week_of(new_year(year) + 3, start), start)
}

// This doesn't use a Date, because weeks at the calendar's ends belong to the years -1 and 10000.
inline fn new_year(year: Int) -> Int {
  leap_days = year.ceil_div(4) - year.ceil_div(100) + year.ceil_div(400)
  first_day + year * 365 + leap_days
}
