// Local times as a count of seconds since 1970 began, on a clock whose days all have 24 hours.

import time { Date, DayNumber, TimeOfDay }
import zone { LocalTime }
import ./periods { first_day, last_day }

pub const seconds_per_day = 86_400
pub const first_second = first_day * seconds_per_day
pub const last_second = (last_day + 1) * seconds_per_day - 1
pub const seconds_in_calendar = last_second + 1 - first_second

pub type Second = Int where first_second <= it <= last_second
pub type SecondOfDay = Int where 0 <= it < seconds_per_day

// The place just before a Second, or the end of the calendar.
pub type Boundary = Int where first_second <= it <= last_second + 1

pub fn is_before(a: LocalTime, b: LocalTime) -> Bool { (a.date, a.time) < (b.date, b.time) }

// Returns the second that a time is in.
pub fn second_of(at: LocalTime) -> Second {
  at.date.day_number() * seconds_per_day + at.time.ms_since_midnight() / 1000
}

// Returns the boundary between the whole seconds that are earlier than a time, and the rest.
pub fn boundary_at(at: LocalTime) -> Boundary { second_of(at) + Int(at.time.ms > 0) }

pub fn day_of(second: Second) -> DayNumber { second.floor_div(seconds_per_day) }

pub fn second_on(day: DayNumber, time_of_day: SecondOfDay) -> Second {
  day * seconds_per_day + time_of_day
}

pub fn time_of(second: Second) -> SecondOfDay {
  claim second_on(day_of(second), result) == second

  second.floor_mod(seconds_per_day)
}

// The second with another time of day, on the same date.
pub spec fn at_time(second: Second, time_of_day: SecondOfDay) -> Second {
  second_on(day_of(second), time_of_day)
}

pub fn after_day(day: DayNumber) -> Boundary { (day + 1) * seconds_per_day }

pub fn local_time(second: Second) -> LocalTime {
  claim second_of(result) == second and result.time.ms == 0

  LocalTime {
    date: Date.from_day_number(day_of(second)),
    time: TimeOfDay.from_ms_since_midnight(second.floor_mod(seconds_per_day) * 1000),
  }
}

// A second has the date and the time that it stands for, as the standard library counts them.
pub proof fn seconds_match_clock(at: LocalTime) {
  claim second_of(at) == at.date.at(at.time).ms().floor_div(1000)
  claim Date.from_day_number(day_of(second_of(at))) == at.date
}

// Seconds are in the same order as the times that they stand for, so a claim can use either.
pub proof fn seconds_keep_order(a: LocalTime, b: LocalTime) {
  claim is_before(a, b) == ((second_of(a), a.time.ms) < (second_of(b), b.time.ms))
}

test "a second survives the trip through a local time" (second: Second) {
  expect second_of(local_time(second)) == second and boundary_at(local_time(second)) == second
}
