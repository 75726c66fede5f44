// The occurrences that are left out of a series, as by iCalendar's EXDATE.

import time { Date, DayNumber }
import zone { LocalTime }
import ./wall_clock {
  Boundary, Second, SecondOfDay, after_day, boundary_at, day_of, is_before, local_time, second_of,
  second_on, seconds_per_day,
}

// Leaves out the occurrence at one time, or all of those on a date.
pub type Exclusion = at(LocalTime) | on(Date)

pub fn Exclusion.begins_before(self, cut: LocalTime) -> Bool {
  match self {
    :at(excluded) => is_before(excluded, cut)
    :on(date) => date.day_number() * seconds_per_day < boundary_at(cut)
  }
}

pub fn Exclusion.ends_before(self, cut: LocalTime) -> Bool {
  match self {
    :at(excluded) => is_before(excluded, cut)
    :on(date) => date < cut.date
  }
}

// Whether this excludes a single time that's one of these.
internal fn Exclusion.is_at_any(self, seconds: Set<Second>) -> Bool {
  self is :at(excluded) and excluded.time.ms == 0 and seconds.has(second_of(excluded))
}

// Follows a rule to another time of day. One that was at some other time canceled none of the
// rule's times, and is dropped in case that's the new time.
internal fn Exclusion.moved(self, old_time: SecondOfDay, new_time: SecondOfDay) -> Exclusion? {
  claim every second: Second {
    (result is some(kept) and kept.covers(wall_clock.at_time(second, new_time)))
      == @covers(wall_clock.at_time(second, old_time))
  }

  match self {
    :at(excluded) if excluded.time.ms_since_midnight() == old_time * 1000 =>
      :at(local_time(second_on(excluded.date.day_number(), new_time)))
    :at(_) => none
    :on(_) => self
  }
}

internal spec fn Exclusion.covers(self, second: Second) -> Bool {
  match self {
    :at(excluded) => excluded.time.ms == 0 and second_of(excluded) == second
    :on(date) => date.day_number() == day_of(second)
  }
}

pub spec fn is_excluded(exclusions: [Exclusion], second: Second) -> Bool {
  any exclusion in exclusions { exclusion.covers(second) }
}

pub type Excluded { seconds: Set<Second>, days: Set<DayNumber> }

pub fn Excluded.new(exclusions: [Exclusion]) -> Excluded {
  claim every exclusion in exclusions { is_listed(exclusion, result.seconds, result.days) }
  claim every second: Second { result.covers(second) == is_excluded(exclusions, second) }

  var seconds = Set<Second>(), days = Set<DayNumber>()
  for index, exclusion in exclusions {
    invariant every done in exclusions[..index] { is_listed(done, seconds, days) }
    invariant every second: Second {
      (seconds.has(second) or days.has(day_of(second))) == is_excluded(exclusions[..index], second)
    }

    match exclusion {
      // A time with a fraction of a second isn't that of any occurrence.
      :at(excluded) => if excluded.time.ms == 0 { seconds.add(second_of(excluded)) }
      :on(date) => days.add(date.day_number())
    }
  }

  Excluded { seconds, days }
}

pub fn Excluded.with_seconds(take self, more: [Second]) -> Excluded {
  claim every second: Second {
    result.covers(second) == ((old self).covers(second) or more.has(second))
  }

  @seconds.extend(more)
  self
}

// If a second is excluded, returns where its exclusion ends.
pub fn Excluded.end_of(self, second: Second) -> Boundary? {
  claim (result is not none) == @covers(second)
  claim if result is some(end) {
    every covered in second..end { @covers(covered) }
  }

  if @days.has(day_of(second)) { return after_day(day_of(second)) }
  if @seconds.has(second) { second + 1 } else { none }
}

pub spec fn Excluded.covers(self, second: Second) -> Bool {
  @seconds.has(second) or @days.has(day_of(second))
}

spec fn is_listed(exclusion: Exclusion, seconds: Set<Second>, days: Set<DayNumber>) -> Bool {
  match exclusion {
    :at(excluded) => excluded.time.ms != 0 or seconds.has(second_of(excluded))
    :on(date) => days.has(date.day_number())
  }
}
