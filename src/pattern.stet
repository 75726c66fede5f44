// The times that a rule describes, before its start, its end and any exclusions are applied.
// They're built a period at a time.

import time { DayNumber }
import ./days { DayFilter }
import ./ordinals { Ordinals }
import ./periods { Unit }
import ./rules { Positive, Rule }
import ./timetable { Timetable, holds_periods }
import ./wall_clock { Boundary, Second, after_day, day_of, seconds_per_day }

pub type Pattern {
  unit: Unit,
  start_period: Int,
  interval: Positive,
  day_filter: DayFilter,
  timetable: Timetable,
  positions: Ordinals,
  // The period that was built last, since the next search usually begins in it.
  current_period: Int? = none,
  current: Candidates = :whole_days([]),
}

// A period's candidates, in order. A year can have 31 million, so they're kept as days unless
// BYSETPOS has picked a few.
type Candidates = whole_days(List<DayNumber>) | picked(List<Second>)

pub fn Pattern.new(rule: Rule, start: Second) -> Pattern {
  unit = unit_of(rule)
  is_in_timetable = holds_periods(rule.frequency)
  Pattern {
    unit,
    start_period: unit.number_of(day_of(start)),
    interval: if is_in_timetable { 1 } else { rule.interval },
    day_filter: DayFilter(rule, start),
    timetable: Timetable(rule, start),
    positions: if is_in_timetable { Ordinals([]) } else { Ordinals(rule.by_position) },
  }
}

fn unit_of(rule: Rule) -> Unit {
  match rule.frequency {
    :secondly | :minutely | :hourly | :daily => :day
    :weekly => :week(rule.week_start)
    :monthly => :month
    // By calendar years, an interval would lose the days of week 1 that are in December.
    :yearly if rule.has(:by_week_number) => :year_of_weeks(rule.week_start)
    :yearly => :year
  }
}

// Returns the earliest time from `from` up to `to`, which isn't included.
pub fn Pattern.first_in(edit self, from: Boundary, to: Boundary) -> Second? {
  claim if result is some(found) { from <= found < to }

  (first, last) = try @periods_in(from, to)
  for period in first..=last by @interval {
    @build(period)
    if @current.first_from(from, @timetable) is some(found) {
      return if found < to { found } else { none }
    }
  }

  none
}

// Counts the times from `from` up to `to`, without going through them. It stops counting at `most`.
pub fn Pattern.count_in(edit self, from: Boundary, to: Boundary, most: Int) -> Int {
  require most >= 0

  claim 0 <= result <= most

  (first, last) = @periods_in(from, to) else return 0
  var count = 0
  for period in first..=last by @interval {
    @build(period)
    in_period = @current.count_in(from, to, @timetable)
    if in_period >= most - count { return most }
    count += in_period
  }

  count
}

// Of the periods that a range touches, returns the first that the interval visits, and the last.
fn Pattern.periods_in(self, from: Boundary, to: Boundary) -> (Int, Int)? {
  if from >= to { return none }
  first = @unit.number_of(day_of(from))
  last = @unit.number_of(day_of(to - 1))
  passed_over = (@start_period - first).floor_mod(@interval)
  if passed_over > last - first { none } else { (first + passed_over, last) }
}

fn Pattern.build(edit self, period: Int) {
  if @current_period == period { return }
  span = @unit.span(period)
  var allowed = List<DayNumber>()
  for day in max(span.first, periods.first_day)..=min(span.last, periods.last_day) {
    if @day_filter.allows(day) { allowed.push(day) }
  }

  @current = if @positions.is_empty() { :whole_days(allowed) } else { :picked(@pick(allowed)) }
  @current_period = period
}

// Applies BYSETPOS to all the times of these days. At these frequencies, each has the same times.
fn Pattern.pick(self, allowed: [DayNumber]) -> List<Second> {
  first = allowed.first() else return []
  times = @timetable.times_on(first)
  indexes = @positions.indexes(allowed.size * times.size)
  indexes.map(at => Second(allowed[at / times.size] * seconds_per_day + times[at % times.size]))
}

fn Candidates.first_from(self, from: Boundary, table: Timetable) -> Second? {
  match self {
    :picked(picks) => picks.get(picks.partition_point(pick => pick < from))
    :whole_days(allowed) => {
      passed = allowed.partition_point(day => after_day(day) <= from)
      for day in allowed[passed..] {
        midnight = day * seconds_per_day
        times = table.times_on(day)
        index = times.partition_point(second => midnight + second < from)
        if index < times.size { return midnight + times[index] }
      }

      none
    }
  }
}

fn Candidates.count_in(self, from: Boundary, to: Boundary, table: Timetable) -> Int {
  match self {
    :picked(picks) => picks.count(pick => from <= pick < to)
    :whole_days(allowed) => allowed.sum(day => {
      midnight = day * seconds_per_day
      times = table.times_on(day)
      too_early = times.partition_point(second => midnight + second < from)
      times[too_early..].partition_point(second => midnight + second < to)
    })
  }
}
