// The times that a rule describes, before its start, its end and any exclusions are applied.
// They're built a period at a time.

part proofs/pattern

import time { DayNumber }
import ./counting { is_increasing, is_multiple, lists, tally }
import ./days { DayFilter }
import ./meaning { Schedule, allows }
import ./ordinals { Ordinals }
import ./periods { Period, Unit, first_day, last_day }
import ./rules { Positive, Rule }
import ./timetable { Timetable, holds_periods, is_time_on }
import ./wall_clock {
  Boundary, Second, after_day, day_of, first_second, last_second, seconds_per_day,
}

pub type Pattern {
  pub readonly schedule: ProofOnly<Schedule>,
  unit: Unit,
  start_period: Period,
  interval: Positive,
  day_filter: DayFilter,
  timetable: Timetable,
  positions: Ordinals,
  // The period that was built last, since the next search usually begins in it.
  current_period: Period? = none,
  current: Candidates = :whole_days([]),
}
  claim @unit == unit_of(@schedule.rule) and @interval == period_interval(@schedule.rule)
  claim @start_period == period_at(@unit, @schedule.start)
  claim @day_filter.is_for(@schedule) and @timetable.is_for(@schedule)
  claim are_positions(@positions, @schedule.rule)
  claim if @current_period is some(period) { @current.is_period(@timetable, @schedule, period) }

// A period's candidates, in order. A year can have 31 million, so they're kept as days unless
// BYSETPOS has picked a few.
type Candidates = whole_days(List<DayNumber>) | picked(List<Second>)

pub fn Pattern.new(rule: Rule, start: Second) -> Pattern {
  claim result.schedule == Schedule { rule, start }

  unit = unit_of(rule)
  Pattern {
    schedule: proof_only(Schedule { rule, start }),
    unit,
    start_period: unit.number_of(day_of(start)),
    interval: period_interval(rule),
    day_filter: DayFilter(rule, start),
    timetable: Timetable(rule, start),
    positions: if holds_periods(rule.frequency) {
      Ordinals([])
    } else {
      Ordinals(rule.by_position)
    },
  }
}

fn unit_of(rule: Rule) -> Unit {
  match rule.frequency {
    :secondly | :minutely | :hourly | :daily => :day
    :weekly => :week(rule.week_start)
    :monthly => :month
    // By calendar years, an interval would lose the days of week 1 that are in December.
    :yearly if rule.has(:by_week_number) => :year_of_weeks(rule.week_start)
    :yearly => :year
  }
}

fn period_interval(rule: Rule) -> Positive {
  if holds_periods(rule.frequency) { 1 } else { rule.interval }
}

// Returns the earliest time from `from` up to `to`, which isn't included.
pub fn Pattern.first_in(edit self, from: Boundary, to: Boundary) -> Second? {
  claim @schedule == old @schedule
  claim if result is some(found) { from <= found < to }
  claim if result is some(found) { @schedule.describes(found) }
  claim every second in from..(result else to) { not @schedule.describes(second) }

  spec schedule = @schedule
  (first, last) = try @periods_in(from, to)
  for period in first..=last by @interval {
    invariant every second in from..to { not is_before_period(schedule, second, period) }

    @build(period)
    proof next_visit(schedule, period)
    if @current.first_from(from, @timetable) is some(found) {
      prove every second in from..found { period_at(@unit, second) <= period } by {
        periods_keep_order(@unit, second, found)
      }

      return if found < to { found } else { none }
    }
  }

  none
}

// Counts the times from `from` up to `to`, without going through them. It stops counting at `most`.
pub fn Pattern.count_in(edit self, from: Boundary, to: Boundary, most: Int) -> Int {
  require most >= 0

  claim @schedule == old @schedule
  claim 0 <= result <= most
  claim result == min(@schedule.count_in(from, to), most)

  spec schedule = @schedule
  (first, last) = @periods_in(from, to) else return 0
  var count = 0
  for period in first..=last by @interval {
    invariant count == count_before_period(schedule, from, to, period) and count <= most

    @build(period)
    in_period = @current.count_in(from, to, @timetable)
    proof next_visit(schedule, period)
    proof counts_period(@current, @timetable, schedule, from, to, period)
    if in_period >= most - count { return most }
    count += in_period
  }

  count
}

// Of the periods that a range touches, returns the first that the interval visits, and the last.
fn Pattern.periods_in(self, from: Boundary, to: Boundary) -> (Period, Period)? {
  claim match result {
    none => every second in from..to { not @schedule.describes(second) }
    some((first, last)) => from < to
      and first <= last
      and @unit.has_period(first)
      and @unit.has_period(last)
      and is_visited(@schedule, first)
      and every second in from..to {
        not @schedule.describes(second) or first <= period_at(@unit, second) <= last
      }
  }

  if from >= to { return none }
  first = @unit.number_of(day_of(from))
  last = @unit.number_of(day_of(to - 1))
  passed_over = (@start_period - first).floor_mod(@interval)
  prove first == period_at(@unit, from) and last == period_at(@unit, to - 1)
  prove every second in from..to {
    if @schedule.describes(second) { first + passed_over <= period_at(@unit, second) <= last }
  } by {
    periods_keep_order(@unit, from, second)
    periods_keep_order(@unit, second, to - 1)
    only_visits_occur(@schedule, second)
  }

  if passed_over > last - first { none } else { (first + passed_over, last) }
}

fn Pattern.build(edit self, period: Period) {
  proved require @unit.has_period(period) and is_visited(@schedule, period)
  claim @schedule == old @schedule and @current_period == period

  if @current_period == period { return }
  allowed = @allowed_days(period)
  @current = if @positions.is_empty() {
    proof whole_days_are_period(allowed, @timetable, @schedule, period)
    :whole_days(allowed)
  } else {
    :picked(@pick(allowed, proof_only(period)))
  }

  @current_period = period
}

fn Pattern.allowed_days(self, period: Period) -> List<DayNumber> {
  proved require @unit.has_period(period)
  claim are_days_of(result, @schedule, period)

  span = @unit.span(period)
  var allowed = List<DayNumber>()
  for day in max(span.first, first_day)..min(span.last, last_day) + 1 {
    invariant lists(allowed, span.first, day, other => is_allowed_day(@schedule, other))

    if @day_filter.allows(day) { allowed.push(day) }
  }

  allowed
}

// Applies BYSETPOS to all the times of these days. At these frequencies, each has the same times.
fn Pattern.pick(self, allowed: [DayNumber], period: ProofOnly<Period>) -> List<Second> {
  proved require @unit.has_period(period) and is_visited(@schedule, period)
  proved require not @positions.is_empty() and are_days_of(allowed, @schedule, period)
  claim are_picks_of(result, @schedule, period)

  first = allowed.first() else {
    proof picks_are_period([], [], allowed, [], @schedule, period)
    return []
  }

  times = @timetable.times_on(first)
  prove lists(times, 0, seconds_per_day, time => is_time_on(@schedule, first, time))
  prove every time in 0..seconds_per_day {
    is_time_on(@schedule, first, time) == @schedule.has_time(time)
  } by {
    timetable.times_of_long_period(@schedule, first, time)
  }

  proof counting.place_is_tally(
    times,
    0,
    seconds_per_day,
    time => @schedule.has_time(time),
    times.size,
    seconds_per_day,
  )
  indexes = @positions.indexes(allowed.size * times.size)
  picks =
    indexes.map(at => Second(allowed[at / times.size] * seconds_per_day + times[at % times.size]))
  proof picks_are_period(picks, indexes, allowed, times, @schedule, period)
  picks
}

fn Candidates.first_from(self, from: Boundary, table: Timetable) -> Second? {
  proved require @is_ordered(table)
  claim if result is some(found) { from <= found and @has(found, table) }
  claim every second in from..(result else last_second + 1) { not @has(second, table) }

  match self {
    :picked(picks) => picks.get(picks.partition_point(pick => pick < from))
    :whole_days(allowed) => {
      passed = allowed.partition_point(day => after_day(day) <= from)
      for at in passed..allowed.size {
        invariant every second in from..last_second + 1 {
          not is_on_days(allowed[..at], table, second)
        }

        day = allowed[at]
        midnight = day * seconds_per_day
        times = table.times_on(day)
        index = times.partition_point(second => midnight + second < from)
        if index < times.size { return midnight + times[index] }
      }

      none
    }
  }
}

fn Candidates.count_in(self, from: Boundary, to: Boundary, table: Timetable) -> Int {
  proved require @is_ordered(table) and from <= to
  claim result == tally(from, to, second => @has(second, table))

  match self {
    :picked(picks) => count_between(picks, 0, from, to)
    :whole_days(allowed) => {
      var count = 0
      for at, day in allowed {
        invariant count == count_on_days(allowed[..at], table, from, to)

        count += count_between(table.times_on(day), day * seconds_per_day, from, to)
      }

      count
    }
  }
}

// Counts the seconds in a range, of some that are listed in order as offsets from an origin.
fn count_between(offsets: [Int], origin: Second, from: Boundary, to: Boundary) -> Int {
  proved require is_increasing(offsets) and from <= to
  claim result == tally(from, to, second => is_among(offsets, origin, second))

  too_early = offsets.partition_point(offset => offset < from - origin)
  early_enough = offsets.partition_point(offset => offset < to - origin)
  proof places_give_tally(offsets, origin, from, to, too_early, early_enough)
  early_enough - too_early
}
