// Proves that the periods which a pattern builds hold just the seconds that its rule describes.

part of pattern

spec fn period_at(unit: Unit, second: Int) -> Int {
  opaque

  unit.number_of(day_of(max(first_second, min(second, last_second))))
}

spec fn is_visited(schedule: Schedule, period: Int) -> Bool {
  is_multiple(
    period - period_at(unit_of(schedule.rule), schedule.start),
    period_interval(schedule.rule),
  )
}

spec fn is_before_period(schedule: Schedule, second: Int, period: Int) -> Bool {
  schedule.describes(second) and period_at(unit_of(schedule.rule), second) < period
}

spec fn is_in_period(schedule: Schedule, second: Int, period: Int) -> Bool {
  schedule.describes(second) and period_at(unit_of(schedule.rule), second) == period
}

spec fn count_before_period(schedule: Schedule, from: Int, to: Int, period: Int) -> Int {
  tally(from, to, second => is_before_period(schedule, second, period))
}

spec fn are_positions(positions: Ordinals, rule: Rule) -> Bool {
  opaque

  positions.is_empty() == (holds_periods(rule.frequency) or rule.by_position.size == 0)
    and (positions.is_empty() or every before: Size {
      every after: Size {
        positions.names(before, after) == allows(rule.by_position, before, after)
      }
    })
}

spec fn is_allowed_day(schedule: Schedule, day: Int) -> Bool {
  first_day <= day <= last_day and schedule.has_day(day)
}

spec fn are_days_of(allowed: [Int], schedule: Schedule, period: Period) -> Bool {
  unit = unit_of(schedule.rule)
  unit.has_period(period)
    and allowed.size <= periods.longest_period
    and lists(
      allowed,
      unit.span(period).first,
      unit.span(period).last + 1,
      day => is_allowed_day(schedule, day),
    )
}

spec fn are_picks_of(picks: [Int], schedule: Schedule, period: Int) -> Bool {
  is_increasing(picks)
    and every second: Second { picks.has(second) == is_in_period(schedule, second, period) }
}

spec fn is_among(offsets: [Int], origin: Int, second: Int) -> Bool {
  any offset in offsets { origin + offset == second }
}

spec fn is_on_day(day: DayNumber, table: Timetable, second: Int) -> Bool {
  is_among(table.times_on(day), day * seconds_per_day, second)
}

spec fn is_on_days(allowed: [DayNumber], table: Timetable, second: Int) -> Bool {
  any day in allowed { is_on_day(day, table, second) }
}

spec fn count_on_days(allowed: [DayNumber], table: Timetable, from: Int, to: Int) -> Int {
  tally(from, to, second => is_on_days(allowed, table, second))
}

spec fn Candidates.has(self, second: Int, table: Timetable) -> Bool {
  match self {
    :picked(picks) => is_among(picks, 0, second)
    :whole_days(allowed) => is_on_days(allowed, table, second)
  }
}

spec fn Candidates.is_ordered(self, table: Timetable) -> Bool {
  match self {
    :picked(picks) => is_increasing(picks)
    :whole_days(allowed) => is_increasing(allowed)
      and every day in allowed { is_increasing(table.times_on(day)) }
  }
}

spec fn Candidates.is_period(self, table: Timetable, schedule: Schedule, period: Int) -> Bool {
  @is_ordered(table) and every second: Second {
    @has(second, table) == is_in_period(schedule, second, period)
  }
}

proof fn periods_keep_order(unit: Unit, earlier: Second, later: Second) {
  require earlier <= later

  claim period_at(unit, earlier) <= period_at(unit, later)

  periods.periods_tile(unit, day_of(earlier), unit.number_of(day_of(later)))
  periods.periods_tile(unit, day_of(later), unit.number_of(day_of(later)))
}

proof fn long_period_around(rule: Rule, second: Second) {
  spec unit = unit_of(rule)
  spec period = meaning.period_around(rule, second)

  require not holds_periods(rule.frequency)

  claim period.number == period_at(unit, second)
  claim period.from == unit.span_around(day_of(second)).first * seconds_per_day
  claim period.to == (unit.span_around(day_of(second)).last + 1) * seconds_per_day

  prove period == meaning.calendar_period(unit, second)
}

proof fn only_visits_occur(schedule: Schedule, second: Second) {
  require schedule.describes(second)

  claim is_visited(schedule, period_at(unit_of(schedule.rule), second))
}

// Nothing occurs in the periods that the interval passes over.
proof fn next_visit(schedule: Schedule, period: Int) {
  spec next = period + period_interval(schedule.rule)

  require is_visited(schedule, period)

  claim is_visited(schedule, next)
  claim every second: Second {
    if is_before_period(schedule, second, next) {
      period_at(unit_of(schedule.rule), second) <= period
    }
  }
}

proof fn counts_period(
  candidates: Candidates,
  table: Timetable,
  schedule: Schedule,
  from: Boundary,
  to: Boundary,
  period: Int,
) {
  spec next = period + period_interval(schedule.rule)
  spec count = count_before_period(schedule, from, to, next)

  require is_visited(schedule, period), candidates.is_period(table, schedule, period)

  claim count
    == count_before_period(schedule, from, to, period)
      + tally(from, to, second => candidates.has(second, table))
  claim count <= schedule.count_in(from, to)
  claim if every second in from..to {
    not schedule.describes(second) or period_at(unit_of(schedule.rule), second) < next
  } {
    count == schedule.count_in(from, to)
  }

  next_visit(schedule, period)
}

proof fn places_give_tally(offsets: [Int], origin: Int, from: Int, to: Int, first: Int, end: Int) {
  require is_increasing(offsets), from <= to, 0 <= first <= offsets.size, 0 <= end <= offsets.size
  require every at, offset in offsets {
    (at < first) == (offset < from - origin) and (at < end) == (offset < to - origin)
  }

  decreases to - from

  claim tally(from, to, second => is_among(offsets, origin, second)) == end - first

  if from < to {
    is_last = end > 0 and offsets[end - 1] == to - 1 - origin
    places_give_tally(offsets, origin, from, to - 1, first, end - Int(is_last))
  }
}

proof fn whole_days_are_period(
  allowed: List<DayNumber>,
  table: Timetable,
  schedule: Schedule,
  period: Period,
) {
  require are_days_of(allowed, schedule, period),
    is_visited(schedule, period),
    table.is_for(schedule)
  require holds_periods(schedule.rule.frequency) or schedule.rule.by_position.size == 0

  claim Candidates.whole_days(allowed).is_period(table, schedule, period)

  unit = unit_of(schedule.rule)
  prove every day: DayNumber {
    lists(table.times_on(day), 0, seconds_per_day, time => is_time_on(schedule, day, time))
  }

  prove every second: Second {
    is_on_days(allowed, table, second) == is_in_period(schedule, second, period)
  } by {
    (day, time) = (day_of(second), second.floor_mod(seconds_per_day))
    periods.periods_tile(unit, day, period)
    prove period_at(unit, second) == unit.number_of(day)
    prove is_on_days(allowed, table, second) == (allowed.has(day) and is_on_day(day, table, second))
    prove is_on_day(day, table, second) == is_time_on(schedule, day, time)
    prove allowed.has(day) == (schedule.has_day(day) and period_at(unit, second) == period)
    if holds_periods(schedule.rule.frequency) {
      timetable.times_of_short_period(schedule, day, time)
    } else {
      timetable.times_of_long_period(schedule, day, time)
      describes_in_long_period(schedule, second, period)
    }
  }
}

spec fn is_picked(schedule: Schedule, second: Int, from: Int, to: Int) -> Bool {
  before = tally(from, second, other => schedule.is_candidate(other))
  after = tally(second + 1, to, other => schedule.is_candidate(other))
  schedule.is_candidate(second) and allows(schedule.rule.by_position, before, after)
}

proof fn describes_in_long_period(schedule: Schedule, second: Second, period: Period) {
  spec unit = unit_of(schedule.rule)

  require not holds_periods(schedule.rule.frequency),
    unit.has_period(period),
    is_visited(schedule, period)

  spec from = unit.span(period).first * seconds_per_day
  spec to = (unit.span(period).last + 1) * seconds_per_day

  claim is_in_period(schedule, second, period)
      == (from <= second < to and is_picked(schedule, second, from, to)) by {
    unfold schedule.describes(second)
  }

  periods.periods_tile(unit, day_of(second), period)
  long_period_around(schedule.rule, schedule.start)
}

// Each of some days at each of some times, in order.
spec fn grid(allowed: [Int], times: [Int]) -> [Int] {
  opaque

  claim result.size == allowed.size * times.size
  claim every at in 0..result.size {
    result[at] == allowed[at / times.size] * seconds_per_day + times[at % times.size]
  }

  range_list(0, allowed.size * times.size)
    .map(at => allowed[at / times.size] * seconds_per_day + times[at % times.size])
}

proof fn grid_lists_candidates(
  allowed: [Int],
  times: [Int],
  schedule: Schedule,
  first: Int,
  end: Int,
) {
  spec all = grid(allowed, times)

  require lists(allowed, first, end, day => is_allowed_day(schedule, day))
  require allowed.size == 0 or lists(times, 0, seconds_per_day, time => schedule.has_time(time))

  claim lists(
    all,
    first * seconds_per_day,
    end * seconds_per_day,
    second => schedule.is_candidate(second),
  )

  prove every second in first * seconds_per_day..end * seconds_per_day {
    if schedule.is_candidate(second) { all.has(second) }
  } by {
    (day, time) = (second.floor_div(seconds_per_day), second.floor_mod(seconds_per_day))

    if allowed.find(day) is some(row) and times.find(time) is some(column) {
      at = row * times.size + column
      prove 0 <= at < all.size and at / times.size == row and at % times.size == column
    }
  }
}

proof fn picks_are_period(
  picks: [Int],
  indexes: [Int],
  allowed: [Int],
  times: [Int],
  schedule: Schedule,
  period: Period,
) {
  spec size = allowed.size * times.size

  require not holds_periods(schedule.rule.frequency),
    is_visited(schedule, period),
    are_days_of(allowed, schedule, period)
  require allowed.size == 0 or lists(times, 0, seconds_per_day, time => schedule.has_time(time))
  require lists(
    indexes,
    0,
    size,
    index => allows(schedule.rule.by_position, index, size - index - 1),
  )
  require picks.size == indexes.size,
    every at, index in indexes { picks[at] == grid(allowed, times)[index] }

  claim are_picks_of(picks, schedule, period)

  span = unit_of(schedule.rule).span(period)
  (from, to) = (span.first * seconds_per_day, (span.last + 1) * seconds_per_day)
  grid_lists_candidates(allowed, times, schedule, span.first, span.last + 1)
  ordinals.picks_by_place(
    grid(allowed, times),
    from,
    to,
    second => schedule.is_candidate(second),
    schedule.rule.by_position,
    indexes,
    picks,
  )
  prove lists(picks, from, to, second => is_picked(schedule, second, from, to))
  prove every second: Second { picks.has(second) == is_in_period(schedule, second, period) } by {
    describes_in_long_period(schedule, second, period)
  }
}
