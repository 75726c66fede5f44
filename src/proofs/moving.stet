// Proves that a rule describes the same dates at any one time of day, which is why a move works.

part of series

// Whether one schedule is another at a new time of day, whatever their ends.
spec fn is_retimed(
  original: Schedule,
  moved: Schedule,
  old_time: SecondOfDay,
  new_time: SecondOfDay,
) -> Bool {
  original.is_only_at(old_time)
    and moved.rule == endless_rule_at(original.rule, new_time)
    and moved.start == at_time(original.start, new_time)
}

proof fn shifts_candidates(
  original: Schedule,
  moved: Schedule,
  old_time: SecondOfDay,
  new_time: SecondOfDay,
) {
  require is_retimed(original, moved, old_time, new_time)

  claim every second: Int {
    original.is_candidate(second)
      == (first_second <= second <= last_second
        and second.floor_mod(seconds_per_day) == old_time
        and original.has_day(day_of(second)))
  }

  claim every second: Int {
    moved.is_candidate(second)
      == (first_second <= second <= last_second
        and second.floor_mod(seconds_per_day) == new_time
        and original.has_day(day_of(second)))
  }

  prove day_of(moved.start) == day_of(original.start)
  prove every day: time.DayNumber { moved.has_day(day) == original.has_day(day) }

  // The rule's parts and the new start leave just the new time.
  prove moved.is_only_at(new_time) by {
    prove every hour in 0..24 { moved.has_hour(hour) == (hour == new_time / 3600) }
    prove every minute in 0..60 { moved.has_minute(minute) == (minute == new_time / 60 % 60) }
    prove every second in 0..60 { moved.has_second(second) == (second == new_time % 60) }
  }
}

// Between a midnight and a second, there are as many candidates at one time of day as at the other.
proof fn shifts_tally(
  original: Schedule,
  moved: Schedule,
  old_time: SecondOfDay,
  new_time: SecondOfDay,
  from: Int,
  day: Int,
  to: Int,
) {
  spec old_second = day * seconds_per_day + old_time
  spec new_second = day * seconds_per_day + new_time

  require is_retimed(original, moved, old_time, new_time)
  require from.floor_mod(seconds_per_day) == 0, to.floor_mod(seconds_per_day) == 0
  require first_second - 400 * seconds_per_day
    <= from
    <= old_second
    < to
    <= last_second + 400 * seconds_per_day

  claim tally(from, old_second, other => original.is_candidate(other))
    == tally(from, new_second, other => moved.is_candidate(other))
  claim tally(old_second + 1, to, other => original.is_candidate(other))
    == tally(new_second + 1, to, other => moved.is_candidate(other))

  shifts_candidates(original, moved, old_time, new_time)
  shift = new_time - old_time
  last = to - seconds_per_day + 1
  counting.tallies_agree(
    from + old_time,
    old_second,
    other => original.is_candidate(other),
    shift,
    other => moved.is_candidate(other),
  )
  counting.tallies_agree(
    old_second + 1,
    last + old_time,
    other => original.is_candidate(other),
    shift,
    other => moved.is_candidate(other),
  )
  counting.tally_trims(
    from,
    from + old_time,
    old_second,
    old_second,
    other => original.is_candidate(other),
  )
  counting.tally_trims(
    from,
    from + new_time,
    new_second,
    new_second,
    other => moved.is_candidate(other),
  )
  counting.tally_trims(
    old_second + 1,
    old_second + 1,
    last + old_time,
    to,
    other => original.is_candidate(other),
  )
  counting.tally_trims(
    new_second + 1,
    new_second + 1,
    last + new_time,
    to,
    other => moved.is_candidate(other),
  )
}

proof fn shifts_day(
  original: Schedule,
  moved: Schedule,
  old_time: SecondOfDay,
  new_time: SecondOfDay,
  day: time.DayNumber,
) {
  spec old_second = second_on(day, old_time)
  spec new_second = second_on(day, new_time)

  require is_retimed(original, moved, old_time, new_time)

  claim moved.describes(new_second) == original.describes(old_second) by {
    unfold moved.describes(new_second)
    unfold original.describes(old_second)
  }

  period = period_around(original.rule, old_second)
  prove day_of(old_second) == day
    and day_of(new_second) == day
    and day_of(moved.start) == day_of(original.start)
  prove period_around(moved.rule, new_second) == period
  prove period_around(moved.rule, moved.start) == period_around(original.rule, original.start)
  prove period.from.floor_mod(seconds_per_day) == 0
    and period.to.floor_mod(seconds_per_day) == 0
    and period.from <= old_second < period.to
    and period.to - period.from <= 371 * seconds_per_day
  shifts_tally(original, moved, old_time, new_time, period.from, day, period.to)
  prove moved.is_candidate(new_second) == original.is_candidate(old_second) by {
    shifts_candidates(original, moved, old_time, new_time)
  }
}

internal proof fn describes_only_at(schedule: Schedule, only: SecondOfDay) {
  require schedule.is_only_at(only)

  claim every second: Second {
    if schedule.describes(second) { second == at_time(second, only) }
  }
}

proof fn shifts(original: Schedule, moved: Schedule, old_time: SecondOfDay, new_time: SecondOfDay) {
  require is_retimed(original, moved, old_time, new_time)

  claim every second: Second {
    moved.describes(second)
      == (second == at_time(second, new_time) and original.describes(at_time(second, old_time)))
  } by {
    shifts_day(original, moved, old_time, new_time, day_of(second))
    prove if moved.describes(second) { second == at_time(second, new_time) } by {
      shifts_candidates(original, moved, old_time, new_time)
    }
  }
}

// Counting to a date gives the same at either time, from any start that has missed the same dates.
proof fn shifts_count(
  original: Schedule,
  moved: Schedule,
  old_time: SecondOfDay,
  new_time: SecondOfDay,
  second: Second,
) {
  spec first = at_time(moved.start, old_time)
  spec last = at_time(second, old_time)

  require original.is_only_at(old_time), moved.start == at_time(moved.start, new_time)
  require moved.start <= second, second == at_time(second, new_time), original.start <= first
  require every passed in original.start..first { not original.describes(passed) }
  require every other: Second {
    moved.describes(other)
      == (other == at_time(other, new_time) and original.describes(at_time(other, old_time)))
  }

  claim moved.count_in(moved.start, second) == original.count_in(original.start, last)

  prove every other in first..last {
    original.describes(other) == moved.describes(other + new_time - old_time)
  }

  counting.tally_trims(original.start, first, last, last, other => original.describes(other))
}

// A schedule with one time of day describes the same dates from any date that it describes.
proof fn moves(original: Schedule, moved: Schedule, old_time: SecondOfDay, new_time: SecondOfDay) {
  spec first = at_time(moved.start, old_time)

  require original.is_only_at(old_time), moved.rule == endless_rule_at(original.rule, new_time)
  require moved.start == at_time(moved.start, new_time)
  require day_of(moved.start) == day_of(original.start) or original.describes(first)

  claim every second: Second {
    moved.describes(second)
      == (second == at_time(second, new_time) and original.describes(at_time(second, old_time)))
  }

  if day_of(moved.start) == day_of(original.start) {
    shifts(original, moved, old_time, new_time)
  } else {
    restarted = Schedule { ..original, start: first }
    restarts(original, restarted)
    keeps_candidates(original, restarted)
    prove restarted.is_only_at(old_time)
    shifts(restarted, moved, old_time, new_time)
  }
}

// Whether another series is this one at a new time without its end, and would use up a count alike.
spec fn Series.is_endless_at(
  self,
  endless: Series,
  old_time: SecondOfDay,
  new_time: SecondOfDay,
) -> Bool {
  endless.limit == :endless and every second: Second {
    endless.rule_occurs_at(second)
        == (second == at_time(second, new_time) and @would_occur_at(at_time(second, old_time)))
      and (not endless.rule_occurs_at(second)
        or endless.schedule().count_in(second_of(endless.start), second)
          == @schedule().count_in(second_of(@start), at_time(second, old_time)))
  }
}

proof fn starts_alike(
  series: Series,
  endless: Series,
  old_time: SecondOfDay,
  new_time: SecondOfDay,
) {
  spec original = series.schedule()
  spec moved = endless.schedule()
  spec first = at_time(moved.start, old_time)

  require original.is_only_at(old_time), moved.rule == endless_rule_at(original.rule, new_time)
  require moved.start == at_time(moved.start, new_time)
  require day_of(moved.start) == day_of(original.start) or original.describes(first)
  require every passed in original.start..(if first < original.start {
    last_second + 1
  } else {
    first
  }) {
    not original.describes(passed)
  }

  require every second: Second {
    is_excluded(endless.exclusions, at_time(second, new_time))
      == (is_excluded(series.exclusions, at_time(second, old_time))
        or (first < original.start and day_of(second) == day_of(original.start)))
  }

  require day_of(first) >= day_of(original.start)

  claim series.is_endless_at(endless, old_time, new_time)

  moves(original, moved, old_time, new_time)

  prove every second: Second {
    if endless.rule_occurs_at(second) {
      moved.count_in(moved.start, second)
        == original.count_in(original.start, at_time(second, old_time))
    }
  } by {
    shifts_count(original, moved, old_time, new_time, second)
  }
}

proof fn ends_alike(
  series: Series,
  endless: Series,
  moved: Series,
  old_time: SecondOfDay,
  new_time: SecondOfDay,
  time_zone: Zone?,
) {
  spec start = second_of(moved.start)

  require series.is_endless_at(endless, old_time, new_time)
  require moved.rule == Rule { ..endless.rule, end: moved.rule.end },
    moved.start == endless.start,
    moved.exclusions == endless.exclusions
  require has_same_form(moved.rule.end, series.rule.end), endless.extra_times.is_empty()
  require if moved.rule.end is :until(until) and until is not :date(_) {
    series.goal_after_move(endless, new_time - old_time).is_met_by(until, time_zone)
  }

  require if moved.rule.end is :until(:utc(last)) {
    time_zone is some(known)
      and moved.limit is :before(stop)
      and moved.schedule().stops_at(stop, second_of(last), known)
  }

  claim series.is_rule_moved(moved, old_time, new_time)

  restarts(endless.schedule(), moved.schedule())
  prove every second: Second {
    moved.schedule().count_in(start, second) == endless.schedule().count_in(start, second)
  }

  if moved.rule.end is :until(:utc(last)) and time_zone is some(known) {
    prove every second: Second {
      moved.schedule().gets_to(second, second_of(last), known)
        == endless.schedule().gets_to(second, second_of(last), known)
    }
  }
}
