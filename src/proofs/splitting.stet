// Proves that a series can start again from any of its occurrences, which is why a split works.

part of series

// A rule describes the same seconds from any start that it describes, whatever its end.
proof fn restarts(original: Schedule, moved: Schedule) {
  spec periods_between = period_around(moved.rule, moved.start).number
    - period_around(original.rule, original.start).number

  require moved.rule == Rule { ..original.rule, end: moved.rule.end },
    original.describes(moved.start)

  claim every second: Int { moved.describes(second) == original.describes(second) } by {
    if wall_clock.first_second <= second <= wall_clock.last_second {
      period = period_around(original.rule, second)
      prove period_around(moved.rule, second) == period
      counting.tallies_agree(
        period.from,
        second,
        other => original.is_candidate(other),
        0,
        other => moved.is_candidate(other),
      )
      counting.tallies_agree(
        second + 1,
        period.to,
        other => original.is_candidate(other),
        0,
        other => moved.is_candidate(other),
      )
      counting.multiples_add(
        periods_between,
        period.number - period_around(moved.rule, moved.start).number,
        original.rule.interval,
      )
    }

    unfold moved.describes(second)
    unfold original.describes(second)
  }

  prove original.is_candidate(moved.start)
      and counting.is_multiple(periods_between, original.rule.interval) by {
    unfold original.describes(moved.start)
  }

  keeps_candidates(original, moved)
}

// A candidate has all that the rule took from the old start, such as its day and its time.
proof fn keeps_candidates(original: Schedule, moved: Schedule) {
  require moved.rule == Rule { ..original.rule, end: moved.rule.end },
    original.is_candidate(moved.start)

  claim every second: Int { moved.is_candidate(second) == original.is_candidate(second) } by {
    unfold moved.is_candidate(second)
    unfold original.is_candidate(second)
  }

  prove original.has_day(wall_clock.day_of(moved.start))
      and original.has_time(moved.start.floor_mod(86_400)) by {
    unfold original.is_candidate(moved.start)
  }

  prove every day: time.DayNumber { moved.has_day(day) == original.has_day(day) } by {
    unfold moved.has_day(day)
    unfold original.has_day(day)
    unfold original.has_day(wall_clock.day_of(moved.start))
    unfold meaning.is_listed_day(moved.rule, day)
    unfold meaning.is_listed_day(original.rule, day)
  }

  prove every time in 0..86_400 { moved.has_time(time) == original.has_time(time) }
}

// A half reaches what the original does, if its count is shared out as the seconds are.
proof fn counts_from(original: Schedule, moved: Schedule) {
  require moved.rule == Rule { ..original.rule, end: moved.rule.end },
    original.describes(moved.start)
  require original.start <= moved.start

  claim every second: Second { moved.describes(second) == original.describes(second) }
  claim every second: Second {
    if moved.start <= second {
      original.count_in(original.start, second)
        == original.count_in(original.start, moved.start) + moved.count_in(moved.start, second)
    }
  } by {
    original.counts_add(original.start, moved.start, second)
    counting.tallies_agree(
      moved.start,
      second,
      other => original.describes(other),
      0,
      other => moved.describes(other),
    )
  }

  restarts(original, moved)
}

// Counting from a series' first occurrence up to the cut ends the earlier half in the right place.
proof fn counts_to_cut(
  schedule: Schedule,
  limit: Limit,
  first: Second,
  cut: wall_clock.Boundary,
  count: Int,
) {
  spec stop = if limit is :before(end) { min(cut, end) } else { cut }

  require is_reached(schedule, schedule.start, limit, first), first < cut
  require count == match limit {
    :endless | :before(_) => 1 + schedule.count_in(first + 1, stop)
    :remaining(all) =>
      min(1 + schedule.count_in(first + 1, cut), all - schedule.count_in(schedule.start, first))
  }

  claim every second: Second {
    if first <= second and schedule.describes(second) {
      (schedule.count_in(first, second) < count)
        == (second < cut and is_reached(schedule, schedule.start, limit, second))
    }
  } by {
    schedule.counts_add(schedule.start, first, second)
    if second < stop {
      schedule.counts_add(first, second + 1, stop)
    } else {
      schedule.counts_add(first, stop, second)
    }
  }

  schedule.counts_add(first, first + 1, stop)
}
