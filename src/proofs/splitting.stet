// Proves that a series can start again from any of its occurrences, which is why a split works.

part of series

// A rule describes the same seconds from its start or any that it describes, whatever its end.
proof fn restarts(original: Schedule, moved: Schedule) {
  require moved.rule == Rule { ..original.rule, end: moved.rule.end },
    moved.start == original.start or original.describes(moved.start)

  claim every second: Int { moved.describes(second) == original.describes(second) } by {
    if wall_clock.first_second <= second <= wall_clock.last_second {
      period = period_around(original.rule, second)
      counting.tallies_agree(
        period.from,
        second,
        other => original.is_candidate(other),
        0,
        other => moved.is_candidate(other),
      )
      counting.tallies_agree(
        second + 1,
        period.to,
        other => original.is_candidate(other),
        0,
        other => moved.is_candidate(other),
      )
    }
  }

  keeps_candidates(original, moved)
}

// A candidate has all that the rule took from the old start, such as its day and its time.
proof fn keeps_candidates(original: Schedule, moved: Schedule) {
  require moved.rule == Rule { ..original.rule, end: moved.rule.end },
    moved.start == original.start or original.is_candidate(moved.start)

  claim every second: Int { moved.is_candidate(second) == original.is_candidate(second) } by {
    unfold moved.is_candidate(second)
  }

  prove every time in 0..86_400 { moved.has_time(time) == original.has_time(time) }
}

// Counting from a later start leaves out just the seconds before it.
proof fn counts_from(original: Schedule, moved: Schedule) {
  require moved.rule == Rule { ..original.rule, end: moved.rule.end },
    original.describes(moved.start)
  require original.start <= moved.start

  claim every second: Second { moved.describes(second) == original.describes(second) }
  claim every second: Second {
    if moved.start <= second {
      original.count_in(original.start, second)
        == original.count_in(original.start, moved.start) + moved.count_in(moved.start, second)
    }
  }

  restarts(original, moved)
}

// Counting from a series' first occurrence up to the cut ends the earlier half in the right place.
proof fn counts_to_cut(
  schedule: Schedule,
  limit: Limit,
  first: Second,
  cut: wall_clock.Boundary,
  count: Int,
) {
  spec stop = if limit is :before(end) { min(cut, end) } else { cut }

  require is_reached(schedule, schedule.start, limit, first), first < cut
  require count == match limit {
    :endless | :before(_) => 1 + schedule.count_in(first + 1, stop)
    :remaining(all) =>
      min(1 + schedule.count_in(first + 1, cut), all - schedule.count_in(schedule.start, first))
  }

  claim every second: Second {
    if first <= second and schedule.describes(second) {
      (schedule.count_in(first, second) < count)
        == (second < cut and is_reached(schedule, schedule.start, limit, second))
    }
  } by {
    schedule.counts_add(schedule.start, first, second)
    if second < stop {
      schedule.counts_add(first, second + 1, stop)
    } else {
      schedule.counts_add(first, stop, second)
    }
  }

  schedule.counts_add(first, first + 1, stop)
}

// The rule that a half with only extra times gets occurs at its start, and at no other time.
proof fn occurs_once(schedule: Schedule) {
  require schedule.rule == rules.once

  claim every second: Second {
    is_reached(schedule, schedule.start, :remaining(1), second) == (second == schedule.start)
  } by {
    if second > schedule.start {
      schedule.counts_add(schedule.start, schedule.start + 1, second)
    }
  }

  prove schedule.is_candidate(schedule.start)
}
