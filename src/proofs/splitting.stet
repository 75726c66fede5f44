// Proves that a series can start again from any of its occurrences, which is why a split works.

part of series

// Counting from a later start leaves out just the seconds before it.
proof fn counts_from(original: Schedule, restarted: Schedule) {
  require restarted.rule == Rule { ..original.rule, end: restarted.rule.end },
    original.describes(restarted.start)
  require original.start <= restarted.start

  claim every second: Second { restarted.describes(second) == original.describes(second) }
  claim every second: Second {
    if restarted.start <= second {
      original.count_in(original.start, second)
        == original.count_in(original.start, restarted.start)
          + restarted.count_in(restarted.start, second)
    }
  }

  restarts(original, restarted)
}

// Counting from a series' first occurrence up to the cut ends the earlier half in the right place.
proof fn counts_to_cut(
  schedule: Schedule,
  limit: Limit,
  first: Second,
  cut: wall_clock.Boundary,
  count: Int,
) {
  spec stop = if limit is :before(end) { min(cut, end) } else { cut }

  require is_reached(schedule, schedule.start, limit, first), first < cut
  require count == match limit {
    :endless | :before(_) => 1 + schedule.count_in(first + 1, stop)
    :remaining(all) =>
      min(1 + schedule.count_in(first + 1, cut), all - schedule.count_in(schedule.start, first))
  }

  claim every second: Second {
    if first <= second and schedule.describes(second) {
      (schedule.count_in(first, second) < count)
        == (second < cut and is_reached(schedule, schedule.start, limit, second))
    }
  } by {
    schedule.counts_add(schedule.start, first, second)
    if second < stop {
      schedule.counts_add(first, second + 1, stop)
    } else {
      schedule.counts_add(first, stop, second)
    }
  }

  schedule.counts_add(first, first + 1, stop)
}

// The rule that a half with only extra times gets occurs at its start, and at no other time.
proof fn occurs_once(schedule: Schedule) {
  require schedule.rule == rules.once

  claim every second: Second {
    is_reached(schedule, schedule.start, :remaining(1), second) == (second == schedule.start)
  } by {
    if second > schedule.start {
      schedule.counts_add(schedule.start, schedule.start + 1, second)
    }
  }

  prove schedule.is_candidate(schedule.start)
}
