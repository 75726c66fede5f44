// Proves what splitting, moving and writing all rely on: that a rule can be given another end, or
// start again from any of its times.

part of series

// A rule describes the same seconds from its start or any that it describes, whatever its end.
proof fn restarts(original: Schedule, restarted: Schedule) {
  require restarted.rule == Rule { ..original.rule, end: restarted.rule.end },
    restarted.start == original.start or original.describes(restarted.start)

  claim every second: Int { restarted.describes(second) == original.describes(second) } by {
    if wall_clock.first_second <= second <= wall_clock.last_second {
      period = period_around(original.rule, second)
      counting.tallies_agree(
        period.from,
        second,
        other => original.is_candidate(other),
        0,
        other => restarted.is_candidate(other),
      )
      counting.tallies_agree(
        second + 1,
        period.to,
        other => original.is_candidate(other),
        0,
        other => restarted.is_candidate(other),
      )
    }
  }

  keeps_candidates(original, restarted)
}

// A candidate has all that the rule took from the old start, such as its day and its time.
proof fn keeps_candidates(original: Schedule, restarted: Schedule) {
  require restarted.rule == Rule { ..original.rule, end: restarted.rule.end },
    restarted.start == original.start or original.is_candidate(restarted.start)

  claim every second: Int {
    restarted.is_candidate(second) == original.is_candidate(second)
  } by {
    unfold restarted.is_candidate(second)
  }

  prove every time in 0..86_400 { restarted.has_time(time) == original.has_time(time) }
}
