// Proves that the search for an end finds one if any would do.

part of ends

spec fn keeps_all_before(goal: Goal, to: Boundary, end: Second) -> Bool {
  every second in goal.schedule.start..to {
    not goal.schedule.describes(second) or not is_after_end(second, end, goal.time_zone)
  }
}

spec fn is_near(goal: Goal, end: Int) -> Bool {
  goal.stop - farthest_end <= end <= goal.stop + farthest_end
}

// Says which nearby ends keep all the times before a boundary, and which meet the goal for those
// times.
spec fn is_narrowed(goal: Goal, to: Boundary, needed: Int, earliest: Int, latest: Int) -> Bool {
  opaque

  every end: Second {
    if is_near(goal, end) {
      keeps_all_before(goal, to, end) == (end >= needed)
        and goal.is_met_before(to, end) == (earliest <= end <= latest)
    }
  }
}

proof fn far_times_are_decided(time_zone: Zone) {
  claim every second: Second {
    every end: Second {
      (second + widest_offset > end or not is_after_end(second, end, time_zone))
        and (second - widest_offset <= end or is_after_end(second, end, time_zone))
    }
  } by {
    prove is_after_end(second, end, time_zone) == (instant_of(second, Clocks(time_zone)) > end)
  }
}

proof fn begins_far_enough(goal: Goal, from: Boundary) {
  spec lowest = goal.stop - farthest_end

  require from == max(lowest - widest_offset, goal.schedule.start)

  claim is_narrowed(
    goal,
    from,
    lowest,
    max(lowest, first_second),
    min(goal.stop + farthest_end, last_second),
  )
}

// Later times don't matter to a nearby end, and if any end meets the goal, a nearby one does.
proof fn ends_far_enough(goal: Goal, from: Boundary, needed: Int, earliest: Int, latest: Int) {
  spec to = min(goal.stop + farthest_end + widest_offset, last_second) + 1

  require is_narrowed(goal, from, needed, earliest, latest)
  require every second in from..to { not goal.schedule.describes(second) }

  claim every end: Second {
    if is_near(goal, end) { goal.is_met_by(end) == (earliest <= end <= latest) }
  }

  claim every end: Second {
    if goal.is_met_by(end) { earliest <= latest }
  } by {
    nearby = max(goal.stop - farthest_end, min(end, goal.stop + farthest_end))
    prove goal.is_met_by(nearby)
  }

  far_times_are_decided(goal.time_zone)
}

// On UTC's own clocks, an end keeps just the times up to it. So it serves for a local end too.
pub proof fn utc_keeps_order(schedule: Schedule) {
  claim every second: Second {
    every end: Second {
      if second >= schedule.start and schedule.describes(second) {
        schedule.gets_to(second, end, Zone.new_utc()) == (second <= end)
      }
    }
  }

  prove every moment: Moment { Zone.new_utc().offset_at(moment).seconds == 0 }
  prove every second: Second {
    every end: Second { is_after_end(second, end, Zone.new_utc()) == (second > end) }
  } by {
    has_nearby_offset(second, instant_of(second, Clocks(Zone.new_utc())), Zone.new_utc())
    prove instant_of(second, Clocks(Zone.new_utc())) == second
  }
}
