// Proves which local times are after an end in UTC, and which can have an instant in a range.

part of instants

pub spec fn is_instant(second: Second, instant: Int, time_zone: Zone) -> Bool {
  if not (second - widest_offset <= instant <= second + widest_offset) { return false }
  (local, first) = (Moment.from_seconds(second), Moment.from_seconds(instant))
  (clock_at(first, time_zone) == local
      and every moment: Moment { moment >= first or clock_at(moment, time_zone) != local })
    or (is_skipped_at(second, instant, time_zone)
      and every moment: Moment { clock_at(moment, time_zone) != local })
}

pub spec fn has_instant(second: Second, moment: Moment, time_zone: Zone) -> Bool {
  opaque

  moment.micros() % 1_000_000 == 0 and is_instant(second, moment.seconds(), time_zone)
}

pub proof fn has_one_instant(second: Second, instant: Int, time_zone: Zone) {
  require is_instant(second, instant, time_zone)

  claim every moment: Moment {
    has_instant(second, moment, time_zone) == (moment == Moment.from_seconds(instant))
  }
}

// A time that the clocks haven't reached by a moment has a later instant.
pub proof fn unreached_times_are_later(until: Moment, unreached: Boundary, time_zone: Zone) {
  require every moment: Moment {
    if moment <= until { unreached > min(shown_at(moment, time_zone), last_second) }
  }

  claim every second in unreached..last_second + 1 {
    every moment: Moment { moment > until or not has_instant(second, moment, time_zone) }
  }
}

// Whether a time is no later than any that the clocks show, or have just skipped, from one moment
// on. That's as far as the changes up to another moment go.
spec fn is_early_enough(earliest: Int, first: Moment, reached: Moment, time_zone: Zone) -> Bool {
  (every moment: Moment {
    if first <= moment <= reached { earliest <= shown_at(moment, time_zone) }
  })
    and every jump: Moment {
      before = time_zone.offset_at(jump - 1us).seconds
      if first - widest_change < jump <= min(first, reached)
          and before < time_zone.offset_at(jump).seconds
          and first.seconds() + before <= shown_at(jump, time_zone) {
        earliest <= first.seconds() + before
      }
    }
}

proof fn nothing_earlier_is_due(earliest: Int, first: Moment, time_zone: Zone) {
  require is_early_enough(earliest, first, first + widest_change, time_zone)

  claim every second: Second {
    every moment: Moment {
      if moment >= first and has_instant(second, moment, time_zone) { second >= earliest }
    }
  }
}

spec fn is_skipped_at(second: Second, instant: Int, time_zone: Zone) -> Bool {
  any jump: Moment {
    first_passes(jump, Moment.from_seconds(second), time_zone)
      and instant == second - time_zone.offset_at(jump - 1us).seconds
  }
}

proof fn has_nearby_offset(second: Second, instant: Int, time_zone: Zone) {
  spec local = Moment.from_seconds(second)

  require is_instant(second, instant, time_zone)

  claim any moment: Moment {
    local - 1s * widest_offset <= moment <= local + 1s * widest_offset
      and instant == second - time_zone.offset_at(moment).seconds
  }
}

// Whether a list has each time with an instant that's read with a nearby offset from before a
// moment.
spec fn are_found(found: [Second], instant: Second, reached: Moment, time_zone: Zone) -> Bool {
  every moment: Moment {
    if Moment.from_seconds(instant) - widest_change
          <= moment
          <= Moment.from_seconds(instant) + widest_change
        and moment < reached
        and Second.of(instant + time_zone.offset_at(moment).seconds) is some(second) {
      found.has(second) or not is_instant(second, instant, time_zone)
    }
  }
}

proof fn decides_end(second: Second, instant: Int, end: Second, time_zone: Zone) {
  require is_instant(second, instant, time_zone)

  claim is_after_end(second, end, time_zone) == (instant > end)
}

// Every time that the clocks haven't reached is after an end, and none that even the least offset
// puts before it.
proof fn only_near_end_varies(
  end: Second,
  unreached: Boundary,
  least: zone.OffsetSeconds,
  time_zone: Zone,
) {
  spec until = Moment.from_seconds(end)

  require every moment: Moment {
    if moment <= until {
      unreached > min(wall_clock.shown_at(moment, time_zone), last_second)
    }
  }

  require every moment: Moment {
    if until - widest_change <= moment <= until + widest_change {
      least <= time_zone.offset_at(moment).seconds
    }
  }

  claim every second: Second {
    if second >= unreached { is_after_end(second, end, time_zone) }
  } by {
    prove instant_of(second, Clocks(time_zone)) > end
  }

  claim every second: Second {
    if second <= end + least { not is_after_end(second, end, time_zone) }
  }
}

spec fn keeps_all_before(goal: Goal, to: Boundary, end: Second) -> Bool {
  every second in goal.schedule.start..to {
    not goal.schedule.describes(second) or not is_after_end(second, end, goal.time_zone)
  }
}

spec fn is_near(goal: Goal, end: Int) -> Bool {
  goal.stop - farthest_end <= end <= goal.stop + farthest_end
}

// Says which nearby ends keep all the times before a boundary, and which meet the goal for those
// times.
spec fn is_narrowed(goal: Goal, to: Boundary, needed: Int, earliest: Int, latest: Int) -> Bool {
  opaque

  every end: Second {
    if is_near(goal, end) {
      keeps_all_before(goal, to, end) == (end >= needed)
        and goal.is_met_before(to, end) == (earliest <= end <= latest)
    }
  }
}

proof fn far_times_are_decided(time_zone: Zone) {
  claim every second: Second {
    every end: Second {
      (second + widest_offset > end or not is_after_end(second, end, time_zone))
        and (second - widest_offset <= end or is_after_end(second, end, time_zone))
    }
  } by {
    prove is_after_end(second, end, time_zone) == (instant_of(second, Clocks(time_zone)) > end)
  }
}

proof fn begins_far_enough(goal: Goal, from: Boundary) {
  spec lowest = goal.stop - farthest_end

  require from == max(lowest - widest_offset, goal.schedule.start)

  claim is_narrowed(
    goal,
    from,
    lowest,
    max(lowest, first_second),
    min(goal.stop + farthest_end, last_second),
  )
}

// Later times don't matter to a nearby end, and if any end meets the goal, a nearby one does.
proof fn ends_far_enough(goal: Goal, from: Boundary, needed: Int, earliest: Int, latest: Int) {
  spec to = min(goal.stop + farthest_end + widest_offset, last_second) + 1

  require is_narrowed(goal, from, needed, earliest, latest)
  require every second in from..to { not goal.schedule.describes(second) }

  claim every end: Second {
    if is_near(goal, end) { goal.is_met_by(end) == (earliest <= end <= latest) }
  }

  claim every end: Second {
    if goal.is_met_by(end) { earliest <= latest }
  } by {
    nearby = max(goal.stop - farthest_end, min(end, goal.stop + farthest_end))
    prove goal.is_met_by(nearby)
  }

  far_times_are_decided(goal.time_zone)
}

// On UTC's own clocks, an end keeps just the times up to it. So it serves for a local end too.
pub proof fn utc_keeps_order(schedule: Schedule) {
  claim every second: Second {
    every end: Second {
      if second >= schedule.start and schedule.describes(second) {
        schedule.gets_to(second, end, Zone.new_utc()) == (second <= end)
      }
    }
  }

  prove every moment: Moment { Zone.new_utc().offset_at(moment).seconds == 0 }
  prove every second: Second {
    every end: Second { is_after_end(second, end, Zone.new_utc()) == (second > end) }
  } by {
    has_nearby_offset(second, instant_of(second, Clocks(Zone.new_utc())), Zone.new_utc())
    prove instant_of(second, Clocks(Zone.new_utc())) == second
  }
}
