// Proves that the search for an end finds one if any would do.

part of ends

// This is is_met_by for an end in UTC, which the search counts as a second.
spec fn Goal.is_met_by_instant(self, end: Second, time_zone: Zone) -> Bool {
  @is_met_so_far(last_second + 1, end, time_zone)
}

// The same, for just the times before a boundary that the search has got to.
spec fn Goal.is_met_so_far(self, to: Boundary, end: Second, time_zone: Zone) -> Bool {
  every second in @start..to {
    if @depends_on(second) {
      (second < @stop) == @schedule().gets_to(second, end, time_zone)
    }
  }
}

spec fn keeps_all_before(goal: Goal, time_zone: Zone, to: Boundary, end: Second) -> Bool {
  every second in goal.start..to {
    not goal.schedule().describes(second) or not is_after_end(second, end, time_zone)
  }
}

spec fn is_near(goal: Goal, end: Int) -> Bool {
  goal.stop - farthest_end <= end <= goal.stop + farthest_end
}

// Says which nearby ends keep all the times before a boundary, and which meet the goal for those
// times.
spec fn is_narrowed(
  goal: Goal,
  time_zone: Zone,
  to: Boundary,
  needed: Int,
  earliest: Int,
  latest: Int,
) -> Bool {
  opaque

  every end: Second {
    if is_near(goal, end) {
      keeps_all_before(goal, time_zone, to, end) == (end >= needed)
        and goal.is_met_so_far(to, end, time_zone) == (earliest <= end <= latest)
    }
  }
}

proof fn far_times_are_decided(time_zone: Zone) {
  claim every second: Second {
    every end: Second {
      (second + widest_offset > end or not is_after_end(second, end, time_zone))
        and (second - widest_offset <= end or is_after_end(second, end, time_zone))
    }
  } by {
    prove is_after_end(second, end, time_zone) == (instant_of(second, Clocks(time_zone)) > end)
  }
}

proof fn begins_far_enough(goal: Goal, time_zone: Zone, from: Boundary) {
  spec lowest = goal.stop - farthest_end

  require from == max(lowest - widest_offset, goal.start)

  claim is_narrowed(
    goal,
    time_zone,
    from,
    lowest,
    max(lowest, first_second),
    min(goal.stop + farthest_end, last_second),
  )
}

// Later times don't matter to a nearby end, and if any end meets the goal, a nearby one does.
proof fn ends_far_enough(
  goal: Goal,
  time_zone: Zone,
  from: Boundary,
  needed: Int,
  earliest: Int,
  latest: Int,
) {
  spec to = min(goal.stop + farthest_end + widest_offset, last_second) + 1

  require is_narrowed(goal, time_zone, from, needed, earliest, latest)
  require every second in from..to { not goal.schedule().describes(second) }

  claim every end: Second {
    if is_near(goal, end) {
      goal.is_met_by_instant(end, time_zone) == (earliest <= end <= latest)
    }
  }

  claim every end: Second {
    if goal.is_met_by_instant(end, time_zone) { earliest <= latest }
  } by {
    nearby = max(goal.stop - farthest_end, min(end, goal.stop + farthest_end))
    prove goal.is_met_by_instant(nearby, time_zone)
  }

  far_times_are_decided(time_zone)
}

// On UTC's own clocks, an end keeps just the times up to it. So it serves for a local end too.
proof fn utc_keeps_order(schedule: Schedule) {
  claim every second: Second {
    every end: Second {
      if second >= schedule.start and schedule.describes(second) {
        schedule.gets_to(second, end, Zone.new_utc()) == (second <= end)
      }
    }
  }

  prove every moment: Moment { Zone.new_utc().offset_at(moment).seconds == 0 }
  prove every second: Second {
    every end: Second { is_after_end(second, end, Zone.new_utc()) == (second > end) }
  } by {
    has_nearby_offset(second, instant_of(second, Clocks(Zone.new_utc())), Zone.new_utc())
    prove instant_of(second, Clocks(Zone.new_utc())) == second
  }
}

// So an end of any form is right just when the instant that the search finds for it is.
proof fn ends_act_as_instants(goal: Goal, form: Form, time_zone: Zone) {
  spec searched = if form is :date | :local { Zone.new_utc() } else { time_zone }

  require form != :date or goal.schedule().is_only_at(0)

  claim every end: Second {
    goal.is_met_by(end_for(form, end), time_zone) == goal.is_met_by_instant(end, searched)
  }

  claim if every end: Second { not goal.is_met_by_instant(end, searched) } {
    goal.has_no_end_for(form, time_zone)
  } by {
    prove every until: Until {
      not suits(until, form) or not goal.is_met_by(until, time_zone)
    } by {
      end = match until {
        :date(date) => second_on(date.day_number(), 0)
        :local(last) | :utc(last) => second_of(last)
      }

      prove not goal.is_met_by_instant(end, searched)
    }
  }

  utc_keeps_order(goal.schedule())
}
