// Finds where an end stops a series, on the series' own clock.

import zone { Zone }
import ./clocks { Clocks, shown_at, widest_change }
import ./instants { after_instant, instant_of }
import ./meaning { Schedule, is_after_end }
import ./pattern { Pattern }
import ./rules { Rule, Until }
import ./wall_clock { Boundary, Second, after_day, last_second, second_of }

// Returns the boundary at which an end stops a rule. The clocks are used only for an end in UTC.
pub fn stop_of(until: Until, rule: Rule, start: Second, clocks: Clocks) -> Boundary {
  spec schedule = Schedule { rule, start }

  claim every second: Second {
    if second >= start and schedule.describes(second) {
      (second < result) == schedule.is_within(second, until, clocks.time_zone)
    }
  }

  match until {
    :date(date) => after_day(date.day_number())
    :local(last) => second_of(last) + 1
    :utc(last) => stop_in_utc(second_of(last), rule, start, clocks)
  }
}

// Returns the boundary before the first time that a rule describes, from its start on, whose
// instant is after an end. If the clocks haven't got to that time by the end, it's where they have
// got to.
fn stop_in_utc(end: Second, rule: Rule, start: Second, clocks: Clocks) -> Boundary {
  claim terminates
  claim Schedule { rule, start }.stops_at(result, end, clocks.time_zone)
  claim result <= after_instant(Moment.from_seconds(end), clocks)

  unreached = after_instant(Moment.from_seconds(end), clocks)
  least = least_offset_near(end, clocks)
  var from = max(start, end + least + 1)
  proof only_near_end_varies(end, unreached, least, clocks.time_zone)
  if from >= unreached { return unreached }

  var pattern = Pattern(rule, start)
  while from < unreached and pattern.first_in(from, unreached) is some(second) {
    invariant every passed in start..from {
      not Schedule { rule, start }.describes(passed)
        or not is_after_end(passed, end, clocks.time_zone)
    }

    decreases unreached - from

    if instant_of(second, clocks) > end { return second }
    from = max(from, second) + 1  // The max is for `stet add`, as in RuleSearch.next.
  }

  unreached
}

// No time that's near an end is read with a lower offset than this.
fn least_offset_near(end: Second, clocks: Clocks) -> zone.OffsetSeconds {
  claim terminates
  claim every moment: Moment {
    if Moment.from_seconds(end) - widest_change
        <= moment
        <= Moment.from_seconds(end) + widest_change {
      result <= clocks.time_zone.offset_at(moment).seconds
    }
  }

  until = Moment.from_seconds(end)
  var reached = until - widest_change, least = clocks.time_zone.offset_at(reached).seconds
  while clocks.next_change(reached) is some(change) and change <= until + widest_change {
    invariant every moment: Moment {
      if until - widest_change <= moment <= reached {
        least <= clocks.time_zone.offset_at(moment).seconds
      }
    }

    decreases (until + widest_change).micros() - reached.micros()

    least = min(least, clocks.time_zone.offset_at(change).seconds)
    reached = change
  }

  least
}

// Every time that the clocks haven't reached is after an end, and none that even the least offset
// puts before it.
proof fn only_near_end_varies(
  end: Second,
  unreached: Boundary,
  least: zone.OffsetSeconds,
  time_zone: Zone,
) {
  spec until = Moment.from_seconds(end)

  require every moment: Moment {
    if moment <= until { unreached > min(shown_at(moment, time_zone), last_second) }
  }

  require every moment: Moment {
    if until - widest_change <= moment <= until + widest_change {
      least <= time_zone.offset_at(moment).seconds
    }
  }

  claim every second: Second {
    if second >= unreached { is_after_end(second, end, time_zone) }
  } by {
    prove instant_of(second, Clocks(time_zone)) > end
  }

  claim every second: Second {
    if second <= end + least { not is_after_end(second, end, time_zone) }
  }
}
