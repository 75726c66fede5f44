// Finds an end that stops a series in a given place.

part proofs/ends

import zone { Zone }
import ./clocks { Clocks, widest_offset }
import ./exclusions { Excluded }
import ./instants { has_nearby_offset, instant_of }
import ./meaning { Schedule, is_after_end }
import ./pattern { Pattern }
import ./rules { Rule }
import ./wall_clock { Boundary, Second, first_second, last_second, seconds_per_day }

// The search looks this far on either side of where a series has to stop. That covers any zone's
// offset, for an end that's converted in writing, and a day more, for one that has moved.
const farthest_end = widest_offset + seconds_per_day

// What an end has to do: keep a schedule's times before a boundary, and none from there on. A time
// that's excluded may be on either side.
pub spec data Goal { schedule: Schedule, stop: Boundary, excluded: Excluded, time_zone: Zone }

pub spec fn Goal.is_met_by(self, end: Second) -> Bool { @is_met_before(last_second + 1, end) }

spec fn Goal.is_met_before(self, to: Boundary, end: Second) -> Bool {
  every second in @schedule.start..to {
    if @schedule.describes(second) and not @excluded.covers(second) {
      (second < @stop) == @schedule.gets_to(second, end, @time_zone)
    }
  }
}

// Returns the end that's nearest to an old one, of those that meet such a goal.
pub fn nearest_end(
  old_end: Second,
  stop: Boundary,
  rule: Rule,
  start: Second,
  excluded: Excluded,
  clocks: Clocks,
) -> Second? {
  spec goal = Goal {
    schedule: Schedule { rule, start },
    stop,
    excluded,
    time_zone: clocks.time_zone,
  }

  claim terminates
  claim match result {
    some(end) => goal.is_met_by(end)
    none => every end: Second { not goal.is_met_by(end) }
  }

  // Every end in this range keeps what's before `from`, and nothing from `to` on.
  var earliest = max(stop - farthest_end, first_second)
  var latest = min(stop + farthest_end, last_second)
  var from = max(stop - farthest_end - widest_offset, start)
  to = min(stop + farthest_end + widest_offset, last_second) + 1

  // To keep a time, an end has to be at or after its instant and those of all the times before it.
  var pattern = Pattern(rule, start), needed = stop - farthest_end
  proof begins_far_enough(goal, from)
  while from < to and pattern.first_in(from, to) is some(second) {
    invariant from >= start and pattern.schedule == goal.schedule
    invariant earliest >= max(stop - farthest_end, first_second)
      and latest <= min(stop + farthest_end, last_second)
    invariant is_narrowed(goal, from, needed, earliest, latest)
    decreases to - from

    needed = max(needed, instant_of(second, clocks))
    if excluded.end_of(second) is none {
      if second < stop {
        earliest = max(earliest, needed)
      } else {
        latest = min(latest, needed - 1)
      }
    }

    from = max(from, second) + 1  // The max is for `stet add`, as in RuleSearch.next.
  }

  proof ends_far_enough(goal, from, needed, earliest, latest)
  if earliest > latest { none } else { old_end.clamp(earliest, latest) }
}
