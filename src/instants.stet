// Finds where an end in UTC stops a series, which end would stop it in a given place, and which
// local times have an instant. Later local times can have earlier instants: when the clocks jump
// from 02:00 to 03:00, a skipped 02:30 comes after 03:15. An instant is counted here as the second
// that UTC shows.

part proofs/instants

import zone { Zone }
import ./clocks { Clocks }
import ./exclusions { Excluded }
import ./meaning { Schedule, clock_at, first_passes, is_after_end }
import ./pattern { Pattern }
import ./rules { Rule }
import ./wall_clock {
  Boundary, Second, first_second, last_second, seconds_per_day, shown_at, widest_change,
  widest_offset,
}

// Returns the boundary before the first time that a rule describes, from its start on, whose
// instant is after an end. If the clocks haven't got to that time by the end, it's where they have
// got to.
pub fn stop_at(end: Second, rule: Rule, start: Second, time_zone: Zone) -> Boundary {
  claim terminates
  claim Schedule { rule, start }.stops_at(result, end, time_zone)
  claim result <= wall_clock.after_instant(Moment.from_seconds(end), Clocks(time_zone))

  clocks = Clocks(time_zone)
  unreached = wall_clock.after_instant(Moment.from_seconds(end), clocks)
  least = least_offset_near(end, clocks)
  var from = max(start, end + least + 1)
  proof only_near_end_varies(end, unreached, least, time_zone)
  if from >= unreached { return unreached }

  var pattern = Pattern(rule, start)
  while from < unreached and pattern.first_in(from, unreached) is some(second) {
    invariant every passed in start..from {
      not Schedule { rule, start }.describes(passed) or not is_after_end(passed, end, time_zone)
    }

    decreases unreached - from

    if instant_of(second, clocks) > end { return second }
    from = max(from, second) + 1  // The max is for `stet add`, as in RuleSearch.next.
  }

  unreached
}

// No time that's near an end is read with a lower offset than this.
fn least_offset_near(end: Second, clocks: Clocks) -> zone.OffsetSeconds {
  claim terminates
  claim every moment: Moment {
    if Moment.from_seconds(end) - widest_change
        <= moment
        <= Moment.from_seconds(end) + widest_change {
      result <= clocks.time_zone.offset_at(moment).seconds
    }
  }

  until = Moment.from_seconds(end)
  var reached = until - widest_change, least = clocks.time_zone.offset_at(reached).seconds
  while clocks.next_change(reached) is some(change) and change <= until + widest_change {
    invariant every moment: Moment {
      if until - widest_change <= moment <= reached {
        least <= clocks.time_zone.offset_at(moment).seconds
      }
    }

    decreases (until + widest_change).micros() - reached.micros()

    least = min(least, clocks.time_zone.offset_at(change).seconds)
    reached = change
  }

  least
}

// The search looks this far on either side of where a series has to stop. That covers any zone's
// offset, for an end that's converted in writing, and a day more, for one that has moved.
const farthest_end = widest_offset + seconds_per_day

// What an end has to do: keep a schedule's times before a boundary, and none from there on. A time
// that's excluded may be on either side.
pub spec data Goal { schedule: Schedule, stop: Boundary, excluded: Excluded, time_zone: Zone }

pub spec fn Goal.is_met_by(self, end: Second) -> Bool { @is_met_before(last_second + 1, end) }

spec fn Goal.is_met_before(self, to: Boundary, end: Second) -> Bool {
  every second in @schedule.start..to {
    if @schedule.describes(second) and not @excluded.covers(second) {
      (second < @stop) == @schedule.gets_to(second, end, @time_zone)
    }
  }
}

// Returns the end that's nearest to an old one, of those that meet such a goal.
pub fn nearest_end(
  old_end: Second,
  stop: Boundary,
  rule: Rule,
  start: Second,
  excluded: Excluded,
  time_zone: Zone,
) -> Second? {
  spec goal = Goal { schedule: Schedule { rule, start }, stop, excluded, time_zone }

  claim terminates
  claim match result {
    some(end) => goal.is_met_by(end)
    none => every end: Second { not goal.is_met_by(end) }
  }

  // Every end in this range keeps what's before `from`, and nothing from `to` on.
  var earliest = max(stop - farthest_end, first_second)
  var latest = min(stop + farthest_end, last_second)
  var from = max(stop - farthest_end - widest_offset, start)
  to = min(stop + farthest_end + widest_offset, last_second) + 1

  // To keep a time, an end has to be at or after its instant and those of all the times before it.
  clocks = Clocks(time_zone)
  var pattern = Pattern(rule, start), needed = stop - farthest_end
  proof begins_far_enough(goal, from)
  while from < to and pattern.first_in(from, to) is some(second) {
    invariant from >= start and pattern.schedule == goal.schedule
    invariant earliest >= max(stop - farthest_end, first_second)
      and latest <= min(stop + farthest_end, last_second)
    invariant is_narrowed(goal, from, needed, earliest, latest)
    decreases to - from

    needed = max(needed, instant_of(second, clocks))
    if excluded.end_of(second) is none {
      if second < stop {
        earliest = max(earliest, needed)
      } else {
        latest = min(latest, needed - 1)
      }
    }

    from = max(from, second) + 1  // The max is for `stet add`, as in RuleSearch.next.
  }

  proof ends_far_enough(goal, from, needed, earliest, latest)
  if earliest > latest { none } else { old_end.clamp(earliest, latest) }
}

// Returns the local times that have an instant. A skipped 02:30 shares one with 03:30, and the
// second showing of a repeated time belongs to none.
pub fn seconds_at(instant: Second, clocks: Clocks) -> List<Second> {
  claim terminates
  claim every second: Second {
    result.has(second) == is_instant(second, instant, clocks.time_zone)
  }

  // Such a time is read with one of the offsets that the zone has near that instant.
  last = Moment.from_seconds(instant) + widest_change
  var reached = Moment.from_seconds(instant) - widest_change, found = List<Second>()
  while reached <= last {
    invariant reached >= last - 2 * widest_change
    invariant every second in found { is_instant(second, instant, clocks.time_zone) }
    invariant are_found(found, instant, reached, clocks.time_zone)
    decreases last.micros() - reached.micros()

    if Second.of(instant + clocks.time_zone.offset_at(reached).seconds) is some(second)
        and instant_of(second, clocks) == instant {
      found.push_unique(second)
    }

    reached = clocks.next_change(reached) else last + 1s
  }

  found
}

// No time before this one has an instant that's at or after a moment. It's what the clocks show
// then, unless they're about to go back or have just jumped forward.
pub fn earliest_from(first: Moment, clocks: Clocks) -> Second {
  claim terminates
  claim every second in first_second..result {
    every moment: Moment {
      moment < first or not has_instant(second, moment, clocks.time_zone)
    }
  }

  var earliest = shown_at(first, clocks.time_zone), reached = first - widest_change
  while clocks.next_change(reached) is some(change) and change <= first + widest_change {
    invariant earliest <= shown_at(first, clocks.time_zone)
    invariant is_early_enough(earliest, first, reached, clocks.time_zone)
    decreases (first + widest_change).micros() - reached.micros()

    // A time that the change skips is read as if the clocks had carried on.
    unchanged = first.seconds() + clocks.time_zone.offset_at(reached).seconds
    if change > first {
      earliest = min(earliest, shown_at(change, clocks.time_zone))
    } else if unchanged <= shown_at(change, clocks.time_zone) {
      earliest = min(earliest, unchanged)
    }

    reached = change
  }

  proof nothing_earlier_is_due(earliest, first, clocks.time_zone)

  // The moment may be outside the calendar, where nothing occurs.
  earliest.clamp(first_second, last_second)
}

// This is what `Zone.to_moment` gives, but that claims nothing about a skipped time's instant.
pub fn instant_of(second: Second, clocks: Clocks) -> Int {
  claim terminates
  claim never panics
  claim second - widest_offset <= result <= second + widest_offset
  claim every end: Second {
    is_after_end(second, end, clocks.time_zone) == (result > end)
  } by {
    decides_end(second, result, end, clocks.time_zone)
  }

  claim is_instant(second, result, clocks.time_zone)

  local = Moment.from_seconds(second)
  earliest = local - 1s * widest_offset
  too_late = local + 1s * widest_offset + 1s
  var reached = earliest, before_jump = second, has_jumped = false
  while reached < too_late {
    invariant every moment: Moment {
      moment >= reached or clock_at(moment, clocks.time_zone) != local
    }

    invariant if has_jumped {
      is_skipped_at(second, before_jump, clocks.time_zone)
    } else {
      (every moment: Moment {
        moment >= reached or clock_at(moment, clocks.time_zone) < local
      })
        and (reached == earliest
          or before_jump == second - clocks.time_zone.offset_at(reached - 1us).seconds)
    }

    decreases too_late.micros() - reached.micros()

    instant = second - clocks.time_zone.offset_at(reached).seconds
    change = clocks.next_change(reached) else too_late
    if reached <= Moment.from_seconds(instant) < change { return instant }

    // Clocks that have jumped over a time may yet go back and show it.
    if Moment.from_seconds(instant) < reached { has_jumped = true }
    if not has_jumped { before_jump = instant }
    reached = change
  }

  before_jump
}
