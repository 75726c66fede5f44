// Converts between local times and instants. Later local times can have earlier instants: when the
// clocks jump from 02:00 to 03:00, a skipped 02:30 comes after 03:15. An instant is counted here as
// the second that UTC shows.

part proofs/instants

import zone { Zone }
import ./clocks { Clocks, shown_at, widest_change, widest_offset }
import ./meaning { clock_at, first_passes, is_after_end }
import ./wall_clock { Boundary, Second, first_second, last_second }

// This is what `Zone.to_moment` gives, but that claims nothing about a skipped time's instant.
pub fn instant_of(second: Second, clocks: Clocks) -> Int {
  claim terminates
  claim never panics
  claim second - widest_offset <= result <= second + widest_offset
  claim every end: Second {
    is_after_end(second, end, clocks.time_zone) == (result > end)
  } by {
    decides_end(second, result, end, clocks.time_zone)
  }

  claim is_instant(second, result, clocks.time_zone)

  local = Moment.from_seconds(second)
  earliest = local - 1s * widest_offset
  too_late = local + 1s * widest_offset + 1s
  var reached = earliest, before_jump = second, has_jumped = false
  while reached < too_late {
    invariant every moment: Moment {
      moment >= reached or clock_at(moment, clocks.time_zone) != local
    }

    invariant if has_jumped {
      is_skipped_at(second, before_jump, clocks.time_zone)
    } else {
      (every moment: Moment {
        moment >= reached or clock_at(moment, clocks.time_zone) < local
      })
        and (reached == earliest
          or before_jump == second - clocks.time_zone.offset_at(reached - 1us).seconds)
    }

    decreases too_late.micros() - reached.micros()

    instant = second - clocks.time_zone.offset_at(reached).seconds
    change = clocks.next_change(reached) else too_late
    if reached <= Moment.from_seconds(instant) < change { return instant }

    // Clocks that have jumped over a time may yet go back and show it.
    if Moment.from_seconds(instant) < reached { has_jumped = true }
    if not has_jumped { before_jump = instant }
    reached = change
  }

  before_jump
}

// Returns the local times that have an instant. A skipped 02:30 shares one with 03:30, and the
// second showing of a repeated time belongs to none.
pub fn seconds_at(instant: Second, clocks: Clocks) -> List<Second> {
  claim terminates
  claim every second: Second {
    result.has(second) == is_instant(second, instant, clocks.time_zone)
  }

  // Such a time is read with one of the offsets that the zone has near that instant.
  last = Moment.from_seconds(instant) + widest_change
  var reached = Moment.from_seconds(instant) - widest_change, found = List<Second>()
  while reached <= last {
    invariant reached >= last - 2 * widest_change
    invariant every second in found { is_instant(second, instant, clocks.time_zone) }
    invariant are_found(found, instant, reached, clocks.time_zone)
    decreases last.micros() - reached.micros()

    if Second.of(instant + clocks.time_zone.offset_at(reached).seconds) is some(second)
        and instant_of(second, clocks) == instant {
      found.push_unique(second)
    }

    reached = clocks.next_change(reached) else last + 1s
  }

  found
}

// No time before this one has an instant that's at or after a moment. It's what the clocks show
// then, unless they're about to go back or have just jumped forward.
pub fn earliest_from(first: Moment, clocks: Clocks) -> Second {
  claim terminates
  claim every second in first_second..result {
    every moment: Moment {
      moment < first or not has_instant(second, moment, clocks.time_zone)
    }
  }

  var earliest = shown_at(first, clocks.time_zone), reached = first - widest_change
  while clocks.next_change(reached) is some(change) and change <= first + widest_change {
    invariant earliest <= shown_at(first, clocks.time_zone)
    invariant is_early_enough(earliest, first, reached, clocks.time_zone)
    decreases (first + widest_change).micros() - reached.micros()

    // A time that the change skips is read as if the clocks had carried on.
    unchanged = first.seconds() + clocks.time_zone.offset_at(reached).seconds
    if change > first {
      earliest = min(earliest, shown_at(change, clocks.time_zone))
    } else if unchanged <= shown_at(change, clocks.time_zone) {
      earliest = min(earliest, unchanged)
    }

    reached = change
  }

  proof nothing_earlier_is_due(earliest, first, clocks.time_zone)

  // The moment may be outside the calendar, where nothing occurs.
  earliest.clamp(first_second, last_second)
}

// Returns the boundary after the latest time that a zone's clocks have shown by an instant. Just
// after they go back, that's the time before the change, since iCalendar takes a time that's shown
// twice to mean the first.
pub fn after_instant(instant: Moment, clocks: Clocks) -> Boundary {
  claim terminates
  claim every moment: Moment {
    if moment <= instant {
      result > min(shown_at(moment, clocks.time_zone), last_second)
    }
  }

  claim result == first_second or any moment: Moment {
    moment <= instant and result <= shown_at(moment, clocks.time_zone) + 1
  }

  // The clocks may have changed again since they went back, if only in name.
  var latest = shown_at(instant, clocks.time_zone), reached = instant - widest_change
  while clocks.next_change(reached) is some(change) and change <= instant {
    invariant every moment: Moment {
      if moment < reached { shown_at(moment, clocks.time_zone) <= latest }
    }

    decreases instant.micros() - reached.micros()

    latest = max(latest, shown_at(change - 1us, clocks.time_zone))
    reached = change
  }

  // An offset can take it outside the calendar, where nothing occurs.
  (latest + 1).clamp(first_second, last_second + 1)
}
