// Proves that each local time has one instant, and which times can have one in a range.

part of instants

pub spec fn is_instant(second: Second, instant: Int, time_zone: Zone) -> Bool {
  if not (second - widest_offset <= instant <= second + widest_offset) { return false }
  (local, first) = (Moment.from_seconds(second), Moment.from_seconds(instant))
  (clock_at(first, time_zone) == local
      and every moment: Moment { moment >= first or clock_at(moment, time_zone) != local })
    or (is_skipped_at(second, instant, time_zone)
      and every moment: Moment { clock_at(moment, time_zone) != local })
}

pub spec fn has_instant(second: Second, moment: Moment, time_zone: Zone) -> Bool {
  opaque

  moment.micros() % 1_000_000 == 0 and is_instant(second, moment.seconds(), time_zone)
}

pub proof fn has_one_instant(second: Second, instant: Int, time_zone: Zone) {
  require is_instant(second, instant, time_zone)

  claim every moment: Moment {
    has_instant(second, moment, time_zone) == (moment == Moment.from_seconds(instant))
  }
}

// A time that the clocks haven't reached by a moment has a later instant.
pub proof fn unreached_times_are_later(until: Moment, unreached: Boundary, time_zone: Zone) {
  require every moment: Moment {
    if moment <= until { unreached > min(shown_at(moment, time_zone), last_second) }
  }

  claim every second in unreached..last_second + 1 {
    every moment: Moment { moment > until or not has_instant(second, moment, time_zone) }
  }
}

// Whether a time is no later than any that the clocks show, or have just skipped, from one moment
// on. That's as far as the changes up to another moment go.
spec fn is_early_enough(earliest: Int, first: Moment, reached: Moment, time_zone: Zone) -> Bool {
  (every moment: Moment {
    if first <= moment <= reached { earliest <= shown_at(moment, time_zone) }
  })
    and every jump: Moment {
      before = time_zone.offset_at(jump - 1us).seconds
      if first - widest_change < jump <= min(first, reached)
          and before < time_zone.offset_at(jump).seconds
          and first.seconds() + before <= shown_at(jump, time_zone) {
        earliest <= first.seconds() + before
      }
    }
}

proof fn nothing_earlier_is_due(earliest: Int, first: Moment, time_zone: Zone) {
  require is_early_enough(earliest, first, first + widest_change, time_zone)

  claim every second: Second {
    every moment: Moment {
      if moment >= first and has_instant(second, moment, time_zone) { second >= earliest }
    }
  }
}

spec fn is_skipped_at(second: Second, instant: Int, time_zone: Zone) -> Bool {
  any jump: Moment {
    first_passes(jump, Moment.from_seconds(second), time_zone)
      and instant == second - time_zone.offset_at(jump - 1us).seconds
  }
}

pub proof fn has_nearby_offset(second: Second, instant: Int, time_zone: Zone) {
  spec local = Moment.from_seconds(second)

  require is_instant(second, instant, time_zone)

  claim any moment: Moment {
    local - 1s * widest_offset <= moment <= local + 1s * widest_offset
      and instant == second - time_zone.offset_at(moment).seconds
  }
}

// Whether a list has each time with an instant that's read with a nearby offset from before a
// moment.
spec fn are_found(found: [Second], instant: Second, reached: Moment, time_zone: Zone) -> Bool {
  every moment: Moment {
    if Moment.from_seconds(instant) - widest_change
          <= moment
          <= Moment.from_seconds(instant) + widest_change
        and moment < reached
        and Second.of(instant + time_zone.offset_at(moment).seconds) is some(second) {
      found.has(second) or not is_instant(second, instant, time_zone)
    }
  }
}

proof fn decides_end(second: Second, instant: Int, end: Second, time_zone: Zone) {
  require is_instant(second, instant, time_zone)

  claim is_after_end(second, end, time_zone) == (instant > end)
}
