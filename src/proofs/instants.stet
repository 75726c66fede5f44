// Proves which local times are after an end in UTC.

part of instants

spec fn is_instant(second: Second, instant: Int, time_zone: Zone) -> Bool {
  if not (second - widest_offset <= instant <= second + widest_offset) { return false }
  (local, first) = (Moment.from_seconds(second), Moment.from_seconds(instant))
  (clock_at(first, time_zone) == local
      and every moment: Moment { moment >= first or clock_at(moment, time_zone) != local })
    or (is_skipped_at(second, instant, time_zone)
      and every moment: Moment { clock_at(moment, time_zone) != local })
}

spec fn is_skipped_at(second: Second, instant: Int, time_zone: Zone) -> Bool {
  any jump: Moment {
    first_passes(jump, Moment.from_seconds(second), time_zone)
      and instant == second - time_zone.offset_at(jump - 1us).seconds
  }
}

proof fn has_nearby_offset(second: Second, instant: Int, time_zone: Zone) {
  spec local = Moment.from_seconds(second)

  require is_instant(second, instant, time_zone)

  claim any moment: Moment {
    local - 1s * widest_offset <= moment <= local + 1s * widest_offset
      and instant == second - time_zone.offset_at(moment).seconds
  }

  prove every jump: Moment {
    if first_passes(jump, local, time_zone) {
      clock_at(jump - 1us, time_zone) < local
        and local - 1s * widest_offset <= jump - 1us <= local + 1s * widest_offset
    }
  }
}

proof fn decides_end(second: Second, instant: Int, end: Second, time_zone: Zone) {
  require is_instant(second, instant, time_zone)

  claim is_after_end(second, end, time_zone) == (instant > end) by {
    unfold is_after_end(second, end, time_zone)
  }

  local = Moment.from_seconds(second)
  prove every jump: Moment {
    every other: Moment {
      if first_passes(jump, local, time_zone) and first_passes(other, local, time_zone) {
        jump == other
      }
    }
  }
}

// Every time that the clocks haven't reached is after an end, and none that even the least offset
// puts before it.
proof fn only_near_end_varies(
  end: Second,
  unreached: Boundary,
  least: zone.OffsetSeconds,
  time_zone: Zone,
) {
  spec until = Moment.from_seconds(end)

  require every moment: Moment {
    if moment <= until {
      unreached > min(wall_clock.shown_at(moment, time_zone), last_second)
    }
  }

  require every moment: Moment {
    if until - widest_change <= moment <= until + widest_change {
      least <= time_zone.offset_at(moment).seconds
    }
  }

  claim every second: Second {
    if second >= unreached { is_after_end(second, end, time_zone) }
  } by {
    prove instant_of(second, time_zone) > end
  }

  claim every second: Second {
    if second <= end + least { not is_after_end(second, end, time_zone) }
  } by {
    has_nearby_offset(second, instant_of(second, time_zone), time_zone)
    prove instant_of(second, time_zone) <= end
  }
}
