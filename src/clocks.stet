// What a zone's clocks show, and when they change.

import time { Date }
import zone { Zone }
import ./wall_clock { first_second }

// The most seconds that a zone can be from UTC, and the most that two of its offsets can differ by.
pub const widest_offset = 611_999
pub const widest_change = 2s * widest_offset

// Returns the second that a zone's clocks show at an instant, which may be outside the calendar.
pub fn shown_at(instant: Moment, time_zone: Zone) -> Int {
  instant.ms().floor_div(1000) + time_zone.offset_at(instant).seconds
}

// A zone, made ready for converting many times.
//
// Zone.next_change tries a zone's yearly rule on each year until the offset changes. If summer time
// lasts all year, that's every year up to 9999. So that stretch is gone through once, when this is
// made, and not for each time that's converted.
pub type Clocks {
  pub readonly time_zone: Zone,
  // A stretch with one offset. If it has no end, it lasts for good.
  steady_from: Moment,
  steady_until: Moment?,
}
  claim @steady_until == @time_zone.next_change(@steady_from)

// A rule that has stopped changing the clocks has stopped by this year. It may seem to change them
// once more, where the calendar ends.
const last_year = Date { year: 9999, month: 1, day: 1 }.start_of_day()

// No time of the calendar is converted by looking further back than this.
const before_calendar = Moment.from_seconds(first_second) - 2 * widest_change

pub fn Clocks.new(take time_zone: Zone) -> Clocks {
  claim identical(result.time_zone, old time_zone)

  steady_from = time_zone.previous_change(last_year) else before_calendar
  Clocks { steady_from, steady_until: time_zone.next_change(steady_from), time_zone }
}

pub const utc_clocks = Clocks(Zone.new_utc())

// Returns the zone that a series' times are in, given the one that a caller passed. This is the one
// place that decides that a series in UTC ignores it.
pub fn own_zone(is_in_utc: Bool, passed: Zone?) -> read Zone? {
  if is_in_utc { utc_clocks.time_zone } else { passed }
}

// Gives what Zone.next_change does.
pub fn Clocks.next_change(self, after: Moment) -> Moment? {
  claim if result is some(change) { after < change }
  claim every later: Moment {
    if after <= later and (result is not some(change) or later < change) {
      @time_zone.offset_at(later) == @time_zone.offset_at(after)
    }
  }

  is_steady = @steady_from <= after and (@steady_until is not some(change) or after < change)
  if is_steady { @steady_until } else { @time_zone.next_change(after) }
}
