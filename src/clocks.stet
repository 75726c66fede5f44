// A zone's clocks, whose next change can be found quickly.
//
// Zone.next_change tries a zone's yearly rule on each year until the offset changes. If summer time
// lasts all year, that's every year up to 9999. So that stretch is gone through once, and not for
// each time that's converted.

import time { Date }
import zone { Zone }
import ./wall_clock { first_second, widest_change }

pub type Clocks {
  pub readonly time_zone: Zone,
  // A stretch with one offset. If it has no end, it lasts for good.
  steady_from: Moment,
  steady_until: Moment?,
}
  claim @steady_until == @time_zone.next_change(@steady_from)

// A rule that has stopped changing the clocks has stopped by this year. It may seem to change them
// once more, where the calendar ends.
const last_year = Date { year: 9999, month: 1, day: 1 }.start_of_day()

// No time of the calendar is converted by looking further back than this.
const before_calendar = Moment.from_seconds(first_second) - 2 * widest_change

pub fn Clocks.new(take time_zone: Zone) -> Clocks {
  claim identical(result.time_zone, old time_zone)

  steady_from = time_zone.previous_change(last_year) else before_calendar
  Clocks { steady_from, steady_until: time_zone.next_change(steady_from), time_zone }
}

// Gives what Zone.next_change does.
pub fn Clocks.next_change(self, after: Moment) -> Moment? {
  claim if result is some(change) { after < change }
  claim every later: Moment {
    if after <= later and (result is not some(change) or later < change) {
      @time_zone.offset_at(later) == @time_zone.offset_at(after)
    }
  }

  is_steady = @steady_from <= after and (@steady_until is not some(change) or after < change)
  if is_steady { @steady_until } else { @time_zone.next_change(after) }
}
