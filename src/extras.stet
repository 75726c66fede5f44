// The times that a series has besides its rule's, as by iCalendar's RDATE.

import zone { LocalTime }
import ./exclusions { Excluded }
import ./wall_clock { Second, second_of }

pub spec fn is_extra(extra_times: [LocalTime], second: Second) -> Bool {
  any extra in extra_times { second_of(extra) == second }
}

// Returns the extra times that aren't excluded, in order. One that's repeated is still repeated.
pub fn uncanceled(extra_times: [LocalTime], excluded: Excluded) -> List<Second> {
  claim result.is_sorted()
  claim every second: Second {
    result.has(second) == (is_extra(extra_times, second) and not excluded.covers(second))
  }

  var seconds = extra_times.map(second_of).filter(second => excluded.end_of(second) is none)
  seconds.sort()
  seconds
}
