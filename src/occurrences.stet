// Goes through a series' occurrences, one at a time.

import zone { LocalTime }
import ./pattern { Pattern }
import ./wall_clock { Boundary, Second, local_time, second_of }

// What a search for the next occurrence comes to.
pub type Next =
  | found(LocalTime)
  // There's nothing more up to the horizon. A later horizon may find something, or it may not.
  | reached_horizon

pub type Occurrences {
  pattern: Pattern,
  // Everything before this has been dealt with. It only moves forward.
  position: Boundary,
}

pub fn begin(take pattern: Pattern, start: Second) -> Occurrences {
  Occurrences { pattern, position: start }
}

// Finds the next occurrence, if it's no later than the horizon. After :reached_horizon, a call with
// a later one carries on from there.
pub fn Occurrences.next(edit self, horizon: LocalTime) -> Next {
  stop = second_of(horizon) + 1
  if @pattern.first_in(@position, stop) is some(second) {
    @position = second + 1
    return :found(local_time(second))
  }

  @position = max(@position, stop)
  :reached_horizon
}
