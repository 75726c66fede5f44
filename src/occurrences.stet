// Goes through a series' occurrences, one at a time.

import zone { LocalTime }
import ./pattern { Pattern }
import ./wall_clock { Boundary, Second, local_time, second_of }

// What a search for the next occurrence comes to.
pub type Next =
  | found(LocalTime)
  // The count is used up or the end date has been reached, so no horizon would find any more.
  | ended
  // There's nothing more up to the horizon. A later horizon may find something, or it may not.
  | reached_horizon

pub type Remaining = Int where it >= 0

// What ends a series.
pub type Limit = endless | remaining(Remaining) | before(Boundary)

pub type Occurrences {
  pattern: Pattern,
  // Everything before this has been dealt with. It only moves forward.
  position: Boundary,
  limit: Limit,
}

pub fn begin(take pattern: Pattern, start: Second, limit: Limit) -> Occurrences {
  Occurrences { pattern, position: start, limit }
}

// Finds the next occurrence, if it's no later than the horizon. After :reached_horizon, a call with
// a later one carries on from there.
pub fn Occurrences.next(edit self, horizon: LocalTime) -> Next {
  if @has_ended() { return :ended }
  stop = @within_limit(second_of(horizon) + 1)
  if @pattern.first_in(@position, stop) is some(second) {
    @position = second + 1
    if edit @limit is :remaining(remaining) { remaining -= 1 }
    return :found(local_time(second))
  }

  @position = max(@position, stop)
  if @has_ended() { :ended } else { :reached_horizon }
}

fn Occurrences.has_ended(self) -> Bool {
  match @limit {
    :endless => false
    :remaining(remaining) => remaining == 0
    :before(end) => @position >= end
  }
}

fn Occurrences.within_limit(self, stop: Boundary) -> Boundary {
  if @limit is :before(end) { min(stop, end) } else { stop }
}
