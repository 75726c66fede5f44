// Goes through a series' occurrences, one at a time.

import zone { LocalTime }
import ./rule_search { RuleSearch }
import ./wall_clock { Second }

// What a search for the next occurrence comes to.
pub type Next =
  | found(LocalTime)
  // The count is used up or the end date has been reached, so no horizon would find any more.
  | ended
  // There's nothing more up to the horizon. A later horizon may find something, or it may not.
  | reached_horizon

// A search can't be copied, since the copy and the original would both give the same occurrences.
pub unique type Occurrences { internal readonly of_rule: RuleSearch }

pub fn begin(take of_rule: RuleSearch) -> Occurrences { Occurrences { of_rule } }

// Finds the next occurrence, if it's no later than the horizon. After :reached_horizon, a call with
// a later one carries on from there.
pub fn Occurrences.next(edit self, horizon: LocalTime) -> Next { @of_rule.next(horizon) }

// Passes over the occurrences that are earlier than a time, without listing them. They still use up
// the count. A search never goes back, so this does nothing if it's already past that time.
pub fn Occurrences.skip_to(edit self, earliest: LocalTime) { @of_rule.skip_to(earliest) }

// Whether a search has yet to give the occurrence at a second.
internal spec fn Occurrences.is_due(self, second: Second) -> Bool { @of_rule.is_due(second) }

// The occurrences in a range of time, for a `for` loop.
pub type Window { internal readonly search: Occurrences, internal readonly last: LocalTime }

// Returns the rest of the occurrences, up to and including a time. This uses up the search, so to
// carry on afterward, or to learn why it stopped, call `next` instead.
pub fn Occurrences.through(take self, last: LocalTime) -> Window { Window { search: self, last } }

pub Window is Iterator {
  fn next(edit self) -> LocalTime? {
    if @search.next(@last) is :found(occurrence) { occurrence } else { none }
  }
}
