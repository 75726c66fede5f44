// Goes through a series' occurrences one at a time, merging its rule's with its extra times.

import time { DayNumber }
import zone { LocalTime }
import ./extras { is_extra }
import ./rule_search { RuleSearch }
import ./wall_clock {
  Boundary, Second, after_day, boundary_at, day_of, first_second, is_before, local_time, second_of,
  second_on,
}

// What a search for the next occurrence comes to.
pub type Next =
  | found(LocalTime)
  // The count is used up or the end date has been reached, and no extra time remains, so no horizon
  // would find any more.
  | ended
  // There's nothing more up to the horizon. A later horizon may find something, or it may not.
  | reached_horizon

// A search can't be copied, since the copy and the original would both give the same occurrences.
pub unique type Occurrences {
  internal readonly of_rule: RuleSearch,
  // The extra times that aren't canceled.
  internal readonly extras: List<Second>,
  // Everything before this has been given or skipped. The rule's search may be further on.
  internal readonly position: Boundary,
}
  claim @extras.is_sorted()
  claim @of_rule.position >= @position or @of_rule.has_ended()

pub fn begin(take of_rule: RuleSearch, extra_times: [LocalTime]) -> Occurrences {
  claim identical(result.of_rule, old of_rule) and result.position == first_second
  claim every second: Second {
    result.extras.has(second)
      == (is_extra(extra_times, second) and not (old of_rule).excluded.covers(second))
  }

  uncanceled = extras.uncanceled(extra_times, of_rule.excluded)
  Occurrences { of_rule, extras: uncanceled, position: first_second }
}

// Finds the next occurrence, if it's no later than the horizon. After :reached_horizon, a call with
// a later one carries on from there.
pub fn Occurrences.next(edit self, horizon: LocalTime) -> Next {
  claim terminates
  claim @follows(old self, Int(result is :found(found) and not @extras.has(second_of(found))))
  claim match result {
    :found(occurrence) => occurrence.time.ms == 0
      and not is_before(horizon, occurrence)
      and (old self).is_due(second_of(occurrence))
      and @position == second_of(occurrence) + 1
      and every second in first_second..second_of(occurrence) { not (old self).is_due(second) }
    :ended => @position == old @position and @has_ended()
    :reached_horizon => @position == old @position
      and not @has_ended()
      and (@of_rule.position > second_of(horizon) or @of_rule.has_ended())
      and every second in first_second..second_of(horizon) + 1 { not @is_due(second) }
  }

  upcoming = @extras.get(@extras.partition_point(second => second < @position))
  if upcoming is some(extra) and extra <= second_of(horizon) {
    // The rule's search stops at the extra time, or it could find one that isn't to be given yet.
    extra_time = local_time(extra)
    occurrence = if @of_rule.next(extra_time) is :found(first) { first } else { extra_time }
    @position = second_of(occurrence) + 1
    return :found(occurrence)
  }

  next = @of_rule.next(horizon)
  if next is :found(_) { @position = @of_rule.position }
  if next == :ended and upcoming is not none { :reached_horizon } else { next }
}

// Passes over the occurrences that are earlier than a time, without listing them. The rule's still
// use up the count. A search never goes back, so this does nothing if it's already past that time.
pub fn Occurrences.skip_to(edit self, earliest: LocalTime) {
  claim @follows(old self, 0) and @position == max(old @position, boundary_at(earliest))

  @of_rule.skip_to(earliest)
  @position = max(@position, boundary_at(earliest))
}

// Skips to a second, and says whether it's due. If so, it counts as given.
internal fn Occurrences.finds(edit self, second: Second) -> Bool {
  claim result == (old self).is_due(second)
  claim every later in second + 1..wall_clock.last_second + 1 {
    @is_due(later) == (old self).is_due(later)
  }

  at = local_time(second)
  @skip_to(at)
  @next(at) is :found(_)
}

// Skips to a day, and returns the first of what's due on it, up to a number of times.
internal fn Occurrences.first_on(edit self, day: DayNumber, most: Size) -> List<Second> {
  claim terminates
  claim every later in after_day(day)..wall_clock.last_second + 1 {
    @is_due(later) == (old self).is_due(later)
  }

  claim result.size <= most and every index in 1..result.size { result[index - 1] < result[index] }
  claim every second in result { day_of(second) == day and (old self).is_due(second) }
  claim result.size == most or every second: Second {
    day_of(second) != day or not (old self).is_due(second) or result.has(second)
  }

  @skip_to(local_time(second_on(day, 0)))
  last = local_time(after_day(day) - 1)
  var times = List<Second>()
  while times.size < most and @next(last) is :found(occurrence) {
    invariant times.size <= most
    invariant every second in times { day_of(second) == day and second < @position }
    invariant every second: Second {
      (times.has(second) or @is_due(second))
        == (day_of(second) >= day and (old self).is_due(second))
    }

    decreases most - times.size

    times.push(second_of(occurrence))
  }

  times
}

// Whether this could be a later state of a search, which has found so many of the rule's
// occurrences meanwhile. What's due from its position on is what was due before.
pub spec fn Occurrences.follows(self, earlier: Occurrences, found: Int) -> Bool {
  @of_rule.follows(earlier.of_rule, found)
    and @extras == earlier.extras
    and @position >= earlier.position
    and every second: Second {
      @is_due(second) == (earlier.is_due(second) and second >= @position)
    }
}

// Whether a search has yet to give the occurrence at a second.
internal spec fn Occurrences.is_due(self, second: Second) -> Bool {
  @of_rule.is_due(second) or (second >= @position and @extras.has(second))
}

internal spec fn Occurrences.has_ended(self) -> Bool {
  @of_rule.has_ended() and every extra in @extras { extra < @position }
}

// The occurrences in a range of time, for a `for` loop.
pub type Window { internal readonly search: Occurrences, internal readonly last: LocalTime }

// Returns the rest of the occurrences, up to and including a time. This uses up the search, so to
// carry on afterward, or to learn why it stopped, call `next` instead.
pub fn Occurrences.through(take self, last: LocalTime) -> Window { Window { search: self, last } }

pub Window is Iterator {
  fn next(edit self) -> LocalTime? {
    if @search.next(@last) is :found(occurrence) { occurrence } else { none }
  }
}
