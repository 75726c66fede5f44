// Goes through the occurrences that a series' rule gives, one at a time.

import zone { LocalTime }
import ./exclusions { Excluded }
import ./meaning { Schedule }
import ./occurrences { Next }
import ./pattern { Pattern }
import ./wall_clock {
  Boundary, Second, boundary_at, is_before, local_time, second_of, seconds_in_calendar,
}

pub type Remaining = Int where it >= 0

// What ends a rule.
pub type Limit = endless | remaining(Remaining) | before(Boundary)

pub unique type RuleSearch {
  internal readonly pattern: Pattern,
  internal readonly excluded: Excluded,
  // Everything before this has been dealt with. It only moves forward.
  internal readonly position: Boundary,
  internal readonly limit: Limit,
}

pub fn begin(
  take pattern: Pattern,
  take excluded: Excluded,
  start: Second,
  limit: Limit,
) -> RuleSearch {
  RuleSearch { pattern, excluded, position: start, limit }
}

// Finds the next occurrence, if it's no later than the horizon.
pub fn RuleSearch.next(edit self, horizon: LocalTime) -> Next {
  claim terminates
  claim @follows(old self, Int(result is :found(_)))
  claim @position <= max(old @position, second_of(horizon) + 1)
  claim if @limit == :endless { result != :ended }
  claim if result is :found(occurrence) {
    occurrence.time.ms == 0
      and old @position <= second_of(occurrence)
      and @position == second_of(occurrence) + 1
      and not is_before(horizon, occurrence)
      and (@limit is not :before(end) or second_of(occurrence) < end)
      and not @excluded.covers(second_of(occurrence))
  }

  // It passes over nothing that's due, and stops short only at the horizon or the end.
  claim every second in old @position..@position {
    (old self).is_due(second) == (result is :found(occurrence) and second_of(occurrence) == second)
  }

  claim if result == :reached_horizon { @position > second_of(horizon) and not @has_ended() }
  claim if result == :ended { @has_ended() }

  stop = @within_limit(second_of(horizon) + 1)
  while @position < stop and not @has_ended() {
    invariant @follows(old self, 0) and @position <= max(old @position, stop)
    decreases stop - @position

    spec schedule = @pattern.schedule
    spec from = @position
    second = @pattern.first_in(@position, stop) else {
      proof schedule.counts_none(old @position, from, stop)
      @position = stop
      break
    }

    proof schedule.counts_none(old @position, from, second)

    // This is `second + 1`. The max shows that the loop ends to `stet add`, which uses no claims.
    @position = max(@position, second) + 1
    if edit @limit is :remaining(remaining) { remaining -= 1 }
    exclusion_end = @excluded.end_of(second) else return :found(local_time(second))
    @advance(min(exclusion_end, stop))
    proof schedule.counts_add(old @position, second + 1, @position)
  }

  if @has_ended() { :ended } else { :reached_horizon }
}

// Passes over the occurrences that are earlier than a time. They still use up the count.
pub fn RuleSearch.skip_to(edit self, earliest: LocalTime) {
  claim @follows(old self, 0) and @position == max(old @position, boundary_at(earliest))

  @advance(boundary_at(earliest))
}

inline fn RuleSearch.advance(edit self, target: Boundary) {
  claim @follows(old self, 0) and @position == max(old @position, target)

  if edit @limit is :remaining(remaining) {
    remaining -= @pattern.count_in(@position, target, remaining)
  }

  @position = max(@position, target)
}

// Returns how much of a count would be used up by skipping to a boundary.
pub fn count_to(take search: RuleSearch, target: Boundary) -> Int {
  spec passed =
    (old search).pattern.schedule.count_in((old search).position, (old search).within_limit(target))

  claim result
    == if (old search).limit is :remaining(remaining) { min(passed, remaining) } else { passed }

  most = if search.limit is :remaining(remaining) { remaining } else { seconds_in_calendar }
  search.pattern.count_in(search.position, search.within_limit(target), most)
}

internal fn RuleSearch.has_ended(self) -> Bool {
  match @limit {
    :endless => false
    :remaining(remaining) => remaining == 0
    :before(end) => @position >= end
  }
}

fn RuleSearch.within_limit(self, stop: Boundary) -> Boundary {
  if @limit is :before(end) { min(stop, end) } else { stop }
}

// Whether this could be a later state of a search, which has found so many occurrences meanwhile.
pub spec fn RuleSearch.follows(self, earlier: RuleSearch, found: Int) -> Bool {
  keeps_limit = match earlier.limit {
    :remaining(before) => @limit is :remaining(now)
      and now + found <= before
      and now == max(before - @pattern.schedule.count_in(earlier.position, @position), 0)
    :endless | :before(_) => @limit == earlier.limit
  }

  keeps_limit
    and @position >= earlier.position
    and identical(@excluded, earlier.excluded)
    and @pattern.schedule == earlier.pattern.schedule
}

// Whether a search has yet to give the occurrence at a second.
internal spec fn RuleSearch.is_due(self, second: Second) -> Bool {
  is_reached(@pattern.schedule, @position, @limit, second) and not @excluded.covers(second)
}

// Whether a rule describes a second that's at or after a boundary, and is within a limit from
// there.
pub spec fn is_reached(schedule: Schedule, from: Boundary, limit: Limit, second: Second) -> Bool {
  from <= second and schedule.describes(second) and match limit {
    :endless => true
    :remaining(count) => schedule.count_in(from, second) < count
    :before(end) => second < end
  }
}

// However a search gets to a position, what's due from there on is what was due before.
pub proof fn keeps_the_rest(search: RuleSearch, earlier: RuleSearch) {
  require search.follows(earlier, 0)

  claim every second: Second {
    search.is_due(second) == (earlier.is_due(second) and second >= search.position)
  }
}
