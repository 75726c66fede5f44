// A repeating event: a rule, the local time that it starts from, and the exceptions to it.

part excluded_dates
part moving
part moving_extras
part rescheduling
part splitting
part writing
part writing_ends
part proofs/moving
part proofs/moving_extras
part proofs/schedules
part proofs/splitting

import time { Date, DayNumber, TimeOfDay }
import zone { LocalTime, Zone }
import ./clocks { Clocks, own_zone, utc_clocks }
import ./content_lines
import ./counting { tally }
import ./ends { Goal, suits }
import ./exclusions { Excluded, Exclusion, is_excluded }
import ./extras { is_extra }
import ./forms { Form }
import ./instant_window { InstantWindow }
import ./instants
import ./meaning { Schedule, is_after_end, period_around }
import ./occurrences { Occurrences, Window }
import ./pattern { Pattern }
import ./rule_search { Limit, RuleSearch, is_reached }
import ./rules { Conflict, End, Frequency, Rule, Until }
import ./stops { stop_of }
import ./timetable
import ./wall_clock {
  Boundary, Second, SecondOfDay, after_day, at_time, boundary_at, day_of, first_second, is_before,
  last_second, local_time, second_of, second_on, seconds_per_day, time_of,
}

pub type Series {
  pub readonly rule: Rule,
  pub readonly start: LocalTime,
  pub readonly exclusions: List<Exclusion>,
  pub readonly extra_times: List<LocalTime>,
  // Whether its times are on UTC's clock, so that any zone that's passed for it is ignored.
  pub readonly is_in_utc: Bool,
  // The rule's end, on the local clock.
  limit: Limit,
}
  claim @rule.fits_together() and @start.time.ms == 0
  claim every extra in @extra_times { extra.time.ms == 0 }
  claim match @rule.end {
    :endless => @limit == :endless
    :count(count) => @limit == :remaining(count)
    :until(:date(date)) => @limit is :before(end) and end == after_day(date.day_number())
    :until(:local(last)) => @limit is :before(end) and end == second_of(last) + 1
    :until(:utc(_)) => @limit is :before(_)
  }

pub Series is Equal

pub type SeriesError = fractional_start | zone_needed | fractional_extra_time

pub SeriesError is Shown {
  fn text(self) -> Text {
    match self {
      :fractional_start => "a series has to start on a whole second"
      :zone_needed => "the rule's UNTIL is in UTC, so the series needs the time zone of its start"
      :fractional_extra_time => "an extra time has to be a whole second"
    }
  }
}

// The start is an occurrence only if it matches the rule. An occurrence that's excluded still uses
// up the count. The zone is the one that the start is in, and is used only for an UNTIL that's in
// UTC. Extra times may be in any order, and aren't bounded by the start, the end or the count. A
// series that's in UTC needs no zone, here or later, and ignores one.
pub fn Series.new(
  take rule: Rule,
  start: LocalTime,
  take exclusions: List<Exclusion> = [],
  time_zone: Zone? = none,
  take extra_times: List<LocalTime> = [],
  is_in_utc: Bool = false,
) -> Series fails Conflict | SeriesError {
  claim succeeds
    == ((old rule).fits_together()
      and start.time.ms == 0
      and ((old rule).end is not :until(:utc(_)) or time_zone is not none or is_in_utc)
      and every extra in old extra_times { extra.time.ms == 0 })
  claim if succeeds {
    result.rule == old rule
      and result.start == start
      and result.exclusions == old exclusions
      and result.extra_times == old extra_times
      and result.is_in_utc == is_in_utc
  }

  if rule.conflict() is some(conflict) { fail conflict }

  // Occurrences are whole seconds, so the one that was meant to be first would be before the start.
  if start.time.ms != 0 { fail SeriesError.fractional_start }
  if extra_times.any(extra => extra.time.ms != 0) { fail SeriesError.fractional_extra_time }
  limit = limit_of(rule, second_of(start), own_zone(is_in_utc, time_zone))
  Series { rule, start, exclusions, extra_times, is_in_utc, limit }
}

fn limit_of(rule: Rule, start: Second, time_zone: Zone?) -> Limit {
  match rule.end {
    :endless => :endless
    :count(count) => :remaining(count)
    :until(:date(date)) => :before(after_day(date.day_number()))
    :until(:local(last)) => :before(second_of(last) + 1)
    :until(:utc(last)) => {
      // Taking it for a local time would add or lose a last occurrence.
      known = time_zone else fail SeriesError.zone_needed
      :before(stop_of(:utc(last), rule, start, Clocks(known)))
    }
  }
}

internal spec fn Series.schedule(self) -> Schedule {
  Schedule { rule: @rule, start: second_of(@start) }
}

internal spec fn Series.occurs_at(self, second: Second) -> Bool {
  @rule_occurs_at(second) or @extra_occurs_at(second)
}

internal spec fn Series.extra_occurs_at(self, second: Second) -> Bool {
  is_extra(@extra_times, second) and not is_excluded(@exclusions, second)
}

// A rule occurs at the seconds that it describes, from its start to its end, unless they're
// excluded. The count goes to those seconds and no others, whether or not they're excluded.
internal spec fn Series.rule_occurs_at(self, second: Second) -> Bool {
  is_reached(@schedule(), second_of(@start), @limit, second)
    and not is_excluded(@exclusions, second)
}

// Whether a series would occur at a second if it had no end.
spec fn Series.would_occur_at(self, second: Second) -> Bool {
  second >= second_of(@start)
    and @schedule().describes(second)
    and not is_excluded(@exclusions, second)
}

// Whether a series' count is used up, or its end date has passed, before a boundary.
internal spec fn Series.is_over_at(self, boundary: Int) -> Bool {
  match @limit {
    :endless => false
    :remaining(count) => @schedule().count_in(second_of(@start), boundary) >= count
    :before(end) => end <= max(second_of(@start), boundary)
  }
}

// Returns the boundary at which the series' UNTIL stops its rule.
fn Series.stop(self) -> Boundary {
  if @limit is :before(stop) { stop } else { last_second + 1 }
}

// Returns what an end has to do, to stop the series' rule at a boundary.
fn Series.goal(self, stop: Boundary) -> Goal {
  Goal {
    rule: @rule,
    start: second_of(@start),
    stop,
    exclusions: @exclusions,
    extra_times: @extra_times,
  }
}

spec fn Series.has_one_time(self) -> Bool {
  any only: SecondOfDay { @schedule().is_only_at(only) }
}

// The times of day that a rule gives, whatever BYSETPOS picks.
type DailyTimes = one(SecondOfDay) | several | no_time | too_frequent

fn Series.daily_times(self) -> DailyTimes {
  claim if result is :one(only) { @schedule().is_only_at(only) } else { not @has_one_time() }

  if @rule.frequency is :secondly | :minutely | :hourly { return :too_frequent }
  times = timetable.candidates_in_slot(@rule, second_of(@start))
  if times.size > 1 { return :several }
  :one(times.first() else return :no_time)
}

// Begins a search at the start of the series. Nothing is looked for until `next` is called.
pub fn Series.occurrences(self) -> Occurrences {
  claim result.of_rule.limit == @limit and result.position == first_second
  claim result.of_rule.position == second_of(@start)
    and result.of_rule.pattern.schedule == @schedule()
  claim every second: Second { result.extras.has(second) == @extra_occurs_at(second) }
  claim every second: Second { result.is_due(second) == @occurs_at(second) }

  occurrences.begin(@search_rule(), @extra_times)
}

fn Series.search_rule(self) -> RuleSearch {
  claim result.limit == @limit
  claim result.position == second_of(@start) and result.pattern.schedule == @schedule()
  claim every second: Second { result.is_due(second) == @rule_occurs_at(second) }
  claim every second: Second {
    result.excluded.covers(second) == is_excluded(@exclusions, second)
  }

  start = second_of(@start)
  rule_search.begin(Pattern(@rule, start), Excluded(@exclusions), start, @limit)
}

// Goes through the occurrences from one time to another, including both.
pub fn Series.between(self, first: LocalTime, last: LocalTime) -> Window {
  claim result.last == last
  claim every second: Second {
    result.search.is_due(second) == (@occurs_at(second) and second >= boundary_at(first))
  }

  var search = @occurrences()
  search.skip_to(first)
  search.through(last)
}

// Goes through the occurrences from one instant to another, including both, as instants. The zone
// is the one that the start is in, and is ignored if the series is in UTC. A time that the clocks
// show twice means the first, and one that they skip has the offset from before the jump. The
// instants are in order, and none is repeated.
pub fn Series.instants_between(
  self,
  take time_zone: Zone,
  first: Moment,
  last: Moment,
) -> InstantWindow {
  spec series_zone = if @is_in_utc { Zone.new_utc() } else { old time_zone }

  claim every moment: Moment {
    result.is_due(moment)
      == (first <= moment <= last and any second: Second {
        @occurs_at(second) and instants.has_instant(second, moment, series_zone)
      })
  }

  // The passed zone is kept out of own_zone here, so that the window can take it without a copy.
  clocks = Clocks(own_zone(@is_in_utc, none) else time_zone)
  instant_window.begin(@occurrences(), clocks, first, last)
}
