// Chooses an UNTIL that stops a series in a given place, for a move or for writing. Each of those
// says what it needs as a Goal, and an end is right if it meets that goal.

part proofs/ends

import zone { LocalTime, Zone }
import ./clocks { Clocks, utc_clocks, widest_offset }
import ./exclusions { Excluded, Exclusion, is_excluded }
import ./extras { is_extra }
import ./forms { Form }
import ./instants { has_nearby_offset, instant_of }
import ./meaning { Schedule, is_after_end }
import ./pattern { Pattern }
import ./rule_search
import ./rules { Rule, Until }
import ./stops { stop_of }
import ./wall_clock {
  Boundary, Second, first_second, last_second, local_time, second_of, second_on, seconds_per_day,
}

// What an end has to do: keep a rule's times before the stop, and none from there on. A time that's
// excluded, or is an extra time anyway, is exempt, and may be on either side.
pub data Goal {
  rule: read Rule,
  start: Second,
  stop: Boundary,
  exclusions: [Exclusion],
  extra_times: [LocalTime],
}

pub spec fn Goal.schedule(self) -> Schedule { Schedule { rule: @rule, start: @start } }

// Whether it matters which side of an end a second is on.
pub spec fn Goal.depends_on(self, second: Second) -> Bool {
  second >= @start
    and @schedule().describes(second)
    and not is_excluded(@exclusions, second)
    and not is_extra(@extra_times, second)
}

// Whether an end is right. With no zone, no end in UTC is.
pub spec fn Goal.is_met_by(self, until: Until, time_zone: Zone?) -> Bool {
  (until is not :utc(_) or time_zone is not none) and every second: Second {
    if @depends_on(second) {
      (second < @stop) == @schedule().is_within(second, until, time_zone)
    }
  }
}

pub spec fn Goal.has_no_end_for(self, form: Form, time_zone: Zone?) -> Bool {
  every until: Until { not suits(until, form) or not @is_met_by(until, time_zone) }
}

// Whether an end is of the kind that goes with a start in some form (RFC 5545, section 3.3.10).
pub spec fn suits(until: Until, form: Form) -> Bool {
  match until {
    :date(_) => form == :date
    :local(_) => form == :local
    :utc(_) => form is :utc | :zoned(_)
  }
}

// Writes a second as an end that suits a form, without converting it.
pub fn end_for(form: Form, end: Second) -> Until {
  claim suits(result, form)

  last = local_time(end)
  match form {
    :date => :date(last.date)
    :local => :local(last)
    :utc | :zoned(_) => :utc(last)
  }
}

// Tests one end, which is much quicker than searching for one.
pub fn Goal.accepts(self, until: Until, clocks: Clocks) -> Bool {
  claim result == @is_met_by(until, clocks.time_zone)

  new_stop = stop_of(until, @rule, @start, clocks)

  // Between the two stops, the rule may give only times that are exempt.
  from = Second.of(max(min(@stop, new_stop), @start)) else return true
  var search =
    rule_search.begin(Pattern(@rule, @start), @exempt_times(), from, :before(max(@stop, new_stop)))
  search.next(local_time(last_second)) is not :found(_)
}

fn Goal.exempt_times(self) -> Excluded {
  claim every second: Second {
    result.covers(second) == (is_excluded(@exclusions, second) or is_extra(@extra_times, second))
  }

  Excluded(@exclusions).with_seconds(@extra_times.map(second_of))
}

// Returns the end that's nearest to a wanted one, of those that suit a form and meet the goal. It
// goes through a month of the rule's times. The clocks are used only for an end in UTC.
pub fn Goal.nearest_end(self, wanted: Second, form: Form, clocks: Clocks) -> Until? {
  proved require form != :date or @schedule().is_only_at(0)
  claim match result {
    some(until) => suits(until, form) and @is_met_by(until, clocks.time_zone)
    none => @has_no_end_for(form, clocks.time_zone)
  }

  // A date or a local end acts like an instant on UTC's own clocks, so one search finds them all.
  proof ends_act_as_instants(self, form, clocks.time_zone)
  end = try @search_instants(wanted, if form is :date | :local { utc_clocks } else { clocks })
  end_for(form, end)
}

// The search looks this far on either side of the stop. That covers any zone's offset, for an end
// that's converted in writing, and a day more, for one that has moved.
const farthest_end = widest_offset + seconds_per_day

fn Goal.search_instants(self, wanted: Second, clocks: Clocks) -> Second? {
  claim terminates
  claim match result {
    some(end) => @is_met_by_instant(end, clocks.time_zone)
    none => every end: Second { not @is_met_by_instant(end, clocks.time_zone) }
  }

  // Every end in this range keeps what's before `from`, and nothing from `to` on.
  var earliest = max(@stop - farthest_end, first_second)
  var latest = min(@stop + farthest_end, last_second)
  var from = max(@stop - farthest_end - widest_offset, @start)
  to = min(@stop + farthest_end + widest_offset, last_second) + 1

  // To keep a time, an end has to be at or after its instant and those of all the times before it.
  exempt = @exempt_times()
  var pattern = Pattern(@rule, @start), needed = @stop - farthest_end
  proof begins_far_enough(self, clocks.time_zone, from)
  while from < to and pattern.first_in(from, to) is some(second) {
    invariant from >= @start and pattern.schedule == @schedule()
    invariant earliest >= max(@stop - farthest_end, first_second)
      and latest <= min(@stop + farthest_end, last_second)
    invariant is_narrowed(self, clocks.time_zone, from, needed, earliest, latest)
    decreases to - from

    needed = max(needed, instant_of(second, clocks))
    if exempt.end_of(second) is none {
      if second < @stop {
        earliest = max(earliest, needed)
      } else {
        latest = min(latest, needed - 1)
      }
    }

    from = max(from, second) + 1  // The max is for `stet add`, as in RuleSearch.next.
  }

  proof ends_far_enough(self, clocks.time_zone, from, needed, earliest, latest)
  if earliest > latest { none } else { wanted.clamp(earliest, latest) }
}
