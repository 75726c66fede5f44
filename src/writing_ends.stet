// Gives a series an end that suits the form that it's written in. Other programs misread or refuse
// any other, so a start that's a date has a date, a local one has a local time, and the rest have
// an end in UTC (RFC 5545, section 3.3.10).

part of series

// Returns the series that a reader will make of the written lines.
fn Series.with_end_for(self, form: Form, time_zone: Zone?) -> Series fails WriteError {
  proved require form != :date or @schedule().is_only_at(0)
  claim if succeeds { result.rule.end is not :until(until) or suits(until, form) }
  claim if succeeds { @is_alike_but_for_end(result) }

  // An end that doesn't suit is converted if it can be.
  claim if @rule.end is :until(until) and not suits(until, form) {
    if @lacks_zone(until, form, time_zone) {
      fails WriteError.zone_needed
    } else if succeeds {
      result.rule.end is :until(converted)
        and @own_goal().is_met_by(converted, zone_read_in(form, time_zone))
    } else {
      @own_goal().has_no_end_for(form, zone_read_in(form, time_zone))
    }
  }

  // Any other is refused only if it's known to give other occurrences on the form's clock.
  claim if @rule.end is not :until(until) or suits(until, form) {
    fails
      == (@rule.end is :until(:utc(last))
        and (form == :utc or @is_in_utc)
        and zone_read_in(form, time_zone) is some(known)
        and not @own_goal().is_met_by(:utc(last), known))
  }

  :until(until) = @rule.end else return self
  match (form, until) {
    (:date, :date(_)) | (:local, :local(_)) => self
    // The TZID names the zone that such a series was made with.
    (:zoned(_), :utc(_)) if not @is_in_utc => self
    // These are read on a clock that the series may not have been made with.
    (:utc | :zoned(_), :utc(_)) => @with_checked_end(until, form, time_zone)
    else => @with_converted_end(until, form, time_zone)
  }
}

// The zone that lines in a form are read in, if it's known.
spec fn zone_read_in(form: Form, time_zone: Zone?) -> Zone? {
  if form is :zoned(_) { time_zone } else { some(Zone.new_utc()) }
}

spec fn Series.lacks_zone(self, until: Until, form: Form, time_zone: Zone?) -> Bool {
  time_zone is none and (form is :zoned(_) or (until is :utc(_) and not @is_in_utc))
}

spec fn Series.is_alike_but_for_end(self, other: Series) -> Bool {
  other.rule == Rule { ..@rule, end: other.rule.end }
    and other.start == @start
    and other.exclusions == @exclusions
    and other.extra_times == @extra_times
    and every second: Second { other.occurs_at(second) == @occurs_at(second) }
}

// Returns what a written end has to do, which is to give just the same occurrences.
fn Series.own_goal(self) -> Goal {
  claim every until: Until {
    every time_zone: Zone {
      if @limit is :before(_) {
        result.is_met_by(until, time_zone) == every second: Second {
          @occurs_at(second)
            == (@extra_occurs_at(second)
              or (@would_occur_at(second) and @schedule().is_within(second, until, time_zone)))
        }
      }
    }
  }

  @goal(@stop())
}

// Returns the clocks that lines in a form are read on, or none if their zone wasn't passed.
fn clocks_of(form: Form, time_zone: Zone?) -> Clocks? {
  if form is :zoned(_) { Clocks(try time_zone) } else { utc_clocks }
}

// Keeps an end in UTC, unless it would give other occurrences on the form's clock. Beside a TZID
// whose zone wasn't passed, it's kept unchecked.
fn Series.with_checked_end(self, until: Until, form: Form, time_zone: Zone?) -> Series {
  proved require @limit is :before(_)

  clocks = clocks_of(form, time_zone) else return self
  if not @own_goal().accepts(until, clocks) {
    fail if form == :utc { WriteError.end_moves_in_utc } else { WriteError.end_moves_in_zone }
  }

  @ending_at(until, clocks)
}

// Converts an end to suit a form, and then changes it by as little as keeps the same occurrences.
fn Series.with_converted_end(self, until: Until, form: Form, time_zone: Zone?) -> Series {
  proved require @limit is :before(_) and (form != :date or @schedule().is_only_at(0))

  clocks = clocks_of(form, time_zone) else fail WriteError.zone_needed
  local = @local_end(until, time_zone)
  exact = if form is :zoned(_) { instants.instant_of(local, clocks) } else { local }

  // An offset can take an end outside the years that can be written.
  wanted = exact.clamp(first_second, last_second)

  // The search is slow, and is seldom needed.
  (goal, converted) = (@own_goal(), ends.end_for(form, wanted))
  if goal.accepts(converted, clocks) { return @ending_at(converted, clocks) }
  nearest = goal.nearest_end(wanted, form, clocks) else fail WriteError.no_such_end
  @ending_at(nearest, clocks)
}

// Returns an end on the series' own clock, where a date means its last second.
fn Series.local_end(self, until: Until, time_zone: Zone?) -> Second {
  match until {
    :date(date) => after_day(date.day_number()) - 1
    :local(last) => second_of(last)
    :utc(last) => {
      known = own_zone(@is_in_utc, time_zone) else fail WriteError.zone_needed
      second_of(known.to_local(Moment.from_seconds(second_of(last))))
    }
  }
}

fn Series.ending_at(self, until: Until, clocks: Clocks) -> Series {
  proved require @limit is :before(_) and @own_goal().is_met_by(until, clocks.time_zone)
  claim result.rule.end == :until(until) and @is_alike_but_for_end(result)

  rule = Rule { ..@rule, end: :until(until) }
  proof restarts(@schedule(), Schedule { ..@schedule(), rule })
  Series { ..self, rule, limit: :before(stop_of(until, @rule, second_of(@start), clocks)) }
}
