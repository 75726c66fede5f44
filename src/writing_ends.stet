// Gives a series an end that suits the form that it's written in. Other programs misread or refuse
// any other, so a start that's a date has a date, a local one has a local time, and the rest have
// an end in UTC (RFC 5545, section 3.3.10).

part of series

// Returns the series that a reader will make of the written lines.
fn Series.with_end_for(self, form: Form, time_zone: Zone?) -> Series fails WriteError {
  spec form_zone = if form is :zoned(_) { time_zone } else { some(Zone.new_utc()) }

  proved require form != :date or @schedule().is_only_at(0)
  claim if succeeds { result.rule.end is not :until(until) or suits(until, form) }
  claim if succeeds { @is_alike_but_for_end(result) }

  // An end that doesn't suit is converted if it can be.
  claim if @rule.end is :until(until) and not suits(until, form) {
    if @lacks_zone(until, form, time_zone) {
      fails WriteError.zone_needed
    } else {
      form_zone is some(known)
        and if succeeds { @is_suited(result, form, known) } else { @has_no_end_for(form, known) }
    }
  }

  // Any other is refused only if it's known to give other occurrences on the form's clock.
  claim if @rule.end is not :until(until) or suits(until, form) {
    fails
      == (@rule.end is :until(:utc(last))
        and (form == :utc or @is_in_utc)
        and form_zone is some(known)
        and not @is_ended_by(:utc(last), known))
  }

  :until(until) = @rule.end else return self
  match (form, until) {
    (:date, :date(_)) | (:local, :local(_)) => self
    // These two are read on a clock that the series may not have been made with.
    (:utc, :utc(last)) => {
      if not @can_end_at(second_of(last), utc_clocks) { fail WriteError.end_moves_in_utc }
      @ending_at(second_of(last), form, utc_clocks)
    }
    (:zoned(_), :utc(last)) => {
      if not @is_in_utc { return self }
      known = Clocks(time_zone else return self)
      if not @can_end_at(second_of(last), known) { fail WriteError.end_moves_in_zone }
      @ending_at(second_of(last), form, known)
    }
    (:date | :local | :utc, _) => @ending_near(@local_end(until, time_zone), form, utc_clocks)
    (:zoned(_), _) => {
      known = Clocks(time_zone else fail WriteError.zone_needed)
      @ending_near(instants.instant_of(@local_end(until, time_zone), known), form, known)
    }
  }
}

spec fn suits(until: Until, form: Form) -> Bool {
  match until {
    :date(_) => form == :date
    :local(_) => form == :local
    :utc(_) => form is :utc | :zoned(_)
  }
}

spec fn Series.lacks_zone(self, until: Until, form: Form, time_zone: Zone?) -> Bool {
  time_zone is none and (form is :zoned(_) or (until is :utc(_) and not @is_in_utc))
}

// Whether another series is this one with an end that suits a form, and is right on its clock.
spec fn Series.is_suited(self, other: Series, form: Form, time_zone: Zone) -> Bool {
  other.rule.end is :until(until)
    and suits(until, form)
    and @is_ended_by(until, time_zone)
    and @is_alike_but_for_end(other)
}

spec fn Series.has_no_end_for(self, form: Form, time_zone: Zone) -> Bool {
  every until: Until { not suits(until, form) or not @is_ended_by(until, time_zone) }
}

spec fn Series.is_alike_but_for_end(self, other: Series) -> Bool {
  other.rule == Rule { ..@rule, end: other.rule.end }
    and other.start == @start
    and other.exclusions == @exclusions
    and other.extra_times == @extra_times
    and every second: Second { other.occurs_at(second) == @occurs_at(second) }
}

// Whether an end, in place of the series' own, would give just the same occurrences.
spec fn Series.is_ended_by(self, until: Until, time_zone: Zone) -> Bool {
  every second: Second {
    @occurs_at(second)
      == (@extra_occurs_at(second)
        or (@would_occur_at(second) and match until {
          :date(date) => day_of(second) <= date.day_number()
          :local(last) => second <= second_of(last)
          :utc(last) => @schedule().gets_to(second, second_of(last), time_zone)
        }))
  }
}

// Returns an end on the series' own clock, where a date means its last second.
fn Series.local_end(self, until: Until, time_zone: Zone?) -> Second {
  match until {
    :date(date) => after_day(date.day_number()) - 1
    :local(last) => second_of(last)
    :utc(last) => {
      known = own_zone(@is_in_utc, time_zone) else fail WriteError.zone_needed
      second_of(known.to_local(Moment.from_seconds(second_of(last))))
    }
  }
}

// Changes an end by as little as keeps the same occurrences. A local end is like one in UTC whose
// zone is UTC, as in a move.
fn Series.ending_near(self, wanted: Int, form: Form, clocks: Clocks) -> Series {
  proved require @limit is :before(_) and @can_take(form, clocks.time_zone)
  claim if succeeds {
    @is_suited(result, form, clocks.time_zone)
  } else {
    @has_no_end_for(form, clocks.time_zone)
  }

  proof ends_in_seconds(self, form, clocks.time_zone)

  // An offset can take an end outside the years that can be written.
  end = wanted.clamp(first_second, last_second)

  // The search below goes through a month of the rule's times, and is seldom needed.
  if @can_end_at(end, clocks) { return @ending_at(end, form, clocks) }
  settled = @settled()
  prove every other: Second {
    ends.Goal {
      schedule: @schedule(),
      stop: @stop(),
      excluded: settled,
      time_zone: clocks.time_zone,
    }.is_met_by(other) == @is_kept_by(other, clocks.time_zone)
  }

  nearest = ends.nearest_end(end, @stop(), @rule, second_of(@start), settled, clocks)
    else fail WriteError.no_such_end
  @ending_at(nearest, form, clocks)
}

fn Series.ending_at(self, end: Second, form: Form, clocks: Clocks) -> Series {
  proved require @is_kept_by(end, clocks.time_zone) and @can_take(form, clocks.time_zone)
  claim @is_suited(result, form, clocks.time_zone)

  proof ends_in_seconds(self, form, clocks.time_zone)
  last = local_time(end)
  (until, stop): (Until, Boundary) = match form {
    :date => (:date(last.date), after_day(day_of(end)))
    :local => (:local(last), end + 1)
    :utc | :zoned(_) => (:utc(last), stops.stop_at(end, @rule, second_of(@start), clocks))
  }

  rule = Rule { ..@rule, end: :until(until) }
  proof restarts(@schedule(), Schedule { ..@schedule(), rule })
  proof ends.utc_keeps_order(@schedule())
  prove @is_ended_by(until, clocks.time_zone)
  Series { ..self, rule, limit: :before(stop) }
}

// Whether an end in UTC, on some zone's clock, would give just the same occurrences.
fn Series.can_end_at(self, end: Second, clocks: Clocks) -> Bool {
  proved require @limit is :before(_)
  claim result == @is_kept_by(end, clocks.time_zone)

  start = second_of(@start)
  (stop, new_stop) = (@stop(), stops.stop_at(end, @rule, start, clocks))

  // Between the two stops, the rule may give only what's settled.
  from = Second.of(max(min(stop, new_stop), start)) else return true
  var search =
    rule_search.begin(Pattern(@rule, start), @settled(), from, :before(max(stop, new_stop)))
  search.next(local_time(last_second)) is not :found(_)
}

// Returns the boundary at which the series' UNTIL stops its rule.
fn Series.stop(self) -> Boundary {
  if @limit is :before(stop) { stop } else { last_second + 1 }
}

// Returns the times that may be on either side of an end, since they're excluded, or are extra
// times anyway.
fn Series.settled(self) -> Excluded {
  claim every second: Second {
    result.covers(second) == (is_excluded(@exclusions, second) or is_extra(@extra_times, second))
  }

  Excluded(@exclusions + @extra_times.map(extra => :at(extra)))
}
