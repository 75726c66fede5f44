// Moves a series to another time of day, on the same dates.

part of series

pub type MoveError =
  | fractional_time
  | too_frequent(Frequency)
  | several_times
  | no_time
  | no_such_end
  | meets_extra_time(LocalTime)

pub MoveError is Shown {
  fn text(self) -> Text {
    match self {
      :fractional_time => "a series can only be moved to a whole second"
      :too_frequent(frequency) =>
        "a rule with FREQ={frequency.name.upper_ascii()} has no single time of day to move"
      :several_times => "the rule's BYHOUR, BYMINUTE and BYSECOND give several times of day"
      :no_time => "the rule's BYHOUR, BYMINUTE and BYSECOND give no time of day that exists"
      :no_such_end => "no UNTIL of the same form gives the same dates at the new time"
      :meets_extra_time(extra) => "an occurrence would move onto the extra time at {extra}"
    }
  }
}

// Returns a series that occurs on exactly the same dates, at another time of day. Its exclusions
// move with it, and its end keeps its form. Extra times move if they're at the old time, and
// otherwise stay. The zone is the one that the series was made with, and is used only for an UNTIL
// that's in UTC, on a series that isn't.
pub fn Series.moved_to(self, time_of_day: TimeOfDay, time_zone: Zone? = none) -> Series
    fails MoveError | SeriesError {
  spec wanted = time_of_day.ms_since_midnight() / 1000
  spec series_zone = if @is_in_utc { some(Zone.new_utc()) } else { time_zone }

  claim terminates
  claim if succeeds { result.is_in_utc == @is_in_utc }
  claim if succeeds {
    time_of_day.ms == 0 and @has_one_time() and has_same_form(result.rule.end, @rule.end)
  }

  claim every only: SecondOfDay {
    if time_of_day.ms == 0 and @schedule().is_only_at(only) {
      if succeeds {
        @is_moved(result, only, wanted) and not @would_merge(only, wanted)
      } else {
        @cannot_move_end(@endless_at(only, wanted), wanted - only, series_zone)
          or @would_merge(only, wanted)
      }
    }
  }

  claim if succeeds and result.rule.end is :until(:utc(last)) {
    series_zone is some(known) and every second: Second {
      not result.occurs_at(second)
        or is_extra(result.extra_times, second)
        or not is_after_end(second, second_of(last), known)
    }
  }

  if time_of_day.ms != 0 { fail MoveError.fractional_time }
  old_time = match @daily_times() {
    :one(only) => only
    :several => fail MoveError.several_times
    :no_time => fail MoveError.no_time
    :too_frequent => fail MoveError.too_frequent(@rule.frequency)
  }

  new_time = time_of_day.ms_since_midnight() / 1000
  endless = @endless_at(old_time, new_time)
  spec without_end = endless
  own = own_zone(@is_in_utc, time_zone)
  rule = Rule { ..endless.rule, end: @moved_end(endless, new_time - old_time, own) }
  moved = Series { ..endless, rule, limit: limit_of(rule, second_of(endless.start), own) }
  proof ends_alike(self, without_end, moved, old_time, new_time, own)
  @with_moved_extras(moved, old_time, new_time)
}

// Whether another series has just this one's occurrences, with those at one time of day at another.
internal spec fn Series.is_moved(
  self,
  moved: Series,
  old_time: SecondOfDay,
  new_time: SecondOfDay,
) -> Bool {
  every second: Second {
    moved.occurs_at(second)
      == ((time_of(second) == new_time and @occurs_at(at_time(second, old_time)))
        or (time_of(second) != old_time and @occurs_at(second)))
  }
}

spec fn Series.would_merge(self, old_time: SecondOfDay, new_time: SecondOfDay) -> Bool {
  old_time != new_time and any second: Second {
    time_of(second) == new_time and @occurs_at(second) and @occurs_at(at_time(second, old_time))
  }
}

// Whether another series' rule occurs at a new time on just the dates that this one's does at the
// old.
spec fn Series.is_rule_moved(
  self,
  moved: Series,
  old_time: SecondOfDay,
  new_time: SecondOfDay,
) -> Bool {
  every second: Second {
    moved.rule_occurs_at(second)
      == (second == at_time(second, new_time) and @rule_occurs_at(at_time(second, old_time)))
  }
}

spec fn has_same_form(end: End, other: End) -> Bool {
  match end {
    :endless | :count(_) | :until(:date(_)) => other == end
    :until(:local(_)) => other is :until(:local(_))
    :until(:utc(_)) => other is :until(:utc(_))
  }
}

// Moves all but the end and the extra times, which it leaves off.
fn Series.endless_at(self, old_time: SecondOfDay, new_time: SecondOfDay) -> Series {
  proved require @schedule().is_only_at(old_time)
  claim @is_endless_at(result, old_time, new_time) and result.extra_times.is_empty()
  claim result.is_in_utc == @is_in_utc
  claim @extra_times.is_empty() or @are_exclusions_moved(result, old_time, new_time)

  old_start = second_of(@start)
  var day = day_of(old_start)
  var exclusions = @exclusions.filter_map(exclusion => exclusion.moved(old_time, new_time))
  prove every second: Second {
    is_excluded(exclusions, at_time(second, new_time))
      == is_excluded(@exclusions, at_time(second, old_time))
  }

  proof describes_only_at(@schedule(), old_time)

  // The start's date has been missed, and mustn't come back. A later start on that date won't
  // always do, since none is later than 23:59:59.
  if second_on(day, old_time) < old_start {
    var pattern = Pattern(@rule, old_start)
    match pattern.first_in(old_start, last_second + 1) {
      some(first) => day = day_of(first)
      none if @extra_times.is_empty() => exclusions.push(:on(@start.date))
      // Excluding the whole date would cancel any extra times on it.
      none => exclusions.push(:at(local_time(second_on(day, new_time))))
    }
  }

  start = local_time(second_on(day, new_time))
  rule = endless_rule_at(@rule, new_time)
  endless = Series { ..self, rule, start, exclusions, extra_times: [], limit: :endless }
  prove every second: Second {
    is_excluded(endless.exclusions, at_time(second, new_time))
      == (is_excluded(@exclusions, at_time(second, old_time))
        or (second_on(day, old_time) < old_start and day_of(second) == day))
  }

  proof starts_alike(self, endless, old_time, new_time)
  endless
}

// A part that the rule has is kept, since BYSETPOS may need it. The rest come from the start.
fn endless_rule_at(rule: Rule, new_time: SecondOfDay) -> Rule {
  Rule {
    ..rule,
    end: :endless,
    by_hour: if rule.has(:by_hour) { [new_time / 3600] } else { [] },
    by_minute: if rule.has(:by_minute) { [new_time / 60 % 60] } else { [] },
    by_second: if rule.has(:by_second) { [new_time % 60] } else { [] },
  }
}

// A number of seconds that a time of day is moved by.
type Shift = Int where -seconds_per_day < it < seconds_per_day

// Returns what an end has to do for an endless series whose times are this one's, shifted.
fn Series.goal_after_move(self, endless: Series, shift: Shift) -> Goal {
  claim result.schedule() == endless.schedule()
  claim if @limit is :before(old_stop)
      and endless.limit == :endless
      and endless.extra_times.is_empty() {
    every second: Second {
      result.depends_on(second) == endless.rule_occurs_at(second)
        and (second < result.stop) == (second < old_stop + shift)
    }
  }

  endless.goal((@stop() + shift).clamp(first_second, last_second + 1))
}

// Whether the end has a time, and none of its form would meet that goal.
spec fn Series.cannot_move_end(self, endless: Series, shift: Shift, time_zone: Zone?) -> Bool {
  match @rule.end {
    :endless | :count(_) | :until(:date(_)) => false
    :until(:local(_)) => @goal_after_move(endless, shift).has_no_end_for(:local, time_zone)
    :until(:utc(_)) => @goal_after_move(endless, shift).has_no_end_for(:utc, time_zone)
  }
}

// Returns the end to give such a series. Only one with a time has to change.
fn Series.moved_end(self, endless: Series, shift: Shift, time_zone: Zone?) -> End {
  claim if succeeds {
    has_same_form(result, @rule.end)
  } else {
    @cannot_move_end(endless, shift, time_zone)
  }

  claim if succeeds and result is :until(until) and until is not :date(_) {
    @goal_after_move(endless, shift).is_met_by(until, time_zone)
  }

  (old_end, form, clocks) = match @rule.end {
    :endless | :count(_) | :until(:date(_)) => return @rule.end
    :until(:local(last)) => (last, Form.local, utc_clocks)
    :until(:utc(last)) => (last, Form.utc, Clocks(time_zone else fail SeriesError.zone_needed))
  }

  // Canceled dates keep their side of the end too if they can, since a caller may restore one.
  goal = @goal_after_move(endless, shift)
  until = Goal { ..goal, exclusions: [] }.nearest_end(second_of(old_end), form, clocks)
    else goal.nearest_end(second_of(old_end), form, clocks)
    else fail MoveError.no_such_end
  :until(until)
}
