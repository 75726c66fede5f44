// Moves a series to another time of day, on the same dates.

part of series

pub type MoveError =
  | fractional_time
  | too_frequent(Frequency)
  | several_times
  | no_time
  | no_such_end

pub MoveError is Shown {
  fn text(self) -> Text {
    match self {
      :fractional_time => "a series can only be moved to a whole second"
      :too_frequent(frequency) =>
        "a rule with FREQ={frequency.name.upper_ascii()} has no single time of day to move"
      :several_times => "the rule's BYHOUR, BYMINUTE and BYSECOND give several times of day"
      :no_time => "the rule's BYHOUR, BYMINUTE and BYSECOND give no time of day that exists"
      :no_such_end => "no UNTIL of the same form gives the same dates at the new time"
    }
  }
}

// Returns a series that occurs on exactly the same dates, at another time of day. Its exclusions
// move with it, and its end keeps its form. The zone is the one that the series was made with, and
// is used only for an UNTIL that's in UTC.
pub fn Series.moved_to(self, time_of_day: TimeOfDay, time_zone: Zone? = none) -> Series
    fails MoveError | SeriesError {
  if time_of_day.ms != 0 { fail MoveError.fractional_time }
  (old_time, new_time) = (@only_time(), time_of_day.ms_since_midnight() / 1000)
  endless = @endless_at(old_time, new_time)
  rule = Rule { ..endless.rule, end: @moved_end(endless, new_time - old_time, time_zone) }
  Series { ..endless, rule, limit: limit_of(rule, second_of(endless.start), time_zone) }
}

fn Series.only_time(self) -> SecondOfDay {
  if @rule.frequency is :secondly | :minutely | :hourly {
    fail MoveError.too_frequent(@rule.frequency)
  }

  times = timetable.candidates_in_slot(@rule, second_of(@start))
  if times.size > 1 { fail MoveError.several_times }
  times.first() else fail MoveError.no_time
}

// Moves all but the end, which it leaves off.
fn Series.endless_at(self, old_time: SecondOfDay, new_time: SecondOfDay) -> Series {
  old_start = second_of(@start)
  var day = day_of(old_start)
  var exclusions = @exclusions.filter_map(exclusion => exclusion.moved(old_time, new_time))

  // The start's date has been missed, and mustn't come back. A later start on that date won't
  // always do, since none is later than 23:59:59.
  if second_on(day, old_time) < old_start {
    var pattern = Pattern(@rule, old_start)
    match pattern.first_in(old_start, last_second + 1) {
      some(first) => day = day_of(first)
      none => exclusions.push(:on(@start.date))
    }
  }

  start = local_time(second_on(day, new_time))
  Series { rule: endless_rule_at(@rule, new_time), start, exclusions, limit: :endless }
}

// A part that the rule has is kept, since BYSETPOS may need it. The rest come from the start.
fn endless_rule_at(rule: Rule, new_time: SecondOfDay) -> Rule {
  Rule {
    ..rule,
    end: :endless,
    by_hour: if rule.has(:by_hour) { [new_time / 3600] } else { [] },
    by_minute: if rule.has(:by_minute) { [new_time / 60 % 60] } else { [] },
    by_second: if rule.has(:by_second) { [new_time % 60] } else { [] },
  }
}

// A number of seconds that a time of day is moved by.
type Shift = Int where -seconds_per_day < it < seconds_per_day

// Returns the end to give an endless series whose times are this one's, shifted.
fn Series.moved_end(self, endless: Series, shift: Shift, time_zone: Zone?) -> End {
  :before(old_stop) = @limit else return @rule.end
  stop = (old_stop + shift).clamp(first_second, last_second + 1)
  match @rule.end {
    :endless | :count(_) | :until(:date(_)) => @rule.end
    :until(:local(last)) => :until(:local(endless.nearest_end(last, stop, Zone.new_utc())))
    :until(:utc(last)) => {
      known = time_zone else fail SeriesError.zone_needed
      :until(:utc(endless.nearest_end(last, stop, known)))
    }
  }
}

fn Series.nearest_end(self, last: LocalTime, stop: Boundary, time_zone: Zone) -> LocalTime {
  // Canceled dates keep their side of the end too if they can, since a caller may restore one.
  (old_end, start) = (second_of(last), second_of(@start))
  end = instants.nearest_end(old_end, stop, @rule, start, Excluded([]), time_zone)
    else instants.nearest_end(old_end, stop, @rule, start, Excluded(@exclusions), time_zone)
    else fail MoveError.no_such_end
  local_time(end)
}
