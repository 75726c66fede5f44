// Writes a series as an event's DTSTART, RRULE, RDATE and EXDATE lines.

part of series

pub type WriteError = not_all_day | end_moves_in_utc | bad_zone_name(Text)

pub WriteError is Shown {
  fn text(self) -> Text {
    match self {
      :not_all_day => "a series can be written as dates only if midnight is its one time of day"
      :end_moves_in_utc =>
        "the series isn't in UTC, and its UNTIL would give other occurrences if its start were"
      :bad_zone_name(_) => "a TZID can't be empty, or have a double quote or a control character"
    }
  }
}

// The form says which clock the series' times are on, and doesn't convert them. Reading the lines
// back, in the zone that the series was made with, gives exactly the same occurrences.
pub fn Series.to_lines(self, form: Form) -> Text fails WriteError {
  match form {
    :date => if not @is_all_day() { fail WriteError.not_all_day }
    :local => {}
    :utc => if not @is_same_in_utc() { fail WriteError.end_moves_in_utc }
    :zoned(name) => if not forms.is_zone_name(name) { fail WriteError.bad_zone_name(name) }
  }

  var out = ""
  content_lines.write(edit out, form.line("DTSTART", @start))
  content_lines.write(edit out, "RRULE:{@rule}")
  for extra in in_order(@extra_times.map(second_of)) {
    content_lines.write(edit out, form.line("RDATE", local_time(extra)))
  }

  for (second, is_time) in in_order(@exclusions.filter_map(exclusion => written(exclusion, form))) {
    own_form: Form = if is_time { form } else { :date }
    content_lines.write(edit out, own_form.line("EXDATE", local_time(second)))
  }

  out
}

fn in_order<T: Ordered + Equal + Owned>(take values: List<T>) -> List<T> {
  values.sort()
  values.dedup()
  values
}

// Returns where an exclusion begins, and whether it's written as a time. One that the form can't
// show cancels nothing, and is left out, since it would if it were rounded.
fn written(exclusion: Exclusion, form: Form) -> (Second, Bool)? {
  claim every second: Second {
    if form != :date or time_of(second) == 0 {
      exclusion.covers(second)
        == (result is some((from, is_time))
          and if is_time { second == from } else { day_of(second) == day_of(from) })
    }
  }

  match exclusion {
    :on(date) => (second_on(date.day_number(), 0), false)
    :at(excluded) if excluded.time.ms != 0 => none
    :at(excluded) if form != :date => (second_of(excluded), true)
    :at(excluded) if is_midnight(excluded) => (second_of(excluded), false)
    :at(_) => none
  }
}

fn is_midnight(at: LocalTime) -> Bool { at.time.ms_since_midnight() == 0 }

fn Series.is_all_day(self) -> Bool {
  claim if result {
    every second: Second { not @occurs_at(second) or time_of(second) == 0 }
  }

  rule_time = @only_time() catch _ { return false }
  rule_time == 0 and is_midnight(@start) and @extra_times.all(is_midnight)
}

// A start in UTC is read back on UTC's clock, where an UNTIL in UTC may stop the rule elsewhere.
fn Series.is_same_in_utc(self) -> Bool {
  claim result
    == (@rule.end is not :until(:utc(last)) or every second: Second {
      @occurs_at(second)
        == (@extra_occurs_at(second) or (@would_occur_at(second) and second <= second_of(last)))
    })

  :until(:utc(last)) = @rule.end else return true
  :before(stop) = @limit else return true
  stop_in_utc = second_of(last) + 1

  // Between the two stops, the rule may give only what's excluded, or is an extra time anyway.
  exclusions = @exclusions + @extra_times.map(extra => :at(extra))
  prove every second: Second {
    is_excluded(exclusions, second)
      == (is_excluded(@exclusions, second) or is_extra(@extra_times, second))
  }

  from = Second.of(max(min(stop, stop_in_utc), second_of(@start))) else return true
  pattern = Pattern(@rule, second_of(@start))
  var search =
    rule_search.begin(pattern, Excluded(exclusions), from, :before(max(stop, stop_in_utc)))
  search.next(local_time(last_second)) is not :found(_)
}
