// Writes a series as an event's DTSTART, RRULE, RDATE and EXDATE lines.

part of series

pub type WriteError =
  | not_all_day
  | end_moves_in_utc
  | bad_zone_name(Text)
  | zone_needed
  | no_such_end
  | end_moves_in_zone

pub WriteError is Shown {
  fn text(self) -> Text {
    match self {
      :not_all_day => "a series can be written as dates only if midnight is its one time of day"
      :end_moves_in_utc =>
        "the series isn't in UTC, and its UNTIL would give other occurrences if its start were"
      :bad_zone_name(_) => forms.zone_name_rule
      :zone_needed => "the rule's UNTIL has to be converted to or from UTC, so the time zone of its start is needed"
      :no_such_end => "no UNTIL that suits this form of the start gives the same occurrences"
      :end_moves_in_zone => "the series is in UTC, and its UNTIL would give other occurrences if its start were in this zone"
    }
  }
}

// The form says which clock the series' times are on, and doesn't convert them. Only the end is
// converted, if it doesn't suit the form. The zone is the one that the series was made with, and is
// needed only for an end that goes from UTC, or to UTC beside a TZID. Reading the lines back in
// that zone gives exactly the same occurrences.
pub fn Series.to_lines(self, form: Form, time_zone: Zone? = none) -> Text fails WriteError {
  match form {
    :date => if not @is_all_day() { fail WriteError.not_all_day }
    :local | :utc => {}
    :zoned(name) => if not forms.is_zone_name(name) { fail WriteError.bad_zone_name(name) }
  }

  suited = @with_end_for(form, time_zone)
  var out = ""
  content_lines.write(edit out, form.line("DTSTART", @start))
  content_lines.write(edit out, "RRULE:{suited.rule}")
  for extra in in_order(@extra_times.map(second_of), second => second) {
    content_lines.write(edit out, form.line("RDATE", local_time(extra)))
  }

  // The new end may take in a canceled time that the old one left out.
  exclusions = if form == :date { @exclusions } else { suited.exclusions_as_times() }
  written = exclusions.filter_map(exclusion => as_written(exclusion, form))
  for exclusion in in_order(written, place_of) {
    line = match exclusion {
      :date(day) => Form.date.line("EXDATE", local_time(second_on(day, 0)))
      :time(second) => form.line("EXDATE", local_time(second))
    }

    content_lines.write(edit out, line)
  }

  out
}

fn in_order<T: Equal + Owned>(take values: List<T>, place: fn(T) -> Int) -> List<T> {
  values.sort_by_int(place)
  values.dedup()
  values
}

type WrittenExclusion = date(DayNumber) | time(Second)

// A date comes just before its own midnight.
fn place_of(exclusion: WrittenExclusion) -> Int {
  match exclusion {
    :date(day) => 2 * second_on(day, 0)
    :time(second) => 2 * second + 1
  }
}

// An exclusion that the form can't show cancels nothing, and is left out, since it would if it were
// rounded.
fn as_written(exclusion: Exclusion, form: Form) -> WrittenExclusion? {
  claim every second: Second {
    if form != :date or time_of(second) == 0 {
      exclusion.covers(second) == match result {
        some(:date(day)) => day_of(second) == day
        some(:time(excluded)) => second == excluded
        none => false
      }
    }
  }

  match exclusion {
    :on(date) => :date(date.day_number())
    :at(excluded) if excluded.time.ms != 0 => none
    :at(excluded) if form != :date => :time(second_of(excluded))
    :at(excluded) if is_midnight(excluded) => :date(excluded.date.day_number())
    :at(_) => none
  }
}

fn is_midnight(at: LocalTime) -> Bool { at.time.ms_since_midnight() == 0 }

fn Series.is_all_day(self) -> Bool {
  claim if result { @schedule().is_only_at(0) }
  claim if result {
    every second: Second { not @occurs_at(second) or time_of(second) == 0 }
  }

  @daily_times() == :one(0) and is_midnight(@start) and @extra_times.all(is_midnight)
}
