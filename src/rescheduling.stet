// Takes one occurrence to another time, and leaves the rule as it is.

part of series

pub type RescheduleError =
  | not_an_occurrence(LocalTime)
  | fractional_time
  | already_an_occurrence(LocalTime)
  | excluded_date(time.Date)

pub RescheduleError is Shown {
  fn text(self) -> Text {
    match self {
      :not_an_occurrence(old_time) => "nothing occurs at {old_time}"
      :fractional_time => "an occurrence can only be rescheduled to a whole second"
      :already_an_occurrence(new_time) => "there's already an occurrence at {new_time}"
      :excluded_date(date) => "all of {date} is excluded"
    }
  }
}

// Returns a series in which one occurrence, extra or not, is at another time. That may be a time
// that was canceled, so swapping the two times undoes it. It may be on an excluded date only if
// it's the one time that the date cancels, and then that date is no longer excluded.
pub fn Series.rescheduled(self, old_time: LocalTime, new_time: LocalTime) -> Series
    fails RescheduleError {
  claim terminates
  claim succeeds
    == (old_time.time.ms == 0
      and @occurs_at(second_of(old_time))
      and new_time.time.ms == 0
      and not @occurs_at(second_of(new_time))
      and (not @exclusions.has(:on(new_time.date)) or @is_alone_on_its_date(second_of(new_time))))
  claim if succeeds { result.is_in_utc == @is_in_utc }
  claim if succeeds {
    result.rule == @rule and result.start == @start and every second: Second {
      result.occurs_at(second)
        == (second == second_of(new_time) or (@occurs_at(second) and second != second_of(old_time)))
    }
  }

  if not @has_occurrence(old_time) { fail RescheduleError.not_an_occurrence(old_time) }
  if new_time.time.ms != 0 { fail RescheduleError.fractional_time }
  if @has_occurrence(new_time) { fail RescheduleError.already_an_occurrence(new_time) }

  // Lifting a date's exclusion would bring back any other time that it cancels.
  if @exclusions.has(:on(new_time.date)) and not @is_only_time_on_date(second_of(new_time)) {
    fail RescheduleError.excluded_date(new_time.date)
  }

  // Entries are taken away first, and added only if that isn't enough, so that none pile up.
  var changed = Series {
    ..self,
    exclusions: @exclusions.filter(
      exclusion => exclusion != :at(new_time) and exclusion != :on(new_time.date)
    ),
    extra_times: @extra_times.filter(extra => extra != old_time),
  }

  prove every exclusion: Exclusion {
    exclusion.covers(second_of(new_time))
      == (exclusion == :at(new_time) or exclusion == :on(new_time.date))
  }

  prove every second: Second {
    if @is_scheduled_at(second) or second == second_of(new_time) {
      is_excluded(changed.exclusions, second)
        == (is_excluded(@exclusions, second) and second != second_of(new_time))
    }
  }

  prove every second: Second {
    is_extra(changed.extra_times, second)
      == (is_extra(@extra_times, second) and second != second_of(old_time))
  }

  spec cleared = changed
  if changed.has_occurrence(old_time) { changed.exclusions.push(:at(old_time)) }
  prove every second: Second {
    changed.occurs_at(second) == (cleared.occurs_at(second) and second != second_of(old_time))
  }

  if not changed.has_occurrence(new_time) { changed.extra_times.push(new_time) }
  changed
}

fn Series.has_occurrence(self, at: LocalTime) -> Bool {
  claim result == (at.time.ms == 0 and @occurs_at(second_of(at)))

  var search = @occurrences()
  at.time.ms == 0 and search.finds(second_of(at))
}
