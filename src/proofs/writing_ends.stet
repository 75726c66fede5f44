// Proves that an end of any form acts like one in UTC, which is why one search finds them all.

part of series

// Whether an end in UTC, on some zone's clock, would give just the same occurrences.
spec fn Series.is_kept_by(self, end: Second, time_zone: Zone) -> Bool {
  every second: Second {
    @occurs_at(second)
      == (@extra_occurs_at(second)
        or (@would_occur_at(second) and @schedule().gets_to(second, end, time_zone)))
  }
}

// Dates and local times are compared as if on UTC's clock, and dates have only midnight.
spec fn Series.can_take(self, form: Form, time_zone: Zone) -> Bool {
  (form is :utc | :zoned(_) or identical(time_zone, Zone.new_utc()))
    and (form != :date or @schedule().is_only_at(0))
}

proof fn ends_in_seconds(series: Series, form: Form, time_zone: Zone) {
  require series.can_take(form, time_zone)

  claim every last: LocalTime {
    series.is_kept_by(second_of(last), time_zone) == match form {
      :date => series.is_ended_by(:date(last.date), time_zone)
      :local => series.is_ended_by(:local(last), time_zone)
      :utc | :zoned(_) => series.is_ended_by(:utc(last), time_zone)
    }
  }

  claim every date: time.Date {
    form != :date
      or series.is_ended_by(:date(date), time_zone)
        == series.is_kept_by(second_on(date.day_number(), 0), time_zone)
  }

  ends.utc_keeps_order(series.schedule())
}
