// Finds the times that an excluded date cancels.

part of series

// Whether a series would occur at a second if nothing were excluded.
spec fn Series.is_scheduled_at(self, second: Second) -> Bool {
  is_reached(@schedule(), second_of(@start), @limit, second) or is_extra(@extra_times, second)
}

// Whether a second is the one time that excluding its date would cancel.
spec fn Series.is_alone_on_its_date(self, only: Second) -> Bool {
  every second: Second {
    if day_of(second) == day_of(only) { @is_scheduled_at(second) == (second == only) }
  }
}

fn Series.is_only_time_on_date(self, second: Second) -> Bool {
  claim result == @is_alone_on_its_date(second)

  var search = @scheduled()
  search.first_on(day_of(second), 2) == [second]
}

// Begins a search that takes no notice of the exclusions.
fn Series.scheduled(self) -> Occurrences {
  claim every second: Second { result.is_due(second) == @is_scheduled_at(second) }

  Series { ..self, exclusions: [] }.occurrences()
}

// A date that cancels more times than this is written as a date, to keep the lines few.
const most_times_for_a_date = 24

// Returns the exclusions, with each date replaced by the times that it cancels. Beside a start that
// has a time, other programs take an excluded date to mean just its midnight.
fn Series.exclusions_as_times(self) -> List<Exclusion> {
  claim every second: Second {
    if @is_scheduled_at(second) {
      is_excluded(result, second) == is_excluded(@exclusions, second)
    }
  }

  var exclusions = @exclusions.filter(exclusion => exclusion is :at(_))
  spec times_alone = exclusions
  days = excluded_days(@exclusions)
  prove every second: Second {
    is_excluded(@exclusions, second)
      == (is_excluded(times_alone, second) or days.has(day_of(second)))
  }

  if days.is_empty() { return exclusions }

  // One search serves them all, since each new one would count from the start again.
  var search = @scheduled()
  for index, day in days {
    invariant every second: Second {
      if index < days.size and day_of(second) >= days[index] {
        search.is_due(second) == @is_scheduled_at(second)
      }
    }

    invariant every second: Second {
      if @is_scheduled_at(second) {
        is_excluded(exclusions, second)
          == (is_excluded(times_alone, second) or days[..index].has(day_of(second)))
      }
    }

    times = search.first_on(day, most_times_for_a_date + 1)
    if times.size > most_times_for_a_date {
      exclusions.push(:on(Date.from_day_number(day)))
    } else {
      exclusions.extend(times.map(second => :at(local_time(second))))
    }
  }

  exclusions
}

fn excluded_days(exclusions: [Exclusion]) -> List<DayNumber> {
  claim every index in 1..result.size { result[index - 1] < result[index] }
  claim every day: DayNumber {
    result.has(day)
      == any exclusion in exclusions { exclusion is :on(date) and date.day_number() == day }
  }

  var days = exclusions.filter_map(exclusion => if exclusion is :on(date) {
    date.day_number()
  } else {
    none
  })

  days.sort()
  days.dedup()
  days
}
