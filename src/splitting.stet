// Splits a series in two, so that a caller can change "this and all later" occurrences.

part of series

// Each half starts on its own first occurrence, and is none if it has no occurrences.
pub data Halves { earlier: Series?, later: Series? }

// A split found neither an occurrence nor the series' end between the cut and the horizon.
pub data ReachedHorizon { horizon: LocalTime }

pub ReachedHorizon is Shown {
  fn text(self) -> Text { "nothing occurs between the cut and the horizon, {@horizon}" }
}

// Divides the occurrences into those before the cut, and those at or after it. Each half is an
// ordinary series, which can be saved as its rule, its start and its exclusions. The horizon limits
// only the search for the later half's start, and that half carries on past it.
pub fn Series.split(self, cut: LocalTime, horizon: LocalTime) -> Halves fails ReachedHorizon {
  claim terminates
  claim if succeeds and result.later is some(later) { not is_before(later.start, cut) }

  Halves { earlier: @earlier_half(cut), later: @later_half(cut, horizon) }
}

// This half ends by a COUNT, which means the same to every reader. An UNTIL would have to be a
// date, a local time or in UTC, depending on how the caller writes the start.
fn Series.earlier_half(self, cut: LocalTime) -> Series? {
  var search = @occurrences()
  :found(start) = search.next(cut) else return none
  if not is_before(start, cut) { return none }
  count = 1 + occurrences.count_to(search, boundary_at(cut))
  Series {
    rule: Rule { ..@rule, end: :count(count) },
    start,
    exclusions: @exclusions.filter(exclusion => exclusion.begins_before(cut)),
    limit: :remaining(count),
  }
}

// This half has to start on an occurrence, and not at the cut. An occurrence is in a period that
// the interval visits, and it has all that the rule took from the old start, such as its day and
// time.
fn Series.later_half(self, cut: LocalTime, horizon: LocalTime) -> Series? {
  var search = @occurrences()
  search.skip_to(cut)
  start = match search.next(horizon) {
    :found(first) => first
    :ended => return none
    :reached_horizon => fail ReachedHorizon { horizon }
  }

  kept = @exclusions.filter(exclusion => not exclusion.ends_before(cut))
  :remaining(rest) = search.limit else return Series { ..self, start, exclusions: kept }
  count = 1 + rest
  Series {
    rule: Rule { ..@rule, end: :count(count) },
    start,
    exclusions: kept,
    limit: :remaining(count),
  }
}
