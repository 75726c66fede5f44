// What holds for a whole search, whatever calls it's made of. This file is only here for its
// proofs.

import zone { LocalTime }
import ./series { Series }
import ./wall_clock { second_of }

pub type Call = next(horizon: LocalTime) | skip_to(LocalTime)

// These two are in a caller's terms, and use none of the package's arithmetic.
spec fn is_earlier(a: LocalTime, b: LocalTime) -> Bool {
  a.date < b.date or (a.date == b.date and a.time < b.time)
}

spec fn is_in_bounds(series: Series, occurrence: LocalTime) -> Bool {
  not is_earlier(occurrence, series.start)
    and (series.rule.end is not :until(:date(date)) or occurrence.date <= date)
    and (series.rule.end is not :until(:local(last)) or not is_earlier(last, occurrence))
    and not series.exclusions.has(:at(occurrence))
    and not series.exclusions.has(:on(occurrence.date))
}

pub fn found_by(series: Series, calls: [Call]) -> List<LocalTime> {
  claim terminates
  claim every index in 1..result.size { is_earlier(result[index - 1], result[index]) }
  claim every occurrence in result { is_in_bounds(series, occurrence) }
  claim if series.rule.end is :count(count) { result.size <= count }

  var search = series.occurrences(), found = List<LocalTime>()
  spec fresh = search
  for call in calls {
    invariant search.follows(fresh, found.size)
    invariant if found.last() is some(last) { second_of(last) < search.position }
    invariant every occurrence in found { is_in_bounds(series, occurrence) }

    match call {
      :skip_to(earliest) => search.skip_to(earliest)
      :next(horizon) => if search.next(horizon) is :found(occurrence) { found.push(occurrence) }
    }
  }

  found
}
