// Goes through a series' occurrences as instants. Those aren't always in the order of their local
// times: when the clocks jump from 02:00 to 03:00, a skipped 02:30 comes after 03:15, and has the
// same instant as 03:30. So each instant waits until no occurrence that's left could come as early.

import zone { Zone }
import ./instants { instant_of }
import ./occurrences { Occurrences }
import ./wall_clock { after_instant, last_second, local_time, second_of }

// The instants in a range, for a `for` loop. Each is later than the one before it.
pub type InstantWindow {
  search: Occurrences,
  time_zone: Zone,
  first: Moment,
  last: Moment,
  // The instants that have been found and not yet given.
  waiting: Heap<Moment>,
}

pub fn begin(
  take search: Occurrences,
  take time_zone: Zone,
  first: Moment,
  last: Moment,
) -> InstantWindow {
  search.skip_to(local_time(instants.earliest_from(first, time_zone)))
  InstantWindow { search, time_zone, first, last, waiting: Heap() }
}

pub InstantWindow is Iterator {
  fn next(edit self) -> Moment? {
    @look_ahead()
    earliest = try @waiting.pop(is_earlier)
    while @waiting.peek() == earliest { @waiting.pop(is_earlier) }
    earliest
  }
}

// Searches until every occurrence that's left is later than the earliest instant that's waiting, or
// if there's none, than the range.
fn InstantWindow.look_ahead(edit self) {
  var from = @search.position
  loop {
    decreases last_second + 1 - from

    unreached = after_instant(@waiting.peek() else @last, @time_zone)
    if from >= unreached { return }
    :found(occurrence) = @search.next(local_time(unreached - 1)) else return
    second = second_of(occurrence)
    instant = Moment.from_seconds(instant_of(second, @time_zone))
    if @first <= instant <= @last { @waiting.push(instant, is_earlier) }
    from = max(from, second) + 1  // The max is for `stet add`, as in RuleSearch.next.
  }
}

fn is_earlier(a: Moment, b: Moment) -> Bool { a < b }
