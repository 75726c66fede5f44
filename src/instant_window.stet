// Goes through a series' occurrences as instants. Those aren't always in the order of their local
// times: when the clocks jump from 02:00 to 03:00, a skipped 02:30 comes after 03:15, and has the
// same instant as 03:30. So each instant waits until no occurrence that's left could come as early.

import zone { Zone }
import ./clocks { Clocks }
import ./instants { after_instant, has_instant, instant_of }
import ./occurrences { Occurrences }
import ./wall_clock { Second, last_second, local_time, second_of }

// The instants in a range, for a `for` loop. Each is later than the one before it.
pub type InstantWindow {
  search: Occurrences,
  clocks: Clocks,
  first: Moment,
  last: Moment,
  // The instants that have been found and not yet given.
  waiting: Heap<Moment>,
}
  claim is_heap(@waiting.items(), is_earlier)
  claim every instant in @waiting.items() { @first <= instant <= @last }

pub fn begin(
  take search: Occurrences,
  take clocks: Clocks,
  first: Moment,
  last: Moment,
) -> InstantWindow {
  claim every moment: Moment {
    result.is_due(moment)
      == (first <= moment <= last and finds(old search, moment, (old clocks).time_zone))
  }

  search.skip_to(local_time(instants.earliest_from(first, clocks)))
  InstantWindow { search, clocks, first, last, waiting: Heap() }
}

pub InstantWindow is Iterator {
  fn next(edit self) -> Moment? {
    claim terminates
    claim if result is some(given) { (old self).is_due(given) }
    claim every moment: Moment {
      if (old self).is_due(moment) { result is some(given) and given <= moment }
    }

    claim every moment: Moment {
      @is_due(moment) == ((old self).is_due(moment) and result != moment)
    }

    @look_ahead()
    spec found = @waiting.items()
    earliest = try @waiting.pop(is_earlier)
    while @waiting.peek() == earliest {
      invariant is_heap(@waiting.items(), is_earlier)
      invariant every instant in @waiting.items() { earliest <= instant and found.has(instant) }
      invariant every instant in found { instant == earliest or @waiting.items().has(instant) }

      @waiting.pop(is_earlier)
    }

    earliest
  }
}

// Searches until every occurrence that's left is later than the earliest instant that's waiting, or
// if there's none, than the range.
fn InstantWindow.look_ahead(edit self) {
  claim every moment: Moment { @is_due(moment) == (old self).is_due(moment) }
  claim every moment: Moment {
    if finds(@search, moment, @clocks.time_zone) { moment > (@waiting.peek() else @last) }
  }

  var from = @search.position
  loop {
    invariant from == @search.position
    invariant every moment: Moment { @is_due(moment) == (old self).is_due(moment) }
    decreases last_second + 1 - from

    unreached = after_instant(@waiting.peek() else @last, @clocks)
    proof instants.unreached_times_are_later(
      @waiting.peek() else @last,
      unreached,
      @clocks.time_zone,
    )
    if from >= unreached { return }
    :found(occurrence) = @search.next(local_time(unreached - 1)) else return
    second = second_of(occurrence)
    instant = Moment.from_seconds(instant_of(second, @clocks))
    proof instants.has_one_instant(second, instant.seconds(), @clocks.time_zone)
    if @first <= instant <= @last { @waiting.push(instant, is_earlier) }
    from = max(from, second) + 1  // The max is for `stet add`, as in RuleSearch.next.
  }
}

fn is_earlier(a: Moment, b: Moment) -> Bool { a < b }

// Whether a window has yet to give an instant.
internal spec fn InstantWindow.is_due(self, moment: Moment) -> Bool {
  @waiting.items().has(moment)
    or (@first <= moment <= @last and finds(@search, moment, @clocks.time_zone))
}

// Whether a search has yet to give an occurrence that has an instant.
pub spec fn finds(search: Occurrences, moment: Moment, time_zone: Zone) -> Bool {
  any second: Second {
    search.is_due(second) and has_instant(second, moment, time_zone)
  }
}
