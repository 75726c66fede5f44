// Takes a series' extra times along when it moves to another time of day.

part of series

// Completes a move whose rule and exclusions have moved already.
fn Series.with_moved_extras(
  self,
  take moved: Series,
  old_time: SecondOfDay,
  new_time: SecondOfDay,
) -> Series {
  if @extra_times.is_empty() { return moved }
  uncanceled = extras.uncanceled(@extra_times, Excluded(@exclusions))
  in_the_way = @extras_in_the_way(old_time, new_time)
  if uncanceled.first_where(second => in_the_way.has(second)) is some(second) {
    fail MoveError.meets_extra_time(local_time(second))
  }

  // Any that's still in the way was canceled, and its exclusion would cancel what moves there.
  kept = @extra_times.map(second_of).filter(second => not in_the_way.has(second))
  staying = Set.of(kept.filter(second => time_of(second) != old_time))
  occurring = Set.of(uncanceled.map(second => follow(second, old_time, new_time)))
  Series {
    ..moved,
    exclusions: moved.exclusions.filter(exclusion => not exclusion.is_at_any(occurring))
      + @exclusions.filter(exclusion => exclusion.is_at_any(staying)),
    extra_times: kept.map(second => local_time(follow(second, old_time, new_time))),
  }
}

// Returns where an extra time is after a move.
fn follow(second: Second, old_time: SecondOfDay, new_time: SecondOfDay) -> Second {
  if time_of(second) == old_time { at_time(second, new_time) } else { second }
}

// Returns the extra times, canceled or not, that another occurrence would move onto.
fn Series.extras_in_the_way(self, old_time: SecondOfDay, new_time: SecondOfDay) -> Set<Second> {
  var found = Set<Second>()
  if old_time == new_time { return found }

  // One search serves them all, since each new one would count from the start again.
  var search = @occurrences()
  for extra in @extra_times.map(second_of).filter(second => time_of(second) == new_time).sorted() {
    if search.finds(at_time(extra, old_time)) { found.add(extra) }
  }

  found
}
