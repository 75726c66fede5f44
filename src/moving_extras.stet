// Takes a series' extra times along when it moves to another time of day.

part of series

// Completes a move whose rule and exclusions have moved already.
fn Series.with_moved_extras(
  self,
  take moved: Series,
  old_time: SecondOfDay,
  new_time: SecondOfDay,
) -> Series {
  proved require @schedule().is_only_at(old_time) and moved.extra_times.is_empty()
  proved require @is_rule_moved(moved, old_time, new_time)
  proved require @extra_times.is_empty() or @are_exclusions_moved(moved, old_time, new_time)
  claim fails == @would_merge(old_time, new_time)
  claim if succeeds {
    @is_moved(result, old_time, new_time)
      and result.rule == (old moved).rule
      and result.start == (old moved).start
      and result.limit == (old moved).limit
      and result.is_in_utc == (old moved).is_in_utc
  }

  claim if succeeds {
    every second: Second {
      not result.occurs_at(second)
        or is_extra(result.extra_times, second)
        or (old moved).rule_occurs_at(second)
    }
  }

  proof describes_only_at(@schedule(), old_time)
  if @extra_times.is_empty() { return moved }
  uncanceled = extras.uncanceled(@extra_times, Excluded(@exclusions))
  in_the_way = @extras_in_the_way(old_time, new_time)
  if uncanceled.first_where(second => in_the_way.has(second)) is some(second) {
    fail MoveError.meets_extra_time(local_time(second))
  }

  // Any that's still in the way was canceled, and its exclusion would cancel what moves there.
  kept = @extra_times.map(second_of).filter(second => not in_the_way.has(second))
  staying = Set.of(kept.filter(second => time_of(second) != old_time))
  occurring = Set.of(uncanceled.map(second => follow(second, old_time, new_time)))
  exclusions = moved.exclusions.filter(exclusion => not exclusion.is_at_any(occurring))
    + @exclusions.filter(exclusion => exclusion.is_at_any(staying))
  proof merges_exclusions(@exclusions, moved.exclusions, exclusions, occurring, staying)
  extra_times = kept.map(second => local_time(follow(second, old_time, new_time)))
  prove every second: Second {
    kept.has(second)
      == (is_extra(@extra_times, second) and not @is_in_the_way(second, old_time, new_time))
  }

  prove every second: Second {
    staying.has(second) == (kept.has(second) and time_of(second) != old_time)
  }

  prove every second: Second {
    occurring.has(second)
      == ((time_of(second) == new_time and @extra_occurs_at(at_time(second, old_time)))
        or (time_of(second) != old_time and @extra_occurs_at(second)))
  }

  prove every second: Second {
    is_extra(extra_times, second)
      == (staying.has(second)
        or (time_of(second) == new_time and kept.has(at_time(second, old_time))))
  }

  whole = Series { ..moved, exclusions, extra_times }
  prove every second: Second {
    whole.occurs_at(second)
        == ((time_of(second) == new_time and @occurs_at(at_time(second, old_time)))
          or (time_of(second) != old_time and @occurs_at(second)))
      and (not whole.occurs_at(second)
        or is_extra(whole.extra_times, second)
        or (old moved).rule_occurs_at(second))
  }

  whole
}

// Returns where an extra time is after a move.
fn follow(second: Second, old_time: SecondOfDay, new_time: SecondOfDay) -> Second {
  if time_of(second) == old_time { second_on(day_of(second), new_time) } else { second }
}

// Returns the extra times, canceled or not, that another occurrence would move onto.
fn Series.extras_in_the_way(self, old_time: SecondOfDay, new_time: SecondOfDay) -> Set<Second> {
  claim every second: Second {
    result.has(second) == @is_in_the_way(second, old_time, new_time)
  }

  var found = Set<Second>()
  if old_time == new_time { return found }

  // One search serves them all, since each new one would count from the start again.
  var search = @occurrences()
  var at_new_time = @extra_times.map(second_of).filter(second => time_of(second) == new_time)
  spec unsorted = at_new_time
  at_new_time.sort()
  at_new_time.dedup()
  prove every second: Second { at_new_time.has(second) == unsorted.has(second) }
  prove every second: Second {
    at_new_time.has(second) == (is_extra(@extra_times, second) and time_of(second) == new_time)
  }

  for index, extra in at_new_time {
    invariant every second: Second {
      found.has(second)
        == (at_new_time[..index].has(second) and @occurs_at(at_time(second, old_time)))
    }

    invariant every later in at_new_time[index..] {
      search.is_due(at_time(later, old_time)) == @occurs_at(at_time(later, old_time))
    }

    if search.finds(second_on(day_of(extra), old_time)) { found.add(extra) }
  }

  found
}

spec fn Series.is_in_the_way(
  self,
  second: Second,
  old_time: SecondOfDay,
  new_time: SecondOfDay,
) -> Bool {
  old_time != new_time
    and is_extra(@extra_times, second)
    and time_of(second) == new_time
    and @occurs_at(at_time(second, old_time))
}
