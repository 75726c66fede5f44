// Proves that a series' extra times and their exclusions end up where they should after a move.

part of series

spec fn is_date_excluded(exclusions: [Exclusion], second: Second) -> Bool {
  any exclusion in exclusions { exclusion is :on(_) and exclusion.covers(second) }
}

// Whether another series excludes the dates that this one does, and the new time wherever this one
// excludes the old. It may exclude the new time elsewhere too, but no other.
spec fn Series.are_exclusions_moved(
  self,
  moved: Series,
  old_time: SecondOfDay,
  new_time: SecondOfDay,
) -> Bool {
  every second: Second {
    is_date_excluded(moved.exclusions, second) == is_date_excluded(@exclusions, second)
      and if time_of(second) == new_time {
        is_excluded(moved.exclusions, second)
          or not is_excluded(@exclusions, at_time(second, old_time))
      } else {
        is_excluded(moved.exclusions, second) == is_date_excluded(@exclusions, second)
      }
  }
}

proof fn merges_exclusions(
  original: [Exclusion],
  moved: [Exclusion],
  merged: [Exclusion],
  occurring: Set<Second>,
  staying: Set<Second>,
) {
  require merged
    == moved.filter(exclusion => not exclusion.is_at_any(occurring))
      + original.filter(exclusion => exclusion.is_at_any(staying))
  require every second in staying {
    is_date_excluded(moved, second) == is_date_excluded(original, second)
  }

  claim every second: Second {
    is_excluded(merged, second)
      == (is_date_excluded(moved, second)
        or (is_excluded(moved, second) and not occurring.has(second))
        or (is_excluded(original, second) and staying.has(second)))
  }
}
