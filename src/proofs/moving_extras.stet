// Proves that a series' extra times and their exclusions end up where they should after a move.

part of series

spec fn is_date_excluded(exclusions: [Exclusion], second: Second) -> Bool {
  any exclusion in exclusions { exclusion is :on(_) and exclusion.covers(second) }
}

// Whether another series excludes the dates that this one does, and the new time wherever this one
// excludes the old. It may exclude the new time elsewhere too, but no other.
spec fn Series.are_exclusions_moved(
  self,
  moved: Series,
  old_time: SecondOfDay,
  new_time: SecondOfDay,
) -> Bool {
  every second: Second {
    is_date_excluded(moved.exclusions, second) == is_date_excluded(@exclusions, second)
      and if time_of(second) == new_time {
        is_excluded(moved.exclusions, second)
          or not is_excluded(@exclusions, at_time(second, old_time))
      } else {
        is_excluded(moved.exclusions, second) == is_date_excluded(@exclusions, second)
      }
  }
}

proof fn merges_exclusions(
  original: [Exclusion],
  moved: [Exclusion],
  merged: [Exclusion],
  occurring: Set<Second>,
  staying: Set<Second>,
) {
  require merged
    == moved.filter(exclusion => not exclusion.is_at_any(occurring))
      + original.filter(exclusion => exclusion.is_at_any(staying))
  require every second in staying {
    is_date_excluded(moved, second) == is_date_excluded(original, second)
  }

  claim every second: Second {
    is_excluded(merged, second)
      == (is_date_excluded(moved, second)
        or (is_excluded(moved, second) and not occurring.has(second))
        or (is_excluded(original, second) and staying.has(second)))
  }

  prove every exclusion: Exclusion {
    merged.has(exclusion)
      == ((moved.has(exclusion) and not exclusion.is_at_any(occurring))
        or (original.has(exclusion) and exclusion.is_at_any(staying)))
  }
}

proof fn extras_follow(
  series: Series,
  moved: Series,
  whole: Series,
  occurring: Set<Second>,
  staying: Set<Second>,
  old_time: SecondOfDay,
  new_time: SecondOfDay,
  second: Second,
) {
  spec source = at_time(second, old_time)
  spec arrives = time_of(second) == new_time
  spec stays = time_of(second) != old_time

  require whole.rule == moved.rule, whole.start == moved.start, whole.limit == moved.limit
  require series.is_rule_moved(moved, old_time, new_time),
    series.are_exclusions_moved(moved, old_time, new_time)
  require not (stays and series.rule_occurs_at(second))
  require not (series.extra_occurs_at(second) and series.is_in_the_way(second, old_time, new_time))
  require staying.has(second)
    == (stays
      and is_extra(series.extra_times, second)
      and not series.is_in_the_way(second, old_time, new_time))
  require occurring.has(second)
    == ((arrives and series.extra_occurs_at(source)) or (stays and series.extra_occurs_at(second)))
  require is_extra(whole.extra_times, second)
    == (staying.has(second) or (arrives and is_extra(series.extra_times, source)))
  require is_excluded(whole.exclusions, second)
    == (is_date_excluded(moved.exclusions, second)
      or (is_excluded(moved.exclusions, second) and not occurring.has(second))
      or (is_excluded(series.exclusions, second) and staying.has(second)))

  claim whole.occurs_at(second)
    == ((arrives and series.occurs_at(source)) or (stays and series.occurs_at(second)))
  claim not whole.occurs_at(second)
    or is_extra(whole.extra_times, second)
    or moved.rule_occurs_at(second)

  prove day_of(source) == day_of(second) and arrives == (second == at_time(second, new_time))
  prove is_date_excluded(series.exclusions, source) == is_date_excluded(series.exclusions, second)
}
