// Splits a series in two, so that a caller can change "this and all later" occurrences.

part of series

// Each half starts on its own first occurrence, and is none if it has no occurrences.
pub data Halves { earlier: Series?, later: Series? }

// A split found neither an occurrence nor the series' end between the cut and the horizon.
pub data ReachedHorizon { horizon: LocalTime }

pub ReachedHorizon is Shown {
  fn text(self) -> Text { "nothing occurs between the cut and the horizon, {@horizon}" }
}

// Divides the occurrences into those before the cut, and those at or after it. Each half is an
// ordinary series, which can be saved as its rule, its start and its exclusions. The horizon limits
// only the search for the later half's start, and that half carries on past it.
pub fn Series.split(self, cut: LocalTime, horizon: LocalTime) -> Halves fails ReachedHorizon {
  claim terminates
  claim if succeeds and result.later is some(later) {
    not is_before(later.start, cut) and not is_before(horizon, later.start)
  }

  claim if succeeds {
    @is_earlier_half(result.earlier, cut) and @is_later_half(result.later, cut)
  }

  claim fails == @is_undecided(cut, horizon)

  Halves { earlier: @earlier_half(cut), later: @later_half(cut, horizon) }
}

// Whether it would take a later horizon to tell if there's a later half.
spec fn Series.is_undecided(self, cut: LocalTime, horizon: LocalTime) -> Bool {
  not @is_over_at(max(boundary_at(cut), second_of(horizon) + 1))
    and every second in boundary_at(cut)..second_of(horizon) + 1 { not @rule_occurs_at(second) }
}

spec fn Series.is_earlier_half(self, half: Series?, cut: LocalTime) -> Bool {
  starts_on_occurrence(half) and every second: Second {
    half_occurs_at(half, second) == (@rule_occurs_at(second) and second < boundary_at(cut))
  }
}

spec fn Series.is_later_half(self, half: Series?, cut: LocalTime) -> Bool {
  starts_on_occurrence(half) and every second: Second {
    half_occurs_at(half, second) == (@rule_occurs_at(second) and second >= boundary_at(cut))
  }
}

spec fn half_occurs_at(half: Series?, second: Second) -> Bool {
  half is some(series) and series.rule_occurs_at(second)
}

spec fn starts_on_occurrence(half: Series?) -> Bool {
  half is not some(series) or series.rule_occurs_at(second_of(series.start))
}

// This half ends by a COUNT, which means the same to every reader. An UNTIL would have to be a
// date, a local time or in UTC, depending on how the caller writes the start.
fn Series.earlier_half(self, cut: LocalTime) -> Series? {
  claim @is_earlier_half(result, cut)

  var search = @search_rule()
  spec fresh = search
  next = search.next(cut)
  proof rule_search.keeps_the_rest(search, fresh)
  :found(start) = next else return none
  if not is_before(start, cut) { return none }
  prove search.position == second_of(start) + 1
  count = 1 + rule_search.count_to(search, boundary_at(cut))
  half = Series {
    rule: Rule { ..@rule, end: :count(count) },
    start,
    exclusions: @exclusions.filter(exclusion => exclusion.begins_before(cut)),
    extra_times: [],
    limit: :remaining(count),
  }

  proof counts_from(@schedule(), half.schedule())
  proof counts_to_cut(@schedule(), @limit, second_of(start), boundary_at(cut), count)
  prove every second: Second {
    if second < boundary_at(cut) {
      is_excluded(half.exclusions, second) == is_excluded(@exclusions, second)
    }
  }

  prove every second: Second {
    if second >= second_of(start) {
      half.schedule().count_in(second_of(start), second)
        == @schedule().count_in(second_of(start), second)
    }
  }

  half
}

// This half has to start on an occurrence, and not at the cut. An occurrence is in a period that
// the interval visits, and it has all that the rule took from the old start, such as its day and
// time.
fn Series.later_half(self, cut: LocalTime, horizon: LocalTime) -> Series? {
  claim if succeeds { @is_later_half(result, cut) }
  claim fails == @is_undecided(cut, horizon)

  var search = @search_rule()
  spec fresh = search
  search.skip_to(cut)
  proof rule_search.keeps_the_rest(search, fresh)
  spec at_cut = search
  next = search.next(horizon)
  proof rule_search.keeps_the_rest(search, at_cut)
  start = match next {
    :found(first) => first
    :ended => return none
    :reached_horizon => fail ReachedHorizon { horizon }
  }

  kept = @exclusions.filter(exclusion => not exclusion.ends_before(cut))
  prove every second: Second {
    if second >= boundary_at(cut) {
      is_excluded(kept, second) == is_excluded(@exclusions, second)
    }
  }

  :remaining(rest) = search.limit else {
    proof counts_from(@schedule(), Schedule { rule: @rule, start: second_of(start) })
    return Series { ..self, start, exclusions: kept, extra_times: [] }
  }

  count = 1 + rest
  rule = Rule { ..@rule, end: :count(count) }
  proof counts_from(@schedule(), Schedule { rule, start: second_of(start) })
  proof @schedule().counts_add(fresh.position, at_cut.position, second_of(start))
  prove search.position == second_of(start) + 1
  prove @limit == :remaining(count + @schedule().count_in(second_of(@start), second_of(start)))
  Series { rule, start, exclusions: kept, extra_times: [], limit: :remaining(count) }
}
