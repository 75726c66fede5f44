// Splits a series in two, so that a caller can change "this and all later" occurrences.

part of series

// Each half starts on its rule's first occurrence, and is none if it has no occurrences. One with
// only extra times has a rule that gives just the first of them.
pub data Halves { earlier: Series?, later: Series? }

// A split found neither an occurrence of the rule nor its end between the cut and the horizon.
pub data ReachedHorizon { horizon: LocalTime }

pub ReachedHorizon is Shown {
  fn text(self) -> Text { "nothing occurs between the cut and the horizon, {@horizon}" }
}

// Divides the occurrences into those before the cut, and those at or after it. Each half is an
// ordinary series, which can be saved as its rule, its start, its exclusions, its extra times and
// whether it's in UTC. The horizon limits only the search for the rule's next occurrence, and the
// later half carries on past it.
pub fn Series.split(self, cut: LocalTime, horizon: LocalTime) -> Halves fails ReachedHorizon {
  claim terminates
  claim if succeeds and result.later is some(later) {
    not is_before(later.start, cut)
      and (not is_before(horizon, later.start) or not @rule_occurs_at(second_of(later.start)))
  }

  claim if succeeds {
    @is_earlier_half(result.earlier, cut) and @is_later_half(result.later, cut)
  }

  claim fails == @is_undecided(cut, horizon)

  Halves { earlier: @earlier_half(cut), later: @later_half(cut, horizon) }
}

// Whether it would take a later horizon to tell if the rule has a later half.
spec fn Series.is_undecided(self, cut: LocalTime, horizon: LocalTime) -> Bool {
  not @is_over_at(max(boundary_at(cut), second_of(horizon) + 1))
    and every second in boundary_at(cut)..second_of(horizon) + 1 { not @rule_occurs_at(second) }
}

spec fn Series.is_earlier_half(self, half: Series?, cut: LocalTime) -> Bool {
  @is_part(half, first_second, boundary_at(cut))
}

spec fn Series.is_later_half(self, half: Series?, cut: LocalTime) -> Bool {
  @is_part(half, boundary_at(cut), last_second + 1)
}

// Whether a half has just the occurrences from one boundary to another, starts where it should and
// is on the same clock.
spec fn Series.is_part(self, half: Series?, from: Boundary, to: Boundary) -> Bool {
  (half is not some(series)
      or (@is_start(second_of(series.start), from, to) and series.is_in_utc == @is_in_utc))
    and every second: Second {
      half_occurs_at(half, second) == (@occurs_at(second) and from <= second < to)
    }
}

spec fn half_occurs_at(half: Series?, second: Second) -> Bool {
  half is some(series) and series.occurs_at(second)
}

// Whether a second is the rule's first occurrence in a range, or failing that, the first extra one.
spec fn Series.is_start(self, start: Second, from: Boundary, to: Boundary) -> Bool {
  from <= start < to
    and if @rule_occurs_at(start) {
      every second in from..start { not @rule_occurs_at(second) }
    } else {
      @extra_occurs_at(start)
        and (every second in from..start { not @extra_occurs_at(second) })
        and every second in from..to { not @rule_occurs_at(second) }
    }
}

// Returns the half for a side of the cut on which the rule gives nothing.
fn Series.only_extras(
  self,
  take exclusions: List<Exclusion>,
  take extra_times: List<LocalTime>,
) -> Series? {
  proved require every extra in extra_times { extra.time.ms == 0 }
  claim every second: Second {
    half_occurs_at(result, second)
      == (is_extra(old extra_times, second) and not is_excluded(old exclusions, second))
  }

  claim if result is some(half) {
    half.is_in_utc == @is_in_utc
      and half.occurs_at(second_of(half.start))
      and every second in first_second..second_of(half.start) { not half.occurs_at(second) }
  }

  if extra_times.is_empty() { return none }
  start = local_time(try extras.uncanceled(extra_times, Excluded(exclusions)).first())
  proof occurs_once(Schedule { rule: rules.once, start: second_of(start) })
  Series { ..self, rule: rules.once, start, exclusions, extra_times, limit: :remaining(1) }
}

// This half ends by a COUNT, which means the same to every reader. An UNTIL would have to be a
// date, a local time or in UTC, depending on how the caller writes the start.
fn Series.earlier_half(self, cut: LocalTime) -> Series? {
  claim @is_earlier_half(result, cut)

  exclusions = @exclusions.filter(exclusion => exclusion.begins_before(cut))
  extra_times = @extra_times.filter(extra => is_before(extra, cut))
  prove every second: Second {
    is_extra(extra_times, second) == (is_extra(@extra_times, second) and second < boundary_at(cut))
  }

  prove every second: Second {
    if second < boundary_at(cut) {
      is_excluded(exclusions, second) == is_excluded(@exclusions, second)
    }
  }

  var search = @search_rule()
  spec fresh = search
  next = search.next(cut)
  proof rule_search.keeps_the_rest(search, fresh)
  prove if next is not :found(first) or not is_before(first, cut) {
    every second in first_second..boundary_at(cut) { not @rule_occurs_at(second) }
  }

  :found(start) = next else return @only_extras(exclusions, extra_times)
  if not is_before(start, cut) { return @only_extras(exclusions, extra_times) }
  prove search.position == second_of(start) + 1
  count = 1 + rule_search.count_to(search, boundary_at(cut))
  rule = Rule { ..@rule, end: :count(count) }
  half = Series { ..self, rule, start, exclusions, extra_times, limit: :remaining(count) }
  proof counts_from(@schedule(), half.schedule())
  proof counts_to_cut(@schedule(), @limit, second_of(start), boundary_at(cut), count)
  prove every second: Second {
    if second >= second_of(start) {
      half.schedule().count_in(second_of(start), second)
        == @schedule().count_in(second_of(start), second)
    }
  }

  half
}

// This half has to start on an occurrence, and not at the cut. An occurrence is in a period that
// the interval visits, and it has all that the rule took from the old start, such as its day and
// time.
fn Series.later_half(self, cut: LocalTime, horizon: LocalTime) -> Series? {
  claim if succeeds { @is_later_half(result, cut) }
  claim fails == @is_undecided(cut, horizon)

  exclusions = @exclusions.filter(exclusion => not exclusion.ends_before(cut))
  extra_times = @extra_times.filter(extra => not is_before(extra, cut))
  prove every second: Second {
    is_extra(extra_times, second) == (is_extra(@extra_times, second) and second >= boundary_at(cut))
  }

  prove every second: Second {
    if second >= boundary_at(cut) {
      is_excluded(exclusions, second) == is_excluded(@exclusions, second)
    }
  }

  var search = @search_rule()
  spec fresh = search
  search.skip_to(cut)
  proof rule_search.keeps_the_rest(search, fresh)
  spec at_cut = search
  next = search.next(horizon)
  proof rule_search.keeps_the_rest(search, at_cut)
  prove if next == :ended {
    every second in boundary_at(cut)..last_second + 1 { not @rule_occurs_at(second) }
  }

  start = match next {
    :found(first) => first
    :ended => return @only_extras(exclusions, extra_times)
    :reached_horizon => fail ReachedHorizon { horizon }
  }

  prove @is_start(second_of(start), boundary_at(cut), last_second + 1)
  :remaining(rest) = search.limit else {
    proof counts_from(@schedule(), Schedule { rule: @rule, start: second_of(start) })
    return Series { ..self, start, exclusions, extra_times }
  }

  count = 1 + rest
  rule = Rule { ..@rule, end: :count(count) }
  proof counts_from(@schedule(), Schedule { rule, start: second_of(start) })
  proof @schedule().counts_add(fresh.position, at_cut.position, second_of(start))
  prove search.position == second_of(start) + 1
  prove @limit == :remaining(count + @schedule().count_in(second_of(@start), second_of(start)))
  half = Series { ..self, rule, start, exclusions, extra_times, limit: :remaining(count) }
  prove every second: Second {
    half.rule_occurs_at(second) == (@rule_occurs_at(second) and second >= boundary_at(cut))
  }

  half
}
