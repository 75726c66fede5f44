// What holds for a whole search, whatever calls it's made of, for a range of instants, for a split,
// for a move and for rescheduling. This file is only here for its proofs.

import time { Date, TimeOfDay }
import zone { LocalTime, Zone }
import ./clocks { Clocks }
import ./exclusions { Exclusion }
import ./instants { has_instant }
import ./meaning { is_after_end }
import ./occurrences { Next }
import ./rules { Rule }
import ./series { ReachedHorizon, Series, describes_only_at }
import ./wall_clock { Second, SecondOfDay, at_time, boundary_at, second_of }

pub type Call = next(horizon: LocalTime) | skip_to(LocalTime)

// These are in a caller's terms, and use none of the package's arithmetic.
spec fn is_earlier(a: LocalTime, b: LocalTime) -> Bool {
  a.date < b.date or (a.date == b.date and a.time < b.time)
}

spec fn is_in_bounds(series: Series, occurrence: LocalTime) -> Bool {
  not is_earlier(occurrence, series.start)
    and (series.rule.end is not :until(:date(date)) or occurrence.date <= date)
    and (series.rule.end is not :until(:local(last)) or not is_earlier(last, occurrence))
    and not is_canceled(series, occurrence)
}

spec fn is_canceled(series: Series, at: LocalTime) -> Bool {
  series.exclusions.has(:at(at)) or series.exclusions.has(:on(at.date))
}

spec fn is_uncanceled_extra(series: Series, at: LocalTime) -> Bool {
  series.extra_times.has(at) and not is_canceled(series, at)
}

pub fn found_by(series: Series, calls: [Call]) -> List<LocalTime> {
  claim terminates
  claim every index in 1..result.size { is_earlier(result[index - 1], result[index]) }
  claim every occurrence in result {
    is_in_bounds(series, occurrence) or is_uncanceled_extra(series, occurrence)
  }

  claim if series.rule.end is :count(count) {
    result.count(at => not series.extra_times.has(at)) <= count
  }

  var search = series.occurrences(), found = List<LocalTime>()
  spec fresh = search
  for call in calls {
    invariant search.follows(fresh, found.count(at => not series.extra_times.has(at)))
    invariant if found.last() is some(last) { second_of(last) < search.position }
    invariant every occurrence in found {
      is_in_bounds(series, occurrence) or is_uncanceled_extra(series, occurrence)
    }

    spec before = search.of_rule
    match call {
      :skip_to(earliest) => search.skip_to(earliest)
      :next(horizon) => if search.next(horizon) is :found(occurrence) { found.push(occurrence) }
    }

    proof series.schedule()
      .counts_add(fresh.of_rule.position, before.position, search.of_rule.position)
  }

  found
}

spec fn occurs(series: Series, at: LocalTime) -> Bool {
  at.time.ms == 0 and series.occurs_at(second_of(at))
}

// The bounds leave out nothing else. An end in UTC is below, since it needs a zone.
pub proof fn bounds_are_exact(series: Series, at: LocalTime) {
  spec counted = series.schedule().count_in(second_of(series.start), second_of(at))

  require at.time.ms == 0, series.rule.end is not :until(:utc(_))

  claim occurs(series, at)
    == (is_uncanceled_extra(series, at)
      or (series.schedule().describes(second_of(at))
        and is_in_bounds(series, at)
        and (series.rule.end is not :count(count) or counted < count)))
}

// Only extra times occur after an end in UTC, and it leaves out nothing before the first time
// that's after it.
pub proof fn ends_in_utc(
  rule: Rule,
  start: LocalTime,
  exclusions: List<Exclusion>,
  time_zone: Zone,
  extra_times: List<LocalTime>,
  is_in_utc: Bool,
  last: LocalTime,
  at: LocalTime,
) {
  spec series_zone = if is_in_utc { Zone.new_utc() } else { time_zone }

  require rule.end == :until(:utc(last)), at.time.ms == 0

  claim if Series(rule, start, exclusions, time_zone, extra_times, is_in_utc) returns series {
    not occurs(series, at)
      or extra_times.has(at)
      or not is_after_end(second_of(at), second_of(last), series_zone)
  }

  claim if Series(rule, start, exclusions, time_zone, extra_times, is_in_utc) returns series {
    occurs(series, at)
      == (is_uncanceled_extra(series, at)
        or (series.schedule().describes(second_of(at))
          and is_in_bounds(series, at)
          and series.schedule().gets_to(second_of(at), second_of(last), series_zone)))
  }
}

// Whether a caller is still waiting for an occurrence, which it has neither been given nor skipped.
spec fn is_owed(series: Series, calls: [Call], found: [LocalTime], at: LocalTime) -> Bool {
  occurs(series, at) and not found.has(at) and every call in calls {
    call is not :skip_to(earliest) or not is_earlier(at, earliest)
  }
}

// Makes some calls, and returns what they found and the answer to one more call of `next`.
pub fn answer_after(series: Series, calls: [Call], horizon: LocalTime) -> (List<LocalTime>, Next) {
  spec given = result.0

  claim match result.1 {
    :found(next) => is_owed(series, calls, given, next)
      and not is_earlier(horizon, next)
      and every at: LocalTime {
        not is_owed(series, calls, given, at) or not is_earlier(at, next)
      }
    :reached_horizon => every at: LocalTime {
      not is_owed(series, calls, given, at) or is_earlier(horizon, at)
    }
    :ended => every at: LocalTime { not is_owed(series, calls, given, at) }
  }

  claim if series.is_over_at(second_of(horizon) + 1) and result.1 == :reached_horizon {
    any extra in series.extra_times { is_owed(series, calls, given, extra) }
  }

  claim if series.rule.end == :endless { result.1 != :ended }

  var search = series.occurrences(), found = List<LocalTime>()
  spec fresh = search
  for index, call in calls {
    invariant search.follows(fresh, 0)
    invariant every at: LocalTime {
      is_owed(series, calls[..index], found, at)
        == (at.time.ms == 0 and search.is_due(second_of(at)))
    }

    spec before = search.of_rule
    match call {
      :skip_to(earliest) => search.skip_to(earliest)
      :next(limit) => if search.next(limit) is :found(occurrence) { found.push(occurrence) }
    }

    proof series.schedule()
      .counts_add(fresh.of_rule.position, before.position, search.of_rule.position)
  }

  next = search.next(horizon)
  (found, next)
}

pub fn listed_between(series: Series, first: LocalTime, last: LocalTime) -> List<LocalTime> {
  claim terminates
  claim every index in 1..result.size { is_earlier(result[index - 1], result[index]) }
  claim every at: LocalTime {
    result.has(at)
      == (occurs(series, at) and not is_earlier(at, first) and not is_earlier(last, at))
  }

  var window = series.between(first, last), found = List<LocalTime>()
  loop {
    invariant if found.last() is some(latest) { second_of(latest) < window.search.position }
    invariant every at in found { not is_earlier(last, at) }
    invariant every at: LocalTime {
      (found.has(at) or (at.time.ms == 0 and window.search.is_due(second_of(at))))
        == (occurs(series, at) and not is_earlier(at, first))
    }

    decreases wall_clock.last_second + 1 - window.search.position

    found.push(window.next() else return found)
  }
}

spec fn rings_at(series: Series, time_zone: Zone, moment: Moment) -> Bool {
  any at: LocalTime {
    occurs(series, at)
      and if series.is_in_utc {
        moment == at.date.at(at.time)
      } else {
        has_instant(second_of(at), moment, time_zone)
      }
  }
}

pub fn listed_instants(
  series: Series,
  time_zone: Zone,
  first: Moment,
  last: Moment,
) -> List<Moment> {
  claim terminates
  claim every index in 1..result.size { result[index - 1] < result[index] }
  claim every moment: Moment {
    result.has(moment) == (first <= moment <= last and rings_at(series, time_zone, moment))
  }

  var window = series.instants_between(time_zone, first, last), found = List<Moment>()
  spec fresh = window
  prove every second: Second {
    occurs(series, wall_clock.local_time(second)) == series.occurs_at(second)
  }

  prove every at: LocalTime {
    every moment: Moment {
      if at.time.ms == 0 {
        has_instant(second_of(at), moment, Zone.new_utc()) == (moment == at.date.at(at.time))
      }
    }
  }

  loop {
    invariant every moment: Moment {
      (found.has(moment) or window.is_due(moment)) == fresh.is_due(moment)
    }

    invariant if found.last() is some(latest) {
      latest <= last and every moment: Moment { moment > latest or not window.is_due(moment) }
    }

    decreases if found.last() is some(latest) { last.micros() - latest.micros() } else { 1 << 61 }

    found.push(window.next() else return found)
  }
}

// Each time has exactly one instant, which is the one that an end in UTC is compared with.
pub proof fn instants_agree_with_ends(second: Second, time_zone: Zone) {
  claim any instant: Moment {
    (every moment: Moment {
      has_instant(second, moment, time_zone) == (moment == instant)
    })
      and every end: Second {
        is_after_end(second, end, time_zone) == (instant > Moment.from_seconds(end))
      }
  }

  found = instants.instant_of(second, Clocks(time_zone))
  instants.has_one_instant(second, found, time_zone)
}

spec fn half_occurs(half: Series?, at: LocalTime) -> Bool {
  half is some(series) and occurs(series, at)
}

// Each occurrence is in just one half, on its own side of the cut, and the halves have no others.
pub proof fn halves_share_out(series: Series, cut: LocalTime, horizon: LocalTime, at: LocalTime) {
  claim if series.split(cut, horizon) returns halves {
    half_occurs(halves.earlier, at) == (occurs(series, at) and is_earlier(at, cut))
      and half_occurs(halves.later, at) == (occurs(series, at) and not is_earlier(at, cut))
  }

  claim if series.split(cut, horizon) fails ReachedHorizon(_) {
    not occurs(series, at)
      or series.extra_times.has(at)
      or is_earlier(at, cut)
      or is_earlier(horizon, at)
  }
}

spec fn occurs_on(series: Series, date: Date) -> Bool {
  any time_of_day: TimeOfDay { occurs(series, LocalTime { date, time: time_of_day }) }
}

// A moved series has the dates that the original had. With no extra times, it occurs at the new
// time on each, and at no other time.
pub proof fn moves_keep_dates(
  series: Series,
  new_time: TimeOfDay,
  time_zone: Zone?,
  at: LocalTime,
) {
  claim if series.moved_to(new_time, time_zone) returns moved {
    occurs_on(moved, at.date) == occurs_on(series, at.date)
  }

  claim if series.extra_times.is_empty() and series.moved_to(new_time, time_zone) returns moved {
    occurs(moved, at) == (at.time == new_time and occurs_on(series, at.date))
  }

  prove every moved: Series {
    every only: SecondOfDay {
      if new_time.ms == 0
          and series.schedule().is_only_at(only)
          and series.is_moved(moved, only, new_time.ms_since_midnight() / 1000) {
        occurs_on(moved, at.date) == occurs_on(series, at.date)
          and (not series.extra_times.is_empty()
            or occurs(moved, at) == (at.time == new_time and occurs_on(series, at.date)))
      }
    }
  } by {
    same_dates(series, moved, only, new_time, at)
  }
}

proof fn same_dates(
  series: Series,
  moved: Series,
  only: SecondOfDay,
  new_time: TimeOfDay,
  at: LocalTime,
) {
  spec wanted = new_time.ms_since_midnight() / 1000

  require series.schedule().is_only_at(only), new_time.ms == 0, series.is_moved(moved, only, wanted)

  claim occurs_on(moved, at.date) == occurs_on(series, at.date)
  claim if series.extra_times.is_empty() {
    occurs(moved, at) == (at.time == new_time and occurs_on(series, at.date))
  }

  describes_only_at(series.schedule(), only)
  old_time = TimeOfDay.from_ms_since_midnight(only * 1000)
  prove every time_of_day: TimeOfDay {
    occurs(moved, LocalTime { ..at, time: time_of_day })
      == ((time_of_day == new_time and occurs(series, LocalTime { ..at, time: old_time }))
        or (time_of_day != old_time and occurs(series, LocalTime { ..at, time: time_of_day })))
  } by {
    prove at_time(second_of(LocalTime { ..at, time: time_of_day }), only)
      == second_of(LocalTime { ..at, time: old_time })
  }

  prove every time_of_day: TimeOfDay {
    if series.extra_times.is_empty() and occurs(series, LocalTime { ..at, time: time_of_day }) {
      time_of_day == old_time
    }
  }
}

// Rescheduling takes away exactly one occurrence, and adds exactly one.
pub proof fn rescheduling_swaps_one(
  series: Series,
  old_time: LocalTime,
  new_time: LocalTime,
  at: LocalTime,
) {
  claim if series.rescheduled(old_time, new_time) returns changed {
    occurs(series, old_time)
      and not occurs(series, new_time)
      and occurs(changed, at) == (at == new_time or (occurs(series, at) and at != old_time))
  }
}
