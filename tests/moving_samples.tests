// Moves drawn series, and compares them with the model.

import random
import recurrence { Exclusion, MoveError, Rule, Series }
import time { TimeOfDay }
import zone { LocalTime }
import ./helpers { first, rebuilt }
import ./model { moment }
import ./samples { Sample, modeled }

fn form(rule: Rule) -> Text {
  match rule.end {
    :endless => "none"
    :count(count) => "count of {count}"
    :until(:date(date)) => "date of {date}"
    :until(:local(_)) => "local"
    :until(:utc(_)) => "UTC"
  }
}

// Moves a series, checks what it has after it's saved and read back, and returns it.
fn expect_same_dates(sample: Sample, series: Series, new_time: TimeOfDay) -> Series {
  horizon = recurrence.end_of(sample.horizon.date)
  expected =
    modeled(series, sample.time_zone, horizon).map(one => LocalTime { ..one, time: new_time })
  moved = series.moved_to(new_time, sample.time_zone)
  loaded = rebuilt(moved, sample.time_zone)
  expect form(moved.rule) == form(series.rule)
  expect first(loaded, expected.size + 1, horizon) == expected
  expect modeled(loaded, sample.time_zone, horizon) == expected
  moved
}

fn has_one_time(rule: Rule) -> Bool {
  seconds = Set.of(rule.by_second.filter(second => second != 60))
  rule.frequency is :daily | :weekly | :monthly | :yearly
    and Set.of(rule.by_hour).size <= 1
    and Set.of(rule.by_minute).size <= 1
    and (rule.by_second.is_empty() or seconds.size == 1)
}

test "a series keeps its dates when it's moved, split and moved again" (seed: Int) {
  var rng = random.new(u64.wrap(seed))
  sample = samples.draw(seed)
  times = List.filled_by(
    2,
    _ => TimeOfDay.from_ms_since_midnight([0, 86_399, rng.below(86_400)][rng.below(3)] * 1000),
  )
  if not has_one_time(sample.series.rule) {
    expect sample.series.moved_to(times[0], sample.time_zone) fails MoveError.too_frequent(_)
      | MoveError.several_times
      | MoveError.no_time
    return
  }

  moved = expect_same_dates(sample, sample.series, times[0])
  middle = sample.expected.get(sample.expected.size / 2) else return
  halves = moved.split(recurrence.start_of(middle.date), recurrence.end_of(middle.date))
  for half in [halves.earlier, halves.later] {
    if half is some(series) { _ = expect_same_dates(sample, series, times[1]) }
  }
}

// The samples' times and offsets are all multiples of 8 hours, so these stand for all the ends.
fn is_any_end_right(sample: Sample, new_time: TimeOfDay) -> Bool {
  series = sample.series
  start = LocalTime { ..series.start, time: new_time }
  exclusions = series.exclusions.filter_map(
    one => if one is :at(canceled) and canceled.time == series.start.time {
      Exclusion.on(canceled.date)
    } else {
      none
    }
  )
  expected = sample.expected.map(one => LocalTime { ..one, time: new_time })
  for step in -12..60 {
    rule = Rule { ..series.rule, end: :until(:utc(samples.plus(start, 8h * step))) }
    if model.occurrences(rule, start, exclusions, sample.time_zone, sample.horizon) == expected {
      return true
    }
  }

  false
}

// Returns how many of a sample's moves were refused.
fn expect_exact_moves(sample: Sample) -> Int {
  var refused = 0
  for hour in [0, 8, 16] {
    new_time = TimeOfDay { hour, minute: 0, second: 0, ms: 0 }
    if is_any_end_right(sample, new_time) {
      _ = expect_same_dates(sample, sample.series, new_time)
    } else {
      expect sample.series.moved_to(new_time, sample.time_zone) fails MoveError.no_such_end
      refused += 1
    }
  }

  refused
}

test "among changes of the clocks, a move is refused only if no end in UTC would do" (seed: Int) {
  _ = expect_exact_moves(samples.draw_daily_among_changes(seed))
}

test "some of those moves are refused, and most aren't" {
  expect 3
    < List
      .filled_by(200, seed => seed)
      .sum(seed => expect_exact_moves(samples.draw_daily_among_changes(seed)))
    < 100
}

test "many samples can be moved, and have occurrences" {
  drawn = List.filled_by(100, seed => samples.draw(seed))
  expect drawn.count(one => has_one_time(one.series.rule) and one.expected.size > 0) > 15
}

// Returns whether the move was refused because two occurrences would become one.
fn expect_extras_moved(sample: Sample, shift: Duration) -> Bool {
  (series, horizon) = (sample.series, recurrence.end_of(sample.horizon.date))
  rule = series.rule
  old_time = TimeOfDay {
    hour: rule.by_hour.first() else series.start.time.hour,
    minute: rule.by_minute.first() else series.start.time.minute,
    second: rule.by_second.first_where(second => second < 60) else series.start.time.second,
    ms: 0,
  }

  new_time = old_time.plus(shift)
  expected = modeled(series, sample.time_zone, horizon)
    .map(one => if one.time == old_time { LocalTime { ..one, time: new_time } } else { one })
    .sorted_by(moment)
  if Set.of(expected.map(moment)).size < expected.size {
    expect series.moved_to(new_time, sample.time_zone) fails MoveError.meets_extra_time(_)
    return true
  }

  moved = series.moved_to(new_time, sample.time_zone)
  expect first(moved, expected.size + 1, horizon) == expected
  expect modeled(moved, sample.time_zone, horizon) == expected
  false
}

fn merging_moves(seed: Int) -> Int {
  sample = samples.draw(seed).with_extras(seed)
  if not has_one_time(sample.series.rule) { return 0 }
  [0s, 1s, -8h, 8h].count(shift => expect_extras_moved(sample, shift))
}

test "a move takes along just the extra times at the old time, unless two would merge" (seed: Int) {
  _ = merging_moves(seed)
}

test "some of those would merge" {
  expect List.filled_by(100, seed => seed).sum(merging_moves) > 10
}
