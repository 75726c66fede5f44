// Draws series for tests. A Rule that's generated from its type has so many parts that it hardly
// ever occurs, so these have only a few.

import random { Rng }
import recurrence { Day, End, Exclusion, Frequency, Rule, Series, Weekday }
import zone { LocalTime, Offset, Zone }
import ./helpers { at }
import ./model

// A series, with the occurrences that the model gives it up to a horizon.
pub data Sample { series: Series, time_zone: Zone, horizon: LocalTime, expected: List<LocalTime> }

table reach(frequency: Frequency) -> Duration {
  :secondly => 5m
  :minutely => 3h
  :hourly   => 100h
  :daily    => 2400h
  :weekly   => 9000h
  :monthly  => 18_000h
  :yearly   => 45_000h
}

pub fn draw(seed: Int) -> Sample {
  var rng = random.new(u64.wrap(seed)), rule = draw_rule(edit rng)
  while rule.conflict() is not none { rule = draw_rule(edit rng) }

  // Days, weeks, months and years all change around New Year.
  length = reach(rule.frequency) * rule.interval
  eve = at("{1890 + rng.below(220)}-12-31T23:58")
  start = if rng.below(4) == 0 { eve } else { within(edit rng, eve, 9000h) }
  horizon = plus(start, length)
  var time_zone = Zone.new_utc()
  rule.end = match rng.below(8) {
    0 | 1 => :count(1 + rng.below(30))
    2 => :until(:date(within(edit rng, start, length).date))
    3 => :until(:local(within(edit rng, start, length)))
    4 | 5 => {
      endless = model.occurrences(rule, start, [], time_zone, horizon)
      (last, drawn_zone) =
        draw_end_in_utc(edit rng, rng.choice(endless[endless.size / 2..]) else start)
      time_zone = drawn_zone
      :until(:utc(last))
    }
    else => :endless
  }

  var exclusions = List<Exclusion>()
  if rng.below(2) == 0 {
    for one in model.occurrences(rule, start, [], time_zone, horizon).first_items(20) {
      if rng.below(5) == 0 { exclusions.push(:at(one)) }
      if rng.below(20) == 0 { exclusions.insert(0, :on(one.date)) }
    }
  }

  expected = model.occurrences(rule, start, exclusions, time_zone, horizon)
  Sample { series: Series(rule, start, exclusions, time_zone), time_zone, horizon, expected }
}

// Draws a series that occurs often, and has an end in UTC among several changes of the clocks.
pub fn draw_among_changes(seed: Int) -> Sample {
  var rng = random.new(u64.wrap(seed))
  step = [20m, 8h][rng.below(2)]
  rule = Rule { frequency: :minutely, interval: step.seconds() / 60 * (1 + rng.below(3)) }
  end_among_changes(edit rng, rule, step)
}

// Draws a series that runs through several changes of the clocks, and ends by its count. Its
// interval needn't divide those changes, so its instants are often out of order.
pub fn draw_through_changes(seed: Int) -> Sample {
  var rng = random.new(u64.wrap(seed))
  (middle, step) = (at("2027-03-14"), [1s, 20m, 8h][rng.below(3)])
  time_zone = draw_zone(edit rng, middle, step * 3)
  rule = Rule {
    frequency: if step == 1s { :secondly } else { :minutely },
    interval: max(step.seconds() / 60, 1) * (1 + rng.below(4)),
    end: :count(1 + rng.below(40)),
  }

  start = plus(middle, step * (rng.below(20) - 15))
  horizon = plus(start, step * 160)
  expected = model.occurrences(rule, start, [], time_zone, horizon)
  Sample { series: Series(rule, start), time_zone, horizon, expected }
}

pub fn draw_daily_among_changes(seed: Int) -> Sample {
  var rng = random.new(u64.wrap(seed))
  end_among_changes(edit rng, Rule { frequency: :daily }, 8h)
}

// The start, the exclusions, the changes and the offsets are all multiples of the step.
fn end_among_changes(edit rng: Rng, endless: Rule, step: Duration) -> Sample {
  middle = at("2027-03-14")
  time_zone = draw_zone(edit rng, middle, step)
  last = plus(middle, step * rng.below(8) - 1s * rng.below(2))
  rule = Rule { ..endless, end: :until(:utc(last)) }
  start = plus(middle, step * (rng.below(12) - 8))
  exclusions = List.filled_by(rng.below(4), _ => Exclusion.at(plus(start, step * rng.below(12))))
  horizon = plus(middle, step * 20)
  expected = model.occurrences(rule, start, exclusions, time_zone, horizon)
  Sample { series: Series(rule, start, exclusions, time_zone), time_zone, horizon, expected }
}

// Draws a zone whose changes are so close that they can skip a time twice, or skip it and then show
// it.
fn draw_zone(edit rng: Rng, near: LocalTime, step: Duration) -> Zone {
  offsets = List.filled_by(2 + rng.below(3), _ => Offset {
    seconds: step.seconds() * (rng.below(7) - 3),
    name: "ANY",
  })

  changes = offsets[1..].map(offset => (model.moment(near) + step * rng.below(6), offset))
  Zone.from_changes(offsets[0], changes)
}

// Adds extra times and more exclusions, which often meet each other and the rule's times.
pub fn Sample.with_extras(self, seed: Int) -> Sample {
  var rng = random.new(u64.wrap(seed) +% 1)
  (rule, start) = (@series.rule, @series.start)
  landmarks = [start] + model.occurrences(rule, start, [], @time_zone, @horizon).last_items(4)
  shifts = [0s, 0s, -1s, 1s, -8h, 8h, -24h, 24h, 48h]
  nearby = landmarks.flat_map(one => shifts.map(shift => plus(one, shift)))
  times = nearby.filter(one => model.moment(one) <= model.moment(@horizon))
  extra_times = List.filled_by(1 + rng.below(8), _ => times[rng.below(times.size)])

  var exclusions = copy @series.exclusions
  for one in extra_times + landmarks {
    if rng.below(5) == 0 { exclusions.push(:at(one)) }
    if rng.below(20) == 0 { exclusions.push(:on(one.date)) }
  }

  Sample {
    ..self,
    series: Series(rule, start, exclusions, @time_zone, extra_times),
    expected: model.occurrences(rule, start, exclusions, @time_zone, @horizon, extra_times),
  }
}

// Returns the sample's series with its start, its rule and its extra times all at midnight, or none
// if it's more frequent than daily.
pub fn Sample.all_day(self) -> Series? {
  if @series.rule.frequency is :secondly | :minutely | :hourly { return none }
  rule = Rule { ..@series.rule, by_hour: [0], by_minute: [], by_second: [] }
  extra_times = @series.extra_times.map(one => recurrence.start_of(one.date))
  Series(rule, recurrence.start_of(@series.start.date), @series.exclusions, @time_zone, extra_times)
}

// Returns the occurrences that the model gives a series' parts, with another end if one is given.
pub fn modeled(
  series: Series,
  time_zone: Zone,
  horizon: LocalTime,
  end: End? = none,
) -> List<LocalTime> {
  rule = Rule { ..series.rule, end: end else series.rule.end }
  model.occurrences(rule, series.start, series.exclusions, time_zone, horizon, series.extra_times)
}

// Returns times to cut a series at: on, beside and between its occurrences and its exclusions.
pub fn Sample.cuts(self) -> List<LocalTime> {
  var landmarks: List<LocalTime> = [@series.start]
  for index in [0, @expected.size / 2, @expected.size - 1] {
    if @expected.get(index) is some(one) { landmarks.push(one) }
  }

  if @series.exclusions.last() is some(:at(one)) { landmarks.push(one) }
  if @series.exclusions.first() is some(:on(date)) { landmarks.push(recurrence.end_of(date)) }
  nearby = landmarks.flat_map(one => [-1s, 0s, 1ms, 30h].map(shift => plus(one, shift)))
  nearby.filter(cut => model.moment(cut) <= model.moment(@horizon))
}

// Draws an UNTIL in UTC and a zone, so that the end and a clock change are both near an occurrence.
fn draw_end_in_utc(edit rng: Rng, near: LocalTime) -> (LocalTime, Zone) {
  before = Offset { seconds: 900 * (rng.below(105) - 48), name: "OLD" }
  after = Offset {
    seconds: before.seconds + [-3600, -3600, 0, 1800, 3600][rng.below(5)],
    name: "NEW",
  }

  shift = [-1h, -1s, 0s, 1s, 20m, 1h - 1s, 1h][rng.below(7)]
  last = plus(near, shift - 1s * before.seconds)
  change = model.moment(last) - [-1s, 0s, 1s, 10m, 1h, 2h][rng.below(6)]
  (last, Zone.from_changes(before, [(change, after)]))
}

fn draw_rule(edit rng: Rng) -> Rule {
  var rule = Rule {
    frequency: Frequency.all[rng.below(7)],
    interval: [1, 1, 1, 2, 2, 3, 7, 25, 61, 400][rng.below(10)],
    week_start: Weekday.all[rng.below(7)],
  }

  for _ in 0..few(edit rng, 4) { rule.by_month.push(1 + rng.below(12)) }
  for _ in 0..few(edit rng, 3) { rule.by_week_number.push(place(edit rng, 53)) }
  for _ in 0..few(edit rng, 8) { rule.by_year_day.push(place(edit rng, 366)) }
  for _ in 0..few(edit rng, 5) { rule.by_month_day.push(place(edit rng, 31)) }
  for _ in 0..few(edit rng, 2) { rule.by_day.push(draw_day(edit rng)) }
  for _ in 0..few(edit rng, 4) { rule.by_hour.push(rng.below(24)) }
  for _ in 0..few(edit rng, 4) { rule.by_minute.push(rng.below(60)) }
  for _ in 0..few(edit rng, 4) { rule.by_second.push(rng.below(13) * 5) }
  for _ in 0..few(edit rng, 3) { rule.by_position.push(place(edit rng, 6)) }
  rule
}

fn draw_day(edit rng: Rng) -> Day {
  weekday = Weekday.all[rng.below(7)]
  match rng.below(8) {
    0 | 1 => Day { weekday, nth: place(edit rng, 5) }
    2 => Day { weekday, nth: place(edit rng, 53) }
    else => Day { weekday }
  }
}

// Returns how many values a part has, which is 0 except for one time in `rarity`.
fn few(edit rng: Rng, rarity: Int) -> Int {
  if rng.below(rarity) == 0 { 1 + rng.below(4) } else { 0 }
}

// Draws a place from either end, leaning to the nearest and the farthest.
fn place(edit rng: Rng, size: Int) -> Int {
  distance = [1, size, 1 + rng.below(size), 1 + rng.below(size)][rng.below(4)]
  if rng.below(2) == 0 { distance } else { -distance }
}

fn within(edit rng: Rng, from: LocalTime, length: Duration) -> LocalTime {
  plus(from, 1s * rng.below(length.seconds()))
}

pub fn plus(from: LocalTime, shift: Duration) -> LocalTime {
  from.plus(shift) else panic("samples keep off the calendar's ends")
}
