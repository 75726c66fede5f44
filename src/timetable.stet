// Works out a rule's times of day once, so that a search costs the same for each day whatever the
// frequency. Stepping through FREQ=SECONDLY;INTERVAL=2;BYSECOND=1 from an even second would try
// 43,200 periods a day, and find nothing in any of them.
//
// A day is cut into slots: its hours, minutes or seconds if those are the rule's periods, and
// otherwise one slot for the whole day. An interval visits every nth slot, so a day's times depend
// only on the first slot that's visited in it. That's the day's phase.

import time { DayNumber }
import ./ordinals { Ordinals }
import ./rules { Frequency, Part, Positive, Rule }
import ./wall_clock { Second, SecondOfDay, seconds_per_day }

pub type Timetable {
  slots_per_day: Int,
  start_slot: Int,
  interval: Positive,
  // The times for phase p are times[bounds[p]..bounds[p + 1]]. Each slot is in just one phase, so
  // there are at most 86,400 times in all.
  times: List<SecondOfDay>,
  bounds: List<Size>,
}

table slot_seconds(frequency: Frequency) -> Int {
  :secondly                                => 1
  :minutely                                => 60
  :hourly                                  => 3600
  :daily or :weekly or :monthly or :yearly => seconds_per_day
}

table Field | part: Part | seconds: Int | limit: Int {
  hour      | :by_hour   | 3600         | 24
  minute    | :by_minute | 60           | 60
  second    | :by_second | 1            | 60
}

fn Field.value_at(self, second: Int) -> Int { second.floor_div(@seconds).floor_mod(@limit) }

fn Field.is_listed(self, value: Int, rule: Rule) -> Bool {
  match self {
    :hour => rule.by_hour.any(hour => hour == value)
    :minute => rule.by_minute.any(minute => minute == value)
    :second => rule.by_second.any(second => second == value)
  }
}

// Whether the timetable applies a rule's INTERVAL and BYSETPOS. It does if a period fits in a day.
pub fn holds_periods(frequency: Frequency) -> Bool {
  frequency is :secondly | :minutely | :hourly | :daily
}

pub fn Timetable.new(rule: Rule, start: Second) -> Timetable {
  slot_size = slot_seconds(rule.frequency)
  slots_per_day = seconds_per_day / slot_size
  interval = if holds_periods(rule.frequency) { rule.interval } else { 1 }
  offsets = offsets_in_slot(rule, start)
  filters = slot_filters(rule)

  var times = List<SecondOfDay>(), bounds: List<Size> = [0]
  for phase in 0..min(interval, slots_per_day) {
    for slot in phase..slots_per_day by interval {
      begins = slot * slot_size
      if filters.all(filter => filter.allowed[filter.field.value_at(begins)]) {
        for offset in offsets { times.push(begins + offset) }
      }
    }

    bounds.push(times.size)
  }

  Timetable { slots_per_day, start_slot: start.floor_div(slot_size), interval, times, bounds }
}

// Lists a slot's candidates in order, as seconds from its beginning. They come from the parts that
// add times, and from the start where the rule leaves such a part out.
fn offsets_in_slot(rule: Rule, start: Second) -> List<Int> {
  var offsets: List<Int> = [0]
  for field in Field.all {
    if rule.role(field.part) != :adds { continue }
    values: List<Int> = if rule.has(field.part) {
      List.filled_by(field.limit, value => Int(value)).filter(value => field.is_listed(value, rule))
    } else {
      [field.value_at(start)]
    }

    offsets = offsets.flat_map(offset => values.map(value => offset + value * field.seconds))
  }

  if not holds_periods(rule.frequency) or not rule.has(:by_position) { return offsets }
  Ordinals(rule.by_position).indexes(offsets.size).map(index => offsets[index])
}

// Says for each value of a field whether a slot may have it.
data SlotFilter { field: Field, allowed: List<Bool> }

fn slot_filters(rule: Rule) -> List<SlotFilter> {
  fields = Field.all.filter(field => rule.has(field.part) and rule.role(field.part) == :filters)
  fields.map(field => SlotFilter {
    field,
    allowed: List.filled_by(field.limit, value => field.is_listed(value, rule)),
  })
}

// Returns a day's times, in increasing order.
pub fn Timetable.times_on(self, day: DayNumber) -> [SecondOfDay] {
  phase = (@start_slot - day * @slots_per_day).floor_mod(@interval)
  if phase >= @slots_per_day { return [] }
  @times[@bounds[phase]..@bounds[phase + 1]]
}
