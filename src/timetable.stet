// Works out a rule's times of day once, so that a search costs the same for each day whatever the
// frequency. Stepping through FREQ=SECONDLY;INTERVAL=2;BYSECOND=1 from an even second would try
// 43,200 periods a day, and find nothing in any of them.
//
// A day is cut into slots: its hours, minutes or seconds if those are the rule's periods, and
// otherwise one slot for the whole day. An interval visits every nth slot, so a day's times depend
// only on the first slot that's visited in it. That's the day's phase.

part proofs/timetable

import time { DayNumber }
import ./counting { is_multiple, lists, tally }
import ./meaning { Schedule, allows }
import ./ordinals { Ordinals }
import ./rules { Frequency, Part, Positive, Rule }
import ./wall_clock { Second, SecondOfDay, seconds_per_day }

// A number of slots in a day, or of seconds in a slot.
type DayDivisor = Int where 1 <= it <= seconds_per_day

pub type Timetable {
  slots_per_day: DayDivisor,
  start_slot: Second,
  interval: Positive,
  // The times for phase p are times[bounds[p]..bounds[p + 1]]. Each slot is in just one phase, so
  // there are at most 86,400 times in all.
  times: List<SecondOfDay>,
  bounds: List<Size>,
}
  claim @bounds.size == min(@interval, @slots_per_day) + 1
  claim every phase in 0..@bounds.size - 1 { @bounds[phase] <= @bounds[phase + 1] <= @times.size }

pub table slot_seconds(frequency: Frequency) -> DayDivisor {
  :secondly                                => 1
  :minutely                                => 60
  :hourly                                  => 3600
  :daily or :weekly or :monthly or :yearly => seconds_per_day
}

table Field | part: Part | seconds: Int | limit: Int {
  hour      | :by_hour   | 3600         | 24
  minute    | :by_minute | 60           | 60
  second    | :by_second | 1            | 60
}

fn Field.value_at(self, second: Int) -> Int { second.floor_div(@seconds).floor_mod(@limit) }

fn Field.is_listed(self, value: Int, rule: Rule) -> Bool {
  match self {
    :hour => rule.by_hour.any(hour => hour == value)
    :minute => rule.by_minute.any(minute => minute == value)
    :second => rule.by_second.any(second => second == value)
  }
}

// Whether the timetable applies a rule's INTERVAL and BYSETPOS. It does if a period fits in a day.
pub fn holds_periods(frequency: Frequency) -> Bool {
  frequency is :secondly | :minutely | :hourly | :daily
}

pub fn Timetable.new(rule: Rule, start: Second) -> Timetable {
  spec schedule = Schedule { rule, start }

  claim result.is_for(schedule)

  slot_size = slot_seconds(rule.frequency)
  slots_per_day = seconds_per_day / slot_size
  interval = slot_interval(rule)
  offsets = offsets_in_slot(rule, start)
  filters = slot_filters(rule)

  var times = List<SecondOfDay>(), bounds: List<Size> = [0]
  for phase in 0..min(interval, slots_per_day) {
    invariant bounds.size == phase + 1 and bounds[phase] == times.size
    invariant every done in 0..phase { bounds[done] <= bounds[done + 1] <= times.size }

    add_phase(edit times, phase, rule, offsets, filters, proof_only(schedule))
    bounds.push(times.size)
  }

  timetable = Timetable {
    slots_per_day,
    start_slot: start.floor_div(slot_size),
    interval,
    times,
    bounds,
  }

  prove every day: DayNumber {
    lists(timetable.times_on(day), 0, seconds_per_day, time => is_time_on(schedule, day, time))
  } by {
    phase_gives_times(timetable, schedule, day)
  }

  timetable
}

fn slot_interval(rule: Rule) -> Positive {
  if holds_periods(rule.frequency) { rule.interval } else { 1 }
}

// Adds the times of the slots that the interval visits in a day, if it visits this one first.
fn add_phase(
  edit times: List<SecondOfDay>,
  phase: SecondOfDay,
  rule: Rule,
  offsets: [SecondOfDay],
  filters: [SlotFilter],
  schedule: ProofOnly<Schedule>,
) {
  proved require identical(schedule.rule, rule)
    and phase < slot_interval(rule)
    and phase < seconds_per_day / slot_seconds(rule.frequency)
  proved require are_offsets(offsets, schedule), are_filters(filters, schedule)
  claim (old times).is_prefix_of(times) and is_phase(times[old times.size..], schedule, phase)

  slot_size = slot_seconds(rule.frequency)
  slots_per_day = seconds_per_day / slot_size
  interval = slot_interval(rule)
  spec var added = List<SecondOfDay>()
  for slot in phase..slots_per_day by interval {
    invariant times == old times + added
    invariant is_multiple(slot - phase, interval) and is_phase_before(added, schedule, phase, slot)

    begins = slot * slot_size
    spec before = times
    spec in_slot = if is_slot(schedule, begins) {
      offsets.map(offset => begins + offset)
    } else {
      []
    }

    if filters.all(filter => filter.allowed[filter.field.value_at(begins)]) {
      for at, offset in offsets {
        invariant times == before + in_slot[..at]

        times.push(begins + offset)
      }
    }

    proof phase_goes_on(added, in_slot, offsets, schedule, phase, slot)
    spec added = added + in_slot
  }
}

// Lists a slot's times in order, as seconds from its beginning.
fn offsets_in_slot(rule: Rule, start: Second) -> List<SecondOfDay> {
  spec schedule = Schedule { rule, start }

  claim are_offsets(result, schedule)

  offsets = candidates_in_slot(rule, start)
  if not holds_periods(rule.frequency) or not rule.has(:by_position) { return offsets }
  indexes = Ordinals(rule.by_position).indexes(offsets.size)
  picked = indexes.map(index => offsets[index])
  proof ordinals.picks_by_place(
    offsets,
    0,
    slot_seconds(rule.frequency),
    offset => is_added(schedule, offset),
    rule.by_position,
    indexes,
    picked,
  )
  picked
}

// A slot's candidates come from the parts that add times.
pub fn candidates_in_slot(rule: Rule, start: Second) -> List<SecondOfDay> {
  spec schedule = Schedule { rule, start }

  claim lists(result, 0, slot_seconds(rule.frequency), offset => is_added(schedule, offset))
  claim if rule.frequency is :daily | :weekly | :monthly | :yearly {
    lists(result, 0, seconds_per_day, time => schedule.has_time(time))
  }

  hours = Field.hour.added_values(rule, start)
  minutes = Field.minute.added_values(rule, start)
  seconds = Field.second.added_values(rule, start)
  prove every offset in 0..seconds_per_day {
    is_added(schedule, offset)
      == (hours[offset / 3600] and minutes[offset / 60 % 60] and seconds[offset % 60])
  }

  var offsets = List<SecondOfDay>()
  for hour in 0..24 {
    if not hours[hour] { continue }
    for minute in 0..60 {
      invariant lists(offsets, 0, hour * 3600 + minute * 60, offset => is_added(schedule, offset))

      if not minutes[minute] { continue }
      for second in 0..60 {
        invariant lists(
          offsets,
          0,
          hour * 3600 + minute * 60 + second,
          offset => is_added(schedule, offset),
        )

        if seconds[second] { offsets.push(hour * 3600 + minute * 60 + second) }
      }
    }
  }

  offsets
}

// Says for each value of a field whether a slot's candidates have it. Where the rule leaves out a
// part that would add times, the value comes from the start.
fn Field.added_values(self, rule: Rule, start: Second) -> List<Bool> {
  claim result.size == @limit
  claim every value, is_had in result { is_had == @is_added(value, Schedule { rule, start }) }

  if rule.role(@part) != :adds { return List.filled_by(@limit, value => value == 0) }
  if rule.has(@part) {
    return List.filled_by(@limit, value => @is_listed(value, rule))
  }

  of_start = @value_at(start)
  List.filled_by(@limit, value => value == of_start)
}

// Says for each value of a field whether a slot may have it.
data SlotFilter { field: Field, allowed: List<Bool> } where allowed.size == field.limit

fn slot_filters(rule: Rule) -> List<SlotFilter> {
  claim every start: Second { are_filters(result, Schedule { rule, start }) }

  fields = Field.all.filter(field => rule.has(field.part) and rule.role(field.part) == :filters)
  fields.map(field => SlotFilter {
    field,
    allowed: List.filled_by(field.limit, value => field.is_listed(value, rule)),
  })
}

// Returns a day's times, in increasing order.
pub fn Timetable.times_on(self, day: DayNumber) -> [SecondOfDay] {
  claim never panics

  phase = (@start_slot - day * @slots_per_day).floor_mod(@interval)
  if phase >= @slots_per_day { return [] }
  @times[@bounds[phase]..@bounds[phase + 1]]
}
