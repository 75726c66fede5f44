// Says which times a timetable holds, and proves that a day's phase finds them.

part of timetable

// Whether a timetable gives each day exactly the times that a schedule has on it.
pub spec fn Timetable.is_for(self, schedule: Schedule) -> Bool {
  opaque

  every day: DayNumber {
    lists(@times_on(day), 0, seconds_per_day, time => is_time_on(schedule, day, time))
  }
}

pub spec fn is_time_on(schedule: Schedule, day: DayNumber, time: Int) -> Bool {
  opaque

  size = slot_seconds(schedule.rule.frequency)
  slot = day * (seconds_per_day / size) + time / size
  is_time(schedule, time)
    and is_multiple(slot - schedule.start.floor_div(size), slot_interval(schedule.rule))
}

// Whether a day has a time, if the interval visits its slot.
spec fn is_time(schedule: Schedule, time: Int) -> Bool {
  opaque

  size = slot_seconds(schedule.rule.frequency)
  is_slot(schedule, time / size * size) and is_offset(schedule, time % size)
}

spec fn is_slot(schedule: Schedule, begins: Int) -> Bool {
  opaque

  frequency = schedule.rule.frequency
  (frequency is not :secondly | :minutely | :hourly or schedule.has_hour(begins / 3600))
    and (frequency is not :secondly | :minutely or schedule.has_minute(begins / 60 % 60))
    and (frequency != :secondly or schedule.has_second(begins % 60))
}

spec fn is_offset(schedule: Schedule, offset: Int) -> Bool {
  before = tally(0, offset, other => is_added(schedule, other))
  after =
    tally(offset + 1, slot_seconds(schedule.rule.frequency), other => is_added(schedule, other))
  is_added(schedule, offset)
    and (not holds_periods(schedule.rule.frequency)
      or allows(schedule.rule.by_position, before, after))
}

spec fn is_added(schedule: Schedule, offset: Int) -> Bool {
  opaque

  Field.hour.is_added(offset / 3600, schedule)
    and Field.minute.is_added(offset / 60 % 60, schedule)
    and Field.second.is_added(offset % 60, schedule)
}

spec fn Field.is_added(self, value: Int, schedule: Schedule) -> Bool {
  if @seconds >= slot_seconds(schedule.rule.frequency) { return value == 0 }
  match self {
    :hour => schedule.has_hour(value)
    :minute => schedule.has_minute(value)
    :second => schedule.has_second(value)
  }
}

spec fn are_offsets(offsets: [Int], schedule: Schedule) -> Bool {
  lists(offsets, 0, slot_seconds(schedule.rule.frequency), offset => is_offset(schedule, offset))
}

spec fn are_filters(filters: [SlotFilter], schedule: Schedule) -> Bool {
  every begins in 0..seconds_per_day {
    is_slot(schedule, begins)
      == every filter in filters { filter.allowed[filter.field.value_at(begins)] }
  }
}

spec fn is_in_phase(schedule: Schedule, phase: Int, time: Int) -> Bool {
  is_time(schedule, time)
    and is_multiple(
      time / slot_seconds(schedule.rule.frequency) - phase,
      slot_interval(schedule.rule),
    )
}

// Whether a list has a phase's times in the slots before this one.
spec fn is_phase_before(times: [Int], schedule: Schedule, phase: Int, slot: Int) -> Bool {
  opaque

  end = min(slot * slot_seconds(schedule.rule.frequency), seconds_per_day)
  lists(times, 0, end, time => is_in_phase(schedule, phase, time))
}

spec fn is_phase(times: [Int], schedule: Schedule, phase: Int) -> Bool {
  is_phase_before(times, schedule, phase, seconds_per_day / slot_seconds(schedule.rule.frequency))
}

proof fn phase_goes_on(
  earlier: [Int],
  in_slot: [Int],
  offsets: [Int],
  schedule: Schedule,
  phase: Int,
  slot: Int,
) {
  spec size = slot_seconds(schedule.rule.frequency)
  spec interval = slot_interval(schedule.rule)
  spec begins = slot * size
  spec end = min((slot + interval) * size, seconds_per_day)

  require 0 <= slot < seconds_per_day / size, are_offsets(offsets, schedule)
  require is_multiple(slot - phase, interval), is_phase_before(earlier, schedule, phase, slot)
  require in_slot.size == if is_slot(schedule, begins) { offsets.size } else { 0 }
  require every at, time in in_slot { time == begins + offsets[at] }

  claim is_multiple(slot + interval - phase, interval)
  claim is_phase_before(earlier + in_slot, schedule, phase, slot + interval)
  claim if slot + interval >= seconds_per_day / size {
    is_phase(earlier + in_slot, schedule, phase)
  }

  prove every time in begins..end {
    is_in_phase(schedule, phase, time)
      == (time < begins + size and is_slot(schedule, begins) and is_offset(schedule, time - begins))
  }

  prove every time in begins..end {
    if is_in_phase(schedule, phase, time) { in_slot.has(time) }
  }
}

proof fn phase_gives_times(timetable: Timetable, schedule: Schedule, day: DayNumber) {
  spec size = slot_seconds(schedule.rule.frequency)
  spec interval = slot_interval(schedule.rule)
  spec lag = timetable.start_slot - day * timetable.slots_per_day
  spec phase = lag.floor_mod(interval)

  require timetable.slots_per_day == seconds_per_day / size, timetable.interval == interval
  require timetable.start_slot == schedule.start.floor_div(size)
  require every each in 0..timetable.bounds.size - 1 {
    is_phase(timetable.times[timetable.bounds[each]..timetable.bounds[each + 1]], schedule, each)
  }

  claim lists(timetable.times_on(day), 0, seconds_per_day, time => is_time_on(schedule, day, time))

  prove every time in 0..seconds_per_day {
    is_time_on(schedule, day, time) == is_in_phase(schedule, phase, time)
  } by {
    counting.multiples_add(phase - lag, time / size - phase, interval)
  }
}

// A long period has the same times on each of its days, and picks among them later.
pub proof fn times_of_long_period(schedule: Schedule, day: DayNumber, time: SecondOfDay) {
  require not holds_periods(schedule.rule.frequency)

  claim is_time_on(schedule, day, time) == schedule.has_time(time)
}

// For a short period, the timetable has applied all but the parts that choose days.
pub proof fn times_of_short_period(schedule: Schedule, day: DayNumber, time: SecondOfDay) {
  spec second = day * seconds_per_day + time

  require holds_periods(schedule.rule.frequency)

  claim schedule.describes(second) == (schedule.has_day(day) and is_time_on(schedule, day, time))

  size = slot_seconds(schedule.rule.frequency)
  (slot, offset) = (time / size, time % size)
  from = second - offset
  period = meaning.period_around(schedule.rule, second)
  prove period.from == from
    and period.to == from + size
    and period.number == day * (seconds_per_day / size) + slot

  prove every other in 0..size {
    schedule.is_candidate(other + from)
      == (schedule.has_day(day) and is_slot(schedule, slot * size) and is_added(schedule, other))
  }

  if schedule.is_candidate(second) {
    counting.tallies_agree(
      0,
      offset,
      other => is_added(schedule, other),
      from,
      other => schedule.is_candidate(other),
    )
    counting.tallies_agree(
      offset + 1,
      size,
      other => is_added(schedule, other),
      from,
      other => schedule.is_candidate(other),
    )
  }
}
