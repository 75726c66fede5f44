// What a rule means, as a test of each second of the calendar. The search, its instants, the split,
// the move, rescheduling and writing are all proved against this, so it's written to be read, and
// is never run. It shares only the calendar with the code: its periods and its count of seconds.

import time { Date, DayNumber }
import zone { Zone }
import ./counting { is_multiple, tally }
import ./periods { Unit }
import ./rules { Day, Rule, Until }
import ./wall_clock { Second, day_of, first_second, last_second, second_of, seconds_per_day }

// A rule and its start, which together say when it occurs. The rule's end plays no part here.
pub data Schedule { rule: Rule, start: Second }

// Whether a rule describes a second, whatever its start, its end and its exclusions leave out.
// That's a candidate, in a period that the interval visits, at a position that BYSETPOS allows.
pub spec fn Schedule.describes(self, second: Int) -> Bool {
  opaque

  if not (first_second <= second <= last_second) { return false }
  period = period_around(@rule, second)
  before = tally(period.from, second, other => @is_candidate(other))
  after = tally(second + 1, period.to, other => @is_candidate(other))

  @is_candidate(second)
    and is_multiple(period.number - period_around(@rule, @start).number, @rule.interval)
    and allows(@rule.by_position, before, after)
}

// Counts the seconds that a rule describes from `from` up to `to`, which isn't included.
pub spec fn Schedule.count_in(self, from: Int, to: Int) -> Int {
  tally(from, to, second => @describes(second))
}

pub proof fn Schedule.counts_add(self, from: Int, middle: Int, to: Int) {
  require from <= middle <= to

  claim @count_in(from, to) == @count_in(from, middle) + @count_in(middle, to)
}

pub proof fn Schedule.counts_none(self, from: Int, middle: Int, to: Int) {
  require from <= middle <= to, every second in middle..to { not @describes(second) }

  claim @count_in(from, to) == @count_in(from, middle)
}

// One of the numbered periods of a rule's frequency. It doesn't include `to`.
pub spec data Stretch { number: Int, from: Int, to: Int }

pub spec fn period_around(rule: Rule, second: Second) -> Stretch {
  match rule.frequency {
    :secondly => fixed_period(1, second)
    :minutely => fixed_period(60, second)
    :hourly => fixed_period(3600, second)
    :daily => fixed_period(seconds_per_day, second)
    :weekly => calendar_period(:week(rule.week_start), second)
    :monthly => calendar_period(:month, second)
    :yearly if rule.by_week_number.size > 0 =>
      calendar_period(:year_of_weeks(rule.week_start), second)
    :yearly => calendar_period(:year, second)
  }
}

spec fn fixed_period(length: Int, second: Second) -> Stretch {
  require length > 0

  number = second.floor_div(length)
  Stretch { number, from: number * length, to: (number + 1) * length }
}

pub spec fn calendar_period(unit: Unit, second: Second) -> Stretch {
  opaque

  number = unit.number_of(day_of(second))
  span = unit.span(number)
  Stretch { number, from: span.first * seconds_per_day, to: (span.last + 1) * seconds_per_day }
}

// Only a second of the calendar can be a candidate, so February 30 takes no position and no count.
pub spec fn Schedule.is_candidate(self, second: Int) -> Bool {
  opaque

  first_second <= second <= last_second
    and @has_day(day_of(second))
    and @has_time(second.floor_mod(seconds_per_day))
}

// Whether a part such as BYMONTHDAY allows an item, given how many come before it and after it.
pub spec fn allows(places: [Int], before: Int, after: Int) -> Bool {
  places.size == 0 or places.has(before + 1) or places.has(-after - 1)
}

pub spec fn Schedule.has_day(self, day: DayNumber) -> Bool {
  opaque

  is_listed_day(@rule, day) and is_like(@rule, day_of(@start), day)
}

pub spec fn is_listed_day(rule: Rule, day: DayNumber) -> Bool {
  opaque

  month = Unit.month.span_around(day)
  year = Unit.year.span_around(day)
  weeks = Unit.year_of_weeks(rule.week_start).span_around(day)

  (rule.by_month.size == 0 or rule.by_month.has(Date.from_day_number(day).month))
    and allows(rule.by_month_day, day - month.first, month.last - day)
    and allows(rule.by_year_day, day - year.first, year.last - day)
    and allows(rule.by_week_number, (day - weeks.first) / 7, (weeks.last - day) / 7)
    and (rule.by_day.size == 0 or any listed in rule.by_day { is_weekday(rule, listed, day) })
}

pub spec fn is_weekday(rule: Rule, listed: Day, day: DayNumber) -> Bool {
  if listed.weekday != periods.weekday_of(day) { return false }
  nth = listed.nth else return true
  unit: Unit = if rule.frequency == :monthly or rule.by_month.size > 0 { :month } else { :year }
  span = unit.span_around(day)
  nth == (day - span.first) / 7 + 1 or nth == -((span.last - day) / 7) - 1
}

// If no part names days, a period has the one that's like the start.
spec fn is_like(rule: Rule, start: DayNumber, day: DayNumber) -> Bool {
  if rule.by_day.size + rule.by_month_day.size + rule.by_year_day.size > 0 { return true }
  if rule.frequency == :weekly or rule.by_week_number.size > 0 {
    return periods.weekday_of(day) == periods.weekday_of(start)
  }

  (date, start_date) = (Date.from_day_number(day), Date.from_day_number(start))
  match rule.frequency {
    :secondly | :minutely | :hourly | :daily | :weekly => true
    :monthly => date.day == start_date.day
    :yearly =>
      date.day == start_date.day and (rule.by_month.size > 0 or date.month == start_date.month)
  }
}

pub spec fn Schedule.has_time(self, time: Int) -> Bool {
  @has_hour(time / 3600) and @has_minute(time / 60 % 60) and @has_second(time % 60)
}

// Whether a rule has just this time of day.
pub spec fn Schedule.is_only_at(self, only: Int) -> Bool {
  @rule.frequency is :daily | :weekly | :monthly | :yearly
    and every time in 0..seconds_per_day { @has_time(time) == (time == only) }
}

// Where a part is left out, a period that's short enough has its own value, and any other has the
// start's.
pub spec fn Schedule.has_hour(self, hour: Int) -> Bool {
  opaque

  if @rule.by_hour.size > 0 {
    return any listed in @rule.by_hour { listed == hour }
  }

  @rule.frequency is :secondly | :minutely | :hourly or hour == @start.floor_div(3600).floor_mod(24)
}

pub spec fn Schedule.has_minute(self, minute: Int) -> Bool {
  opaque

  if @rule.by_minute.size > 0 {
    return any listed in @rule.by_minute { listed == minute }
  }

  @rule.frequency is :secondly | :minutely or minute == @start.floor_div(60).floor_mod(60)
}

pub spec fn Schedule.has_second(self, second: Int) -> Bool {
  opaque

  if @rule.by_second.size > 0 {
    return any listed in @rule.by_second { listed == second }
  }

  @rule.frequency == :secondly or second == @start.floor_mod(60)
}

// Whether a local second's instant is after an end in UTC. A time that the clocks show twice means
// the first, and one that they skip is read with the offset from before the jump.
pub spec fn is_after_end(second: Second, end: Second, time_zone: Zone) -> Bool {
  opaque

  (local, until) = (Moment.from_seconds(second), Moment.from_seconds(end))
  if any moment: Moment { clock_at(moment, time_zone) == local } {
    return every moment: Moment { moment > until or clock_at(moment, time_zone) != local }
  }

  any jump: Moment {
    first_passes(jump, local, time_zone) and local > until + offset_at(jump - 1us, time_zone)
  }
}

// Whether this is the moment at which a zone's clocks first get past a time.
pub spec fn first_passes(jump: Moment, local: Moment, time_zone: Zone) -> Bool {
  clock_at(jump, time_zone) > local
    and every moment: Moment { moment >= jump or clock_at(moment, time_zone) < local }
}

// What a zone's clocks show, as the moment at which UTC shows the same.
pub spec fn clock_at(moment: Moment, time_zone: Zone) -> Moment {
  moment + offset_at(moment, time_zone)
}

spec fn offset_at(moment: Moment, time_zone: Zone) -> Duration {
  1s * time_zone.offset_at(moment).seconds
}

// Whether a series gets as far as a second, since it stops at the first one that its rule
// describes, from its start on, that's after its end in UTC.
pub spec fn Schedule.gets_to(self, second: Second, end: Second, time_zone: Zone) -> Bool {
  every earlier in @start..second + 1 {
    not @describes(earlier) or not is_after_end(earlier, end, time_zone)
  }
}

// Whether a second is within an end of any form. Only an end in UTC needs the zone.
pub spec fn Schedule.is_within(self, second: Second, until: Until, time_zone: Zone?) -> Bool {
  match until {
    :date(date) => day_of(second) <= date.day_number()
    :local(last) => second <= second_of(last)
    :utc(last) => time_zone is some(known) and @gets_to(second, second_of(last), known)
  }
}

// Whether a boundary is where an end in UTC stops a series.
pub spec fn Schedule.stops_at(self, stop: Int, end: Second, time_zone: Zone) -> Bool {
  every second: Second {
    if second >= @start and @describes(second) {
      (second < stop) == @gets_to(second, end, time_zone)
    }
  }
}
