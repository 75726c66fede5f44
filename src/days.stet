// Decides which days a rule allows.
//
// A part that adds days gives the same ones as taking all of a period's days and keeping those that
// it names. So each part is a test here, and the roles matter only for the parts that a rule leaves
// out: where nothing adds days, a period has just the one that's like the start.

import time { Date, DayNumber }
import ./meaning { Schedule, is_listed_day, is_weekday }
import ./ordinals { Ordinals }
import ./periods { Unit }
import ./rules { Day, Part, Rule, Weekday }
import ./wall_clock { Second, day_of }

// An empty field allows every day.
pub type DayFilter {
  months: Set<Int>,
  month_days: Ordinals,
  year_days: Ordinals,
  weeks: Ordinals,
  week_start: Weekday,
  weekdays: Set<Day>,
  // What a numbered weekday, such as 2MO, is counted within.
  numbered_within: Unit,
}

pub fn DayFilter.new(rule: Rule, start: Second) -> DayFilter {
  claim result.is_for(Schedule { rule, start })

  prove every day: DayNumber {
    is_listed_day(completed(rule, day_of(start)), day) == Schedule { rule, start }.has_day(day)
  } by {
    completing_keeps_days(rule, start, day)
  }

  filter_of(completed(rule, day_of(start)))
}

fn filter_of(rule: Rule) -> DayFilter {
  claim every day: DayNumber { result.allows(day) == is_listed_day(rule, day) } by {
    unfold is_listed_day(rule, day)
    prove result.names_weekday(day) == any listed in rule.by_day { is_weekday(rule, listed, day) }
    prove result.month_days.is_empty() == (rule.by_month_day.size == 0)
    prove result.year_days.is_empty() == (rule.by_year_day.size == 0)
    prove result.weeks.is_empty() == (rule.by_week_number.size == 0)
  }

  DayFilter {
    months: Set.of(rule.by_month),
    month_days: Ordinals(rule.by_month_day),
    year_days: Ordinals(rule.by_year_day),
    weeks: Ordinals(rule.by_week_number),
    week_start: rule.week_start,
    weekdays: Set.of(rule.by_day),
    numbered_within: if rule.frequency == :monthly or rule.has(:by_month) { :month } else { :year },
  }
}

// Whether a filter allows exactly the days that a schedule has.
pub spec fn DayFilter.is_for(self, schedule: Schedule) -> Bool {
  opaque

  every day: DayNumber { @allows(day) == schedule.has_day(day) }
}

const parts_that_name_days: [Part; 3] = [:by_year_day, :by_month_day, :by_day]

// Takes from the start what the rule doesn't say about which day of a period it means.
fn completed(take rule: Rule, start_day: DayNumber) -> Rule {
  if parts_that_name_days.any(part => rule.has(part)) { return rule }
  if rule.frequency == :weekly or rule.has(:by_week_number) {
    rule.by_day = [Day { weekday: periods.weekday_of(start_day) }]
    return rule
  }

  start = Date.from_day_number(start_day)
  if rule.role(:by_month_day) == :adds { rule.by_month_day = [start.day] }
  if rule.role(:by_month) == :adds and not rule.has(:by_month) { rule.by_month = [start.month] }
  rule
}

pub fn DayFilter.allows(self, day: DayNumber) -> Bool {
  claim never panics

  (@months.is_empty() or @months.has(Date.from_day_number(day).month))
    and (@month_days.is_empty() or is_named(@month_days, day, :month))
    and (@year_days.is_empty() or is_named(@year_days, day, :year))
    and (@weekdays.is_empty() or @names_weekday(day))
    and (@weeks.is_empty() or @names_week(day))
}

fn is_named(days: Ordinals, day: DayNumber, unit: Unit) -> Bool {
  span = unit.span_around(day)
  days.names(day - span.first, span.last - day)
}

fn DayFilter.names_weekday(self, day: DayNumber) -> Bool {
  weekday = periods.weekday_of(day)
  if @weekdays.has(Day { weekday }) { return true }
  (before, after) = whole_weeks_around(day, @numbered_within)
  @weekdays.has(Day { weekday, nth: before + 1 }) or @weekdays.has(Day { weekday, nth: -after - 1 })
}

fn DayFilter.names_week(self, day: DayNumber) -> Bool {
  (before, after) = whole_weeks_around(day, :year_of_weeks(@week_start))
  @weeks.names(before, after)
}

// Counts the whole weeks that fit in a day's period before that day, and after it.
fn whole_weeks_around(day: DayNumber, unit: Unit) -> (Int, Int) {
  span = unit.span_around(day)
  ((day - span.first) / 7, (span.last - day) / 7)
}

proof fn completing_keeps_days(rule: Rule, start: Second, day: DayNumber) {
  claim is_listed_day(completed(rule, day_of(start)), day) == Schedule { rule, start }.has_day(day)

  prove day - Unit.month.span_around(day).first + 1 == Date.from_day_number(day).day
}
