// Decides which days a rule allows.
//
// A part that adds days gives the same ones as taking all of a period's days and keeping those that
// it names. So each part is a test here, and the roles matter only for the parts that a rule leaves
// out: where nothing adds days, a period has just the one that's like the start.

import time { Date, DayNumber }
import ./ordinals { Ordinals }
import ./periods { Span, Unit }
import ./rules { Day, Part, Rule, Weekday }

// An empty field allows every day.
pub type DayFilter {
  months: Set<Int>,
  month_days: Ordinals,
  year_days: Ordinals,
  weeks: Ordinals,
  week_start: Weekday,
  weekdays: Set<Day>,
  // What a numbered weekday, such as 2MO, is counted within.
  numbered_within: Unit,
}

pub fn DayFilter.new(given: Rule, start: Date) -> DayFilter {
  rule = completed(given, start)
  DayFilter {
    months: Set.of(rule.by_month),
    month_days: Ordinals(rule.by_month_day),
    year_days: Ordinals(rule.by_year_day),
    weeks: Ordinals(rule.by_week_number),
    week_start: rule.week_start,
    weekdays: Set.of(rule.by_day),
    numbered_within: if rule.frequency == :monthly or rule.has(:by_month) { :month } else { :year },
  }
}

const parts_that_name_days: [Part; 3] = [:by_year_day, :by_month_day, :by_day]

// Takes from the start what the rule doesn't say about which day of a period it means.
fn completed(take rule: Rule, start: Date) -> Rule {
  if parts_that_name_days.any(part => rule.has(part)) { return rule }
  if rule.frequency == :weekly or rule.has(:by_week_number) {
    rule.by_day = [Day { weekday: periods.weekday_of(start.day_number()) }]
    return rule
  }

  if rule.role(:by_month_day) == :adds { rule.by_month_day = [start.day] }
  if rule.role(:by_month) == :adds and not rule.has(:by_month) { rule.by_month = [start.month] }
  rule
}

pub fn DayFilter.allows(self, day: DayNumber) -> Bool {
  (@months.is_empty() or @months.has(Date.from_day_number(day).month))
    and (@month_days.is_empty() or is_named(@month_days, day, :month))
    and (@year_days.is_empty() or is_named(@year_days, day, :year))
    and (@weekdays.is_empty() or @names_weekday(day))
    and (@weeks.is_empty() or @names_week(day))
}

fn is_named(days: Ordinals, day: DayNumber, unit: Unit) -> Bool {
  span = unit.span_around(day)
  days.names(day - span.first, span.last - day)
}

fn DayFilter.names_weekday(self, day: DayNumber) -> Bool {
  weekday = periods.weekday_of(day)
  if @weekdays.has(Day { weekday }) { return true }
  (before, after) = whole_weeks_around(day, @numbered_within)
  @weekdays.has(Day { weekday, nth: before + 1 }) or @weekdays.has(Day { weekday, nth: -after - 1 })
}

fn DayFilter.names_week(self, day: DayNumber) -> Bool {
  (before, after) = whole_weeks_around(day, :year_of_weeks(@week_start))
  @weeks.names(before, after)
}

// Counts the whole weeks that fit in a day's period before that day, and after it.
fn whole_weeks_around(day: DayNumber, unit: Unit) -> (Int, Int) {
  span = unit.span_around(day)
  ((day - span.first) / 7, (span.last - day) / 7)
}
