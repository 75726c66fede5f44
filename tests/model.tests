// A slow, plain reading of RFC 5545. It steps from period to period, has each part expand or limit
// a list of candidates, and counts them one by one. It uses the package's data types, but none of
// its code. A local time is kept as the Moment at which UTC shows it.

import recurrence { Day, Exclusion, Rule }
import time { Date, TimeOfDay }
import zone { LocalTime, Zone }

pub fn occurrences(
  rule: Rule,
  start: LocalTime,
  exclusions: [Exclusion],
  time_zone: Zone,
  horizon: LocalTime,
  extra_times: [LocalTime] = [],
) -> List<LocalTime> {
  var found = List<LocalTime>(), number = 0
  loop {
    (begins, days) = period(rule, start, number)
    if begins > moment(horizon) { break }
    chosen = with_positions(rule, candidates(rule, start, begins, days))
    found.extend(chosen.filter(one => moment(start) <= moment(one) <= moment(horizon)))
    number += rule.interval
  }

  match rule.end {
    :endless => {}
    :count(count) => found.truncate(min(count, found.size))
    :until(:date(last)) => found.retain(one => one.date <= last)
    :until(:local(last)) => found.retain(one => moment(one) <= moment(last))
    :until(:utc(last)) => found.truncate(
      found.find_where(one => instant_of(one, time_zone) > moment(last)) else found.size
    )
  }

  found.extend(extra_times.filter(one => moment(one) <= moment(horizon)))
  found.sort_by(moment)
  found.dedup()
  found.filter(one => not exclusions.has(:at(one)) and not exclusions.has(:on(one.date)))
}

pub fn moment(local: LocalTime) -> Moment { local.date.at(local.time) }

// A time that's shown twice means the first, and one that's skipped has the offset from before the
// jump.
pub fn instant_of(local: LocalTime, time_zone: Zone) -> Moment {
  match time_zone.to_moment(local) {
    :unique(instant) | :ambiguous(instant, _) | :skipped(_, instant) => instant
  }
}

// Returns the instants in a range that some of these times have, in order and once each.
pub fn instants(times: [LocalTime], time_zone: Zone, first: Moment, last: Moment) -> List<Moment> {
  var found = times.map(one => instant_of(one, time_zone)).filter(one => first <= one <= last)
  found.sort()
  found.dedup()
  found
}

// Returns when a period begins, and its days. The start is in period 0.
fn period(rule: Rule, start: LocalTime, number: Int) -> (Moment, List<Date>) {
  (first, next) = match rule.frequency {
    :secondly => return short_period(start, 1, number)
    :minutely => return short_period(start, 60, number)
    :hourly => return short_period(start, 3600, number)
    :daily => (plus_days(start.date, number), plus_days(start.date, number + 1))
    :weekly => {
      week = plus_days(week_start(rule, start.date), 7 * number)
      (week, plus_days(week, 7))
    }
    :monthly => (month_start(start.date, number), month_start(start.date, number + 1))
    :yearly if rule.by_week_number.is_empty() =>
      (new_year(start.date.year + number), new_year(start.date.year + number + 1))
    :yearly => {
      year = midweek(rule, start.date).year + number
      (week_one(rule, year), week_one(rule, year + 1))
    }
  }

  (first.start_of_day(), first.through(plus_days(next, -1)))
}

fn short_period(start: LocalTime, seconds: Int, number: Int) -> (Moment, List<Date>) {
  earlier_in_day = start.time.ms_since_midnight() / 1000 / seconds
  begins = start.date.start_of_day() + 1s * (seconds * (earlier_in_day + number))
  (begins, [time.date(begins)])
}

fn candidates(rule: Rule, start: LocalTime, begins: Moment, days: [Date]) -> List<LocalTime> {
  own = time.time_of_day(begins)
  rank = Int(rule.frequency)
  hours = values(rule.by_hour, start.time.hour, if rank <= 2 { own.hour } else { none })
  minutes = values(rule.by_minute, start.time.minute, if rank <= 1 { own.minute } else { none })
  seconds = values(rule.by_second, start.time.second, if rank == 0 { own.second } else { none })

  var found = List<LocalTime>()
  for date in days.filter(day => is_chosen(rule, start.date, day)) {
    for hour in hours {
      for minute in minutes {
        times = seconds.filter_map(second => TimeOfDay.of(hour, minute, second))
        found.extend(times.map(one => LocalTime { date, time: one }))
      }
    }
  }

  found.sort_by(moment)
  found.dedup()
  found
}

// A part limits the value that the period has fixed. If there's none, it expands.
fn values(listed: [Int], of_start: Int, fixed: Int?) -> List<Int> {
  if listed.is_empty() { return [fixed else of_start] }
  listed.filter(value => fixed is none or fixed == value)
}

fn with_positions(rule: Rule, all: [LocalTime]) -> List<LocalTime> {
  var kept = List<LocalTime>()
  for index, one in all {
    if allows(rule.by_position, index + 1, all.size) { kept.push(one) }
  }

  kept
}

fn allows(places: [Int], place: Int, size: Int) -> Bool {
  places.is_empty() or places.has(place) or places.has(place - size - 1)
}

fn is_chosen(rule: Rule, start: Date, date: Date) -> Bool {
  (week, weeks) = place_in_year(midweek(rule, date))
  allows(rule.by_month, date.month, 12)
    and allows(rule.by_week_number, week, weeks)
    and allows(rule.by_year_day, date.day_of_year(), year_length(date.year))
    and allows(rule.by_month_day, date.day, time.days_in_month(date.year, date.month))
    and (rule.by_day.is_empty() or rule.by_day.any(day => is_day(rule, day, date)))
    and is_like_start(rule, start, date)
}

fn is_day(rule: Rule, day: Day, date: Date) -> Bool {
  if Int(day.weekday) + 1 != date.weekday() { return false }
  nth = day.nth else return true
  is_by_year = rule.frequency == :yearly and rule.by_month.is_empty()

  // From the nth such weekday, going back n - 1 weeks stays in the month or year, and n leaves it.
  inside = plus_days(date, -7 * (nth - nth.sign()))
  outside = plus_days(date, -7 * nth)
  if is_by_year {
    return inside.year == date.year and outside.year != date.year
  }

  inside.year_month() == date.year_month() and outside.year_month() != date.year_month()
}

fn is_like_start(rule: Rule, start: Date, date: Date) -> Bool {
  if rule.by_day.size + rule.by_month_day.size + rule.by_year_day.size > 0 { return true }
  match rule.frequency {
    :secondly | :minutely | :hourly | :daily => true
    :weekly => date.weekday() == start.weekday()
    :monthly => date.day == start.day
    :yearly if not rule.by_week_number.is_empty() => date.weekday() == start.weekday()
    :yearly if not rule.by_month.is_empty() => date.day == start.day
    :yearly => date.day == start.day and date.month == start.month
  }
}

// Returns which of its year's Mondays, say, a date is, and how many of them there are.
fn place_in_year(date: Date) -> (Int, Int) {
  place = date.day_of_year().ceil_div(7)
  (place, place + (year_length(date.year) - date.day_of_year()) / 7)
}

// A week belongs to the year that has at least four of its days, and so has its middle one.
fn midweek(rule: Rule, date: Date) -> Date { plus_days(week_start(rule, date), 3) }

fn week_one(rule: Rule, year: Int) -> Date {
  week = week_start(rule, new_year(year))
  if midweek(rule, week).year == year { week } else { plus_days(week, 7) }
}

fn week_start(rule: Rule, date: Date) -> Date {
  plus_days(date, -((date.weekday() - 1 - Int(rule.week_start) + 7) % 7))
}

fn year_length(year: Int) -> Int { 337 + time.days_in_month(year, 2) }

fn new_year(year: Int) -> Date { Date { year, month: 1, day: 1 } }

fn month_start(date: Date, months_later: Int) -> Date {
  date.with_day(1).plus_months(months_later) else panic("samples keep off the calendar's ends")
}

fn plus_days(date: Date, days: Int) -> Date {
  date.plus_days(days) else panic("samples keep off the calendar's ends")
}
