// Books six monthly lessons, cancels one, and moves those from April onward to the evening.

import recurrence { Rule, Series }
import zone { LocalTime }

fn main() {
  rule = Rule.parse("FREQ=MONTHLY;COUNT=6;BYDAY=TU,TH;BYSETPOS=-1")
  lessons = Series(rule, at("2027-01-01T09:00"), exclusions: [:on(at("2027-02-25").date)])
  horizon = at("2030-01-01")
  print("Booked", lessons, horizon)

  halves = lessons.split(at("2027-04-01"), horizon)
  if halves.earlier is some(earlier) { print("Kept", earlier, horizon) }
  if halves.later is some(later) {
    // Starting at midnight keeps the first lesson, even if its new hour is earlier than the old
    // one. An UNTIL with a time, or an exclusion that's `:at` one, would have to move too.
    start = recurrence.start_of(later.start.date)
    evenings = Series(Rule { ..later.rule, by_hour: [18] }, start, later.exclusions)
    print("Moved", evenings, horizon)
  }
}

fn print(title: Str, series: Series, horizon: LocalTime) {
  Console.print("{title}: {series.rule}")
  for occurrence in series.occurrences().through(horizon) { Console.print("  {occurrence}") }
}

fn at(text: Str) -> LocalTime { LocalTime.read(text) else panic("the times above are valid") }
