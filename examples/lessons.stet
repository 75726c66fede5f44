// Books six monthly lessons, cancels two, and moves those from April onward to the evening.

import recurrence { Exclusion, Rule, Series }
import time { TimeOfDay }
import zone { LocalTime }

fn main() {
  rule = Rule.parse("FREQ=MONTHLY;COUNT=6;BYDAY=TU,TH;BYSETPOS=-1")
  canceled: List<Exclusion> = [:on(at("2027-02-25").date), :at(at("2027-05-27T09:00"))]
  lessons = Series(rule, at("2027-01-01T09:00"), exclusions: canceled)
  horizon = at("2030-01-01")
  print("Booked", lessons, horizon)

  halves = lessons.split(at("2027-04-01"), horizon)
  if halves.earlier is some(earlier) { print("Kept", earlier, horizon) }
  if halves.later is some(later) {
    evenings = later.moved_to(TimeOfDay { hour: 18, minute: 0, second: 0, ms: 0 })
    print("Moved", evenings, horizon)
  }
}

fn print(title: Str, series: Series, horizon: LocalTime) {
  Console.print("{title}: {series.rule}")
  for occurrence in series.occurrences().through(horizon) { Console.print("  {occurrence}") }
}

fn at(text: Str) -> LocalTime { LocalTime.read(text) else panic("the times above are valid") }
