// Lists when a weekly reminder rings in March. The clocks go forward before the third.

import recurrence { Rule, Series }
import time { Date, TimeOfDay }
import tzdata
import zone { LocalTime }

fn main() {
  new_york = tzdata.load("America/New_York") else panic("this zone exists")
  date = Date { year: 2027, month: 3, day: 1 }
  start = LocalTime { date, time: TimeOfDay { hour: 9, minute: 0, second: 0, ms: 0 } }
  reminders = Series(Rule.parse("FREQ=WEEKLY;COUNT=3"), start)

  now = date.start_of_day()
  for instant in reminders.instants_between(new_york, now, now + 30 * 24h) {
    Console.print("{instant}")
  }
}
