// Lists every second's instant while the clocks jump forward by two weeks, which is the most that a
// zone allows. Over a million instants have to wait for their turn, and each is found twice.

import recurrence { Rule, Series }
import time { Date }
import zone { Offset, Zone }

fn main() {
  jump = Date { year: 2027, month: 3, day: 14 }.start_of_day()
  time_zone = Zone.from_changes(Offset { seconds: -611_999, name: "WEST" }, [
    (jump, Offset { seconds: 611_999, name: "EAST" }),
  ])

  start = recurrence.start_of(Date { year: 2027, month: 1, day: 1 })
  (first, last) = (jump - 24h, jump + 480h)
  var expected = first
  for instant in Series(Rule { frequency: :secondly }, start)
      .instants_between(time_zone, first, last) {
    if instant != expected { panic("{instant} came in place of {expected}") }
    expected += 1s
  }

  if expected <= last { panic("the instants stopped before {expected}") }
}
