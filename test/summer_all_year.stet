// Times the calls that take a zone, in zones whose summer time lasts all year. Each has to give
// what it gives in a plain zone whose clocks show the same, in less than a second.

import recurrence { EventLines, Rule, Series, Until }
import time { Date }
import zone { Zone }

const new_year = Date { year: 2027, month: 1, day: 1 }

fn main() {
  for (summer, plain) in [
    ("EST5EDT,0/0,J365/25", "EDT4"),
    ("XXX3EDT4,0/0,J365/23", "EDT4"),
    ("<+01>-1<+02>,J1/0,J365/25", "<+02>-2"),
  ] {
    compare(summer, load(summer), load(plain))
  }

  year = instants(load("EST5EDT,0/0,J365/25"))
  first = new_year.start_of_day() + 4h
  check("listing instants", year.size == 105_073 and year[..2] == [first, first + 5m])

  var search = with_values("EXDATE", year[..10_000], load("EST5EDT,0/0,J365/25")).occurrences()
  check(
    "reading exclusions",
    search.next(horizon) is :found(next) and "{next}" == "2027-02-04T17:20:00",
  )
}

fn compare(name: Str, summer: Zone, plain: Zone) {
  values = instants(plain)[..10_000]
  expect_alike(
    "reading exclusions in {name}",
    summer,
    plain,
    one => with_values("EXDATE", values, one),
  )
  expect_alike("listing instants in {name}", summer, plain, instants)
}

fn expect_alike<T: Equal, E>(step: Str, summer: Zone, plain: Zone, call: fn(Zone) -> T fails E) {
  began = Clock.monotonic()
  found = call(summer)
  taken = Clock.monotonic() - began
  Console.print("{step} took {taken}")
  if taken >= 1s { panic("that's too slow") }
  check(step, found == call(plain))
}

const horizon = recurrence.end_of(Date { year: 9999, month: 12, day: 31 })

fn instants(time_zone: Zone) -> List<Moment> {
  first = new_year.start_of_day()
  Series(Rule { frequency: :minutely, interval: 5 }, recurrence.start_of(new_year))
    .instants_between(time_zone, first, first + 365 * 24h)
    .list()
}

fn with_values(name: Str, values: [Moment], time_zone: Zone) -> Series {
  lines = values.map(value => "{name}:{Until.utc(Zone.new_utc().to_local(value))}").join("\n")
  EventLines.parse("DTSTART:20270101T000000\nRRULE:FREQ=MINUTELY;INTERVAL=5\n{lines}")
    .to_series(time_zone)
}

fn load(posix: Str) -> Zone { zone.parse_posix(posix) else panic("these zones are valid") }

fn check(step: Str, is_right: Bool) {
  if not is_right { panic("{step} gave the wrong answer") }
}
