// Times the calls that take a zone, in zones whose summer time lasts all year. Each has to give
// what it gives in a plain zone whose clocks show the same, in less than a second.

import recurrence { EventLines, Rule, Series, Until }
import time { Date, TimeOfDay }
import zone { Offset, Zone }

const new_year = Date { year: 2027, month: 1, day: 1 }
const jump = Date { year: 2027, month: 1, day: 15 }.start_of_day() + 7h

fn main() {
  for (summer, plain) in [
    ("EST5EDT,0/0,J365/25", "EDT4"),
    ("XXX3EDT4,0/0,J365/23", "EDT4"),
    ("<+01>-1<+02>,J1/0,J365/25", "<+02>-2"),
  ] {
    compare(summer, load(summer), load(plain))
  }

  // This zone has a history too. Its clocks go forward in mid January, and never go back.
  (standard, summer) = (
    Offset { seconds: -5 * 3600, name: "EST" },
    Offset { seconds: -4 * 3600, dst: true, name: "EDT" },
  )
  compare("a zone's file", from_file(), Zone.from_changes(standard, [(jump, summer)]))

  year = instants(load("EST5EDT,0/0,J365/25"))
  first = new_year.start_of_day() + 4h
  check("listing instants", year.size == 105_073 and year[..2] == [first, first + 5m])

  var search = with_values("EXDATE", year[..10_000], load("EST5EDT,0/0,J365/25")).occurrences()
  check(
    "reading exclusions",
    search.next(horizon) is :found(next) and "{next}" == "2027-02-04T17:20:00",
  )
}

fn compare(name: Str, summer: Zone, plain: Zone) {
  values = instants(plain)[..10_000]
  expect_alike(
    "reading exclusions in {name}",
    summer,
    plain,
    one => with_values("EXDATE", values, one),
  )
  expect_alike(
    "reading extra times, latest first, in {name}",
    summer,
    plain,
    one => with_values("RDATE", values.reversed(), one),
  )
  expect_alike("listing instants in {name}", summer, plain, instants)

  // In the zone with a history, these ends are just after the jump, so many times are compared.
  start = recurrence.start_of(new_year)
  seconds = Rule.parse("FREQ=SECONDLY;UNTIL=20270115T075959Z")
  expect_alike("ending in {name}", summer, plain, one => Series(seconds, start, [], one))

  minutes =
    Series(Rule.parse("FREQ=MINUTELY;BYHOUR=0,3,6,9,12,15,18,21;UNTIL=20270115T025900"), start)
  expect_alike(
    "writing in {name}",
    summer,
    plain,
    one => minutes.to_lines(:zoned("Some/Where"), one),
  )

  daily = Series(Rule.parse("FREQ=DAILY;UNTIL=20270301T000000Z"), start, [], plain)
  noon = TimeOfDay { hour: 12, minute: 0, second: 0, ms: 0 }
  expect_alike("moving in {name}", summer, plain, one => daily.moved_to(noon, one))
}

fn expect_alike<T: Equal, E>(step: Str, summer: Zone, plain: Zone, call: fn(Zone) -> T fails E) {
  began = Clock.monotonic()
  found = call(summer)
  taken = Clock.monotonic() - began
  Console.print("{step} took {taken}")
  if taken >= 1s { panic("that's too slow") }
  check(step, found == call(plain))
}

const horizon = recurrence.end_of(Date { year: 9999, month: 12, day: 31 })

fn instants(time_zone: Zone) -> List<Moment> {
  first = new_year.start_of_day()
  Series(Rule { frequency: :minutely, interval: 5 }, recurrence.start_of(new_year))
    .instants_between(time_zone, first, first + 365 * 24h)
    .list()
}

fn with_values(name: Str, values: [Moment], time_zone: Zone) -> Series {
  lines = values.map(value => "{name}:{Until.utc(Zone.new_utc().to_local(value))}").join("\n")
  EventLines.parse("DTSTART:20270101T000000\nRRULE:FREQ=MINUTELY;INTERVAL=5\n{lines}")
    .to_series(time_zone)
}

// Makes a TZif file (RFC 8536) with one change, followed by a rule, as zic does.
fn from_file() -> Zone {
  var file = List<u8>()
  for changes in [0, 1] {
    file.extend("TZif3")
    file.grow_by(15, 0)
    for count in [0, 0, 0, changes, 2, 8] { file.put_be32(u32(count)) }
    if changes == 1 {
      file.put_be64(u64(jump.seconds()))
      file.push(1)
    }

    for index, hours in [-5, -4] {
      file.put_be32(u32.wrap(hours * 3600))
      file.extend([u8(index), u8(index * 4)])
    }

    file.extend("EST\u{0}EDT\u{0}")
  }

  file.extend("\nEST5EDT,0/0,J365/25\n")
  zone.parse_tzif(file) else panic("this file is valid")
}

fn load(posix: Str) -> Zone { zone.parse_posix(posix) else panic("these zones are valid") }

fn check(step: Str, is_right: Bool) {
  if not is_right { panic("{step} gave the wrong answer") }
}
