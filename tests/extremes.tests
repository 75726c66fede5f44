// The model's samples keep off the calendar's ends and the largest numbers. These go there, and
// compare a series with its own halves.

import recurrence { Rule, Series }
import zone { LocalTime }
import ./helpers { at, end_of_time, first }
import ./samples

fn first_of(half: Series?, most: Int, horizon: LocalTime) -> List<LocalTime> {
  if half is some(series) { first(series, most, horizon) } else { [] }
}

fn expect_exact_splits(series: Series) {
  horizon = series.start.plus(20_000h) else end_of_time
  whole = first(series, 6, horizon)
  for size, cut in whole {
    halves = series.split(cut, horizon)
    expect first_of(halves.earlier, 6, horizon) == whole[..size]
    expect first_of(halves.later, 6 - size, horizon) == whole[size..]
  }
}

test "a series at either end of the calendar is the sum of its halves" (seed: Int) {
  drawn = samples.draw(seed).series.rule
  for start in ["0000-01-01", "9998-12-31T12:00", "9999-12-31T23:59:58"] {
    for interval in [drawn.interval, Int.max_value()] {
      rule = Rule { ..drawn, interval, end: :count(Int.max_value()) }
      expect_exact_splits(Series(rule, at(start)))
    }
  }
}

test "ten thousand years of seconds can be split" {
  series = Series(Rule { frequency: :secondly }, at("0000-01-01"))
  halves = series.split(at("9999-12-31T23:59:59"), end_of_time)
  expect halves.earlier?.rule.end == :count(3_652_425 * 86_400 - 1)
}

test "a position is found among a year's 31 million candidates" {
  sixty = List.filled_by(60, value => "{value}")
  times = "BYHOUR={sixty[..24].join(",")};BYMINUTE={sixty.join(",")};BYSECOND={sixty.join(",")}"
  rule = Rule.parse("FREQ=YEARLY;BYDAY=MO,TU,WE,TH,FR,SA,SU;{times};BYSETPOS=-366")
  expect first(Series(rule, at("2027-01-01")), 1) == [at("2027-12-31T23:53:54")]
}
