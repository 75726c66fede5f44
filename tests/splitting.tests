import recurrence { Exclusion, Halves, ReachedHorizon, Rule, Series }
import zone { LocalTime, Zone }
import ./helpers { at, dates, end_of_time, first, rebuilt, series_of, tokyo }
import ./model { moment }
import ./samples

test "the halves share out the count, and the later one keeps the day of the month" {
  expect series_of("FREQ=MONTHLY;COUNT=5", "2027-01-31").split(at("2027-04-10"), end_of_time)
    == Halves {
      earlier: series_of("FREQ=MONTHLY;COUNT=2", "2027-01-31"),
      later: series_of("FREQ=MONTHLY;COUNT=3", "2027-05-31"),
    }
}

test "an occurrence at the cut is in the later half" {
  series = series_of("FREQ=WEEKLY;INTERVAL=2", "2027-01-01")
  expect series.split(at("2027-01-15"), end_of_time).later?.start == at("2027-01-15")
  expect series.split(at("2027-01-15T00:00:00.001"), end_of_time).later?.start == at("2027-01-29")
}

test "a half with no occurrences is none" {
  series = series_of(each("FREQ=DAILY;COUNT=3", "FREQ=DAILY;UNTIL=20270103"), "2027-01-01")
  expect series.split(at("2027-01-01"), end_of_time) == Halves { earlier: none, later: series }
  expect series.split(at("2027-01-04"), end_of_time)
    == Halves { earlier: series_of("FREQ=DAILY;COUNT=3", "2027-01-01"), later: none }
}

test "each half gets its own exclusions" {
  (end, later_end) =
    each((";COUNT=6", ";COUNT=3"), (";UNTIL=20270106", ";UNTIL=20270106"), ("", ""))
  early: List<Exclusion> = [:at(at("2027-01-02")), :on(at("2027-01-03").date)]
  late: List<Exclusion> = [:on(at("2027-01-05").date), :at(at("2027-01-06"))]
  series = series_of("FREQ=DAILY{end}", "2027-01-01", late + early)
  expect series.split(at("2027-01-04"), end_of_time) == Halves {
    earlier: series_of("FREQ=DAILY;COUNT=3", "2027-01-01", early),
    later: series_of("FREQ=DAILY{later_end}", "2027-01-04", late),
  }
}

test "a cut inside an excluded date doesn't bring that day back" {
  canceled = Exclusion.on(at("2027-01-03").date)
  series = series_of("FREQ=DAILY", "2027-01-01T09:00", [canceled])
  halves = series.split(at("2027-01-03T12:00"), end_of_time)
  expect dates(saved_and_listed(halves.earlier, end_of_time)) == "2027-01-01 2027-01-02"
  expect dates(saved_and_listed(halves.later, at("2027-01-05T09:00"))) == "2027-01-04 2027-01-05"
}

test "an exclusion goes to each half that it overlaps" {
  (exclusion, cut, is_in_earlier, is_in_later) = each(
    (Exclusion.on(at("2027-01-03").date), "2027-01-03", false, true),
    (Exclusion.on(at("2027-01-03").date), "2027-01-03T00:00:00.001", true, true),
    (Exclusion.on(at("2027-01-03").date), "2027-01-03T23:59:59", true, true),
    (Exclusion.on(at("2027-01-03").date), "2027-01-04", true, false),
    (Exclusion.at(at("2027-01-03")), "2027-01-03", false, true),
    (Exclusion.at(at("2027-01-03")), "2027-01-03T00:00:00.001", true, false),
  )

  halves = series_of("FREQ=DAILY", "2027-01-01", [exclusion]).split(at(cut), end_of_time)
  expect halves.earlier?.exclusions.has(exclusion) == is_in_earlier
  expect halves.later?.exclusions.has(exclusion) == is_in_later
}

test "an end in UTC stays as it was written" {
  rule = Rule.parse("FREQ=DAILY;UNTIL=20270103T000000Z")
  time_zone = tokyo()
  series = Series(rule, at("2027-01-01T09:00"), [], time_zone)
  expect series.split(at("2027-01-02"), end_of_time).later
    == Series(rule, at("2027-01-02T09:00"), [], time_zone)
}

test "the largest count can be split" {
  series = series_of("FREQ=DAILY;COUNT={Int.max_value()}", "2027-01-01")
  expect series.split(series.start, end_of_time).later == series
}

test "a split says when its horizon is too near to tell whether there's a later half" {
  end = each("", ";COUNT=3", ";UNTIL=20320229", ";UNTIL=20320229T000000")
  series = series_of("FREQ=YEARLY{end}", "2024-02-29")
  horizon = at("2028-02-28")
  expect series.split(at("2025-01-01"), horizon) fails ReachedHorizon { .. }
  _ = series.split(at("2025-01-01"), horizon) catch failure {
    expect "{failure}" == "nothing occurs between the cut and the horizon, 2028-02-28T00:00:00"
  }

  later = series.split(at("2025-01-01"), at("2028-02-29")).later
  expect dates(saved_and_listed(later, at("2033-01-01"))) == "2028-02-29 2032-02-29"
}

// Lists a half as a program would that had saved its parts.
fn saved_and_listed(half: Series?, horizon: LocalTime, time_zone: Zone? = none) -> List<LocalTime> {
  loaded = rebuilt(half else return [], time_zone)
  expect first(Series(loaded.rule, loaded.start, loaded.exclusions, time_zone), 1) == [loaded.start]
  loaded.occurrences().through(horizon).list()
}

test "the halves together give exactly the model's occurrences" (seed: Int) {
  expect_exact_halves(samples.draw(seed))
  expect_exact_halves(samples.draw_among_changes(seed))
}

fn expect_exact_halves(sample: samples.Sample) {
  for cut in sample.cuts() {
    size = sample.expected.count(one => moment(one) < moment(cut))
    halves = sample.series.split(cut, sample.horizon) catch ReachedHorizon(_) {
      expect size == sample.expected.size
      continue
    }

    expect saved_and_listed(halves.earlier, end_of_time) == sample.expected[..size]
    expect saved_and_listed(halves.later, sample.horizon, sample.time_zone)
      == sample.expected[size..]
  }
}

test "extra times are shared out too, and don't change whether a split fails" (seed: Int) {
  for drawn in [samples.draw(seed), samples.draw_among_changes(seed)] {
    sample = drawn.with_extras(seed)
    series = sample.series
    plain = Series(series.rule, series.start, series.exclusions, sample.time_zone)
    for cut in sample.cuts() {
      without = plain.split(cut, sample.horizon) catch ReachedHorizon(_) {
        expect series.split(cut, sample.horizon) fails ReachedHorizon { .. }
        continue
      }

      halves = series.split(cut, sample.horizon)
      size = sample.expected.count(one => moment(one) < moment(cut))
      expect saved_and_listed(halves.earlier, end_of_time) == sample.expected[..size]
      expect saved_and_listed(halves.later, sample.horizon, sample.time_zone)
        == sample.expected[size..]
      expect_start(halves.earlier, without.earlier)
      expect_start(halves.later, without.later)
    }
  }
}

fn expect_start(with_extras: Series?, without: Series?) {
  half = with_extras else return
  if without is some(plain) {
    expect half.rule == plain.rule and half.start == plain.start
  } else {
    expect half.rule.text() == "FREQ=DAILY;COUNT=1" and first(half, 1) == [half.start]
  }
}
