import zone { LocalTime }
import ./helpers { end_of_time, first }
import ./model { moment }
import ./samples

test "most samples have several occurrences" {
  expect List.filled_by(100, seed => samples.draw(seed)).count(one => one.expected.size > 2) > 50
}

test "many samples have occurrences and an end in UTC" {
  drawn = List.filled_by(100, seed => samples.draw(seed))
  expect drawn.count(one => one.series.rule.end is :until(:utc(_)) and one.expected.size > 0) > 10
}

fn with_and_without_extras(seed: Int) -> List<samples.Sample> {
  sample = samples.draw(seed)
  [sample, sample.with_extras(seed)]
}

test "a series has the model's occurrences" (seed: Int) {
  for sample in with_and_without_extras(seed) {
    expect first(sample.series, sample.expected.size + 1, sample.horizon) == sample.expected
  }
}

test "an end in UTC leaves the model's occurrences, and none after it, however the clocks change" (
  seed: Int,
) {
  sample = samples.draw_among_changes(seed)
  :until(:utc(last)) = sample.series.rule.end else panic("these samples end in UTC")
  found = sample.series.occurrences().through(end_of_time).list()
  expect found.all(one => model.instant_of(one, sample.time_zone) <= moment(last))
  expect found == sample.expected
}

test "skipping ahead gives the rest of the model's occurrences" (seed: Int) {
  for sample in with_and_without_extras(seed) {
    for cut in sample.cuts() {
      expect sample.series.between(cut, sample.horizon).list()
        == sample.expected.filter(one => moment(one) >= moment(cut))
    }
  }
}

test "stopping at horizons on the way, in any order, loses nothing" (seed: Int) {
  for sample in with_and_without_extras(seed) { expect_nothing_lost(sample) }
}

fn expect_nothing_lost(sample: samples.Sample) {
  var search = sample.series.occurrences(), found = List<LocalTime>()
  for horizon in sample.cuts() + [sample.horizon] {
    while search.next(horizon) is :found(one) { found.push(one) }
    expect sample.expected[found.size..].all(one => moment(one) > moment(horizon))
    if search.next(horizon) == :ended {
      expect found == sample.expected and search.next(end_of_time) == :ended
    }
  }

  expect found == sample.expected
}
