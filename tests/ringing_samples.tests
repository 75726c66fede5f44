// Compares a series' instants with the model's, over ranges that end on and beside them.

import random
import zone { Zone }
import ./model
import ./samples { Sample }

// This is before every sample.
const origin = Moment.epoch() - 900_000h

fn expect_the_models_instants(sample: Sample, seed: Int) {
  // A sample's occurrences are known only up to its horizon.
  limit = model.moment(sample.horizon) - greatest_offset(sample.time_zone)
  all = model.instants(sample.expected, sample.time_zone, origin, limit)
  expect sample.series.instants_between(sample.time_zone, origin, limit).list() == all

  var rng = random.new(u64.wrap(seed))
  ends = all.flat_map(one => [-1s, -1us, 0s, 1us, 10m].map(shift => min(one + shift, limit)))
  for _ in 0..8 {
    (first, last) = (rng.choice(ends) else origin, rng.choice(ends) else limit)
    expect sample.series.instants_between(sample.time_zone, first, last).list()
      == model.instants(sample.expected, sample.time_zone, first, last)
  }
}

fn greatest_offset(time_zone: Zone) -> Duration {
  var reached = origin, greatest = time_zone.offset_at(origin).seconds
  while time_zone.next_change(reached) is some(change) {
    greatest = max(greatest, time_zone.offset_at(change).seconds)
    reached = change
  }

  1s * greatest
}

test "a series has the model's instants" (seed: Int) {
  sample = samples.draw(seed)
  for one in [sample, sample.with_extras(seed)] { expect_the_models_instants(one, seed) }
}

test "a series has the model's instants, however the clocks change" (seed: Int) {
  for sample in [samples.draw_through_changes(seed), samples.draw_among_changes(seed)] {
    for one in [sample, sample.with_extras(seed)] { expect_the_models_instants(one, seed) }
  }
}

test "many samples have instants that are out of order, and many have one twice" {
  drawn = List.filled_by(100, seed => samples.draw_through_changes(seed))
  converted =
    drawn.map(sample => sample.expected.map(one => model.instant_of(one, sample.time_zone)))
  expect converted.count(instants => not instants.is_sorted()) > 20
  expect converted.count(instants => Set.of(instants).size < instants.size) > 20
}
