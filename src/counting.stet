// Terms and lemmas for proofs about the numbers in a range that pass a test. A range includes
// `from`, and not `to`.

pub spec fn tally(from: Int, to: Int, passes: fn(Int) -> Bool) -> Int {
  decreases to - from
  claim 0 <= result <= max(to - from, 0)

  if to <= from { 0 } else { tally(from, to - 1, passes) + Int(passes(to - 1)) }
}

pub spec fn is_increasing(items: [Int]) -> Bool {
  every j in 0..items.size {
    every i in 0..j { items[i] < items[j] }
  }
}

// Whether a list has all the numbers in a range that pass a test, in order, and nothing else.
pub spec fn lists(items: [Int], from: Int, to: Int, passes: fn(Int) -> Bool) -> Bool {
  is_increasing(items)
    and (every item in items { from <= item < to and passes(item) })
    and (every number in from..to { not passes(number) or items.has(number) })
}

pub proof fn tallies_agree(
  from: Int,
  to: Int,
  passes: fn(Int) -> Bool,
  shift: Int,
  other: fn(Int) -> Bool,
) {
  require every number in from..to { passes(number) == other(number + shift) }

  claim tally(from, to, passes) == tally(from + shift, to + shift, other)
}

// The ends of a range can be left off if nothing in them passes.
pub proof fn tally_trims(from: Int, first: Int, end: Int, to: Int, passes: fn(Int) -> Bool) {
  require from <= first <= end <= to
  require every number in from..to { first <= number < end or not passes(number) }

  claim tally(from, to, passes) == tally(first, end, passes)
}

// A place in such a list counts the numbers that pass before it.
pub proof fn place_is_tally(
  items: [Int],
  from: Int,
  to: Int,
  passes: fn(Int) -> Bool,
  place: Int,
  limit: Int,
) {
  require lists(items, from, to, passes), 0 <= place <= items.size, limit <= to
  require place == 0 or items[place - 1] < limit
  require place == items.size or limit <= items[place]
  decreases limit - from

  claim tally(from, limit, passes) == place

  if limit > from {
    is_last = place > 0 and items[place - 1] == limit - 1
    place_is_tally(items, from, to, passes, place - Int(is_last), limit - 1)
  }
}

pub proof fn place_counts_both_sides(
  items: [Int],
  from: Int,
  to: Int,
  passes: fn(Int) -> Bool,
  place: Int,
) {
  require lists(items, from, to, passes), 0 <= place < items.size

  claim tally(from, items[place], passes) == place
  claim tally(items[place] + 1, to, passes) == items.size - place - 1

  place_is_tally(items, from, to, passes, place, items[place])
  place_is_tally(items, from, to, passes, items.size, to)
}

pub spec fn is_multiple(number: Int, step: Int) -> Bool {
  opaque

  step > 0 and number.floor_mod(step) == 0
}

pub proof fn multiples_add(multiple: Int, number: Int, step: Int) {
  require is_multiple(multiple, step)

  claim is_multiple(number + multiple, step) == is_multiple(number, step)
  claim is_multiple(number - multiple, step) == is_multiple(number, step)
}
