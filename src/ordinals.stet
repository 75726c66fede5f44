// Places in a sequence, counted from either end. 1 is the first item, and -1 is the last.

import ./counting { lists, place_counts_both_sides, tally }
import ./meaning { allows }

pub type Ordinals { places: Set<Int> }

pub fn Ordinals.new(places: [Int]) -> Ordinals { Ordinals { places: Set.of(places) } }

pub fn Ordinals.is_empty(self) -> Bool { @places.is_empty() }

// Whether an item is named, given how many come before it and after it.
pub fn Ordinals.names(self, before: Size, after: Size) -> Bool {
  @places.has(before + 1) or @places.has(-after - 1)
}

// Returns the indexes that are named in a sequence of this size, in order and each once. A place
// that the sequence is too short for names nothing.
pub fn Ordinals.indexes(self, size: Size) -> List<Int> {
  claim lists(result, 0, size, index => 0 <= index < size and @names(index, size - index - 1))

  var found = @places.map(place => if place > 0 { place - 1 } else { size + place })
  prove every index in 0..size { found.has(index) == @names(index, size - index - 1) }
  found.retain(index => 0 <= index < size)
  found.sort()
  found.dedup()
  found
}

// Picking from a list by index gives the items whose places are named.
pub proof fn picks_by_place(
  all: [Int],
  from: Int,
  to: Int,
  passes: fn(Int) -> Bool,
  places: [Int],
  indexes: [Int],
  picked: [Int],
) {
  require lists(all, from, to, passes)
  require lists(indexes, 0, all.size, index => allows(places, index, all.size - index - 1))
  require picked.size == indexes.size, every at, index in indexes { picked[at] == all[index] }

  claim lists(
    picked,
    from,
    to,
    number => passes(number)
      and allows(places, tally(from, number, passes), tally(number + 1, to, passes)),
  )

  prove every index, item in all {
    tally(from, item, passes) == index and tally(item + 1, to, passes) == all.size - index - 1
  } by {
    place_counts_both_sides(all, from, to, passes, index)
  }
}
