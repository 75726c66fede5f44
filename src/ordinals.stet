// Places in a sequence, counted from either end. 1 is the first item, and -1 is the last.

pub type Ordinals { places: Set<Int> }

pub fn Ordinals.new(places: [Int]) -> Ordinals { Ordinals { places: Set.of(places) } }

pub fn Ordinals.is_empty(self) -> Bool { @places.is_empty() }

// Whether an item is named, given how many come before it and after it.
pub fn Ordinals.names(self, before: Size, after: Size) -> Bool {
  @places.has(before + 1) or @places.has(-after - 1)
}

// Returns the indexes that are named in a sequence of this size, in order and each once. A place
// that the sequence is too short for names nothing.
pub fn Ordinals.indexes(self, size: Size) -> List<Int> {
  var found = @places.map(place => if place > 0 { place - 1 } else { size + place })
  found.retain(index => 0 <= index < size)
  found.sort()
  found.dedup()
  found
}
