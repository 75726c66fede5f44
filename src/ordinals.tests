expect Ordinals([-1, 2]).indexes(5) == [1, 4]
expect Ordinals([1, -1]).indexes(1) == [0]
expect Ordinals([4, -4]).indexes(3) == []

test "the indexes are exactly those that are named" (places: List<Int>, size: u8) {
  ordinals = Ordinals(places)
  every_index = List.filled_by(size, index => Int(index))
  expect ordinals.indexes(size) == every_index.filter(at => ordinals.names(at, size - at - 1))
}
