fn indexes_of(numbers: [Int]) -> Indexes {
  var indexes = Indexes.new()
  for number in numbers { indexes.add(Size(number)) }
  indexes
}

test "the stretches of two sets have each index once, and can't be joined" (
  a: List<u8>,
  b: List<u8>,
) {
  start = each(0, 63, (1 << 32) - 256)
  (left, right) = (a.map(n => start + n), b.map(n => start + n))
  var both = indexes_of(left)
  both.add_all(indexes_of(right))

  stretches = both.stretches().list()
  expect stretches.flat_map(((first, last)) => List.filled_by(last - first + 1, n => first + n))
    == Set.of(left + right).keys().sorted()
  for position in 1..stretches.size { expect stretches[position - 1].1 + 1 < stretches[position].0 }
}

expect indexes_of([128, 64, 63, 0, 62, 127, 64]).stretches().list()
  == [(0, 0), (62, 64), (127, 128)]
