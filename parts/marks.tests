expect lowest([4, 9, 4, 1, 4, 7], 3) == [false, false, true, true, true, false]
expect lowest([Int.max_value(), Int.min_value(), Int.max_value()], 2) == [false, true, true]

test "the marked keys are those that would come last if they were sorted down" (drawn: List<Int>) {
  spread = each(3, Int.max_value())
  keys = drawn.map(key => key % spread)
  order = keys.sorted_indexes((a, b) => a > b)
  var expected = List.filled(keys.size, false)
  for count in 1..=keys.size {
    expected[order[keys.size - count]] = true
    expect lowest(keys, count) == expected
  }
}
