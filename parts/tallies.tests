test "tallies add and subtract part by part" (a: List<Int>, b: List<Int>) {
  items = (a + b).map(key => Item<Int> { key, value: 0 })
  whole = tally_of(items)
  expect whole.size() == items.size and whole.total() == (a + b).sum(key => i128(key))
  expect whole - tally_of(items[..a.size]) == tally_of(items[a.size..])
}

test "a tally holds the largest list of the largest keys" {
  key = each(Int.min_value(), Int.max_value())
  half = Tally.new(i128(key) << 30, 1 << 30)
  expect (half + half).size() == 1 << 31 and (half + half).total() == i128(key) << 31
}
