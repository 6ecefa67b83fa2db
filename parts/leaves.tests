// Makes a leaf of the keys. Its values count up from `first`, in the order that the keys are given.
fn leaf_of(keys: [Int], first: Int) -> Leaf<Int> {
  items = List.filled_by(keys.size, at => Item<Int> { key: keys[at], value: first + at })
  Leaf.new(items.sorted_by(item => item.key))
}

test "merging is a stable sort of one leaf followed by the other" (a: List<Int>, b: List<Int>) {
  if a.is_empty() or b.is_empty() { return }

  spread = each(3, Int.max_value())
  (earlier, later) = (a.map(key => key % spread), b.map(key => key % spread))
  merged = merge(leaf_of(earlier, 0), leaf_of(later, earlier.size))
  expect merged.items == leaf_of(earlier + later, 0).items
  expect merged.items.size <= merged.room
}

test "a leaf that's read downward keeps its last ties below a cut" {
  var leaf = leaf_of([1, 5, 5, 5, 9], 0)
  leaf.put_last_ties_before(2)
  high = leaf.split_off(2)
  expect leaf.items.map(item => item.value) == [0, 3]
  expect high.items.map(item => item.value) == [1, 2, 4]
}

test "a leaf that's cut down gives its memory back" {
  var leaf = leaf_of(List.filled(200, 7), 0)
  is_cut = each(true, false)
  for size in reverse 1..200 {
    if is_cut { _ = leaf.split_off(size) } else { _ = leaf.remove(0) }
    expect leaf.room <= 2 * size + 8
  }
}

test "a run of ties is found from any of its items" {
  items = leaf_of([1, 1, 2, 3, 3, 3], 0).items
  runs = List.filled_by(items.size, index => ties_around(items, index))
  expect runs == [(0, 2), (0, 2), (2, 3), (3, 6), (3, 6), (3, 6)]
}
