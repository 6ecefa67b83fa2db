import random

// Checks the shape of a trie and all that its branches store, and returns its items, left to right.
fn checked_items(forest: Forest<Int>, trie: Trie) -> List<Item<Int>> {
  if trie.root.is_leaf() {
    items = forest.leaf(trie.root).items
    expect not forest.leaves.vacant.has(u32(trie.root) >> 1)
    expect 1 <= items.size <= forest.leaf_limit and trie.tally == tally_of(items)
    expect items.is_sorted_by(item => item.key)
    return items
  }

  children = forest.children(trie)
  (left, right) = (checked_items(forest, children.0), checked_items(forest, children.1))
  keys = (left + right).map(item => item.key)
  middle = forest.branch(trie.root).pivot
  expect not forest.branches.vacant.has(u32(trie.root) >> 2)
  expect 2 * keys.size > forest.leaf_limit
  if trie.root.is_ties() {
    expect keys.all(key => key == middle)
    expect left.size <= 3 * right.size and right.size <= 3 * left.size
  } else {
    expect keys.is_sorted() and middle == pivot(keys[0], keys[keys.size - 1])
    expect keys.count(key => key < middle) == left.size
  }

  left + right
}

// Returns the values of a trie's items, in the order that they're read.
fn values(forest: Forest<Int>, trie: Trie, direction: Direction) -> List<Int> {
  size = checked_items(forest, trie).size
  window = Window.whole(size, direction)
  List.filled_by(size, offset => forest.item(forest.locate(trie, window, offset)).value)
}

fn node_count(forest: Forest<Int>, trie: Trie) -> Int {
  if trie.root.is_leaf() { return 1 }
  (left, right) = forest.children(trie)
  1 + node_count(forest, left) + node_count(forest, right)
}

fn nodes_in_use(forest: Forest<Int>) -> Int {
  vacant = forest.leaves.vacant.size + forest.branches.vacant.size
  forest.leaves.slots.size + forest.branches.slots.size - vacant
}

// Checks that every node that isn't in this trie can be used again.
fn check_none_lost(forest: Forest<Int>, trie: Trie) {
  expect node_count(forest, trie) == nodes_in_use(forest)
  expect forest.leaves.slots.size <= trie.size() and forest.branches.slots.size < trie.size()
}

fn numbered(keys: [Int]) -> List<Item<Int>> {
  List.filled_by(keys.size, at => Item<Int> { key: keys[at], value: at })
}

fn merge_one_by_one(edit forest: Forest<Int>, items: [Item<Int>]) -> Trie {
  var trie = forest.gather([items[0]])
  for item in items[1..] { trie = forest.merge(trie, forest.gather([item])) }
  trie
}

fn stable_order(keys: [Int], direction: Direction) -> List<Int> {
  var order = List.filled_by(keys.size, at => Int(at))
  order.sort_with((a, b) => if direction is :ascending {
    keys[a] < keys[b]
  } else {
    keys[a] > keys[b]
  })

  order
}

// Makes a trie in each of the two ways, merges them, splits the result, and merges that again.
fn check_merge_and_split(keys: [Int], direction: Direction, seam: Size, cut: Size) {
  var forest = Forest<Int>.new(each(1, 6))
  items = numbered(keys)
  expected = stable_order(keys, direction)
  earlier = merge_one_by_one(edit forest, items[..seam])
  later = forest.gather(copy items[seam..])
  whole = forest.merge(earlier, later)
  expect values(forest, whole, direction) == expected

  (some(head), some(tail)) = forest.split_at(whole, direction, cut) else panic("it's inside")
  expect values(forest, head, direction) == expected[..cut]
  expect values(forest, tail, direction) == expected[cut..]

  again = forest.merge(head, tail)
  expect values(forest, again, direction) == expected
  check_none_lost(forest, again)
}

test "merging sorts stably, and splitting cuts that order in two" (
  keys: List<Int>,
  direction: Direction,
  seam: u8,
  cut: u8,
) {
  if keys.size < 2 { return }
  gaps = keys.size - 1
  check_merge_and_split(keys, direction, 1 + Int(seam) % gaps, 1 + Int(cut) % gaps)
}

test "ties stay in order and in balance, wherever they're joined or cut" {
  keys = List.filled_by(24, at => if at == 5 { -1 } else { 7 })
  check_merge_and_split(keys, each(Direction.all), each(1..24), each(1..24))
}

test "keys can differ at every bit" {
  var keys: List<Int> = [Int.max_value(), 0, Int.min_value(), -1]
  for bit in 0..63 { keys.extend([1 << bit, -(1 << bit)]) }
  check_merge_and_split(keys, each(Direction.all), 50, each(1, 64, 65, 129))
}

test "cutting and merging over and over keeps the balance, and takes no more branches" {
  size = 200
  spread = each(1, 3, 1 << 40)
  var rng = random.new(3)
  var forest = Forest<Int>.new(each(1, 8))
  var trie = forest.gather(numbered(List.filled_by(size, _ => rng.below(spread))))
  for _ in 0..300 {
    // A cut near an end is the likeliest to upset the balance.
    count = 1 + rng.below(if rng.below(2) == 0 { 4 } else { size - 1 })
    (low, high) = forest.split(trie, Direction.all[rng.below(2)], count)
    trie = forest.merge(high, low)
    expect checked_items(forest, trie).size == size
    check_none_lost(forest, trie)
  }
}

test "draining a trie gives its items in order, and frees all its nodes" (keys: List<u8>) {
  if keys.is_empty() { return }

  items = numbered(keys.map(key => Int(key)))
  var forest = Forest<Int>.new(each(1, 6)), drained = List<Item<Int>>()
  forest.drain(forest.gather(items), edit drained)
  expect drained == items.sorted_by(item => item.key) and nodes_in_use(forest) == 0
}

test "a transplanted trie keeps its items and its shape, and leaves nothing behind" (
  keys: List<u8>,
) {
  if keys.is_empty() { return }

  items = numbered(keys.map(key => Int(key)))
  var forest = Forest<Int>.new(each(1, 6))
  trie = merge_one_by_one(edit forest, items)
  nodes = node_count(forest, trie)
  var next = forest.successor()
  moved = next.transplant(edit forest, trie)
  expect checked_items(next, moved) == items.sorted_by(item => item.key)
  expect next.peak_nodes() == nodes and next.nodes_made() == forest.nodes_made() + nodes
  expect nodes_in_use(forest) == 0 and forest.items_kept() == 0
}

test "adding and removing items keeps the shape, and the order that's asked for" {
  spread = each(1, 4, 1000)
  var rng = random.new(4), forest = Forest<Int>.new(each(1, 6)), plain = numbered([0])
  var trie = forest.gather(plain)
  for turn in 1..400 {
    // It grows at one end and shrinks at the other, which is the likeliest to upset the balance.
    is_at_end = rng.below(2) == 0
    if plain.size == 1 or rng.below(400) >= turn {
      item = Item { key: rng.below(spread) - spread / 2, value: turn }
      first = plain.partition_point(other => other.key < item.key)
      ties = plain.count(other => other.key == item.key)
      rank = first + if is_at_end { ties } else { rng.below(ties + 1) }
      forest.insert(edit trie, item, Seat { ahead: rank })
      plain.insert(rank, item)
    } else {
      rank = if is_at_end { 0 } else { rng.below(plain.size) }
      spot = forest.locate(trie, Window.whole(plain.size, :ascending), rank)
      expect forest.remove(edit trie, spot) == plain.remove(rank)
    }

    expect checked_items(forest, trie) == plain
    expect node_count(forest, trie) == nodes_in_use(forest)
  }
}

test "a window reads as a slice of one order would, once it's sorted in another" {
  keys = [4, 1, 4, 4, 2, 1, 4, 3, 4, 3]
  (dealt, direction) = (each(Direction.all), each(Direction.all))
  var forest = Forest<Int>.new(each(1, 4, 10))
  trie = forest.gather(numbered(keys))
  for start in 0..keys.size {
    for end in start + 1..=keys.size {
      held = stable_order(keys, dealt)[start..end].map(at => Item<Int> { key: keys[at], value: at })
      expected = stable_order(held.map(item => item.key), direction).map(at => held[at])
      (low, high) = Window.whole(keys.size, dealt).ranks(start, end)
      window = Window { low, high, dealt, direction }
      for offset, item in expected {
        expect forest.item(forest.locate(trie, window, offset)) == item
        var rest = List<Item<Int>>()
        forest.collect(trie, window, offset, expected.size, edit rest)
        expect rest == expected[offset..]
      }
    }
  }
}
