import random

// Checks the shape of a trie and all that its branches store, and returns its slots, left to right.
fn Forest.checked_slots(self, trie: Trie) -> List<Int> {
  if @is_leaf(trie) { return [Int(trie)] }

  branch = @branch(trie)
  left = @checked_slots(branch.left)
  right = @checked_slots(branch.right)
  keys = (left + right).map(slot => @keys[slot])
  expect not @vacant.has(trie)
  expect branch.size == keys.size and branch.left_size == left.size
  expect branch.total == keys.sum(key => i128(key))
  expect keys.min() == branch.low and keys.max() == branch.high
  if branch.low == branch.high {
    expect left.size <= 3 * right.size and right.size <= 3 * left.size
  } else {
    expect keys.count(key => key < pivot(branch.low, branch.high)) == left.size
    expect keys.is_sorted()
  }

  left + right
}

fn Forest.slots(self, trie: Trie, direction: Direction) -> List<Int> {
  List.filled_by(@checked_slots(trie).size, offset => Int(@slot_at(trie, direction, offset)))
}

fn Forest.merge_leaves(edit self, start: Size, end: Size) -> Trie {
  var trie = leaf(start)
  for slot in start + 1..end { trie = @merge(trie, leaf(slot)) }
  trie
}

fn stable_order(keys: [Int], direction: Direction) -> List<Int> {
  var slots = List.filled_by(keys.size, slot => Int(slot))
  slots.sort_with((a, b) => if direction is :ascending {
    keys[a] < keys[b]
  } else {
    keys[a] > keys[b]
  })

  slots
}

// Makes a trie in each of the two ways, merges them, splits the result, and merges that again.
fn check_merge_and_split(keys: [Int], direction: Direction, seam: Size, cut: Size) {
  var forest = Forest.new(copy keys)
  expected = stable_order(keys, direction)
  earlier = forest.merge_leaves(0, seam)
  later = forest.gather(keys.size - seam, offset => leaf(seam + offset))
  whole = forest.merge(earlier, later)
  expect forest.slots(whole, direction) == expected

  (head, tail) = forest.split(whole, direction, cut)
  expect forest.slots(head, direction) == expected[..cut]
  expect forest.slots(tail, direction) == expected[cut..]

  again = forest.merge(head, tail)
  expect forest.slots(again, direction) == expected
  expect forest.branches.size == keys.size - 1 and forest.vacant.is_empty()
}

test "merging sorts stably, and splitting cuts that order in two" (
  keys: List<Int>,
  direction: Direction,
  seam: u8,
  cut: u8,
) {
  if keys.size < 2 { return }
  gaps = keys.size - 1
  check_merge_and_split(keys, direction, 1 + Int(seam) % gaps, 1 + Int(cut) % gaps)
}

test "ties stay in order and in balance, wherever they're joined or cut" {
  keys = List.filled_by(24, slot => if slot == 5 { -1 } else { 7 })
  check_merge_and_split(keys, each(Direction.all), each(1..24), each(1..24))
}

test "keys can differ at every bit" {
  var keys: List<Int> = [Int.max_value(), 0, Int.min_value(), -1]
  for bit in 0..63 { keys.extend([1 << bit, -(1 << bit)]) }
  check_merge_and_split(keys, each(Direction.all), 50, each(1, 64, 65, 129))
}

test "cutting and merging over and over keeps the balance, and takes no more branches" {
  size = 200
  spread = each(1, 3, 1 << 40)
  var rng = random.new(3)
  var forest = Forest.new(List.filled_by(size, _ => rng.below(spread)))
  var trie = forest.gather(size, slot => leaf(slot))
  for _ in 0..300 {
    // A cut near an end is the likeliest to upset the balance.
    count = 1 + rng.below(if rng.below(2) == 0 { 4 } else { size - 1 })
    (head, tail) = forest.split(trie, Direction.all[rng.below(2)], count)
    trie = forest.merge(tail, head)
    expect forest.checked_slots(trie).size == size and forest.branches.size == size - 1
  }
}
