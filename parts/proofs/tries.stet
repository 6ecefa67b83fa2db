// Why merging and splitting tries child by child gives the right items.
part of tries

pub proof fn trie_is_sorted<T: Owned>(forest: Forest<T>, trie: Trie?) {
  require forest.is_valid()
  claim identical(sorted(forest.items_of(trie), :ascending), forest.items_of(trie))

  if trie is some(found) and forest.has(found) { trie_facts(forest, found) }
}

proof fn ties_facts<T: Owned>(forest: Forest<T>, trie: Trie) {
  require forest.is_valid(), forest.has(trie), not trie.root.is_leaf(), not trie.root.is_fork()
  claim forest.is_tied(trie, forest.branch_at(trie.root).pivot)
}

proof fn ties_are_sorted<T: Owned>(a: [Item<T>], b: [Item<T>], key: Int, direction: Direction) {
  require (keys_within(a, key, key) and keys_within(b, key, key)) or keys_within(a + b, key, key)
  claim identical(sorted(a + b, direction), a + b), keys_within(a + b, key, key)
  claim identical(sorted(a, direction), a), identical(sorted(b, direction), b)

  orders.sorted_already(b, direction)
}

proof fn merged_with_one<T: Owned>(items: [Item<T>], one: [Item<T>]) {
  require in_order(items, :ascending), one.size == 1

  spec low = count_below(items, one[0].key)
  spec high = count_below(items, one[0].key + 1)
  claim low <= high
  claim identical(sorted(items + one, :ascending), items[..high] + [one[0]] + items[high..])
  claim identical(sorted(one + items, :ascending), items[..low] + [one[0]] + items[low..])

  orders.sorted_already(items, :ascending)
  orders.sorted_with_one_more(items, one[0], [])
  orders.sorted_with_one_more([], one[0], items)
}

proof fn span_lies<T: Owned>(forest: Forest<T>, trie: Trie, span: Span, middle: Int) {
  require forest.is_valid(), forest.has(trie), forest.spans(trie, span)
  require Int.min_value() < middle <= Int.max_value()
  require lowest_under(middle) <= span.low, span.high <= highest_under(middle)
  claim lies(forest.items_of(trie), span.side_of(middle), middle)

  if trie.root.is_leaf() { return }

  branch_facts(forest, trie.root)
  if trie.root.is_fork() { pivots.forks_nest(middle, span.high) }
}

// A branch whose keys lie across a pivot has that pivot.
proof fn forks_at<T: Owned>(forest: Forest<T>, trie: Trie, middle: Int) {
  require forest.is_valid(),
    forest.has(trie),
    not trie.root.is_leaf(),
    lies(forest.items_of(trie), :across, middle)
  claim trie.root.is_fork(), forest.branch_at(trie.root).pivot == middle

  branch = forest.branch_at(trie.root)
  unfold lies(forest.items_of(trie), :across, middle)
  branch_facts(forest, trie.root)
  pivots.forks_nest(middle, branch.pivot)
}

proof fn fork_range<T: Owned>(left: [Item<T>], right: [Item<T>], middle: Int) {
  require left.size > 0, right.size > 0, can_branch(left, right, middle, true)
  claim keys_within(left + right, lowest_under(middle), highest_under(middle))
  claim lowest_under(middle) < middle <= highest_under(middle), Int.min_value() < middle
}

proof fn halves_are<T: Owned>(low: [Item<T>], high: [Item<T>], items: [Item<T>], middle: Int) {
  require identical(low + high, items)
  require every i in 0..low.size { low[i].key < middle }
  require every i in 0..high.size { high[i].key >= middle }
  claim identical(keys_below(items, middle), low), identical(keys_from(items, middle), high)

  orders.count_below_is(items, middle, low.size)
}

proof fn halves_of<T: Owned>(forest: Forest<T>, trie: Trie, side: Side, middle: Int) {
  require forest.is_valid(), forest.has(trie), lies(forest.items_of(trie), side, middle)

  spec items = forest.items_of(trie)
  spec low = keys_below(items, middle)
  spec high = keys_from(items, middle)
  claim are_halves(low, high, items, middle)
  claim identical(sorted(low, :ascending), low), identical(sorted(high, :ascending), high)
  claim if side is :below { high.size == 0 and identical(low, items) }
  claim if side is :above { low.size == 0 and identical(high, items) }

  orders.count_below_splits(items, :ascending, middle)

  orders.sorted_already(high, :ascending)
}

proof fn halves_merge<T: Owned>(
  forest: Forest<T>,
  earlier: Trie,
  a_side: Side,
  later: Trie,
  b_side: Side,
  middle: Int,
) {
  require forest.is_valid(), forest.has(earlier), forest.has(later)
  require lies(forest.items_of(earlier), a_side, middle),
    lies(forest.items_of(later), b_side, middle)

  spec a = forest.items_of(earlier)
  spec b = forest.items_of(later)
  spec low = if a_side is :above {
    keys_below(b, middle)
  } else if b_side is :above {
    keys_below(a, middle)
  } else {
    sorted(keys_below(a, middle) + keys_below(b, middle), :ascending)
  }

  spec high = if a_side is :below {
    keys_from(b, middle)
  } else if b_side is :below {
    keys_from(a, middle)
  } else {
    sorted(keys_from(a, middle) + keys_from(b, middle), :ascending)
  }

  claim are_halves(low, high, sorted(a + b, :ascending), middle)
  claim keys_below(a, middle).size + keys_from(a, middle).size == a.size
  claim keys_below(b, middle).size + keys_from(b, middle).size == b.size
  claim if a_side is :below { identical(keys_below(a, middle), a) }
  claim if a_side is :above { identical(keys_from(a, middle), a) }
  claim if b_side is :below { identical(keys_below(b, middle), b) }
  claim if b_side is :above { identical(keys_from(b, middle), b) }

  halves_of(forest, earlier, a_side, middle)
  halves_of(forest, later, b_side, middle)
  (a_low, a_high) = (keys_below(a, middle), keys_from(a, middle))
  (b_low, b_high) = (keys_below(b, middle), keys_from(b, middle))
  orders.sorted_across(a_low, a_high, b_low, b_high, middle)
  orders.within_joined(a_low, b_low, lowest_under(middle), middle - 1)
  orders.within_joined(a_high, b_high, middle, highest_under(middle))
  orders.sorted_within(a_low + b_low, :ascending, lowest_under(middle), middle - 1)
}

proof fn split_between<T: Owned>(
  left: [Item<T>],
  right: [Item<T>],
  middle: Int,
  is_fork: Bool,
  direction: Direction,
) {
  require can_branch(left, right, middle, is_fork), is_fork or direction is :ascending
  claim is_split(left + right, left, right, direction)

  if is_fork { orders.sorted_either_way(left, right, direction, middle) }
}

proof fn split_within<T: Owned>(
  items: [Item<T>],
  low: [Item<T>],
  high: [Item<T>],
  direction: Direction,
  lowest: Int,
  highest: Int,
) {
  require is_split(items, low, high, direction), keys_within(items, lowest, highest)
  claim keys_within(low, lowest, highest),
    keys_within(high, lowest, highest),
    low.size + high.size == items.size

  orders.sorted_within(low, direction, lowest, highest)
  orders.sorted_within(high, direction, lowest, highest)
}

proof fn split_left<T: Owned>(
  left: [Item<T>],
  right: [Item<T>],
  low: [Item<T>],
  rest: [Item<T>],
  middle: Int,
  is_fork: Bool,
  direction: Direction,
) {
  require can_branch(left, right, middle, is_fork), is_fork or direction is :ascending
  require is_split(left, low, rest, direction)
  claim can_branch(rest, right, middle, is_fork),
    is_split(left + right, low, rest + right, direction)
  claim low.size + rest.size == left.size

  if is_fork {
    split_within(left, low, rest, direction, lowest_under(middle), middle - 1)
  }

  split_between(left, right, middle, is_fork, direction)
  split_between(rest, right, middle, is_fork, direction)
}

proof fn split_right<T: Owned>(
  left: [Item<T>],
  right: [Item<T>],
  rest: [Item<T>],
  high: [Item<T>],
  middle: Int,
  is_fork: Bool,
  direction: Direction,
) {
  require can_branch(left, right, middle, is_fork), is_fork or direction is :ascending
  require is_split(right, rest, high, direction)
  claim can_branch(left, rest, middle, is_fork),
    is_split(left + right, left + rest, high, direction)
  claim rest.size + high.size == right.size

  if is_fork {
    split_within(right, rest, high, direction, middle, highest_under(middle))
  }

  split_between(left, right, middle, is_fork, direction)
  split_between(left, rest, middle, is_fork, direction)
}
