// What's true of a forest between calls. Only the proofs use this.
//
// The forest notes each node's items and its parent. A node then only has to agree with its
// children, and a call that takes some tries apart can't disturb any other.
part of tries

// Returns a trie's items in order of rank, or none of them if it isn't a whole trie of this forest.
pub spec fn Forest.items_of(self, trie: Trie?) -> [Item<T>] {
  opaque

  claim result.size <= max_size
  claim if result.size > 0 { trie is some(found) and found.size() == result.size }

  found = trie else return []
  items = @items_at(found.root)
  is_whole = not @parents.has(found.root) and not @open.has(found.root)
  if is_whole and items.size <= max_size and found.tally.counts(items) { items } else { [] }
}

pub spec fn Forest.has(self, trie: Trie?) -> Bool { @items_of(trie).size > 0 }

pub spec fn Forest.is_valid(self) -> Bool {
  opaque
  @leaves.is_valid() and @branches.is_valid() and every node: Node { @is_sound(node) }
}

// Whether a call has used up some tries, made others, and left all the rest as they were.
pub spec fn Forest.trades(
  self,
  before: Forest<T>,
  used: (Trie?, Trie?),
  made: (Trie?, Trie?),
) -> Bool {
  identical(@open, before.open) and @keeps(before, used, made)
}

spec fn Forest.keeps(self, before: Forest<T>, used: (Trie?, Trie?), made: (Trie?, Trie?)) -> Bool {
  @is_valid()
    and (made.0 is none or (@has(made.0) and made.0 != made.1))
    and (made.1 is none or @has(made.1))
    and every other: Trie {
      if before.has(other) and other != used.0 and other != used.1 {
        identical(@items_of(other), before.items_of(other)) and other != made.0 and other != made.1
      }
    }
}

// Whether two tries can be made into one.
pub spec fn Forest.can_join(self, a: Trie, b: Trie) -> Bool {
  @is_valid()
    and @has(a)
    and @has(b)
    and a != b
    and @items_of(a).size + @items_of(b).size <= max_size
}

pub spec fn Forest.can_read(self, trie: Trie, window: Window) -> Bool {
  @is_valid() and window.fits(@items_of(trie).size)
}

// Whether a spot is where a trie keeps the item of its rank.
pub spec fn Forest.has_spot(self, trie: Trie, spot: Spot) -> Bool {
  items = @items_of(trie)
  0 <= spot.rank < items.size
    and @is_found(items, spot.found)
    and @leaves.slots.get(u32(spot.leaf) >> 1) is some(leaf)
    and 0 <= spot.index < leaf.items.size
    and identical(leaf.items[spot.index], items[spot.rank])
}

spec fn Forest.reaches(self, items: [Item<T>], reach: Reach) -> Bool {
  0 <= reach.start < reach.end <= items.size <= max_size
    and @is_settled(reach.node)
    and identical(@items_at(reach.node), items[reach.start..reach.end])
}

// Whether no key of a range has a tie outside it.
spec fn is_closed<T: Owned>(items: [Item<T>], start: Int, end: Int) -> Bool {
  0 <= start < end <= items.size
    and (start == 0 or items[start - 1].key < items[start].key)
    and (end == items.size or items[end - 1].key < items[end].key)
}

spec fn Forest.is_found(self, items: [Item<T>], reach: Reach) -> Bool {
  @reaches(items, reach) and is_closed(items, reach.start, reach.end) and not reach.node.is_fork()
}

spec fn Forest.measures(self, items: [Item<T>], measure: Measure) -> Bool {
  (start, end) = (measure.below.size(), measure.through.size())
  @reaches(items, Reach { node: measure.node, start, end })
    and measure.below.counts(items[..start])
    and measure.through.counts(items[..end])
}

spec fn Forest.can_total(self, items: [Item<T>], measure: Measure, rank: Int) -> Bool {
  (start, end) = (measure.below.size(), measure.through.size())
  @measures(items, measure)
    and (rank == start or rank == end or (start < rank < end and not measure.node.is_fork()))
}

spec fn Forest.items_at(self, node: Node) -> [Item<T>] { @contents.get(node) else [] }

// Whether a node is in use, and no edit is going on under it.
spec fn Forest.is_settled(self, node: Node) -> Bool { @contents.has(node) and not @open.has(node) }

spec fn Forest.branch_at(self, node: Node) -> Branch {
  @branches.slots.get(u32(node) >> 2)
    else Branch { left_tally: Tally(0), pivot: 0, left: node, right: node }
}

spec fn Forest.is_sound(self, node: Node) -> Bool {
  opaque
  if not @contents.has(node) { return not @parents.has(node) and not @open.has(node) }

  items = @items_at(node)
  if not (0 < items.size <= max_size and is_ranked(items)) { return false }
  if node.is_leaf() {
    slot = u32(node) >> 1
    return @leaves.has(slot) and identical(@leaves.slots[slot].items, items) and not @open.has(node)
  }

  branch = @branch_at(node)
  @branches.has(u32(node) >> 2)
    and not @contents.has(Node(u32(node) ^ 2))
    and branch.left != branch.right
    and divides(branch.left_tally, branch.pivot, node.is_fork(), items)
    and @is_child(branch.left, node, left_of(branch.left_tally, items))
    and @is_child(branch.right, node, right_of(branch.left_tally, items))
    and if @open.get(node) is some(opening) {
      identical(opening.items, items)
        and opening.branch == branch
        and opening.parent == @parents.get(node)
    } else {
      true
    }
}

spec fn Forest.is_child(self, child: Node, parent: Node, items: [Item<T>]) -> Bool {
  if @open.get(parent) is some(opening) and opening.hole == child { return true }
  @parents.get(child) == parent
    and @contents.has(child)
    and identical(@items_at(child), items)
    and (@open.has(parent) or not @open.has(child))
}

spec fn is_ranked<T: Owned>(items: [Item<T>]) -> Bool {
  opaque
  in_order(items, :ascending)
}

spec fn left_of<T: Owned>(left_tally: Tally, items: [Item<T>]) -> [Item<T>] {
  opaque
  items[..min(left_tally.size(), items.size)]
}

spec fn right_of<T: Owned>(left_tally: Tally, items: [Item<T>]) -> [Item<T>] {
  opaque
  items[min(left_tally.size(), items.size)..]
}

spec fn divides<T: Owned>(left_tally: Tally, middle: Int, is_fork: Bool, items: [Item<T>]) -> Bool {
  opaque
  (left, right) = (left_of(left_tally, items), right_of(left_tally, items))
  left.size > 0
    and right.size > 0
    and left_tally.counts(left)
    and can_branch(left, right, middle, is_fork)
}

// Whether the keys on each side are those that a branch with this pivot may have.
spec fn can_branch<T: Owned>(
  left: [Item<T>],
  right: [Item<T>],
  middle: Int,
  is_fork: Bool,
) -> Bool {
  if is_fork {
    keys_within(left, lowest_under(middle), middle - 1)
      and keys_within(right, middle, highest_under(middle))
  } else {
    keys_within(left, middle, middle) and keys_within(right, middle, middle)
  }
}

spec fn Forest.is_tied(self, trie: Trie, key: Int) -> Bool {
  keys_within(@items_of(trie), key, key)
}

spec fn Forest.spans(self, trie: Trie, span: Span) -> Bool {
  items = @items_of(trie)
  if trie.root.is_leaf() {
    items.size > 0 and span.low == items[0].key and span.high == items[items.size - 1].key
  } else {
    span.high == @branch_at(trie.root).pivot and span.low == span.high - Int(trie.root.is_fork())
  }
}

// Whether a fork with this pivot could have all these items, and on which side.
spec fn lies<T: Owned>(items: [Item<T>], side: Side, middle: Int) -> Bool {
  opaque
  (lowest, highest) = (lowest_under(middle), highest_under(middle))
  match side {
    :below => keys_within(items, lowest, middle - 1)
    :above => keys_within(items, middle, highest)
    :across => keys_within(items, lowest, highest)
      and items.size > 0
      and items[0].key < middle <= items[items.size - 1].key
  }
}

spec fn keys_below<T: Owned>(items: [Item<T>], middle: Int) -> [Item<T>] {
  opaque
  items[..count_below(items, middle)]
}

spec fn keys_from<T: Owned>(items: [Item<T>], middle: Int) -> [Item<T>] {
  opaque
  items[count_below(items, middle)..]
}

spec fn are_halves<T: Owned>(
  low: [Item<T>],
  high: [Item<T>],
  items: [Item<T>],
  middle: Int,
) -> Bool {
  identical(low + high, items) and can_branch(low, high, middle, true)
}

// Whether reading two tries one after the other, in a direction, is like reading this one.
spec fn is_split<T: Owned>(
  items: [Item<T>],
  low: [Item<T>],
  high: [Item<T>],
  direction: Direction,
) -> Bool {
  if direction is :ascending {
    identical(items, low + high)
  } else {
    identical(sorted(items, direction), sorted(high, direction) + sorted(low, direction))
  }
}

// A branch that an edit has passed on its way down. It already counts the change, and the child
// that's being changed is its hole.
spec data Opening<T: Owned> { items: List<Item<T>>, branch: Branch, parent: Node?, hole: Node? }
