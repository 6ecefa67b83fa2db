// Reads a trie's items, keys and totals.
part of tries

// Where an item is kept, until the forest is next changed.
pub type Spot { leaf: Node, index: Int, rank: Int, found: Reach }

// The caller mustn't change the item's key.
pub fn Forest.item(self, spot: Spot) -> edit Item<T> { @leaf(spot.leaf).item(spot.index) }

// Starts to load the items that `remove` would move.
pub fn Forest.prefetch_from(self, spot: Spot) {
  leaves.prefetch(@leaf(spot.leaf).items[spot.index..])
}

// Finds the item that's `offset` items into a window.
pub fn Forest.locate(self, trie: Trie, window: Window, offset: Int) -> Spot {
  rank = window.rank(offset)
  found = @descend(trie.whole(), rank, Node.is_fork)
  if found.node.is_ties() {
    exact = window.among_ties(rank, found.start, found.end).0
    leaf = @descend(found, exact, Node.is_ties)
    return Spot { leaf: leaf.node, index: exact - leaf.start, rank: exact, found }
  }

  (start, end) = ties_around(@leaf(found.node).items, rank - found.start)
  exact = window.among_ties(rank, found.start + start, found.start + end).0
  Spot { leaf: found.node, index: exact - found.start, rank: exact, found }
}

// A node, and the ranks that lie under it.
type Reach { node: Node, start: Int, end: Int }

fn Trie.whole(self) -> Reach { Reach { node: @root, start: 0, end: @size() } }

// Goes down toward a rank, through one kind of branch.
inline fn Forest.descend(self, top: Reach, rank: Int, is_passed: fn(Node) -> Bool) -> Reach {
  var reach = top
  while is_passed(reach.node) { reach = @step_toward(reach, rank) }
  reach
}

inline fn Forest.step_toward(self, reach: Reach, rank: Int) -> Reach {
  Branch { left_tally, left, right, .. } = @branch(reach.node)
  middle = reach.start + left_tally.size()
  (node, start, end) = if rank < middle {
    (left, reach.start, middle)
  } else {
    (right, middle, reach.end)
  }

  Reach { node, start, end }
}

pub fn Forest.key_at(self, trie: Trie, rank: Int) -> Int {
  @key_in(@descend(trie.whole(), rank, Node.is_fork), rank)
}

// Returns the keys that are read just before and just after an offset inside a window.
pub fn Forest.keys_at_gap(self, trie: Trie, window: Window, offset: Int) -> (Int, Int) {
  (before, after) = (window.rank(offset - 1), window.rank(offset))
  found = @descend(trie.whole(), before, Node.is_fork)
  (@key_in(found, before), @key_from(trie, found, after))
}

// Returns the key at an offset in a window, which is quick if that's near a spot in the same trie.
pub inline fn Forest.key_near(self, trie: Trie, spot: Spot, window: Window, offset: Int) -> Int {
  @key_from(trie, spot.found, window.rank(offset))
}

inline fn Forest.key_from(self, trie: Trie, found: Reach, rank: Int) -> Int {
  if found.start <= rank < found.end { @key_in(found, rank) } else { @key_at(trie, rank) }
}

// Starts to load the leaf that has a rank's key, unless the key is known without it.
pub fn Forest.prefetch(self, trie: Trie, rank: Int) {
  found = @descend(trie.whole(), rank, Node.is_fork)
  if not found.node.is_leaf() { return }

  // A total is counted from the nearer end of the leaf, and a grid often asks for one next.
  items = @leaf(found.node).items
  index = rank - found.start
  (start, end) = if 2 * index <= items.size { (0, index + 1) } else { (index, items.size) }
  leaves.prefetch(items[start..end])
}

// Whether the items of two ranks have the same key. It seldom has to read a leaf to say no.
pub fn Forest.are_tied(self, trie: Trie, low: Int, high: Int) -> Bool {
  var found = trie.whole()
  while found.node.is_fork() {
    found = @step_toward(found, low)
    if found.end <= high { return false }
  }

  @key_in(found, low) == @key_in(found, high)
}

// Returns the key of a rank in a leaf or a tree of ties.
inline fn Forest.key_in(self, found: Reach, rank: Int) -> Int {
  Reach { node, start, .. } = found
  if node.is_leaf() { @leaf(node).items[rank - start].key } else { @branch(node).pivot }
}

// Returns the total of the keys of the ranks from `low` up to `high`.
pub fn Forest.total(self, trie: Trie, low: Int, high: Int) -> i128 {
  (lower, upper) = (@measure(trie, low), @measure(trie, high))
  @total_below(upper, high) - @total_below(lower, low)
}

// A node, with tallies of all the items below its ranks, and of those and its own.
type Measure { node: Node, below: Tally, through: Tally }

// Goes down to the leaf or the tree of ties that has a rank, unless that's at an end of the trie.
inline fn Forest.measure(self, trie: Trie, rank: Int) -> Measure {
  var node = trie.root, below = Tally(0), through = trie.tally
  if rank == 0 or rank == trie.size() { return Measure { node, below, through } }

  while node.is_fork() {
    Branch { left_tally, left, right, .. } = @branch(node)
    middle = below + left_tally
    (node, below, through) = if rank < middle.size() {
      (left, below, middle)
    } else {
      (right, middle, through)
    }
  }

  Measure { node, below, through }
}

inline fn Forest.total_below(self, measure: Measure, rank: Int) -> i128 {
  Measure { node, below, through } = measure
  (under, over) = (rank - below.size(), through.size() - rank)
  if under == 0 { return below.total() }
  if over == 0 { return through.total() }
  if node.is_ties() { return below.total() + i128(@branch(node).pivot) * under }

  // It counts from the nearer end of the leaf.
  items = @leaf(node).items
  (if under <= over {
    below + tally_of(items[..under])
  } else {
    through - tally_of(items[under..])
  }).total()
}

// Adds to `out` a window's items from offset `start` up to `end`.
pub fn Forest.collect<T: Owned + Copy>(
  self,
  trie: Trie,
  window: Window,
  start: Int,
  end: Int,
  edit out: List<Item<T>>,
) {
  var offset = start
  while offset < end {
    rank = window.rank(offset)
    found = @descend(trie.whole(), rank, Node.is_fork)
    if found.node.is_leaf() {
      items = @leaf(found.node).items
      offset += leaves.collect(items, window.from(found.start), offset, end, edit out)
      continue
    }

    (exact, ties_left) = window.among_ties(rank, found.start, found.end)
    leaf = @descend(found, exact, Node.is_ties)
    ties = @leaf(leaf.node).items[exact - leaf.start..].first_items(min(ties_left, end - offset))
    out.extend(ties)
    offset += ties.size
  }
}
