// Reads a trie's items, keys and totals.
part of tries

// Where an item is kept, until the forest is next changed.
pub type Spot { leaf: Node, index: Int, pub readonly rank: Int, found: Reach }

pub fn Forest.item(self, spot: Spot) -> read Item<T> { @leaf(spot.leaf).items[spot.index] }

// Starts to load the items that `remove` would move.
pub fn Forest.prefetch_from(self, spot: Spot) {
  leaves.prefetch(@leaf(spot.leaf).items[spot.index..])
}

// Finds the item that's `offset` items into a window.
pub fn Forest.locate(self, trie: Trie, window: Window, offset: Int) -> Spot {
  spec items = @items_of(trie)
  proved require @can_read(trie, window), 0 <= offset < window.high - window.low
  claim @has_spot(trie, result), result.rank == window.item_rank(items, offset)

  rank = window.rank(offset)
  found = @descend(trie, rank)
  proof found_facts(self, items, found)

  if found.node.is_ties() {
    exact = window.among_ties(rank, found.start, found.end).0
    leaf = @descend_ties(found, exact, proof_only(items))

    return Spot { leaf: leaf.node, index: exact - leaf.start, rank: exact, found }
  }

  (start, end) = ties_around(@leaf(found.node).items, rank - found.start)
  exact = window.among_ties(rank, found.start + start, found.start + end).0

  Spot { leaf: found.node, index: exact - found.start, rank: exact, found }
}

// A node, and the ranks that lie under it.
type Reach { node: Node, start: Int, end: Int }

fn Trie.whole(self) -> Reach { Reach { node: @root, start: 0, end: @size() } }

// Goes down to the leaf or the tree of ties that has a rank.
inline fn Forest.descend(self, trie: Trie, rank: Int) -> Reach {
  spec items = @items_of(trie)
  proved require @is_valid(), 0 <= rank < items.size
  claim @is_found(items, result), result.start <= rank < result.end

  var reach = trie.whole()
  while reach.node.is_fork() {
    invariant @reaches(items, reach),
      is_closed(items, reach.start, reach.end),
      reach.start <= rank < reach.end

    proof step_facts(self, items, reach)
    reach = @step_toward(reach, rank)
  }

  reach
}

// Goes down a tree of ties, to the leaf that has a rank.
inline fn Forest.descend_ties(
  self,
  top: Reach,
  rank: Int,
  items: ProofOnly<List<Item<T>>>,
) -> Reach {
  proved require @is_valid(), @reaches(items, top), top.start <= rank < top.end
  claim @reaches(items, result),
    result.node.is_leaf(),
    top.start <= result.start <= rank < result.end <= top.end

  var reach = top
  while not reach.node.is_leaf() {
    proof step_facts(self, items, reach)
    reach = @step_toward(reach, rank)
  }

  reach
}

inline fn Forest.step_toward(self, reach: Reach, rank: Int) -> Reach {
  Branch { left_tally, left, right, .. } = @branch(reach.node)
  middle = reach.start + left_tally.size()
  (node, start, end) = if rank < middle {
    (left, reach.start, middle)
  } else {
    (right, middle, reach.end)
  }

  Reach { node, start, end }
}

pub fn Forest.key_at(self, trie: Trie, rank: Int) -> Int {
  proved require @is_valid(), 0 <= rank < @items_of(trie).size
  claim result == @items_of(trie)[rank].key

  found = @descend(trie, rank)
  proof found_facts(self, @items_of(trie), found)
  @key_in(found, rank)
}

// Returns the keys that are read just before and just after an offset inside a window.
pub fn Forest.keys_at_gap(self, trie: Trie, window: Window, offset: Int) -> (Int, Int) {
  spec items = @items_of(trie)
  proved require @can_read(trie, window), 0 < offset < window.high - window.low
  claim result.0 == window.shows(items)[offset - 1].key, result.1 == window.shows(items)[offset].key

  (before, after) = (window.rank(offset - 1), window.rank(offset))
  found = @descend(trie, before)
  proof {
    found_facts(self, items, found)
    windows.shown_key(window, items, offset - 1)
    windows.shown_key(window, items, offset)
  }

  (@key_in(found, before), @key_from(trie, found, after))
}

// Returns the key at an offset in a window, which is quick if that's near a spot in the same trie.
pub inline fn Forest.key_near(self, trie: Trie, spot: Spot, window: Window, offset: Int) -> Int {
  proved require @can_read(trie, window),
    @has_spot(trie, spot),
    0 <= offset < window.high - window.low
  claim result == window.shows(@items_of(trie))[offset].key

  proof windows.shown_key(window, @items_of(trie), offset)

  @key_from(trie, spot.found, window.rank(offset))
}

inline fn Forest.key_from(self, trie: Trie, found: Reach, rank: Int) -> Int {
  proved require @is_valid(), @is_found(@items_of(trie), found), 0 <= rank < @items_of(trie).size
  claim result == @items_of(trie)[rank].key

  proof found_facts(self, @items_of(trie), found)
  if found.start <= rank < found.end { @key_in(found, rank) } else { @key_at(trie, rank) }
}

// Starts to load the leaf that has a rank's key, unless the key is known without it.
pub fn Forest.prefetch(self, trie: Trie, rank: Int) {
  proved require @is_valid(), 0 <= rank < @items_of(trie).size

  found = @descend(trie, rank)
  if not found.node.is_leaf() { return }

  // A total is counted from the nearer end of the leaf, and a grid often asks for one next.
  items = @leaf(found.node).items
  index = rank - found.start
  (start, end) = if 2 * index <= items.size { (0, index + 1) } else { (index, items.size) }
  leaves.prefetch(items[start..end])
}

// Whether the items of two ranks have the same key. It seldom has to read a leaf to say no.
pub fn Forest.are_tied(self, trie: Trie, low: Int, high: Int) -> Bool {
  spec items = @items_of(trie)
  proved require @is_valid(), 0 <= low <= high < items.size
  claim result == (items[low].key == items[high].key)

  var found = trie.whole()
  proof root_facts(self, trie)
  while found.node.is_fork() {
    invariant @reaches(items, found),
      is_closed(items, found.start, found.end),
      found.start <= low,
      high < found.end

    proof step_facts(self, items, found)
    found = @step_toward(found, low)
    if found.end <= high { return false }
  }

  proof found_facts(self, items, found)
  @key_in(found, low) == @key_in(found, high)
}

// Returns the key of a rank in a leaf or a tree of ties.
inline fn Forest.key_in(self, found: Reach, rank: Int) -> Int {
  Reach { node, start, .. } = found
  if node.is_leaf() { @leaf(node).items[rank - start].key } else { @branch(node).pivot }
}

// Returns the total of the keys of the ranks from `low` up to `high`.
pub fn Forest.total(self, trie: Trie, low: Int, high: Int) -> i128 {
  spec items = @items_of(trie)
  proved require @is_valid(), @has(trie), 0 <= low <= high <= items.size
  claim result == key_total(items[low..high])

  (lower, upper) = (@measure(trie, low), @measure(trie, high))
  @total_below(upper, high, proof_only(items)) - @total_below(lower, low, proof_only(items))
}

// A node, with tallies of all the items below its ranks, and of those and its own.
type Measure { node: Node, below: Tally, through: Tally }

// Goes down to the leaf or the tree of ties that has a rank, unless that's at an end of the trie.
inline fn Forest.measure(self, trie: Trie, rank: Int) -> Measure {
  spec items = @items_of(trie)
  proved require @is_valid(), @has(trie), 0 <= rank <= items.size
  claim @can_total(items, result, rank)

  var node = trie.root, below = Tally(0), through = trie.tally
  if rank == 0 or rank == trie.size() { return Measure { node, below, through } }

  while node.is_fork() {
    proof measure_step(self, items, Measure { node, below, through })
    Branch { left_tally, left, right, .. } = @branch(node)
    middle = below + left_tally
    (node, below, through) = if rank < middle.size() {
      (left, below, middle)
    } else {
      (right, middle, through)
    }
  }

  Measure { node, below, through }
}

inline fn Forest.total_below(
  self,
  measure: Measure,
  rank: Int,
  all: ProofOnly<List<Item<T>>>,
) -> i128 {
  proved require @is_valid(), @can_total(all, measure, rank)
  claim result == key_total(all[..rank])

  proof measure_facts(self, all, measure, rank)
  Measure { node, below, through } = measure
  (under, over) = (rank - below.size(), through.size() - rank)
  if under == 0 { return below.total() }
  if over == 0 { return through.total() }
  if node.is_ties() { return below.total() + i128(@branch(node).pivot) * under }

  // It counts from the nearer end of the leaf.
  items = @leaf(node).items
  (if under <= over {
    below + tally_of(items[..under])
  } else {
    through - tally_of(items[under..])
  }).total()
}

// Adds to `out` a window's items from offset `start` up to `end`.
pub fn Forest.collect<T: Owned + Copy>(
  self,
  trie: Trie,
  window: Window,
  start: Int,
  end: Int,
  edit out: List<Item<T>>,
) {
  spec all = @items_of(trie)
  proved require @can_read(trie, window), 0 <= start <= end <= window.high - window.low
  claim identical(out, old out + window.shows(all)[start..end])

  var offset = start
  while offset < end {
    invariant start <= offset <= end, identical(out, old out + window.shows(all)[start..offset])

    spec (done, from) = (out, offset)
    rank = window.rank(offset)
    found = @descend(trie, rank)
    proof found_facts(self, all, found)
    if found.node.is_leaf() {
      items = @leaf(found.node).items
      in_leaf = window.from(found.start)
      offset += leaves.collect(items, in_leaf, offset, end, edit out)
      prove every at in done.size..out.size {
        identical(out[at], window.shows(all)[from + at - done.size])
      } by {
        read_in_leaf(all, found.start, found.end, window, in_leaf, from + at - done.size, out[at])
      }

      continue
    }

    (exact, ties_left) = window.among_ties(rank, found.start, found.end)
    leaf = @descend_ties(found, exact, proof_only(all))
    proof leaf_facts(self, all, leaf)
    ties = @leaf(leaf.node).items[exact - leaf.start..].first_items(min(ties_left, end - offset))
    out.extend(ties)
    offset += ties.size
    prove every at in from..offset { identical(window.shows(all)[at], all[exact + at - from]) } by {
      windows.shown_item(window, all, at, found.start, found.end)
    }
  }
}

// The same, for just their keys.
pub fn Forest.collect_keys(
  self,
  trie: Trie,
  window: Window,
  start: Int,
  end: Int,
  edit out: List<Int>,
) {
  spec all = @items_of(trie)
  proved require @can_read(trie, window), 0 <= start < end <= window.high - window.low
  claim out == old out + keys_of(window.shows(all)[start..end])

  var found = @descend(trie, window.rank(start))
  for offset in start..end {
    invariant @is_found(all, found), out == old out + keys_of(window.shows(all)[start..offset])

    rank = window.rank(offset)
    if not found.start <= rank < found.end { found = @descend(trie, rank) }
    proof {
      found_facts(self, all, found)
      windows.shown_key(window, all, offset)
    }

    out.push(@key_in(found, rank))
  }
}
