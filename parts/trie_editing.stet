// Adds one item to a trie, or removes one.
part of tries

// Adds an item. If some have its key, `choose` gets the range of their ranks, and returns its own.
//
// This and `remove` change the tallies on their way down, and then edit a leaf. Where that would
// break the trie's shape, they stop, and do the rest by splitting and merging.
pub fn Forest.insert(edit self, edit trie: Trie, take item: Item<T>, choose: fn(Int, Int) -> Int) {
  spec items = (old self).items_of(old trie)
  spec ties_start = count_below(items, old item.key)
  spec ties_end = count_below(items, old item.key + 1)
  spec goal = if ties_start == ties_end { ties_start } else { choose(ties_start, ties_end) }
  proved require @is_valid(), 0 < items.size < max_size, ties_start <= goal <= ties_end
  claim @trades(old self, (old trie, none), (trie, none))
  claim identical(@items_of(trie), items[..goal] + [item] + items[goal..])

  key = item.key
  added = Tally.of_key(key)
  var here = trie, parent: Node? = none, start = 0
  trie.tally += added
  while here.root.is_fork() and is_under(key, @branch(here.root).pivot) {
    goes_right = key >= @branch(here.root).pivot
    start += if goes_right { @branch(here.root).left_tally.size() } else { 0 }
    (parent, here) = (here.root, @step_down(here, goes_right, added))
  }

  (low, high) = @ranks_of_key(here, key)
  var rank = if low == high { low } else { choose(start + low, start + high) - start }
  while here.root.is_ties() and low < high {
    left_size = @branch(here.root).left_tally.size()
    goes_right = rank > left_size
    near_size = if goes_right { here.size() - left_size } else { left_size }
    if outweighs(near_size + 1, here.size() - near_size) { break }
    rank -= if goes_right { left_size } else { 0 }
    (parent, here) = (here.root, @step_down(here, goes_right, added))
  }

  if here.root.is_leaf() and here.size() < @leaf_limit {
    return @leaf(here.root).insert(rank, item)
  }

  (before, after) = @split_at(here, :ascending, rank)
  var grown = @plant(Leaf.new([item]))
  if before is some(earlier) { grown = @zip(earlier, grown) }
  if after is some(later) { grown = @zip(grown, later) }
  @relink(edit trie, parent, here.root, grown.root)
}

// Takes an item out of a trie that has others too.
pub fn Forest.remove(edit self, edit trie: Trie, spot: Spot) -> Item<T> {
  require trie.size() > 1

  change = -Tally.of_key(@item(spot).key)
  var here = trie, parent: Node? = none, rank = spot.rank
  trie.tally += change
  while not here.root.is_leaf() {
    left_size = @branch(here.root).left_tally.size()
    goes_right = rank >= left_size
    near_size = if goes_right { here.size() - left_size } else { left_size }
    is_tipped = here.root.is_ties() & outweighs(here.size() - near_size, near_size - 1)
    if is_tipped | (near_size == 1) | @is_too_few_to_branch(here.size() - 1) { break }
    rank -= if goes_right { left_size } else { 0 }
    (parent, here) = (here.root, @step_down(here, goes_right, change))
  }

  if here.root.is_leaf() { return @leaf(here.root).remove(rank) }

  (before, rest) = @split_at(here, :ascending, rank)
  (single, after) = @split_at(rest else panic("it has the item"), :ascending, 1)
  item = @uproot(single else panic("it's the item"))
  shrunk = if before is some(a) and after is some(b) { @merge(a, b) } else { before else after }
  @relink(edit trie, parent, here.root, shrunk?.root else panic("a branch has several items"))
  item
}

// Takes the item out of a trie that has just one.
pub fn Forest.uproot(edit self, trie: Trie) -> Item<T> {
  require trie.size() == 1
  proved require @is_valid(), @has(trie)
  claim @trades(old self, (trie, none), (none, none)),
    identical(result, (old self).items_of(trie)[0])

  proof {
    root_facts(self, trie)
    if not trie.root.is_leaf() { branch_facts(self, trie.root) }
  }

  var leaf = @release_leaf(trie)
  leaf.remove(0)
}

// Returns one child of a branch as it is now, and counts a change that's about to be made in it.
inline fn Forest.step_down(edit self, trie: Trie, goes_right: Bool, change: Tally) -> Trie {
  (left, right) = @children(trie)
  @branch(trie.root).left_tally += if goes_right { Tally(0) } else { change }
  if goes_right { right } else { left }
}

// Puts a node where another was, as a branch's child or else as the trie's root.
fn Forest.relink(edit self, edit trie: Trie, parent: Node?, was: Node, node: Node) {
  if parent is some(above) {
    edit branch = @branch(above)
    if branch.left == was { branch.left = node } else { branch.right = node }
  } else {
    trie.root = node
  }
}

// Returns the ranks of the items with a key, in any trie but a fork that the key is under. If there
// are none, both are the rank that one would get.
inline fn Forest.ranks_of_key(self, trie: Trie, key: Int) -> (Int, Int) {
  if trie.root.is_leaf() { return @leaf(trie.root).indexes_of(key) }

  middle = @branch(trie.root).pivot
  (if key > middle { trie.size() } else { 0 }, if key < middle { 0 } else { trie.size() })
}
