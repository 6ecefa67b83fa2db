// Adds one item to a trie, removes one, or exchanges one.
part of tries

// Where a new item goes among its ties. Read in one direction, the trie would have `ahead` items
// before it, if it weren't that the keys have to stay in order, and that `tied` ties come first.
pub data Seat { direction: Direction = :ascending, ahead: Int, tied: Int = 0 }

// Returns the rank of a seat, given the ranks of its ties.
fn Seat.rank(self, trie_size: Int, low: Int, high: Int) -> Int {
  ahead_of_ties = if @direction is :ascending { low } else { trie_size - high }
  low + max(@ahead - ahead_of_ties, @tied).clamp(0, high - low)
}

// The same, going by all the trie's items.
pub spec fn Seat.rank_in<T: Owned>(self, items: [Item<T>], key: Int) -> Int {
  (low, high) = (count_below(items, key), count_below(items, key + 1))
  ahead_of_ties = if @direction is :ascending { low } else { items.size - high }
  max(low, min(low + max(@ahead - ahead_of_ties, @tied), high))
}

// Adds an item.
//
// This and `remove` change the tallies on their way down, and then edit a leaf. Where that would
// break the trie's shape, they stop, and do the rest by splitting and merging.
pub fn Forest.insert(edit self, edit trie: Trie, take item: Item<T>, seat: Seat) {
  spec items = (old self).items_of(old trie)
  spec ties_start = count_below(items, old item.key)
  spec ties_end = count_below(items, old item.key + 1)
  spec goal = seat.rank_in(items, old item.key)
  proved require @is_valid(), 0 < items.size < max_size
  claim @trades(old self, (old trie, none), (trie, none))
  claim identical(@items_of(trie), items[..goal] + [item] + items[goal..])

  spec way = Way<T> { before: self, top: trie, top_rank: goal, gone: [], added: [item] }
  proof insertion_fits(way)

  (key, size) = (item.key, trie.size())
  added = Tally.of_key(key)
  var here = trie, parent: Node? = none, start = 0
  trie.tally += added
  while here.root.is_fork() and is_under(key, @branch(here.root).pivot) {
    // The branches that it has passed already count the item, and `here` is a trie by itself.
    invariant @is_on(way, parent, here, goal - start)
    invariant count_below(@items_of(here), key) == ties_start - start
    invariant count_below(@items_of(here), key + 1) == ties_end - start

    proof counts_in_branch(self, here, key)
    goes_right = key >= @branch(here.root).pivot
    skipped = if goes_right { @branch(here.root).left_tally.size() } else { 0 }
    (parent, here) =
      (here.root, @step_down(here, goes_right, added, proof_only((way, parent, goal - start))))
    start += skipped
  }

  (low, high) = @ranks_of_key(here, key)
  var rank = seat.rank(size, start + low, start + high) - start
  while here.root.is_ties() and low < high {
    invariant @is_on(way, parent, here, rank)
    invariant if low < high and not here.root.is_leaf() { @is_tied(here, key) }

    proof tied_in_branch(self, here, key)
    left_size = @branch(here.root).left_tally.size()
    goes_right = rank > left_size
    near_size = if goes_right { here.size() - left_size } else { left_size }
    if outweighs(near_size + 1, here.size() - near_size) { break }
    (parent, here) =
      (here.root, @step_down(here, goes_right, added, proof_only((way, parent, rank))))
    rank -= if goes_right { left_size } else { 0 }
  }

  grown = @insert_at(here, rank, item)
  @relink(edit trie, parent, here.root, grown, proof_only(way))
}

// Adds an item at a rank where it keeps the keys in order.
inline fn Forest.insert_at(edit self, trie: Trie, rank: Int, take item: Item<T>) -> Trie {
  spec items = (old self).items_of(trie)
  spec goal = items[..rank] + [old item] + items[rank..]
  proved require @is_valid(), 0 < items.size < max_size, 0 <= rank <= items.size, is_ranked(goal)
  claim @trades(old self, (trie, none), (result, none)), identical(@items_of(result), goal)

  proof root_facts(self, trie)

  if trie.root.is_leaf() and trie.size() < @leaf_limit {
    with_item = Trie { root: trie.root, tally: trie.tally + Tally.of_key(item.key) }
    @leaf(trie.root).insert(rank, item)
    @contents = proof_only(@contents.with_entry(trie.root, goal))
    proof leaf_stored(old self, self, trie, with_item, goal)
    return with_item
  }

  proof {
    orders.sorted_already(goal, :ascending)
    front_is_sorted(items[..rank] + [item], items[rank..])
  }

  (before, after) = @split_at(trie, :ascending, rank)
  var grown = @plant(Leaf.new([item]))
  if before is some(earlier) { grown = @zip(earlier, grown) }
  prove identical(@items_of(grown), items[..rank] + [old item])
  if after is some(later) { grown = @zip(grown, later) }
  grown
}

// Takes an item out of a trie that has others too.
pub fn Forest.remove(edit self, edit trie: Trie, spot: Spot) -> Item<T> {
  spec items = (old self).items_of(old trie)
  require trie.size() > 1
  proved require @is_valid(), @has_spot(trie, spot)
  claim @trades(old self, (old trie, none), (trie, none)), identical(result, items[spot.rank])
  claim identical(@items_of(trie), items[..spot.rank] + items[spot.rank + 1..])

  spec way = Way<T> {
    before: self,
    top: trie,
    top_rank: spot.rank,
    gone: [items[spot.rank]],
    added: [],
  }

  proof removal_fits(way)

  change = -Tally.of_key(@item(spot).key)
  var here = trie, parent: Node? = none, rank = spot.rank
  trie.tally += change
  while not here.root.is_leaf() {
    invariant @is_on(way, parent, here, rank)

    left_size = @branch(here.root).left_tally.size()
    goes_right = rank >= left_size
    near_size = if goes_right { here.size() - left_size } else { left_size }
    is_tipped = here.root.is_ties() & outweighs(here.size() - near_size, near_size - 1)
    if is_tipped | (near_size == 1) | @is_too_few_to_branch(here.size() - 1) { break }
    (parent, here) =
      (here.root, @step_down(here, goes_right, change, proof_only((way, parent, rank))))
    rank -= if goes_right { left_size } else { 0 }
  }

  (shrunk, item) = @remove_at(here, rank)
  @relink(edit trie, parent, here.root, shrunk, proof_only(way))
  item
}

inline fn Forest.remove_at(edit self, trie: Trie, rank: Int) -> (Trie, Item<T>) {
  spec items = (old self).items_of(trie)
  spec goal = items[..rank] + items[rank + 1..]
  proved require @is_valid(), items.size > 1, 0 <= rank < items.size
  claim @trades(old self, (trie, none), (result.0, none))
  claim identical(@items_of(result.0), goal), identical(result.1, items[rank])

  proof {
    root_facts(self, trie)
    orders.sorted_already(goal, :ascending)
  }

  if trie.root.is_leaf() {
    removed = @leaf(trie.root).remove(rank)
    without = Trie { root: trie.root, tally: trie.tally - Tally.of_key(removed.key) }
    @contents = proof_only(@contents.with_entry(trie.root, goal))
    proof leaf_stored(old self, self, trie, without, goal)

    return (without, removed)
  }

  (before, rest) = @split_at(trie, :ascending, rank)
  (single, after) = @split_at(rest else panic("it has the item"), :ascending, 1)
  prove identical(@items_of(after), items[rank + 1..]), identical(@items_of(before), items[..rank])
  item = @uproot(single else panic("it's the item"))
  shrunk = if before is some(a) and after is some(b) { @merge(a, b) } else { before else after }
  (shrunk else panic("a branch has several items"), item)
}

// Puts an item in the place of one with the same key, and returns that.
pub fn Forest.exchange(edit self, trie: Trie, spot: Spot, take item: Item<T>) -> Item<T> {
  spec items = (old self).items_of(trie)
  proved require @is_valid(), @has_spot(trie, spot), item.key == items[spot.rank].key
  claim @trades(old self, (trie, none), (trie, none)), identical(result, items[spot.rank])
  claim identical(@items_of(trie), items[..spot.rank] + [item] + items[spot.rank + 1..])

  spec way = Way<T> {
    before: self,
    top: trie,
    top_rank: spot.rank,
    gone: [items[spot.rank]],
    added: [item],
  }

  proof {
    trie_facts(self, trie)
    removal_fits(way)
  }

  var top = trie, here = trie, parent: Node? = none, rank = spot.rank
  while not here.root.is_leaf() {
    invariant @is_on(way, parent, here, rank), parent is not none or here == trie

    left_size = @branch(here.root).left_tally.size()
    goes_right = rank >= left_size
    (parent, here) =
      (here.root, @step_down(here, goes_right, Tally(0), proof_only((way, parent, rank))))
    rank -= if goes_right { left_size } else { 0 }
  }

  spec at_leaf = self
  spec goal = way.applied(@items_of(here), rank)
  proof root_facts(self, here)

  old_item = @leaf(here.root).exchange(rank, item)
  @contents = proof_only(@contents.with_entry(here.root, goal))
  proof {
    spliced_total(at_leaf.items_of(here), rank, way.gone, way.added)
    leaf_stored(at_leaf, self, here, here, goal)
  }

  @relink(edit top, parent, here.root, here, proof_only(way))
  old_item
}

// Takes the item out of a trie that has just one.
pub fn Forest.uproot(edit self, trie: Trie) -> Item<T> {
  require trie.size() == 1
  proved require @is_valid(), @has(trie)
  claim @trades(old self, (trie, none), (none, none)),
    identical(result, (old self).items_of(trie)[0])

  proof {
    if not trie.root.is_leaf() { branch_facts(self, trie.root) }
  }

  var leaf = @release_leaf(trie)
  leaf.remove(0)
}

// Returns one child of a branch as it is now, and counts a change that's about to be made in it.
// The proof is told how the edit got here: from which parent, and the rank that it's heading for.
inline fn Forest.step_down(
  edit self,
  trie: Trie,
  goes_right: Bool,
  change: Tally,
  from: ProofOnly<(Way<T>, Node?, Int)>,
) -> Trie {
  spec items = (old self).items_of(trie)
  spec left_size = (old self).branch_at(trie.root).left_tally.size()
  proved require @can_step(from.0, from.1, trie, from.2, goes_right),
    i128(change) == from.0.change()
  claim @is_on(from.0, trie.root, result, if goes_right { from.2 - left_size } else { from.2 })
  claim left_size < items.size,
    identical(@items_of(result), if goes_right { items[left_size..] } else { items[..left_size] })

  proof branch_facts(self, trie.root)

  (left, right) = @children(trie)
  @branch(trie.root).left_tally += if goes_right { Tally(0) } else { change }
  near = if goes_right { right } else { left }

  spec opening = Opening<T> {
    items: from.0.applied(items, from.2),
    branch: @branch_at(trie.root),
    parent: from.1,
    hole: near.root,
  }

  @contents = proof_only(@contents.with_entry(trie.root, opening.items))
  @parents = proof_only(with_parent(@parents, trie.root, from.1).without(near.root))
  @open = proof_only(with_hole_filled(@open, from.1).with_entry(trie.root, opening))
  proof stepped_down(old self, self, from.0, trie, from.2, goes_right, near, opening)
  near
}

// Ends an edit, by putting its result where a node was, as a branch's child or else as the root.
inline fn Forest.relink(
  edit self,
  edit trie: Trie,
  parent: Node?,
  was: Node,
  made: Trie,
  way: ProofOnly<Way<T>>,
) {
  proved require @keeps(way.before, (way.top, none), (made, none)),
    way.is_at(@open, parent, was, @items_of(made))
  proved require way.is_sound(),
    trie.root == way.top.root,
    i128(trie.tally) == i128(way.top.tally) + way.change()
  claim @trades(way.before, (way.top, none), (trie, none)), identical(@items_of(trie), way.goal())
  claim trie.tally == old trie.tally,
    trie.root == if parent is none { made.root } else { way.top.root }

  if parent is some(above) {
    edit branch = @branch(above)
    if branch.left == was { branch.left = made.root } else { branch.right = made.root }
  } else {
    trie.root = made.root
  }

  @parents = proof_only(with_parent(@parents, made.root, parent))
  @open = proof_only(way.before.open)
  proof relinked(old self, self, way, parent, was, made, trie)
}

// Returns the ranks of the items with a key, in any trie but a fork that the key is under. If there
// are none, both are the rank that one would get.
inline fn Forest.ranks_of_key(self, trie: Trie, key: Int) -> (Int, Int) {
  spec middle = @branch_at(trie.root).pivot
  proved require @is_valid(), @has(trie)
  proved require if trie.root.is_fork() and middle > Int.min_value() {
    not lowest_under(middle) <= key <= highest_under(middle)
  }

  claim result.0 == count_below(@items_of(trie), key),
    result.1 == count_below(@items_of(trie), key + 1)
  claim if result.0 < result.1 and not trie.root.is_leaf() { @is_tied(trie, key) }

  if trie.root.is_leaf() { return @leaf(trie.root).indexes_of(key) }

  proof counts_in_branch(self, trie, key)

  pivot_key = @branch(trie.root).pivot
  (if key > pivot_key { trie.size() } else { 0 }, if key < pivot_key { 0 } else { trie.size() })
}
