// Counted binary tries that can be merged, and split at any position.
//
// A trie only forks where its keys differ, and stops forking once its items fit in a leaf. Items
// that share a key and don't fit hang from a weight-balanced tree, in the order that they have in
// the list. That order is the same in both directions, which is what makes a sort stable.
//
// So no trie is deeper than 64 levels of keys and 75 of ties, and recursing over one is safe.
//
// An item's rank is how many items lie to its left in the trie, so ranks always go up with keys.
import ../rangesort { Item }
import ./leaves { Leaf, ties_around }
import ./orders { count_below, in_order, is_run, key_total, keys_of, keys_within, sorted }
import ./outlines
import ./pivots { highest_under, is_under, lowest_under, pivot }
import ./pools { Pool }
import ./tallies { Tally, tally_of }
import ./windows { Window }

part trie_editing
part trie_reading
part trie_rules
part proofs/editing
part proofs/nodes
part proofs/reading
part proofs/tries

// A tally has to be able to count every item.
pub const max_size = 1 << 31

pub type Direction = ascending | descending

// A node doesn't store its own tally. That's worked out on the way down from the root.
pub type Trie { root: Node, pub readonly tally: Tally }

pub fn Trie.size(self) -> Int { @tally.size() }

// A leaf's index followed by the bit 1, or a branch's followed by 00 for a fork or 10 for ties.
type Node = distinct u32

fn Node.is_leaf(self) -> Bool { self & 1 == 1 }

fn Node.is_fork(self) -> Bool { self & 3 == 0 }

fn Node.is_ties(self) -> Bool { self & 3 == 2 }

// In a fork, the keys on the left are those below the pivot. In a tree of ties, the pivot is the
// one key that they all have, and the earlier items are on the left.
type Branch { left_tally: Tally, pivot: Int, left: Node, right: Node }

// Holds all of one list's tries. A call that returns a trie uses up the ones that it was given.
pub type Forest<T: Owned> {
  // No leaf has more items than this, and every branch has more than half as many.
  leaf_limit: Int where it >= 1,
  leaves: Pool<Leaf<T>>,
  branches: Pool<Branch>,

  // These are for the proofs, and trie_rules.stet says what they mean.
  contents: ProofOnly<SpecMap<Node, List<Item<T>>>> = proof_only(SpecMap()),
  parents: ProofOnly<SpecMap<Node, Node>> = proof_only(SpecMap()),
  open: ProofOnly<SpecMap<Node, Opening<T>>> = proof_only(SpecMap()),
}

pub fn Forest.new(leaf_limit: Int) -> Forest<T> {
  require leaf_limit >= 1
  claim result.is_valid()

  Forest<T> { leaf_limit, leaves: Pool.new(), branches: Pool.new() }
}

// Returns an empty forest to take this one's place.
pub fn Forest.successor(self) -> Forest<T> {
  claim result.is_valid()

  Forest<T> {
    leaf_limit: @leaf_limit,
    leaves: @leaves.successor(),
    branches: @branches.successor(),
  }
}

// Returns the most nodes that it has had at one time, which is what it keeps memory for.
pub fn Forest.peak_nodes(self) -> Int { @leaves.slots.size + @branches.slots.size }

// Returns how many items all its leaves have, whether or not a trie still uses them.
pub fn Forest.items_kept(self) -> Int { @leaves.slots.sum(leaf => leaf.items.size) }

// Returns how many nodes it has ever made. A split or a merge makes one at almost every step, and
// moves at most a few leaves' items for each, so this is a measure of all the work that they've
// done.
pub fn Forest.nodes_made(self) -> Int { @leaves.added + @branches.added }

// Makes a trie of items that are in the list's order.
pub fn Forest.gather(edit self, take items: List<Item<T>>) -> Trie {
  require items.size > 0
  proved require @is_valid(), items.size <= max_size
  claim @trades(old self, (none, none), (result, none)),
    identical(@items_of(result), sorted(items, :ascending))

  orders.sort(edit items, :ascending)
  @build(edit items, 0)
}

// Makes a trie of the sorted items from `start` on, and removes them.
// allow(may-not-terminate): each call has fewer items.
fn Forest.build(edit self, edit items: List<Item<T>>, start: Int) -> Trie {
  proved require @is_valid(), 0 <= start < items.size <= max_size, in_order(items, :ascending)
  claim @trades(old self, (none, none), (result, none))
  claim identical(@items_of(result), (old items)[start..]), identical(items, (old items)[..start])

  size = items.size - start
  if size <= @leaf_limit { return @plant(Leaf.new(items.split_off(start))) }

  (low, high) = (items[start].key, items[items.size - 1].key)
  middle = if low == high { low } else { pivot(low, high) }
  left_size = if low == high {
    size / 2
  } else {
    items[start..].partition_point(item => item.key < middle)
  }

  right = @build(edit items, start + left_size)
  left = @build(edit items, start)
  @store_branch(middle, left, right, is_fork: low < high)
}

// Frees a trie, and adds its items to `out` in order of rank.
// allow(may-not-terminate): each call goes one level down.
pub fn Forest.drain(edit self, trie: Trie, edit out: List<Item<T>>) {
  proved require @is_valid(), @has(trie)
  claim @trades(old self, (trie, none), (none, none)),
    identical(out, old out + (old self).items_of(trie))

  if trie.root.is_leaf() { return out.append(@release_leaf(trie).into_items()) }

  (left, right) = @release(trie)
  @drain(left, edit out)
  @drain(right, edit out)
}

// Moves a trie here from another forest. It keeps its shape, and no leaf's items are touched.
// allow(may-not-terminate): each call goes one level down.
pub fn Forest.transplant(edit self, edit from: Forest<T>, trie: Trie) -> Trie {
  proved require @is_valid(), from.is_valid(), from.has(trie)
  claim @trades(old self, (none, none), (result, none))
  claim from.trades(old from, (trie, none), (none, none))
  claim identical(@items_of(result), (old from).items_of(trie))

  if trie.root.is_leaf() { return @store_leaf(from.release_leaf(trie), trie.tally) }

  middle = from.branch(trie.root).pivot
  (left, right) = from.release(trie)
  (new_left, new_right) = (@transplant(edit from, left), @transplant(edit from, right))
  @store_branch(middle, new_left, new_right, trie.root.is_fork())
}

// Makes one trie of two. Where keys tie, the items of `earlier` come before those of `later`.
// allow(may-not-terminate): `zip` goes one level down, and so does `insert` before it merges.
pub fn Forest.merge(edit self, earlier: Trie, later: Trie) -> Trie {
  spec a = (old self).items_of(earlier)
  spec b = (old self).items_of(later)
  proved require @can_join(earlier, later)
  claim @trades(old self, (earlier, later), (result, none))
  claim identical(@items_of(result), sorted(a + b, :ascending))

  proof {
    trie_facts(self, earlier)
    trie_facts(self, later)
  }

  if later.size() == 1 and @has_place_for(earlier, later) {
    var trie = earlier
    @insert(edit trie, @uproot(later), Seat { ahead: earlier.size() })
    proof merged_with_one(a, b)
    trie
  } else if earlier.size() == 1 and @has_place_for(later, earlier) {
    var trie = later
    @insert(edit trie, @uproot(earlier), Seat { ahead: 0 })
    proof merged_with_one(b, a)
    trie
  } else {
    @zip(earlier, later)
  }
}

// Whether a single item belongs under a trie's root, in which case `insert` is quicker than `zip`.
inline fn Forest.has_place_for(self, trie: Trie, single: Trie) -> Bool {
  if trie.root.is_leaf() { return trie.size() < @leaf_limit }

  (key, middle) = (@leaf(single.root).first_key(), @branch(trie.root).pivot)
  if trie.root.is_fork() { is_under(key, middle) } else { key == middle }
}

// Merges two tries, child by child.
//
// It only goes down to a prefix that both tries have, and leaves one trie with it. A split gives
// both halves at most one prefix for each bit of a key, so the splits pay for the later merges.
fn Forest.zip(edit self, earlier: Trie, later: Trie) -> Trie {
  spec earlier_items = (old self).items_of(earlier)
  spec later_items = (old self).items_of(later)
  proved require @can_join(earlier, later)
  claim @trades(old self, (earlier, later), (result, none))
  claim identical(@items_of(result), sorted(earlier_items + later_items, :ascending))

  if @fit_in_one_leaf(earlier, later) { return @fuse(earlier, later) }

  (a, b) = (@span(earlier), @span(later))
  low = min(a.low, b.low)
  high = max(a.high, b.high)
  if low == high {
    proof ties_are_sorted(earlier_items, later_items, low, :ascending)
    return @chain(low, earlier, later)
  }

  middle = pivot(low, high)
  proof {
    span_lies(self, earlier, a, middle)
    span_lies(self, later, b, middle)
  }

  (left, right) = @zip_sides(earlier, a.side_of(middle), later, b.side_of(middle), middle)
  @store_branch(middle, left, right, is_fork: true)
}

// Merges all that two tries have below a pivot, and all that they have above it.
inline fn Forest.zip_sides(
  edit self,
  earlier: Trie,
  a_side: Side,
  later: Trie,
  b_side: Side,
  middle: Int,
) -> (Trie, Trie) {
  spec a = (old self).items_of(earlier)
  spec b = (old self).items_of(later)
  proved require @can_join(earlier, later), lies(a, a_side, middle), lies(b, b_side, middle)
  claim @trades(old self, (earlier, later), (result.0, result.1))
  claim are_halves(@items_of(result.0), @items_of(result.1), sorted(a + b, :ascending), middle)

  proof halves_merge(self, earlier, a_side, later, b_side, middle)
  match (a_side, b_side) {
    (:below, :above) => (earlier, later)
    (:above, :below) => (later, earlier)
    (:across, :across) => {
      (a_left, a_right) = @release_at(earlier, middle)
      (b_left, b_right) = @release_at(later, middle)
      (@merge(a_left, b_left), @merge(a_right, b_right))
    }
    (:across, side) => {
      (a_left, a_right) = @release_at(earlier, middle)
      if side is :below {
        (@merge(a_left, later), a_right)
      } else {
        (a_left, @merge(a_right, later))
      }
    }
    (side, :across) => {
      (b_left, b_right) = @release_at(later, middle)
      if side is :below {
        (@merge(earlier, b_left), b_right)
      } else {
        (b_left, @merge(earlier, b_right))
      }
    }
    (:below, :below) | (:above, :above) => panic("a pivot has keys on both sides")
  }
}

// Splits a trie into the first `count` items that are read, and the rest. Either may be none.
pub fn Forest.split_at(edit self, trie: Trie, direction: Direction, count: Int) -> (Trie?, Trie?) {
  spec all = sorted((old self).items_of(trie), direction)
  proved require @is_valid(), @has(trie), 0 <= count <= all.size
  claim @trades(old self, (trie, none), (result.0, result.1))
  claim identical(sorted(@items_of(result.0), direction), all[..count])
  claim identical(sorted(@items_of(result.1), direction), all[count..])
  claim if direction is :ascending {
    identical(@items_of(result.0), (old self).items_of(trie)[..count])
      and identical(@items_of(result.1), (old self).items_of(trie)[count..])
  }

  claim (result.0 is none) == (count == 0), (result.1 is none) == (count == all.size)

  if count == 0 { return (none, trie) }
  if count == trie.size() { return (trie, none) }

  is_ascending = direction is :ascending
  (low, high) = @split(trie, direction, if is_ascending { count } else { trie.size() - count })
  proof if is_ascending { trie_is_sorted(old self, trie) }

  if is_ascending { (low, high) } else { (high, low) }
}

// Splits a trie into its `rank` lowest items and the rest. If that parts some ties, the earlier
// ones go to the half that's read first.
// allow(may-not-terminate): each call goes one level down, or turns to go up.
fn Forest.split(edit self, trie: Trie, direction: Direction, rank: Int) -> (Trie, Trie) {
  spec items = (old self).items_of(trie)
  require 0 < rank < trie.size()
  proved require @is_valid(), @has(trie)
  claim @trades(old self, (trie, none), (result.0, result.1))
  claim @items_of(result.0).size == rank,
    is_split(items, @items_of(result.0), @items_of(result.1), direction)

  if trie.root.is_leaf() {
    if direction is :descending { @put_last_ties_before(trie, rank) }
    return @split_leaf(trie, rank)
  }

  (middle, is_fork) = (@branch(trie.root).pivot, trie.root.is_fork())
  if not is_fork and direction is :descending {
    proof ties_facts(self, trie)
    (earlier, later) = @split(trie, :ascending, trie.size() - rank)
    return (later, earlier)
  }

  (left, right) = @release(trie)
  spec (a, b) = (@items_of(left), @items_of(right))
  proof split_between(a, b, middle, is_fork, direction)
  if rank < left.size() {
    (low, rest) = @split(left, direction, rank)
    proof split_left(a, b, @items_of(low), @items_of(rest), middle, is_fork, direction)
    (low, @rejoin(middle, rest, right, is_fork))
  } else if rank > left.size() {
    (rest, high) = @split(right, direction, rank - left.size())
    proof split_right(a, b, @items_of(rest), @items_of(high), middle, is_fork, direction)
    (@rejoin(middle, left, rest, is_fork), high)
  } else {
    (left, right)
  }
}

// Readies a leaf to be cut at an index, when it's being read downward.
inline fn Forest.put_last_ties_before(edit self, trie: Trie, index: Int) {
  spec items = (old self).items_of(trie)
  proved require @is_valid(), trie.root.is_leaf(), 0 < index < items.size
  claim @trades(old self, (trie, none), (trie, none)), @items_of(trie).size == items.size
  claim is_split(items, @items_of(trie)[..index], @items_of(trie)[index..], :descending)

  proof root_facts(self, trie)

  @leaf(trie.root).put_last_ties_before(index)
  spec turned = @leaves.slots[u32(trie.root) >> 1].items
  @contents = proof_only(@contents.with_entry(trie.root, turned))
  proof leaf_stored(old self, self, trie, trie, turned)
}

// Puts a branch's children together again, after one of them has lost some items.
inline fn Forest.rejoin(edit self, middle: Int, left: Trie, right: Trie, is_fork: Bool) -> Trie {
  spec both = (old self).items_of(left) + (old self).items_of(right)
  proved require @can_join(left, right),
    can_branch(@items_of(left), @items_of(right), middle, is_fork)
  claim @trades(old self, (left, right), (result, none)), identical(@items_of(result), both)

  if not is_fork { return @chain(middle, left, right) }
  proof orders.sorted_already(both, :ascending)

  if @is_too_few_to_branch(left.size() + right.size()) and @fit_in_one_leaf(left, right) {
    return @fuse(left, right)
  }

  @store_branch(middle, left, right, is_fork)
}

// Joins two trees of the same key, end to end, and keeps the result balanced.
// allow(may-not-terminate): each call has fewer items, or two sides that are closer in size.
fn Forest.chain(edit self, key: Int, earlier: Trie, later: Trie) -> Trie {
  spec both = (old self).items_of(earlier) + (old self).items_of(later)
  proved require @can_join(earlier, later), @is_tied(earlier, key), @is_tied(later, key)
  claim @trades(old self, (earlier, later), (result, none))
  claim identical(@items_of(result), both), @is_tied(result, key)

  proof ties_are_sorted(@items_of(earlier), @items_of(later), key, :ascending)
  if @fit_in_one_leaf(earlier, later) { return @fuse(earlier, later) }

  if outweighs(earlier.size(), later.size()) {
    (outer, inner) = @release_halves(earlier, proof_only(key))
    if not outweighs(inner.size() + later.size(), outer.size()) {
      return @chain(key, outer, @chain(key, inner, later))
    }

    (inner_left, inner_right) = @release_halves(inner, proof_only(key))
    @chain(key, @chain(key, outer, inner_left), @chain(key, inner_right, later))
  } else if outweighs(later.size(), earlier.size()) {
    (inner, outer) = @release_halves(later, proof_only(key))
    if not outweighs(earlier.size() + inner.size(), outer.size()) {
      return @chain(key, @chain(key, earlier, inner), outer)
    }

    (inner_left, inner_right) = @release_halves(inner, proof_only(key))
    @chain(key, @chain(key, earlier, inner_left), @chain(key, inner_right, outer))
  } else {
    @store_branch(key, earlier, later, is_fork: false)
  }
}

fn outweighs(size: Int, other: Int) -> Bool { size > 3 * other }

// Two keys that have the same pivot as a trie's lowest and highest, or are equal if those are.
type Span { low: Int, high: Int }
type Side = below | across | above

inline fn Forest.span(self, trie: Trie) -> Span {
  proved require @is_valid(), @has(trie)
  claim @spans(trie, result), result.low <= result.high
  claim if result.low == result.high { @is_tied(trie, result.low) }

  node = trie.root
  if node.is_leaf() {
    return Span { low: @leaf(node).first_key(), high: @leaf(node).last_key() }
  }

  proof if node.is_ties() { ties_facts(self, trie) }
  middle = @branch(node).pivot
  Span { low: middle - Int(node.is_fork()), high: middle }
}

fn Span.side_of(self, middle: Int) -> Side {
  if @high < middle { :below } else if @low >= middle { :above } else { :across }
}

fn Forest.is_too_few_to_branch(self, size: Int) -> Bool { 2 * size <= @leaf_limit }

inline fn Forest.fit_in_one_leaf(self, a: Trie, b: Trie) -> Bool {
  a.root.is_leaf() and b.root.is_leaf() and a.size() + b.size() <= @leaf_limit
}

fn Forest.fuse(edit self, earlier: Trie, later: Trie) -> Trie {
  spec both = (old self).items_of(earlier) + (old self).items_of(later)
  proved require @can_join(earlier, later), earlier.root.is_leaf(), later.root.is_leaf()
  claim @trades(old self, (earlier, later), (result, none))
  claim identical(@items_of(result), sorted(both, :ascending))

  proof root_facts(self, later)

  merged = leaves.merge(@release_leaf(earlier), @release_leaf(later))
  proof {
    orders.sorted_in_order(both, :ascending)
    orders.sorted_total(both, :ascending)
  }

  @store_leaf(merged, earlier.tally + later.tally)
}

fn Forest.split_leaf(edit self, trie: Trie, index: Int) -> (Trie, Trie) {
  spec items = (old self).items_of(trie)
  proved require @is_valid(), trie.root.is_leaf(), 0 < index < items.size
  claim @trades(old self, (trie, none), (result.0, result.1))
  claim identical(@items_of(result.0), items[..index]),
    identical(@items_of(result.1), items[index..])

  proof root_facts(self, trie)

  tail = @leaf(trie.root).split_off(index)
  low = Trie { root: trie.root, tally: trie.tally - tally_of(tail.items) }
  @contents = proof_only(@contents.with_entry(trie.root, items[..index]))
  proof leaf_stored(old self, self, trie, low, items[..index])

  (low, @store_leaf(tail, trie.tally - low.tally))
}

// Takes apart a trie that lies across a pivot, and returns the parts below and above it.
inline fn Forest.release_at(edit self, trie: Trie, middle: Int) -> (Trie, Trie) {
  spec items = (old self).items_of(trie)
  proved require @is_valid(), @has(trie), lies(items, :across, middle)
  claim @trades(old self, (trie, none), (result.0, result.1))
  claim identical(@items_of(result.0), keys_below(items, middle)),
    identical(@items_of(result.1), keys_from(items, middle))

  proof root_facts(self, trie)

  proof if not trie.root.is_leaf() { forks_at(self, trie, middle) }
  halves = if trie.root.is_leaf() {
    @split_leaf(trie, @leaf(trie.root).items.partition_point(item => item.key < middle))
  } else {
    @release(trie)
  }

  proof halves_are(@items_of(halves.0), @items_of(halves.1), items, middle)
  halves
}

// Takes apart a tree of ties, and returns two parts that are in balance.
inline fn Forest.release_halves(edit self, trie: Trie, key: ProofOnly<Int>) -> (Trie, Trie) {
  spec items = (old self).items_of(trie)
  proved require @is_valid(), items.size > 1, @is_tied(trie, key)
  claim @trades(old self, (trie, none), (result.0, result.1))
  claim identical(items, @items_of(result.0) + @items_of(result.1)),
    @is_tied(result.0, key),
    @is_tied(result.1, key)

  if trie.root.is_leaf() { @split_leaf(trie, trie.size() / 2) } else { @release(trie) }
}

// Frees a branch, and returns its left and right children.
inline fn Forest.release(edit self, trie: Trie) -> (Trie, Trie) {
  proved require @is_valid(), @has(trie), not trie.root.is_leaf()
  claim @trades(old self, (trie, none), (result.0, result.1))
  claim identical((old self).items_of(trie), @items_of(result.0) + @items_of(result.1))
  claim can_branch(
    @items_of(result.0),
    @items_of(result.1),
    (old self).branch_at(trie.root).pivot,
    trie.root.is_fork(),
  )

  (left, right) = @children(trie)
  @branches.vacate(u32(trie.root) >> 2)
  @contents = proof_only(@contents.without(trie.root))
  @parents = proof_only(@parents.without(left.root).without(right.root))
  proof branch_freed(old self, self, trie, left, right)
  (left, right)
}

inline fn Forest.children(self, trie: Trie) -> (Trie, Trie) {
  Branch { left_tally, left, right, .. } = @branch(trie.root)
  (Trie { root: left, tally: left_tally }, Trie { root: right, tally: trie.tally - left_tally })
}

fn Forest.branch(self, node: Node) -> edit Branch { @branches.slots[u32(node) >> 2] }

fn Forest.leaf(self, node: Node) -> edit Leaf<T> { @leaves.slots[u32(node) >> 1] }

inline fn Forest.store_branch(
  edit self,
  middle: Int,
  left: Trie,
  right: Trie,
  is_fork: Bool,
) -> Trie {
  spec both = (old self).items_of(left) + (old self).items_of(right)
  proved require @can_join(left, right),
    can_branch(@items_of(left), @items_of(right), middle, is_fork)
  claim @trades(old self, (left, right), (result, none)), identical(@items_of(result), both)

  slot = @branches.add(Branch {
    left_tally: left.tally,
    pivot: middle,
    left: left.root,
    right: right.root,
  })

  root = Node((slot << 2) | if is_fork { 0 } else { 2 })
  trie = Trie { root, tally: left.tally + right.tally }
  @contents = proof_only(@contents.with_entry(root, both))
  @parents = proof_only(@parents.with_entry(left.root, root).with_entry(right.root, root))
  proof branch_stored(old self, self, left, right, middle, trie)
  trie
}

fn Forest.plant(edit self, take leaf: Leaf<T>) -> Trie {
  proved require @is_valid(), 0 < leaf.items.size <= max_size, in_order(leaf.items, :ascending)
  claim @trades(old self, (none, none), (result, none)), identical(@items_of(result), leaf.items)

  tally = tally_of(leaf.items)
  @store_leaf(leaf, tally)
}

inline fn Forest.store_leaf(edit self, take leaf: Leaf<T>, tally: Tally) -> Trie {
  spec items = old leaf.items
  proved require @is_valid(),
    0 < items.size <= max_size,
    in_order(items, :ascending),
    tally.counts(items)
  claim @trades(old self, (none, none), (result, none)), identical(@items_of(result), items)

  slot = @leaves.add(leaf)
  trie = Trie { root: Node((slot << 1) | 1), tally }
  @contents = proof_only(@contents.with_entry(trie.root, items))
  trie
}

inline fn Forest.release_leaf(edit self, trie: Trie) -> Leaf<T> {
  proved require @is_valid(), @has(trie), trie.root.is_leaf()
  claim @trades(old self, (trie, none), (none, none)),
    identical(result.items, (old self).items_of(trie))

  @leaves.vacate(u32(trie.root) >> 1)
  leaf = replace(edit @leaf(trie.root), Leaf.new([]))
  @contents = proof_only(@contents.without(trie.root))
  leaf
}
