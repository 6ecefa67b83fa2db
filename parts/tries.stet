// Counted binary tries that can be merged, and split at any position.
//
// A trie only forks where its keys differ, so n items need n - 1 branches however wide the keys
// are. Items that share a key hang from a weight-balanced tree, in the order that they have in the
// list. That order is the same in both directions, which is what makes a sort stable.
//
// So no trie is deeper than 64 levels of keys and 75 of ties, and recursing over one is safe.
import ./pivots { pivot }

// Leaves and branches are numbered together, and each number has to fit in 32 bits.
pub const max_size = 1 << 31

pub type Direction = ascending | descending

// Each item has a slot, which it keeps however it's sorted. A number below the count of slots is
// that slot's leaf, and the numbers after those are branches.
pub type Trie = distinct u32

// What's known of a trie's keys without looking inside it.
pub data Summary { total: i128, low: Int, high: Int }

// If low < high, the keys on the left are those below pivot(low, high). Otherwise this is a tree of
// ties, whose earlier items are on the left.
type Branch {
  total: i128,
  low: Int,
  high: Int,
  size: u32,
  left_size: u32,  // This saves a search from reading a child that it doesn't go into.
  left: Trie,
  right: Trie,
}

type Entry { key: Int, leaf: Trie }

// Holds all of one list's tries. A call that returns a trie uses up the ones that it was given.
pub type Forest { keys: List<Int>, branches: List<Branch>, vacant: List<Trie> }

// Makes a leaf for each key.
pub fn Forest.new(take keys: List<Int>) -> Forest {
  require keys.size <= max_size

  Forest { keys, branches: [], vacant: [] }
}

pub fn leaf(slot: Size) -> Trie { Trie(slot) }

pub inline fn Forest.size(self, trie: Trie) -> Size {
  claim result == @stored_size(trie)

  if @is_leaf(trie) { 1 } else { @branch(trie).size }
}

// The same as `size`, for claims, which need an answer even for a number that isn't a trie.
pub spec fn Forest.stored_size(self, trie: Trie) -> Int {
  if Int(trie) < @keys.size { 1 } else { @branches.get(Int(trie) - @keys.size)?.size else 0 }
}

pub inline fn Forest.summary(self, trie: Trie) -> Summary {
  if @is_leaf(trie) {
    key = @keys[Int(trie)]
    return Summary { total: key, low: key, high: key }
  }

  branch = @branch(trie)
  Summary { total: branch.total, low: branch.low, high: branch.high }
}

// Returns the slot of the item that's `offset` items into the trie.
pub fn Forest.slot_at(self, trie: Trie, direction: Direction, offset: Size) -> Size {
  var here = trie, rest = offset
  while not @is_leaf(here) {
    (first, first_size, second) = @branch(here).children(direction)
    if rest < first_size { here = first } else { (here, rest) = (second, rest - first_size) }
  }

  Int(here)
}

pub fn Forest.key_at(self, trie: Trie, direction: Direction, offset: Size) -> Int {
  @keys[@slot_at(trie, direction, offset)]
}

// Returns the total of the keys of the trie's first `count` items, which can't be all of them.
pub fn Forest.total_before(self, trie: Trie, direction: Direction, count: Size) -> i128 {
  var here = trie, rest = count, total = i128(0)
  while rest > 0 {
    (first, first_size, second) = @branch(here).children(direction)
    if rest < first_size {
      here = first
    } else {
      total += @summary(first).total
      (here, rest) = (second, rest - first_size)
    }
  }

  total
}

// Adds to `slots` those of the items from offset `start` up to `end`, which may lie past the ends.
// allow(may-not-terminate): each call goes one level down.
pub fn Forest.collect(
  self,
  trie: Trie,
  direction: Direction,
  start: Int,
  end: Int,
  edit slots: List<Size>,
) {
  if end <= 0 or start >= @size(trie) { return }
  if @is_leaf(trie) { return slots.push(Int(trie)) }

  (first, first_size, second) = @branch(trie).children(direction)
  @collect(first, direction, start, end, edit slots)
  @collect(second, direction, start - first_size, end - first_size, edit slots)
}

// Changes the key in a slot, whose leaf has to be a trie by itself.
pub fn Forest.set_key(edit self, slot: Size, key: Int) { @keys[slot] = key }

// Makes one trie of many leaves, which are in the list's order. Sorting them and building from the
// bottom up is several times as fast as merging them one by one.
pub fn Forest.gather(edit self, count: Size, leaf_at: fn(Size) -> Trie) -> Trie {
  require count > 0

  var entries = List.filled_by(count, offset => {
    trie = leaf_at(offset)
    Entry { key: @keys[Int(trie)], leaf: trie }
  })

  entries.sort_by_int(entry => entry.key)
  @build(entries)
}

// allow(may-not-terminate): each call has fewer entries.
fn Forest.build(edit self, sorted: [Entry]) -> Trie {
  if sorted is [only] { return only.leaf }

  low = sorted[0].key
  high = sorted[sorted.size - 1].key
  left_size = if low == high {
    sorted.size / 2
  } else {
    middle = pivot(low, high)
    sorted.partition_point(entry => entry.key < middle)
  }

  left = @build(sorted[..left_size])
  right = @build(sorted[left_size..])
  total = @summary(left).total + @summary(right).total
  @store(Branch {
    total,
    low,
    high,
    size: u32(sorted.size),
    left_size: u32(left_size),
    left,
    right,
  })
}

// Makes one trie of two. Where keys tie, the items of `earlier` come before those of `later`.
//
// It only goes down to a prefix that both tries have, and leaves one trie with it. A split gives
// both halves at most one prefix for each bit of a key, so the splits pay for the later merges.
// allow(may-not-terminate): each call goes one level down, in one trie or both.
pub fn Forest.merge(edit self, earlier: Trie, later: Trie) -> Trie {
  a = @summary(earlier)
  b = @summary(later)
  low = min(a.low, b.low)
  high = max(a.high, b.high)
  if low == high { return @chain(earlier, later) }

  size = u32(@size(earlier) + @size(later))
  middle = pivot(low, high)
  (a_side, b_side) = (a.side_of(middle), b.side_of(middle))
  left_size = u32(@size_below(earlier, a_side) + @size_below(later, b_side))
  (left, right) = match (a_side, b_side) {
    (:below, :above) => (earlier, later)
    (:above, :below) => (later, earlier)
    (:across, :across) => {
      (a_left, a_right) = @release(earlier)
      (b_left, b_right) = @release(later)
      (@merge(a_left, b_left), @merge(a_right, b_right))
    }
    (:across, side) => {
      (a_left, a_right) = @release(earlier)
      if side is :below {
        (@merge(a_left, later), a_right)
      } else {
        (a_left, @merge(a_right, later))
      }
    }
    (side, :across) => {
      (b_left, b_right) = @release(later)
      if side is :below {
        (@merge(earlier, b_left), b_right)
      } else {
        (b_left, @merge(earlier, b_right))
      }
    }
    (:below, :below) | (:above, :above) => panic("a pivot has keys on both sides")
  }

  @store(Branch { total: a.total + b.total, low, high, size, left_size, left, right })
}

// Splits a trie into its first `count` items and the rest.
// allow(may-not-terminate): each call goes one level down.
pub fn Forest.split(edit self, trie: Trie, direction: Direction, count: Size) -> (Trie, Trie) {
  require 0 < count < @size(trie)

  (first, first_size, second) = @branch(trie).children(direction)
  @vacant.push(trie)
  if count < first_size {
    (head, rest) = @split(first, direction, count)
    (head, @merge(rest, second))
  } else if count > first_size {
    (rest, tail) = @split(second, direction, count - first_size)
    (@merge(first, rest), tail)
  } else {
    (first, second)
  }
}

// Joins two trees of the same key, end to end, and keeps the result balanced.
// allow(may-not-terminate): each call has fewer items, or two sides that are closer in size.
fn Forest.chain(edit self, earlier: Trie, later: Trie) -> Trie {
  earlier_size = @size(earlier)
  later_size = @size(later)
  if outweighs(earlier_size, later_size) {
    (outer, inner) = @release(earlier)
    if not outweighs(@size(inner) + later_size, @size(outer)) {
      return @chain(outer, @chain(inner, later))
    }

    (inner_left, inner_right) = @release(inner)
    @chain(@chain(outer, inner_left), @chain(inner_right, later))
  } else if outweighs(later_size, earlier_size) {
    (inner, outer) = @release(later)
    if not outweighs(earlier_size + @size(inner), @size(outer)) {
      return @chain(@chain(earlier, inner), outer)
    }

    (inner_left, inner_right) = @release(inner)
    @chain(@chain(earlier, inner_left), @chain(inner_right, outer))
  } else {
    key = @summary(earlier).low
    size = u32(earlier_size + later_size)
    @store(Branch {
      total: i128(key) * size,
      low: key,
      high: key,
      size,
      left_size: u32(earlier_size),
      left: earlier,
      right: later,
    })
  }
}

fn outweighs(size: Size, other: Size) -> Bool { size > 3 * other }

type Side = below | across | above

fn Summary.side_of(self, middle: Int) -> Side {
  if @high < middle { :below } else if @low >= middle { :above } else { :across }
}

// Returns how many of a trie's keys are below a pivot, given the side of it that the trie is on.
inline fn Forest.size_below(self, trie: Trie, side: Side) -> Size {
  match side {
    :below => @size(trie)
    :across => @branch(trie).left_size
    :above => 0
  }
}

// Returns the child that's read first, its size, and the other child.
inline fn Branch.children(self, direction: Direction) -> (Trie, Size, Trie) {
  if direction is :descending and @low != @high {
    (@right, @size - @left_size, @left)
  } else {
    (@left, @left_size, @right)
  }
}

inline fn Forest.is_leaf(self, trie: Trie) -> Bool { Int(trie) < @keys.size }

fn Forest.branch(self, trie: Trie) -> edit Branch { @branches[Int(trie) - @keys.size] }

inline fn Forest.store(edit self, branch: Branch) -> Trie {
  if @vacant.pop() is some(trie) {
    @branch(trie) = branch
    return trie
  }

  @branches.push(branch)
  Trie(@keys.size + @branches.size - 1)
}

// Frees a branch, and returns its left and right children.
inline fn Forest.release(edit self, trie: Trie) -> (Trie, Trie) {
  @vacant.push(trie)
  (@branch(trie).left, @branch(trie).right)
}
