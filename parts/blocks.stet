// A block is a run of the row's positions, with the stretches there.
//
// When a stretch is split, its halves go on sharing its trie, which is only split if a merge needs
// them apart. Often a longer sort takes them all in first, and finds them merged already. In the
// same way, an item that replaces one of the trie's waits beside it until a sort takes both in.
//
// A single is an item that's kept outside the trie. Beside a trie, it's a stretch by itself. A
// block that has no trie is short, so it sorts its singles where they lie, and notes which are
// joined.
//
// Positions here count from the block's start, so that it can move in the row without being told.
import ../rangesort { Item }
import ./joins { Joins }
import ./orders { count_below, highest_key, in_order, key_total, keys_of, lowest_key, sorted }
import ./outlines { Outline, chained, outline_for, outline_of }
import ./tallies { tally_of }
import ./tries { Direction, Forest, Seat, Spot, Trie }
import ./windows { Window }

part block_editing, block_rules, proofs/block_editing, proofs/blocks

// Either one stretch of the trie's items, or some singles.
type Part {
  start: u32,
  end: u32,
  dealt_before: u32,      // How many of the trie's items are in the parts before this one.
  direction: Direction?,  // This is none for singles.
  outline: Outline,
}

fn Part.size(self) -> Int { Int(@end) - @start }

// Returns a stretch's positions before `end`, given the last key there.
fn Part.head(self, end: Int, last: Int) -> Part {
  Part { ..self, end: u32(end), outline: Outline.sorted(@outline.first, last) }
}

// Returns a stretch's positions from `start` on, given the first key there, and how many items the
// head has.
fn Part.tail(self, start: Int, first: Int, head_size: Int) -> Part {
  (dealt_before, outline) = (@dealt_before + u32(head_size), Outline.sorted(first, @outline.last))
  Part { ..self, start: u32(start), dealt_before, outline }
}

pub type Block<T: Owned> {
  pub readonly size: Int,
  pub readonly trie: Trie?,
  dealt: Direction,  // Read this way, the trie has the first stretch's items first, and so on.
  pub readonly singles: List<Item<T>>,
  singles_total: i128 = 0,
  joins: Joins = Joins.new(),
  parts: List<Part>,

  // These are for the proofs: all its items in the list's order, and the trie's in order of rank.
  pub readonly items: ProofOnly<List<Item<T>>> = proof_only([]),
  pub readonly held: ProofOnly<List<Item<T>>> = proof_only([]),
}

pub type Place = single(Int) | in_trie(Spot)

pub fn Block.empty() -> Block<T> {
  Block { size: 0, trie: none, dealt: :ascending, singles: [], parts: [] }
}

pub fn Block.of_singles(take singles: List<Item<T>>, take joins: Joins = Joins.new()) -> Block<T> {
  proved require 0 < singles.size <= tries.max_size
  proved require every index: Int {
    if joins.has(index) { 0 < index < singles.size }
  }

  claim result.is_valid(), result.trie is none, identical(result.items, singles)
  claim every position in 1..result.size { result.is_joined(position) == joins.has(position) }

  size = singles.size
  outline = outline_of(singles)
  part = Part { start: 0, end: u32(size), dealt_before: 0, direction: none, outline }
  singles_total = tally_of(singles).total()
  block = Block<T> {
    items: proof_only(singles),
    size,
    trie: none,
    dealt: :ascending,
    singles,
    singles_total,
    joins,
    parts: [part],
  }

  block
}

pub fn Block.of_trie(
  forest: Forest<T>,
  trie: Trie,
  direction: Direction,
  outline: Outline,
) -> Block<T> {
  spec items = sorted(forest.items_of(trie), direction)
  proved require forest.is_valid(), 0 < items.size <= tries.max_size, outline == outline_for(items)
  claim result.is_in(forest), result.trie == trie, identical(result.items, items)
  claim every position in 1..result.size { result.is_joined(position) }

  size = trie.size()
  part = Part { start: 0, end: u32(size), dealt_before: 0, direction, outline }
  block = Block<T> {
    size,
    trie,
    dealt: direction,
    singles: [],
    parts: [part],
    items: proof_only(items),
    held: proof_only(forest.items_of(trie)),
  }

  proof {
    tries.trie_facts(forest, trie)
    one_part(block)
  }

  block
}

pub fn Block.stretch_count(self) -> Int {
  @singles.size - @joins.count() + @parts.count(part => part.direction is not none)
}

pub fn Block.outline(self) -> Outline {
  proved require @is_valid()
  claim result == outline_for(@items)

  proof parts_outline(self, @parts.size)

  Outline.of(@parts, part => part.outline)
}

// Returns the lowest key and the highest, if the block has a trie. Each part is then in order.
pub fn Block.key_range(self) -> (Int, Int) {
  proved require @is_valid(), @trie is not none
  claim result.0 == lowest_key(@items), result.1 == highest_key(@items)

  var lowest = Int.max_value(), highest = Int.min_value()
  for index, part in @parts {
    invariant lowest
      == if index == 0 { Int.max_value() } else { lowest_key(@slice(0, @edge(index))) }
    invariant highest
      == if index == 0 { Int.min_value() } else { highest_key(@slice(0, @edge(index))) }

    proof part_extremes(self, index)
    lowest = min(lowest, min(part.outline.first, part.outline.last))
    highest = max(highest, max(part.outline.first, part.outline.last))
  }

  (lowest, highest)
}

pub fn Block.whole_total(self) -> i128 {
  proved require @is_valid()
  claim result == key_total(@items)

  proof whole_total_is(self)

  (@trie?.tally.total() else 0) + @singles_total
}

pub fn Block.locate(self, forest: Forest<T>, position: Int) -> Place {
  proved require @is_in(forest), 0 <= position < @size
  claim @keeps_at(forest, position, result)

  part = @parts[@index_of(position)]
  proof part_facts(self, @index_at(position))
  if part.direction is none { return :single(@single_index(part, position)) }

  window = @window(part, proof_only(position))
  proof {
    held_in_order(self)
    windows.shown_at(window, @held, position - part.start)
  }

  :in_trie(forest.locate(@shared_trie(), window, position - part.start))
}

// Starts to load the keys around a position.
pub fn Block.prefetch(self, forest: Forest<T>, position: Int) {
  proved require @is_in(forest), 0 <= position < @size

  part = @parts[@index_of(position)]
  if part.direction is none { return }
  forest.prefetch(@shared_trie(), @window(part, proof_only(position)).rank(position - part.start))
}

// Adds to `out` the items of a range, which may go on past the block.
pub fn Block.collect<T: Owned + Copy>(
  self,
  forest: Forest<T>,
  start: Int,
  end: Int,
  edit out: List<Item<T>>,
) {
  proved require @is_in(forest), 0 <= start < @size, start < end
  claim identical(out, old out + @slice(start, min(end, @size)))

  first = @index_of(start)
  for index in first..@parts.size {
    invariant index == first or start < @edge(index) < end
    invariant identical(out, old out + @slice(start, max(start, @edge(index))))

    part = @parts[index]
    (from, to) = (max(start, part.start), min(end, part.end))
    proof {
      part_facts(self, index)
      index_is(self, index, from)
    }

    if part.direction is none {
      out.extend(@singles_in(part, from, to))
    } else {
      window = @window(part, proof_only(from))
      forest.collect(@shared_trie(), window, from - part.start, to - part.start, edit out)
    }

    if to == end { return }
  }
}

// The same, for just their keys.
pub fn Block.collect_keys(self, forest: Forest<T>, start: Int, end: Int, edit out: List<Int>) {
  proved require @is_in(forest), 0 <= start < @size, start < end
  claim out == old out + keys_of(@slice(start, min(end, @size)))

  var at = start
  while at < min(end, @size) {
    invariant start <= at <= min(end, @size), out == old out + keys_of(@slice(start, at))

    part = @parts[@index_of(at)]
    to = min(end, part.end)
    proof range_facts(self, part, at, to)
    if part.direction is none {
      for item in @singles_in(part, at, to) { out.push(item.key) }
    } else {
      window = @window(part, proof_only(at))
      forest.collect_keys(@shared_trie(), window, at - part.start, to - part.start, edit out)
    }

    at = to
  }
}

pub fn Block.total(self, forest: Forest<T>, start: Int, end: Int) -> i128 {
  proved require @is_in(forest), 0 <= start < end <= @size
  claim result == key_total(@slice(start, end))

  (first, last) = (@parts[@index_of(start)], @parts[@index_of(end - 1)])
  proof ends_facts(self, start, end)
  if first.start == last.start { return @part_total(forest, first, start, end) }

  proof total_between(self, @index_at(start) + 1, @index_at(end - 1))
  var total = @singles_total_in(@single_index(first, first.end), @single_index(last, last.start))
  if @trie is some(trie) {
    dealt_through_first = first.dealt_before
      + if first.direction is none { 0 } else { first.size() }
    (low, high) = Window.whole(trie.size(), @dealt).ranks(dealt_through_first, last.dealt_before)
    total += forest.total(trie, low, high)
  }

  prove total == key_total(@slice(first.end, last.start))
  proof orders.total_in_parts(@items, start, last.start, end)

  total + @part_total(forest, first, start, first.end) + @part_total(forest, last, last.start, end)
}

fn Block.part_total(self, forest: Forest<T>, part: Part, start: Int, end: Int) -> i128 {
  proved require @is_in(forest), @is_in_part(part, start, end)
  claim result == key_total(@slice(start, end))

  proof range_facts(self, part, start, end)
  if part.direction is none {
    return @singles_total_in(@single_index(part, start), @single_index(part, end))
  }

  window = @window(part, proof_only(start))
  proof {
    held_in_order(self)
    windows.shown_total(window, @held, start - part.start, end - part.start)
  }

  (low, high) = window.ranks(start - part.start, end - part.start)
  forest.total(@shared_trie(), low, high)
}

// Totals a range of indexes of the singles, by reading those inside it or else those outside.
fn Block.singles_total_in(self, start: Int, end: Int) -> i128 {
  proved require @is_valid(), 0 <= start <= end <= @singles.size
  claim result == key_total(@singles[start..end])

  if 2 * (end - start) <= @singles.size { return tally_of(@singles[start..end]).total() }
  @singles_total - (tally_of(@singles[..start]) + tally_of(@singles[end..])).total()
}

pub fn Block.is_sorted(self, forest: Forest<T>, start: Int, end: Int, wanted: Direction) -> Bool {
  proved require @is_in(forest), 0 <= start < end <= @size
  claim result == in_order(@slice(start, end), wanted)

  index = @index_of(start)
  first = @parts[index]
  if end <= first.end { return @is_part_sorted(forest, first, start, end, wanted) }

  // The outlines cover all but the parts at the two ends, which may be only partly in the range.
  last_index = @index_of(end - 1)
  last = @parts[last_index]
  spec from = first.end - 1
  proof ends_facts(self, start, end)

  var between = first.outline.last_key()
  for at in index + 1..last_index {
    invariant first.end <= @edge(at) <= @size, between == outline_for(@items[from..@edge(at)])

    proof {
      part_facts(self, at)
      outlines.outline_in_parts(@items, from, @edge(at), @edge(at + 1))
    }

    between = between.then(@parts[at].outline)
  }

  proof {
    outlines.outline_in_parts(@items, from, last.start, last.start + 1)
    outlines.order_in_three(@items, start, from + 1, last.start, end, wanted)
  }

  between.then(last.outline.first_key()).is_sorted(wanted)
    and @is_part_sorted(forest, first, start, first.end, wanted)
    and @is_part_sorted(forest, last, last.start, end, wanted)
}

fn Block.is_part_sorted(
  self,
  forest: Forest<T>,
  part: Part,
  start: Int,
  end: Int,
  wanted: Direction,
) -> Bool {
  proved require @is_in(forest), @is_in_part(part, start, end)
  claim result == in_order(@slice(start, end), wanted)

  proof {
    range_facts(self, part, start, end)
    order_in_part(self, part, start, end, wanted)
  }

  if part.direction == wanted { return true }
  if part.direction is none {
    return part.outline.is_sorted(wanted)
      or outline_of(@singles_in(part, start, end)).is_sorted(wanted)
  }

  // A stretch that runs the other way is only in order where all of its keys are equal.
  (low, high) = @window(part, proof_only(start)).ranks(start - part.start, end - part.start)
  forest.are_tied(@shared_trie(), low, high - 1)
}

// A stretch that has the whole trie may as well have been dealt in its own direction.
fn Block.is_as_dealt(self, part: Part) -> Bool {
  part.direction is some(direction)
    and (direction == @dealt or part.size() == @shared_trie().size())
}

inline fn Block.index_of(self, position: Int) -> Int {
  proved require @is_valid(), 0 <= position < @size
  claim result == @index_at(position), 0 <= result < @parts.size
  claim 0 <= @parts[result].start <= position < @parts[result].end <= @size

  index = @parts.partition_point(part => part.end <= position)
  proof index_is(self, index, position)

  index
}

fn Block.shared_trie(self) -> Trie { @trie else panic("a block with a stretch has a trie") }

// The proof is told one of the stretch's positions.
inline fn Block.window(self, stretch: Part, position: ProofOnly<Int>) -> Window {
  proved require @is_valid(), @is_in_part(stretch, position, position + 1)
  claim result == @window_of(stretch),
    result.fits(@held.size),
    stretch.direction == result.direction
  claim identical(result.shows(@held), @slice(stretch.start, stretch.end))

  direction = stretch.direction else panic("it's a stretch")
  proof stretch_facts(self, @index_at(position), direction)

  dealt_before = Int(stretch.dealt_before)
  all = Window.whole(@shared_trie().size(), @dealt)
  (low, high) = all.ranks(dealt_before, dealt_before + stretch.size())
  Window { low, high, dealt: @dealt, direction }
}

// Returns how many singles lie before a position in a part, or at its end.
fn Block.single_index(self, part: Part, position: Int) -> Int {
  (if part.direction is none { position } else { part.start }) - part.dealt_before
}

fn Block.singles_in(self, part: Part, start: Int, end: Int) -> [Item<T>] {
  @singles[@single_index(part, start)..@single_index(part, end)]
}
