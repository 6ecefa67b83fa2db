// A block is a run of the row's positions, with the stretches there.
//
// When a stretch is split, its halves go on sharing its trie, which is only split if a merge needs
// them apart. Often a longer sort takes them all in first, and finds them merged already. In the
// same way, an item that replaces one of the trie's waits beside it until a sort takes both in.
//
// A single is an item that's kept outside the trie. Beside a trie, it's a stretch by itself. A
// block that has no trie is short, so it sorts its singles where they lie, and notes which are
// joined.
//
// Positions here are the row's, and have to be in the block.
import ../rangesort { Item }
import ./joins { Joins }
import ./orders { count_below, highest_key, in_order, key_total, lowest_key, sorted }
import ./outlines { Outline, chained, outline_for, outline_of }
import ./tallies { tally_of }
import ./tries { Direction, Forest, Spot, Trie }
import ./windows { Window }

part block_rules, proofs/blocks

// Either one stretch of the trie's items, or some singles.
type Part {
  start: u32,
  end: u32,
  dealt_before: u32,      // How many of the trie's items are in the parts before this one.
  direction: Direction?,  // This is none for singles.
  outline: Outline,
}

fn Part.size(self) -> Int { Int(@end) - @start }

// Returns a stretch's positions before `end`, given the last key there.
fn Part.head(self, end: Int, last: Int) -> Part {
  Part { ..self, end: u32(end), outline: Outline.sorted(@outline.first, last) }
}

// Returns a stretch's positions from `start` on, given the first key there, and how many items the
// head has.
fn Part.tail(self, start: Int, first: Int, head_size: Int) -> Part {
  (dealt_before, outline) = (@dealt_before + u32(head_size), Outline.sorted(first, @outline.last))
  Part { ..self, start: u32(start), dealt_before, outline }
}

pub type Block<T: Owned> {
  pub readonly start: Int,
  pub readonly end: Int,
  pub readonly trie: Trie?,
  dealt: Direction,  // Read this way, the trie has the first stretch's items first, and so on.
  pub readonly singles: List<Item<T>>,
  singles_total: i128 = 0,
  joins: Joins = Joins.new(),
  parts: List<Part>,

  // These are for the proofs: all its items in the list's order, and the trie's in order of rank.
  pub readonly items: ProofOnly<List<Item<T>>> = proof_only([]),
  pub readonly held: ProofOnly<List<Item<T>>> = proof_only([]),
}

pub type Place = single(Int) | in_trie(Spot)

pub fn Block.empty() -> Block<T> {
  Block { start: 0, end: 0, trie: none, dealt: :ascending, singles: [], parts: [] }
}

pub fn Block.of_singles(
  start: Int,
  take singles: List<Item<T>>,
  take joins: Joins = Joins.new(),
) -> Block<T> {
  proved require 0 <= start < start + singles.size <= tries.max_size
  proved require every index: Int {
    if joins.has(index) { 0 < index < singles.size }
  }

  claim result.is_valid(),
    result.start == start,
    result.trie is none,
    identical(result.items, singles)
  claim every position in start + 1..result.end {
    result.is_joined(position) == joins.has(position - start)
  }

  end = start + singles.size
  outline = outline_of(singles)
  part = Part { start: u32(start), end: u32(end), dealt_before: 0, direction: none, outline }
  singles_total = tally_of(singles).total()
  block = Block<T> {
    items: proof_only(singles),
    start,
    end,
    trie: none,
    dealt: :ascending,
    singles,
    singles_total,
    joins,
    parts: [part],
  }

  proof one_part(block)
  block
}

pub fn Block.of_trie(
  forest: Forest<T>,
  start: Int,
  trie: Trie,
  direction: Direction,
  outline: Outline,
) -> Block<T> {
  spec items = sorted(forest.items_of(trie), direction)
  proved require forest.is_valid(),
    0 <= start < start + items.size <= tries.max_size,
    outline == outline_for(items)
  claim result.is_in(forest),
    result.start == start,
    result.trie == trie,
    identical(result.items, items)
  claim every position in start + 1..result.end { result.is_joined(position) }

  end = start + trie.size()
  part = Part { start: u32(start), end: u32(end), dealt_before: 0, direction, outline }
  block = Block<T> {
    start,
    end,
    trie,
    dealt: direction,
    singles: [],
    parts: [part],
    items: proof_only(items),
    held: proof_only(forest.items_of(trie)),
  }

  proof {
    tries.trie_facts(forest, trie)
    tries.trie_is_sorted(forest, trie)
    one_part(block)
  }

  block
}

pub fn Block.size(self) -> Int { @end - @start }

pub fn Block.stretch_count(self) -> Int {
  @singles.size - @joins.count() + @parts.count(part => part.direction is not none)
}

pub fn Block.outline(self) -> Outline {
  proved require @is_valid()
  claim result == outline_for(@items)

  proof {
    block_facts(self)
    parts_outline(self, @parts.size)
  }

  Outline.of(@parts, part => part.outline)
}

// Returns the lowest key and the highest, if the block has a trie. Each part is then in order.
pub fn Block.key_range(self) -> (Int, Int) {
  proved require @is_valid(), @trie is not none
  claim result.0 == lowest_key(@items), result.1 == highest_key(@items)

  var lowest = Int.max_value(), highest = Int.min_value()
  proof block_facts(self)
  for index, part in @parts {
    invariant lowest
      == if index == 0 { Int.max_value() } else { lowest_key(@slice(@start, @edge(index))) }
    invariant highest
      == if index == 0 { Int.min_value() } else { highest_key(@slice(@start, @edge(index))) }

    proof part_extremes(self, index)
    lowest = min(lowest, min(part.outline.first, part.outline.last))
    highest = max(highest, max(part.outline.first, part.outline.last))
  }

  (lowest, highest)
}

pub fn Block.whole_total(self) -> i128 {
  proved require @is_valid()
  claim result == key_total(@items)

  proof {
    block_facts(self)
    whole_total_is(self)
  }

  (@trie?.tally.total() else 0) + @singles_total
}

pub fn Block.locate(self, forest: Forest<T>, position: Int) -> Place {
  proved require @is_in(forest), @start <= position < @end
  claim @keeps_at(forest, position, result)

  part = @parts[@index_of(position)]
  proof part_facts(self, @index_at(position))
  if part.direction is none {
    prove identical(@items[position - @start], @slice(part.start, part.end)[position - part.start])
    return :single(@single_index(part, position))
  }

  window = @window(part, proof_only(position))
  proof {
    held_in_order(self)
    windows.shown_at(window, @held, position - part.start)
    unfold @rank_at(position)
  }

  :in_trie(forest.locate(@shared_trie(), window, position - part.start))
}

// Starts to load the keys around a position.
pub fn Block.prefetch(self, forest: Forest<T>, position: Int) {
  proved require @is_in(forest), @start <= position < @end

  part = @parts[@index_of(position)]
  if part.direction is none { return }
  forest.prefetch(@shared_trie(), @window(part, proof_only(position)).rank(position - part.start))
}

// Adds to `out` the items of a range, which may go on past the block.
pub fn Block.collect<T: Owned + Copy>(
  self,
  forest: Forest<T>,
  start: Int,
  end: Int,
  edit out: List<Item<T>>,
) {
  proved require @is_in(forest), @start <= start < @end, start < end
  claim identical(out, old out + @slice(start, min(end, @end)))

  first = @index_of(start)
  for index in first..@parts.size {
    invariant index == first or start < @edge(index) < end
    invariant identical(out, old out + @slice(start, max(start, @edge(index))))

    part = @parts[index]
    (from, to) = (max(start, part.start), min(end, part.end))
    proof {
      part_facts(self, index)
      index_is(self, index, from)
    }

    spec done = out
    if part.direction is none {
      out.extend(@singles_in(part, from, to))
    } else {
      window = @window(part, proof_only(from))
      forest.collect(@shared_trie(), window, from - part.start, to - part.start, edit out)
    }

    prove identical(
      @slice(from, to),
      @slice(part.start, part.end)[from - part.start..to - part.start],
    )
    prove identical(out, done + @slice(from, to))
    if to == end { return }
  }
}

pub fn Block.total(self, forest: Forest<T>, start: Int, end: Int) -> i128 {
  proved require @is_in(forest), @start <= start < end <= @end
  claim result == key_total(@slice(start, end))

  (first, last) = (@parts[@index_of(start)], @parts[@index_of(end - 1)])
  proof ends_facts(self, start, end)
  if first.start == last.start { return @part_total(forest, first, start, end) }

  proof total_between(self, @index_at(start) + 1, @index_at(end - 1))
  var total = @singles_total_in(@single_index(first, first.end), @single_index(last, last.start))
  if @trie is some(trie) {
    dealt_through_first = first.dealt_before
      + if first.direction is none { 0 } else { first.size() }
    (low, high) = Window.whole(trie.size(), @dealt).ranks(dealt_through_first, last.dealt_before)
    total += forest.total(trie, low, high)
  }

  prove total == key_total(@slice(first.end, last.start))
  proof {
    orders.total_in_parts(@items, start - @start, first.end - @start, last.start - @start)
    orders.total_in_parts(@items, start - @start, last.start - @start, end - @start)
  }

  total + @part_total(forest, first, start, first.end) + @part_total(forest, last, last.start, end)
}

fn Block.part_total(self, forest: Forest<T>, part: Part, start: Int, end: Int) -> i128 {
  proved require @is_in(forest), @is_in_part(part, start, end)
  claim result == key_total(@slice(start, end))

  proof range_facts(self, part, start, end)
  if part.direction is none {
    return @singles_total_in(@single_index(part, start), @single_index(part, end))
  }

  window = @window(part, proof_only(start))
  proof {
    held_in_order(self)
    windows.shown_total(window, @held, start - part.start, end - part.start)
  }

  (low, high) = window.ranks(start - part.start, end - part.start)
  forest.total(@shared_trie(), low, high)
}

// Totals a range of indexes of the singles, by reading those inside it or else those outside.
fn Block.singles_total_in(self, start: Int, end: Int) -> i128 {
  proved require @is_valid(), 0 <= start <= end <= @singles.size
  claim result == key_total(@singles[start..end])

  proof {
    block_facts(self)
    orders.total_in_parts(@singles, 0, start, end)
    orders.total_in_parts(@singles, 0, end, @singles.size)
  }

  if 2 * (end - start) <= @singles.size { return tally_of(@singles[start..end]).total() }
  @singles_total - (tally_of(@singles[..start]) + tally_of(@singles[end..])).total()
}

pub fn Block.is_sorted(self, forest: Forest<T>, start: Int, end: Int, wanted: Direction) -> Bool {
  proved require @is_in(forest), @start <= start < end <= @end
  claim result == in_order(@slice(start, end), wanted)

  index = @index_of(start)
  first = @parts[index]
  if end <= first.end { return @is_part_sorted(forest, first, start, end, wanted) }

  // The outlines cover all but the parts at the two ends, which may be only partly in the range.
  last_index = @index_of(end - 1)
  last = @parts[last_index]
  spec from = first.end - 1 - @start
  proof {
    ends_facts(self, start, end)
    outlines.outline_of_one(@items, from)
  }

  var between = first.outline.last_key()
  for at in index + 1..last_index {
    invariant first.end <= @edge(at) <= @end,
      between == outline_for(@items[from..@edge(at) - @start])

    proof {
      part_facts(self, at)
      outlines.outline_in_parts(@items, from, @edge(at) - @start, @edge(at + 1) - @start)
    }

    between = between.then(@parts[at].outline)
  }

  proof {
    outlines.outline_of_one(@items, last.start - @start)
    outlines.outline_in_parts(@items, from, last.start - @start, last.start - @start + 1)
    outlines.order_in_three(
      @items,
      start - @start,
      from + 1,
      last.start - @start,
      end - @start,
      wanted,
    )
  }

  between.then(last.outline.first_key()).is_sorted(wanted)
    and @is_part_sorted(forest, first, start, first.end, wanted)
    and @is_part_sorted(forest, last, last.start, end, wanted)
}

fn Block.is_part_sorted(
  self,
  forest: Forest<T>,
  part: Part,
  start: Int,
  end: Int,
  wanted: Direction,
) -> Bool {
  proved require @is_in(forest), @is_in_part(part, start, end)
  claim result == in_order(@slice(start, end), wanted)

  proof {
    range_facts(self, part, start, end)
    order_in_part(self, part, start, end, wanted)
  }

  if part.direction == wanted { return true }
  if part.direction is none {
    return part.outline.is_sorted(wanted)
      or outline_of(@singles_in(part, start, end)).is_sorted(wanted)
  }

  // A stretch that runs the other way is only in order where all of its keys are equal.
  (low, high) = @window(part, proof_only(start)).ranks(start - part.start, end - part.start)
  forest.are_tied(@shared_trie(), low, high - 1)
}

// Whether a range is inside one stretch, which can be split there while the trie stays whole.
pub fn Block.can_split_in_place(self, start: Int, end: Int, part_limit: Int) -> Bool {
  part = @parts[@index_of(start)]
  end <= part.end and @is_as_dealt(part) and @parts.size < part_limit
}

// Sorts a range for which `can_split_in_place` holds, and returns how many splits that took.
pub fn Block.sort_in_place(
  edit self,
  forest: Forest<T>,
  start: Int,
  end: Int,
  direction: Direction,
) -> Int {
  splits = @split_part(forest, start) + @split_part(forest, end)
  edit part = @parts[@index_of(start)]
  part.direction = direction
  part.outline = Outline.sorted(part.outline.last, part.outline.first)
  splits
}

// Whether a range has only singles, all in one part.
pub fn Block.has_singles(self, start: Int, end: Int) -> Bool {
  part = @parts[@index_of(start)]
  part.direction is none and end <= part.end
}

// Sorts a range for which `has_singles` holds. Returns how many splits that took, and merges.
pub fn Block.sort_singles(edit self, start: Int, end: Int, direction: Direction) -> (Int, Int) {
  index = @index_of(start)
  part = @parts[index]
  (from, to) = (@single_index(part, start), @single_index(part, end))
  orders.sort(edit @singles[from..to], direction)
  @parts[index].outline = outline_of(@singles_in(part, part.start, part.end))
  (@joins.cut(from) + @joins.cut(to), @joins.join(from, to))
}

// Whether a position is inside a stretch that has been sorted against the way it was dealt. Its
// halves wouldn't be slices of the trie, so it needs a trie of its own before it can be split.
pub fn Block.is_inside_turned_stretch(self, position: Int) -> Bool {
  part = @parts[@index_of(position)]
  part.direction is not none and part.start < position and not @is_as_dealt(part)
}

pub fn Block.part_around(self, position: Int) -> (Int, Int) {
  part = @parts[@index_of(position)]
  (part.start, part.end)
}

// Makes a part start at a position that no turned stretch is around, unless that's the block's end.
// Returns 1 if it took a split of a stretch, or else 0.
pub fn Block.split_part(edit self, forest: Forest<T>, position: Int) -> Int {
  if position == @end { return 0 }
  index = @index_of(position)
  part = @parts[index]
  if part.start == position { return 0 }

  (head, tail) = if part.direction is some(direction) {
    @dealt = direction
    (before, after) =
      forest.keys_at_gap(@shared_trie(), @window(part, proof_only(position)), position - part.start)
    (part.head(position, before), part.tail(position, after, position - part.start))
  } else {
    (
      Part {
        ..part,
        end: u32(position),
        outline: outline_of(@singles_in(part, part.start, position)),
      },
      Part {
        ..part,
        start: u32(position),
        outline: outline_of(@singles_in(part, position, part.end)),
      },
    )
  }

  @parts[index] = head
  @parts.insert(index + 1, tail)
  if part.direction is none { @joins.cut(@single_index(part, position)) } else { 1 }
}

// Ends the block where one of its later parts starts, and returns the rest.
pub fn Block.split_off(edit self, edit forest: Forest<T>, position: Int) -> Block<T> {
  var parts = @parts.split_off(@index_of(position))
  dealt_before = parts[0].dealt_before
  singles = @singles.split_off(@single_index(parts[0], position))
  joins = @joins.split_off(@singles.size)
  for edit part in parts { part.dealt_before -= dealt_before }
  singles_total = tally_of(singles).total()
  @singles_total -= singles_total
  if @trie is none { @singles.shrink_to_fit() }

  var trie: Trie? = none
  if @trie is some(whole) { (@trie, trie) = forest.split_at(whole, @dealt, dealt_before) }
  end = replace(edit @end, position)
  Block { start: position, end, trie, dealt: @dealt, singles, singles_total, joins, parts }
}

// Puts an item in the place of a single. Returns that, and how many splits it took.
pub fn Block.replace_single(edit self, position: Int, take item: Item<T>) -> (Item<T>, Int) {
  index = @index_of(position)
  part = @parts[index]
  at = @single_index(part, position)
  splits = if item.key == @singles[at].key { 0 } else { @joins.cut(at) + @joins.cut(at + 1) }
  @singles_total += item.key
  old_item = replace(edit @singles[at], item)
  @singles_total -= old_item.key
  @parts[index].outline = outline_of(@singles_in(part, part.start, part.end))
  (old_item, splits)
}

// Puts an item in the place of the trie's one at a spot, which has the same key, and returns that.
pub fn Block.exchange(self, edit forest: Forest<T>, spot: Spot, take item: Item<T>) -> Item<T> {
  forest.exchange(@shared_trie(), spot, item)
}

// Puts a single in the place of the trie's item at a spot, for whose position `can_split_in_place`
// holds. Returns that item, and how many splits it took.
pub fn Block.replace_in_place(
  edit self,
  edit forest: Forest<T>,
  position: Int,
  spot: Spot,
  take item: Item<T>,
) -> (Item<T>, Int) {
  var trie = @shared_trie()
  index = @index_of(position)
  part = @parts[index]
  window = @window(part, proof_only(position))
  offset = position - part.start
  (has_head, has_tail) = (offset > 0, position + 1 < part.end)
  single = Part {
    start: u32(position),
    end: u32(position + 1),
    dealt_before: part.dealt_before + u32(offset),
    direction: none,
    outline: Outline.sorted(item.key, item.key),
  }

  @dealt = window.direction
  for edit later in @parts[index + 1..] { later.dealt_before -= 1 }
  @parts[index] = single
  if has_tail {
    after = forest.key_near(trie, spot, window, offset + 1)
    @parts.insert(index + 1, part.tail(position + 1, after, offset))
  }

  if has_head {
    before = forest.key_near(trie, spot, window, offset - 1)
    @parts.insert(index, part.head(position, before))
  }

  @singles_total += item.key
  @singles.insert(@single_index(single, position), item)
  splits = Int(has_head) + Int(has_tail)
  if trie.size() == 1 {
    @trie = none
    return (forest.uproot(trie), splits)
  }

  old_item = forest.remove(edit trie, spot)
  @trie = trie
  (old_item, splits)
}

// Makes one block with no trie out of two short neighbors. Their stretches stay as they are.
pub fn pack<T: Owned>(
  take earlier: Block<T>,
  take later: Block<T>,
  edit forest: Forest<T>,
) -> Block<T> {
  start = earlier.start
  var (items, joins) = earlier.into_items(edit forest)
  (later_items, later_joins) = later.into_items(edit forest)
  joins.append(items.size, later_joins)
  items.reserve_exact(later_items.size)
  items.append(later_items)
  Block.of_singles(start, items, joins)
}

// Returns the items in the list's order, and which of them are joined.
fn Block.into_items(take self, edit forest: Forest<T>) -> (List<Item<T>>, Joins) {
  trie = @trie else return (take @singles, take @joins)
  var items = List<Item<T>>(), joins = Joins.new()
  items.reserve_exact(@size())
  forest.drain(trie, edit items)
  if @dealt is :descending { orders.sort(edit items, :descending) }

  // Beside a trie, each single is a part by itself.
  var singles = take @singles
  singles.reverse()
  for part in @parts {
    (from, to) = (part.start - @start, part.end - @start)
    if part.direction is some(direction) {
      if direction != @dealt { orders.sort(edit items[from..to], direction) }
      joins.join(from, to)
    } else {
      items.insert(from, singles.pop() else panic("each has its item"))
    }
  }

  (items, joins)
}

pub fn Block.into_singles(take self) -> List<Item<T>> { take @singles }

// Adds the singles of a block that has a trie to that, and returns it.
pub fn Block.into_trie(take self, edit forest: Forest<T>) -> Trie {
  var trie = @shared_trie(), index = 0
  for item in take @singles {
    // Beside a trie, each single is a part by itself.
    while @parts[index].direction is not none { index += 1 }
    size = trie.size()
    forest.insert(edit trie, item, proof_only(0), (low, high) => {
      rank_among_ties(@parts[..index + 1], @dealt, size, low, high)
    })

    index += 1
  }

  trie
}

// Returns the rank for the single that's the last of these parts, given the ranks of its ties in a
// trie that has taken in the singles before it.
fn rank_among_ties(parts: [Part], dealt: Direction, trie_size: Int, low: Int, high: Int) -> Int {
  single = parts[parts.size - 1]
  var ahead: Int = single.dealt_before, tied_singles = 0
  for part in parts[..parts.size - 1] {
    if part.direction is not none { continue }
    ahead += Int(Outline.sorted(part.outline.first, single.outline.first).is_sorted(dealt))
    tied_singles += Int(part.outline.first == single.outline.first)
  }

  // It may lie before all the ties that were dealt, or after them all.
  ahead_of_ties = if dealt is :ascending { low } else { trie_size - high }
  low + (ahead - ahead_of_ties).clamp(tied_singles, high - low)
}

// A stretch that has the whole trie may as well have been dealt in its own direction.
fn Block.is_as_dealt(self, part: Part) -> Bool {
  part.direction is some(direction)
    and (direction == @dealt or part.size() == @shared_trie().size())
}

inline fn Block.index_of(self, position: Int) -> Int {
  proved require @is_valid(), @start <= position < @end
  claim result == @index_at(position), 0 <= result < @parts.size
  claim @start <= @parts[result].start <= position < @parts[result].end <= @end

  index = @parts.partition_point(part => part.end <= position)
  proof {
    block_facts(self)
    if index > 0 { part_facts(self, index - 1) }
    part_facts(self, index)
    index_is(self, index, position)
  }

  index
}

fn Block.shared_trie(self) -> Trie { @trie else panic("a block with a stretch has a trie") }

// The proof is told one of the stretch's positions.
inline fn Block.window(self, stretch: Part, position: ProofOnly<Int>) -> Window {
  proved require @is_valid(), @is_in_part(stretch, position, position + 1)
  claim result == @window_of(stretch),
    result.fits(@held.size),
    stretch.direction == result.direction
  claim identical(result.shows(@held), @slice(stretch.start, stretch.end))

  direction = stretch.direction else panic("it's a stretch")
  proof {
    block_facts(self)
    position_facts(self, position)
    stretch_facts(self, @index_at(position), direction)
  }

  dealt_before = Int(stretch.dealt_before)
  all = Window.whole(@shared_trie().size(), @dealt)
  (low, high) = all.ranks(dealt_before, dealt_before + stretch.size())
  Window { low, high, dealt: @dealt, direction }
}

// Returns how many singles lie before a position in a part, or at its end.
fn Block.single_index(self, part: Part, position: Int) -> Int {
  (if part.direction is none { position } else { part.start }) - @start - part.dealt_before
}

fn Block.singles_in(self, part: Part, start: Int, end: Int) -> [Item<T>] {
  @singles[@single_index(part, start)..@single_index(part, end)]
}
