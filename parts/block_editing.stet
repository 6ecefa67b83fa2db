// Sorts, splits and replaces within a block, and takes blocks apart.
part of blocks

// Whether a range is inside one stretch, which can be split there while the trie stays whole.
pub fn Block.can_split_in_place(self, start: Int, end: Int, part_limit: Int) -> Bool {
  proved require @is_valid(), 0 <= start < @size, start < end
  claim if result { @is_in_stretch_as_dealt(start, end) and end <= @size }

  part = @parts[@index_of(start)]
  end <= part.end and @is_as_dealt(part) and @parts.size < part_limit
}

// Sorts a range for which `can_split_in_place` holds, and returns how many splits that took.
pub fn Block.sort_in_place(
  edit self,
  forest: Forest<T>,
  start: Int,
  end: Int,
  direction: Direction,
) -> Int {
  proved require @is_in(forest),
    @is_in_stretch_as_dealt(start, end),
    end <= @size,
    not in_order(@slice(start, end), direction)
  claim @is_in(forest), @trie == old @trie, @is_one_stretch(start, end), result <= 2
  claim @shows_at(old self, start, sorted((old self).slice(start, end), direction))

  splits = @split_part(forest, start) + @split_part(forest, end)
  index = @index_of(start)
  spec split = self
  edit part = @parts[index]
  part.direction = direction
  part.outline = Outline.sorted(part.outline.last, part.outline.first)
  @items = proof_only(split.spliced(start, sorted(split.slice(start, end), direction)))
  proof stretch_turned(split, self, index, direction)
  splits
}

// Whether a range has only singles, all in one part.
pub fn Block.has_singles(self, start: Int, end: Int) -> Bool {
  proved require @is_valid(), 0 <= start < @size, start < end
  claim if result { @is_among_singles(start, end) and end <= @size }

  part = @parts[@index_of(start)]
  part.direction is none and end <= part.end
}

// Sorts a range for which `has_singles` holds. Returns how many splits that took, and merges.
pub fn Block.sort_singles(edit self, start: Int, end: Int, direction: Direction) -> (Int, Int) {
  spec in_order_now = sorted((old self).slice(start, end), direction)
  proved require @is_valid(), @is_among_singles(start, end), start + 1 < end <= @size
  claim @is_valid(),
    @trie == old @trie,
    identical(@held, old @held),
    @is_one_stretch(start, end),
    result.0 <= 2
  claim @shows_at(old self, start, in_order_now)

  index = @index_of(start)
  part = @parts[index]
  (from, to) = (@single_index(part, start), @single_index(part, end))
  proof {
    range_facts(self, part, start, end)
    orders.sorted_total(@slice(start, end), direction)
  }

  orders.sort(edit @singles[from..to], direction)
  @parts[index].outline = outline_of(@singles_in(part, part.start, part.end))
  splits = @joins.cut(from) + @joins.cut(to)
  merges = @joins.join(from, to)
  @items = proof_only((old self).spliced(start, in_order_now))
  proof singles_changed(old self, self, start, in_order_now)

  (splits, merges)
}

// Whether a position is inside a stretch that has been sorted against the way it was dealt. Its
// halves wouldn't be slices of the trie, so it needs a trie of its own before it can be split.
pub fn Block.is_inside_turned_stretch(self, position: Int) -> Bool {
  proved require @is_valid(), 0 <= position < @size
  claim if result { 0 < position }

  part = @parts[@index_of(position)]
  part.direction is not none and part.start < position and not @is_as_dealt(part)
}

pub fn Block.part_around(self, position: Int) -> (Int, Int) {
  proved require @is_valid(), 0 <= position < @size
  claim 0 <= result.0 <= position < result.1 <= @size

  part = @parts[@index_of(position)]
  (part.start, part.end)
}

// Makes a part start at a position that no turned stretch is around, unless that's the block's end.
// Returns 1 if it took a split of a stretch, or else 0.
pub fn Block.split_part(edit self, forest: Forest<T>, position: Int) -> Int {
  proved require @is_in(forest), 0 <= position <= @size
  claim @is_like(old self), @is_split_from(old self, position), result <= 1

  proof parts_around(self, position)
  if position == @size { return 0 }
  index = @index_of(position)
  part = @parts[index]
  if part.start == position { return 0 }

  proof index_is(self, index, part.start)

  if part.direction is none { return @split_singles(index, position) }
  if not @is_as_dealt(part) { panic("a turned stretch is isolated before it's split") }

  window = @window(part, proof_only(position))
  (before, after) = forest.keys_at_gap(@shared_trie(), window, position - part.start)
  @deal_like(index)
  @split_stretch(index, position, before, after)
  1
}

inline fn Block.split_singles(edit self, index: Int, position: Int) -> Int {
  proved require @is_valid(), @is_inside_part(index, position), @parts[index].direction is none
  claim @is_like(old self), @is_split_from(old self, position), result <= 1

  part = @parts[index]
  proof singles_split(self, index, position)

  (head, tail) = (
    outline_of(@singles_in(part, part.start, position)),
    outline_of(@singles_in(part, position, part.end)),
  )
  @parts[index] = Part { ..part, end: u32(position), outline: head }
  @parts.insert(index + 1, Part { ..part, start: u32(position), outline: tail })
  splits = @joins.cut(@single_index(part, position))
  proof part_split(old self, self, index, position)
  splits
}

// Has the trie dealt in the direction of a stretch, for which `is_as_dealt` holds.
inline fn Block.deal_like(edit self, index: Int) {
  proved require @is_valid(),
    0 <= index < @parts.size,
    @is_in_stretch_as_dealt(@parts[index].start, @parts[index].end)
  claim @is_valid(),
    @parts[index].direction == @dealt,
    identical(self, Block { ..old self, dealt: @dealt })

  @dealt = @parts[index].direction else panic("it's a stretch")
  proof dealt_again(old self, self, index)
}

// Splits a stretch that runs the way it was dealt, given the keys on each side of a position.
inline fn Block.split_stretch(edit self, index: Int, position: Int, before: Int, after: Int) {
  proved require @is_valid(), @is_inside_part(index, position), @parts[index].direction == @dealt
  proved require @items.get(position - 1)?.key == before, @items.get(position)?.key == after
  claim @is_like(old self), @is_split_from(old self, position), @dealt == old @dealt
  claim @has_halves(old self, index, position)

  part = @parts[index]
  proof stretch_split(self, index, position)

  @parts[index] = part.head(position, before)
  @parts.insert(index + 1, part.tail(position, after, position - part.start))
  proof part_split(old self, self, index, position)
}

// Ends the block where one of its later parts starts, and returns the rest.
pub fn Block.split_off(edit self, edit forest: Forest<T>, position: Int) -> Block<T> {
  proved require @is_in(forest), 0 < position < @size
  claim @is_in(forest), identical(@items, (old self).slice(0, position))
  claim result.is_in(forest), identical(result.items, (old self).slice(position, old @size))
  claim forest.trades(old forest, (old @trie, none), (@trie, result.trie))

  index = @index_of(position)
  if @parts[index].start != position { panic("a block is split where a part starts") }

  proof {
    part_facts(self, index)
    joins_facts(self)
  }

  var parts = @parts.split_off(index)
  dealt_before = parts[0].dealt_before
  singles = @singles.split_off(@single_index(parts[0], position))
  joins = @joins.split_off(@singles.size)
  move_down(edit parts, u32(position), dealt_before)
  singles_total = tally_of(singles).total()
  @singles_total -= singles_total
  if @trie is none { @singles.shrink_to_fit() }

  var trie: Trie? = none
  if @trie is some(whole) { (@trie, trie) = forest.split_at(whole, @dealt, dealt_before) }
  end = replace(edit @size, position)
  @items = proof_only((old self).slice(0, position))
  @held = proof_only(forest.items_of(@trie))
  rest = Block<T> {
    size: end - position,
    trie,
    dealt: @dealt,
    singles,
    singles_total,
    joins,
    parts,
    items: proof_only((old self).slice(position, end)),
    held: proof_only(forest.items_of(trie)),
  }

  proof {
    trie_totals(forest, trie)
    head_is_valid(old self, self, index)
    tail_is_valid(old self, rest, index)
  }

  rest
}

// Tells some parts that there are fewer positions before them, and fewer of the trie's items.
inline fn move_down(edit parts: [Part], positions: u32, dealt: u32) {
  claim every i in 0..parts.size { parts[i].is_moved((old parts)[i], positions, dealt) }

  for edit part in parts {
    part.start -= positions
    part.end -= positions
    part.dealt_before -= dealt
  }
}

// Puts an item in the place of a single. Returns that, and how many splits it took.
pub fn Block.replace_single(edit self, position: Int, take item: Item<T>) -> (Item<T>, Int) {
  proved require @is_valid(), @is_among_singles(position, position + 1), position < @size
  claim @is_valid(),
    @trie == old @trie,
    identical(@held, old @held),
    @shows_at(old self, position, [item])
  claim identical(result.0, (old @items)[position])

  index = @index_of(position)
  part = @parts[index]
  at = @single_index(part, position)
  proof range_facts(self, part, position, position + 1)

  splits = if item.key == @singles[at].key { 0 } else { @joins.cut(at) + @joins.cut(at + 1) }
  @singles_total += item.key
  old_item = replace(edit @singles[at], item)
  @singles_total -= old_item.key
  @parts[index].outline = outline_of(@singles_in(part, part.start, part.end))
  @items = proof_only((old self).spliced(position, [old item]))
  proof singles_changed(old self, self, position, [old item])
  (old_item, splits)
}

// Puts an item in the place of the trie's one at a spot, which has the same key, and returns that.
pub fn Block.exchange(
  edit self,
  edit forest: Forest<T>,
  position: Int,
  spot: Spot,
  take item: Item<T>,
) -> Item<T> {
  proved require @is_in(forest),
    @keeps_at(forest, position, :in_trie(spot)),
    item.key == @items[position].key
  claim @is_in(forest), forest.trades(old forest, (old @trie, none), (@trie, none))
  claim @shows_at(old self, position, [item]), identical(result, (old @items)[position])

  old_item = forest.exchange(@shared_trie(), spot, item)
  @items = proof_only(@spliced(position, [old item]))
  @held = proof_only(forest.items_of(@trie))
  proof {
    trie_totals(forest, @trie)
    tie_exchanged(old self, self, position, old item)
  }

  old_item
}

// Puts a single in the place of the trie's item at a spot, for whose position `can_split_in_place`
// holds. Returns that item, and how many splits it took.
pub fn Block.replace_in_place(
  edit self,
  edit forest: Forest<T>,
  position: Int,
  spot: Spot,
  take item: Item<T>,
) -> (Item<T>, Int) {
  proved require @is_in(forest),
    @keeps_at(forest, position, :in_trie(spot)),
    @is_in_stretch_as_dealt(position, position + 1)
  claim @is_in(forest), forest.trades(old forest, (old @trie, none), (@trie, none))
  claim @shows_at(old self, position, [item]), identical(result.0, (old @items)[position])

  trie = @shared_trie()
  index = @index_of(position)
  part = @parts[index]
  window = @window(part, proof_only(position))
  offset = position - part.start
  (has_head, has_tail) = (offset > 0, position + 1 < part.end)
  key = forest.item(spot).key
  proof {
    index_is(self, index, part.start)
    dealt_without(self, position)
  }

  @deal_like(index)
  if has_tail {
    @split_stretch(index, position + 1, key, forest.key_near(trie, spot, window, offset + 1))
  }

  if has_head {
    @split_stretch(index, position, forest.key_near(trie, spot, window, offset - 1), key)
  }

  old_item = @make_single(edit forest, index + Int(has_head), spot, item)
  (old_item, Int(has_head) + Int(has_tail))
}

// Puts a single in the place of a stretch of one item, which is at a spot, and returns that.
inline fn Block.make_single(
  edit self,
  edit forest: Forest<T>,
  index: Int,
  spot: Spot,
  take item: Item<T>,
) -> Item<T> {
  spec position = (old @parts)[index].start
  proved require @is_in(forest),
    0 <= index < @parts.size,
    @parts[index].end == position + 1,
    @parts[index].direction is not none
  proved require @trie is some(whole) and forest.has_spot(whole, spot)
  proved require is_dealt_at(@held, @dealt, spot.rank, @parts[index].dealt_before)
  claim @is_in(forest), forest.trades(old forest, (old @trie, none), (@trie, none))
  claim @shows_at(old self, position, [item]), identical(result, (old @held)[spot.rank])

  var trie = @shared_trie()
  single = Part { ..@parts[index], direction: none, outline: Outline.sorted(item.key, item.key) }
  @parts[index] = single
  move_down(edit @parts[index + 1..], 0, 1)
  @singles_total += item.key
  @singles.insert(@single_index(single, single.start), item)
  is_last = trie.size() == 1
  old_item = if is_last { forest.uproot(trie) } else { forest.remove(edit trie, spot) }
  @trie = if is_last { none } else { trie }
  @items = proof_only((old self).spliced(position, [old item]))
  @held = proof_only(forest.items_of(@trie))
  proof {
    trie_totals(forest, @trie)
    single_made(old self, self, index, spot.rank, old item)
  }

  old_item
}

// Moves the block's trie, if it has one, to another forest.
pub fn Block.transplant(edit self, edit from: Forest<T>, edit to: Forest<T>) {
  proved require @is_in(from), to.is_valid()
  claim @is_in(to), identical(@items, old @items)
  claim every position: Int { @is_joined(position) == (old self).is_joined(position) }
  claim from.trades(old from, (old @trie, none), (none, none))
  claim to.trades(old to, (none, none), (@trie, none))

  if @trie is some(trie) { @trie = to.transplant(edit from, trie) }
}

// Makes one block with no trie out of two short neighbors. Their stretches stay as they are.
pub fn pack<T: Owned>(
  take earlier: Block<T>,
  take later: Block<T>,
  edit forest: Forest<T>,
) -> Block<T> {
  proved require earlier.is_in(forest),
    later.is_in(forest),
    earlier.size + later.size <= tries.max_size
  proved require earlier.trie is none or earlier.trie != later.trie
  claim result.is_valid(),
    result.trie is none,
    forest.trades(old forest, (earlier.trie, later.trie), (none, none))
  claim identical(result.items, earlier.items + later.items)
  claim every position: Int {
    result.is_joined(position)
      == (earlier.is_joined(position) or later.is_joined(position - earlier.size))
  }

  var (items, joins) = earlier.into_items(edit forest)
  (later_items, later_joins) = later.into_items(edit forest)
  joins.append(items.size, later_joins)
  items.reserve_exact(later_items.size)
  items.append(later_items)
  Block.of_singles(items, joins)
}

// Returns the items in the list's order, and which of them are joined.
pub fn Block.into_items(take self, edit forest: Forest<T>) -> (List<Item<T>>, Joins) {
  proved require @is_in(forest)
  claim forest.trades(old forest, (@trie, none), (none, none)), identical(result.0, @items)
  claim every index: Int { result.1.has(index) == @is_joined(index) }

  spec block = self
  proof {
    if @trie is none { singles_are_all(self) }
  }

  trie = @trie else return (take @singles, take @joins)
  var items = List<Item<T>>(), joins = Joins.new()
  items.reserve_exact(@size)
  forest.drain(trie, edit items)
  if @dealt is :descending { orders.sort(edit items, :descending) }

  // Beside a trie, each single is a part by itself.
  var singles = take @singles
  singles.reverse()
  for index, part in @parts {
    invariant block.has_reached(index), identical(items, block.mixed(index))
    invariant singles.size == block.singles.size - block.singles_at(index)
    invariant every i in 0..singles.size {
      identical(singles[i], block.singles[block.singles.size - 1 - i])
    }

    invariant every at: Int {
      joins.has(at) == (at < block.edge(index) and block.is_joined(at))
    }

    proof {
      mixed_step(block, index)
      joined_in_part(block, index)
    }

    (from, to) = (part.start, part.end)
    if part.direction is some(direction) {
      if direction != @dealt { orders.sort(edit items[from..to], direction) }
      joins.join(from, to)
    } else {
      items.insert(from, singles.pop() else panic("each has its item"))
    }
  }

  (items, joins)
}

// Returns the items of a block that has no trie.
pub fn Block.into_singles(take self) -> List<Item<T>> {
  proved require @is_valid(), @trie is none
  claim identical(result, @items)

  proof singles_are_all(self)
  take @singles
}

// Adds the singles of a block that has a trie to that, and returns it.
pub fn Block.into_trie(take self, edit forest: Forest<T>) -> Trie {
  proved require @is_in(forest), @trie is not none
  claim forest.trades(old forest, (@trie, none), (result, none))
  claim identical(forest.items_of(result), sorted(@items, :ascending))

  spec block = self
  proof {
    block_facts(self)
    mixed_ends(self)
    orders.sorted_again(@held, @dealt, :ascending)
  }

  var trie = @shared_trie(), index = 0
  Block { parts, singles, dealt, .. } = take self
  for count, item in take singles {
    invariant block.has_reached(index), block.singles_at(index) == count
    invariant forest.trades(old forest, (block.trie, none), (trie, none))
    invariant identical(forest.items_of(trie), sorted(block.mixed(index), :ascending))

    // Beside a trie, each single is a part by itself.
    while parts[index].direction is not none {
      invariant block.has_reached(index), block.singles_at(index) == count
      invariant identical(forest.items_of(trie), sorted(block.mixed(index), :ascending))

      proof stretch_passed(block, index)
      index += 1
    }

    seat = seat_of_last(parts[..index + 1], dealt)
    proof single_passed(block, index, item, seat)
    forest.insert(edit trie, item, seat)
    index += 1
  }

  proof stretches_passed(block, index)
  trie
}

// Returns the seat for the single that's the last of these parts, in a trie that has taken in the
// singles before it.
fn seat_of_last(parts: [Part], dealt: Direction) -> Seat {
  claim is_seat_of_last(result, parts, dealt)

  single = parts[parts.size - 1]
  key = single.outline.first
  var ahead: Int = single.dealt_before, tied = 0
  for index in 0..parts.size - 1 {
    invariant ahead == single.dealt_before + singles_ahead(parts, index, dealt, key)
    invariant tied == singles_below(parts, index, key + 1) - singles_below(parts, index, key)

    part = parts[index]
    if part.direction is not none { continue }
    ahead += Int(Outline.sorted(part.outline.first, key).is_sorted(dealt))
    tied += Int(part.outline.first == key)
  }

  Seat { direction: dealt, ahead, tied }
}
