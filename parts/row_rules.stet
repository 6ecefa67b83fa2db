// What's true of a row between calls. Only the proofs use this.
part of row

// Whether every position is in a valid block, which has the plain list's items there.
pub spec fn Row.is_valid(self) -> Bool { @layout().is_sound() and @size == @plain.size }

// Whether a position is in the same stretch as the one before it.
pub spec fn Row.is_joined(self, position: Int) -> Bool {
  @view(position) is some(cell) and cell.block.is_joined(cell.offset)
}

pub spec fn Row.is_one_stretch(self, start: Int, end: Int) -> Bool {
  not @is_joined(start)
    and not @is_joined(end)
    and every position in start + 1..end { @is_joined(position) }
}

pub spec fn Row.has_sorted(
  self,
  before: Row<T>,
  start: Int,
  end: Int,
  direction: Direction,
) -> Bool {
  plain = before.plain
  @is_valid()
    and 0 <= start <= end <= plain.size
    and identical(@plain, plain[..start] + sorted(plain[start..end], direction) + plain[end..])
}

// Whether no two neighboring blocks would fit in one block of singles.
pub spec fn Row.is_packed(self) -> Bool {
  every position: Int { @is_packed_at(position) }
}

pub spec fn Row.is_as_packed_as(self, before: Row<T>) -> Bool {
  @singles_limit == before.singles_limit and (@is_packed() or not before.is_packed())
}

// Whether it's packed at each position where it was before.
pub spec fn Row.stays_packed(self, before: Row<T>) -> Bool {
  @singles_limit == before.singles_limit and every position: Int {
    if before.is_packed_at(position) { @is_packed_at(position) }
  }
}

spec fn Row.is_packed_at(self, position: Int) -> Bool {
  @layout().is_packed_at(position, @singles_limit)
}

spec fn Layout.is_packed_at(self, position: Int, limit: Int) -> Bool {
  opaque
  earlier = @view(position - 1) else return true
  later = @view(position) else return true
  later.offset > 0 or earlier.block.size + later.block.size > limit
}

// Where the block that has a position starts and ends.
spec fn Row.span(self, position: Int) -> (Int, Int) {
  cell = @view(position) else return (position, position)
  (position - cell.offset, position - cell.offset + cell.block.size)
}

// Whether the blocks outside a range start and end where they did.
spec fn Row.has_same_spans(self, before: Row<T>, start: Int, end: Int) -> Bool {
  @singles_limit == before.singles_limit and every position: Int {
    start <= position < end or @span(position) == before.span(position)
  }
}

// The same, outside the block that lay across a position, if one did.
spec fn Row.has_only_cut(self, before: Row<T>, position: Int) -> Bool {
  (start, end) = before.span(position)
  @has_same_spans(before, start, if start < position { end } else { start })
}

spec fn Row.has_edge(self, position: Int) -> Bool { @layout().has_edge(position) }

spec fn Row.view(self, position: Int) -> Cell<T>? { @layout().view(position) }

spec fn Row.is_spare(self, trie: Trie?) -> Bool { @layout().is_spare(trie) }

// Whether it's valid, with the same items as before, and at least the same edges between blocks.
spec fn Row.is_cut_from(self, before: Row<T>) -> Bool {
  @is_valid()
    and identical(@plain, before.plain)
    and @work.merges == before.work.merges
    and every position: Int {
      if before.has_edge(position) { @has_edge(position) }
    }
}

// Whether it's valid, with the same items and stretches as before.
spec fn Row.is_like(self, before: Row<T>) -> Bool {
  @is_valid()
    and identical(@plain, before.plain)
    and @work == before.work
    and every position: Int { @is_joined(position) == before.is_joined(position) }
}

// Whether it's valid, with some items in place of a range, and the same blocks on each side.
spec fn Row.has_spliced(self, before: Row<T>, start: Int, end: Int, added: [Item<T>]) -> Bool {
  @is_valid()
    and @singles_limit == before.singles_limit
    and @layout().has_spliced(before.layout(), start, end, added)
}

// Whether the blocks of a range have been taken out since, and all else is as it was.
spec fn Row.has_lost(self, before: Row<T>, start: Int, end: Int) -> Bool {
  @has_spliced(before, start, end, []) and @work.splits == before.work.splits and every trie: Trie {
    if is_unused(before.order, trie) { is_unused(@order, trie) }
  }
}

// Whether it's valid, with the first items of another row, in the same stretches and blocks.
spec fn Row.is_front_of(self, whole: Row<T>) -> Bool {
  @is_valid()
    and @size <= whole.plain.size
    and identical(@plain, whole.plain[..@size])
    and @singles_limit == whole.singles_limit
    and @work == whole.work
    and every position in 0..@size { @shape_at(position) == whole.shape_at(position) }
}

// Whether it's valid, and has gained at its end a block like the first of another row.
spec fn Row.has_gained_first_of(self, before: Row<T>, from: Row<T>) -> Bool {
  (start, count) = (before.size, @size - before.size)
  0 < count <= from.plain.size
    and @has_spliced(before, start, start, from.plain[..count])
    and @work == before.work
    and every position in start..@size { @shape_at(position) == from.shape_at(position - start) }
}

// Where a position lies in its block and its stretch, whichever forest has the block's trie.
spec data Shape { offset: Int, block_size: Int, is_joined: Bool }

spec fn Row.shape_at(self, position: Int) -> Shape? {
  Cell { block, offset } = try @view(position)
  Shape { offset, block_size: block.size, is_joined: block.is_joined(offset) }
}

// Whether a range is made of whole blocks.
spec fn Row.can_take(self, start: Int, end: Int) -> Bool {
  @is_valid() and 0 <= start <= end <= @size and @has_edge(start) and @has_edge(end)
}

// Whether the blocks from a position on, but not past a limit, have become one spare trie.
spec fn Row.has_taken(self, before: Row<T>, start: Int, limit: Int, taken: Sorted) -> Bool {
  end = start + @forest.items_of(taken.trie).size
  0 <= start < end <= limit
    and @has_lost(before, start, end)
    and @is_spare(taken.trie)
    and identical(@forest.items_of(taken.trie), sorted(before.plain[start..end], :ascending))
    and taken.lowest == lowest_key(before.plain[start..end])
    and taken.highest == highest_key(before.plain[start..end])
}

// Whether the tries that were spare have the same items, and a new one isn't among them.
spec fn Row.keeps_spares(self, before: Row<T>, made: Trie) -> Bool {
  every trie: Trie {
    if before.is_spare(trie) {
      trie != made and identical(@forest.items_of(trie), before.forest.items_of(trie))
    }
  }
}

spec fn Row.has_same_blocks(self, before: Row<T>) -> Bool {
  @singles_limit == before.singles_limit
    and @size == before.size
    and @work == before.work
    and identical(@blocks, before.blocks)
    and identical(@forest, before.forest)
}

// The fields that say where the items are.
spec data Layout<T: Owned> {
  forest: Forest<T>,
  blocks: Pool<Block<T>>,
  directory: Directory,
  order: List<Block<T>>,
  plain: List<Item<T>>,
}

spec fn Row.layout(self) -> Layout<T> {
  Layout { forest: @forest, blocks: @blocks, directory: @directory, order: @order, plain: @plain }
}

// A position's block, and how far into that it is. It stays the same when the block moves.
spec data Cell<T: Owned> { block: Block<T>, offset: Int }

spec fn Layout.view(self, position: Int) -> Cell<T>? { view_in(@order, position) }

spec fn view_in<T: Owned>(order: [Block<T>], position: Int) -> Cell<T>? {
  opaque

  claim (result is not none) == (0 <= position < items_in(order).size)
  claim if result is some(cell) { 0 <= cell.offset < cell.block.items.size }

  block = try order.first()
  proof items_in_parts(order, 0, 1)
  if position < 0 { return none }
  if position < block.items.size { return Cell { block, offset: position } }
  view_in(order[1..], position - block.items.size)
}

spec fn items_in<T: Owned>(order: [Block<T>]) -> [Item<T>] {
  opaque
  order.flat_map(block => block.items[..])
}

spec fn Layout.index_at(self, position: Int) -> Int { rank(@directory.entries(), position) }

// Where the block with an index starts, or else where the last one ends.
spec fn start_in<T: Owned>(order: [Block<T>], index: Int) -> Int {
  items_in(order[..index.clamp(0, order.size)]).size
}

// Whether a block starts at a position, along with all that follows from that.
spec fn Layout.has_block(self, start: Int, block: Block<T>) -> Bool {
  end = start + block.size
  block.is_in(@forest)
    and 0 <= start < end <= @plain.size
    and identical(block.items, @plain[start..end])
    and @has_edge(start)
    and @has_edge(end)
    and every position in start..end {
      identical(@view(position), some(Cell { block, offset: position - start }))
    }
}

// The same, for the block with an id.
spec fn Layout.has_id(self, start: Int, id: u32) -> Bool {
  @blocks.has(id)
    and @directory.entries().get(@index_at(start))?.id == id
    and @has_block(start, @blocks.slots[id])
}

spec fn Layout.has_entry(self, start: Int, entry: Entry) -> Bool {
  @has_id(start, entry.id) and is_entry_for(entry, @blocks.slots[entry.id])
}

spec fn Layout.has_edge(self, position: Int) -> Bool {
  position == @plain.size or (0 <= position < @plain.size and @view(position)?.offset == 0)
}

// Whether a trie is whole, and no block in the row has it.
spec fn Layout.is_spare(self, trie: Trie?) -> Bool {
  found = trie else return true
  @forest.has(found) and is_unused(@order, found)
}

spec fn is_unused<T: Owned>(order: [Block<T>], trie: Trie) -> Bool {
  opaque
  every i in 0..order.size { order[i].trie != trie }
}

spec fn Layout.is_sound(self) -> Bool {
  opaque

  claim if result {
    @forest.is_valid()
      and @directory.is_valid()
      and @blocks.is_valid()
      and @plain.size == items_in(@order).size <= tries.max_size
      and @directory.entries().size == @order.size
  }

  @forest.is_valid()
    and @directory.is_valid()
    and @blocks.is_valid()
    and identical(@plain, items_in(@order))
    and @plain.size <= tries.max_size
    and @directory.entries().size == @order.size
    and (every i in 0..@order.size { @is_placed(i) })
    and every j in 0..@order.size {
      every i in 0..j { @are_apart(i, j) }
    }
}

// Whether the block with an index is valid, and is the one that its entry stands for.
spec fn Layout.is_placed(self, index: Int) -> Bool {
  opaque
  entry = @directory.entries().get(index) else return false
  block = @order.get(index) else return false
  @blocks.has(entry.id)
    and identical(@blocks.slots[entry.id], block)
    and block.is_in(@forest)
    and is_entry_for(entry, block)
}

// Whether the blocks with two indexes have different ids, and don't share a trie.
spec fn Layout.are_apart(self, index: Int, other: Int) -> Bool {
  opaque
  a = @order.get(index) else return false
  b = @order.get(other) else return false
  @directory.entries().get(index)?.id != @directory.entries().get(other)?.id
    and (a.trie is none or a.trie != b.trie)
}

spec fn is_entry_for<T: Owned>(entry: Entry, block: Block<T>) -> Bool {
  entry.size == block.size
    and entry.total == key_total(block.items)
    and entry.outline == outline_for(block.items)
}

spec fn Layout.has_spliced(
  self,
  before: Layout<T>,
  start: Int,
  end: Int,
  added: [Item<T>],
) -> Bool {
  0 <= start <= end <= before.plain.size
    and identical(@plain, before.plain[..start] + added + before.plain[end..])
    and @has_edge(start)
    and @has_edge(start + added.size)
    and (every position: Int {
      if position < start { identical(@view(position), before.view(position)) }
    })
    and every position: Int {
      if position >= start + added.size {
        identical(@view(position), before.view(position - added.size + end - start))
      }
    }
}

// Whether all that's happened is that the block at `start`, which has this id, has been edited.
// That may have left a spare trie.
spec fn Layout.differs_in(self, before: Layout<T>, start: Int, id: u32, spare: Trie?) -> Bool {
  if not (before.is_sound() and before.has_id(start, id) and @blocks.has(id)) { return false }

  (was, block) = (before.blocks.slots[id], @blocks.slots[id])
  @blocks.is_valid()
    and @blocks.same_but(before.blocks, id)
    and block.is_in(@forest)
    and block.size <= was.size
    and @forest.trades(before.forest, (was.trie, none), (block.trie, spare))
}

spec fn Layout.is_in_directory(self, before: Layout<T>, start: Int, id: u32) -> Bool {
  (was, index) = (before.directory.entries(), before.index_at(start))
  block = @blocks.slots.get(id) else return false
  entry = @directory.entries().get(index) else return false
  @directory.is_valid()
    and entry.id == id
    and is_entry_for(entry, block)
    and index < was.size
    and @directory.entries() == was[..index] + [entry] + was[index + 1..]
}

// Whether the row has taken in such a change.
spec fn Layout.has_entered(self, before: Layout<T>, start: Int, id: u32, spare: Trie?) -> Bool {
  was = before.blocks.slots.get(id) else return false
  block = @blocks.slots.get(id) else return false
  @is_sound()
    and @is_spare(spare)
    and @has_spliced(before, start, start + was.size, block.items)
    and @has_block(start, block)
}
