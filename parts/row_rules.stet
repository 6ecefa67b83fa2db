// What's true of a row between calls. Only the proofs use this.
part of row

// Whether every position is in a valid block, which has the plain list's items there.
pub spec fn Row.is_valid(self) -> Bool { @has_gap(0, 0) }

// Whether a position is in the same stretch as the one before it.
pub spec fn Row.is_joined(self, position: Int) -> Bool {
  @view(position) is some(block) and block.is_joined(position)
}

pub spec fn Row.is_one_stretch(self, start: Int, end: Int) -> Bool {
  not @is_joined(start)
    and not @is_joined(end)
    and every position in start + 1..end { @is_joined(position) }
}

pub spec fn Row.has_sorted(
  self,
  before: Row<T>,
  start: Int,
  end: Int,
  direction: Direction,
) -> Bool {
  plain = before.plain
  @is_valid()
    and 0 <= start <= end <= plain.size
    and identical(@plain, plain[..start] + sorted(plain[start..end], direction) + plain[end..])
}

// Whether no two neighboring blocks would fit in one block of singles.
pub spec fn Row.is_packed(self) -> Bool {
  every position: Int { @is_packed_at(position) }
}

pub spec fn Row.is_as_packed_as(self, before: Row<T>) -> Bool {
  @singles_limit == before.singles_limit and every position: Int {
    if before.is_packed_at(position) { @is_packed_at(position) }
  }
}

spec fn Row.is_packed_at(self, position: Int) -> Bool {
  @layout().is_packed_at(position, @singles_limit)
}

spec fn Layout.is_packed_at(self, position: Int, limit: Int) -> Bool {
  opaque
  earlier = @view(position - 1) else return true
  later = @view(position) else return true
  later.start != position or later.end - earlier.start > limit
}

// Where the block that has a position starts and ends.
spec fn Row.span(self, position: Int) -> (Int, Int) {
  if @view(position) is some(block) { (block.start, block.end) } else { (0, 0) }
}

// Whether the blocks outside a range start and end where they did.
spec fn Row.has_same_spans(self, before: Row<T>, start: Int, end: Int) -> Bool {
  @singles_limit == before.singles_limit and every position: Int {
    start <= position < end or @span(position) == before.span(position)
  }
}

// The same, outside the block that lay across a position, if one did.
spec fn Row.has_only_cut(self, before: Row<T>, position: Int) -> Bool {
  (start, end) = before.span(position)
  @has_same_spans(before, start, if start < position { end } else { start })
}

// Whether it's valid, but that the blocks of a range have been taken out.
spec fn Row.has_gap(self, start: Int, end: Int) -> Bool {
  @layout().is_sound()
    and @plain.size == @size
    and every position in 0..@size { (@view(position) is none) == (start <= position < end) }
}

spec fn Row.has_edge(self, position: Int) -> Bool { @layout().has_edge(position) }

spec fn Row.view(self, position: Int) -> Block<T>? { @layout().view(position) }

spec fn Row.is_spare(self, trie: Trie?) -> Bool { @layout().is_spare(trie) }

// Whether it's valid, with the same items as before, and at least the same edges between blocks.
spec fn Row.is_cut_from(self, before: Row<T>) -> Bool {
  @is_valid()
    and identical(@plain, before.plain)
    and @work.merges == before.work.merges
    and every position: Int {
      if before.has_edge(position) { @has_edge(position) }
    }
}

// Whether it's valid, with the same items and stretches as before.
spec fn Row.is_like(self, before: Row<T>) -> Bool {
  @is_valid()
    and identical(@plain, before.plain)
    and @work == before.work
    and every position: Int { @is_joined(position) == before.is_joined(position) }
}

// Whether the blocks of a range have been taken out since, and all else is as it was.
spec fn Row.has_lost(self, before: Row<T>, start: Int, end: Int) -> Bool {
  @layout().is_sound()
    and @singles_limit == before.singles_limit
    and @size == before.size
    and identical(@plain, before.plain)
    and @work.splits == before.work.splits
    and every position: Int {
      identical(@view(position), if start <= position < end { none } else { before.view(position) })
    }
}

// Whether a range is made of whole blocks.
spec fn Row.can_take(self, start: Int, end: Int) -> Bool {
  @layout().is_sound()
    and 0 <= start <= end <= @plain.size
    and @has_edge(start)
    and @has_edge(end)
    and every position in start..@plain.size { @view(position) is not none }
}

// Whether the blocks from a position on, but not past a limit, have become one spare trie.
spec fn Row.has_taken(self, before: Row<T>, start: Int, limit: Int, taken: Sorted) -> Bool {
  end = start + @forest.items_of(taken.trie).size
  0 <= start < end
    and @can_take(end, limit)
    and @has_lost(before, start, end)
    and @is_spare(taken.trie)
    and identical(@forest.items_of(taken.trie), sorted(@plain[start..end], :ascending))
    and taken.lowest == lowest_key(@plain[start..end])
    and taken.highest == highest_key(@plain[start..end])
}

// Whether the tries that were spare have the same items, and a new one isn't among them.
spec fn Row.keeps_spares(self, before: Row<T>, made: Trie) -> Bool {
  every trie: Trie {
    if before.is_spare(trie) {
      trie != made and identical(@forest.items_of(trie), before.forest.items_of(trie))
    }
  }
}

spec fn Row.has_same_blocks(self, before: Row<T>) -> Bool {
  @singles_limit == before.singles_limit
    and @size == before.size
    and @work == before.work
    and identical(@blocks, before.blocks)
    and identical(@forest, before.forest)
}

spec fn Row.is_block_at(self, id: u32, position: Int) -> Bool {
  @blocks.is_valid()
    and @blocks.has(id)
    and @layout().owner(@blocks.slots[id].start) == id
    and identical(@view(position), some(@blocks.slots[id]))
}

// The fields that say where the items are.
spec data Layout<T: Owned> {
  forest: Forest<T>,
  blocks: Pool<Block<T>>,
  directory: Directory,
  owners: List<u32?>,
  plain: List<Item<T>>,
}

spec fn Row.layout(self) -> Layout<T> {
  Layout { forest: @forest, blocks: @blocks, directory: @directory, owners: @owners, plain: @plain }
}

const no_owner: u32? = none

spec fn Layout.owner(self, position: Int) -> u32? { owner_in(@owners, position) }

spec fn owner_in(owners: [u32?], position: Int) -> u32? {
  opaque

  claim result is none or 0 <= position < owners.size

  if 0 <= position < owners.size { owners[position] } else { none }
}

// The block that has a position.
spec fn Layout.view(self, position: Int) -> Block<T>? { view_in(@owners, @blocks.slots, position) }

spec fn view_in<T: Owned>(owners: [u32?], slots: [Block<T>], position: Int) -> Block<T>? {
  opaque
  slots.get(try owner_in(owners, position))
}

// The same, along with all that follows from it.
spec fn Layout.is_block_at(self, position: Int, block: Block<T>) -> Bool {
  block.start <= position < block.end
    and @shows(block)
    and identical(@view(position), some(block))
    and identical(@view(block.start), some(block))
    and (@view(block.end) is none or @has_edge(block.end))
    and every other in block.start..block.end { identical(@view(other), some(block)) }
}

spec fn Layout.has_edge(self, position: Int) -> Bool {
  position == @plain.size or (@view(position) is some(block) and block.start == position)
}

// Whether a trie is whole, and no block in the row has it.
spec fn Layout.is_spare(self, trie: Trie?) -> Bool {
  trie is none
    or (@forest.has(trie) and every position: Int {
      if @view(position) is some(block) { block.trie != trie }
    })
}

spec fn Layout.is_sound(self) -> Bool {
  opaque

  claim if result {
    @forest.is_valid() and @directory.is_valid() and @plain.size <= tries.max_size
  }

  @forest.is_valid()
    and @directory.is_valid()
    and @blocks.is_valid()
    and @owners.size == @plain.size <= tries.max_size
    and every position: Int { @is_placed(position) }
}

spec fn Layout.is_placed(self, position: Int) -> Bool {
  opaque
  id = @owner(position) else return position == 0 or @directory.at(position) is none
  if not @blocks.has(id) { return false }

  block = @blocks.slots[id]
  block.start <= position < block.end
    and @shows(block)
    and (if position == block.start {
      is_entry_for(@directory.at(position), id, block)
    } else {
      @directory.at(position) is none
    })
    and (every other in block.start..block.end { @owner(other) == id })
    and (block.trie is none or every other: Int {
      if @owner(other) is some(other_id) and other_id != id and other_id < @blocks.slots.size {
        @blocks.slots[other_id].trie != block.trie
      }
    })
}

spec fn Layout.shows(self, block: Block<T>) -> Bool {
  block.is_in(@forest)
    and block.end <= @plain.size
    and identical(block.items, @plain[block.start..block.end])
}

spec fn is_entry_for<T: Owned>(entry: Entry?, id: u32, block: Block<T>) -> Bool {
  entry is some(found)
    and found.id == id
    and found.total == key_total(block.items)
    and found.outline == outline_for(block.items)
}

// Whether all that's happened is that the block with an id has been edited, or else added. An edit
// may have left a spare trie.
spec fn Layout.differs_in(self, before: Layout<T>, id: u32, spare: Trie?) -> Bool {
  if not (before.is_sound() and @blocks.has(id)) { return false }

  block = @blocks.slots[id]
  @blocks.is_valid()
    and @blocks.same_but(before.blocks, id)
    and block.is_in(@forest)
    and block.end <= before.plain.size
    and if before.blocks.has(id) {
      was = before.blocks.slots[id]
      before.owner(block.start) == id
        and block.start == was.start
        and block.end <= was.end
        and @forest.trades(before.forest, (was.trie, none), (block.trie, spare))
    } else {
      identical(@forest, before.forest)
        and spare is none
        and before.is_spare(block.trie)
        and every position in block.start..block.end { before.view(position) is none }
    }
}

spec fn Layout.is_in_directory(self, before: Layout<T>, id: u32) -> Bool {
  block = @blocks.slots.get(id) else return false
  @directory.is_valid()
    and is_entry_for(@directory.at(block.start), id, block)
    and every start: Int {
      start == block.start or @directory.at(start) == before.directory.at(start)
    }
}

// Whether the row has taken in such a change.
spec fn Layout.has_entered(self, before: Layout<T>, id: u32, spare: Trie?) -> Bool {
  block = @blocks.slots.get(id) else return false
  end = if before.blocks.has(id) { before.blocks.slots[id].end } else { block.end }
  @is_sound()
    and @is_spare(spare)
    and 0 <= block.start <= block.end <= before.plain.size
    and identical(@plain, before.plain[..block.start] + block.items + before.plain[block.end..])
    and every position: Int {
      identical(
        @view(position),
        if block.start <= position < block.end {
          some(block)
        } else if block.end <= position < end {
          none
        } else {
          before.view(position)
        },
      )
    }
}

// Gives a block's id to just the positions of a range.
spec fn with_owner(owners: [u32?], id: u32, start: Int, end: Int) -> [u32?] {
  opaque

  claim result.size == owners.size

  range_list(0, owners.size).map(at => if start <= at < end {
    some(id)
  } else if owners[at] == id {
    none
  } else {
    owners[at]
  })
}
