// Why a row's blocks, its directory and its plain list stay in step.
part of row

proof fn owner_facts<T: Owned>(layout: Layout<T>, position: Int) {
  require layout.is_sound()
  claim layout.is_placed(position),
    layout.blocks.is_valid(),
    layout.owners.size == layout.plain.size
  claim if layout.owner(position) is some(id) {
    layout.blocks.has(id)
      and identical(layout.view(position), some(layout.blocks.slots[id]))
      and layout.blocks.slots[id].start <= position < layout.blocks.slots[id].end
  } else {
    layout.view(position) is none and (position == 0 or layout.directory.at(position) is none)
  }
}

proof fn view_facts<T: Owned>(layout: Layout<T>, position: Int) {
  require layout.is_sound()
  claim if layout.view(position) is some(block) {
    block.start <= position < block.end
      and layout.shows(block)
      and every other in block.start..block.end { identical(layout.view(other), some(block)) }
  }
}

proof fn entries_of_block<T: Owned>(layout: Layout<T>, position: Int, id: u32) {
  require layout.is_sound(), layout.owner(position) == id, id < layout.blocks.slots.size

  spec block = layout.blocks.slots[id]
  claim layout.owner(block.start) == id, is_entry_for(layout.directory.at(block.start), id, block)
  claim every other: Int {
    if block.start < other < block.end { layout.directory.at(other) is none }
  }
}

// The last entry that doesn't start after a position is that of its block.
proof fn entry_found<T: Owned>(layout: Layout<T>, position: Int, entry: Entry) {
  require layout.is_sound(), layout.view(position) is not none
  require entry.start <= position, layout.directory.at(entry.start) == entry
  require every start: Int {
    if entry.start < start <= position { layout.directory.at(start) is none }
  }

  claim layout.has_entry(position, entry)
}

spec fn Layout.has_entry(self, position: Int, entry: Entry) -> Bool {
  @blocks.is_valid()
    and @blocks.has(entry.id)
    and @owner(entry.start) == entry.id
    and identical(@view(position), some(@blocks.slots[entry.id]))
    and entry.start == @blocks.slots[entry.id].start
    and entry.outline == outline_for(@blocks.slots[entry.id].items)
}

// A block ends where the next one starts.
proof fn edge_after<T: Owned>(layout: Layout<T>, position: Int) {
  require layout.is_sound()
  claim if layout.view(position) is some(block) {
    layout.view(block.end) is none or layout.has_edge(block.end)
  }
}

// The directory's sum of some whole blocks says what their items are.
proof fn blocks_add_up<T: Owned>(layout: Layout<T>, start: Int, end: Int) {
  require layout.is_sound(),
    0 <= start <= end <= layout.plain.size,
    layout.has_edge(start),
    layout.has_edge(end)
  require every position in 0..layout.plain.size { layout.view(position) is not none }
  decreases end - start
  claim if layout.directory.digest(start, end) is some(sum) {
    start < end
      and sum.total == key_total(layout.plain[start..end])
      and sum.outline == outline_for(layout.plain[start..end])
  } else {
    start == end
  }

  if start == end { return }

  owner_facts(layout, start)
  view_facts(layout, start)
  edge_after(layout, start)
  if layout.owner(start) is some(id) {
    next = layout.blocks.slots[id].end
    entries_of_block(layout, start, id)
    directory.digest_step(layout.directory, start, next, end)
    blocks_add_up(layout, next, end)
  }
}

// A range that starts in one block and ends in another.
proof fn ends_apart<T: Owned>(
  layout: Layout<T>,
  first: Block<T>,
  last: Block<T>,
  start: Int,
  end: Int,
) {
  require layout.is_sound(),
    layout.is_block_at(start, first),
    layout.is_block_at(end - 1, last),
    first.end < end
  require every position in 0..layout.plain.size { layout.view(position) is not none }
  claim first.end <= last.start,
    identical(last.slice(last.start, end), layout.plain[last.start..end])
  claim if layout.directory.digest(first.end, last.start) is some(sum) {
    first.end < last.start
      and sum.total == key_total(layout.plain[first.end..last.start])
      and sum.outline == outline_for(layout.plain[first.end..last.start])
  } else {
    first.end == last.start
  }

  blocks_add_up(layout, first.end, last.start)
}

// The outline of a range, along with one more item at each end.
proof fn outline_across<T: Owned>(items: [Item<T>], start: Int, end: Int) {
  require 0 < start <= end < items.size

  spec before = Outline.sorted(items[start - 1].key, items[start - 1].key)
  claim outline_for(items[start - 1..end + 1])
    == (if start < end { before.then(outline_for(items[start..end])) } else { before }).then(
      Outline.sorted(items[end].key, items[end].key)
    )
}

// Two blocks are apart, and so are their tries.
proof fn blocks_differ<T: Owned>(layout: Layout<T>, position: Int, other: Int) {
  require layout.is_sound()
  claim if layout.view(position) is some(a)
      and layout.view(other) is some(b)
      and layout.owner(position) != layout.owner(other) {
    (a.end <= b.start or b.end <= a.start) and (a.trie is none or a.trie != b.trie)
  }

  claim if layout.view(position) is some(a) {
    (layout.owner(position) == layout.owner(other)) == (a.start <= other < a.end)
  }

  owner_facts(layout, position)
}

spec fn is_entering<T: Owned>(before: Layout<T>, after: Layout<T>, id: u32, spare: Trie?) -> Bool {
  if not after.differs_in(before, id, spare) { return false }

  block = after.blocks.slots[id]
  after.is_in_directory(before, id)
    and after.owners == with_owner(before.owners, id, block.start, block.end)
    and identical(
      after.plain,
      before.plain[..block.start] + block.items + before.plain[block.end..],
    )
}

// What becomes of one position when a block is entered.
proof fn position_entered<T: Owned>(
  before: Layout<T>,
  after: Layout<T>,
  id: u32,
  spare: Trie?,
  position: Int,
) {
  require is_entering(before, after, id, spare)

  spec block = after.blocks.slots[id]
  spec end = if before.blocks.has(id) { before.blocks.slots[id].end } else { block.end }
  claim if block.start <= position < block.end {
    after.owner(position) == id and identical(after.view(position), some(block))
  } else if block.end <= position < end {
    after.owner(position) is none and after.view(position) is none
  } else {
    after.owner(position) == before.owner(position)
      and after.owner(position) != id
      and identical(after.view(position), before.view(position))
  }

  claim if block.start < position < end { after.directory.at(position) is none }
  claim if after.owner(position) is some(other_id) and other_id != id {
    before.blocks.has(other_id)
      and after.blocks.has(other_id)
      and before.view(position) is some(other)
      and identical(before.blocks.slots[other_id], other)
      and identical(after.blocks.slots[other_id], other)
      and (other.end <= block.start or end <= other.start)
      and other.is_in(after.forest)
      and (other.trie is none or (other.trie != block.trie and other.trie != spare))
  }

  owner_facts(before, position)
  if before.blocks.has(id) {
    blocks_differ(before, block.start, position)
  } else if before.view(position) is some(other)
      and other.start < block.end
      and block.start < other.end {
    prove before.view(max(other.start, block.start)) is none
  }
}

proof fn entered_is_placed<T: Owned>(
  before: Layout<T>,
  after: Layout<T>,
  id: u32,
  spare: Trie?,
  position: Int,
) {
  require is_entering(before, after, id, spare)
  claim after.is_placed(position)

  block = after.blocks.slots[id]
  position_entered(before, after, id, spare, position)
  owner_facts(before, position)
  if after.owner(position) is none {} else if after.owner(position) == id {
    prove every other: Int {
      if block.trie is not none
          and after.owner(other) is some(other_id)
          and other_id != id
          and other_id < after.blocks.slots.size {
        after.blocks.slots[other_id].trie != block.trie
      }
    } by {
      position_entered(before, after, id, spare, other)
    }
  } else if after.owner(position) is some(kept_id) {
    kept = before.blocks.slots[kept_id]
    prove every other in kept.start..kept.end { after.owner(other) == before.owner(other) }

    prove every other: Int {
      if kept.trie is not none
          and after.owner(other) is some(other_id)
          and other_id != kept_id
          and other_id < after.blocks.slots.size {
        after.blocks.slots[other_id].trie != kept.trie
      }
    }
  }
}

proof fn block_entered<T: Owned>(before: Layout<T>, after: Layout<T>, id: u32, spare: Trie?) {
  require is_entering(before, after, id, spare)
  claim after.has_entered(before, id, spare)

  block = after.blocks.slots[id]
  end = if before.blocks.has(id) { before.blocks.slots[id].end } else { block.end }
  prove every position: Int { after.is_placed(position) } by {
    entered_is_placed(before, after, id, spare, position)
  }

  prove every position: Int {
    identical(
      after.view(position),
      if block.start <= position < block.end {
        some(block)
      } else if block.end <= position < end {
        none
      } else {
        before.view(position)
      },
    )
  } by {
    position_entered(before, after, id, spare, position)
  }

  prove every position: Int {
    if spare is not none and after.view(position) is some(found) { found.trie != spare }
  }
}

spec fn is_taking<T: Owned>(before: Layout<T>, after: Layout<T>, id: u32, start: Int) -> Bool {
  before.is_sound()
    and before.owner(start) == id
    and before.blocks.has(id)
    and before.blocks.slots[id].start == start
    and after.blocks.is_valid()
    and after.blocks.same_but(before.blocks, id)
    and after.directory.is_valid()
    and (start == 0 or after.directory.at(start) is none)
    and (every other: Int {
      other == start or after.directory.at(other) == before.directory.at(other)
    })
    and after.owners == with_owner(before.owners, id, 0, 0)
    and identical(after.forest, before.forest)
    and identical(after.plain, before.plain)
}

proof fn position_taken<T: Owned>(
  before: Layout<T>,
  after: Layout<T>,
  id: u32,
  start: Int,
  position: Int,
) {
  require is_taking(before, after, id, start)

  spec block = before.blocks.slots[id]
  claim if start <= position < block.end {
    after.owner(position) is none
      and after.view(position) is none
      and (position == 0 or after.directory.at(position) is none)
  } else {
    after.owner(position) == before.owner(position)
      and identical(after.view(position), before.view(position))
  }

  claim if after.owner(position) is some(other_id) {
    before.blocks.has(other_id)
      and after.blocks.has(other_id)
      and before.view(position) is some(other)
      and identical(before.blocks.slots[other_id], other)
      and identical(after.blocks.slots[other_id], other)
      and (other.end <= start or block.end <= other.start)
      and (block.trie is none or other.trie != block.trie)
  }

  blocks_differ(before, start, position)
}

proof fn block_taken<T: Owned>(before: Layout<T>, after: Layout<T>, id: u32, start: Int) {
  require is_taking(before, after, id, start)

  spec block = before.blocks.slots[id]
  claim after.is_sound(), after.is_spare(block.trie)
  claim every position: Int {
    identical(
      after.view(position),
      if start <= position < block.end { none } else { before.view(position) },
    )
  }

  view_facts(before, start)
  prove every position: Int { after.is_placed(position) } by {
    position_taken(before, after, id, start, position)
    if after.owner(position) is some(kept_id) {
      kept = before.blocks.slots[kept_id]
      prove every other in kept.start..kept.end { after.owner(other) == before.owner(other) }
    }
  }
}

// Trading spare tries disturbs no block.
proof fn spares_traded<T: Owned>(
  before: Layout<T>,
  after: Layout<T>,
  used: Trie?,
  also_used: Trie?,
  made: Trie?,
) {
  require before.is_sound(), before.is_spare(used), before.is_spare(also_used)
  require identical(after, Layout { ..before, forest: after.forest }),
    after.forest.trades(before.forest, (used, also_used), (made, none))
  claim after.is_sound(), after.is_spare(made)

  prove every position: Int {
    if after.view(position) is some(block) {
      block.is_in(after.forest) and (made is none or block.trie != made)
    }
  }
}

proof fn starts_empty<T: Owned>(layout: Layout<T>) {
  require layout.forest.is_valid(), layout.directory.is_valid(), layout.blocks.is_valid()
  require layout.owners.size == layout.plain.size <= tries.max_size,
    every owner in layout.owners { owner is none }
  require every start: Int { layout.directory.at(start) is none }
  claim layout.is_sound(), every position: Int { layout.view(position) is none }
}

// Whether some new blocks have all the items from a position on, the last of them first.
spec fn are_stacked<T: Owned>(stack: [Block<T>], items: [Item<T>], start: Int) -> Bool {
  start == (stack.last()?.start else items.size) and every i in 0..stack.size {
    stack[i].is_valid()
      and stack[i].trie is none
      and stack[i].end <= items.size
      and stack[i].end == (if i == 0 { items.size } else { stack[i - 1].start })
      and identical(stack[i].items, items[stack[i].start..stack[i].end])
  }
}

// A change to some of a block's items is the same change to the plain list.
proof fn spliced_in_block<T: Owned>(
  plain: [Item<T>],
  was: Block<T>,
  block: Block<T>,
  position: Int,
  added: [Item<T>],
) {
  require 0 <= was.start <= position, position + added.size <= was.end <= plain.size
  require identical(was.items, plain[was.start..was.end]), block.shows_at(was, position, added)
  claim identical(
    plain[..block.start] + block.items + plain[block.end..],
    plain[..position] + added + plain[position + added.size..],
  )
}

proof fn slice_of_plain<T: Owned>(layout: Layout<T>, block: Block<T>, start: Int, end: Int) {
  require layout.shows(block), block.start <= start <= end <= block.end
  claim identical(block.slice(start, end), layout.plain[start..end])
}

// Merging the sorts of two neighboring ranges gives the sort of both.
proof fn sorts_merged<T: Owned>(items: [Item<T>], start: Int, middle: Int, end: Int) {
  require 0 <= start < middle < end <= items.size

  spec a = items[start..middle]
  spec b = items[middle..end]
  claim identical(
    sorted(sorted(a, :ascending) + sorted(b, :ascending), :ascending),
    sorted(items[start..end], :ascending),
  )
  claim lowest_key(items[start..end]) == min(lowest_key(a), lowest_key(b))
  claim highest_key(items[start..end]) == max(highest_key(a), highest_key(b))

  orders.sorted_again(a, :ascending, :ascending)
  orders.sorted_in_parts(sorted(a, :ascending), sorted(b, :ascending), a, b, :ascending)
  orders.extremes_joined(a, b)
}

proof fn starts_packed<T: Owned>(row: Row<T>) {
  require row.is_valid()
  require every at in 0..row.size {
    row.span(at).1 == row.size or row.span(at).1 - row.span(at).0 == row.singles_limit
  }

  claim row.is_packed()
}

// No blocks meet inside a block, or at the ends of the row.
proof fn packed_in_block<T: Owned>(row: Row<T>, at: Int) {
  require row.is_valid(), 0 <= at < row.size
  claim every position in row.span(at).0 + 1..row.span(at).1 { row.is_packed_at(position) }
  claim row.is_packed_at(0), row.is_packed_at(row.size)
}

proof fn packed_between<T: Owned>(row: Row<T>, start: Int, at: Int) {
  require row.is_valid(), 0 <= start < at < row.size, row.span(start) == (start, at)
  claim row.span(at).0 == at
  claim row.is_packed_at(at) == (row.span(at).1 - start > row.singles_limit)
}

proof fn packed_outside<T: Owned>(before: Row<T>, after: Row<T>, start: Int, end: Int) {
  require before.is_valid(), after.is_valid(), after.has_same_spans(before, start, end)
  claim every position: Int {
    if before.is_packed_at(position) and not (start < end and start <= position <= end) {
      after.is_packed_at(position)
    }
  }
}

// Making one block of a range only makes the blocks at its ends longer.
proof fn packed_by_joining<T: Owned>(before: Row<T>, after: Row<T>, start: Int, end: Int) {
  require before.is_valid(),
    after.is_valid(),
    after.has_same_spans(before, start, end),
    0 <= start < end <= before.size
  require before.span(start).0 == start,
    before.span(start).1 <= end,
    before.span(end - 1).0 >= start
  require every position in start..end { after.span(position) == (start, end) }
  claim after.is_as_packed_as(before),
    every position in start + 1..end { after.is_packed_at(position) }
}
