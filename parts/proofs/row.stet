// Why a row's blocks, its directory and its plain list stay in step.
part of row

proof fn items_in_parts<T: Owned>(order: [Block<T>], start: Int, end: Int) {
  require 0 <= start <= end <= order.size
  claim identical(items_in(order[..end]), items_in(order[..start]) + items_in(order[start..end]))
  claim identical(items_in(order), items_in(order[..end]) + items_in(order[end..]))
  claim if end == start { items_in(order[start..end]).size == 0 }
  claim if end == start + 1 { identical(items_in(order[start..end]), order[start].items) }
}

proof fn view_in_parts<T: Owned>(order: [Block<T>], count: Int, position: Int) {
  require 0 <= count <= order.size

  spec skipped = start_in(order, count)

  decreases count

  claim identical(
    view_in(order, position),
    if position < skipped {
      view_in(order[..count], position)
    } else {
      view_in(order[count..], position - skipped)
    },
  )

  if count == 0 { return }
  items_in_parts(order[..count], 0, 1)
  view_in_parts(order[1..], count - 1, position - order[0].items.size)
}

proof fn index_facts<T: Owned>(layout: Layout<T>, index: Int) {
  require layout.is_sound(), 0 <= index < layout.order.size

  spec entry = layout.directory.entries()[index]
  spec block = layout.order[index]
  claim layout.blocks.has(entry.id), identical(layout.blocks.slots[entry.id], block)
  claim block.is_in(layout.forest), is_entry_for(entry, block)
}

proof fn blocks_differ<T: Owned>(layout: Layout<T>, index: Int, other: Int) {
  require layout.is_sound(),
    0 <= index < layout.order.size,
    0 <= other < layout.order.size,
    index != other
  claim layout.directory.entries()[index].id != layout.directory.entries()[other].id
  claim layout.order[index].trie is none or layout.order[index].trie != layout.order[other].trie

  prove layout.are_apart(min(index, other), max(index, other))
}

proof fn starts_agree<T: Owned>(layout: Layout<T>, index: Int) {
  require layout.is_sound(), 0 <= index <= layout.order.size
  decreases index
  claim size_of(layout.directory.entries()[..index]) == start_in(layout.order, index)

  if index == 0 { return }
  starts_agree(layout, index - 1)
}

proof fn edge_facts<T: Owned>(layout: Layout<T>, index: Int) {
  require layout.is_sound(), 0 <= index <= layout.order.size

  spec start = start_in(layout.order, index)
  claim layout.has_edge(start), layout.index_at(start) == index
  claim (start == layout.plain.size) == (index == layout.order.size)

  starts_agree(layout, index)
  if index < layout.order.size { index_facts(layout, index) }
  view_in_parts(layout.order, index, start)
  entries.rank_is(layout.directory.entries(), index, start)
}

proof fn block_facts<T: Owned>(layout: Layout<T>, index: Int) {
  require layout.is_sound(), 0 <= index < layout.order.size

  spec start = start_in(layout.order, index)
  spec block = layout.order[index]
  spec entry = layout.directory.entries()[index]
  claim layout.has_entry(start, entry), identical(layout.blocks.slots[entry.id], block)
  claim start_in(layout.order, index + 1) == start + block.size

  edge_facts(layout, index)
  edge_facts(layout, index + 1)
  prove every position in start..start + block.size {
    identical(layout.view(position), some(Cell { block, offset: position - start }))
  } by {
    view_in_parts(layout.order, index, position)
  }
}

proof fn position_facts<T: Owned>(layout: Layout<T>, position: Int) {
  require layout.is_sound(), 0 <= position <= layout.plain.size

  spec all = layout.directory.entries()
  spec index = layout.index_at(position)
  spec start = start_in(layout.order, index)
  claim size_of(all) == layout.plain.size, size_of(all[..index]) == start
  claim (index < all.size) == (position < layout.plain.size)
  claim entries.is_in_entry(all, index, position), layout.has_edge(position) == (position == start)

  starts_agree(layout, all.size)
  entries.rank_facts(all, position)
  if index < all.size { block_facts(layout, index) }
}

proof fn view_facts<T: Owned>(layout: Layout<T>, position: Int) {
  require layout.is_sound()
  claim if layout.view(position) is some(cell) {
    layout.has_block(position - cell.offset, cell.block)
  }

  if not 0 <= position < layout.plain.size { return }
  position_facts(layout, position)
  block_facts(layout, layout.index_at(position))
}

// The entries from one index up to another say what their blocks' items are.
proof fn entries_add_up<T: Owned>(layout: Layout<T>, first: Int, last: Int) {
  require layout.is_sound(), 0 <= first <= last <= layout.order.size

  spec start = start_in(layout.order, first)
  spec end = start_in(layout.order, last)

  decreases last - first

  claim is_digest_of(
    directory.digest(layout.directory.entries()[first..last]),
    layout.plain,
    start,
    end,
  )

  if first == last { return }

  middle = start_in(layout.order, last - 1)
  entries_add_up(layout, first, last - 1)
  block_facts(layout, last - 1)
  directory.digest_step(layout.directory.entries(), first, last)
  if start < middle { outlines.outline_in_parts(layout.plain, start, middle, end) }
}

spec fn is_digest_of<T: Owned>(
  digest: directory.Digest?,
  items: [Item<T>],
  start: Int,
  end: Int,
) -> Bool {
  0 <= start <= end <= items.size
    and if digest is some(sum) {
      start < end
        and sum.total == key_total(items[start..end])
        and sum.outline == outline_for(items[start..end])
    } else {
      start == end
    }
}

// The directory's sum of some whole blocks says what their items are.
proof fn blocks_add_up<T: Owned>(layout: Layout<T>, start: Int, end: Int) {
  require layout.is_sound(), start <= end, layout.has_edge(start), layout.has_edge(end)
  claim is_digest_of(layout.directory.digest(start, end), layout.plain, start, end)

  position_facts(layout, start)
  position_facts(layout, end)
  entries_add_up(layout, layout.index_at(start), layout.index_at(end))
}

// Whether the blocks before an index are the same, and so are those after the `gone` that were
// there and the `added` that are now.
spec fn Layout.is_around(self, before: Layout<T>, index: Int, gone: Int, added: Int) -> Bool {
  (now, was) = (@directory.entries(), before.directory.entries())
  0 <= index <= index + gone <= before.order.size == was.size
    and 0 <= added <= 1
    and @order.size == now.size == was.size + added - gone
    and identical(@order[..index], before.order[..index])
    and identical(@order[index + added..], before.order[index + gone..])
    and now[..index] == was[..index]
    and now[index + added..] == was[index + gone..]
}

// Whether the block that had an index is still in its slot, and its trie still has its items.
spec fn Layout.keeps(self, before: Layout<T>, index: Int) -> Bool {
  entry = before.directory.entries().get(index) else return false
  block = before.order.get(index) else return false
  @blocks.has(entry.id) and identical(@blocks.slots[entry.id], block) and block.is_in(@forest)
}

// A block has been added, taken out or changed, and the others are kept.
proof fn stays_sound<T: Owned>(
  before: Layout<T>,
  after: Layout<T>,
  index: Int,
  gone: Int,
  added: Int,
) {
  require before.is_sound(), after.is_around(before, index, gone, added)
  require after.forest.is_valid(), after.directory.is_valid(), after.blocks.is_valid()
  require identical(after.plain, items_in(after.order)), after.plain.size <= tries.max_size
  require every i in 0..before.order.size { index <= i < index + gone or after.keeps(before, i) }
  require added == 0 or after.is_placed(index)
  require every i in 0..after.order.size { added == 0 or i == index or after.are_apart(i, index) }
  claim after.is_sound()

  prove every i in 0..after.order.size { after.is_placed(i) } by {
    if not index <= i < index + added { other_block(before, after, index, gone, added, i) }
  }

  prove every j in 0..after.order.size {
    every i in 0..j { after.are_apart(i, j) }
  } by {
    if not index <= i < index + added and not index <= j < index + added {
      blocks_differ(before, former(i, index, gone, added), former(j, index, gone, added))
    }
  }
}

// The index that a block had before such a change.
spec fn former(other: Int, index: Int, gone: Int, added: Int) -> Int {
  if other < index { other } else { other - added + gone }
}

proof fn other_block<T: Owned>(
  before: Layout<T>,
  after: Layout<T>,
  index: Int,
  gone: Int,
  added: Int,
  other: Int,
) {
  require before.is_sound(), after.is_around(before, index, gone, added)
  require 0 <= other < after.order.size, not index <= other < index + added

  spec was = former(other, index, gone, added)
  spec entry = after.directory.entries()[other]
  claim identical(after.order[other], before.order[was]), entry == before.directory.entries()[was]
  claim before.blocks.has(entry.id),
    after.order[other].is_in(before.forest),
    is_entry_for(entry, after.order[other])
}

// Such a change moves the later positions, and leaves the earlier ones alone.
proof fn positions_move<T: Owned>(
  before: Layout<T>,
  after: Layout<T>,
  index: Int,
  gone: Int,
  added: Int,
) {
  require before.is_sound(), after.is_sound(), after.is_around(before, index, gone, added)

  spec start = start_in(before.order, index)
  spec end = start_in(before.order, index + gone)
  spec items = items_in(after.order[index..index + added])
  claim after.has_spliced(before, start, end, items), start_in(after.order, index) == start

  prove identical(before.plain, items_in(before.order)),
    identical(after.plain, items_in(after.order))
  items_in_parts(after.order, index, index + added)
  edge_facts(after, index)
  edge_facts(after, index + added)
  prove every position: Int {
    if position < start { identical(after.view(position), before.view(position)) }
  } by {
    view_in_parts(before.order, index, position)
    view_in_parts(after.order, index, position)
  }

  prove every position: Int {
    if position >= start + items.size {
      identical(after.view(position), before.view(position - items.size + end - start))
    }
  } by {
    view_in_parts(before.order, index + gone, position - items.size + end - start)
  }
}

proof fn block_entered<T: Owned>(
  before: Layout<T>,
  after: Layout<T>,
  start: Int,
  id: u32,
  spare: Trie?,
) {
  require after.differs_in(before, start, id, spare), after.is_in_directory(before, start, id)

  spec index = before.index_at(start)
  spec block = after.blocks.slots[id]

  require identical(after.order, before.order[..index] + [block] + before.order[index + 1..])
  require identical(after.plain, items_in(after.order))

  claim after.has_entered(before, start, id, spare)

  position_facts(before, start)
  index_facts(before, index)
  items_in_parts(before.order, index, index + 1)
  items_in_parts(after.order, index, index + 1)
  prove every i in 0..before.order.size {
    i == index
      or (after.keeps(before, i)
        and after.are_apart(i, index)
        and (spare is none or after.order[i].trie != spare))
  } by {
    if i != index {
      index_facts(before, i)
      blocks_differ(before, i, index)
    }
  }

  stays_sound(before, after, index, 1, 1)
  positions_move(before, after, index, 1, 1)
  block_facts(after, index)
}

proof fn block_added<T: Owned>(before: Layout<T>, after: Layout<T>, start: Int, entry: Entry) {
  require before.is_sound(), before.has_edge(start), identical(after.forest, before.forest)
  require after.blocks.is_valid(), after.blocks.same_but(before.blocks, entry.id)
  require after.blocks.has(entry.id), not before.blocks.has(entry.id)

  spec index = before.index_at(start)
  spec block = after.blocks.slots[entry.id]
  spec was = before.directory.entries()

  require block.is_in(before.forest), before.is_spare(block.trie), is_entry_for(entry, block)
  require before.plain.size + block.size <= tries.max_size
  require after.directory.is_valid(),
    after.directory.entries() == was[..index] + [entry] + was[index..]
  require identical(after.order, before.order[..index] + [block] + before.order[index..])
  require identical(after.plain, items_in(after.order))

  claim after.is_sound(),
    after.has_spliced(before, start, start, block.items),
    after.has_block(start, block)

  position_facts(before, start)
  items_in_parts(before.order, index, index)
  items_in_parts(after.order, index, index + 1)
  prove every i in 0..before.order.size { after.keeps(before, i) }
  prove every i in 0..after.order.size { i == index or after.are_apart(i, index) } by {
    if i != index { other_block(before, after, index, 0, 1, i) }
  }

  stays_sound(before, after, index, 0, 1)
  positions_move(before, after, index, 0, 1)
  block_facts(after, index)
}

proof fn block_taken<T: Owned>(before: Layout<T>, after: Layout<T>, start: Int, id: u32) {
  require before.is_sound(), before.has_id(start, id), identical(after.forest, before.forest)
  require after.blocks.is_valid(), after.blocks.same_but(before.blocks, id)

  spec index = before.index_at(start)
  spec block = before.blocks.slots[id]
  spec was = before.directory.entries()

  require after.directory.is_valid(), after.directory.entries() == was[..index] + was[index + 1..]
  require identical(after.order, before.order[..index] + before.order[index + 1..])
  require identical(after.plain, items_in(after.order))

  claim after.is_sound(),
    after.has_spliced(before, start, start + block.size, []),
    after.is_spare(block.trie)
  claim every trie: Trie {
    if is_unused(before.order, trie) { is_unused(after.order, trie) and block.trie != trie }
  }

  position_facts(before, start)
  index_facts(before, index)
  prove every i in 0..before.order.size { i == index or after.keeps(before, i) } by {
    if i != index { blocks_differ(before, i, index) }
  }

  prove every i in 0..after.order.size {
    block.trie is none or after.order[i].trie != block.trie
  } by {
    blocks_differ(before, index, former(i, index, 1, 0))
  }

  stays_sound(before, after, index, 1, 0)
  positions_move(before, after, index, 1, 0)
}

// The outline of a range, along with one more item at each end.
proof fn outline_across<T: Owned>(items: [Item<T>], start: Int, end: Int) {
  require 0 < start <= end < items.size

  spec before = Outline.sorted(items[start - 1].key, items[start - 1].key)
  claim outline_for(items[start - 1..end + 1])
    == (if start < end { before.then(outline_for(items[start..end])) } else { before }).then(
      Outline.sorted(items[end].key, items[end].key)
    )
}

// Trading spare tries disturbs no block.
proof fn spares_traded<T: Owned>(
  before: Layout<T>,
  after: Layout<T>,
  used: Trie?,
  also_used: Trie?,
  made: Trie?,
) {
  require before.is_sound(), before.is_spare(used), before.is_spare(also_used)
  require identical(after, Layout { ..before, forest: after.forest }),
    after.forest.trades(before.forest, (used, also_used), (made, none))
  claim after.is_sound(), after.is_spare(made)

  prove every i in 0..after.order.size {
    after.is_placed(i) and (made is none or after.order[i].trie != made)
  }
}

// A change to some of a block's items is the same change to the plain list.
proof fn spliced_in_block<T: Owned>(
  plain: [Item<T>],
  start: Int,
  was: Block<T>,
  block: Block<T>,
  position: Int,
  added: [Item<T>],
) {
  spec end = start + was.size

  require 0 <= start <= position, position + added.size <= end <= plain.size
  require identical(was.items, plain[start..end]), block.shows_at(was, position - start, added)

  claim identical(
    plain[..start] + block.items + plain[end..],
    plain[..position] + added + plain[position + added.size..],
  )
}

// Merging the sorts of two neighboring ranges gives the sort of both.
proof fn sorts_merged<T: Owned>(items: [Item<T>], start: Int, middle: Int, end: Int) {
  require 0 <= start < middle < end <= items.size

  spec a = items[start..middle]
  spec b = items[middle..end]
  claim identical(
    sorted(sorted(a, :ascending) + sorted(b, :ascending), :ascending),
    sorted(items[start..end], :ascending),
  )
  claim lowest_key(items[start..end]) == min(lowest_key(a), lowest_key(b))
  claim highest_key(items[start..end]) == max(highest_key(a), highest_key(b))

  orders.sorted_again(a, :ascending, :ascending)
  orders.sorted_in_parts(sorted(a, :ascending), sorted(b, :ascending), a, b, :ascending)
  orders.extremes_joined(a, b)
}

// No blocks meet inside a block, or at the ends of the row.
proof fn packed_in_block<T: Owned>(row: Row<T>, at: Int) {
  require row.is_valid(), 0 <= at < row.size
  claim every position in row.span(at).0 + 1..row.span(at).1 { row.is_packed_at(position) }
  claim row.is_packed_at(0), row.is_packed_at(row.size)

  view_facts(row.layout(), at)
}

proof fn packed_between<T: Owned>(row: Row<T>, start: Int, at: Int) {
  require row.is_valid(), 0 <= start < at < row.size, row.span(start) == (start, at)
  claim row.span(at).0 == at
  claim row.is_packed_at(at) == (row.span(at).1 - start > row.singles_limit)

  view_facts(row.layout(), start)
}

proof fn packed_by_spans<T: Owned>(row: Row<T>, position: Int) {
  require row.is_valid()

  spec earlier = row.span(position - 1)
  spec later = row.span(position)
  claim row.is_packed_at(position)
    == (not 0 < position < row.size
      or later.0 < position
      or later.1 - earlier.0 > row.singles_limit)

  view_facts(row.layout(), position - 1)
}

proof fn packed_outside<T: Owned>(before: Row<T>, after: Row<T>, start: Int, end: Int) {
  require before.is_valid(),
    after.is_valid(),
    after.size == before.size,
    after.has_same_spans(before, start, end)
  claim every position: Int {
    if before.is_packed_at(position) and not (start < end and start <= position <= end) {
      after.is_packed_at(position)
    }
  }
}

// Making one block of a range only makes the blocks at its ends longer.
proof fn packed_by_joining<T: Owned>(before: Row<T>, after: Row<T>, start: Int, end: Int) {
  require before.is_valid(),
    after.is_valid(),
    after.size == before.size,
    after.has_same_spans(before, start, end),
    0 <= start < end <= before.size
  require before.span(start).0 == start,
    before.span(start).1 <= end,
    before.span(end - 1).0 >= start
  require every position in start..end { after.span(position) == (start, end) }
  claim after.stays_packed(before),
    every position in start + 1..end { after.is_packed_at(position) }

  prove every position: Int {
    if before.is_packed_at(position) or start < position < end { after.is_packed_at(position) }
  } by {
    packed_by_spans(before, position)
  }
}

// A splice only changes which blocks meet at its ends, and inside it.
proof fn packed_around<T: Owned>(
  before: Row<T>,
  after: Row<T>,
  start: Int,
  end: Int,
  added: [Item<T>],
) {
  require after.has_spliced(before, start, end, added)
  claim every position: Int {
    if position < start {
      after.is_packed_at(position) == before.is_packed_at(position)
    }
  }

  claim every position: Int {
    if position > start + added.size {
      after.is_packed_at(position) == before.is_packed_at(position - added.size + end - start)
    }
  }
}

// A full block has been added, in front of `count` positions that were packed among themselves.
proof fn packed_by_adding<T: Owned>(
  before: Row<T>,
  after: Row<T>,
  start: Int,
  added: [Item<T>],
  count: Int,
) {
  require after.has_spliced(before, start, start, added), 0 <= count <= before.plain.size - start
  require added.size > 0, after.span(start) == (start, start + added.size)
  require count == 0 or added.size == after.singles_limit
  require every position in start + 1..start + count { before.is_packed_at(position) }
  claim every position in start + 1..start + added.size + count { after.is_packed_at(position) }

  packed_around(before, after, start, start, added)
  view_facts(after.layout(), start + added.size)
}
