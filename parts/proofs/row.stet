// Why a row's blocks, its directory and its plain list stay in step.
part of row

// The outline of a range, along with one more item at each end.
proof fn outline_across<T: Owned>(items: [Item<T>], start: Int, end: Int) {
  require 0 < start <= end < items.size

  spec before = Outline.sorted(items[start - 1].key, items[start - 1].key)
  claim outline_for(items[start - 1..end + 1])
    == (if start < end { before.then(outline_for(items[start..end])) } else { before }).then(
      Outline.sorted(items[end].key, items[end].key)
    )
}

// Trading spare tries disturbs no block.
proof fn spares_traded<T: Owned>(
  before: Layout<T>,
  after: Layout<T>,
  used: Trie?,
  also_used: Trie?,
  made: Trie?,
) {
  require before.is_sound(), before.is_spare(used), before.is_spare(also_used)
  require identical(after, Layout { ..before, forest: after.forest }),
    after.forest.trades(before.forest, (used, also_used), (made, none))
  claim after.is_sound(), after.is_spare(made)
}

// A change to some of a block's items is the same change to the plain list.
proof fn spliced_in_block<T: Owned>(
  plain: [Item<T>],
  start: Int,
  was: Block<T>,
  block: Block<T>,
  position: Int,
  added: [Item<T>],
) {
  spec end = start + was.size

  require 0 <= start <= position, position + added.size <= end <= plain.size
  require identical(was.items, plain[start..end]), block.shows_at(was, position - start, added)

  claim identical(
    plain[..start] + block.items + plain[end..],
    plain[..position] + added + plain[position + added.size..],
  )
}

// Merging the sorts of two neighboring ranges gives the sort of both.
proof fn sorts_merged<T: Owned>(items: [Item<T>], start: Int, middle: Int, end: Int) {
  require 0 <= start < middle < end <= items.size

  spec a = items[start..middle]
  spec b = items[middle..end]
  claim identical(
    sorted(sorted(a, :ascending) + sorted(b, :ascending), :ascending),
    sorted(items[start..end], :ascending),
  )
  claim lowest_key(items[start..end]) == min(lowest_key(a), lowest_key(b))
  claim highest_key(items[start..end]) == max(highest_key(a), highest_key(b))

  orders.sorted_again(a, :ascending, :ascending)
  orders.sorted_in_parts(sorted(a, :ascending), sorted(b, :ascending), a, b, :ascending)
  orders.extremes_joined(a, b)
}

// No blocks meet inside a block, or at the ends of the row.
proof fn packed_in_block<T: Owned>(row: Row<T>, at: Int) {
  require row.is_valid(), 0 <= at < row.size
  claim every position in row.span(at).0 + 1..row.span(at).1 { row.is_packed_at(position) }
  claim row.is_packed_at(0), row.is_packed_at(row.size)
}

proof fn packed_between<T: Owned>(row: Row<T>, start: Int, at: Int) {
  require row.is_valid(), 0 <= start < at < row.size, row.span(start) == (start, at)
  claim row.span(at).0 == at
  claim row.is_packed_at(at) == (row.span(at).1 - start > row.singles_limit)
}

proof fn packed_outside<T: Owned>(before: Row<T>, after: Row<T>, start: Int, end: Int) {
  require before.is_valid(), after.is_valid(), after.has_same_spans(before, start, end)
  claim every position: Int {
    if before.is_packed_at(position) and not (start < end and start <= position <= end) {
      after.is_packed_at(position)
    }
  }
}

// Making one block of a range only makes the blocks at its ends longer.
proof fn packed_by_joining<T: Owned>(before: Row<T>, after: Row<T>, start: Int, end: Int) {
  require before.is_valid(),
    after.is_valid(),
    after.has_same_spans(before, start, end),
    0 <= start < end <= before.size
  require before.span(start).0 == start,
    before.span(start).1 <= end,
    before.span(end - 1).0 >= start
  require every position in start..end { after.span(position) == (start, end) }
  claim after.stays_packed(before),
    every position in start + 1..end { after.is_packed_at(position) }
}
