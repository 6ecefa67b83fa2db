// A list's items, as a row of stretches that are each already sorted. They're kept in blocks.
import ../rangesort { Item }
import ./blocks { Block }
import ./directory { Directory }
import ./entries { Entry, rank, size_of }
import ./joins { Joins }
import ./marks { cluster_size, none_marked, picked, picked_in_parts, sift, without_lowest }
import ./orders { highest_key, in_order, key_total, keys_of, lowest_key, sorted }
import ./outlines { Outline, outline_for }
import ./pools { Pool }
import ./tries { Direction, Forest, Trie }

part row_rules, proofs/row

// How many times a stretch has been split in two, and how many times two have become one.
pub data Work { splits: Int = 0, merges: Int = 0 }

// The sizes of the pieces that a row is made of. They only affect its speed and memory. With small
// ones, a test's short list has as many levels as a real one.
pub data Limits {
  // More make the tries shallower, but then each edit moves more.
  leaf_items: PieceSize = 320,

  // Any two neighboring blocks have more items than this.
  block_singles: PieceSize = 128,

  // Two more can be added, and a list of 33 would take room for 64. With a limit of 1, `replace`
  // could never split a stretch in place.
  block_parts: PieceSize where it >= 2 = 30,
  page_entries: PieceSize where it >= 4 = 64,
}

// A call may read or move all of a piece, so it's only cheap while they're small.
pub type PieceSize = Int where 1 <= it <= 1000

pub type Row<T: Owned> {
  pub readonly size: Size,
  peak_size: Size = 0,  // The most items that it has had since it was last compacted.
  part_limit: Int,
  pub readonly singles_limit: Int,
  forest: Forest<T>,
  blocks: Pool<Block<T>>,
  directory: Directory,
  pub readonly work: Work,

  // These are for the proofs: the plain list that the row acts as, and its blocks in order.
  pub readonly plain: ProofOnly<List<Item<T>>>,
  order: ProofOnly<List<Block<T>>>,
}

// At first, each item is a stretch by itself.
pub fn Row.new(take items: List<Item<T>>, limits: Limits) -> Row<T> {
  require items.size <= tries.max_size
  claim result.is_valid(), identical(result.plain, items)
  claim result.is_packed(), result.singles_limit == limits.block_singles

  var row = Row<T> {
    size: 0,
    part_limit: limits.block_parts,
    singles_limit: limits.block_singles,
    forest: Forest.new(limits.leaf_items),
    blocks: Pool.new(),
    directory: Directory.new(limits.page_entries),
    work: Work {},
    plain: proof_only([]),
    order: proof_only([]),
  }

  row.add_singles(0, items)
  row
}

pub fn Row.item_at(self, position: Int) -> read Item<T> {
  proved require @is_valid(), 0 <= position < @size
  claim identical(result, @plain[position])

  (start, block) = @block_at(position)
  match block.locate(@forest, position - start) {
    :single(index) => block.singles[index]
    :in_trie(spot) => @forest.item(spot)
  }
}

pub fn Row.items<T: Owned + Copy>(self, start: Int, end: Int) -> List<Item<T>> {
  proved require @is_valid(), 0 <= start <= end <= @size
  claim identical(result, @plain[start..end])

  var items = List<Item<T>>()
  items.reserve_exact(end - start)
  var at = start
  while at < end {
    invariant start <= at, identical(items, @plain[start..min(at, end)])

    (base, block) = @block_at(at)
    block.collect(@forest, at - base, end - base, edit items)
    at = base + block.size
  }

  items
}

// Unlike `items`, this works for values that can't be copied.
pub fn Row.keys(self, start: Int, end: Int) -> List<Int> {
  proved require @is_valid(), 0 <= start <= end <= @size
  claim result == keys_of(@plain[start..end])

  var keys = List<Int>()
  keys.reserve_exact(end - start)
  var at = start
  while at < end {
    invariant start <= at, keys == keys_of(@plain[start..min(at, end)])

    (base, block) = @block_at(at)
    block.collect_keys(@forest, at - base, end - base, edit keys)
    at = base + block.size
  }

  keys
}

pub fn Row.total(self, start: Int, end: Int) -> i128 {
  proved require @is_valid(), 0 <= start <= end <= @size
  claim result == key_total(@plain[start..end])

  if start == end { return 0 }
  (first_start, first) = @block_at(start)
  first_end = first_start + first.size
  head = first.total(@forest, start - first_start, min(end, first_end) - first_start)
  if end <= first_end { return head }

  (last_start, last) = @block_at(end - 1)
  proof {
    blocks_add_up(@layout(), first_end, last_start)
    orders.total_in_parts(@plain, start, first_end, last_start)
    orders.total_in_parts(@plain, start, last_start, end)
  }

  between = @directory.sum(first_end, last_start)?.total else 0
  head + between + last.total(@forest, 0, end - last_start)
}

pub fn Row.is_sorted(self, start: Int, end: Int, direction: Direction) -> Bool {
  proved require @is_valid(), 0 <= start <= end <= @size
  claim result == in_order(@plain[start..end], direction)

  if end - start < 2 { return true }
  (first_start, first_entry) = @entry_at(start)
  first = @blocks.slots[first_entry.id]
  first_end = first_start + first.size
  if end <= first_end {
    return first.is_sorted(@forest, start - first_start, end - first_start, direction)
  }

  // The directory covers all but the blocks at the two ends, which may be only partly in the range.
  (last_start, last_entry) = @entry_at(end - 1)
  last = @blocks.slots[last_entry.id]
  proof {
    blocks_add_up(@layout(), first_end, last_start)
    outline_across(@plain, first_end, last_start)
  }

  var between = first_entry.outline.last_key()
  if @directory.sum(first_end, last_start) is some(sum) { between = between.then(sum.outline) }
  between = between.then(last_entry.outline.first_key())
  proof outlines.order_in_three(@plain, start, first_end, last_start, end, direction)
  between.is_sorted(direction)
    and first.is_sorted(@forest, start - first_start, first.size, direction)
    and last.is_sorted(@forest, 0, end - last_start, direction)
}

pub fn Row.sort(edit self, start: Int, end: Int, direction: Direction) {
  proved require @is_valid(), 0 <= start <= end <= @size
  claim @has_sorted(old self, start, end, direction), @work.splits <= old @work.splits + 2
  claim if in_order((old @plain)[start..end], direction) {
    identical(self, old self)
  } else {
    @is_one_stretch(start, end)
  }

  claim @is_as_packed_as(old self)

  // Nor does it split or merge, and then put things back.
  claim before Row.reorder { Row.is_sorted(_, start, end, direction) returned false }
  claim never uses Forest.split_at except [Row.reorder]
  claim never uses Forest.merge except [Row.reorder]
  claim never uses Forest.gather except [Row.reorder]

  if @is_sorted(start, end, direction) {
    proof orders.sorted_already(@plain[start..end], direction)
  } else {
    @reorder(start, end, direction)
  }
}

fn Row.reorder(edit self, start: Int, end: Int, direction: Direction) {
  proved require @is_valid(), 0 <= start < end <= @size, not in_order(@plain[start..end], direction)
  claim @has_sorted(old self, start, end, direction), @is_one_stretch(start, end)
  claim @work.splits <= old @work.splits + 2
  claim @is_as_packed_as(old self)

  // Both ends are read next. Asking for them together makes it one wait for memory, and not two.
  (changed_start, Entry { id, .. }) = @entry_at(start)
  @blocks.slots[id].prefetch(@forest, start - changed_start)
  (last_start, last) = @block_at(end - 1)
  last.prefetch(@forest, end - 1 - last_start)
  changed_end = last_start + last.size
  if @try_sort_in_block(changed_start, id, start, end, direction) { return }

  @cut(start)
  @cut(end)
  @merge_blocks(start, end, direction)
  proof packed_outside(old self, self, changed_start, changed_end)
  @pack(changed_start, changed_end)
}

// Sorts a range that's out of order, if the block that has its start, and is at `base`, can do that
// by itself.
inline fn Row.try_sort_in_block(
  edit self,
  base: Int,
  id: u32,
  start: Int,
  end: Int,
  direction: Direction,
) -> Bool {
  proved require @is_valid(),
    0 <= start < end <= @size,
    @layout().has_id(base, id),
    base <= start < base + @blocks.slots[id].size,
    not in_order(@plain[start..end], direction)
  claim if result {
    @has_sorted(old self, start, end, direction)
      and @is_one_stretch(start, end)
      and @work.splits <= old @work.splits + 2
  } else {
    identical(self, old self)
  }

  claim @has_same_spans(old self, 0, 0)

  spec was = @blocks.slots[id]

  (from, to) = (start - base, end - base)
  if @blocks.slots[id].can_split_in_place(from, to, @part_limit) {
    @work.splits += @blocks.slots[id].sort_in_place(@forest, from, to, direction)
  } else if @blocks.slots[id].has_singles(from, to) {
    (splits, merges) = @blocks.slots[id].sort_singles(from, to, direction)
    @work.splits += splits
    @work.merges += merges
  } else {
    return false
  }

  proof spliced_in_block(
    @plain,
    base,
    was,
    @blocks.slots[id],
    start,
    sorted(@plain[start..end], direction),
  )
  @enter(base, id, proof_only((old self).layout()), proof_only(none))
  true
}

// Makes one stretch of all the blocks in a range.
fn Row.merge_blocks(edit self, start: Int, end: Int, direction: Direction) {
  spec was = old @plain
  proved require @is_valid(), 0 <= start < end <= @size, @has_edge(start), @has_edge(end)
  claim @has_sorted(old self, start, end, direction),
    @is_one_stretch(start, end),
    @work.splits == old @work.splits
  claim @has_same_spans(old self, start, end)

  batch = @batch_size()
  var whole = @take_blocks(start, end, batch)
  while start + whole.trie.size() < end {
    invariant @has_taken(old self, start, end, whole)

    spec middle = start + whole.trie.size()
    later = @take_blocks(start, end - whole.trie.size(), batch)
    spec apart = @layout()
    proof sorts_merged(was, start, middle, middle + later.trie.size())
    trie = @forest.merge(whole.trie, later.trie)
    proof spares_traded(apart, @layout(), whole.trie, later.trie, trie)
    whole = Sorted {
      trie,
      lowest: min(whole.lowest, later.lowest),
      highest: max(whole.highest, later.highest),
    }
  }

  // Each stretch has been counted as it was taken, and the first wasn't merged into another.
  @work.merges -= 1
  outline = Outline.running(direction, whole.lowest, whole.highest)
  proof {
    orders.sorted_again(was[start..end], :ascending, direction)
    outlines.outline_of_sort(was[start..end], direction)
  }

  @add(start, Block.of_trie(@forest, whole.trie, direction, outline))
}

// A trie that a sort is putting together, with its lowest key and its highest.
type Sorted { trie: Trie, lowest: Int, highest: Int }

// Puts an item at a position, and returns the old one. An item with another key becomes a stretch
// by itself, since it may not fit where it is.
// allow(may-not-terminate): a stretch that's been isolated can always be split in place.
pub fn Row.replace(edit self, position: Int, take item: Item<T>) -> Item<T> {
  proved require @is_valid(), 0 <= position < @size
  claim @is_valid(), identical(result, (old @plain)[position])
  claim identical(@plain, (old @plain)[..position] + [item] + (old @plain)[position + 1..])
  claim @stays_packed(old self)

  (start, Entry { id, .. }) = @entry_at(position)
  offset = position - start
  spec was = @blocks.slots[id]
  (old_item, splits) = match @blocks.slots[id].locate(@forest, offset) {
    :single(_) => @blocks.slots[id].replace_single(offset, item)
    :in_trie(spot) => {
      @forest.prefetch_from(spot)
      if item.key == @forest.item(spot).key {
        (@blocks.slots[id].exchange(edit @forest, offset, spot, item), 0)
      } else if @blocks.slots[id].can_split_in_place(offset, offset + 1, @part_limit) {
        @blocks.slots[id].replace_in_place(edit @forest, offset, spot, item)
      } else {
        end = start + @blocks.slots[id].size
        @isolate(position)
        proof packed_outside(old self, self, start, end)
        replaced = @replace(position, item)
        @pack(start, end)
        return replaced
      }
    }
  }

  @work.splits += splits
  proof spliced_in_block(@plain, start, was, @blocks.slots[id], position, [old item])
  @enter(start, id, proof_only((old self).layout()), proof_only(none))
  proof packed_outside(old self, self, 0, 0)
  old_item
}

pub fn Row.insert(edit self, position: Int, take items: List<Item<T>>) {
  proved require @is_valid(), 0 <= position <= @size, 0 < items.size <= tries.max_size - @size
  claim @is_valid(), identical(@plain, (old @plain)[..position] + items + (old @plain)[position..])
  claim @work.merges == old @work.merges, @work.splits <= old @work.splits + 1
  claim @is_as_packed_as(old self)

  (start, end) = if position < @size { @block_range(position) } else { (position, position) }
  count = items.size
  @cut(position)
  spec split = self
  @add_singles(position, items)
  proof {
    packed_outside(old self, split, start, end)
    packed_around(split, self, position, position, old items)
  }

  @pack(start, end + count)
}

pub fn Row.remove(edit self, start: Int, end: Int) -> List<Item<T>> {
  proved require @is_valid(), 0 <= start < end <= @size
  claim @is_valid(), identical(@plain, (old @plain)[..start] + (old @plain)[end..])
  claim identical(result, (old @plain)[start..end])
  claim @work.merges == old @work.merges, @work.splits <= old @work.splits + 2
  claim @is_as_packed_as(old self)

  (changed_start, changed_end) = (@block_range(start).0, @block_range(end - 1).1)
  @cut(start)
  @cut(end)
  spec split = self
  (removed, _) = @take_items(start, end, wants_joins: false)
  proof {
    packed_outside(old self, split, changed_start, changed_end)
    packed_around(split, self, start, end, [])
  }

  @pack(changed_start, changed_end - removed.size)
  @compact_if_halved()
  removed
}

// The items that stay keep their order and their stretches, so the range mustn't be sorted here.
pub fn Row.drop_lowest(edit self, start: Int, end: Int, count: Int) -> List<Item<T>> {
  spec was = old @plain
  proved require @is_valid(), 0 <= start <= end <= @size, 0 < count <= end - start
  claim identical(@plain, was[..start] + without_lowest(was[start..end], count) + was[end..])
  claim identical(result, sorted(was[start..end], :descending)[end - start - count..])
  claim @is_valid(), @is_as_packed_as(old self), @work.merges == old @work.merges
  claim if in_order(was[start..end], :descending) { @work.splits <= old @work.splits + 2 }

  if @is_sorted(start, end, :descending) {
    proof marks.lowest_are_last(was[start..end], count)
    return @remove(end - count, end)
  }

  lowest = marks.lowest(@keys(start, end), count)
  var dropped = @remove_marked(start, lowest)
  orders.sort(edit dropped, :descending)
  proof {
    marks.picked_sizes(was[start..end], lowest)
    marks.lowest_dropped(was[start..end], count)
  }

  dropped
}

// Removes the items that are marked, from `start` on, and returns them in the order that they had.
// It splits just what a `remove` of each run would. But it takes runs that lie close together at
// once, since a call for each could cost many times as much as a sort.
fn Row.remove_marked(edit self, start: Int, marks: [Bool]) -> List<Item<T>> {
  spec was = old @plain
  spec range = was[start..start + marks.size]
  proved require @is_valid(), 0 <= start, start + marks.size <= @size
  claim identical(@plain, was[..start] + picked(range, marks, false) + was[start + marks.size..])
  claim identical(result, picked(range, marks, true))
  claim @is_valid(), @is_as_packed_as(old self), @work.merges == old @work.merges

  var removed = List<Item<T>>(), done = 0
  removed.reserve_exact(marks.count(mark => mark))
  while marks[done..].find(true) is some(skipped) {
    invariant 0 <= done <= marks.size, identical(removed, picked(range[..done], marks, true))
    invariant identical(
      @plain,
      was[..start] + picked(range[..done], marks, false) + was[start + done..],
    )

    from = done + skipped
    to = from + cluster_size(marks[from..], @singles_limit)
    proof {
      none_marked(range, marks, done, from)
      picked_in_parts(range, marks, from, to)
    }

    @remove_cluster(start + from - removed.size, marks[from..to], edit removed)
    done = to
  }

  proof none_marked(range, marks, done, marks.size)
  @compact_if_halved()
  removed
}

// Takes out a whole cluster, and puts back the few items that stay as one block.
fn Row.remove_cluster(edit self, start: Int, marks: [Bool], edit removed: List<Item<T>>) {
  spec was = old @plain
  spec range = was[start..start + marks.size]
  proved require @is_valid(), 0 <= start < start + marks.size <= @size
  claim identical(@plain, was[..start] + picked(range, marks, false) + was[start + marks.size..])
  claim identical(removed, old removed + picked(range, marks, true))
  claim @is_valid(), @is_as_packed_as(old self), @work.merges == old @work.merges

  end = start + marks.size
  (changed_start, changed_end) = (@block_range(start).0, @block_range(end - 1).1)
  @cut(start)
  @cut(end)
  spec split = self
  proof packed_outside(old self, split, changed_start, changed_end)
  (items, joins) = @take_items(start, end, wants_joins: true)
  kept = sift(items, marks, edit removed)
  (kept_joins, splits) = joins.without(marks)
  @work.splits += splits
  lost = marks.size - kept.size
  if not kept.is_empty() { @add(start, Block.of_singles(kept, kept_joins)) }
  proof packed_around(split, self, start, end, picked(range, marks, false))
  @pack(changed_start, changed_end - lost)
}

// Takes all the blocks in a range out of the row. Returns their items, and which are joined if
// that's wanted. Collecting the joins would slow a long `remove` for nothing.
fn Row.take_items(edit self, start: Int, end: Int, wants_joins: Bool) -> (List<Item<T>>, Joins) {
  proved require @can_take(start, end), start < end
  claim @has_lost(old self, start, end), @work == old @work
  claim identical(result.0, (old @plain)[start..end])

  var taken = List<Item<T>>(), taken_joins = Joins.new()
  while start + taken.size < end {
    invariant start + taken.size <= end, @has_lost(old self, start, start + taken.size)

    block = @take_block(start)
    spec (apart, used) = (@layout(), block.trie)
    (items, joins) = block.into_items(edit @forest)
    proof spares_traded(apart, @layout(), used, none, none)
    if wants_joins { taken_joins.append(taken.size, joins) }
    if taken.is_empty() { taken = items } else { taken.append(items) }
  }

  (taken, taken_joins)
}

// The pools keep a slot for each block and node that they've held at once, and a copy has to copy
// them all. Waiting until half the items have gone lets those removals pay for the compacting. A
// row that has always fit in one block has too few slots to bother with.
inline fn Row.compact_if_halved(edit self) {
  proved require @is_valid()
  claim @is_like(old self), @stays_packed(old self)

  if @peak_size > max(2 * @size, @singles_limit) { @compact() }
}

// Moves each block, just as it is, to a new row that has no vacant slots.
fn Row.compact(edit self) {
  proved require @is_valid()
  claim @is_like(old self), @stays_packed(old self)

  var moved = @successor()
  while @size > 0 {
    invariant moved.is_front_of(old self), @has_spliced(old self, 0, moved.size, [])

    @move_first_block(edit moved)
  }

  self = moved
  proof packed_outside(old self, self, 0, 0)
}

// Returns an empty row that's about to be given all this one's blocks.
fn Row.successor(self) -> Row<T> {
  claim result.size == 0, result.is_front_of(self)

  Row<T> {
    size: 0,
    peak_size: @size,
    part_limit: @part_limit,
    singles_limit: @singles_limit,
    forest: @forest.successor(),
    blocks: @blocks.successor(),
    directory: @directory.successor(),
    work: @work,
    plain: proof_only([]),
    order: proof_only([]),
  }
}

// Moves the first block, with its trie, to the end of another row.
fn Row.move_first_block(edit self, edit to: Row<T>) {
  proved require @is_valid(), to.is_valid(), 0 < @size <= tries.max_size - to.size
  claim @has_spliced(old self, 0, to.size - old to.size, [])
  claim to.has_gained_first_of(old to, old self)

  var block = @take_block(0)
  spec (apart, waiting, used) = (@layout(), to.layout(), block.trie)
  block.transplant(edit @forest, edit to.forest)
  proof {
    spares_traded(apart, @layout(), used, none, none)
    spares_traded(waiting, to.layout(), none, none, block.trie)
  }

  to.add(to.size, block)
}

// Packs any two blocks that meet in a range, or at its ends, if they fit in one block of singles.
// A block costs some hundreds of bytes however short it is, so this is what limits the memory.
fn Row.pack(edit self, start: Int, end: Int) {
  proved require @is_valid(), 0 <= start <= end <= @size
  claim @is_like(old self), @stays_packed(old self)
  claim every position in start..end + 1 { @is_packed_at(position) }

  if @size == 0 { return }

  var (earlier, at) = @block_range(max(start - 1, 0))
  while at <= end and at < @size {
    // Packing changes no item or stretch, and never undoes itself.
    invariant @is_like(old self), @stays_packed(old self)

    // One block lies from `earlier` up to `at`.
    invariant 0 <= earlier < at <= @size, @span(earlier) == (earlier, at)

    next = @block_range(at).1
    proof packed_between(self, earlier, at)
    if next - earlier <= @singles_limit { @pack_pair(earlier, at) } else { earlier = at }
    proof packed_in_block(self, earlier)
    at = next
  }
}

// Packs the block at `start` with the next one, which is at `position`.
fn Row.pack_pair(edit self, start: Int, position: Int) {
  proved require @is_valid(), 0 <= start < position < @size, @span(start) == (start, position)
  claim @is_like(old self), @stays_packed(old self)
  claim @span(start) == (start, (old self).span(position).1)

  earlier = @take_block(start)
  later = @take_block(start)
  spec (apart, used, also_used, end) = (@layout(), earlier.trie, later.trie, position + later.size)
  packed = blocks.pack(earlier, later, edit @forest)
  proof spares_traded(apart, @layout(), used, also_used, none)
  prove identical(packed.items, (old @plain)[start..end])
  @add(start, packed)
  prove identical(@plain, old @plain)
  proof packed_by_joining(old self, self, start, end)
}

// Gives the stretch at a position a block of its own, so that it can be split in place.
fn Row.isolate(edit self, position: Int) {
  proved require @is_valid(), 0 <= position < @size
  claim @is_cut_from(old self), @work == old @work
  claim @has_same_spans(old self, (old self).span(position).0, (old self).span(position).1)

  (base, block) = @block_at(position)
  (start, end) = block.part_around(position - base)
  @split_block(base + start)
  @split_block(base + end)
}

// Makes a block start at `position`, unless one does already or that's the end of the row.
fn Row.cut(edit self, position: Int) {
  proved require @is_valid(), 0 <= position <= @size
  claim @is_cut_from(old self), @has_edge(position), @work.splits <= old @work.splits + 1
  claim @has_only_cut(old self, position)

  if position == @size { return }
  (start, block) = @block_at(position)
  if start == position { return }

  if block.is_inside_turned_stretch(position - start) { @isolate(position) }
  @split_part(position)
  @split_block(position)
}

inline fn Row.split_part(edit self, position: Int) {
  proved require @is_valid(), 0 <= position < @size
  claim @is_cut_from(old self), @work.splits <= old @work.splits + 1
  claim @has_same_spans(old self, 0, 0)

  (start, Entry { id, .. }) = @entry_at(position)
  @work.splits += @blocks.slots[id].split_part(@forest, position - start)

  // The block has the same items, so the directory needn't be told.
  @note(proof_only(start), id, proof_only((old self).layout()), proof_only(none))
}

// The same as `cut`, for a position where a part starts. It splits no stretch.
fn Row.split_block(edit self, position: Int) {
  proved require @is_valid(), 0 <= position <= @size
  claim @is_cut_from(old self), @has_edge(position), @work == old @work
  claim @has_only_cut(old self, position)

  if position == @size { return }
  (start, Entry { id, .. }) = @entry_at(position)
  if start == position { return }

  tail = @blocks.slots[id].split_off(edit @forest, position - start)
  @size -= tail.size
  @enter(start, id, proof_only((old self).layout()), proof_only(tail.trie))
  @add(position, tail)
}

// Takes the block at `start` out of the row, or else a batch of the blocks of single items from
// there to `limit` that come before another kind. Returns a trie of their items.
fn Row.take_blocks(edit self, start: Int, limit: Int, batch: Int) -> Sorted {
  proved require @can_take(start, limit), start < limit
  claim @has_taken(old self, start, limit, result), @keeps_spares(old self, result.trie)

  block = @take_block(start)
  @work.merges += block.stretch_count()
  if block.trie is not none {
    (lowest, highest) = block.key_range()
    spec (apart, used) = (@layout(), block.trie)
    whole = block.into_trie(edit @forest)
    proof spares_traded(apart, @layout(), used, none, whole)
    return Sorted { trie: whole, lowest, highest }
  }

  var singles = block.into_singles()
  while singles.size < min(limit - start, batch) and @block_at(start).1.trie is none {
    spec end = start + singles.size

    invariant start < end <= limit, @has_lost(old self, start, end)
    invariant identical(singles, (old @plain)[start..end]), identical(@forest, old @forest)

    later = @take_block(start)
    @work.merges += later.stretch_count()
    singles.append(later.into_singles())
  }

  spec gathered = @layout()
  trie = @forest.gather(singles)
  proof spares_traded(gathered, @layout(), none, none, trie)
  Sorted { trie, lowest: @forest.key_at(trie, 0), highest: @forest.key_at(trie, trie.size() - 1) }
}

// Returns about how many singles to gather at once, which takes room for twice as many. A new row's
// blocks free that much as they go, and one batch is quickest. Once stretches have been split, the
// memory that's freed is too scattered to be used for it.
fn Row.batch_size(self) -> Int {
  if @work.splits == 0 { @size } else { max(@size / 16, 32 * @singles_limit) }
}

// Takes out the block at `start`. The later ones move down.
fn Row.take_block(edit self, start: Int) -> Block<T> {
  proved require @is_valid(), 0 <= start < @size, @has_edge(start)
  claim (old self).layout().has_block(start, result),
    @has_lost(old self, start, start + result.size)
  claim @is_spare(result.trie), identical(@forest, old @forest), @work == old @work
  claim every trie: Trie {
    if is_unused(old @order, trie) { result.trie != trie }
  }

  spec index = @layout().index_at(start)
  proof position_facts(@layout(), start)
  (_, Entry { id, size, .. }) = @entry_at(start)
  @directory.apply(start, :remove)
  @size -= size
  @blocks.vacate(id)
  block = replace(edit @blocks.slots[id], Block.empty())
  @order = proof_only(@order[..index] + @order[index + 1..])
  @plain = proof_only(items_in(@order))
  proof block_taken((old self).layout(), @layout(), start, id)
  block
}

// Adds items where a block starts, or at the end. Each of them is a stretch by itself.
fn Row.add_singles(edit self, start: Int, take items: List<Item<T>>) {
  spec all = old items
  proved require @is_valid(), @has_edge(start), @size + items.size <= tries.max_size
  claim @has_spliced(old self, start, start, all), @work == old @work
  claim every position in start + 1..start + all.size { @is_packed_at(position) }

  @peak_size = max(@peak_size, @size + items.size)
  while not items.is_empty() {
    invariant items.size <= all.size, identical(items, all[..items.size]), @work == old @work
    invariant @has_spliced(old self, start, start, all[items.size..])

    // Every new block but the last is full, so none of them could be packed with the next.
    invariant items.size == all.size or (@singles_limit > 0 and items.size % @singles_limit == 0)

    kept = (items.size - 1).round_down(@singles_limit)
    spec (before, added) = (self, items[kept..])
    @add(start, Block.of_singles(items.split_off(kept)))
    proof packed_by_adding(before, self, start, added, all.size - kept - added.size)
  }
}

// Adds a block where another starts, or at the end. The later ones move up.
fn Row.add(edit self, start: Int, take block: Block<T>) {
  proved require @is_valid(), @has_edge(start), block.is_in(@forest), @is_spare(block.trie)
  proved require @size + block.size <= tries.max_size
  claim @has_spliced(old self, start, start, block.items), @work == old @work
  claim @layout().has_block(start, block)

  spec index = @layout().index_at(start)
  proof position_facts(@layout(), start)
  @order = proof_only(@order[..index] + [block] + @order[index..])
  @plain = proof_only(items_in(@order))
  @size += block.size
  entry = @entry_for(@blocks.add(block))
  @directory.apply(start, :insert(entry))
  proof block_added((old self).layout(), @layout(), start, entry)
}

// Tells the directory that the block at `start` has changed. The proof is told how things were
// before that, and of any trie that the block has given up.
fn Row.enter(
  edit self,
  start: Int,
  id: u32,
  before: ProofOnly<Layout<T>>,
  spare: ProofOnly<Trie?>,
) {
  proved require @layout().differs_in(before, start, id, spare), @directory == before.directory
  claim @layout().has_entered(before, start, id, spare), @has_same_blocks(old self)

  proof position_facts(before, start)
  @directory.apply(start, :replace(@entry_for(id)))
  @note(proof_only(start), id, before, spare)
}

// Brings the proof's fields up to date with such a block. It does nothing at run time.
inline fn Row.note(
  edit self,
  start: ProofOnly<Int>,
  id: u32,
  before: ProofOnly<Layout<T>>,
  spare: ProofOnly<Trie?>,
) {
  proved require @layout().differs_in(before, start, id, spare),
    @layout().is_in_directory(before, start, id)
  claim @layout().has_entered(before, start, id, spare), @has_same_blocks(old self)

  spec index = before.index_at(start)
  @order = proof_only(before.order[..index] + [@blocks.slots[id]] + before.order[index + 1..])
  @plain = proof_only(items_in(@order))
  proof block_entered(before, @layout(), start, id, spare)
}

inline fn Row.entry_for(self, id: u32) -> Entry {
  proved require @blocks.has(id), @blocks.slots[id].is_valid()
  claim result.id == id, is_entry_for(result, @blocks.slots[id])

  block = @blocks.slots[id]
  Entry { size: u32(block.size), id, total: block.whole_total(), outline: block.outline() }
}

// Returns where the block that has a position starts, and its entry.
inline fn Row.entry_at(self, position: Int) -> (Int, Entry) {
  proved require @is_valid(), 0 <= position < @size
  claim @layout().has_entry(result.0, result.1), result.0 <= position < result.0 + result.1.size

  proof {
    position_facts(@layout(), position)
    block_facts(@layout(), @layout().index_at(position))
  }

  @directory.find(position)
}

// The same, with the block itself.
fn Row.block_at(self, position: Int) -> (Int, read Block<T>) {
  proved require @is_valid(), 0 <= position < @size
  claim @layout().has_block(result.0, result.1), result.0 <= position < result.0 + result.1.size

  (start, entry) = @entry_at(position)
  (start, @blocks.slots[entry.id])
}

// Returns where the block that has a position starts and ends.
fn Row.block_range(self, position: Int) -> (Int, Int) {
  proved require @is_valid(), 0 <= position < @size
  claim result == @span(position), 0 <= result.0 <= position < result.1 <= @size

  (start, entry) = @entry_at(position)
  (start, start + entry.size)
}
