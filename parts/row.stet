// A list's items, as a row of stretches that are each already sorted. They're kept in blocks.
import ../rangesort { Item }
import ./blocks { Block }
import ./directory { Directory, Entry }
import ./outlines { Outline }
import ./pools { Pool }
import ./tries { Direction, Forest, Trie }

// How many times a stretch has been split in two, and how many times two have become one.
pub data Work { splits: Int = 0, merges: Int = 0 }

// The sizes of the pieces that a row is made of. They only affect its speed and memory. With small
// ones, a test's short list has as many levels as a real one.
pub data Limits {
  leaf_items: Int = 320,     // More make the tries shallower, but then each edit moves more.
  block_singles: Int = 128,  // Any two neighboring blocks have more items than this.
  block_parts: Int = 32,
  page_entries: Int = 64,
}

pub type Row<T: Owned> {
  pub readonly size: Size,
  part_limit: Int,
  singles_limit: Int,
  forest: Forest<T>,
  blocks: Pool<Block<T>>,
  directory: Directory,
  pub readonly work: Work,
}

// At first, each item is a stretch by itself.
pub fn Row.new(take items: List<Item<T>>, limits: Limits) -> Row<T> {
  require items.size <= tries.max_size

  var row = Row<T> {
    size: items.size,
    part_limit: limits.block_parts,
    singles_limit: limits.block_singles,
    forest: Forest.new(limits.leaf_items),
    blocks: Pool.new(),
    directory: Directory.new(limits.page_entries),
    work: Work {},
  }

  var made = List<Block<T>>()
  while not items.is_empty() {
    start = (items.size - 1).round_down(limits.block_singles)
    made.push(Block.of_singles(start, items.split_off(start)))
  }

  while made.pop() is some(block) { row.add(block) }
  row
}

pub fn Row.item_at(self, position: Int) -> read Item<T> {
  id = @directory.find(position).id
  match @blocks.slots[id].locate(@forest, position) {
    :single(index) => @blocks.slots[id].singles[index]
    :in_trie(spot) => @forest.item(spot)
  }
}

pub fn Row.items<T: Owned + Copy>(self, start: Int, end: Int) -> List<Item<T>> {
  var items = List<Item<T>>()
  items.reserve_exact(end - start)
  var at = start
  while at < end {
    block = @block_at(at)
    block.collect(@forest, at, end, edit items)
    at = block.end
  }

  items
}

pub fn Row.total(self, start: Int, end: Int) -> i128 {
  if start == end { return 0 }
  first = @block_at(start)
  if end <= first.end { return first.total(@forest, start, end) }

  last = @block_at(end - 1)
  between = @directory.sum(first.end, last.start)?.total else 0
  first.total(@forest, start, first.end) + between + last.total(@forest, last.start, end)
}

pub fn Row.is_sorted(self, start: Int, end: Int, direction: Direction) -> Bool {
  if end - start < 2 { return true }
  first_entry = @directory.find(start)
  first = @blocks.slots[first_entry.id]
  if end <= first.end { return first.is_sorted(@forest, start, end, direction) }

  // The directory covers all but the blocks at the two ends, which may be only partly in the range.
  last_entry = @directory.find(end - 1)
  last = @blocks.slots[last_entry.id]
  var between = first_entry.outline.last_key()
  if @directory.sum(first.end, last.start) is some(sum) { between = between.then(sum.outline) }
  between.then(last_entry.outline.first_key()).is_sorted(direction)
    and first.is_sorted(@forest, start, first.end, direction)
    and last.is_sorted(@forest, last.start, end, direction)
}

pub fn Row.sort(edit self, start: Int, end: Int, direction: Direction) {
  claim if (old self).is_sorted(start, end, direction) {
    identical(self, old self)
      and Forest.split_at never called
      and Forest.merge never called
      and Forest.gather never called
  }

  claim @work.splits <= old @work.splits + 2

  if @is_sorted(start, end, direction) { return }

  // Both ends are read next. Asking for them together makes it one wait for memory, and not two.
  id = @directory.find(start).id
  @blocks.slots[id].prefetch(@forest, start)
  @block_at(end - 1).prefetch(@forest, end - 1)
  if @blocks.slots[id].can_split_in_place(start, end, @part_limit) {
    @work.splits += @blocks.slots[id].sort_in_place(@forest, start, end, direction)
    return @enter(id)
  }

  if @blocks.slots[id].has_singles(start, end) {
    (splits, merges) = @blocks.slots[id].sort_singles(start, end, direction)
    @work.splits += splits
    @work.merges += merges
    return @enter(id)
  }

  (first, last) = (@blocks.slots[id].start, @block_at(end - 1).end)
  @cut(start)
  @cut(end)
  @merge_blocks(start, end, direction)
  @pack(first, last)
}

// Makes one stretch of all the blocks in a range.
fn Row.merge_blocks(edit self, start: Int, end: Int, direction: Direction) {
  var whole = @take_blocks(start, end)
  while start + whole.trie.size() < end {
    later = @take_blocks(start + whole.trie.size(), end)
    whole = Sorted {
      trie: @forest.merge(whole.trie, later.trie),
      lowest: min(whole.lowest, later.lowest),
      highest: max(whole.highest, later.highest),
    }
  }

  // Each stretch has been counted as it was taken, and the first wasn't merged into another.
  @work.merges -= 1
  outline = Outline.running(direction, whole.lowest, whole.highest)
  @add(Block.of_trie(@forest, start, whole.trie, direction, outline))
}

// A trie that a sort is putting together, with its lowest key and its highest.
type Sorted { trie: Trie, lowest: Int, highest: Int }

// Puts an item at a position, and returns the old one. An item with another key becomes a stretch
// by itself, since it may not fit where it is.
// allow(may-not-terminate): a stretch that's been isolated can always be split in place.
pub fn Row.replace(edit self, position: Int, take item: Item<T>) -> Item<T> {
  id = @directory.find(position).id
  spot = match @blocks.slots[id].locate(@forest, position) {
    :in_trie(found) => found
    :single(_) => {
      (old_single, splits) = @blocks.slots[id].replace_single(position, item)
      @work.splits += splits
      @enter(id)
      return old_single
    }
  }

  @forest.prefetch_from(spot)
  if item.key == @forest.item(spot).key {
    return @blocks.slots[id].exchange(edit @forest, position, spot, item)
  }

  if not @blocks.slots[id].can_split_in_place(position, position + 1, @part_limit) {
    (start, end) = (@blocks.slots[id].start, @blocks.slots[id].end)
    @isolate(position)
    replaced = @replace(position, item)
    @pack(start, end)
    return replaced
  }

  (old_item, splits) = @blocks.slots[id].replace_in_place(edit @forest, position, spot, item)
  @work.splits += splits
  @enter(id)
  old_item
}

// Packs each short block in a range with its neighbors, while they fit in one block of singles.
// A block costs some hundreds of bytes however short it is, so this is what limits the memory.
fn Row.pack(edit self, start: Int, end: Int) {
  var at = start
  while at < end {
    if @block_at(at).size() < @singles_limit {
      _ = @try_pack_at(at)
      while @try_pack_at(@block_at(at).end) {}
    }

    at = @block_at(at).end
  }
}

// Packs the two blocks that meet at a position, if they fit in one.
fn Row.try_pack_at(edit self, position: Int) -> Bool {
  if position == 0 or position == @size { return false }
  start = @block_at(position - 1).start
  if @block_at(position).end - start > @singles_limit { return false }

  earlier = @take_block(start)
  later = @take_block(position)
  @add(blocks.pack(earlier, later, edit @forest))
  true
}

// Gives the stretch at a position a block of its own, so that it can be split in place.
fn Row.isolate(edit self, position: Int) {
  (start, end) = @block_at(position).part_around(position)
  @split_block(start)
  @split_block(end)
}

// Makes a block start at `position`, unless one does already or that's the end of the row.
fn Row.cut(edit self, position: Int) {
  if position == @size { return }
  if @block_at(position).is_inside_turned_stretch(position) { @isolate(position) }
  @work.splits += @block_at(position).split_part(@forest, position)
  @split_block(position)
}

// The same as `cut`, for a position where a part starts. It splits no stretch.
fn Row.split_block(edit self, position: Int) {
  if position == @size { return }
  Entry { start, id, .. } = @directory.find(position)
  if start == position { return }

  tail = @blocks.slots[id].split_off(edit @forest, position)
  @enter(id)
  @add(tail)
}

// Takes the block at `start` out of the row, or else all the blocks of single items from there to
// `limit` that come before another kind. Returns a trie of their items.
fn Row.take_blocks(edit self, start: Int, limit: Int) -> Sorted {
  block = @take_block(start)
  @work.merges += block.stretch_count()
  if block.trie is not none {
    (lowest, highest) = block.key_range()
    return Sorted { trie: block.into_trie(edit @forest), lowest, highest }
  }

  var singles = block.into_singles()
  while start + singles.size < limit and @block_at(start + singles.size).trie is none {
    later = @take_block(start + singles.size)
    @work.merges += later.stretch_count()
    singles.append(later.into_singles())
  }

  trie = @forest.gather(singles)
  Sorted { trie, lowest: @forest.key_at(trie, 0), highest: @forest.key_at(trie, trie.size() - 1) }
}

// The directory always has an entry at 0, so that one is left for the caller to replace.
fn Row.take_block(edit self, start: Int) -> Block<T> {
  id = @directory.find(start).id
  if start > 0 { @directory.remove(start) }
  @blocks.vacate(id)
  replace(edit @blocks.slots[id], Block.empty())
}

fn Row.add(edit self, take block: Block<T>) { @enter(@blocks.add(block)) }

// Tells the directory about a block that's new or has changed.
fn Row.enter(edit self, id: u32) {
  block = @blocks.slots[id]
  (total, outline) = (block.whole_total(), block.outline())
  @directory.put(Entry { start: u32(block.start), id, total, outline })
}

fn Row.block_at(self, position: Int) -> edit Block<T> {
  @blocks.slots[@directory.find(position).id]
}
