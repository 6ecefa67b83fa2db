// The leaves of the tries. Each holds many items side by side, so that reading them, or moving
// them about, costs one trip to memory and not one for each.
import ../rangesort { Item }
import ./windows { Window }

// The items are in order of key, and then in the order that they have in the list.
pub type Leaf<T: Owned> {
  pub readonly items: List<Item<T>>,
  room: Int,  // How many items it has memory for.
}

// A leaf grows by this many items at a time. Doubling would leave a third of the memory unused.
const growth = 8

pub fn Leaf.new(take items: List<Item<T>>) -> Leaf<T> { Leaf { room: items.size, items } }

// The caller mustn't change the item's key.
pub fn Leaf.item(self, index: Int) -> edit Item<T> { @items[index] }

pub fn Leaf.into_items(take self) -> List<Item<T>> { take @items }

pub fn Leaf.insert(edit self, index: Int, take item: Item<T>) {
  @make_room(1)
  @items.insert(index, item)
}

pub fn Leaf.remove(edit self, index: Int) -> Item<T> {
  item = @items.remove(index)
  @trim()
  item
}

// Removes and returns the items from an index on.
pub fn Leaf.split_off(edit self, index: Int) -> Leaf<T> {
  tail = @items.split_off(index)
  @trim()
  Leaf.new(tail)
}

// Moves the first items of a run of ties to its end, so that the last ones lie before `index`.
// That's where they belong if the leaf is about to be cut there, and is being read downward.
pub fn Leaf.put_last_ties_before(edit self, index: Int) {
  if @items[index - 1].key != @items[index].key { return }

  (start, end) = ties_around(@items, index)
  @items[start..end].rotate_left(end - index)
}

// Makes one leaf of two. Where keys tie, the items of `earlier` come first.
pub fn merge<T: Owned>(take earlier: Leaf<T>, take later: Leaf<T>) -> Leaf<T> {
  if earlier.last_key() <= later.first_key() {
    earlier.append(later)
    return earlier
  }

  if later.last_key() < earlier.first_key() {
    later.append(earlier)
    return later
  }

  var merged = Leaf<T>.new([]), waiting = later.into_items()
  merged.make_room(earlier.items.size + waiting.size)
  waiting.reverse()
  for item in take earlier.items {
    while waiting.last() is some(next) and next.key < item.key {
      merged.items.push(waiting.pop() else panic("it has a last item"))
    }

    merged.items.push(item)
  }

  waiting.reverse()
  merged.items.append(waiting)
  merged
}

// Returns the range of the items with a key. If there are none, it's where one would go.
pub fn Leaf.indexes_of(self, key: Int) -> (Int, Int) {
  prefetch(@items)
  start = @items.partition_point(item => item.key < key)
  if @items.get(start)?.key == key { ties_around(@items, start) } else { (start, start) }
}

pub fn Leaf.first_key(self) -> Int { @items[0].key }

pub fn Leaf.last_key(self) -> Int { @items[@items.size - 1].key }

fn Leaf.append(edit self, take more: Leaf<T>) {
  @make_room(more.items.size)
  @items.append(more.into_items())
}

fn Leaf.make_room(edit self, more: Int) {
  if @items.size + more <= @room { return }

  @room = (@items.size + more).round_up(growth)
  @items.reserve_exact(@room - @items.size)
}

// Gives memory back once most of it is unused, or many short leaves could each hold on to a lot.
fn Leaf.trim(edit self) {
  if @room <= 4 * @items.size + growth { return }

  @items.shrink_to_fit()
  @room = @items.size
}

// Adds to `out` a window's items from offset `start`, up to `end` or as far as the leaf's items go.
// Returns how many that is.
pub fn collect<T: Owned + Copy>(
  items: [Item<T>],
  window: Window,
  start: Int,
  end: Int,
  edit out: List<Item<T>>,
) -> Int {
  (low, high) = window.ranks(start, end)
  ranks = (max(low, 0), min(high, items.size))
  count = ranks.1 - ranks.0
  prefetch(items[ranks.0..ranks.1])
  is_ascending = window.direction is :ascending
  if is_ascending and window.dealt is :ascending {
    out.extend(items[ranks.0..ranks.1])
  } else if has_ties(items[max(low - 1, 0)..min(high + 1, items.size)]) {
    var offset = start
    while offset < start + count {
      rank = window.rank(offset)
      (ties_start, ties_end) = ties_around(items, rank)
      (exact, ties_left) = window.among_ties(rank, ties_start, ties_end)
      ties = items[exact..].first_items(min(ties_left, end - offset))
      for item in ties { out.push(item) }
      offset += ties.size
    }
  } else {
    out.extend(items[ranks.0..ranks.1])
    if not is_ascending { out.last_items(count).reverse() }
  }

  count
}

// Starts to load all the items at once. Four of them usually fill a cache line.
pub inline fn prefetch<T: Owned>(items: [Item<T>]) {
  for index in 0..items.size by 4 { items.prefetch(index) }
  items.prefetch(items.size - 1)
}

fn has_ties<T: Owned>(items: [Item<T>]) -> Bool {
  for index in 1..items.size {
    if items[index - 1].key == items[index].key { return true }
  }

  false
}

// Returns the range of the sorted items that have the same key as the one at an index.
pub fn ties_around<T: Owned>(items: [Item<T>], index: Int) -> (Int, Int) {
  key = items[index].key
  var start = index, end = index + 1
  while start > 0 and items[start - 1].key == key { start -= 1 }
  while end < items.size and items[end].key == key { end += 1 }
  (start, end)
}
