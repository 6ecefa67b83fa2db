// The leaves of the tries. Each holds many items side by side, so that reading them, or moving
// them about, costs one trip to memory and not one for each.
import ../rangesort { Item }
import ./orders { count_below, in_order, is_run, run_around, sorted }
import ./windows { Window }

// The items are in order of key, and then in the order that they have in the list.
pub type Leaf<T: Owned> {
  pub readonly items: List<Item<T>>,
  room: Int,  // How many items it has memory for.
}

// A leaf grows by this many items at a time. Doubling would leave a third of the memory unused.
const growth = 8

pub fn Leaf.new(take items: List<Item<T>>) -> Leaf<T> { Leaf { room: items.size, items } }

pub fn Leaf.into_items(take self) -> List<Item<T>> {
  claim identical(result, @items)

  take @items
}

pub fn Leaf.insert(edit self, index: Int, take item: Item<T>) {
  claim 0 <= index <= old @items.size
  claim identical(@items, (old @items)[..index] + [item] + (old @items)[index..])

  @make_room(1)
  @items.insert(index, item)
}

pub fn Leaf.remove(edit self, index: Int) -> Item<T> {
  claim 0 <= index < old @items.size
  claim identical(result, (old @items)[index])
  claim identical(@items, (old @items)[..index] + (old @items)[index + 1..])

  item = @items.remove(index)
  @trim()
  item
}

pub fn Leaf.exchange(edit self, index: Int, take item: Item<T>) -> Item<T> {
  claim 0 <= index < old @items.size
  claim identical(result, (old @items)[index])
  claim identical(@items, (old @items)[..index] + [item] + (old @items)[index + 1..])

  replace(edit @items[index], item)
}

// Removes and returns the items from an index on.
pub fn Leaf.split_off(edit self, index: Int) -> Leaf<T> {
  claim 0 <= index <= old @items.size
  claim identical(@items, (old @items)[..index]), identical(result.items, (old @items)[index..])

  tail = @items.split_off(index)
  @trim()
  Leaf.new(tail)
}

// Moves the first items of a run of ties to its end, so that the last ones lie before `index`.
// That's where they belong if the leaf is about to be cut there, and is being read downward.
pub fn Leaf.put_last_ties_before(edit self, index: Int) {
  proved require in_order(@items, :ascending), 0 < index < @items.size
  claim @items.size == old @items.size
  claim every i in 0..@items.size { @items[i].key == (old @items)[i].key }
  claim identical(
    sorted(old @items, :descending),
    sorted(@items[index..], :descending) + sorted(@items[..index], :descending),
  )

  if @items[index - 1].key != @items[index].key {
    proof orders.sorted_either_way(@items[..index], @items[index..], :descending, @items[index].key)
    return
  }

  (start, end) = ties_around(@items, index)
  spec was = @items
  spec seam = start + end - index
  @items[start..end].rotate_left(end - index)
  proof cut_among_ties(was, start, seam, end)
}

// Makes one leaf of two. Where keys tie, the items of `earlier` come first.
pub fn merge<T: Owned>(take earlier: Leaf<T>, take later: Leaf<T>) -> Leaf<T> {
  spec a = old earlier.items
  spec b = old later.items
  proved require in_order(a, :ascending), in_order(b, :ascending)
  claim identical(result.items, sorted(a + b, :ascending))

  if earlier.last_key() <= later.first_key() {
    earlier.append(later)
    return earlier
  }

  if later.last_key() < earlier.first_key() {
    proof orders.sorted_either_way(b, a, :ascending, a[0].key)
    later.append(earlier)
    return later
  }

  var merged = Leaf<T>.new([]), waiting = later.into_items()
  merged.make_room(earlier.items.size + waiting.size)
  waiting.reverse()
  for index, item in take earlier.items {
    spec rest = b[b.size - waiting.size..]

    invariant waiting.size <= b.size
      and every i in 0..waiting.size { identical(waiting[i], b[b.size - 1 - i]) }
    invariant identical(
      merged.items + sorted(a[index..] + rest, :ascending),
      sorted(a + b, :ascending),
    )

    while waiting.last() is some(next) and next.key < item.key {
      invariant identical(
        merged.items + sorted(a[index..] + b[b.size - waiting.size..], :ascending),
        sorted(a + b, :ascending),
      )

      proof merge_step_at(a, b, index, b.size - waiting.size)
      merged.items.push(waiting.pop() else panic("it has a last item"))
    }

    proof merge_step_at(a, b, index, b.size - waiting.size)
    merged.items.push(item)
  }

  waiting.reverse()
  prove identical(waiting, a[a.size..] + b[b.size - waiting.size..])
  proof orders.sorted_already(waiting, :ascending)
  merged.items.append(waiting)
  merged
}

// Returns the range of the items with a key. If there are none, it's where one would go.
pub fn Leaf.indexes_of(self, key: Int) -> (Int, Int) {
  proved require in_order(@items, :ascending)
  claim result.0 == count_below(@items, key), result.1 == count_below(@items, key + 1)

  prefetch(@items)
  start = @items.partition_point(item => item.key < key)
  indexes = if @items.get(start)?.key == key { ties_around(@items, start) } else { (start, start) }
  proof orders.count_below_is(@items, key, indexes.0)
  indexes
}

pub fn Leaf.first_key(self) -> Int { @items[0].key }

pub fn Leaf.last_key(self) -> Int { @items[@items.size - 1].key }

fn Leaf.append(edit self, take more: Leaf<T>) {
  claim identical(@items, old @items + more.items)

  @make_room(more.items.size)
  @items.append(more.into_items())
}

fn Leaf.make_room(edit self, more: Int) {
  claim identical(@items, old @items)

  if @items.size + more <= @room { return }

  @room = (@items.size + more).round_up(growth)
  @items.reserve_exact(@room - @items.size)
}

// Gives memory back once over half of it is unused, or many short leaves could each hold on to a
// lot.
fn Leaf.trim(edit self) {
  claim identical(@items, old @items)

  if @room <= 2 * @items.size + growth { return }

  @items.shrink_to_fit()
  @room = @items.size
}

// Adds to `out` a window's items from offset `start`, up to `end` or as far as the leaf's items go.
// Returns how many that is.
pub fn collect<T: Owned + Copy>(
  items: [Item<T>],
  window: Window,
  start: Int,
  end: Int,
  edit out: List<Item<T>>,
) -> Int {
  spec first = old out.size
  proved require 0 <= start < end <= window.high - window.low,
    0 <= window.key_rank(start) < items.size
  claim 0 < result <= end - start, out.size == first + result, identical(out[..first], old out)
  claim every at in first..out.size { is_read_at(items, window, start + at - first, out[at]) }

  (low, high) = window.ranks(start, end)
  ranks = (max(low, 0), min(high, items.size))
  count = ranks.1 - ranks.0
  prefetch(items[ranks.0..ranks.1])
  is_ascending = window.direction is :ascending
  if is_ascending and window.dealt is :ascending {
    out.extend(items[ranks.0..ranks.1])
  } else if has_ties(items[max(low - 1, 0)..min(high + 1, items.size)]) {
    var offset = start
    while offset < start + count {
      invariant start <= offset <= start + count,
        out.size == first + offset - start,
        identical(out[..first], old out)
      invariant every at in first..out.size {
        is_read_at(items, window, start + at - first, out[at])
      }

      rank = window.rank(offset)
      (ties_start, ties_end) = ties_around(items, rank)
      (exact, ties_left) = window.among_ties(rank, ties_start, ties_end)
      ties = items[exact..].first_items(min(ties_left, end - offset))
      for item in ties { out.push(item) }

      offset += ties.size
    }
  } else {
    out.extend(items[ranks.0..ranks.1])
    if not is_ascending { out.last_items(count).reverse() }
  }

  count
}

// Whether a window reads this item at an offset, going by the ties that are in one leaf.
pub spec fn is_read_at<T: Owned>(
  items: [Item<T>],
  window: Window,
  offset: Int,
  item: Item<T>,
) -> Bool {
  opaque
  rank = window.key_rank(offset)
  if not 0 <= rank < items.size { return false }
  (start, end) = run_around(items, rank)
  items.get(window.tied_rank(rank, start, end)) is some(found) and identical(found, item)
}

// Starts to load all the items at once. Four of them usually fill a cache line.
pub inline fn prefetch<T: Owned>(items: [Item<T>]) {
  for index in 0..items.size by 4 { items.prefetch(index) }
  items.prefetch(items.size - 1)
}

fn has_ties<T: Owned>(items: [Item<T>]) -> Bool {
  claim result or every i in 1..items.size { items[i - 1].key != items[i].key }

  for index in 1..items.size {
    if items[index - 1].key == items[index].key { return true }
  }

  false
}

// Returns the range of the sorted items that have the same key as the one at an index.
pub fn ties_around<T: Owned>(items: [Item<T>], index: Int) -> (Int, Int) {
  claim result.0 <= index < result.1 and is_run(items, result.0, result.1)

  key = items[index].key
  var start = index, end = index + 1
  while start > 0 and items[start - 1].key == key { start -= 1 }

  while end < items.size and items[end].key == key { end += 1 }

  (start, end)
}

proof fn merge_step_at<T: Owned>(a: [Item<T>], b: [Item<T>], i: Int, j: Int) {
  require in_order(a, :ascending), in_order(b, :ascending), 0 <= i < a.size, 0 <= j <= b.size
  claim identical(
    sorted(a[i..] + b[j..], :ascending),
    if j < b.size and b[j].key < a[i].key {
      [b[j]] + sorted(a[i..] + b[j + 1..], :ascending)
    } else {
      [a[i]] + sorted(a[i + 1..] + b[j..], :ascending)
    },
  )

  orders.merge_step(a[i..], b[j..])
}

proof fn cut_among_ties<T: Owned>(items: [Item<T>], start: Int, seam: Int, end: Int) {
  require in_order(items, :ascending), is_run(items, start, end), start <= seam <= end
  claim identical(
    sorted(items, :descending),
    sorted(items[start..seam] + items[end..], :descending)
      + sorted(items[..start] + items[seam..end], :descending),
  )

  key = items[start].key
  orders.turned_run(items, :ascending, :descending, start, end)
  orders.sorted_either_way(items[start..seam], items[end..], :descending, key + 1)
  orders.sorted_either_way(items[..start], items[seam..end], :descending, key)
  orders.sorted_already(items[start..seam], :descending)
  orders.sorted_already(items[seam..end], :descending)
}
