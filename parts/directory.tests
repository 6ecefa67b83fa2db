import random

fn entry_for(id: Int, size: Int, key: Int) -> Entry {
  Entry { size: u32(size), id: u32(id), total: key, outline: Outline.sorted(key, key) }
}

fn start_of(entries: [Entry], index: Int) -> Int { entries[..index].sum(entry => Int(entry.size)) }

// Checks the sizes and summaries of the pages under this one, and returns its height.
fn checked_height(page: Page, limit: Int) -> Int {
  expect page.entries.list.size <= limit
  if page.children.is_empty() { return 0 }

  expect page.entries.list == page.children.map(child => child.summary())
  expect page.children.all(child => child.entries.list.size > limit / 4)
  heights = page.children.map(child => checked_height(child, limit))
  expect heights.min() == heights.max()
  heights[0] + 1
}

// Compares the entries from one index up to another.
fn compare(directory: Directory, entries: [Entry], first: Int, last: Int) {
  (start, end) = (start_of(entries, first), start_of(entries, last))
  if entries.get(first) is some(entry) {
    for position in start..start + entry.size { expect directory.find(position) == (start, entry) }
  }

  inside = entries[first..last].map(entry => entry.outline.first)
  sum = directory.sum(start, end)
  expect (sum is none) == inside.is_empty()
  if sum is some(Entry { size, total, outline, .. }) {
    expect size == end - start and total == inside.sum()
    expect outline == Outline {
      first: inside[0],
      last: inside[inside.size - 1],
      rises: not inside.reversed().is_sorted(),
      falls: not inside.is_sorted(),
    }
  }
}

test "it agrees with a plain list as it grows, and then shrinks to one page" {
  limit = each(4, 9)
  var rng = random.new(2), directory = Directory.new(limit), entries = List<Entry>()
  for turn in 0..800 {
    index = rng.below(entries.size + 1)
    position = start_of(entries, index)

    // The keys mostly rise, so that some long ranges are in order.
    key = if rng.below(20) == 0 { -index } else { entries.get(index)?.outline.first else turn }
    entry = entry_for(turn, 1 + rng.below(3), key)
    if index == entries.size or rng.below(800) >= turn {
      directory.apply(position, :insert(entry))
      entries.insert(index, entry)
    } else if rng.below(3) == 0 {
      directory.apply(position, :replace(entry))
      entries[index] = entry
    } else {
      directory.apply(position, :remove)
      entries.remove(index)
    }

    _ = checked_height(directory.root, limit)
    first = rng.below(entries.size + 1)
    compare(directory, entries, first, first + rng.below(entries.size - first + 1))
  }

  for _ in entries { directory.apply(0, :remove) }
  expect directory.root == Page {}
}

test "its entries can have 2^31 positions between them" {
  var directory = Directory.new(4)
  for index in 0..32 {
    directory.apply(index << 26, :insert(entry_for(index, 1 << 26, 1)))
  }

  expect directory.find((1 << 31) - 1) == (31 << 26, entry_for(31, 1 << 26, 1))
  expect directory.sum(0, 1 << 31)?.size == 1 << 31
}
