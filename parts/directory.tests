import random

fn entry_at(start: Int, key: Int) -> Entry {
  Entry { start: u32(start), id: u32(start + 100), total: key, outline: Outline.sorted(key, key) }
}

// Checks the sizes and summaries of the pages under this one, and returns its height.
fn checked_height(page: Page, limit: Int) -> Int {
  expect page.entries.size <= limit
  if page.children.is_empty() { return 0 }

  expect page.entries == page.children.map(child => child.summary())
  expect page.children.all(child => child.entries.size > limit / 4)
  heights = page.children.map(child => checked_height(child, limit))
  expect heights.min() == heights.max()
  heights[0] + 1
}

// `keys` has a key for each position where an entry starts.
fn compare(directory: Directory, keys: [Int?], start: Int, end: Int) {
  holder = keys[..start + 1].find_last_where(key => key is not none) else panic("one starts at 0")
  expect directory.find(start) == entry_at(holder, keys[holder] else panic("it was found"))

  inside = keys[start..end].filter_map(key => key)
  sum = directory.sum(start, end)
  expect (sum is none) == inside.is_empty()
  if sum is some(Entry { total, outline, .. }) {
    expect total == inside.sum()
    expect outline == Outline {
      first: inside[0],
      last: inside[inside.size - 1],
      rises: not inside.reversed().is_sorted(),
      falls: not inside.is_sorted(),
    }
  }
}

test "it agrees with a plain list as it grows, and then shrinks to one page" {
  size = 150
  limit = each(4, 9)
  var rng = random.new(2), directory = Directory.new(limit), keys = List<Int?>.filled(size, none)
  directory.put(entry_at(0, 0))
  keys[0] = 0
  for turn in 0..600 {
    position = 1 + rng.below(size - 1)
    if rng.below(600) >= turn {
      // The keys mostly rise, so that some long ranges are in order.
      key = if rng.below(20) == 0 { -position } else { position / 10 }
      directory.put(entry_at(position, key))
      keys[position] = key
    } else if keys[position].take() is not none {
      directory.remove(position)
    }

    _ = checked_height(directory.root, limit)
    start = rng.below(size)
    compare(directory, keys, start, start + rng.below(size - start + 1))
  }

  for position in 1..size {
    if keys[position] is not none { directory.remove(position) }
  }

  expect directory.root == Page { entries: [entry_at(0, 0)] }
}
