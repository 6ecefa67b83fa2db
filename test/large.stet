// Runs a million items through every call, and checks that sorting them stays cheap.
import random
import rangesort { Direction, Item, SortableList }

const size = 1_000_000
const sorts = 50_000

// The sorts take under a second. If each one took a step for each item, they would take minutes.
const time_limit = 20s

type Pattern = scattered | sliding | flipping

data Mismatch { what: Text }

fn ensure(holds: Bool, what: Str) {
  if not holds { fail Mismatch { what } }
}

fn next_sort(pattern: Pattern, turn: Int, edit rng: random.Rng) -> (Int, Int, Direction) {
  in_turn = Direction.all[turn % 2]
  match pattern {
    :scattered => {
      (a, b) = (rng.below(size + 1), rng.below(size + 1))
      (min(a, b), max(a, b), Direction.all[rng.below(2)])
    }
    :sliding => (turn, turn + size / 2, in_turn)
    :flipping => (turn % 3, size - turn % 5, in_turn)
  }
}

fn sort_plain(edit items: [Item<Int>], direction: Direction) {
  items.sort_by_int(item => if direction is :ascending { item.key } else { -item.key })
}

fn check(pattern: Pattern, spread: Int) {
  var rng = random.new(5)
  items = List.filled_by(size, at => Item<Int> { key: rng.below(spread) - spread / 2, value: at })
  var list = SortableList.new(items)

  started = Clock.monotonic()
  for turn in 0..sorts {
    (start, end, direction) = next_sort(pattern, turn, edit rng)
    list.sort(start, end, direction)
  }

  ensure(Clock.monotonic() - started < time_limit, "the time for {pattern.name} sorts")

  // Stable sorts never reorder equal keys, so one more sort hides all of the ones before it.
  var whole = copy list, expected = copy items
  whole.sort(0, size, :ascending)
  sort_plain(edit expected, :ascending)
  ensure(whole.items(0, size) == expected, "the order of ties")

  var plain = list.items(0, size)
  for turn in 0..4 {
    position = rng.below(size)
    item = Item { key: rng.below(spread), value: size + turn }
    ensure(list.replace(position, item) == plain[position], "replace")
    plain[position] = item

    (start, end, direction) = next_sort(:scattered, turn, edit rng)
    ensure(list.total(start, end) == plain[start..end].sum(each => i128(each.key)), "total")
    list.sort(start, end, direction)
    sort_plain(edit plain[start..end], direction)
    ensure(list.is_sorted(start, end, direction), "is_sorted")
    ensure(list.get(position) == plain[position], "get")
  }

  ensure(list.items(0, size) == plain, "sort")
}

// Checks every answer that a busy grid gets, on a list that's short enough to sort plainly.
fn check_grid(spread: Int) {
  rows = 30_000
  var rng = random.new(6)
  var plain = List.filled_by(rows, at => Item<Int> { key: rng.below(spread), value: at })
  var list = SortableList.new(plain)
  for turn in 0..20_000 {
    start = rng.below(rows)
    end = min(start + 1 + rng.below([30, 300, 3000, rows][rng.below(4)]), rows)
    keys = plain[start..end].map(each => each.key)
    ensure(list.total(start, end) == keys.sum(key => i128(key)), "a grid's total")
    ensure(list.is_sorted(start, end, :ascending) == keys.is_sorted(), "a grid's order")

    direction = Direction.all[rng.below(2)]
    list.sort(start, end, direction)
    sort_plain(edit plain[start..end], direction)
    ensure(list.items(start, end) == plain[start..end], "a grid's sort")

    position = rng.below(rows)
    item = Item { key: rng.below(spread), value: rows + turn }
    ensure(list.get(position) == plain[position], "a grid's get")
    ensure(list.replace(position, item) == plain[position], "a grid's replace")
    plain[position] = item
  }

  ensure(list.items(0, rows) == plain, "a grid's rows")
}

fn main() {
  for spread in [3, 101, 5000, Int.max_value()] { check_grid(spread) }
  for pattern in Pattern.all {
    for spread in [2, 1000, Int.max_value()] { check(pattern, spread) }
  }
}
