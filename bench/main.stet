// Times the package beside a plain list. Its argument is the number of items, or else a million.
import random
import rangesort { Direction, Item, SortableList }

const calls = 100_000
const plain_calls = 20

fn random_range(edit rng: random.Rng, size: Int) -> (Int, Int) {
  a = rng.below(size + 1)
  b = rng.below(size + 1)
  (min(a, b), max(a, b))
}

fn random_direction(edit rng: random.Rng) -> Direction { Direction.all[rng.below(2)] }

// Prints the mean time of a call. The answers are printed too, so that the work can't be dropped.
fn time<E>(name: Str, count: Int, call: fn() -> i128 fails E) fails E {
  started = Clock.monotonic()
  var answers = i128(0)
  for _ in 0..count { answers += call() }
  nanoseconds = (Clock.monotonic() - started).micros() * 1000 / count
  Console.print(
    "  {name.pad_end(28)}{nanoseconds.with_commas().pad_start(14)} ns  ({answers % 1000})"
  )
}

fn run(size: Int, spread: Int) {
  Console.print("{size.with_commas()} items, with keys below {spread.with_commas()}")
  var rng = random.new(1)
  var plain = List.filled_by(size, at => Item<Int> { key: rng.below(spread), value: at })
  var list = SortableList<Int>.new([])

  time("make the list", 1, () => {
    list = SortableList.new(plain)
    list.size()
  })

  time("first sort of it all", 1, () => {
    list.sort(0, size, :ascending)
    list.work().merges
  })

  for group in [100, 2000] {
    list = SortableList.new(plain)
    for start in 0..size by group { list.sort(start, min(start + group, size), :ascending) }
    time("sort after groups of {group}", 1, () => {
      list.sort(0, size, :ascending)
      list.work().merges
    })
  }

  list = SortableList.new(plain)
  for name in ["sort, from new", "sort, later on"] {
    time(name, calls, () => {
      (start, end) = random_range(edit rng, size)
      list.sort(start, end, random_direction(edit rng))
      list.work().splits
    })
  }

  time("get", calls, () => list.get(rng.below(size))?.key else panic("it's in the list"))
  time("total", calls, () => {
    (start, end) = random_range(edit rng, size)
    list.total(start, end)
  })

  time("is_sorted", calls, () => {
    (start, end) = random_range(edit rng, size)
    Int(list.is_sorted(start, end, random_direction(edit rng)))
  })

  time(
    "replace",
    calls,
    () => list.replace(rng.below(size), Item { key: rng.below(spread), value: 0 }).key,
  )

  time("sort of a plain list", plain_calls, () => {
    (start, end) = random_range(edit rng, size)
    sign = if random_direction(edit rng) is :ascending { 1 } else { -1 }
    plain[start..end].sort_by_int(item => sign * item.key)
    plain[0].key
  })
}

fn main() -> u8 {
  size = if Env.args() is [arg] { arg.to_int() } else { 1_000_000 }
  if size is some(items) and 1 <= items <= rangesort.max_size {
    for spread in [10, 1_000_000, Int.max_value()] { run(items, spread) }
    return 0
  }

  Log.line("the argument has to be a number of items")
  2
}
