// Times shrinking a million rows, and copying what's left beside a list that was always that size.
import random
import rangesort { Item, SortableList }

const size = 1_000_000

type Way = remove_at_once | remove_row_by_row | drop_at_once

fn new_list(count: Int, is_sorted: Bool, edit rng: random.Rng) -> SortableList<Int> {
  var list =
    SortableList.new(List.filled_by(count, at => Item<Int> { key: rng.below(1 << 40), value: at }))
  if is_sorted { list.sort(0, count, :descending) }
  list
}

// Returns the time of its slowest call.
fn shrink(edit list: SortableList<Int>, way: Way, rest: Int, edit rng: random.Rng) -> Duration {
  var slowest = 0s
  while list.size() > rest {
    at = rng.below(list.size())
    started = Clock.monotonic()
    match way {
      :remove_at_once => list.remove(rest, size)
      :remove_row_by_row => list.remove(at, at + 1)
      :drop_at_once => list.drop_lowest(0, size, size - rest)
    }

    slowest = max(slowest, Clock.monotonic() - started)
  }

  slowest
}

fn nanoseconds_to_copy(list: SortableList<Int>) -> Int {
  started = Clock.monotonic()
  kept = List.filled(min(1000, 10 * size / list.size()), list)
  (Clock.monotonic() - started).micros() * 1000 / kept.size
}

fn main() {
  var rng = random.new(1)
  for rest in [100, 10_000, size / 2] {
    for is_sorted in [false, true] {
      usual = nanoseconds_to_copy(new_list(rest, is_sorted, edit rng)).with_commas()
      state = if is_sorted { "sorted" } else { "unsorted" }
      Console.print("{rest.with_commas()} rows, {state}, whose copy usually takes {usual} ns")
      for way in Way.all {
        var list = new_list(size, is_sorted, edit rng)
        started = Clock.monotonic()
        slowest = shrink(edit list, way, rest, edit rng).micros().with_commas().pad_start(7)
        ms = (Clock.monotonic() - started).ms().with_commas().pad_start(6)
        copying = nanoseconds_to_copy(list).with_commas().pad_start(10)
        Console.print("  {way.name.pad_end(18)}{ms} ms, slowest {slowest} µs, copy {copying} ns")
      }
    }
  }
}
