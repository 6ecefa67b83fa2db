// Times dropping the lowest from a million rows, beside the calls that it should cost as much as.
import random
import rangesort { Item, SortableList }

const size = 1_000_000

// In `weakened`, every eighth row of a ranking has been replaced by one with a low key.
type History = unsorted | ascending | short_stretches | tiled | weakened

fn prepared(history: History, spread: Int) -> SortableList<Int> {
  var rng = random.new(1)
  var list =
    SortableList.new(List.filled_by(size, at => Item<Int> { key: rng.below(spread), value: at }))
  match history {
    :unsorted => {}
    :ascending => list.sort(0, size, :ascending)
    :short_stretches => {
      list.sort(0, size, :ascending)
      for start in 0..size by 16 { list.sort(start, start + 9, :descending) }
    }
    :tiled => for start in 0..size by 200 { list.sort(start, start + 200, :descending) }
    :weakened => {
      list.sort(0, size, :descending)
      for at in 0..size by 8 {
        list.replace(at, Item { key: -1 - rng.below(spread), value: at })
      }
    }
  }

  list
}

// Returns the least time of several tries, each on a new copy of the list.
fn best_time<E>(before: SortableList<Int>, action: fn(edit SortableList<Int>) fails E) -> Duration
    fails E {
  var best = 24h
  for _ in 0..5 {
    var list = copy before
    started = Clock.monotonic()
    action(edit list)
    best = min(best, Clock.monotonic() - started)
  }

  best
}

fn time_ranking(spread: Int) {
  var ranking = prepared(:unsorted, spread)
  ranking.sort(0, size, :descending)
  for count in [1, 1000] {
    calls = 100_000 / count
    dropping = best_time(ranking, (edit list) => {
      for _ in 0..calls { list.drop_lowest(0, list.size(), count) }
    })

    removing = best_time(ranking, (edit list) => {
      for _ in 0..calls { list.remove(list.size() - count, list.size()) }
    })

    (drop_ns, remove_ns) = (dropping.micros() * 1000 / calls, removing.micros() * 1000 / calls)
    Console.print("  descending:       drop {count} in {drop_ns} ns  remove in {remove_ns} ns")
  }
}

fn main() {
  for spread in [1 << 40, 1000, 3] {
    sorting = best_time(prepared(:unsorted, spread), (edit list) => list.sort(0, size, :descending))
    Console.print("Keys below {spread}, whose first sort takes {sorting.ms()} ms")
    time_ranking(spread)
    for history in History.all {
      before = prepared(history, spread)
      var line = "  {history.name}:".pad_end(18)
      for count in [1, 10_000, 100_000, size / 2, size] {
        time = best_time(before, (edit list) => { _ = list.drop_lowest(0, size, count) })
        line.add("  drop {count} in {"{time.ms()}".pad_start(2)} ms")
      }

      Console.print(line)
    }
  }
}
