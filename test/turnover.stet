// Has rows come and go on a list of a million, and checks that it stays right and cheap.
import rangesort { Item, SortableList, Work }

const size = 1_000_000

data Mismatch { what: Text }

fn ensure(holds: Bool, what: Str) {
  if not holds { fail Mismatch { what } }
}

// Each row's value is its key negated, so that one which is parted from its key is noticed.
fn rows(first_key: Int, count: Int) -> List<Item<Int>> {
  List.filled_by(count, at => Item<Int> { key: first_key + at, value: -(first_key + at) })
}

fn check_ranking() {
  started = Clock.monotonic()
  var list = SortableList.new(rows(0, size))
  for turn in 0..200_000 {
    list.insert(500_000, rows(size + turn, 1))
    list.sort(0, size + 1, :ascending)
    ensure(list.remove(0, 1) == rows(turn, 1), "the row that leaves a ranking")
  }

  ensure(list.items(0, list.size()) == rows(200_000, size), "a ranking's rows")
  ensure(list.total(0, size) == 699_999_500_000, "a ranking's total")
  ensure(Clock.monotonic() - started < 10s, "a ranking's time")
}

fn check_dropping_from_ranking() {
  started = Clock.monotonic()
  var list = SortableList.new(rows(0, size))
  list.sort(0, size, :descending)
  for turn in 0..200_000 {
    list.insert(size, rows(size + turn, 1))
    list.sort(0, size + 1, :descending)
    ensure(list.drop_lowest(0, size + 1, 1) == rows(turn, 1), "the row that's dropped")
  }

  ensure(list.items(0, list.size()) == rows(200_000, size).reversed(), "the rows after drops")
  ensure(list.total(0, size) == 699_999_500_000, "the total after drops")
  ensure(Clock.monotonic() - started < 10s, "the time of drops")
}

// The stride shares no factor with the size, so each key below that comes once.
fn check_scattered_drops() {
  scattered = List.filled_by(size, at => rows(at * 618_033 % size, 1)[0])
  for count in [1, 1000, size / 2, size] {
    var list = SortableList.new(scattered)
    ensure(list.drop_lowest(0, size, count) == rows(0, count).reversed(), "a scattered drop")
    kept = scattered.filter(item => item.key >= count)
    ensure(list.items(0, list.size()) == kept, "what a scattered drop leaves")
  }
}

// Runs a feed for two million rounds. Returns the least time for 10,000 of the later million, which
// leaves out the pauses of a busy machine.
fn run_feed(edit list: SortableList<Int>, first_turn: Int) -> Duration {
  var best = 24h
  for done in 0..2 * size by 10_000 {
    started = Clock.monotonic()
    for turn in first_turn + done..first_turn + done + 10_000 {
      list.insert(0, rows(size + turn, 1))
      ensure(list.remove(size, size + 1) == rows(turn, 1), "the row that leaves a feed")
    }

    if done >= size { best = min(best, Clock.monotonic() - started) }
  }

  ensure(list.size() == size and list.is_sorted(0, size, :descending), "a feed's order")
  ensure(list.work() == Work { splits: 999_999, merges: 999_999 }, "a feed's work")
  best
}

fn check_feed() {
  var list = SortableList.new(rows(0, size))
  list.sort(0, size, :descending)
  earlier = run_feed(edit list, 0)
  ensure(list.total(0, size) == 2_499_999_500_000, "a feed's total")
  later = run_feed(edit list, 2 * size)
  ensure(later < earlier * 3, "a feed's time of {later}, after {earlier}")
}

fn check_long_ranges() {
  var list = SortableList.new(rows(0, size))
  list.sort(0, size, :descending)
  list.insert(size / 2, rows(size, size))
  expected =
    rows(size / 2, size / 2 - 1).reversed() + rows(size, size) + rows(1, size / 2 - 1).reversed()
  ensure(list.remove(1, 2 * size - 1) == expected, "a long removal")
  ensure(list.items(0, list.size()) == rows(size - 1, 1) + rows(0, 1), "what a long removal leaves")
}

fn main() {
  check_ranking()
  check_dropping_from_ranking()
  check_scattered_drops()
  check_feed()
  check_long_ranges()
}
