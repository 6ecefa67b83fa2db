// Shrinks a list of a million to a few rows, and checks that it's still right, and cheap to copy.
import rangesort { Item, SortableList, Work }
import tasks

const size = 1_000_000
const copies = 5000

type Case = history | never_sorted | thinned | stretches | ties | dwindling

data Mismatch { what: Text }

fn ensure(holds: Bool, what: Str) {
  if not holds { fail Mismatch { what } }
}

fn row(key: Int) -> Item<Int> { Item { key, value: key } }

fn million() -> SortableList<Int> { SortableList.new(List.filled_by(size, at => row(at))) }

fn sort_down(edit list: SortableList<Int>) { list.sort(0, list.size(), :descending) }

fn ensure_work(list: SortableList<Int>, splits: Int, merges: Int) {
  ensure(list.work() == Work { splits, merges }, "the work, which is {list.work()}")
}

fn ensure_keys(list: SortableList<Int>, keys: [Int]) {
  ensure(list.items(0, list.size()) == keys.map(key => row(key)), "the rows, against {keys}")
}

// Checks that a list has 100 rows, whose keys are a step apart.
fn ensure_hundred(list: SortableList<Int>, first: Int, step: Int, total: Int) {
  ensure_keys(list, List.filled_by(100, at => first + at * step))
  ensure(list.total(0, 100) == total, "the total, against {total}")
}

fn play_round(edit list: SortableList<Int>, turn: Int, dropped: Int) -> List<Item<Int>> {
  list.insert(list.size(), [row(size + turn)])
  sort_down(edit list)
  list.drop_lowest(0, list.size(), dropped)
}

fn check_history() {
  var list = million(), history = List<SortableList<Int>>()
  sort_down(edit list)
  list.drop_lowest(0, size, 999_900)
  for turn in 0..copies {
    _ = play_round(edit list, turn, dropped: 1)
    history.push(list)
  }

  ensure_hundred(history[0], first: 1_000_000, step: -1, total: 99_995_050)
  ensure_work(history[0], splits: 2, merges: 1_000_000)
  ensure_hundred(history[copies - 1], first: 1_004_999, step: -1, total: 100_494_950)
  ensure_work(history[copies - 1], splits: 5001, merges: 1_004_999)
}

fn check_never_sorted() {
  var list = million()
  list.drop_lowest(0, size, 999_900)
  for kept in List.filled(copies, list) {
    ensure_hundred(kept, first: 999_900, step: 1, total: 99_994_950)
    ensure_work(kept, splits: 0, merges: 0)
  }
}

fn check_thinned() {
  var list = million()
  sort_down(edit list)
  for position in 1..=100 {
    for _ in 0..9999 { list.remove(position, position + 1) }
  }

  for kept in List.filled(copies, list) {
    ensure_hundred(kept, first: 999_999, step: -10_000, total: 50_499_900)
    ensure_work(kept, splits: 999_999, merges: 999_999)
  }
}

fn check_stretches() {
  var list = million()
  list.sort(0, size / 2, :descending)
  list.sort(size / 2, size, :descending)
  list.remove(2, size - 2)
  ensure_keys(list, [499_999, 499_998, 500_001, 500_000])
  ensure_work(list, splits: 2, merges: 999_998)

  var other = copy list
  sort_down(edit other)
  ensure_keys(other, [500_001, 500_000, 499_999, 499_998])
  ensure_work(other, splits: 2, merges: 999_999)

  list.sort(1, 3, :descending)
  ensure_keys(list, [499_999, 500_001, 499_998, 500_000])
  ensure_work(list, splits: 4, merges: 999_999)
}

fn check_ties() {
  var list = SortableList.new(List.filled_by(size, at => Item<Int> { key: at % 2, value: at }))
  sort_down(edit list)
  list.remove(2, size - 2)
  ensure(list.items(0, 4).map(item => item.value) == [1, 3, 999_996, 999_998], "the ties, down")
  ensure_work(list, splits: 2, merges: 999_999)

  list.sort(0, list.size(), :ascending)
  ensure(list.items(0, 4).map(item => item.value) == [999_996, 999_998, 1, 3], "the ties, up")
  ensure_work(list, splits: 2, merges: 1_000_000)
}

fn check_dwindling() {
  var list = million()
  sort_down(edit list)
  for turn in 0..999_900 {
    dropped = play_round(edit list, turn, dropped: 2)
    ensure(dropped == [row(2 * turn + 1), row(2 * turn)], "the rows that are dropped")
  }

  for kept in List.filled(copies, list) {
    ensure_hundred(kept, first: 1_999_899, step: -1, total: 199_984_950)
    ensure_work(kept, splits: 999_900, merges: 1_999_899)
  }
}

fn check(case: Case) {
  match case {
    :history => check_history()
    :never_sorted => check_never_sorted()
    :thinned => check_thinned()
    :stretches => check_stretches()
    :ties => check_ties()
    :dwindling => check_dwindling()
  }
}

fn main() -> u8 {
  var code = u8(0)
  for case in Case.all {
    {
      started = Clock.monotonic()
      tasks.isolated(limits: tasks.Limits { memory: 150_000_000 }, () => check(case))
      ensure(Clock.monotonic() - started < 10s, "the time")
    } catch problem {
      Log.line("{case.name}: {problem}")
      code = 1
    }
  }

  code
}
