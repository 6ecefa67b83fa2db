// Times a busy data grid, with keys that tie often and then with keys that seldom do.
//
// Its arguments are the number of rows, the number of rounds, and the bounds on the keys to try.
// It prints a digest of every answer, so that two builds can be compared, and logs the times.
import random
import rangesort { Direction, Item, SortableList }

const longest_ranges = [100, 1000, 10_000, 100_000, 1_000_000]
const rows_on_screen = 50

type Digest { state: u64 = 0 }

fn Digest.add(edit self, number: i128) { @state = @state *% 1_000_003 +% u64.wrap(number) }

fn Digest.add_item(edit self, item: Item<Int>) { @add((item.key *% 31) +% item.value) }

fn random_range(edit rng: random.Rng, size: Int) -> (Int, Int) {
  length = 1 + rng.below(min(longest_ranges[rng.below(longest_ranges.size)], size))
  start = rng.below(size - length + 1)
  (start, start + length)
}

fn random_direction(edit rng: random.Rng) -> Direction { Direction.all[rng.below(2)] }

fn run(size: Int, rounds: Int, spread: Int) {
  var rng = random.new(1), digest = Digest {}
  started = Clock.monotonic()
  var grid =
    SortableList.new(List.filled_by(size, at => Item<Int> { key: rng.below(spread), value: at }))

  for round in 0..rounds {
    (start, end) = random_range(edit rng, size)
    grid.sort(start, end, random_direction(edit rng))
    for item in grid.items(start, min(start + rows_on_screen, end)) { digest.add_item(item) }
    digest.add(grid.total(start, end))
    digest.add_item(grid.get(rng.below(size)) else panic("it's in the list"))

    (other_start, other_end) = random_range(edit rng, size)
    digest.add(Int(grid.is_sorted(other_start, other_end, random_direction(edit rng))))

    position = rng.below(size)
    digest.add_item(grid.replace(position, Item { key: rng.below(spread), value: size + round }))
  }

  for item in grid.items(0, size) { digest.add_item(item) }
  Log.line("{(Clock.monotonic() - started).ms()} ms")

  work = grid.work()
  Console.print(
    "keys below {spread}: digest {digest.state}, {work.splits} splits, {work.merges} merges"
  )
}

fn main() -> u8 {
  given = Env.args().map(arg => arg.to_int() else 0)
  numbers: List<Int> = if given.is_empty() {
    [1_000_000, 500_000, 101, 1_000_000_000]
  } else {
    given
  }

  if numbers.size < 3 or numbers.any(number => number < 1) or numbers[0] > rangesort.max_size {
    Log.line("the arguments have to be numbers: ROWS ROUNDS KEY_BOUND...")
    return 2
  }

  for spread in numbers[2..] { run(numbers[0], numbers[1], spread) }
  0
}
