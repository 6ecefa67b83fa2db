// The running totals of a row of numbers, any of which can change. This is a Fenwick tree.

// Counting from 1, cell i holds the total of the lowest_bit(i) numbers that end with number i.
pub type RunningTotals { cells: List<i128> }

pub fn RunningTotals.new(numbers: [Int]) -> RunningTotals {
  var cells = numbers.map(number => i128(number))
  for cell in 1..=cells.size {
    parent = cell + lowest_bit(cell)
    if parent <= cells.size { cells[parent - 1] += cells[cell - 1] }
  }

  RunningTotals { cells }
}

// Returns the total of the numbers to the left of `position`.
pub fn RunningTotals.before(self, position: Size) -> i128 {
  var total = i128(0), cell: Int = position
  while cell > 0 {
    total += @cells[cell - 1]
    cell -= lowest_bit(cell)
  }

  total
}

// Adds to the number at `position`, and so to every total after it.
pub fn RunningTotals.add(edit self, position: Size, amount: i128) {
  var cell = position + 1
  while cell <= @cells.size {
    @cells[cell - 1] += amount
    cell += lowest_bit(cell)
  }
}

// Sets the total before `position` and no other, by moving an amount between the two numbers that
// meet there.
pub fn RunningTotals.set_before(edit self, position: Size, total: i128) {
  require 0 < position < @cells.size

  amount = total - @before(position)
  @add(position - 1, amount)
  @add(position, -amount)
}

fn lowest_bit(cell: Int) -> Int {
  require cell > 0
  claim 0 < result <= cell

  cell & -cell
}
