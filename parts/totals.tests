type Step = add(u8, Int) | set_before(u8, Int)

test "it agrees with a plain list of every total" (numbers: List<Int>, steps: List<Step>) {
  var totals = RunningTotals.new(numbers), model: List<i128> = [0]
  for at, number in numbers { model.push(model[at] + number) }

  for step in steps {
    match step {
      :add(pick, amount) => if numbers.size > 0 {
        position = Int(pick) % numbers.size
        totals.add(position, amount)
        for later in position + 1..model.size { model[later] += amount }
      }
      :set_before(pick, total) => if numbers.size > 1 {
        position = 1 + Int(pick) % (numbers.size - 1)
        totals.set_before(position, total)
        model[position] = total
      }
    }
  }

  for position, total in model { expect totals.before(position) == total }
}

test "a long row of the largest numbers is totaled exactly" {
  totals = RunningTotals.new(List.filled(1025, Int.max_value()))
  for position in 0..=1025 {
    expect totals.before(position) == i128(Int.max_value()) * position
  }
}
