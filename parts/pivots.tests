expect pivot(0b1000, 0b1011) == 0b1010
expect pivot(-1, 0) == 0 and pivot(Int.min_value(), Int.max_value()) == 0
expect pivot(-8, -1) == -4

test "a key is under a fork just if adding it leaves the pivot as it is" (
  a: Int,
  b: Int,
  key: Int,
) {
  if a == b { return }

  (low, high) = (min(a, b), max(a, b))
  middle = pivot(low, high)
  expect is_under(key, middle) == (pivot(min(low, key), max(high, key)) == middle)
}
