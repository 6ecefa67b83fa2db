test "an outline says whether its keys are in order" (keys: List<u8>) {
  [first, ..] = keys else return
  outline = Outline.of(keys, key => Outline.sorted(key, key))
  expect outline.first == first and keys.last() == u8(outline.last)
  expect outline.is_sorted(:ascending) == keys.is_sorted()
  expect outline.is_sorted(:descending) == keys.reversed().is_sorted()
}
