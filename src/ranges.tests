test "a range has just the items that a filter finds" (keys: List<i8>, start: i8, end: i8) {
  items = keys.sorted()
  expect between(items, start, end, item => Int(item)) == items.filter(item => start <= item < end)
}
