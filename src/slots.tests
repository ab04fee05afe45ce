test "new columns go between two old ones: words first, then marks, then what the marks carry" {
  slots = [
    in_column(3),
    in_column(3).next_word(),
    in_column(3).next_word().next_word(),
    mark_before(4),
    mark_before(4).carrying(0),
    in_column(3).carrying(2),
    in_column(4),
  ]

  for at in 1..slots.size { expect slots[at - 1] < slots[at] }
}
