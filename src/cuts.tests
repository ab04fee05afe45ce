fn numbers(start: Int, end: Int) -> List<Int> { List.filled_by(end - start, at => start + at) }

expect piece_ends(numbers(0, 200), numbers(0, 190)) == [Position { left: 200, right: 190 }]

test "cuts fall among matching items, however much one side leaves out" {
  left = numbers(0, 3000)
  right = numbers(0, 100) + numbers(2000, 3000)
  ends = piece_ends(left, right)
  expect ends.size > 100 and ends.last() == Position { left: 3000, right: 1100 }
  for end in ends[..ends.size - 1] {
    expect left[end.left - 2..end.left + 2] == right[end.right - 2..end.right + 2]
  }
}

test "sequences with nothing in common are divided evenly" {
  expect piece_ends(numbers(0, 3000), numbers(5000, 7000))
    == [Position { left: 1500, right: 1000 }, Position { left: 3000, right: 2000 }]
}

test "a passage that one side lacks isn't divided, however long it is" {
  ends = piece_ends(numbers(0, 60_000), numbers(0, 200) + numbers(59_800, 60_000))
  expect not ends.any(end => 200 <= end.left <= 59_800)
}
