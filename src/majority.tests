test "exactly half is at least half, but isn't over half" {
  expect is_at_least_half(2, 4) and not is_over_half(2, 4)
  expect is_at_least_half(2, 3) and is_over_half(2, 3)
  expect not is_at_least_half(1, 3) and not is_over_half(1, 3)
}
