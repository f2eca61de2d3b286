// No sample would reach the draws at the very ends.

test "the bell curve is finite for the least and the greatest fractions" {
  least_step = 0.5.powi(53)
  first = each(0.0, least_step, 0.5, 1.0 - least_step)
  second = each(0.0, least_step, 0.25, 0.5, 1.0 - least_step)
  expect box_muller(first, second).abs() < 9.0
}

test "the least and the greatest draws give the ends of a range" {
  count = each(u64(1), 6, 3 << 62, u64.max_value())
  expect share_of(count, 0, 0) == 0
  expect share_of(count, u64.max_value(), u64.max_value()) == count - 1
}

test "the low half of a draw decides when the high half is on a boundary" {
  third = u64.max_value() / 3
  expect share_of(3, third, third) == 0 and share_of(3, third, third + 1) == 1
}
