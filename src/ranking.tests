test "the largest are picked, and the earliest wins a tie, even at 0 or the ceiling" {
  expect pick_largest([0, 9, 0, 9, 4], 0, 9) == [false, false, false, false, false]
  expect pick_largest([0, 9, 0, 9, 4], 1, 9) == [false, true, false, false, false]
  expect pick_largest([0, 9, 0, 9, 4], 4, 9) == [true, true, false, true, true]
  expect pick_largest([0, 9, 0, 9, 4], 5, 9) == [true, true, true, true, true]
}
