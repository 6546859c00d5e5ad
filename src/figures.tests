fn stall(name: Str, before: Int, after: Int) -> Stall {
  Stall { name, before: amount.one * before, after: amount.one * after }
}

test "a stall that grew has lost nothing" {
  expect (stall("a", 5, 3).loss(), stall("a", 5, 3).grew()) == (2 * amount.one, false)
  expect (stall("a", 5, 5).loss(), stall("a", 5, 5).grew()) == (0, false)
  expect (stall("a", 5, 8).loss(), stall("a", 5, 8).grew()) == (0, true)
}
