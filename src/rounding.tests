test nearest {
  14, 10 => 1
  15, 10 => 2
  0, 10  => 0
}

test "the largest remainders go up, and the earliest wins a tie" {
  expect share_out([12, 27, 30, 6], 10) == [1, 3, 3, 1]
  expect share_out([14, 14, 14], 10) == [2, 1, 1]
  expect share_out([], 10) == []
}

test "many small amounts still add up" {
  expect share_out(List.filled(100, Amount(3)), 10).sum() == 30
}

test "sharing out agrees with handing the spare tiles down a sorted list" (
  amounts: List<u8>,
  step: u8,
) {
  worth = Int(step) + 1
  var expected = amounts.map(amount => Int(amount) / worth)
  total = (2 * amounts.sum(amount => Int(amount)) + worth) / (2 * worth)
  queue = List.filled_by(amounts.size, i => i).sorted_by(i => -(Int(amounts[i]) % worth))
  for i in queue[..total - expected.sum()] { expected[i] += 1 }
  expect share_out(amounts.map(amount => Amount(amount)), Worth(worth)).map(n => Int(n)) == expected
}
