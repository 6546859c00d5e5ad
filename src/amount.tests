test "amounts are read exactly" {
  expect parse("0") == 0
  expect parse("-0.0") == 0
  expect parse("120") == 120 * one
  expect parse("12.5") == 25 * one / 2
  expect parse(".25") == one / 4
  expect parse("1,200,000") == 1_200_000 * one
  expect parse("0.000000000000000001") == 1
  expect parse("1.00000000000000000000") == one
  expect parse("1000000000000000000") == largest
}

test show {
  0              => "0"
  1200 * one     => "1,200"
  one + one / 20 => "1.05"
  1              => "0.000000000000000001"
}

test "what isn't plainly a number is refused" {
  text =
    each("", ".", "-", "ten", "1e3", "1.2.3", "1,5", "0,125", "1,", ",100", "1234,567", "$5", "--5")
  expect parse(text) fails Problem.not_a_number
}

test "an amount that can't be held is refused, and never rounded" {
  expect parse("-0.5") fails Problem.negative
  expect parse("1000000000000000000.1") fails Problem.too_large
  expect parse("9".repeat(60)) fails Problem.too_large
  expect parse("0.0000000000000000001") fails Problem.too_many_places
}

test "an amount reads back as it was shown" (amount: Amount) {
  expect parse(show(amount)) == amount
}
