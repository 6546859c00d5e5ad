import csv
import ./plain { parse }

test cell {
  "Rye"         => "Rye"
  "Tart, plum"  => `"Tart, plum"`
  `9" tart`     => `"9"" tart"`
  "two\nlines"  => "\"two\nlines\""
  "two\rlines"  => "\"two\rlines\""
  "=a\tb; c's"  => "=a\tb; c's"
  "\u{feff}Rye" => "\u{feff}Rye"
}

test "numbers are exact, with no thousands commas or trailing zeros" {
  stalls = parse("a,\"1,200,000.50\",0.000000000000000001\nb,0,\"1,000\"").stalls
  expect write(stalls, Worth(1000 * amount.one)).lines()[1..] == [
    "a,1,1200000.5,0.000000000000000001,1200000.499999999999999999,1000,1200,1200",
    "b,1,0,1000,0,1000,0,0",
  ]
}

test "any name and amounts read back whole" (name: Text, before: Amount, after: Amount) {
  [_, cells] = csv.rows(write([Stall { name, before, after }], amount.largest), ',')
    else panic("there's a header and one stall")
  expect cells.size == 8 and cells[0] == name
  expect cells[2..6].map(figure => amount.parse(figure))
    == [before, after, Amount(max(before - after, 0)), amount.largest]
}
