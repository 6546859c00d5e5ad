import ./plain

fn worth_for(table_text: Str) -> Text { amount.show(choose_worth(plain.parse(table_text).stalls)) }

test worth_for {
  "a,120,85\nb,40,44"       => "1"
  "a,100,50"                => "1"
  "a,0,0"                   => "1"
  "a,5000,1"                => "1"
  "a,5001,1"                => "2"
  "a,900000,1"              => "200"
  "a,12.5,3"                => "0.5"
  "a,0.03,0.01"             => "0.01"
  "a,10,3.333333"           => "0.002"
  "a,10,999999.25"          => "1"
  "a,1000000000000000000,0" => "200,000,000,000,000"
}

test "a long table gets more tiles" { expect worth_for("a,50,1\n".repeat(300)) == "1" }

fn counts_for(table_text: Str, worth: Int) -> List<(Size, Size)> {
  counts = count_tiles(plain.parse(table_text).stalls, Worth(amount.one * worth))
  counts.map(count => (count.kept, count.bitten))
}

test "each unit is a tile, and a stall that grew keeps just its first amount" {
  expect counts_for("a,120,85\nb,40,44\nc,7,7\nd,9,0", 1) == [(85, 35), (40, 0), (7, 0), (0, 9)]
}

test "a stall that lost everything keeps no tile, however it's rounded" {
  expect counts_for("a,106,0\nb,106,0", 10) == [(0, 11), (0, 10)]
}

test "losses of less than a tile still feed the goat" {
  expect counts_for("a,100,97\nb,100,96\nc,100,97", 10) == [(10, 0), (9, 1), (10, 0)]
}
