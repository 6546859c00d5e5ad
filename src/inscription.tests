import ./plain

fn verdict_on(table_text: Str) -> Text { verdict(plain.parse(table_text).stalls) }

test verdict_on {
  "a,5,5\nb,1,9"         => "Nothing was lost, so there is no goat."
  "a,5,4\nb,9,6\nc,1,50" => "The goat ate 4 of 15. Main cause: b (3)."
  "a,5,3\nb,9,7\nc,1,0"  => "The goat ate 5 of 15. Main causes: a and b (2 each)."
  "a,1,0\nb,1,0\nc,1,0"  => "The goat ate 3 of 3. 3 rows tie for main cause (1 each)."
}

// Returns what the border says of rounding, when a tile is worth 10.
fn rounding_of(table_text: Str) -> Text {
  stalls = plain.parse(table_text).stalls
  worth = Worth(10 * amount.one)
  line = rounding_line(stalls, worth, tally.count_tiles(stalls, worth).sum(count => count.bitten))
  line.replace("Each count is rounded up or down by less than one tile.", "Rounded.")
}

test rounding_of {
  "a,50,20\nb,10,13" => "Nothing is rounded."
  "a,55,25"          => "Rounded."
  "a,50,23"          => "Rounded. The goat is 3 over the true loss."
  "a,50,17.5"        => "Rounded. The goat is 2.5 under the true loss."
  "a,50,46"          => "Rounded. The loss is under half a tile, too little for a goat."
}

fn key_for(counted: Size, export_rows: Size?) -> Text {
  key(Figures {
    stalls: [Stall { name: "a", before: 1, after: 0, row_count: counted }],
    export_rows,
  })
}

test "only an export's key says how many rows were summed" {
  expect key_for(1, none) == "Signs read before → after."
  expect key_for(1, 1) == "Signs read before → after. Summed from 1 of 1 row."
  expect key_for(1, 8) == "Signs read before → after. Summed from 1 of 8 rows."
  expect key_for(1200, 200_000) == "Signs read before → after. Summed from 1,200 of 200,000 rows."
}
