import ./figures
import ./inscription

// Returns the names of the stalls, or else the refusal.
fn left_by(top: Size, text: Str) -> Text {
  parsed = figures.parse(text.replace(" ", "\n").replace("MOST", "1000000000000000000"))
  shown = keep_top(parsed, top) catch e { return e.message }
  shown.rows.map(row => row.name).join(", ")
}

test "the earlier stall wins a tie, even if neither lost anything" {
  expect left_by(2, "a,2,1 b,9,8 c,9,6 d,1,0") == "a, c, 2 others"
  expect left_by(2, "a,1,9 b,5,5 c,9,7 d,5,5") == "a, c, 2 others"
}

test "a stall that grew is kept just if it would cancel a loss" {
  expect left_by(1, "a,1,9 b,9,0 c,2,1 d,5,5 e,0,1") == "a, b, e, 2 others"
  expect left_by(1, "a,1,9 b,9,0 c,2,1") == "a, b, c"
  expect left_by(2, "a,1,9 b,9,0 c,2,1 d,5,5 e,0,1") == "b, c, 3 others"
}

test "N stops rising once nothing is gathered, though a larger one would gather those that grew" {
  expect left_by(1, "a,9,0 b,9,0 c,1,2 d,1,2") == "a, b, c, d"
  expect left_by(1, "a,9,0 b,9,0 c,9,0 d,1,2 e,1,2") == "a, b, c, d, e"
  expect left_by(1, "a,9,0 b,9,0 c,1,2 d,1,2 e,5,5") == "a, b, 3 others"
}

test "N rises by the true figures, however little they differ" {
  expect left_by(1, "a,2,0 b,1,0 c,1,0.000000000000000001") == "a, 2 others"
  expect left_by(1, "a,2,0 b,1,0 c,1,0") == "a, b, c"
}

test "the gathered stall's name marks thousands" {
  expect left_by(1, "a,1201,0 " + "b,2,1 ".repeat(1200)) == "a, 1,200 others"
}

test "the gathered stall's amounts have the same limit as any other's" {
  expect left_by(1, "a,0,0 b,MOST,MOST c,0,0") == "a, 2 others"
  expect left_by(1, "a,2,1 b,0,MOST " + each("c,0,0.1", "c,0,MOST ".repeat(200)))
    == "the second amounts that --top gathers add up to more than 10^18"
}

// The range is small, so that ties are common.
type Few = Int where 0 <= it <= 4

// A slow model of README.md's "Gathering the small stalls".
fn gathered_by_hand(rows: [Row], top: Size) -> List<Row> {
  var rest = rows.sorted_by(row => min(row.after - row.before, 0))
  rest.remove_range(0, min(top, rows.size))
  net_loss = max(rest.sum(row => row.before - row.after), 0)
  if net_loss != rest.sum(row => max(row.before - row.after, 0)) {
    rest.retain(row => row.after <= row.before)
  }

  if rest.size < 2 { return rows }
  others = Row {
    name: "{rest.size} others",
    before: Amount(rest.sum(row => row.before)),
    after: Amount(rest.sum(row => row.after)),
    sources: rest.sum(row => row.sources),
  }

  if others.loss() > 0 and not rows.any(row => row.loss() > others.loss()) {
    return gathered_by_hand(rows, top + 1)
  }

  rows.filter(row => not rest.has(row)) + [others]
}

fn expect_gathered_by_hand(rows: [Row], top: Size) {
  parsed = Figures { rows, headings: ("baked", "sold"), export_rows: 1000 }
  shown = keep_top(parsed, top)
  expect shown == Figures { ..parsed, rows: gathered_by_hand(rows, top) }
  expect shown.rows.sum(row => row.loss()) == rows.sum(row => row.loss())
}

test "stalls are gathered as they would be by hand" (stalls: List<(Few, Few, Few)>, more: Few) {
  rows = List.filled_by(stalls.size, at => {
    (before, after, sources) = stalls[at]
    Row { name: "{at}", before: Amount(before), after: Amount(after), sources: sources + 1 }
  })

  // The worse the worst stall, the less N has to rise.
  expect_gathered_by_hand(rows, 1 + more)
  for loss in [10, 1000] {
    expect_gathered_by_hand(
      rows + [Row { name: "worst", before: Amount(loss), after: 0 }],
      1 + more,
    )
  }
}

type Stalls = List<(Few, Few)> where 1 <= it.size <= 12

test "the border's verdict is the same, with or without --top" (stalls: Stalls, more: Few) {
  rows = List.filled_by(stalls.size, at => {
    Row { name: "{at}", before: Amount(stalls[at].0), after: Amount(stalls[at].1) }
  })

  expect inscription.verdict(keep_top(Figures { rows }, 1 + more).rows) == inscription.verdict(rows)
}
