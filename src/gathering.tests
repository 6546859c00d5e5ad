import ./inscription
import ./plain

// Returns the names of the stalls, or else the refusal.
fn left_by(top: Size, text: Str) -> Text {
  parsed = plain.parse(text.replace(" ", "\n").replace("MOST", "1000000000000000000"))
  shown = keep_top(parsed, top) catch e { return e.message }
  shown.stalls.map(stall => stall.name).join(", ")
}

test "the earlier stall wins a tie, even if neither lost anything" {
  expect left_by(2, "a,2,1 b,9,8 c,9,6 d,1,0") == "a, c, 2 others"
  expect left_by(2, "a,1,9 b,5,5 c,9,7 d,5,5") == "a, c, 2 others"
}

test "a stall that grew is kept just if it would cancel a loss" {
  expect left_by(1, "a,1,9 b,9,0 c,2,1 d,5,5 e,0,1") == "a, b, e, 2 others"
  expect left_by(1, "a,1,9 b,9,0 c,2,1") == "a, b, c"
  expect left_by(2, "a,1,9 b,9,0 c,2,1 d,5,5 e,0,1") == "b, c, 3 others"
}

test "N stops rising once nothing is gathered, though a larger one would gather those that grew" {
  expect left_by(1, "a,9,0 b,9,0 c,1,2 d,1,2") == "a, b, c, d"
  expect left_by(1, "a,9,0 b,9,0 c,9,0 d,1,2 e,1,2") == "a, b, c, d, e"
  expect left_by(1, "a,9,0 b,9,0 c,1,2 d,1,2 e,5,5") == "a, b, 3 others"
}

test "N rises by the true figures, however little they differ" {
  expect left_by(1, "a,2,0 b,1,0 c,1,0.000000000000000001") == "a, 2 others"
  expect left_by(1, "a,2,0 b,1,0 c,1,0") == "a, b, c"
}

test "the gathered stall's name marks thousands" {
  expect left_by(1, "a,1201,0 " + "b,2,1 ".repeat(1200)) == "a, 1,200 others"
}

test "the gathered stall's amounts have the same limit as any other's" {
  expect left_by(1, "a,0,0 b,MOST,MOST c,0,0") == "a, 2 others"
  expect left_by(1, "a,2,1 b,0,MOST " + each("c,0,0.1", "c,0,MOST ".repeat(200)))
    == "the second amounts that --top gathers add up to more than 10^18"
}

// The range is small, so that ties are common.
type Few = Int where 0 <= it <= 4

// A slow model of README.md's "Gathering the small stalls".
fn gathered_by_hand(stalls: [Stall], top: Size) -> List<Stall> {
  var rest = stalls.sorted_by(stall => min(stall.after - stall.before, 0))
  rest.remove_range(0, min(top, stalls.size))
  net_loss = max(rest.sum(stall => stall.before - stall.after), 0)
  if net_loss != rest.sum(stall => max(stall.before - stall.after, 0)) {
    rest.retain(stall => stall.after <= stall.before)
  }

  if rest.size < 2 { return stalls }
  others = Stall {
    name: "{rest.size} others",
    before: Amount(rest.sum(stall => stall.before)),
    after: Amount(rest.sum(stall => stall.after)),
    row_count: rest.sum(stall => stall.row_count),
  }

  if others.loss() > 0 and not stalls.any(stall => stall.loss() > others.loss()) {
    return gathered_by_hand(stalls, top + 1)
  }

  stalls.filter(stall => not rest.has(stall)) + [others]
}

fn expect_gathered_by_hand(stalls: [Stall], top: Size) {
  parsed = Figures { stalls, headings: ("baked", "sold"), export_rows: 1000 }
  shown = keep_top(parsed, top)
  expect shown == Figures { ..parsed, stalls: gathered_by_hand(stalls, top) }
  expect shown.stalls.sum(stall => stall.loss()) == stalls.sum(stall => stall.loss())
}

test "stalls are gathered as they would be by hand" (drawn: List<(Few, Few, Few)>, more: Few) {
  stalls = List.filled_by(drawn.size, at => {
    (before, after, extra_rows) = drawn[at]
    Stall { name: "{at}", before: Amount(before), after: Amount(after), row_count: extra_rows + 1 }
  })

  // The worse the worst stall, the less N has to rise.
  expect_gathered_by_hand(stalls, 1 + more)
  for loss in [10, 1000] {
    expect_gathered_by_hand(
      stalls + [Stall { name: "worst", before: Amount(loss), after: 0 }],
      1 + more,
    )
  }
}

type Pairs = List<(Few, Few)> where 1 <= it.size <= 12

test "the border's verdict is the same, with or without --top" (pairs: Pairs, more: Few) {
  stalls = List.filled_by(pairs.size, at => {
    Stall { name: "{at}", before: Amount(pairs[at].0), after: Amount(pairs[at].1) }
  })

  expect inscription.verdict(keep_top(Figures { stalls }, 1 + more).stalls)
    == inscription.verdict(stalls)
}
