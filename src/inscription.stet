// The words in the border.
import unicode
import ./amount { Amount }
import ./figures { Figures, Stall }
import ./lettering
import ./rounding { Worth, is_nearest }
import ./tally { lost }

// The total loss, and the stalls that lost the `most`.
data Verdict { eaten: Amount, offered: Amount, most: Amount, causes: List<Stall> }

fn Verdict.new(stalls: [Stall]) -> Verdict {
  claim result.eaten == stalls.sum(stall => lost(stall))
  claim result.offered == stalls.sum(stall => stall.before)
  claim every stall in stalls { lost(stall) <= result.most }
  claim result.causes == stalls.filter(stall => lost(stall) == result.most)
  claim result.causes.is_empty() == stalls.is_empty()

  most = stalls.map(stall => stall.loss()).max() else 0
  Verdict {
    eaten: Amount(stalls.sum(stall => stall.loss())),
    offered: Amount(stalls.sum(stall => stall.before)),
    most,
    causes: stalls.filter(stall => stall.loss() == most),
  }
}

pub fn verdict(stalls: [Stall]) -> Text {
  Verdict { eaten, offered, most, causes } = Verdict(stalls)
  if eaten == 0 { return "Nothing was lost, so there is no goat." }

  cause = match causes.map(stall => excerpt(stall.name, 30)) {
    [only] => "Main cause: {only} ({amount.show(most)})."
    [first, second] => "Main causes: {first} and {second} ({amount.show(most)} each)."
    else => "{causes.size.with_commas()} rows tie for main cause ({amount.show(most)} each)."
  }

  "The goat ate {amount.show(eaten)} of {amount.show(offered)}. {cause}"
}

pub fn worth_line(worth: Worth, goat_tiles: Int) -> Text {
  tiles = if goat_tiles == 1 { "1 tile" } else { "{goat_tiles.with_commas()} tiles" }
  if goat_tiles == 0 { return "One tile is worth {amount.show(worth)}." }
  "One tile is worth {amount.show(worth)}. The goat is {tiles}, each bitten from a shadow."
}

// What rounding has done. It's `evens_out` if some count is rounded, but the goat is exact.
type Rounding = exact | evens_out | no_goat | over(Amount) | under(Amount)

fn Rounding.new(stalls: [Stall], worth: Worth, goat_tiles: Int) -> Rounding {
  spec loss = stalls.sum(stall => lost(stall))
  proved require is_nearest(goat_tiles, loss, worth)
  claim (result is :exact) == tally.is_exact(stalls, worth)
  claim match result {
    :exact => true
    :evens_out => goat_tiles * worth == loss
    :no_goat => goat_tiles == 0 and 0 < 2 * loss < worth
    :over(gap) => gap > 0 and goat_tiles * worth == loss + gap
    :under(gap) => gap > 0 and goat_tiles > 0 and goat_tiles * worth == loss - gap
  }

  if tally.is_exact(stalls, worth) { return :exact }

  excess = worth * goat_tiles - stalls.sum(stall => stall.loss())
  if excess == 0 { return :evens_out }
  if goat_tiles == 0 { return :no_goat }
  if excess > 0 { :over(Amount(excess)) } else { :under(Amount(-excess)) }
}

pub fn rounding_line(stalls: [Stall], worth: Worth, goat_tiles: Int) -> Text {
  proved require is_nearest(goat_tiles, stalls.sum(stall => lost(stall)), worth)

  rule = "Each count is rounded up or down by less than one tile."
  match Rounding.new(stalls, worth, goat_tiles) {
    :exact => "Nothing is rounded."
    :evens_out => rule
    :no_goat => "{rule} The loss is under half a tile, too little for a goat."
    :over(gap) => "{rule} The goat is {amount.show(gap)} over the true loss."
    :under(gap) => "{rule} The goat is {amount.show(gap)} under the true loss."
  }
}

pub fn key(figures: Figures) -> Text {
  (before, after) = figures.headings
  fringe = if figures.stalls.any(stall => stall.grew()) {
    " A gold fringe marks growth."
  } else {
    ""
  }

  "Signs read {excerpt(before, 20)} → {excerpt(after, 20)}.{fringe}{summed_from(figures)}"
}

fn summed_from(figures: Figures) -> Text {
  all = figures.export_rows else return ""
  counted = figures.stalls.sum(stall => Int(stall.row_count))
  " Summed from {counted.with_commas()} of {all.with_commas()} {if all == 1 { "row" } else { "rows" }}."
}

fn excerpt(words: Str, columns: Int) -> Text { lettering.isolate(unicode.truncate(words, columns)) }
