// The words in the border.
import unicode
import ./amount { Amount }
import ./figures { Figures, Row }
import ./lettering
import ./rounding { Worth, is_nearest }
import ./tally { lost }

// The total loss, and the rows that lost the `most`.
data Verdict { eaten: Amount, offered: Amount, most: Amount, causes: List<Row> }

fn Verdict.new(rows: [Row]) -> Verdict {
  claim result.eaten == rows.sum(row => lost(row))
  claim result.offered == rows.sum(row => row.before)
  claim every row in rows { lost(row) <= result.most }
  claim result.causes == rows.filter(row => lost(row) == result.most)
  claim result.causes.is_empty() == rows.is_empty()

  most = rows.map(row => row.loss()).max() else 0
  Verdict {
    eaten: Amount(rows.sum(row => row.loss())),
    offered: Amount(rows.sum(row => row.before)),
    most,
    causes: rows.filter(row => row.loss() == most),
  }
}

pub fn verdict(rows: [Row]) -> Text {
  Verdict { eaten, offered, most, causes } = Verdict(rows)
  if eaten == 0 { return "Nothing was lost, so there is no goat." }

  cause = match causes.map(row => excerpt(row.name, 30)) {
    [only] => "Main cause: {only} ({amount.show(most)})."
    [first, second] => "Main causes: {first} and {second} ({amount.show(most)} each)."
    else => "{causes.size.with_commas()} rows tie for main cause ({amount.show(most)} each)."
  }

  "The goat ate {amount.show(eaten)} of {amount.show(offered)}. {cause}"
}

pub fn worth_line(worth: Worth, goat_tiles: Int) -> Text {
  tiles = if goat_tiles == 1 { "1 tile" } else { "{goat_tiles.with_commas()} tiles" }
  if goat_tiles == 0 { return "One tile is worth {amount.show(worth)}." }
  "One tile is worth {amount.show(worth)}. The goat is {tiles}, each bitten from a shadow."
}

// What rounding has done. It's `evens_out` if some count is rounded, but the goat is exact.
type Rounding = exact | evens_out | no_goat | over(Amount) | under(Amount)

fn Rounding.new(rows: [Row], worth: Worth, goat_tiles: Int) -> Rounding {
  spec loss = rows.sum(row => lost(row))
  proved require is_nearest(goat_tiles, loss, worth)
  claim (result is :exact) == tally.is_exact(rows, worth)
  claim match result {
    :exact => true
    :evens_out => goat_tiles * worth == loss
    :no_goat => goat_tiles == 0 and 0 < 2 * loss < worth
    :over(gap) => gap > 0 and goat_tiles * worth == loss + gap
    :under(gap) => gap > 0 and goat_tiles > 0 and goat_tiles * worth == loss - gap
  }

  if tally.is_exact(rows, worth) { return :exact }

  excess = worth * goat_tiles - rows.sum(row => row.loss())
  if excess == 0 { return :evens_out }
  if goat_tiles == 0 { return :no_goat }
  if excess > 0 { :over(Amount(excess)) } else { :under(Amount(-excess)) }
}

pub fn rounding_line(rows: [Row], worth: Worth, goat_tiles: Int) -> Text {
  proved require is_nearest(goat_tiles, rows.sum(row => lost(row)), worth)

  rule = "Each count is rounded up or down by less than one tile."
  match Rounding.new(rows, worth, goat_tiles) {
    :exact => "Nothing is rounded."
    :evens_out => rule
    :no_goat => "{rule} The loss is under half a tile, too little for a goat."
    :over(gap) => "{rule} The goat is {amount.show(gap)} over the true loss."
    :under(gap) => "{rule} The goat is {amount.show(gap)} under the true loss."
  }
}

pub fn key(figures: Figures) -> Text {
  (before, after) = figures.headings
  fringe = if figures.rows.any(row => row.grew()) { " A gold fringe marks growth." } else { "" }
  "Signs read {excerpt(before, 20)} → {excerpt(after, 20)}.{fringe}{summed_from(figures)}"
}

fn summed_from(figures: Figures) -> Text {
  all = figures.export_rows else return ""
  counted = figures.rows.sum(row => Int(row.sources))
  " Summed from {counted.with_commas()} of {all.with_commas()} {if all == 1 { "row" } else { "rows" }}."
}

fn excerpt(words: Str, columns: Int) -> Text { lettering.isolate(unicode.truncate(words, columns)) }
