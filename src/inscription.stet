// The words in the border.
import unicode
import ./amount { Amount }
import ./figures { Figures, Row }
import ./rounding { Worth }
import ./tally

// The total loss, and its main cause.
pub fn verdict(rows: [Row]) -> Text {
  total = Amount(rows.sum(row => row.loss()))
  if total == 0 { return "Nothing was lost, so there is no goat." }

  most = rows.map(row => row.loss()).max() else panic("something was lost")
  causes = rows.filter(row => row.loss() == most).map(row => unicode.truncate(row.name, 30))
  cause = match causes {
    [only] => "Main cause: {only} ({amount.show(most)})."
    [first, second] => "Main causes: {first} and {second} ({amount.show(most)} each)."
    else => "{causes.size.with_commas()} rows tie for main cause ({amount.show(most)} each)."
  }

  "The goat ate {amount.show(total)} of {amount.show(Amount(rows.sum(row => row.before)))}. {cause}"
}

pub fn worth_line(worth: Worth, goat_tiles: Int) -> Text {
  tiles = if goat_tiles == 1 { "1 tile" } else { "{goat_tiles.with_commas()} tiles" }
  if goat_tiles == 0 { return "One tile is worth {amount.show(worth)}." }
  "One tile is worth {amount.show(worth)}. The goat is {tiles}, each bitten from a shadow."
}

pub fn rounding_line(rows: [Row], worth: Worth, goat_tiles: Int) -> Text {
  if tally.is_exact(rows, worth) { return "Nothing is rounded." }

  rule = "Each count is rounded up or down by less than one tile."
  shown = worth * goat_tiles
  lost = rows.sum(row => row.loss())
  if shown == lost { return rule }
  if goat_tiles == 0 {
    return "{rule} The loss is under half a tile, too little for a goat."
  }

  direction = if shown > lost { "over" } else { "under" }
  "{rule} The goat is {amount.show(Amount((shown - lost).abs()))} {direction} the true loss."
}

pub fn key(figures: Figures) -> Text {
  (before, after) = figures.headings
  fringe = if figures.rows.any(row => row.grew()) { " A gold fringe marks growth." } else { "" }
  "Signs read {unicode.truncate(before, 20)} → {unicode.truncate(after, 20)}.{fringe}"
}
