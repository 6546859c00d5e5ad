// The picture's figures and tile counts, as CSV.
import ./amount { Amount }
import ./figures { Row }
import ./rounding { Worth }
import ./tally { Count }

// Writes a header, and then a line for each stall.
pub fn write(rows: [Row], worth: Worth) -> Text {
  tiles = tally.count_tiles(rows, worth)
  var text = "name,rows,before,after,lost,tile,shadow,bitten\n"
  for at, row in rows { text.add(line(row, worth, tiles[at])) }
  text
}

fn line(row: Row, worth: Worth, tiles: Count) -> Text {
  amounts = "{plain(row.before)},{plain(row.after)},{plain(row.loss())},{plain(worth)}"
  "{cell(row.name)},{row.sources},{amounts},{tiles.shadow()},{tiles.bitten}\n"
}

fn plain(figure: Amount) -> Text { amount.show(figure).replace(",", "") }

const needs_quotes = ascii_set(",\"\r\n")

fn cell(name: Str) -> Text {
  if name.find_in(needs_quotes) is none { name } else { "\"{name.replace("\"", "\"\"")}\"" }
}
