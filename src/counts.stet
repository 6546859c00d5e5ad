// The picture's figures and tile counts, as CSV.
import ./amount { Amount }
import ./figures { Row }
import ./mosaic { Mosaic }
import ./rounding { Worth }
import ./tally { Count }

// Writes a header, and then a line for each stall.
pub fn write(rows: [Row], worth: Worth) -> Text {
  // Every row is listed once, in order, with the tiles that its picture has.
  claim line.calls.size == rows.size
  claim before line(row, listed_worth, _) {
    rows.get(line.calls.size) == row and listed_worth == worth
  }

  claim before line(_, _, count) {
    if Mosaic.new(rows, worth) returns square {
      square.lots.get(line.calls.size) is some(lot)
        and count.shadow() == lot.kept.size + lot.bitten.size
        and count.bitten == lot.patch.size
    }
  }

  tiles = tally.count_tiles(rows, worth)
  var text = "name,rows,before,after,lost,tile,shadow,bitten\n"
  for at, row in rows { text.add(line(row, worth, tiles[at])) }
  text
}

fn line(row: Row, worth: Worth, tiles: Count) -> Text {
  amounts = "{plain(row.before)},{plain(row.after)},{plain(row.loss())},{plain(worth)}"
  "{cell(row.name)},{row.sources},{amounts},{tiles.shadow()},{tiles.bitten}\n"
}

fn plain(figure: Amount) -> Text { amount.show(figure).replace(",", "") }

const needs_quotes = ascii_set(",\"\r\n")

fn cell(name: Str) -> Text {
  if name.find_in(needs_quotes) is none { name } else { "\"{name.replace("\"", "\"\"")}\"" }
}
