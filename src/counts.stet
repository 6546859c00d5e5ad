// The picture's figures and tile counts, as CSV.
import ./amount { Amount }
import ./figures { Stall }
import ./mosaic { Mosaic }
import ./rounding { Worth }
import ./tally { Count }

// Writes a header, and then a line for each stall.
pub fn write(stalls: [Stall], worth: Worth) -> Text {
  // Every stall is listed once, in order, with the tiles that its picture has.
  claim line.calls.size == stalls.size
  claim before line(stall, listed_worth, _) {
    stalls.get(line.calls.size) == stall and listed_worth == worth
  }

  claim before line(_, _, count) {
    if Mosaic.new(stalls, worth) returns square {
      square.lots.get(line.calls.size) is some(lot)
        and count.shadow() == lot.kept.size + lot.bitten.size
        and count.bitten == lot.patch.size
    }
  }

  tiles = tally.count_tiles(stalls, worth)
  var text = "name,rows,before,after,lost,tile,shadow,bitten\n"
  for at, stall in stalls { text.add(line(stall, worth, tiles[at])) }
  text
}

fn line(stall: Stall, worth: Worth, tiles: Count) -> Text {
  amounts = "{plain(stall.before)},{plain(stall.after)},{plain(stall.loss())},{plain(worth)}"
  "{cell(stall.name)},{stall.row_count},{amounts},{tiles.shadow()},{tiles.bitten}\n"
}

fn plain(figure: Amount) -> Text { amount.show(figure).replace(",", "") }

const needs_quotes = ascii_set(",\"\r\n")

fn cell(name: Str) -> Text {
  if name.find_in(needs_quotes) is none { name } else { "\"{name.replace("\"", "\"\"")}\"" }
}
