// How many tiles each row gets, and what a tile is worth.
import ./amount
import ./figures { Row }
import ./rounding { Worth, counts_out, is_nearest }

pub data Count { kept: Size, bitten: Size }

pub fn Count.shadow(self) -> Int { @kept + @bitten }

// Returns a count for each row.
pub fn count_tiles(rows: [Row], worth: Worth) -> List<Count> {
  claim result.size == rows.size
  claim every i, row in rows {
    counts_out(result[i].kept + result[i].bitten, row.before, worth)
      and counts_out(result[i].kept, min(row.before, row.after), worth)
      and counts_out(result[i].bitten, lost(row), worth)
  }

  claim is_nearest(result.sum(count => count.bitten), rows.sum(row => lost(row)), worth)

  // Rounding never blames a row that lost nothing, or makes a lesser cause look the greater.
  claim every i, row in rows {
    if row.after >= row.before { result[i].bitten == 0 }
  }

  claim every i in 0..rows.size {
    every j in 0..rows.size {
      if lost(rows[i]) > lost(rows[j]) { result[i].bitten >= result[j].bitten }
    }
  }

  bites = rounding.share_out(rows.map(row => row.loss()), worth)
  var counts = List<Count>()
  for at, row in rows {
    invariant counts.size == at and every i in 0..at { counts[i].bitten == bites[i] }

    counts.push(Count { kept: tiles_kept(row, bites[at], worth), bitten: bites[at] })
  }

  counts
}

pub spec fn lost(row: Row) -> Int { max(row.before - row.after, 0) }

// Rounds what's left of a shadow up or down, whichever brings the whole shadow nearer the truth.
fn tiles_kept(row: Row, bitten: Size, worth: Worth) -> Size {
  proved require counts_out(bitten, lost(row), worth)
  claim counts_out(result, min(row.before, row.after), worth)
  claim counts_out(result + bitten, row.before, worth)

  left = min(row.before, row.after)
  rounded_down = Size(left / worth)
  falls_short = rounded_down + bitten < rounding.nearest(row.before, worth)
  if falls_short and left % worth > 0 { rounded_down + 1 } else { rounded_down }
}

// Whether these rows can be drawn with no rounding.
pub fn is_exact(rows: [Row], worth: Worth) -> Bool {
  claim result == every row in rows {
    row.before % worth == 0 and min(row.before, row.after) % worth == 0
  }

  rows.all(row => row.before % worth == 0 and (row.grew() or row.after % worth == 0))
}

// Beyond this, a viewer can't open the picture. Any table can be drawn with fewer, larger tiles.
pub const max_tiles = 1_000_000

// About as many tiles as a patient reader can count. A long table gets more.
const countable_tiles = 5000
const countable_tiles_per_row = 50

// Whether all the shadows come to no more than this many tiles, before rounding.
pub fn fits(rows: [Row], worth: Worth, tiles: Int) -> Bool {
  require tiles > 0

  rows.sum(row => row.before) <= (worth.checked_mul(tiles) else return true)
}

// A tile is worth 1, or the coarsest fraction that's exact. If that would make too many tiles, it's
// the finest round worth that doesn't.
pub fn choose_worth(rows: [Row]) -> Worth {
  budget = (countable_tiles_per_row * rows.size).clamp(countable_tiles, max_tiles)
  countable = round_worths().filter(worth => fits(rows, worth, budget))
  countable.last_where(worth => worth <= amount.one and is_exact(rows, worth))
    else countable.first()
    else panic("a table's first amounts add up to an Amount")
}

// Returns 1, 2 and 5 times each power of ten, smallest first.
fn round_worths() -> List<Worth> {
  var worths = List<Worth>(), power: i128 = 1
  while power < amount.largest {
    for factor in [1, 2, 5] { worths.push(Worth(power * factor)) }
    power *= 10
  }

  worths
}
