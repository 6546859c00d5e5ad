// How many tiles each stall gets, and what a tile is worth.
import ./amount
import ./figures { Stall }
import ./rounding { Worth, counts_out, is_nearest }

pub data Count { kept: Size, bitten: Size }

pub fn Count.shadow(self) -> Int { @kept + @bitten }

// Returns a count for each stall.
pub fn count_tiles(stalls: [Stall], worth: Worth) -> List<Count> {
  claim result.size == stalls.size
  claim every i, stall in stalls {
    counts_out(result[i].kept + result[i].bitten, stall.before, worth)
      and counts_out(result[i].kept, min(stall.before, stall.after), worth)
      and counts_out(result[i].bitten, lost(stall), worth)
  }

  claim is_nearest(result.sum(count => count.bitten), stalls.sum(stall => lost(stall)), worth)

  // Rounding never blames a stall that lost nothing, or makes a lesser cause look the greater.
  claim every i, stall in stalls {
    if stall.after >= stall.before { result[i].bitten == 0 }
  }

  claim every i in 0..stalls.size {
    every j in 0..stalls.size {
      if lost(stalls[i]) > lost(stalls[j]) { result[i].bitten >= result[j].bitten }
    }
  }

  bites = rounding.share_out(stalls.map(stall => stall.loss()), worth)
  var counts = List<Count>()
  for at, stall in stalls {
    invariant counts.size == at and every i in 0..at { counts[i].bitten == bites[i] }

    counts.push(Count { kept: tiles_kept(stall, bites[at], worth), bitten: bites[at] })
  }

  counts
}

pub spec fn lost(stall: Stall) -> Int { max(stall.before - stall.after, 0) }

// Rounds what's left of a shadow up or down, whichever brings the whole shadow nearer the truth.
fn tiles_kept(stall: Stall, bitten: Size, worth: Worth) -> Size {
  proved require counts_out(bitten, lost(stall), worth)
  claim counts_out(result, min(stall.before, stall.after), worth)
  claim counts_out(result + bitten, stall.before, worth)

  left = min(stall.before, stall.after)
  rounded_down = Size(left / worth)
  falls_short = rounded_down + bitten < rounding.nearest(stall.before, worth)
  if falls_short and left % worth > 0 { rounded_down + 1 } else { rounded_down }
}

// Whether these stalls can be drawn with no rounding.
pub fn is_exact(stalls: [Stall], worth: Worth) -> Bool {
  claim result == every stall in stalls {
    stall.before % worth == 0 and min(stall.before, stall.after) % worth == 0
  }

  stalls.all(stall => stall.before % worth == 0 and (stall.grew() or stall.after % worth == 0))
}

// Beyond this, a viewer can't open the picture. Any table can be drawn with fewer, larger tiles.
pub const max_tiles = 1_000_000

// About as many tiles as a patient reader can count. A long table gets more.
const countable_tiles = 5000
const countable_tiles_per_stall = 50

// Whether all the shadows come to no more than this many tiles, before rounding.
pub fn fits(stalls: [Stall], worth: Worth, tiles: Int) -> Bool {
  require tiles > 0

  stalls.sum(stall => stall.before) <= (worth.checked_mul(tiles) else return true)
}

// A tile is worth 1, or the coarsest fraction that's exact. If that would make too many tiles, it's
// the finest round worth that doesn't.
pub fn choose_worth(stalls: [Stall]) -> Worth {
  budget = (countable_tiles_per_stall * stalls.size).clamp(countable_tiles, max_tiles)
  countable = round_worths().filter(worth => fits(stalls, worth, budget))
  countable.last_where(worth => worth <= amount.one and is_exact(stalls, worth))
    else countable.first()
    else panic("a table's first amounts add up to an Amount")
}

// Returns 1, 2 and 5 times each power of ten, smallest first.
fn round_worths() -> List<Worth> {
  var worths = List<Worth>(), power: i128 = 1
  while power < amount.largest {
    for factor in [1, 2, 5] { worths.push(Worth(power * factor)) }
    power *= 10
  }

  worths
}
