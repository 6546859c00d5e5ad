// Turns amounts into whole tiles.
import ./amount { Amount }
import ./ranking

// What one tile stands for.
pub type Worth = Amount where it > 0

// Whether the tiles are less than one tile from the amount, and so exact wherever they can be.
pub spec fn counts_out(tiles: Int, amount: Int, worth: Int) -> Bool {
  amount - worth < tiles * worth < amount + worth
}

// Exactly half a tile goes up.
pub spec fn is_nearest(tiles: Int, amount: Int, worth: Int) -> Bool {
  2 * amount - worth < 2 * tiles * worth <= 2 * amount + worth
}

pub fn nearest(amount: i128, worth: Worth) -> Size {
  require amount >= 0
  claim is_nearest(result, amount, worth)

  Size((2 * amount + worth) / (2 * worth))
}

// Rounds each amount up or down so that the total comes out right. Rounding each by itself would
// make many small amounts vanish. The largest remainders go up, and the earliest wins a tie.
pub fn share_out(amounts: [Amount], worth: Worth) -> List<Size> {
  claim result.size == amounts.size
  claim every i in 0..amounts.size { counts_out(result[i], amounts[i], worth) }
  claim is_nearest(result.sum(), amounts.sum(), worth)
  claim every i in 0..amounts.size {
    every j in 0..amounts.size {
      if amounts[i] > amounts[j] { result[i] >= result[j] }
    }
  }

  remainders: List<i128> = amounts.map(amount => amount % worth)
  proof too_few_to_run_out(remainders, worth)
  goes_up = ranking.pick_largest(remainders, nearest(remainders.sum(), worth), worth)
  var tiles = List<Size>()
  for at, amount in amounts {
    invariant tiles.size == at
    invariant every i in 0..at {
      tiles[i] == amounts[i] / worth + if goes_up[i] { 1 } else { 0 }
    }

    invariant tiles.sum() * worth
      == amounts[..at].sum()
        - remainders[..at].sum()
        + goes_up[..at].count(is_picked => is_picked) * worth

    tiles.push(Size(amount / worth) + if goes_up[at] { 1 } else { 0 })
  }

  tiles
}

// Each remainder is less than a tile, so they add up to no more tiles than there are remainders.
proof fn too_few_to_run_out(remainders: [Int], worth: Int) {
  require every remainder in remainders { 0 <= remainder < worth }
  claim 0 <= remainders.sum() <= remainders.count(remainder => remainder >= 1) * worth

  if remainders.size > 0 { too_few_to_run_out(remainders[..remainders.size - 1], worth) }
}
