// Lays out one shadow, and takes round bites out of its edge.
import random
import ./grid { Area, Cell }
import ./tally { Count }

pub data Shadow { kept: List<Cell>, bitten: List<Cell> }

// Fills the area line by line from the top, with a short last line in the middle. The seed picks
// where the goat bites.
pub fn Shadow.new(count: Count, area: Area, seed: Int) -> Shadow {
  require area.width > 0
  claim result.kept.size == count.kept and result.bitten.size == count.bitten

  tiles = count.shadow()
  var cells = List.filled_by(tiles, i => {
    line = i / area.width
    indent = max((line + 1) * area.width - tiles, 0) / 2
    Cell { x: area.x + indent + i % area.width, y: area.y + line }
  })

  // Bites that grew much wider than their spacing would merge into one smooth edge. So for a heavy
  // loss, whole lines go first, and the bites are taken from the edge that they leave.
  mouthfuls = (count.bitten / tiles_per_bite).clamp(1, min(max_bites, 1 + area.width / 13))
  in_arches = area.width * area.width / (3 * mouthfuls)
  left = Area { ..area, height: area.height - max(count.bitten - in_arches, 0) / area.width }
  bites = place_bites(mouthfuls, left, seed)
  cells.sort_by(cell => {
    (left.has(cell), bites.map(bite => bite.reach(cell)).min() else panic("there's a bite"))
  })

  kept = cells.split_off(count.bitten)
  Shadow { kept, bitten: cells }
}

// All the bites widen together, each at its own rate, until they've taken enough tiles.
data Bite { x: F64, y: F64, rate: F64 }

fn Bite.reach(self, cell: Cell) -> F64 {
  (F64(cell.x) + 0.5 - @x).hypot(F64(cell.y) + 0.5 - @y) / @rate
}

// A bite needs about this many tiles to look round.
const tiles_per_bite = 14
const max_bites = 7

// Spreads the bites along the bottom of the area.
fn place_bites(count: Int, area: Area, seed: Int) -> List<Bite> {
  var rng = random.new(seed)
  List.filled_by(count, i => {
    share = (F64(i) + 0.35 + 0.3 * rng.float()) / F64(count)
    Bite {
      x: F64(area.x) + share * F64(area.width),
      y: F64(area.bottom()),
      rate: 1.0 + 0.4 * rng.float(),
    }
  })
}
