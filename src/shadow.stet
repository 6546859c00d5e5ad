// Lays out one shadow, and takes round bites out of its edge.
import random
import ./grid { Area, Cell }
import ./tally { Count }

pub data Shadow { kept: List<Cell>, bitten: List<Cell> }

// Fills the area line by line from the top, with a short last line in the middle. The seed picks
// where the goat bites.
pub fn Shadow.new(count: Count, area: Area, seed: Int) -> Shadow {
  require area.width > 0
  claim result.kept.size == count.kept and result.bitten.size == count.bitten

  tiles = count.shadow()
  var cells = List.filled_by(tiles, i => {
    line = i / area.width
    indent = max((line + 1) * area.width - tiles, 0) / 2
    Cell { x: area.x + indent + i % area.width, y: area.y + line }
  })

  bites = place_bites(count.bitten, area, seed)
  cells.sort_by(cell => bites.map(bite => bite.reach(cell)).min() else panic("there's a bite"))
  kept = cells.split_off(count.bitten)
  Shadow { kept, bitten: cells }
}

// All the bites widen together, each at its own rate, until they've taken enough tiles.
data Bite { x: F64, y: F64, rate: F64 }

fn Bite.reach(self, cell: Cell) -> F64 {
  (F64(cell.x) + 0.5 - @x).hypot(F64(cell.y) + 0.5 - @y) / @rate
}

// A bite needs about this many tiles to look round.
const tiles_per_bite = 14
const max_bites = 5

// Spreads the bites along the edge that the goat can reach: down the lower half of the left side,
// across the bottom, and back up the right.
fn place_bites(bitten: Size, area: Area, seed: Int) -> List<Bite> {
  var rng = random.new(seed)
  width = F64(area.width)
  side = F64(area.height) / 2.0
  count = (bitten / tiles_per_bite).clamp(1, min(max_bites, 1 + area.width / 5))
  List.filled_by(count, i => {
    along = (F64(i) + 0.25 + 0.5 * rng.float()) / F64(count) * (width + 2.0 * side) - side
    x = along.clamp(0.0, width)
    Bite {
      x: F64(area.x) + x,
      y: F64(area.y + area.height) - (along - x).abs(),
      rate: 1.0 + 0.45 * rng.float(),
    }
  })
}
