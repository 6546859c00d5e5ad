// Decides where every counted tile goes: in a shadow, or in the goat.
import ./coat
import ./figures { Stall }
import ./goat { Goat }
import ./grid { Area, Cell }
import ./layout { Layout, StallAreas }
import ./pose { Age }
import ./rounding { Worth, counts_out, is_nearest }
import ./shadow { Shadow }
import ./tally { lost }

// One stall's share of the picture. `patch` is where its bitten tiles went.
pub data Lot {
  areas: StallAreas,
  kept: List<Cell>,
  bitten: List<Cell>,
  patch: List<Cell>,
  has_fringe: Bool,
}

// There's a lot for each stall, in order.
pub data Mosaic { side: Int, clearing: Area, lots: List<Lot>, eye: Cell? }

pub fn Mosaic.new(stalls: [Stall], worth: Worth) -> Mosaic {
  claim result.lots.size == stalls.size
  claim every lot in result.lots { lot.patch.size == lot.bitten.size }
  claim every i, lot in result.lots {
    counts_out(lot.kept.size + lot.bitten.size, stalls[i].before, worth)
      and counts_out(lot.kept.size, min(stalls[i].before, stalls[i].after), worth)
      and counts_out(lot.patch.size, lost(stalls[i]), worth)
  }

  // The tiles that are laid out are those that --counts prints.
  claim every i, lot in result.lots {
    count = tally.count_tiles(stalls, worth)[i]
    lot.kept.size == count.kept and lot.bitten.size == count.bitten
  }

  claim is_nearest(result.lots.sum(lot => lot.patch.size), stalls.sum(stall => lost(stall)), worth)
  claim every i in 0..stalls.size {
    every j in 0..stalls.size {
      if lost(stalls[i]) > lost(stalls[j]) {
        result.lots[i].patch.size >= result.lots[j].patch.size
      }
    }
  }

  claim every i, lot in result.lots {
    lot.has_fringe == (stalls[i].after > stalls[i].before)
      and not (lot.has_fringe and lot.bitten.size > 0)
  }

  // The border says that nothing is rounded just when that's so of the tiles.
  claim tally.is_exact(stalls, worth) == every i, lot in result.lots {
    lot.kept.size * worth == min(stalls[i].before, stalls[i].after)
      and lot.patch.size * worth == lost(stalls[i])
  }

  // A stall that lost the most has the biggest patch, and that's in one piece.
  claim if stalls.size > 0 {
    any main in 0..stalls.size {
      is_one_piece(result.lots[main].patch) and every i in 0..stalls.size {
        lost(stalls[i]) <= lost(stalls[main])
          and result.lots[i].patch.size <= result.lots[main].patch.size
      }
    }
  }

  counts = tally.count_tiles(stalls, worth)
  shadows = counts.map(count => Size(count.shadow()))
  bites = counts.map(count => count.bitten)
  animal = Goat(Size(bites.sum()), age(bites.sum(), shadows.sum()))
  plan = Layout(shadows, clearing_side(animal, shadows.sum()))
  offset = offset_to_middle(animal, plan.clearing)
  main = main_cause(stalls, bites)
  patches = coat.patches(animal.cells.map(cell => cell.plus(offset)), bites, main)
  if main is some(at) and not is_one_piece(patches[at]) { panic("the main patch is in pieces") }

  var lots = List<Lot>()
  for at, stall in stalls {
    areas = plan.stall_areas[at]
    Shadow { kept, bitten } = Shadow(counts[at], areas.shadow, seed: at)
    lots.push(Lot { areas, kept, bitten, patch: patches[at], has_fringe: stall.grew() })
  }

  // The patches hold what was bitten.
  prove lots.map(lot => lot.patch.size) == bites

  // So what's known of the bites' total is true of the goat.
  prove lots.sum(lot => lot.patch.size) == counts.sum(count => count.bitten)

  if fault_in(lots, plan.side) is some(fault) { panic("{fault}") }
  Mosaic {
    side: plan.side,
    clearing: plan.clearing,
    lots,
    eye: animal.eye.map(eye => eye.plus(offset)),
  }
}

// The stall that lost the most. Of several, it's the one with the most tiles.
fn main_cause(stalls: [Stall], bites: [Size]) -> Size? {
  proved require bites.size == stalls.size
  claim (result is none) == stalls.is_empty()
  claim if result is some(main) {
    main < stalls.size and every i in 0..stalls.size {
      lost(stalls[i]) < lost(stalls[main])
        or (lost(stalls[i]) == lost(stalls[main]) and bites[i] <= bites[main])
    }
  }

  List.filled_by(stalls.size, at => (stalls[at].loss(), bites[at])).find_max_by(pair => pair)
}

fn is_one_piece(cells: [Cell]) -> Bool { grid.pieces(cells).size <= 1 }

// A month is good up to the first of these losses, and terrible from the second.
const good_percent = 5
const terrible_percent = 45

fn age(eaten: Int, offered: Int) -> Age {
  if eaten == 0 { return 0.0 }
  percent = 100.0 * F64(eaten) / F64(offered)
  Age(((percent - F64(good_percent)) / F64(terrible_percent - good_percent)).clamp(0.0, 1.0))
}

// The clearing just fits a terrible month's goat, so that a kid looks lost in it. It only follows
// the real goat if that's larger still.
fn clearing_side(animal: Goat, offered: Int) -> Size {
  beast = grid.bounds(Goat(Size(offered * terrible_percent / 100), 1.0).cells)
  actual = grid.bounds(animal.cells)
  Size(max(max(beast.width, beast.height), max(actual.width, actual.height)) + 2)
}

fn offset_to_middle(animal: Goat, clearing: Area) -> Cell {
  body = grid.bounds(animal.cells)
  Cell {
    x: clearing.x + (clearing.width - body.width) / 2 - body.x,
    y: clearing.y + (clearing.height - body.height) / 2 - body.y,
  }
}

// The geometry isn't proved, so this stops a bug in it from giving a picture that miscounts.
fn fault_in(lots: [Lot], side: Int) -> Str? {
  square = Area { x: 0, y: 0, width: side, height: side }
  var taken = Set<Cell>()
  for lot in lots {
    for cell in lot.kept + lot.bitten + lot.patch {
      if not square.has(cell) { return "a tile is outside the square" }
      if not taken.add(cell) { return "two tiles share a cell" }
    }

    if not (lot.kept + lot.bitten).all(cell => lot.areas.shadow.has(cell)) {
      return "a tile has strayed from its shadow"
    }
  }

  for lot in lots {
    for area in [lot.areas.sign, lot.areas.awning, lot.areas.fringe] {
      if area.cells().any(cell => taken.has(cell)) { return "a stall covers a tile" }
    }
  }

  none
}
