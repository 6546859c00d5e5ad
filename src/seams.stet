// The white lines that part the goat's patches where their tints don't.
import markup
import ./grid { Cell }
import ./palette
import ./stones { pitch }

// The side that two cells share. The second is to the right of the first, or below it.
pub data Seam { first: Cell, second: Cell }

// There's a patch for each stall, in order.
pub fn between(patches: [List<Cell>]) -> List<Seam> {
  // Tiles of different stalls that meet side to side differ in tint, or have a seam.
  claim if are_apart(patches) {
    every i in 0..patches.size {
      every j in 0..patches.size {
        every first in patches[i] {
          every second in patches[j] {
            if i != j and share_side(first, second) and share_tint(i, j) {
              result.has(Seam { first, second })
            }
          }
        }
      }
    }
  }

  claim every seam in result { is_needed(seam, patches) }

  owners = owners_of(patches)
  var found = List<Seam>()
  for first, _ in owners {
    invariant every seam in found { is_needed(seam, patches) }
    invariant every cell, _ in owners {
      _rest.has(cell) or every seam in sides_of(cell) {
        if parts(seam, owners) { found.has(seam) }
      }
    }

    [right, below] = sides_of(first)
    if parts(right, owners) { found.push(right) }
    if parts(below, owners) { found.push(below) }
  }

  found
}

// The index of the stall whose patch has each cell.
fn owners_of(patches: [List<Cell>]) -> Map<Cell, Size> {
  claim every cell, owner in result { owner < patches.size and patches[owner].has(cell) }
  claim every patch in patches {
    every cell in patch { result.has(cell) }
  }

  var owners = Map<Cell, Size>()
  for owner, patch in patches {
    for cell in patch { owners[cell] = owner }
  }

  owners
}

fn sides_of(first: Cell) -> [Seam; 2] {
  [
    Seam { first, second: Cell { x: first.x + 1, y: first.y } },
    Seam { first, second: Cell { x: first.x, y: first.y + 1 } },
  ]
}

// Whether it lies between two stalls of one tint.
fn parts(seam: Seam, owners: Map<Cell, Size>) -> Bool {
  owners.get(seam.first) is some(owner)
    and owners.get(seam.second) is some(other)
    and owner != other
    and palette.tint_number(owner) == palette.tint_number(other)
}

spec fn is_needed(seam: Seam, patches: [List<Cell>]) -> Bool {
  share_side(seam.first, seam.second) and any i in 0..patches.size {
    patches[i].has(seam.first)
      and any j in 0..patches.size { patches[j].has(seam.second) and i != j and share_tint(i, j) }
  }
}

spec fn share_side(first: Cell, second: Cell) -> Bool {
  first.x <= second.x and first.y <= second.y and second.x + second.y == first.x + first.y + 1
}

spec fn share_tint(owner: Int, other: Int) -> Bool { (owner - other) % 12 == 0 }

spec fn are_apart(patches: [List<Cell>]) -> Bool {
  every i in 0..patches.size {
    every j in 0..patches.size {
      i == j or every cell in patches[i] { not patches[j].has(cell) }
    }
  }
}

pub fn draw(seams: [Seam], eye: Cell?) -> Html {
  if seams.is_empty() { return "" }

  outline = seams.map(seam => strip(seam, eye)).join("")
  "<path class='seam' d='{outline}' fill='{palette.white}' pointer-events='none'/>"
}

const half_grout = 0.7

// Grout is too thin to show its color at a glance, so a seam also laps the edge of each tile. It
// spares the eye's, which has little enough of its tint showing.
fn reach(cell: Cell, eye: Cell?) -> F64 {
  if eye == cell { half_grout } else { half_grout + 1.0 }
}

// A strip runs on through the grout at each end, to join the next.
fn strip(seam: Seam, eye: Cell?) -> Text {
  back = reach(seam.first, eye)
  across = (back + reach(seam.second, eye)).to_fixed(1)
  along = (F64(pitch) + 2.0 * half_grout).to_fixed(1)
  x = F64(seam.second.x * pitch)
  y = F64(seam.second.y * pitch)
  if seam.first.y == seam.second.y {
    "M{(x - back).to_fixed(1)} {(y - half_grout).to_fixed(1)}h{across}v{along}h-{across}z"
  } else {
    "M{(x - half_grout).to_fixed(1)} {(y - back).to_fixed(1)}h{along}v{across}h-{along}z"
  }
}
