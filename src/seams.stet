// The white lines that part the goat's patches where their tints don't.
import markup
import ./grid { Cell }
import ./palette
import ./stones { pitch }

// The side that two cells share. The second is to the right of the first, or below it.
pub data Seam { first: Cell, second: Cell }

// There's a patch for each row, in the table's order.
pub fn between(patches: [List<Cell>]) -> List<Seam> {
  var owners = Map<Cell, Size>()
  for row, patch in patches {
    for cell in patch { owners[cell] = row }
  }

  var found = List<Seam>()
  for first, row in owners {
    for second in [Cell { ..first, x: first.x + 1 }, Cell { ..first, y: first.y + 1 }] {
      other = owners.get(second) else continue
      if other != row and palette.tint_number(other) == palette.tint_number(row) {
        found.push(Seam { first, second })
      }
    }
  }

  found
}

pub fn draw(seams: [Seam], eye: Cell?) -> Html {
  if seams.is_empty() { return "" }

  outline = seams.map(seam => strip(seam, eye)).join("")
  "<path class='seam' d='{outline}' fill='{palette.white}'/>"
}

const half_grout = 0.7

// Grout is too thin to show its color at a glance, so a seam also laps the edge of each tile. It
// spares the eye's, which has little enough of its tint showing.
fn reach(cell: Cell, eye: Cell?) -> F64 {
  if eye == cell { half_grout } else { half_grout + 1.0 }
}

// A strip runs on through the grout at each end, to join the next.
fn strip(seam: Seam, eye: Cell?) -> Text {
  back = reach(seam.first, eye)
  across = (back + reach(seam.second, eye)).to_fixed(1)
  along = (F64(pitch) + 2.0 * half_grout).to_fixed(1)
  x = F64(seam.second.x * pitch)
  y = F64(seam.second.y * pitch)
  if seam.first.y == seam.second.y {
    "M{(x - back).to_fixed(1)} {(y - half_grout).to_fixed(1)}h{across}v{along}h-{across}z"
  } else {
    "M{(x - half_grout).to_fixed(1)} {(y - back).to_fixed(1)}h{along}v{across}h-{along}z"
  }
}
