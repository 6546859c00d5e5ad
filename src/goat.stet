// A goat of exactly so many tiles, in one piece.
import vectors { vec2 }
import ./grid { Cell }
import ./kids
import ./pose { Age, Pose }

// The eye is painted on one of the cells, so a goat of no tiles has none.
pub data Goat { cells: List<Cell>, eye: Cell? }

pub fn Goat.new(tiles: Size, age: Age) -> Goat {
  claim result.cells.size == tiles

  if kids.cells(tiles) is some(kid) { return Goat { cells: kid, eye: kid.first() } }

  stencil = Stencil.fitted(Pose(age), tiles)
  cells = stencil.fill(tiles)
  eye = cells.min_by(cell => (stencil.point(cell) - stencil.pose.eye).length())
  Goat { cells, eye }
}

// A pose laid over the grid. `pitch` is a tile's width, in the pose's units.
type Stencil { pose: Pose, pitch: F64 }

// About the area of a pose, in its own units.
const pose_area = 3000.0

// Scales the pose until about this many cells are inside it.
fn Stencil.fitted(take pose: Pose, tiles: Size) -> Stencil {
  var stencil = Stencil { pose, pitch: (pose_area / F64(tiles)).sqrt() }
  for _ in 0..4 {
    inside = stencil.fill_while((_, distance) => distance <= 0.0).size
    stencil.pitch *= (F64(inside) / F64(tiles)).sqrt()
  }

  stencil
}

fn Stencil.point(self, cell: Cell) -> pose.Point {
  vec2(F64(cell.x) * @pitch, (0.5 - F64(cell.y)) * @pitch)
}

// Returns the cells that lie deepest in the pose.
fn Stencil.fill(self, tiles: Size) -> List<Cell> {
  claim result.size == tiles

  @fill_while((count, _) => count < tiles)
}

// Grows outward from the heart, always into the deepest cell that touches what's there. `goes_on`
// gets the number of cells so far, and how far the next is outside the pose.
fn Stencil.fill_while(self, goes_on: fn(Int, F64) -> Bool) -> List<Cell> {
  heart = Cell { x: 0, y: -((@pose.heart.y / @pitch).to_int() else panic("the pitch is positive")) }
  var cells = List<Cell>(), seen = Set.of([heart]), frontier = Heap<(F64, Cell)>()
  frontier.push((-1.0, heart), is_deeper)
  loop {
    (distance, cell) = frontier.pop(is_deeper) else panic("the grid has no edge")
    if not goes_on(cells.size, distance) { return cells }
    cells.push(cell)
    for next in cell.neighbors() {
      if next.y <= 0 and seen.add(next) {
        frontier.push((@pose.distance(@point(next), 0.56 * @pitch), next), is_deeper)
      }
    }
  }
}

fn is_deeper(a: (F64, Cell), b: (F64, Cell)) -> Bool { a.0 < b.0 }
