// Draws the white square's stones, and the black and white border around it.
import markup
import ./grid { Area, Cell }
import ./palette
import ./stones { pitch }

// The paving repeats after this many tiles, so a large square costs no more than a small one.
const repeat = 17

pub fn square(side: Int) -> Html {
  cells = Area { x: 0, y: 0, width: repeat, height: repeat }.cells()
  tiles: List<Html> = cells.map(cell => stones.tile(cell, palette.white, 0.012))
  """
    <pattern id="paving" width="{repeat * pitch}" height="{repeat * pitch}" patternUnits="userSpaceOnUse">{tiles}</pattern>
    <rect width="{side * pitch}" height="{side * pitch}" fill="{palette.grout}"/>
    <rect width="{side * pitch}" height="{side * pitch}" fill="url(#paving)"/>
    """
}

// The border lies outside the square, on a grid of its own, and is `thickness` stones deep. Around
// a vast square its stones are `scale` times as large, so that its words can still be read.
pub data Border { side: Int, thickness: Int, scale: F64 }

const max_border_side = 150

pub fn Border.around(square_side: Int) -> Border {
  side = min(square_side, max_border_side)
  Border { side, thickness: if side < 80 { 7 } else { 9 }, scale: F64(square_side) / F64(side) }
}

// The blank slabs that are set into the top and the bottom, for inscriptions.
pub fn Border.slabs(self) -> (Area, Area) {
  top = Area { x: 0, y: 1 - @thickness, width: @side, height: @thickness - 2 }
  (top, Area { ..top, y: @side + 1 })
}

pub fn Border.draw(self) -> Html {
  outer = @side + 2 * @thickness
  whole = Area { x: -@thickness, y: -@thickness, width: outer, height: outer }
  (top, bottom) = @slabs()
  cells =
    whole.cells().filter(cell => @depth(cell) >= 0 and not top.has(cell) and not bottom.has(cell))
  tiles: List<Html> = cells.map(cell => {
    stones.tile(cell, if @is_dark(cell) { palette.basalt } else { palette.marble }, 0.03)
  })

  slabs: List<Html> = [top, bottom].map(slab => stones.slab(slab, palette.marble))
  "{stones.slab(whole, palette.dark_grout)}{tiles}{slabs}"
}

// How many stones lie between this one and the square. It's negative inside the square.
fn Border.depth(self, cell: Cell) -> Int { max(@beyond(cell.x), @beyond(cell.y)) }
fn Border.beyond(self, position: Int) -> Int { max(-1 - position, position - @side) }

// Two dark lines, with a chain of diamonds between them and a nest of boxes in each corner.
fn Border.is_dark(self, cell: Cell) -> Bool {
  depth = @depth(cell)
  if depth == 0 or depth == @thickness - 1 { return true }

  middle = @thickness / 2
  off_center = (@beyond(cell.x) - middle).abs()
  if @beyond(cell.y) >= 0 {
    return max(off_center, (@beyond(cell.y) - middle).abs()) % 2 == middle % 2
  }

  along = (@beyond(cell.y).abs() % (2 * middle) - middle).abs()
  off_center + along == 0 or middle - 1 <= off_center + along <= middle
}

test "the border frames the square, and is the same from either side" {
  side = each(31, 100, 4000)
  border = Border.around(side)
  expect (F64(border.side) * border.scale - F64(side)).abs() < 0.001

  left = Area {
    x: -border.thickness,
    y: -border.thickness,
    width: border.thickness,
    height: border.side,
  }

  for cell in left.cells() {
    opposite = Cell { x: border.side - 1 - cell.x, y: border.side - 1 - cell.y }
    expect border.depth(cell) >= 0 and border.is_dark(cell) == border.is_dark(opposite)
  }
}
