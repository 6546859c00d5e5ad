// Draws single stones, each a little askew and off-shade, as if it were laid by hand.
import colors { Color }
import markup
import random
import ./grid { Area, Cell }
import ./palette

// A cell's width in the SVG's units.
pub const pitch = 10

// Every tile in the picture is drawn here, and so has the same size. `mottle` is how far its
// lightness may stray.
pub fn tile(cell: Cell, color: Color, mottle: F64) -> Html {
  var rng = random.stream(cell.x, cell.y)
  fill = palette.lighten(color, mottle * (2.0 * rng.float() - 1.0))
  turn = rng.between(-4, 4)
  Cell { x, y } = center(cell)
  place = "translate({x} {y})rotate({turn})"
  "<rect x='-4.3' y='-4.3' width='8.6' height='8.6' rx='1' fill='{fill}' transform='{place}'/>"
}

pub fn center(cell: Cell) -> Cell {
  Cell { x: cell.x * pitch + pitch / 2, y: cell.y * pitch + pitch / 2 }
}

// The grout that these cells' tiles are set in. It spreads beyond them by half of `rim`.
pub fn bed(cells: [Cell], color: Color, rim: F64) -> Html {
  outline =
    cells.map(cell => "M{cell.x * pitch} {cell.y * pitch}h{pitch}v{pitch}h-{pitch}z").join("")
  "<path d='{outline}' fill='{color}' stroke='{color}' stroke-width='{rim}' stroke-linejoin='round'/>"
}

// One plain stone that covers the area.
pub fn slab(area: Area, color: Color) -> Html {
  width = area.width * pitch
  height = area.height * pitch
  "<rect x='{area.x * pitch}' y='{area.y * pitch}' width='{width}' height='{height}' fill='{color}'/>"
}

// Scratches the stall's mark, if it has one, on each of these tiles.
pub fn scratch(cells: [Cell], stall_index: Size, color: Color) -> Html {
  if cells.is_empty() { return "" }

  mark = palette.mark(stall_index) else return ""
  lines = cells.map(cell => "M{center(cell).x} {center(cell).y}{mark}").join("")
  "<path class='mark' d='{lines}' fill='none' stroke='{color}' stroke-width='1.3' stroke-linecap='round' pointer-events='none'/>"
}
