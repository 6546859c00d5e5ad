// What's painted on the stones: the goat's eye, its tooth marks and its hoofprints.
import colors { Color }
import markup
import math { tau }
import ./grid { Area, Cell }
import ./palette
import ./seams { Seam }
import ./stones { pitch }

// A goat's pupil is a level bar, or else the mark that the eye would hide, on this stall's tile. A
// beast's eye has a halo, through which the tiles can be counted, and which spares the eye's own.
pub fn eye(cell: Cell, stall_index: Size, goat_tiles: Size, parted: [Seam]) -> Html {
  Cell { x, y } = stones.center(cell)
  radius = if goat_tiles < 400 { 0 } else { goat_tiles.isqrt() / 3 }
  disk = "M{x - radius} {y}a1 1 0 0 0 {2 * radius} 0a1 1 0 0 0 {-2 * radius} 0"

  // A tile that a seam laps has less to show through the halo, so then the halo is fainter.
  has_seam = parted.any(seam => distance(seam.first, F64(x), F64(y)) < F64(radius + 2 * pitch))
  opacity = if has_seam { 0.4 } else { 0.6 }
  halo: Html = if radius > 0 {
    "<path d='{disk}M{x} {y}m-4.2 -4.2h8.4v8.4h-8.4z' fill-rule='evenodd' opacity='{opacity}'/>"
  } else {
    ""
  }

  thickness = if radius > 0 { 4.6 } else { 3.0 }
  pupil: Html = if palette.mark(stall_index) is none {
    "<path d='M{x} {y}m-0.7 0h2' stroke='{palette.ink}' stroke-width='{thickness}' stroke-linecap='round'/>"
  } else {
    stones.scratch([cell], stall_index, palette.ink)
  }

  """
    <g class="eye" fill="{palette.white}" pointer-events="none">{halo}<circle cx="{x}" cy="{y}" r="3.7"/>{pupil}</g>
    """
}

// Nicks each tile at the edge of a bite, though never as far as its middle.
pub fn tooth_marks(kept: [Cell], bitten: [Cell], color: Color) -> Html {
  remaining = Set.of(kept)
  var outline = ""
  for cell in bitten {
    Cell { x, y } = stones.center(cell)
    for (dx, dy) in [(0, -1), (1, 0), (0, 1), (-1, 0)] {
      if not remaining.has(cell.plus(Cell { x: dx, y: dy })) { continue }
      outline.add(
        "M{x + 5 * dx + 5 * dy} {y + 5 * dy - 5 * dx}a5.4 5.4 0 0 1 {-10 * dy} {10 * dx}z"
      )
    }
  }

  "<path class='teeth' d='{outline}' fill='{color}' pointer-events='none'/>"
}

// A wandering lap of the clearing, left out where the goat now stands.
pub fn hoofprints(clearing: Area, goat: [Cell]) -> Html {
  if goat.is_empty() { return "" }

  side = F64(clearing.width * pitch)
  prints = min(2 * (clearing.width / 2 + 4), 44)
  size = max(side / 70.0, 3.5)
  marks: List<Html> = List.filled_by(prints, i => tau * F64(i) / F64(prints)).filter_map(angle => {
    stride = (angle * F64(prints) / 2.0).cos()
    radius = side * (0.42 + 0.025 * (5.0 * angle).sin()) + stride * size
    x = F64(clearing.x * pitch) + side / 2.0 + radius * angle.cos()
    y = F64(clearing.y * pitch) + side / 2.0 + radius * angle.sin()
    if goat.any(cell => distance(cell, x, y) < 2.0 * size + F64(pitch)) { return none }

    place = "translate({x.to_fixed(1)} {y.to_fixed(1)})rotate({angle.to_degrees().to_fixed(0)})scale({(size / 10.0).to_fixed(2)})"
    print: Html = "<path d='M1-7q7-3 6 5q-1 8-5 11zM-1-7q-7-3-6 5q1 8 5 11z' transform='{place}'/>"
    print
  })

  "<g class='hoofprints' fill='{palette.dust}'>{marks}</g>"
}

fn distance(cell: Cell, x: F64, y: F64) -> F64 {
  center = stones.center(cell)
  (F64(center.x) - x).hypot(F64(center.y) - y)
}
