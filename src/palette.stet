// The colors of the stones.
import colors { Color }

pub const white = hex("#fcfaf6")
pub const grout = hex("#e6e2d8")
pub const gold = hex("#f0c030")
pub const marble = hex("#f1eadb")
pub const basalt = hex("#37353a")
pub const dark_grout = hex("#a39c90")
pub const dust = hex("#c4baa8")
pub const ink = hex("#2e2a2b")

// None of these is near gold or white, which have meanings of their own.
const tints = [
  "#cf5336",  // terracotta
  "#3a68b8",  // lapis
  "#5c9a3f",  // olive
  "#8b52a6",  // plum
  "#1aa0a0",  // turquoise
  "#e97fa8",  // rose
  "#8a5c3a",  // umber
  "#74b4e8",  // sky
  "#9c2247",  // wine
  "#1f6650",  // pine
  "#f39352",  // apricot
  "#727a88",  // slate
]

// A stall's tint goes by its index, so that it's the same from month to month.
pub fn tint(stall_index: Size) -> Color { hex(tints[tint_number(stall_index)]) }
pub fn tint_number(stall_index: Size) -> Size { stall_index % tints.size }

// Once the tints have run out, each further round of them has a mark scratched on its tiles. These
// are path commands that start at a tile's middle.
const marks = [
  "m-0.6 0a0.6 0.6 0 0 0 1.2 0a0.6 0.6 0 0 0 -1.2 0",
  "m-2 0h4",
  "m0 -2v4",
  "m-1.7 1.7l3.4 -3.4",
  "m-1.7 -1.7l3.4 3.4",
  "m-2 0h4m-2 -2v4",
  "m-1.7 1.7l3.4 -3.4m-3.4 0l3.4 3.4",
  "m-2 0a2 2 0 0 0 4 0a2 2 0 0 0 -4 0",
  "m-2 1l2 -2.5l2 2.5",
]

// After those, a mark is some of the strokes of a four-paned window: eight round its frame, and
// then four bars. Each ends where it began, at the tile's middle.
const window = [
  "m-2.5 -2.5h2.5m0 2.5",
  "m0 -2.5h2.5m-2.5 2.5",
  "m2.5 -2.5v2.5m-2.5 0",
  "m2.5 0v2.5m-2.5 -2.5",
  "m0 2.5h2.5m-2.5 -2.5",
  "m-2.5 2.5h2.5m0 -2.5",
  "m-2.5 0v2.5m2.5 -2.5",
  "m-2.5 -2.5v2.5m2.5 0",
  "m0 -2.5v2.5",
  "m2.5 0h-2.5",
  "m0 2.5v-2.5",
  "m-2.5 0h2.5",
]

// The ways to choose strokes. Some of the frame is always drawn, since bars alone are in `marks`.
const frames = 255
const crossbars = 16

pub fn mark(stall_index: Size) -> Text? {
  round = stall_index / tints.size % (1 + marks.size + frames * crossbars)
  if round == 0 { return none }
  if round <= marks.size { return marks[round - 1] }

  choice = round - marks.size - 1
  bits = (choice % frames + 1) | ((choice / frames) << 8)
  var strokes = ""
  for i, stroke in window {
    if (bits >> i) & 1 == 1 { strokes.add(stroke) }
  }

  strokes
}

pub fn pale(color: Color) -> Color { mix(color, white, 0.85) }

pub fn mix(from: Color, to: Color, share: F64) -> Color {
  (l, a, b) = from.to_oklab()
  (to_l, to_a, to_b) = to.to_oklab()
  colors.oklab(l + (to_l - l) * share, a + (to_a - a) * share, b + (to_b - b) * share)
}

pub fn lighten(color: Color, change: F64) -> Color {
  (l, a, b) = color.to_oklab()
  colors.oklab(l + change, a, b)
}

fn hex(code: Str) -> Color {
  colors.parse(code) else panic("the palette's colors are valid")
}

// So many stalls make a picture of hundreds of megabytes.
test "no two of 49,080 stalls look alike" {
  looks = List.filled_by(49_080, at => "{tint(at)} {mark(at) else "plain"}")
  expect Set.of(looks).size == looks.size
}
