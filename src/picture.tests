// These tests are the patient reader, who has only the SVG and counts what's in it.
import ./amount
import ./plain

data Tile { x: Int, y: Int, size: Text, color: Color }

fn attribute(tag: Str, name: Str) -> Text {
  (_, some(rest)) = tag.cut_text(" {name}='") else panic("there's no {name}")
  rest.cut('\'').0
}

fn read_tile(tag: Str) -> Tile {
  (x, some(y)) = attribute(tag, "transform").trim_prefix("translate(").cut(')').0.cut(' ')
    else panic("a tile has a place")
  Tile {
    x: x.to_int() else panic("x is a number"),
    y: y.to_int() else panic("y is a number"),
    size: "{attribute(tag, "width")} by {attribute(tag, "height")}",
    color: colors.parse(attribute(tag, "fill")) else panic("a tile has a color"),
  }
}

// Returns the tiles in each group of this class.
fn groups(svg: Str, class: Str) -> List<List<Tile>> {
  svg.split_text("<g class='{class}'>").list()[1..].map(rest => {
    rest.cut_text("</g>").0.split_text("<rect").list()[1..].map(tag => read_tile(tag))
  })
}

fn is_same_tint(first: Color, second: Color) -> Bool {
  (l, a, b) = first.to_oklab()
  (other_l, other_a, other_b) = second.to_oklab()
  (l - other_l).abs() < 0.06 and (a - other_a).hypot(b - other_b) < 0.015
}

fn svg_of(table_text: Str, worth: Int = 1) -> Text {
  draw(plain.parse(table_text), Worth(amount.one * worth))
}

type Few = Int where 0 <= it <= 60
type Pairs = List<(Few, Few)> where 1 <= it.size <= 6

test "counting the picture's tiles gives back the table" (pairs: Pairs) {
  svg = svg_of(pairs.map(((before, after)) => "row,{before},{after}\n").join(""))
  kept = groups(svg, "kept")
  bitten = groups(svg, "bitten")
  patches = groups(svg, "patch")
  expect kept.map(tiles => tiles.size) == pairs.map(((before, after)) => Int(min(before, after)))
  expect bitten.map(tiles => tiles.size) == pairs.map(((before, after)) => max(before - after, 0))
  expect patches.map(tiles => tiles.size) == bitten.map(tiles => tiles.size)

  tiles = (kept + bitten + patches).flat_map(group => group)
  expect tiles.all(tile => tile.size == tiles[0].size)
  expect Set.of(tiles.map(tile => (tile.x / 10, tile.y / 10))).size == tiles.size
}

test "each patch has its own shadow's tint and no other, and bites are pale" {
  svg = svg_of("row,8,4\n".repeat(12))
  for i, patch in groups(svg, "patch") {
    for j, shadow in groups(svg, "kept") {
      expect patch.all(
        tile => shadow.all(other => is_same_tint(tile.color, other.color) == (i == j))
      )
    }
  }

  expect groups(svg, "bitten").all(bite => bite.all(tile => tile.color.to_oklab().0 > 0.85))
}

test "a name can't break the picture or add to it" {
  svg = svg_of("</title><script>&\u{1},2,1")
  expect svg.contains("&lt;script&gt;&amp;") and not svg.contains("<script") and not svg.has(1)
}

test "each row has an awning and a sign, and a fringe just if it grew" {
  svg = svg_of("up,4,9\nlevel,4,4\ndown,4,1\nnew,0,3\nbarely,4,4.01")
  stalls = svg.split_text(`<g class="stall">`).list()[1..]
  expect stalls.all(stall => stall.count("class='awning'") == 1)
  expect stalls.map(stall => stall.contains("class='fringe'")) == [true, false, false, true, true]

  signs = svg.split_text(`<g class="sign">`).list()[1..]
  expect signs.size == stalls.size
  expect signs[0].contains(">up</text>") and signs[0].contains(">4 → 9 (+5)</text>")
  expect signs[1].contains(">4 → 4</text>") and signs[2].contains(">4 → 1 (−3)</text>")
}

// A mark that can't be seen would still make a line unfamiliar, and so change its width.
test "a sign with nothing right-to-left has just its name, at its own width if that's safe" {
  name = each("Rye", "Crêpe", "Хлеб 500g", "食パン\u{3000}🍞", "a\u{a0}\u{a0}b")
  expect svg_of("{name},60,20").contains(">{name}</text>")
  expect svg_of("Rye,60,20").contains("fill='{palette.ink}'>Rye</text>")
}

test "no lettering is painted over a counted tile" {
  svg = svg_of("a,9,4\nb,3,5\nc,2,0")
  expect svg.cut_text("<g class='kept'>").1 is some(rest) and not rest.contains("<text")
}

test "only a goat that ate leaves tooth marks and hoofprints" {
  fed = svg_of("a,60,50")
  expect fed.contains(`class="eye"`)
    and fed.contains("hoofprints")
    and fed.contains("class='teeth' d='M")

  unfed = svg_of("a,60,60")
  expect not unfed.contains(`class="eye"`) and not unfed.contains("hoofprints")
  expect not unfed.contains("class='teeth' d='M")
}

test "a thirteenth row's tiles are marked: in its shadow, its bite and its patch" {
  expect svg_of("row,2,1\n".repeat(12)).count("class='mark'") == 0
  expect svg_of("row,2,1\n".repeat(13)).count("class='mark'") == 3
}

// The border's lines, from top to bottom.
fn border_lines(svg: Str) -> List<Text> {
  (_, some(rest)) = svg.cut_text(`<g class="border"`) else panic("there's a border")
  tags = rest.cut_text("</g>").0.split_text("<text").list()
  tags[1..].map(tag => Text((tag.cut('>').1 else "").cut('<').0))
}

// Writes a number of halves.
fn halves(count: Int) -> Text { "{count / 2}{if count % 2 == 1 { ".5" } else { "" }}" }

// The pairs and the worth are in halves, and the expected words come from them and from counting.
fn expect_true_border(pairs: [(Few, Few)], worth: Int) {
  table_text = List.filled_by(pairs.size, i => "r{i},{halves(pairs[i].0)},{halves(pairs[i].1)}\n")
  svg = draw(plain.parse(table_text.join("")), Worth(amount.one * worth / 2))
  [_, verdict, worth_line, rounding_line, key] = border_lines(svg) else panic("it has five lines")

  losses = pairs.map(((before, after)) => max(before - after, 0))
  most = losses.max() else 0
  cause = match List.filled_by(pairs.size, i => i).filter(i => losses[i] == most) {
    [only] => "Main cause: r{only} ({halves(most)})."
    [first, second] => "Main causes: r{first} and r{second} ({halves(most)} each)."
    else => "{losses.count(loss => loss == most)} rows tie for main cause ({halves(most)} each)."
  }

  totals = "The goat ate {halves(losses.sum())} of {halves(pairs.sum(pair => Int(pair.0)))}."
  expect verdict
    == if most == 0 { "Nothing was lost, so there is no goat." } else { "{totals} {cause}" }

  patches = groups(svg, "patch")
  goat = patches.sum(tiles => tiles.size)
  size = " The goat is {goat.with_noun("tile", "tiles")}, each bitten from a shadow."
  expect worth_line == "One tile is worth {halves(worth)}.{if goat > 0 { size } else { "" }}"

  is_exact = groups(svg, "kept").map(tiles => tiles.size * worth)
      == pairs.map(((before, after)) => Int(min(before, after)))
    and patches.map(tiles => tiles.size * worth) == losses
  excess = goat * worth - losses.sum()
  rule = "Each count is rounded up or down by less than one tile."
  expect rounding_line == match excess.sign() {
    0 => if is_exact { "Nothing is rounded." } else { rule }
    1 => "{rule} The goat is {halves(excess)} over the true loss."
    _ if goat == 0 => "{rule} The loss is under half a tile, too little for a goat."
    else => "{rule} The goat is {halves(-excess)} under the true loss."
  }

  expect key.contains("gold fringe") == svg.contains("class='fringe'")
}

test "the border's figures agree with the table, and with the tiles" (pairs: Pairs, worth: Few) {
  expect_true_border(pairs, worth + 1)
}

test "the border is true of ties, of growth and of half a tile" {
  pairs: List<(Few, Few)> = [(4, each(0, 2, 4)), (4, each(2, 3, 5)), (3, each(1, 3))]
  expect_true_border(pairs, each(1, 4))
}

// The shape that's scratched at each place. No place has two.
fn marks(svg: Str) -> Map<(Int, Int), Text> {
  var found = Map<(Int, Int), Text>()
  for rest in svg.split_text("<path class='mark'").list()[1..] {
    for stroke in attribute(rest, "d").split('M').list()[1..] {
      (start, some(shape)) = stroke.cut('m') else panic("a mark has a shape")
      [x, y] = start.words().filter_map(word => word.to_int()) else panic("a mark has a place")
      expect not found.has((x, y))
      found[(x, y)] = shape
    }
  }

  found
}

// All that a reader has to go by, to tell whose a tile is.
data Look { color: Color, mark: Text? }

fn Look.matches(self, other: Look) -> Bool {
  @mark == other.mark and is_same_tint(@color, other.color)
}

fn looks(svg: Str, class: Str) -> List<List<Look>> {
  scratched = marks(svg)
  groups(svg, class).map(tiles => tiles.map(tile => Look {
    color: tile.color,
    mark: scratched.get((tile.x, tile.y)),
  }))
}

// Whether the first color is a wash of the second on white, whatever its mottle.
fn is_pale_of(pale: Color, tint: Color) -> Bool {
  (l, a, b) = pale.to_oklab()
  (_, tint_a, tint_b) = tint.to_oklab()
  l > 0.85 and (a - 0.15 * tint_a).hypot(b - 0.15 * tint_b - 0.005) < 0.008
}

// Every row has to keep a tile, for the rest to be compared with.
fn expect_traceable(svg: Str) {
  kept = looks(svg, "kept")
  bitten = looks(svg, "bitten")
  for at, patch in looks(svg, "patch") {
    own = kept[at][0]
    expect (kept[at] + patch).all(tile => tile.matches(own))
    expect bitten[at].all(tile => tile.mark == own.mark and is_pale_of(tile.color, own.color))
    for other, shadow in kept {
      if other != at { expect not patch.any(tile => tile.matches(shadow[0])) }
    }
  }
}

type Handful = Int where 0 <= it <= 6
type Rows = List<(Handful, Handful)> where 1 <= it.size <= 30

test "each of the goat's tiles has its own shadow's tint and mark, and no other's" (rows: Rows) {
  expect_traceable(svg_of(rows.map(((before, after)) => "row,{before + 1},{after + 1}\n").join("")))
}

test "the goat's tiles can be traced to their shadows through a dozen rounds of the tints" {
  expect_traceable(svg_of(List.filled_by(144, i => "row,{2 + i % 3},1\n").join("")))
}

test "two lesser patches, 120 rows apart, don't look like one that outgrows the main cause's" {
  coat = looks(svg_of("a,5,1\n" + "level,1,1\n".repeat(119) + "b,5,1\nmain,6,1"), "patch")
  expect not coat[0][0].matches(coat[120][0])
}

test "an eye on a marked tile has that mark for its pupil, in ink" {
  svg = svg_of("level,1,1\n".repeat(12) + "marked,2,1")
  expect_traceable(svg)
  expect svg.cut_text(`<g class="eye"`).1 is some(eye)
    and marks(eye).size == 1
    and attribute(eye, "stroke") == "{palette.ink}"
}

fn numbers_after(svg: Str, start: Str) -> List<F64> {
  (_, some(rest)) = svg.cut_text(start) else panic("there's no {start}")
  rest.cut('"').0.words().filter_map(word => word.to_float())
}

// The square is the first thing that's drawn after the paving's pattern.
fn expect_framed(svg: Str) {
  [left, top, width, height] = numbers_after(svg, `viewBox="`) else panic("a view has four numbers")
  [side] = numbers_after(svg, "</pattern>\n<rect width=\"") else panic("the square has a side")
  expect left < 0.0 and top < 0.0 and left + width > side and top + height > side
  for tile in (groups(svg, "kept") + groups(svg, "bitten") + groups(svg, "patch")).flat_map(
    group => group
  ) {
    expect min(tile.x, tile.y) >= 5 and F64(max(tile.x, tile.y) + 5) <= side
  }
}

test "every tile is on the square, and the square is inside the picture" (pairs: Pairs) {
  expect_framed(svg_of(pairs.map(((before, after)) => "row,{before},{after}\n").join("")))
}

test "every tile is in the frame, for one tile, a beast, or a border that's scaled up" {
  expect_framed(svg_of(each("a,1,0", "a,900,0\nb,1,0", "row,1,0\n".repeat(200))))
}

fn nearest_five(at: F64) -> Int { 5 * ((at / 5.0).round().to_int() else panic("it's a place")) }

// The places where a seam runs. Each is halfway between the middles of two tiles.
fn seam_places(svg: Str) -> List<(Int, Int)> {
  (_, some(rest)) = svg.cut_text("<path class='seam'") else return []
  attribute(rest, "d").split('M').list()[1..].map(strip => {
    [x, y, width, height, ..] = strip.split_in(ascii_set(" hvz"))
        .filter_map(word => word.to_float())
      else panic("a strip has a corner and a size")
    (nearest_five(x + width / 2.0), nearest_five(y + height / 2.0))
  })
}

// The most tiles that look like one patch at a glance, which goes by tints and seams but not marks.
fn biggest_patch(svg: Str) -> Int {
  parted = Set.of(seam_places(svg))
  tiles = groups(svg, "patch").flat_map(patch => patch)
  var unseen = Map.of(tiles, tile => ((tile.x, tile.y), tile.color)), most = 0
  for start in tiles {
    if unseen.swap_remove((start.x, start.y)) is none { continue }
    var frontier: List<(Int, Int)> = [(start.x, start.y)], size = 0
    while frontier.pop() is some((x, y)) {
      size += 1
      for (dx, dy) in [(5, 0), (0, 5), (-5, 0), (0, -5)] {
        next = (x + 2 * dx, y + 2 * dy)
        color = unseen.get(next) else continue
        if is_same_tint(color, start.color) and not parted.has((x + dx, y + dy)) {
          _ = unseen.swap_remove(next)
          frontier.push(next)
        }
      }
    }

    most = max(most, size)
  }

  most
}

test "Rye's 60 tiles and Baguette's 55 don't look like one patch, bigger than Muffin's 70" {
  svg = svg_of("""
    Rye,100,40
    Bun,60,60
    Bagel,80,75
    Scone,50,45
    Tart,50,45
    Muffin,150,80
    Brioche,40,30
    Focaccia,60,50
    Pretzel,60,55
    Eclair,40,35
    Strudel,60,55
    Crumpet,40,35
    Baguette,150,95
    """)
  expect biggest_patch(svg) == 70
}

test "Products 10 and 22 don't look like one patch, bigger than the main cause's 73" {
  before = [
    100, 134, 161, 188, 195, 160, 181, 89, 160, 180, 141, 78, 202, 173, 229, 211, 80, 191, 117, 250,
    161, 224, 222, 141, 245, 153, 133, 49, 166, 106,
  ]
  after = [
    92, 96, 121, 184, 194, 144, 167, 67, 126, 150, 101, 71, 183, 149, 228, 203, 56, 186, 116, 216,
    123, 175, 168, 95, 172, 145, 127, 45, 153, 79,
  ]
  svg = svg_of(List.filled_by(30, i => "Product {i},{before[i]},{after[i]}\n").join(""))
  expect biggest_patch(svg) == 73
}

// It goes by the colors that were drawn, and knows nothing of how tints are given out.
fn expect_parted(svg: Str) {
  var tiles = Map<(Int, Int), (Int, Color)>(), needed = List<(Int, Int)>()
  for owner, patch in groups(svg, "patch") {
    for tile in patch { tiles[(tile.x, tile.y)] = (owner, tile.color) }
  }

  for (x, y), (owner, color) in tiles {
    for (dx, dy) in [(5, 0), (0, 5)] {
      (other_owner, other_color) = tiles.get((x + 2 * dx, y + 2 * dy)) else continue
      if other_owner != owner and is_same_tint(color, other_color) { needed.push((x + dx, y + dy)) }
    }
  }

  expect seam_places(svg).sorted() == needed.sorted()
}

type Losses = List<(Handful, Handful, Handful)> where 2 <= it.size <= 4

// Only three of each dozen rows lose anything, so that patches of one tint often meet.
test "a seam runs wherever two rows of one tint meet, and nowhere else" (dozens: Losses) {
  rows = dozens.map(((a, b, c)) => "a,{a},0\nb,{b},0\n{"level,1,1\n".repeat(9)}c,{c},0\n")
  expect_parted(svg_of(rows.join("")))
}

test "seams run just where they're needed in a long table, and in a goat of one tint" {
  expect_parted(svg_of(List.filled_by(144, i => "row,{2 + i % 3},1\n").join("")))
  expect_parted(svg_of("row,{each(1, 2, 30)},0\n{"level,1,1\n".repeat(11)}".repeat(9)))
}

test "a table of 12 rows or fewer has no seam" {
  expect not svg_of("row,8,4\n".repeat(each(1, 2, 12))).contains("seam")
}

test "a seam is white, and the goat's grout is dark" {
  svg = svg_of("a,1,0\n{"level,1,1\n".repeat(11)}b,1,0")
  (_, some(goat)) = svg.cut_text(`<g class="goat">`) else panic("there's a goat")
  (_, some(seam)) = goat.cut_text("<path class='seam'") else panic("there's a seam")
  expect colors.parse(attribute(goat, "fill")) is some(grout) and grout.to_oklab().0 < 0.35
  expect colors.parse(attribute(seam, "fill")) is some(line) and line.to_oklab().0 > 0.95
}
