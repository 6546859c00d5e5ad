import ./amount
import ./plain

fn mosaic_of(table_text: Str) -> Mosaic { Mosaic(plain.parse(table_text).stalls, amount.one) }
fn goat_of(mosaic: Mosaic) -> Area { grid.bounds(mosaic.lots.flat_map(lot => lot.patch)) }

test "a good month gets a tiny kid, and a terrible one a beast, in the same square" {
  good = mosaic_of("a,500,490\nb,300,295")
  terrible = mosaic_of("a,500,240\nb,300,200")
  expect good.lots.map(lot => lot.areas) == terrible.lots.map(lot => lot.areas)
  expect 4 * goat_of(good).height < good.clearing.height
  expect goat_of(terrible).height == terrible.clearing.height - 2
}

test "the goat stands in the middle, however much it ate" {
  mosaic = mosaic_of("a,200,{each(0, 100, 199)}\nb,0,4")
  body = goat_of(mosaic)
  expect (body.x + body.right() - mosaic.side).abs() <= 1
  expect (body.y + body.bottom() - mosaic.side).abs() <= 1
  expect body.width < mosaic.clearing.width and body.height < mosaic.clearing.height
}

test "a table of zeros has stalls and no goat" {
  mosaic = mosaic_of("a,0,0\nb,0,0")
  expect mosaic.lots.size == 2 and mosaic.eye is none
}

// The sizes of the pieces of each stall's patch.
fn pieces_of(mosaic: Mosaic) -> List<List<Int>> {
  mosaic.lots.map(lot => grid.pieces(lot.patch).map(piece => piece.size))
}

test "the main cause's patch isn't split into pieces that are smaller than another's" {
  expect pieces_of(mosaic_of("a,178,125\nb,169,118\nc,175,168\nd,115,105\ne,379,327"))[0] == [53]
}

type Loss = Int where 0 <= it <= 60
type Losses = List<Loss> where 1 <= it.size <= 8

test "the biggest piece of the coat is a main cause's, however it's rounded" (losses: Losses) {
  stalls = plain.parse(losses.map(loss => "row,70,{70 - loss}\n").join("")).stalls
  pieces = pieces_of(Mosaic(stalls, Worth(amount.one * each(1, 7))))
  if pieces.flat_map(sizes => sizes).max() is some(biggest) {
    expect any i, sizes in pieces { sizes == [biggest] and losses.max() == losses[i] }
  }
}

fn corner(area: Area) -> Cell { Cell { x: area.right() - 1, y: area.bottom() - 1 } }

test "a tile that's out of place is noticed" {
  Mosaic { side, lots, clearing, .. } = mosaic_of("a,30,20\nb,5,9")
  other = lots[1].areas
  (cell, fault) = each(
    (Cell { x: side, y: 0 }, "a tile is outside the square"),
    (Cell { x: 0, y: -1 }, "a tile is outside the square"),
    (lots[1].kept[0], "two tiles share a cell"),
    (lots[0].bitten[0], "two tiles share a cell"),
    (corner(other.sign), "a stall covers a tile"),
    (corner(other.awning), "a stall covers a tile"),
    (corner(other.fringe), "a stall covers a tile"),
  )

  expect fault_in(lots, side) is none
  expect fault_in([Lot { ..lots[0], patch: [cell] }, lots[1]], side) == fault
  expect fault_in([Lot { ..lots[0], kept: [corner(clearing)] }], side)
    == "a tile has strayed from its shadow"
}
