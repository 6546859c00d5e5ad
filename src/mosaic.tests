import ./amount
import ./figures

fn mosaic_of(table_text: Str) -> Mosaic { Mosaic(figures.parse(table_text).rows, amount.one) }
fn goat_of(mosaic: Mosaic) -> Area { grid.bounds(mosaic.lots.flat_map(lot => lot.patch)) }

test "a good month gets a tiny kid, and a terrible one a beast, in the same square" {
  good = mosaic_of("a,500,490\nb,300,295")
  terrible = mosaic_of("a,500,240\nb,300,200")
  expect good.lots.map(lot => lot.stall) == terrible.lots.map(lot => lot.stall)
  expect 4 * goat_of(good).height < good.clearing.height
  expect goat_of(terrible).height == terrible.clearing.height - 2
}

test "the goat stands in the middle, however much it ate" {
  mosaic = mosaic_of("a,200,{each(0, 100, 199)}\nb,0,4")
  body = goat_of(mosaic)
  expect (body.x + body.right() - mosaic.side).abs() <= 1
  expect (body.y + body.bottom() - mosaic.side).abs() <= 1
  expect body.width < mosaic.clearing.width and body.height < mosaic.clearing.height
}

test "a table of zeros has stalls and no goat" {
  mosaic = mosaic_of("a,0,0\nb,0,0")
  expect mosaic.lots.size == 2 and mosaic.eye is none
}

// The sizes of the pieces of each row's patch.
fn pieces_of(mosaic: Mosaic) -> List<List<Int>> {
  mosaic.lots.map(lot => grid.pieces(lot.patch).map(piece => piece.size))
}

test "the main cause's patch isn't split into pieces that are smaller than another's" {
  expect pieces_of(mosaic_of("a,178,125\nb,169,118\nc,175,168\nd,115,105\ne,379,327"))[0] == [53]
}

type Loss = Int where 0 <= it <= 60
type Losses = List<Loss> where 1 <= it.size <= 8

test "the biggest piece of the coat is a main cause's, however it's rounded" (losses: Losses) {
  rows = figures.parse(losses.map(loss => "row,70,{70 - loss}\n").join("")).rows
  pieces = pieces_of(Mosaic(rows, Worth(amount.one * each(1, 7))))
  if pieces.flat_map(sizes => sizes).max() is some(biggest) {
    expect any i, sizes in pieces { sizes == [biggest] and losses.max() == losses[i] }
  }
}
