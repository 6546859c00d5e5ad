import ./grid

fn expect_whole_goat(tiles: Size, age: Age) {
  goat = Goat(tiles, age)
  expect Set.of(goat.cells).size == tiles
  expect grid.pieces(goat.cells).size == 1
  expect goat.eye is some(eye) and goat.cells.has(eye)
}

test "a goat of any size has that many different cells, in one piece, with an eye" {
  for tiles in 1..=160 { expect_whole_goat(tiles, 0.5) }
  expect_whole_goat(each(161, 500, 1500), each(0.0, 1.0))
}

test "a goat keeps its proportions, with room between its legs" {
  tiles: Size = each(150, 400, 1500)
  area = grid.bounds(Goat(tiles, each(0.0, 1.0)).cells)
  expect 2 * tiles < area.width * area.height < 4 * tiles
  expect 2 * area.width < 3 * area.height < 4 * area.width
}

test "no loss, no goat" { expect Goat(0, 0.0) == Goat { cells: [], eye: none } }
