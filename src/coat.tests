import ./goat { Goat }

type Sizes = List<u8> where it.size <= 5

test "the patches have the sizes asked for, and cover the goat" (drawn: Sizes) {
  sizes = drawn.map(size => Size(size % 32))
  cells = Goat(Size(sizes.sum()), 0.5).cells
  coat = patches(cells, sizes, none)
  expect coat.map(patch => patch.size) == sizes.map(size => Int(size))
  expect Set.of(coat.flat_map(patch => patch)) == Set.of(cells)
}

test "a typical coat has one piece for each cause" {
  coat = patches(Goat(600, 0.5).cells, [90, 300, 0, 12, 140, 58], 1)
  expect coat.map(patch => grid.pieces(patch).size) == [1, 1, 0, 1, 1, 1]
}

test "whichever patch is to be whole is in one piece" (drawn: Sizes, chosen: u8) {
  sizes = drawn.map(size => Size(size % 64)) + [7]
  whole = Int(chosen) % sizes.size
  cells = Goat(Size(sizes.sum()), 0.5).cells
  coat = patches(cells, sizes, whole)
  expect grid.pieces(coat[whole]).size == min(sizes[whole], 1)
  expect Set.of(coat.flat_map(patch => patch)) == Set.of(cells)
}

test "a cross can't be cut into two whole halves, but either one can be whole" {
  var cross: List<Cell> = [Cell { x: 0, y: 0 }]
  for i in 1..=5 {
    for (x, y) in [(i, i), (i, -i), (-i, i), (-i, -i)] { cross.push(Cell { x, y }) }
  }

  whole = each(0, 1)
  coat = patches(cross, [10, 11], whole)
  expect grid.pieces(coat[whole]).size == 1 and grid.pieces(coat[1 - whole]).size > 1
}
