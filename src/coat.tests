import ./goat { Goat }

type Sizes = List<u8> where it.size <= 5

test "the patches have the sizes asked for, and cover the goat" (drawn: Sizes) {
  sizes = drawn.map(size => Size(size % 32))
  cells = Goat(Size(sizes.sum()), 0.5).cells
  coat = patches(cells, sizes)
  expect coat.map(patch => patch.size) == sizes.map(size => Int(size))
  expect Set.of(coat.flat_map(patch => patch)) == Set.of(cells)
}

test "a typical coat has one piece for each cause" {
  coat = patches(Goat(600, 0.5).cells, [90, 300, 0, 12, 140, 58])
  expect coat.map(patch => grid.count_pieces(patch)) == [1, 1, 0, 1, 1, 1]
}
