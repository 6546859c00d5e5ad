fn sketch(shadow: Shadow, area: Area) -> List<Text> {
  List.filled_by(area.height, y => {
    List
      .filled_by(area.width, x => {
        cell = Cell { x: area.x + x, y: area.y + y }
        if shadow.kept.has(cell) { "#" } else if shadow.bitten.has(cell) { "o" } else { "." }
      })
      .join("")
  })
}

test "a small loss is one round bite from the edge" {
  area = Area { x: 3, y: 7, width: 10, height: 6 }
  expect sketch(Shadow(Count { kept: 42, bitten: 14 }, area, 1), area) == [
    "##########",
    "##########",
    "##########",
    "####oooo##",
    "###ooooo##",
    "..#ooooo..",
  ]
}

test "a heavy loss still leaves a scalloped edge" {
  area = Area { x: 0, y: 0, width: 20, height: 10 }
  expect sketch(Shadow(Count { kept: 60, bitten: 140 }, area, 1), area) == [
    "####################",
    "####################",
    "###ooooo#####oooo###",
    "##ooooooo###ooooooo#",
    "#ooooooooo#ooooooooo",
    "#ooooooooooooooooooo",
    "oooooooooooooooooooo",
    "oooooooooooooooooooo",
    "oooooooooooooooooooo",
    "oooooooooooooooooooo",
  ]
}

test "biting moves no tile, and every tile stays in the area" (kept: u8, bitten: u8, seed: Int) {
  tiles = Int(kept) + Int(bitten)
  area = Area { x: -4, y: 9, width: 15, height: tiles.ceil_div(15) }
  whole = Shadow(Count { kept: tiles, bitten: 0 }, area, seed).kept
  nibbled = Shadow(Count { kept, bitten }, area, seed)
  expect Set.of(nibbled.kept + nibbled.bitten) == Set.of(whole)
  expect Set.of(whole).size == tiles
  expect whole.all(cell => -4 <= cell.x < 11 and 9 <= cell.y < 9 + area.height)
}

// Tooth marks on all four sides would leave too little of it to count.
test "no tile is left alone in the middle of a bite" (
  kept: u16,
  bitten: u16,
  fives: u8,
  seed: Int,
) {
  count = Count { kept: kept % 500, bitten: bitten % 500 }
  width = 10 + 5 * (Int(fives) % 12)
  shadow = Shadow(count, Area { x: 0, y: 0, width, height: count.shadow().ceil_div(width) }, seed)
  gone = Set.of(shadow.bitten)
  expect not shadow.kept.any(cell => cell.neighbors()[..4].all(side => gone.has(side)))
}
