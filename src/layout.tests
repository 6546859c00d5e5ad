fn overlap(a: Area, b: Area) -> Bool {
  a.x < b.right() and b.x < a.right() and a.y < b.bottom() and b.y < a.bottom()
}

fn expect_sound(shadows: [Size], clearing: Size) {
  layout = Layout(shadows, clearing)
  expect 2 * layout.clearing.x + clearing == layout.side
  var taken: List<Area> = [layout.clearing]
  for at, areas in layout.stall_areas {
    expect areas.shadow
      == Area { ..areas.awning, y: areas.awning.bottom(), height: areas.shadow.height }
    expect areas.shadow.width * areas.shadow.height >= shadows[at]

    whole = Area { ..areas.sign, height: areas.fringe.bottom() - areas.sign.y }
    expect whole.x >= 0 and whole.y >= 0 and max(whole.right(), whole.bottom()) <= layout.side
    expect not taken.any(other => overlap(whole, other))
    taken.push(whole)
  }
}

test "each shadow is right under its awning, and clear of all else" (
  shadows: List<u16>,
  clearing: u8,
) {
  expect_sound(shadows.map(tiles => Size(tiles)), Int(clearing) + 1)
}

test "one huge stall, or hundreds of small ones, find room" {
  expect_sound([1_000_000, 0, 1], 1200)
  expect_sound(List.filled_by(300, i => Size(i % 50)), 90)
}

test "four like stalls take a side each" {
  layout = Layout([200, 200, 200, 200], 35)
  [top, bottom, left, right] = layout.stall_areas else panic("there are four")
  expect top.fringe.bottom() <= layout.clearing.y and bottom.sign.y >= layout.clearing.bottom()
  expect left.sign.right() <= layout.clearing.x and right.sign.x >= layout.clearing.right()
}
