// Small goats, drawn by hand, since a smooth pose comes out as a blot in so few tiles.
import ./grid { Cell }

// The drawings go from small to large, with a blank line between them. Each has an eye (@) and the
// tiles that it needs (#), and then takes the tiles marked 1 to 9, in order, as far as they last.
const drawings: [u8] = embed "kids.txt"
const order = "@#123456789"

// Returns the cells of a kid, with the eye first, or none if no drawing has that many.
pub fn cells(tiles: Size) -> List<Cell>? {
  claim if result is some(found) { found.size == tiles }

  for drawing in (drawings.utf8() else panic("the drawings are text")).split_text("\n\n") {
    marked = marked_cells(drawing)
    if tiles <= marked.size { return copy marked[..tiles] }
  }

  none
}

fn marked_cells(drawing: Str) -> List<Cell> {
  var marked = List<Cell>()
  for wanted in order.bytes {
    for y, line in drawing.lines() {
      for x, mark in line.bytes {
        if mark == wanted { marked.push(Cell { x, y }) }
      }
    }
  }

  marked
}

test "each drawing can be finished with one more tile than the last one holds" {
  var held = 0
  for drawing in (drawings.utf8() else panic("the drawings are text")).split_text("\n\n") {
    expect drawing.count("@") == 1
    expect drawing.count("#") <= held
    held = marked_cells(drawing).size
  }
}
