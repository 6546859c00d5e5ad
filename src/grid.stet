// Places on the mosaic's grid, which has one tile in each cell. y runs down the page.

pub data Cell { x: Int, y: Int }

pub fn Cell.plus(self, other: Cell) -> Cell { Cell { x: @x + other.x, y: @y + other.y } }

// The eight cells that share a side or a corner with this one.
pub fn Cell.neighbors(self) -> [Cell; 8] {
  [
    @step(1, 0),
    @step(0, 1),
    @step(-1, 0),
    @step(0, -1),
    @step(1, 1),
    @step(-1, 1),
    @step(-1, -1),
    @step(1, -1),
  ]
}

fn Cell.step(self, right: Int, down: Int) -> Cell { Cell { x: @x + right, y: @y + down } }

pub data Area { x: Int, y: Int, width: Int, height: Int }

pub fn Area.right(self) -> Int { @x + @width }
pub fn Area.bottom(self) -> Int { @y + @height }
pub fn Area.has(self, cell: Cell) -> Bool { @x <= cell.x < @right() and @y <= cell.y < @bottom() }

pub fn Area.cells(self) -> List<Cell> {
  List.filled_by(@width * @height, i => Cell { x: @x + i % @width, y: @y + i / @width })
}

// The smallest area that holds all the cells.
pub fn bounds(cells: [Cell]) -> Area {
  first = cells.first() else return Area { x: 0, y: 0, width: 0, height: 0 }
  var low = first, high = first
  for cell in cells {
    low = Cell { x: min(low.x, cell.x), y: min(low.y, cell.y) }
    high = Cell { x: max(high.x, cell.x), y: max(high.y, cell.y) }
  }

  Area { x: low.x, y: low.y, width: high.x - low.x + 1, height: high.y - low.y + 1 }
}

// The separate pieces that the cells form. A shared corner joins two cells.
pub fn pieces(cells: [Cell]) -> List<List<Cell>> {
  var unvisited = Set.of(cells), found = List<List<Cell>>()
  for start in cells {
    if not unvisited.swap_remove(start) { continue }
    var piece = List<Cell>(), frontier: List<Cell> = [start]
    while frontier.pop() is some(cell) {
      piece.push(cell)
      for neighbor in cell.neighbors() {
        if unvisited.swap_remove(neighbor) { frontier.push(neighbor) }
      }
    }

    found.push(piece)
  }

  found
}

test "cells are one piece if they touch, even at a corner" {
  cells = [Cell { x: 0, y: 0 }, Cell { x: 1, y: -1 }, Cell { x: 3, y: 0 }]
  expect pieces(cells) == [[cells[0], cells[1]], [cells[2]]]
  expect bounds(cells) == Area { x: 0, y: -1, width: 4, height: 2 }
}
