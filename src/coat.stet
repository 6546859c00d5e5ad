// Divides the goat into patches of exact sizes.
import math { tau }
import ./grid { Cell }

// Returns a patch of each size. The cells are in one piece, and so is the patch at index `whole`.
// Others may come in pieces, since a leg or a horn can't always be shared out.
pub fn patches(take cells: List<Cell>, sizes: [Size], whole: Int?) -> List<List<Cell>> {
  proved require sizes.sum() == cells.size
  claim result.size == sizes.size and every i in 0..sizes.size { result[i].size == sizes[i] }

  // The patches use each of the goat's cells, and use it once.
  claim every cell: Cell {
    result.sum(patch => patch.count_of(cell)) == (old cells).count_of(cell)
  }

  if sizes.is_empty() { return [] }
  if sizes.size == 1 { return [cells] }

  half = sizes.size / 2
  front_size = sizes[..half].sum()
  sweep = best_sweep(cells, front_size)
  cells.sort_by(cell => depth(cell, sweep))

  // The side that will hold the whole patch has to be in one piece after every cut.
  var front_whole: Int? = none, back_whole: Int? = none
  if whole is some(at) and at < half {
    front_whole = at
    join_front(edit cells, front_size)
  } else if whole is some(at) {
    back_whole = at - half
    cells.reverse()
    join_front(edit cells, cells.size - front_size)
    cells.reverse()
  }

  back = cells.split_off(front_size)
  patches(cells, sizes[..half], front_whole) + patches(back, sizes[half..], back_whole)
}

// Reorders cells that are in one piece, so that the first `count` of them are too. If they aren't
// already, their largest piece grows by the earliest cells that touch it.
fn join_front(edit cells: List<Cell>, count: Size) {
  claim is_permutation(cells, old cells)

  pieces = grid.pieces(cells[..count])
  if pieces.size <= 1 { return }

  largest = pieces.max_by(piece => piece.size) else panic("there are several")
  var unreached = Map<Cell, Int>(), frontier = Heap<Int>(), joined = Set<Cell>()
  for at, cell in cells { unreached[cell] = at }
  frontier.push(unreached.swap_remove(largest[0]) else panic("it's one of the cells"), is_earlier)
  for _ in 0..count {
    cell = cells[frontier.pop(is_earlier) else panic("the cells are in one piece")]
    _ = joined.add(cell)
    for neighbor in cell.neighbors() {
      if unreached.swap_remove(neighbor) is some(at) { frontier.push(at, is_earlier) }
    }
  }

  cells.sort_by(cell => not joined.has(cell))
}

fn is_earlier(a: Int, b: Int) -> Bool { a < b }

// A wavy line, which sweeps across the cells and cuts them in two.
data Sweep { across: F64, down: F64, wavelength: F64 }

const directions = 12

// Prefers the cut that leaves each side in one piece, and then the shortest.
fn best_sweep(cells: [Cell], front_size: Size) -> Sweep {
  sweeps = List.filled_by(directions, i => {
    angle = tau * (F64(i) + 0.3) / F64(directions)
    Sweep {
      across: angle.cos(),
      down: angle.sin(),
      wavelength: 4.0 + 0.45 * F64(cells.size).sqrt(),
    }
  })

  sweeps.min_by(sweep => {
    sorted = cells.sorted_by(cell => depth(cell, sweep))
    flaws(sorted[..front_size], sorted[front_size..])
  }) else panic("there are several directions")
}

// How far the line travels before it reaches the cell.
fn depth(cell: Cell, sweep: Sweep) -> F64 {
  ahead = F64(cell.x) * sweep.across + F64(cell.y) * sweep.down
  aside = F64(cell.x) * sweep.down - F64(cell.y) * sweep.across
  ahead + 0.13 * sweep.wavelength * (tau * aside / sweep.wavelength).sin()
}

// Returns the number of pieces, and the length of the cut.
fn flaws(front: [Cell], back: [Cell]) -> (Int, Int) {
  behind = Set.of(back)
  cut_length = front.count(cell => cell.neighbors().any(neighbor => behind.has(neighbor)))
  (grid.pieces(front).size + grid.pieces(back).size, cut_length)
}
