// Divides the goat into patches of exact sizes.
import math { tau }
import ./grid { Cell }

// Returns a patch of each size.
pub fn patches(take cells: List<Cell>, sizes: [Size]) -> List<List<Cell>> {
  proved require sizes.sum() == cells.size
  claim result.size == sizes.size and every i in 0..sizes.size { result[i].size == sizes[i] }

  // The patches use each of the goat's cells, and use it once.
  claim every cell: Cell {
    result.sum(patch => patch.count_of(cell)) == (old cells).count_of(cell)
  }

  if sizes.is_empty() { return [] }
  if sizes.size == 1 { return [cells] }

  half = sizes.size / 2
  front_size = sizes[..half].sum()
  sweep = best_sweep(cells, front_size)
  cells.sort_by(cell => depth(cell, sweep))
  back = cells.split_off(front_size)
  patches(cells, sizes[..half]) + patches(back, sizes[half..])
}

// A wavy line, which sweeps across the cells and cuts them in two.
data Sweep { across: F64, down: F64, wavelength: F64 }

const directions = 12

// Prefers the cut that leaves each side in one piece, and then the one with the shortest seam.
fn best_sweep(cells: [Cell], front_size: Size) -> Sweep {
  sweeps = List.filled_by(directions, i => {
    angle = tau * (F64(i) + 0.3) / F64(directions)
    Sweep {
      across: angle.cos(),
      down: angle.sin(),
      wavelength: 4.0 + 0.45 * F64(cells.size).sqrt(),
    }
  })

  sweeps.min_by(sweep => {
    sorted = cells.sorted_by(cell => depth(cell, sweep))
    flaws(sorted[..front_size], sorted[front_size..])
  }) else panic("there are several directions")
}

// How far the line travels before it reaches the cell.
fn depth(cell: Cell, sweep: Sweep) -> F64 {
  ahead = F64(cell.x) * sweep.across + F64(cell.y) * sweep.down
  aside = F64(cell.x) * sweep.down - F64(cell.y) * sweep.across
  ahead + 0.13 * sweep.wavelength * (tau * aside / sweep.wavelength).sin()
}

// Returns the number of pieces, and the length of the seam.
fn flaws(front: [Cell], back: [Cell]) -> (Int, Int) {
  behind = Set.of(back)
  seam = front.count(cell => cell.neighbors().any(neighbor => behind.has(neighbor)))
  (grid.count_pieces(front) + grid.count_pieces(back), seam)
}
