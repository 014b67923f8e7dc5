// What the tests of corners share.

import ./chain { Chain }
import ./grid { Cell, Connectivity }
import ./helpers { cells_at, cells_through }

pub fn corner_cells(chain: Chain) -> List<Cell> {
  chain.corners().map(corner => chain.cells[corner.index])
}

// Returns a cell's image under one of the grid's eight turns and reflections.
pub fn image(cell: Cell, symmetry: Int) -> Cell {
  (x, y) = if symmetry < 4 { (cell.x, cell.y) } else { (cell.y, cell.x) }
  cells_at([(x, y), (-y, x), (-x, -y), (y, -x)])[symmetry % 4]
}

// Expects a stroke to have just these corners, each given as its x, its y and its turn to a tenth
// of a degree. That has to hold however the stroke is turned or mirrored, and from either end.
pub fn expect_exactly(
  points: [(Int, Int)],
  connectivity: Connectivity,
  expected: [(Int, Int, F64)],
) {
  for symmetry in 0..8 {
    cells = cells_through(points, connectivity).map(cell => image(cell, symmetry))
    for is_forward in [true, false] {
      chain = Chain.open(if is_forward { cells } else { cells.reversed() }, connectivity)
      sign = if is_forward == (symmetry < 4) { 1.0 } else { -1.0 }
      found = chain.corners().map(corner => {
        (chain.cell(corner.index), (sign * corner.turn.to_degrees() * 10.0).round() / 10.0)
      })

      wanted = expected.map(((x, y, degrees)) => (image(Cell(x, y), symmetry), degrees))
      expect found == if is_forward { wanted } else { wanted.reversed() }
    }
  }
}
