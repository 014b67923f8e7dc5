// A straight line on the grid is a band: the cells between two parallel edges.

import ./grid { Cell, Connectivity, Offset }
import ./straight { norm, strip_of_band, vector }

// The cells for which `0 <= slope.dx * y - slope.dy * x - low < width()`. That's just thick enough
// for them to form an endless chain.
pub data Band { slope: Offset, low: i128, connectivity: Connectivity }

// Returns the band that has a cell on its low edge.
internal fn band_from(cell: Cell, slope: Offset, connectivity: Connectivity) -> Band {
  Band { slope, low: level(slope, cell), connectivity }
}

// Returns how many parallel lines of cells the band has. It's also the number of steps after which
// the band's pattern repeats.
pub fn Band.width(self) -> Int {
  claim result == norm(vector(@slope), @connectivity)

  @connectivity.length(@slope)
}

pub fn Band.holds(self, cell: Cell) -> Bool {
  claim result == strip_of_band(self).holds(cell, @connectivity)
  claim never panics

  here = level(@slope, cell)
  here - @width() < @low <= here
}

// Returns which of those lines a cell is on, counting from 0 at the low edge.
internal fn Band.depth(self, cell: Cell) -> i128 { level(@slope, cell) - @low }

fn level(slope: Offset, cell: Cell) -> i128 { i128(slope.dx) * cell.y - i128(slope.dy) * cell.x }
