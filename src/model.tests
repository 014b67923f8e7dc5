// What "straight" means, worked out by brute force from the spec's words.

import ./grid { Cell, Connectivity }
import ./helpers { has_no_gap }

// Returns the width of the narrowest band that holds a chain, or none if it isn't straight. A chain
// that comes back to a cell isn't, even if it stays in a band.
pub fn narrowest_width(cells: [Cell], connectivity: Connectivity) -> Int? {
  if not has_no_gap(cells, connectivity) or Set.of(cells).size < cells.size { return none }

  // Opposite slopes have the same bands, so half of the slopes will do.
  for width in 1..=cells.size + 1 {
    for n in -width..=width {
      found = match connectivity {
        :eight => spread(cells, width, n) < width or spread(cells, n, width) < width
        :four => spread(cells, width - n.abs(), n) < width
      }

      if found { return width }
    }
  }

  none
}

fn spread(cells: [Cell], dx: Int, dy: Int) -> Int {
  var least = Int.max_value(), most = Int.min_value()
  for cell in cells {
    least = min(least, dx * cell.y - dy * cell.x)
    most = max(most, dx * cell.y - dy * cell.x)
  }

  most - least
}
