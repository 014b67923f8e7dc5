// What "straight", "fits" and "dashed" mean, worked out by brute force from the rules' words.

import ./chain { Chain }
import ./dashes { Dashes }
import ./grid { Cell, Connectivity }
import ./helpers { has_no_gap }
import ./polyline { Polyline }
import ./segment { Segment }

// Returns the width of the narrowest band that holds a chain, or none if it isn't straight. A chain
// that comes back to a cell isn't, even if it stays in a band.
pub fn narrowest_width(cells: [Cell], connectivity: Connectivity) -> Int? {
  if not has_no_gap(cells, connectivity) or Set.of(cells).size < cells.size { return none }

  // Opposite slopes have the same bands, so half of the slopes will do.
  for width in 1..=cells.size + 1 {
    for n in -width..=width {
      found = match connectivity {
        :eight => spread(cells, width, n) < width or spread(cells, n, width) < width
        :four => spread(cells, width - n.abs(), n) < width
      }

      if found { return width }
    }
  }

  none
}

fn spread(cells: [Cell], dx: Int, dy: Int) -> Int {
  var least = Int.max_value(), most = Int.min_value()
  for cell in cells {
    least = min(least, dx * cell.y - dy * cell.x)
    most = max(most, dx * cell.y - dy * cell.x)
  }

  most - least
}

// Whether two lists of cells can be walked together. It tries every pair of positions.
pub fn can_walk_together(ours: [Cell], theirs: [Cell], tolerance: Int) -> Bool {
  // Which of their cells can be reached beside our last one.
  var before = List.filled(theirs.size, false)
  for i, a in ours {
    var reached = List<Bool>()
    for j, b in theirs {
      has_way_in = (i == 0 and j == 0) or before[j] or (j > 0 and (before[j - 1] or reached[j - 1]))
      reached.push(has_way_in and max((a.x - b.x).abs(), (a.y - b.y).abs()) <= tolerance)
    }

    before = reached
  }

  before.last() else ours.is_empty()
}

pub fn piece_fits(chain: Chain, from: Int, to: Int, tolerance: Int) -> Bool {
  piece = if from < to {
    copy chain.cells[from..=to]
  } else {
    chain.cells[from..] + chain.cells[..=to]
  }

  segment = Segment(chain.cells[from], chain.cells[to], chain.connectivity)
  can_walk_together(piece, segment.cells().list(), tolerance)
}

// Keeps a dash's cells, skips a gap's, and so on in turn, from the first cell.
pub fn counted_off(cells: [Cell], dashes: Dashes) -> List<Cell> {
  var kept = List<Cell>(), rest = cells
  while not rest.is_empty() {
    kept.extend(rest.first_items(dashes.dash))
    rest = rest[min(dashes.dash, rest.size)..]
    rest = rest[min(dashes.gap, rest.size)..]
  }

  kept
}

// Counts a polyline's cells off from the end, or the way round, that README.md gives.
pub fn dashed_polyline(shape: Polyline, dashes: Dashes) -> List<Cell> {
  cells = shape.cells().list()
  if cells.is_empty() { return [] }

  var way = cells.map(cell => (cell.x, cell.y))
  var route = shape.vertices.map(vertex => (vertex.x, vertex.y))
  if shape.is_closed {
    way.push(way[0])
    route.push(route[0])
  }

  route.dedup()
  way_back = way.reversed()

  // Each way is compared at its first cell, and for 1,000 steps after that.
  (there, back) = (way.first_items(1001), way_back.first_items(1001))
  runs_forward = if there[0] != back[0] {
    there[0] < back[0]
  } else if there != back {
    there > back
  } else {
    route >= route.reversed()
  }

  if runs_forward { return counted_off(cells, dashes) }
  if not shape.is_closed { return counted_off(cells.reversed(), dashes).reversed() }
  kept = counted_off([cells[0]] + cells[1..].reversed(), dashes)
  [kept[0]] + kept[1..].reversed()
}
