// What several modules' tests share.

import random
import ./chain { Chain }
import ./clip { Rect }
import ./dashes { Dashes }
import ./grid { Cell, Connectivity, max_coordinate, min_coordinate }
import ./polyline { Polyline }
import ./segment { Segment }

pub const lowest = Cell(min_coordinate, min_coordinate)
pub const highest = Cell(max_coordinate, max_coordinate)

pub fn cells_at(points: [(Int, Int)]) -> List<Cell> { points.map(((x, y)) => Cell(x, y)) }

pub const far = 2_000_000_000

// A polyline with far too many cells to list.
pub const strip = Polyline.closed(cells_at([(-far, 0), (far, 0), (far, 1), (-far, 1)]))

// Returns every cell that's at most `reach` from the origin in both x and y.
pub fn square(reach: Int) -> List<Cell> {
  var cells = List<Cell>()
  for y in -reach..=reach {
    for x in -reach..=reach { cells.push(Cell(x, y)) }
  }

  cells
}

pub fn are_neighbors(a: Cell, b: Cell, connectivity: Connectivity) -> Bool {
  squared = i128(a.x - b.x) * (a.x - b.x) + i128(a.y - b.y) * (a.y - b.y)
  squared == 1 or (squared == 2 and connectivity == :eight)
}

pub fn has_no_gap(cells: [Cell], connectivity: Connectivity) -> Bool {
  for i in 1..cells.size {
    if not are_neighbors(cells[i - 1], cells[i], connectivity) { return false }
  }

  true
}

// A coordinate of a grid that's small enough for generated shapes to overlap.
pub type Near = Int where -12 <= it <= 12

pub fn only_inside(cells: [Cell], rect: Rect) -> List<Cell> {
  cells.filter(
    c => c.x >= rect.min.x and c.x <= rect.max.x and c.y >= rect.min.y and c.y <= rect.max.y
  )
}

// Returns each pairing of some short, long and endless dashes and gaps.
pub fn patterns() -> List<Dashes> {
  var pairs = List<Dashes>()
  for dash in [1, 2, 3, 11, Int.max_value()] {
    for gap in [0, 1, 2, 5, 19, Int.max_value()] { pairs.push(Dashes(dash, gap)) }
  }

  pairs
}

// Returns the cells of the segments that join some points, one after another.
pub fn cells_through(points: [(Int, Int)], connectivity: Connectivity) -> List<Cell> {
  vertices = cells_at(points)
  var cells = copy vertices.first_items(1)
  for i in 1..vertices.size {
    cells.extend(Segment(vertices[i - 1], vertices[i], connectivity).cells().list()[1..])
  }

  cells
}

// The steps to a cell's neighbors, turning from the x axis toward the y axis.
const compass = [(1, 0), (1, 1), (0, 1), (-1, 1), (-1, 0), (-1, -1), (0, -1), (1, -1)]

// Traces the edge of a filled shape that holds (0, 0) and its neighbors, going from greater x
// toward greater y. With diagonal steps, that's the cells that share a side with a cell outside.
pub fn outline(connectivity: Connectivity, is_filled: fn(Int, Int) -> Bool) -> List<Cell> {
  var start = Cell(0, 0)
  while is_filled(start.x + 1, 0) { start = Cell(start.x + 1, 0) }

  var cells: List<Cell> = [start], heading = 2
  loop {
    // Face outward, and turn until the way is filled.
    here = cells[cells.size - 1]
    heading = (heading + 6) % 8
    while not is_filled(here.x + compass[heading].0, here.y + compass[heading].1) {
      heading = (heading + if connectivity == :four { 2 } else { 1 }) % 8
    }

    next = Cell(here.x + compass[heading].0, here.y + compass[heading].1)
    if cells.size > 1 and here == start and next == cells[1] { return copy cells[..cells.size - 1] }
    cells.push(next)
  }
}

pub fn chain_of(cells: [Cell], connectivity: Connectivity, is_closed: Bool) -> Chain {
  if is_closed { Chain.closed(cells, connectivity) } else { Chain.open(cells, connectivity) }
}

// Returns all of a loop's cells, begun at another index. If `way` is -1, they go the other way.
pub fn cells_from(ring: Chain, start: Int, way: Int = 1) -> List<Cell> {
  List.filled_by(ring.size(), i => ring.cell(start + way * i))
}

// Returns a chain of up to `most_sides` strokes. They're tiny in some chains and long in others,
// and often cross or go back over each other.
pub fn scribble(edit rng: random.Rng, most_sides: Int) -> Chain {
  connectivity = Connectivity.all[rng.below(2)]
  is_closed = rng.below(2) == 0
  (wide, tall) = ([1, 2, 5, 12][rng.below(4)], [0, 1, 2, 8][rng.below(4)])
  drift = rng.below(3)
  var points: List<(Int, Int)> = [(0, 0)]
  for _ in 0..1 + rng.below(most_sides) {
    (x, y) = points[points.size - 1]
    points.push((x + rng.below(2 * wide + 1) - wide + drift, y + rng.below(2 * tall + 1) - tall))
  }

  if is_closed { points.push((0, 0)) }
  chain_of(cells_through(points, connectivity), connectivity, is_closed)
}
