// What "straight" means, for claims to use. Nothing here is compiled.

import ./band { Band }
import ./grid { Cell, Connectivity, Offset }

// A chain is straight if it takes no detour, and some band holds all of its cells.
pub spec fn is_straight(cells: [Cell], connectivity: Connectivity) -> Bool {
  is_direct(cells, connectivity) and any strip: Strip { strip.holds_all(cells, connectivity) }
}

// Whether a chain is a shortest path between any two of its cells.
pub spec fn is_direct(cells: [Cell], connectivity: Connectivity) -> Bool {
  every j in 0..cells.size {
    every i in 0..=j { norm(between(cells[i], cells[j]), connectivity) == j - i }
  }
}

// Whether a band holds all of the cells, and no narrower one does.
pub spec fn is_narrowest(band: Band, cells: [Cell]) -> Bool {
  (every cell in cells { band.holds(cell) }) and needs_width(cells, band.connectivity, band.width())
}

pub spec fn needs_width(cells: [Cell], connectivity: Connectivity, width: Int) -> Bool {
  every strip: Strip {
    if strip.holds_all(cells, connectivity) { norm(strip.slope, connectivity) >= width }
  }
}

// Whether a slope is in lowest terms, and each cell is further along it than all of the earlier
// ones.
pub spec fn is_heading_of(slope: Offset, cells: [Cell]) -> Bool {
  slope.dx.gcd(slope.dy) == 1 and every j in 0..cells.size {
    every i in 0..j { dot(vector(slope), between(cells[i], cells[j])) > 0 }
  }
}

// A band whose numbers can be of any size.
pub spec data Strip { slope: Vector, low: Int }

pub spec fn strip_of_band(band: Band) -> Strip {
  Strip { slope: vector(band.slope), low: band.low }
}

pub spec fn Strip.holds(self, cell: Cell, connectivity: Connectivity) -> Bool {
  0 <= cross(@slope, Vector { x: cell.x, y: cell.y }) - @low < norm(@slope, connectivity)
}

pub spec fn Strip.holds_all(self, cells: [Cell], connectivity: Connectivity) -> Bool {
  every cell in cells { @holds(cell, connectivity) }
}

pub spec data Vector { x: Int, y: Int }

pub spec fn vector(offset: Offset) -> Vector { Vector { x: offset.dx, y: offset.dy } }

pub spec fn between(from: Cell, to: Cell) -> Vector {
  Vector { x: to.x - from.x, y: to.y - from.y }
}

pub spec fn cross(a: Vector, b: Vector) -> Int { a.x * b.y - a.y * b.x }

pub spec fn dot(a: Vector, b: Vector) -> Int { a.x * b.x + a.y * b.y }

pub spec fn norm(v: Vector, connectivity: Connectivity) -> Int {
  if connectivity == :four { v.x.abs() + v.y.abs() } else { max(v.x.abs(), v.y.abs()) }
}

// Returns how many steps `v` gains on a way to `goal`. Unlike a norm, it's linear in `v`.
pub spec fn progress(v: Vector, goal: Vector, connectivity: Connectivity) -> Int {
  x = if goal.x >= 0 { v.x } else { -v.x }
  y = if goal.y >= 0 { v.y } else { -v.y }
  if connectivity == :four { x + y } else if goal.x.abs() >= goal.y.abs() { x } else { y }
}

// Any three vectors in a plane are tied by this equation. It's the one piece of algebra that the
// proofs about bands need.
pub proof fn three_vectors(
  a: Vector,
  b: Vector,
  c: Vector,
  goal: Vector,
  connectivity: Connectivity,
) {
  claim progress(a, goal, connectivity) * cross(b, c)
    == progress(b, goal, connectivity) * cross(a, c) - progress(c, goal, connectivity) * cross(a, b)
}

// The further a middle cell is from the chord between two others, the wider a strip has to be to
// hold the three. If it's a whole cell away, none does.
pub proof fn bulge_needs_width(
  strip: Strip,
  a: Cell,
  b: Cell,
  c: Cell,
  connectivity: Connectivity,
) {
  spec width = norm(strip.slope, connectivity)
  spec steps = norm(between(a, b), connectivity) + norm(between(b, c), connectivity)
  spec bulge = cross(between(a, c), between(a, b)).abs()

  require strip.holds(a, connectivity), strip.holds(b, connectivity), strip.holds(c, connectivity)

  claim width * bulge <= (width - 1) * steps

  (slope, first, second) = (strip.slope, between(a, b), between(b, c))
  three_vectors(slope, first, second, slope, connectivity)
  prove cross(first, second).abs() == bulge
  product_is_small(
    progress(first, slope, connectivity),
    cross(slope, second),
    norm(first, connectivity),
    width - 1,
  )
  product_is_small(
    progress(second, slope, connectivity),
    cross(slope, first),
    norm(second, connectivity),
    width - 1,
  )
}

proof fn product_is_small(a: Int, b: Int, most_a: Int, most_b: Int) {
  require a.abs() <= most_a, b.abs() <= most_b
  claim -(most_a * most_b) <= a * b <= most_a * most_b
}

pub proof fn band_shows_straight(band: Band, cells: [Cell]) {
  require is_direct(cells, band.connectivity), every cell in cells { band.holds(cell) }
  claim is_straight(cells, band.connectivity)
}

// A piece of a straight chain is straight, and so is that piece backward.
pub proof fn part_is_straight(
  whole: [Cell],
  piece: [Cell],
  start: Int,
  is_backward: Bool,
  connectivity: Connectivity,
) {
  require is_straight(whole, connectivity), 0 <= start, start + piece.size <= whole.size
  require every i in 0..piece.size {
    piece[i] == whole[start + if is_backward { piece.size - 1 - i } else { i }]
  }

  claim is_straight(piece, connectivity)
}
