import math { tau }
import random
import ./chain { Chain, NegativeTolerance }
import ./circle { Circle }
import ./grid { Cell, Connectivity }
import ./helpers { cells_at, cells_from, cells_through, chain_of, highest, lowest, scribble }
import ./model { can_walk_together, piece_fits }
import ./segment { Segment }
import ./traced {
  Rectangle, Wander, expect_one_near_each, polygon_outline, random_rectangle, tilted_outline,
}

test "one straight run can need three vertices" {
  chain = Chain.open(cells_at([(0, 0), (1, 0), (2, 0), (3, 0), (4, 1)]))
  expect chain.fit(0).indexes == [0, 3, 4]
  expect chain.fit(1).indexes == [0, 4]
  expect chain.fit(-1) fails NegativeTolerance { tolerance: -1 }
}

test "a stroke that goes back along itself keeps its turns, unless it could have waited" {
  chain = Chain.open(cells_through([(0, 0), (10, 0), (4, 0), (14, 0)], :eight))
  expect chain.size() == 27
  expect chain.fit(0).indexes == [0, 10, 16, 26]
  expect chain.fit(2).indexes.size == 4
  expect chain.fit(3).indexes == [0, 26]
}

test "a loop keeps at least one vertex" {
  diamond = Chain.closed(cells_at([(1, 0), (0, 1), (-1, 0), (0, -1)]))
  (tolerance, count) = each((0, 4), (1, 2), (2, 1), (Int.max_value(), 1))
  expect diamond.fit(tolerance).indexes.size == count
}

test "a chain of one cell has one vertex, and an empty one has none" {
  (connectivity, is_closed) = (each(Connectivity.all), each(true, false))
  lone = chain_of([highest], connectivity, is_closed).fit(0)
  expect lone.indexes == [0] and lone.polyline.cells().list() == [highest]

  empty = chain_of([], connectivity, is_closed)
  expect empty.fit(0).indexes.is_empty() and empty.fit(0).polyline.size() == 0
  expect empty.fit(Int.min_value()) fails NegativeTolerance { .. }
}

test "a drawn segment has just its ends, even at tolerance 0" {
  connectivity = each(Connectivity.all)
  cells = Segment(Cell(0, 0), Cell(1000, -617), connectivity).cells().list()
  expect Chain.open(cells, connectivity).fit(0).indexes == [0, cells.size - 1]
}

test "a straight run from inside a segment needs more than its ends at tolerance 0" {
  chain = Chain.open(Segment(Cell(0, 0), Cell(10_007, 6181)).cells().list()[17..=1016])
  expect chain.runs().map(run => (run.size(), run.slope().dx, run.slope().dy)) == [(1000, 34, 21)]
  expect chain.fit(0).indexes == [0, 1, 17, 990, 994, 999]
  expect chain.fit(1).indexes == [0, 999]
}

test "a drawn triangle has three vertices at tolerance 0" {
  connectivity = each(Connectivity.all)
  cells = cells_through([(136, 905), (252, 228), (246, 134), (136, 905)], connectivity)
  expect Chain.closed(cells, connectivity).fit(0).indexes.size == 3
}

test "a drawn stroke of three sides has four vertices at tolerance 0" {
  cells = cells_through([(169, 9), (164, 68), (194, 197), (99, 70)], :eight)
  expect Chain.open(cells).fit(0).indexes.size == 4
}

test "at least 95 in 100 drawn polylines are fitted exactly with no more vertices than they had" {
  set_time_limit(120s)
  (connectivity, is_closed) = (each(Connectivity.all), each(true, false))
  var rng = random.new(26)
  for count in 3..=6 {
    var misses = 0
    for _ in 0..100 {
      points: List<(Int, Int)> = List.filled_by(count, _ => (rng.below(1000), rng.below(1000)))
      cells = cells_through(if is_closed { points + [points[0]] } else { points }, connectivity)
      if chain_of(cells, connectivity, is_closed).fit(0).indexes.size > count { misses += 1 }
    }

    expect misses <= 5
  }
}

// Checks each rule of a fit by the model.
fn expect_fit(chain: Chain, tolerance: Int) {
  fitting = chain.fit(tolerance)
  (indexes, shape) = (fitting.indexes, fitting.polyline)
  count = indexes.size
  expect count >= 1 and indexes.is_sorted() and Set.of(indexes).size == count
  expect shape.vertices == indexes.map(index => chain.cells[index])
  expect shape.is_closed == chain.is_closed and shape.connectivity == chain.connectivity

  if not chain.is_closed {
    last = chain.size() - 1
    expect indexes[0] == 0 and indexes[count - 1] == last
    if last > 0 { expect (count == 2) == piece_fits(chain, 0, last, tolerance) }
  }

  for k, index in indexes {
    (before, after) = (indexes[(k + count - 1) % count], indexes[(k + 1) % count])
    if chain.is_closed or k < count - 1 { expect piece_fits(chain, index, after, tolerance) }
    if if chain.is_closed { count > 1 } else { 0 < k < count - 1 } {
      expect not piece_fits(chain, before, after, tolerance)
    }
  }

  var ours = cells_from(chain, indexes[0])
  var drawn = shape.cells().list()
  if tolerance == 0 { expect drawn == ours }
  if chain.is_closed {
    ours.push(ours[0])
    drawn.push(drawn[0])
  }

  expect can_walk_together(ours, drawn, tolerance)
}

test "a scribble's pieces all fit, and no vertex is spare" (seed: Int) {
  var rng = random.new(seed)
  for most_sides in [2, 6, 30] {
    chain = scribble(edit rng, most_sides)
    for tolerance in [0, 1, 2, 4, 15] { expect_fit(chain, tolerance) }
  }
}

test "a chain has the same vertices in each corner of the grid" (seed: Int) {
  var rng = random.new(seed)
  chain = scribble(edit rng, 12)
  (xs, ys) = (chain.cells.map(cell => cell.x).sorted(), chain.cells.map(cell => cell.y).sorted())
  for dx in [lowest.x - xs[0], highest.x - xs[xs.size - 1]] {
    for dy in [lowest.y - ys[0], highest.y - ys[ys.size - 1]] {
      cells = chain.cells.map(cell => Cell(cell.x + dx, cell.y + dy))
      moved = chain_of(cells, chain.connectivity, chain.is_closed)
      for tolerance in [0, 2, Int.max_value()] {
        expect moved.fit(tolerance).indexes == chain.fit(tolerance).indexes
      }
    }
  }
}

fn vertex_set(chain: Chain, tolerance: Int) -> Set<Cell> {
  Set.of(chain.fit(tolerance).polyline.vertices)
}

// Expects the same vertices from each end of an open chain, or both ways from each cell of a loop.
fn expect_same_from_any_start(chain: Chain, tolerance: Int) {
  expected = vertex_set(chain, tolerance)
  for start in 0..if chain.is_closed { chain.size() } else { 1 } {
    cells = cells_from(chain, start)
    for order in [cells, cells.reversed()] {
      expect vertex_set(chain_of(order, chain.connectivity, chain.is_closed), tolerance) == expected
    }
  }
}

test "a scribble has the same vertices from any start, and either way" (seed: Int) {
  var rng = random.new(seed)
  chain = scribble(edit rng, 12)
  for tolerance in [0, 1, 3] { expect_same_from_any_start(chain, tolerance) }
}

test "a drawn polygon has the same vertices from any start at tolerance 0, though others could do" (
  seed: Int,
  connectivity: Connectivity,
) {
  var rng = random.new(seed)
  points: List<(Int, Int)> = List.filled_by(3 + rng.below(4), _ => (rng.below(40), rng.below(40)))
  chain = Chain.closed(cells_through(points + [points[0]], connectivity), connectivity)
  expect_fit(chain, 0)
  expect_same_from_any_start(chain, 0)
}

test "a circle has the same vertices from any start, though every choice is a tie" {
  connectivity = each(Connectivity.all)
  for radius in [1, 2, 5, 12] {
    ring = Chain.closed(Circle(Cell(3, -7), radius, connectivity).cells().list(), connectivity)
    for tolerance in [0, 1, 2, 2 * radius] { expect_same_from_any_start(ring, tolerance) }
  }
}

test "a chain that repeats itself, or all but does, has the same vertices from any start" (
  seed: Int,
) {
  var rng = random.new(seed)

  // Each petal leaves the origin and comes back, so many readings begin alike.
  petals: List<List<(Int, Int)>> = [
    [(2, 3), (0, 0)],
    [(4, 0), (3, 2), (0, 0)],
    [(3, 2), (4, 0), (0, 0)],
  ]
  var points: List<(Int, Int)> = [(0, 0)]
  (connectivity, kinds) = (Connectivity.all[rng.below(2)], 1 + rng.below(3))
  for _ in 0..2 + rng.below(6) { points.extend(petals[rng.below(kinds)]) }
  for is_closed in [true, false] {
    chain = chain_of(cells_through(points, connectivity), connectivity, is_closed)
    for tolerance in [1, 2] {
      expect_fit(chain, tolerance)
      expect_same_from_any_start(chain, tolerance)
    }
  }
}

fn expect_four_vertices(chain: Chain, corners: [(F64, F64)]) {
  expect_one_near_each(chain.fit(2).polyline.vertices, corners, 3.0)
}

test "a tilted square has the same four vertices from each of its 108 starts" {
  chain = Chain.closed(tilted_outline(3, 2, 60, 60))
  expect chain.size() == 108
  expect_four_vertices(chain, [(4.6, 23.1), (-23.1, 4.6), (-4.6, -23.1), (23.1, -4.6)])
  expect_same_from_any_start(chain, 2)
}

test "a box with bumps has four vertices at tolerance 2, and every bump at 0" {
  box = cells_through([(0, 0), (60, 0), (60, 40), (0, 40), (0, 0)], :eight)
  chain = Chain.closed(box.map(cell => {
    is_bump = cell.x % 5 == 0 and 5 <= cell.x <= 55
    if is_bump {
      Cell(cell.x, if cell.y == 0 { -1 } else { 41 })
    } else {
      cell
    }
  }))

  expect chain.size() == 200
  expect_four_vertices(chain, [(0.0, 0.0), (60.0, 0.0), (60.0, 40.0), (0.0, 40.0)])
  exact = chain.fit(0)
  expect exact.polyline.cells().list() == cells_from(chain, exact.indexes[0])
}

test "any filled rectangle with sides of 20 cells or more has its four vertices" (seed: Int) {
  var rng = random.new(seed)
  for connectivity in Connectivity.all {
    for (widest, tallest) in [(20.0, 20.0), (30.0, 30.0), (120.0, 120.0), (1000.0, 25.0)] {
      rectangle = random_rectangle(edit rng, (20.0, widest), (20.0, tallest), :often_aligned)
      corners = rectangle.vertices()
      expect_four_vertices(
        Chain.closed(polygon_outline(corners, connectivity), connectivity),
        corners,
      )
    }
  }
}

test "an upright or diagonal rectangle has its four vertices, though its edges are full of ties" {
  connectivity = each(Connectivity.all)
  angle = each(0.0, tau / 8.0)
  width = each(20.0, 21.5, 300.0)
  for i in 0..16 {
    center = (F64(i % 4) / 4.0, F64(i / 4) / 4.0)
    corners = Rectangle { center, angle, width, height: 20.0 }.vertices()
    expect_four_vertices(
      Chain.closed(polygon_outline(corners, connectivity), connectivity),
      corners,
    )
  }
}

test "at least 99 in 100 ragged rectangles have four vertices, however their edges wander" {
  set_time_limit(120s)
  var rng = random.new(14), all_misses = 0
  for wander in Wander.all {
    for connectivity in Connectivity.all {
      var misses = 0
      for seed in 0..1000 {
        rectangle = random_rectangle(edit rng, (20.0, 220.0), (20.0, 120.0), :often_aligned)
        cells = rectangle.ragged_outline(wander, connectivity, seed)
        if Chain.closed(cells, connectivity).fit(2).indexes.size != 4 { misses += 1 }
      }

      expect misses <= 10
      all_misses += misses
    }
  }

  // Larger rectangles miss more often, so these have to do far better than the limit.
  expect all_misses < 8
}
