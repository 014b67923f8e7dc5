// Which cells of a drawn chain are corners, and how far they turn. The corners_*.tests files have
// the rules for bars, traced outlines, smooth shapes and corners that are near each other.

import math { pi, tau }
import random
import ./chain { Chain }
import ./corner_helpers { corner_cells, expect_exactly }
import ./grid { Cell, Connectivity }
import ./helpers { Near, cells_at, cells_through, chain_of }
import ./traced { expect_one_near_each, rounded }

// Returns the vertices of a stroke whose sides are level or upright, and 6 steps or more. They may
// cross, or go back over each other. If it's closed, its last vertex is its first.
fn square_stroke(edit rng: random.Rng, is_closed: Bool) -> List<(Int, Int)> {
  // Each vertex is on one of a few columns and a few rows.
  var lines: List<Int> = [0]
  for i in 0..7 {
    lines.push(lines[i] + 6 + rng.below([1, 4, 80][rng.below(3)]))
  }

  var points: List<(Int, Int)> = [(0, lines[4])]
  for _ in 0..2 + rng.below(12) {
    (x, y) = points[points.size - 1]
    points.push(
      if rng.below(2) == 0 { (lines[rng.below(4)], y) } else { (x, lines[4 + rng.below(4)]) }
    )
  }

  if is_closed { points.extend([(0, points[points.size - 1].1), points[0]]) }
  points
}

// --- Any chain ---

test "any chain's corners are in order" (points: [(Near, Near); 5], connectivity: Connectivity) {
  cells = cells_through(List.filled_by(6, i => (points[i % 5].0, points[i % 5].1)), connectivity)
  chain = chain_of(cells, connectivity, each(true, false))
  var previous = -1
  for corner in chain.corners() {
    expect previous < corner.index < chain.size() and 0.0 < corner.turn.abs() <= pi
    previous = corner.index
  }
}

expect Chain.closed([]).corners().is_empty()

test "an open chain's ends aren't corners, but the tip of a spike is" {
  expect Chain.open(cells_through([(0, 0), (30, 11)], :eight)).corners().is_empty()
  spike = Chain.open(cells_through([(0, 0), (9, 0), (0, 0)], :eight)).corners()
  expect spike.map(corner => (corner.index, corner.turn.abs())) == [(9, pi)]
}

// --- How much of a turn makes a corner ---

test "a bump of one cell isn't a corner" {
  connectivity = each(Connectivity.all)
  cells = cells_through([(0, 0), (20, 0), (21, 1), (22, 0), (40, 0)], connectivity)
  expect Chain.open(cells, connectivity).corners().is_empty()
}

test "a square needs sides of six steps to have corners" {
  for side in 1..=12 {
    square =
      Chain.closed(cells_through([(0, 0), (side, 0), (side, side), (0, side), (0, 0)], :eight))
    expect square.corners().size == if side >= 6 { 4 } else { 0 }
  }
}

test "a stair of 6 steps has corners only with diagonal steps, and one of 7 has them either way" {
  short = [(0, 0), (6, 0), (6, 6), (12, 6)]
  expect corner_cells(Chain.open(cells_through(short, :eight))) == [Cell(6, 0), Cell(6, 6)]
  expect Chain.open(cells_through(short, :four), :four).corners().is_empty()

  connectivity = each(Connectivity.all)
  long = Chain.open(cells_through([(0, 0), (7, 0), (7, 7), (14, 7)], connectivity), connectivity)
  expect corner_cells(long) == [Cell(7, 0), Cell(7, 7)]
  expect long.corners().map(corner => corner.turn / pi) == [0.5, -0.5]
}

test "half of a right angle is a corner with sides of 12 steps, and not with 8" {
  connectivity = each(Connectivity.all)
  (side, count) = each((8, 0), (12, 1))
  cells = cells_through([(-side, 0), (0, 0), (side, side)], connectivity)
  expect Chain.open(cells, connectivity).corners().size == count
}

test "a polygon has a corner within a cell of each vertex, however it's turned" {
  connectivity = each(Connectivity.all)
  sides = each(3, 4, 5, 6, 8)
  for degrees in 0..90 by 3 {
    points = List.filled_by(sides, i => {
      angle = F64(degrees).to_radians() + tau * F64(i) / F64(sides)
      (rounded(40.0 * angle.cos()), rounded(40.0 * angle.sin()))
    })

    chain = Chain.closed(cells_through(points + [points[0]], connectivity), connectivity)
    expect_one_near_each(corner_cells(chain), points.map(((x, y)) => (F64(x), F64(y))), 1.0)
    expect chain.corners().all(corner => (corner.turn - tau / F64(sides)).abs().to_degrees() < 8.0)
  }
}

// --- Right angles between level and upright sides ---

test "an L's outline has five corners that turn one way, and one that turns the other" {
  points = [(0, 0), (20, 0), (20, 8), (8, 8), (8, 20), (0, 20), (0, 0)]
  chain = Chain.closed(cells_through(points, :eight))
  expect corner_cells(chain) == cells_at(points[..6])
  expect chain.corners().map(corner => corner.turn / pi) == [0.5, 0.5, 0.5, -0.5, 0.5, 0.5]
}

test "a box's corners are right angles without diagonal steps" {
  points = [(0, 0), (20, 0), (20, 6), (0, 6), (0, 0)]
  chain = Chain.closed(cells_through(points, :four), :four)
  expect corner_cells(chain) == cells_at(points[..4])
  expect chain.corners().map(corner => corner.turn / pi) == [0.5, 0.5, 0.5, 0.5]
}

test "the corners of stairs are right angles without diagonal steps" {
  points = [(0, 0), (10, 0), (10, 10), (20, 10), (20, 20)]
  chain = Chain.open(cells_through(points, :four), :four)
  expect corner_cells(chain) == cells_at(points[1..4])
  expect chain.corners().map(corner => corner.turn / pi) == [0.5, -0.5, 0.5]
}

test "any corner between a level side and an upright one is exactly a right angle" (seed: Int) {
  var rng = random.new(seed)
  for is_closed in [true, false] {
    points = square_stroke(edit rng, is_closed)
    for connectivity in Connectivity.all {
      chain = chain_of(cells_through(points, connectivity), connectivity, is_closed)
      for corner in chain.corners() {
        before = chain.cell(corner.index - 1).offset_to(chain.cell(corner.index))
        after = chain.cell(corner.index).offset_to(chain.cell(corner.index + 1))
        quarters = before.dx * after.dy - before.dy * after.dx
        expect before != after
        if quarters != 0 { expect corner.turn == F64(quarters) * pi / 2.0 }
      }
    }
  }
}

// The first side is level for its last 10 steps, and the second is upright for its first 10.
test "sides that are only nearly level and upright aren't taken for a right angle" {
  expect_exactly([(-100, -5), (0, 0), (5, 100)], :four, [(0, 0, 84.3)])
}
