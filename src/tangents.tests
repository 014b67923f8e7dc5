import math { pi }
import ./chain { Chain, Tangent }
import ./circle { Circle }
import ./grid { Cell, Connectivity }
import ./helpers { Near, cells_from, cells_through }
import ./segment { Segment }

// Returns the angle between a tangent and a vector, in degrees.
fn error(tangent: Tangent?, dx: Int, dy: Int) -> F64 {
  found = tangent else panic("there's no tangent")
  expect (found.dx * found.dx + found.dy * found.dy - 1.0).abs() < 1e-12
  across = found.dx * F64(dy) - found.dy * F64(dx)
  across.atan2(found.dx * F64(dx) + found.dy * F64(dy)).abs().to_degrees()
}

test "a segment's tangents all point along it" {
  connectivity = each(Connectivity.all)
  chain = Chain.open(Segment(Cell(0, 0), Cell(-30, 12), connectivity).cells().list(), connectivity)
  expect chain.tangents().size == chain.size()
  for tangent in chain.tangents() { expect error(tangent, -30, 12) < 1e-9 }
}

test "a circle's tangents get closer to the true ones as it grows" {
  connectivity = each(Connectivity.all)
  (radius, limit) = each((10, 8.0), (100, 3.0), (1000, 1.0))
  chain = Chain.closed(Circle(Cell(0, 0), radius, connectivity).cells().list(), connectivity)
  var worst = 0.0
  for i, tangent in chain.tangents() {
    worst = max(worst, error(tangent, -chain.cells[i].y, chain.cells[i].x))
  }

  expect worst < limit
}

test "at a rectangle's corner, the tangent is halfway between the sides" {
  tangents =
    Chain.closed(cells_through([(0, 0), (20, 0), (20, 4), (0, 4), (0, 0)], :eight)).tangents()
  expect tangents[0]?.angle() == -pi / 4.0
  expect tangents[1] == Tangent { dx: 1.0, dy: 0.0 }
  expect tangents[20]?.angle() == pi / 4.0
}

test "there's no tangent where there's no direction" {
  expect Chain.open([]).tangents().is_empty()
  expect Chain.open([Cell(0, 0)]).tangents() == [none]
  expect Chain.closed([Cell(0, 0)]).tangents() == [none]
  expect Chain.closed([Cell(0, 0), Cell(1, 0)]).tangents() == [none, none]
  spike = Chain.open(cells_through([(0, 0), (3, 0), (2, 0)], :eight))
  expect spike.tangents().map(tangent => tangent?.dx) == [1.0, 1.0, 1.0, none, -1.0]
}

test "there's no tangent at the tip of a sloping stroke that goes part of the way back" {
  cells =
    cells_through([(0, 0), (10, 3)], :eight) + [Cell(9, 3), Cell(8, 2), Cell(7, 2), Cell(6, 2)]
  expect cells[6..10].reversed() == cells[11..]
  expect Chain.open(cells).tangents()[10] is none
}

test "going back over any stroke leaves its tip with no tangent, and changes no other" (
  points: [(Near, Near); 3],
  connectivity: Connectivity,
) {
  out = cells_through(List.filled_by(3, i => (points[i].0, points[i].1)), connectivity)
  tip = out.size - 1
  way_out = Chain.open(out, connectivity).tangents()
  for steps in 1..=tip {
    back = out[tip - steps..].reversed()
    var expected = way_out + Chain.open(back, connectivity).tangents()[1..]
    expected[tip] = none
    cells = out + back[1..]
    expect Chain.open(cells, connectivity).tangents() == expected

    // Here the shorter side comes first.
    expect Chain.open(cells.reversed(), connectivity).tangents()[steps] is none
  }
}

test "a loop has no tangent at a tip where it goes back over itself, wherever it starts" {
  way = each(1, -1)
  out = cells_through([(0, 0), (10, 3)], :eight)
  for steps in 1..=8 {
    // The loop leaves the stroke at too sharp an angle for a run to follow.
    fork = out[10 - steps]
    home = cells_through([(fork.x, fork.y), (fork.x, 10), (0, 10), (0, 0)], :eight)
    ring = Chain.closed(out + out[10 - steps..10].reversed() + home[1..])
    for start in 0..ring.size() {
      chain = Chain.closed(cells_from(ring, start, way))
      for i, tangent in chain.tangents() {
        expect (tangent is none) == (chain.cells[i] == Cell(10, 3))
      }
    }
  }
}

test "a single step has tangents, and so does a turn that's not quite all the way back" {
  up = Tangent { dx: 0.0, dy: 1.0 }
  expect Chain.open([Cell(0, 0), Cell(0, 1)]).tangents() == [up, up]

  spike = Chain.open(cells_through([(0, 0), (100, 0), (0, 1)], :eight))
  expect error(spike.tangents()[100], 0, 1) < 1.0
}

// The stroke crosses its tip toward greater x.
test "the tangent at a needle-sharp tip points across it, and may have the wrong sign" {
  needle = Chain.open(cells_through([(1, 8), (0, 0), (4, 23)], :eight))
  tangent = needle.tangents()[8] else panic("there's no tangent")
  expect needle.cell(8) == Cell(0, 0)
  expect tangent.dx.to_fixed(2) == "-0.98" and tangent.dy.to_fixed(2) == "0.18"
}

test "a loop has the same tangents wherever it starts" (
  points: [(Near, Near); 5],
  connectivity: Connectivity,
  start: u8,
) {
  cells = cells_through(List.filled_by(6, i => (points[i % 5].0, points[i % 5].1)), connectivity)
  ring = Chain.closed(cells, connectivity)
  tangents = ring.tangents()
  shifted = Chain.closed(cells_from(ring, start), connectivity)
  for i, tangent in shifted.tangents() {
    original = tangents[(i + start) % ring.size()]
    expect (tangent is none) == (original is none)
    if tangent is some(a) and original is some(b) {
      expect (a.dx - b.dx).abs() < 1e-9 and (a.dy - b.dy).abs() < 1e-9
    }
  }
}

test "a chain has opposite tangents backward" (
  points: [(Near, Near); 5],
  connectivity: Connectivity,
) {
  cells = cells_through(List.filled_by(5, i => (points[i].0, points[i].1)), connectivity)
  backward = Chain.open(cells.reversed(), connectivity).tangents().reversed()
  for i, tangent in Chain.open(cells, connectivity).tangents() {
    expect (tangent is none) == (backward[i] is none)
    if tangent is some(a) and backward[i] is some(b) {
      expect (a.dx + b.dx).abs() < 1e-9 and (a.dy + b.dy).abs() < 1e-9
    }
  }
}
