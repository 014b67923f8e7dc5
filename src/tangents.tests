import math { pi }
import ./chain { Chain, Tangent }
import ./circle { Circle }
import ./grid { Cell, Connectivity }
import ./helpers { Near, polyline }
import ./segment { Segment }

// Returns the angle between a tangent and a vector, in degrees.
fn error(tangent: Tangent?, dx: Int, dy: Int) -> F64 {
  found = tangent else panic("there's no tangent")
  expect (found.dx * found.dx + found.dy * found.dy - 1.0).abs() < 1e-12
  across = found.dx * F64(dy) - found.dy * F64(dx)
  across.atan2(found.dx * F64(dx) + found.dy * F64(dy)).abs().to_degrees()
}

test "a segment's tangents all point along it" {
  connectivity = each(Connectivity.all)
  chain = Chain.open(Segment(Cell(0, 0), Cell(-30, 12), connectivity).cells().list(), connectivity)
  expect chain.tangents().size == chain.size()
  for tangent in chain.tangents() { expect error(tangent, -30, 12) < 1e-9 }
}

test "a circle's tangents get closer to the true ones as it grows" {
  connectivity = each(Connectivity.all)
  (radius, limit) = each((10, 8.0), (100, 3.0), (1000, 1.0))
  chain = Chain.closed(Circle(Cell(0, 0), radius, connectivity).cells().list(), connectivity)
  var worst = 0.0
  for i, tangent in chain.tangents() {
    worst = max(worst, error(tangent, -chain.cells[i].y, chain.cells[i].x))
  }

  expect worst < limit
}

test "at a rectangle's corner, the tangent is halfway between the sides" {
  tangents = Chain.closed(polyline([(0, 0), (20, 0), (20, 4), (0, 4), (0, 0)], :eight)).tangents()
  expect tangents[0]?.angle() == -pi / 4.0
  expect tangents[1] == Tangent { dx: 1.0, dy: 0.0 }
  expect tangents[20]?.angle() == pi / 4.0
}

test "there's no tangent where there's no direction" {
  expect Chain.open([]).tangents().is_empty()
  expect Chain.open([Cell(0, 0)]).tangents() == [none]
  spike = Chain.open(polyline([(0, 0), (3, 0), (2, 0)], :eight))
  expect spike.tangents().map(tangent => tangent?.dx) == [1.0, 1.0, 1.0, none, -1.0]
}

test "a chain has opposite tangents backward" (
  points: [(Near, Near); 5],
  connectivity: Connectivity,
) {
  cells = polyline(List.filled_by(5, i => (points[i].0, points[i].1)), connectivity)
  backward = Chain.open(cells.reversed(), connectivity).tangents().reversed()
  for i, tangent in Chain.open(cells, connectivity).tangents() {
    expect (tangent is none) == (backward[i] is none)
    if tangent is some(a) and backward[i] is some(b) {
      expect (a.dx + b.dx).abs() < 1e-9 and (a.dy + b.dy).abs() < 1e-9
    }
  }
}
