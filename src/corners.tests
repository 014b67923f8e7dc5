import math { pi, tau }
import ./chain { Chain, Corner }
import ./circle { Circle }
import ./grid { Cell, Connectivity }
import ./helpers { Near, cells_at, polyline }

fn corner_cells(chain: Chain) -> List<Cell> {
  chain.corners().map(corner => chain.cells[corner.index])
}

test "an L's outline has five corners that turn one way, and one that turns the other" {
  points = [(0, 0), (20, 0), (20, 8), (8, 8), (8, 20), (0, 20), (0, 0)]
  chain = Chain.closed(polyline(points, :eight))
  expect corner_cells(chain) == cells_at(points[..6])
  expect chain.corners().map(corner => corner.turn / pi) == [0.5, 0.5, 0.5, -0.5, 0.5, 0.5]
}

test "an open chain's ends aren't corners, but the tip of a spike is" {
  expect Chain.open(polyline([(0, 0), (30, 11)], :eight)).corners().is_empty()
  spike = Chain.open(polyline([(0, 0), (9, 0), (0, 0)], :eight)).corners()
  expect spike.map(corner => (corner.index, corner.turn.abs())) == [(9, pi)]
}

test "a bump of one cell isn't a corner" {
  connectivity = each(Connectivity.all)
  cells = polyline([(0, 0), (20, 0), (21, 1), (22, 0), (40, 0)], connectivity)
  expect Chain.open(cells, connectivity).corners().is_empty()
}

test "a square needs sides of six steps" {
  for side in 1..=12 {
    square = Chain.closed(polyline([(0, 0), (side, 0), (side, side), (0, side), (0, 0)], :eight))
    expect square.corners().size == if side >= 6 { 4 } else { 0 }
  }
}

test "a circle has no corners" {
  connectivity = each(Connectivity.all)
  for radius in 0..=200 {
    cells = Circle(Cell(0, 0), radius, connectivity).cells().list()
    expect Chain.closed(cells, connectivity).corners().is_empty()
  }
}

fn rounded(x: F64) -> Int { x.round().to_int() else panic("it's a small number") }

test "a polygon has a corner within a cell of each vertex, however it's turned" {
  connectivity = each(Connectivity.all)
  sides = each(3, 4, 5, 6, 8)
  for degrees in 0..90 by 3 {
    points = List.filled_by(sides, i => {
      angle = F64(degrees).to_radians() + tau * F64(i) / F64(sides)
      (rounded(40.0 * angle.cos()), rounded(40.0 * angle.sin()))
    })

    chain = Chain.closed(polyline(points + [points[0]], connectivity), connectivity)
    found = corner_cells(chain)
    expect found.size == sides
    for (x, y) in points {
      expect found.any(cell => (cell.x - x).abs() <= 1 and (cell.y - y).abs() <= 1)
    }

    expect chain.corners().all(corner => (corner.turn - tau / F64(sides)).abs().to_degrees() < 8.0)
  }
}

test "any chain's corners are in order" (points: [(Near, Near); 5], connectivity: Connectivity) {
  cells = polyline(List.filled_by(6, i => (points[i % 5].0, points[i % 5].1)), connectivity)
  chain = if each(true, false) {
    Chain.closed(cells, connectivity)
  } else {
    Chain.open(cells, connectivity)
  }

  var previous = -1
  for corner in chain.corners() {
    expect previous < corner.index < chain.size() and 0.0 < corner.turn.abs() <= pi
    previous = corner.index
  }
}

expect Chain.closed([]).corners().is_empty()
