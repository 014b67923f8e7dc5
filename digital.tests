// The package as its users see it. The modules in src have the thorough tests.

test "the README's huge circle crosses its window in one row" {
  horizon = Circle(Cell(32, 1_000_020), 1_000_000, :four)
  expect horizon.cells_in(Rect(Cell(0, 0), Cell(63, 63))).list()
    == List.filled_by(64, x => Cell(x, 20))
}

test "the README's guide is dashed in its window" {
  guide = Segment(Cell(-2_000_000_000, 0), Cell(2_000_000_000, 0))
  cells = guide.dashed_cells_in(Dashes(4, 3), Rect(Cell(0, 0), Cell(63, 63))).list()
  expect cells.size == 36 and cells[..5].map(cell => cell.x) == [2, 3, 4, 5, 9]
}

test "the README's stroke has two runs and a corner" {
  cells = Segment(Cell(0, 0), Cell(10, 0)).cells().list()
    + Segment(Cell(10, 1), Cell(10, 10)).cells().list()
  stroke = Chain.open(cells)
  expect stroke.runs().map(run => (run.first, run.size(), run.slope().dx))
    == [(0, 11, 1), (10, 11, 0)]
  expect stroke.corners().map(corner => corner.index) == [10]
}

test "the README's stroke can be fitted and reshaped" {
  stroke = Chain.open(Polyline.open([Cell(0, 0), Cell(10, 0), Cell(10, 10)]).cells().list())
  expect stroke.fit(1).indexes == [0, 10, 20]

  var vertices = stroke.fit(1).polyline.vertices
  vertices[2] = Cell(15, 12)
  expect Polyline.open(vertices).size() == 23
}

test "a number from outside can be checked" {
  expect Coordinate.of(2_147_483_647) is not none and Coordinate.of(2_147_483_648) is none
  expect Coordinate.of(-2_147_483_648) is not none and Coordinate.of(-2_147_483_649) is none
}

test "failures say what's wrong" {
  expect "{NotANeighbor { index: 3 }}"
    == "cell 3 of the chain isn't a neighbor of the cell before it"
  expect "{CircleError.negative_radius}" == "the circle's radius is negative"
  expect "{CircleError.off_the_grid}"
    == "the circle has cells whose coordinates don't fit in 32 bits"
  expect "{DashesError.dash_too_short}" == "the dash is shorter than one cell"
  expect "{DashesError.negative_gap}" == "the gap between dashes is negative"
  expect "{NegativeTolerance { tolerance: -1 }}" == "the tolerance -1 is negative"
}
