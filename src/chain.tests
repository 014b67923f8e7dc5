import ./helpers { cells_at }

test "a chain says where it's broken" {
  expect Chain.open(cells_at([(0, 0), (1, 0), (3, 0)])) fails NotANeighbor { index: 2 }
  expect Chain.open(cells_at([(0, 0), (0, 0)])) fails NotANeighbor { index: 1 }
  expect Chain.open(cells_at([(0, 0), (1, 1)]), :four) fails NotANeighbor { index: 1 }
  expect Chain.closed(cells_at([(0, 0), (1, 0), (2, 0)])) fails NotANeighbor { index: 0 }
  expect Chain.closed(cells_at([(0, 0), (2, 0), (1, 0)])) fails NotANeighbor { index: 1 }
}

test "a closed chain may end with its first cell again" {
  triangle = cells_at([(0, 0), (1, 0), (1, 1)])
  expect Chain.closed(triangle + [Cell(0, 0)]).cells == triangle
  expect Chain.closed(triangle).cells == triangle
}

test "a loop that passes its first cell again keeps every visit" {
  eight = cells_at([(0, 0), (1, 0), (1, 1), (0, 0), (-1, 0), (-1, -1)])
  expect Chain.closed(eight).cells == eight
  expect Chain.closed(eight + [Cell(0, 0)]).cells == eight
  expect Chain.closed(eight + [Cell(0, 0), Cell(0, 0)]) fails NotANeighbor { index: 0 }
}

test "a loop's closing step is diagonal only if that's allowed" {
  triangle = cells_at([(0, 0), (1, 0), (1, 1)])
  expect Chain.closed(triangle, :four) fails NotANeighbor { index: 0 }
  expect Chain.closed(triangle + [Cell(0, 0)], :four) fails NotANeighbor { index: 0 }
}

test "only a closed chain's indexes go round" {
  triangle = cells_at([(0, 0), (1, 0), (1, 1)])
  expect Chain.closed(triangle).cell(-1) == Cell(1, 1)
  expect Chain.closed(triangle).cell(7) == Cell(1, 0)
  expect not Chain.open(triangle).has_index(each(-1, 3))
  expect not Chain.closed([]).has_index(0)
}
