import ./helpers { Near, are_neighbors, cells_at, has_no_gap, highest, lowest, only_inside, square }

const origin = Cell(0, 0)

test "a small circle with diagonal steps has its cells in order" {
  expect Circle(origin, 1).cells().list() == cells_at([(1, 0), (0, 1), (-1, 0), (0, -1)])
  expect Circle(Cell(10, 20), 2).cells().list()[..5]
    == cells_at([(12, 20), (12, 21), (11, 22), (10, 22), (9, 22)])
}

test "a small circle without diagonal steps has its cells in order" {
  expect Circle(origin, 1, :four).cells().list()
    == cells_at([(1, 0), (1, 1), (0, 1), (-1, 1), (-1, 0), (-1, -1), (0, -1), (1, -1)])
}

test "the circle of radius 4 has a square step on the diagonal" {
  cells = Circle(origin, 4).cells().list()
  expect cells.size == 24 and cells[..5] == cells_at([(4, 0), (4, 1), (3, 2), (3, 3), (2, 3)])
}

test "a circle of radius 0 is its center" {
  circle = Circle(highest, 0, each(Connectivity.all))
  expect circle.cells().list() == [highest] and circle.size() == 1 and circle.cell(0) == highest
}

test "a circle has to fit on the grid" {
  expect Circle(origin, -1) fails :negative_radius
  expect Circle(origin, max_coordinate + 1) fails :off_the_grid
  expect Circle(origin, Int.max_value()) fails :off_the_grid
  expect Circle(Cell(2_147_483_647, 0), 1) fails :off_the_grid
  expect Circle(Cell(0, highest.y - 2), 3) fails :off_the_grid
  expect Circle(Cell(lowest.x + 2, 0), 3) fails :off_the_grid
  expect Circle(Cell(lowest.x + 3, highest.y - 3), 3).cells().has(Cell(lowest.x, highest.y - 3))
}

// Whether the true circle passes through the cell's square or, with diagonal steps, through the
// cross that joins the middles of its sides. Lengths are doubled, to keep them whole.
fn is_on_the_circle(circle: Circle, cell: Cell) -> Bool {
  x = 2 * i128(cell.x - circle.center.x).abs()
  y = 2 * i128(cell.y - circle.center.y).abs()
  limit = 4 * i128(circle.radius) * circle.radius
  (near_x, near_y) = (max(x - 1, 0), max(y - 1, 0))
  match circle.connectivity {
    :four => squared(near_x, near_y) <= limit <= squared(x + 1, y + 1)
    :eight => squared(near_x, y) <= limit <= squared(x + 1, y)
      or squared(x, near_y) <= limit <= squared(x, y + 1)
  }
}

fn squared(x: i128, y: i128) -> i128 { x * x + y * y }

test "every small circle has each cell that the true one crosses, once, in a closed chain" {
  connectivity = each(Connectivity.all)
  for radius in 1..=40 {
    circle = Circle(Cell(1, -1), radius, connectivity)
    cells = circle.cells().list()
    crossed = square(radius + 3).filter(cell => is_on_the_circle(circle, cell))
    expect Set.of(cells) == Set.of(crossed) and cells.size == crossed.size
    expect has_no_gap(cells + [cells[0]], connectivity)
    expect cells == List.filled_by(circle.size(), i => circle.cell(i))
  }
}

// The textbook midpoint algorithm, which steps through one octant and mirrors it.
fn midpoint_circle(radius: Int) -> Set<Cell> {
  var cells = Set<Cell>(), x = radius, y = 0, decision = 1 - radius
  while y <= x {
    for (a, b) in [(x, y), (y, x)] { cells.extend(cells_at([(a, b), (-a, b), (a, -b), (-a, -b)])) }
    y += 1
    if decision < 0 {
      decision += 2 * y + 1
    } else {
      x -= 1
      decision += 2 * (y - x) + 1
    }
  }

  cells
}

test "with diagonal steps, a circle has the textbook algorithm's cells" {
  for radius in 0..=150 {
    expect Set.of(Circle(origin, radius).cells().list()) == midpoint_circle(radius)
  }
}

fn check_cell(circle: Circle, index: Int) {
  cell = circle.cell(index.floor_mod(circle.size()))
  next = circle.cell((index + 1).floor_mod(circle.size()))
  expect is_on_the_circle(circle, cell)
  expect circle.radius == 0 or are_neighbors(cell, next, circle.connectivity)
}

// The seams are on the axes and the diagonals.
fn check_seams(circle: Circle) {
  for eighth in 0..8 {
    for shift in -2..=2 { check_cell(circle, circle.size() * eighth / 8 + shift) }
  }
}

test "any cell of a large circle is on the true one, and a neighbor of the next" (
  radius: Radius,
  connectivity: Connectivity,
  index: Size,
) {
  circle = Circle(origin, radius, connectivity)
  check_cell(circle, index)
  check_seams(circle)
}

test "a circle's seams close for each radius up to 3000, and for the largest" {
  connectivity = each(Connectivity.all)
  for n in 0..=3000 {
    check_seams(Circle(origin, n, connectivity))
    check_seams(Circle(origin, max_coordinate - n, connectivity))
  }
}

test "a clipped circle jumps from one arc to another" {
  expect Circle(origin, 4).cells_in(Rect(Cell(-4, -1), Cell(4, 1))).list()
    == cells_at([(4, 0), (4, 1), (-4, 1), (-4, 0), (-4, -1), (4, -1)])
}

test "clipping a circle keeps just the cells that are inside, for every small rectangle" {
  circle = Circle(Cell(0, 1), each(0..=4), each(Connectivity.all))
  cells = circle.cells().list()
  for min in square(4) {
    for max in square(4) {
      expect circle.cells_in(Rect(min, max)).list() == only_inside(cells, Rect(min, max))
    }
  }
}

test "clipping a larger circle keeps just the cells that are inside" (
  x: Near,
  y: Near,
  radius: u8,
  connectivity: Connectivity,
) {
  circle = Circle(origin, radius, connectivity)
  rect = Rect(Cell(20 * x - 50, 20 * y - 90), Cell(20 * x + 150, 20 * y + 70))
  expect circle.cells_in(rect).list() == only_inside(circle.cells().list(), rect)
}

test "a window on the largest circle shows its own cells" {
  circle = Circle(origin, max_coordinate, each(Connectivity.all))
  index = circle.size() * each(1, 3, 4, 9, 14) / 19
  middle = circle.cell(index)
  window = Rect(Cell(middle.x - 5, middle.y - 3), Cell(middle.x + 4, middle.y + 6))
  nearby = List.filled_by(60, i => circle.cell(index - 30 + i))
  expect circle.cells_in(window).list() == only_inside(nearby, window)
}
