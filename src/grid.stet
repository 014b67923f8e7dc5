// Cells, and the steps between them.

pub const min_coordinate = -(1 << 31)
pub const max_coordinate = (1 << 31) - 1
const max_difference = max_coordinate - min_coordinate

// Coordinates have 32 bits, so that the products in a line's equation are exact in an i128.
pub type Coordinate = Int where min_coordinate <= it <= max_coordinate
pub type Difference = Int where -max_difference <= it <= max_difference

// The unit square whose center is the point (x, y).
pub data Cell { x: Coordinate, y: Coordinate }

// The way from one cell to another.
pub data Offset { dx: Difference, dy: Difference }

// How many neighbors a cell has. With `four`, a step crosses one of the cell's sides. With `eight`,
// it may also be diagonal.
pub type Connectivity = four | eight

pub fn Cell.new(x: Coordinate, y: Coordinate) -> Cell { Cell { x, y } }

pub fn Cell.offset_to(self, other: Cell) -> Offset { Offset { dx: other.x - @x, dy: other.y - @y } }

// Orders cells by x, and then by y.
internal fn Cell.precedes(self, other: Cell) -> Bool { (@x, @y) < (other.x, other.y) }

// Returns the fewest steps that cover an offset.
pub fn Connectivity.length(self, offset: Offset) -> Int {
  match self {
    :four => offset.dx.abs() + offset.dy.abs()
    :eight => max(offset.dx.abs(), offset.dy.abs())
  }
}

// Returns the fewest steps between two cells, which is 1 for neighbors.
pub fn Connectivity.distance(self, from: Cell, to: Cell) -> Int { @length(from.offset_to(to)) }

// Returns how many steps it takes to pass some cells in turn, and then, if they make a closed
// shape, to come back to the first.
internal fn steps_along(count: Int, is_closed: Bool) -> Int {
  require count > 0

  if is_closed { count } else { count - 1 }
}

// Neighbors share a side or, with eight of them, a corner.
pub proof fn neighbors_touch(connectivity: Connectivity, a: Cell, b: Cell) {
  spec squared = (b.x - a.x) * (b.x - a.x) + (b.y - a.y) * (b.y - a.y)
  claim (connectivity.distance(a, b) == 1)
    == (squared == 1 or (connectivity == :eight and squared == 2))
}
