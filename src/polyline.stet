// The cells of segments that are joined end to end.

import ./clip { Rect }
import ./grid { Cell, Connectivity }
import ./segment { Segment, SegmentCells }

// Each vertex has a side, which gives its cells up to the next vertex but not that one. An open
// polyline's last side goes nowhere, and gives just the last vertex.
pub type Polyline {
  pub readonly vertices: List<Cell>,
  pub readonly connectivity: Connectivity,
  // Whether a last side leads back to the first vertex.
  pub readonly is_closed: Bool,
  // How many cells come before each side, and then how many there are in all.
  starts: List<Int>,
}

// Returns a polyline with two ends. It may cross itself or turn back.
pub fn Polyline.open(take vertices: List<Cell>, connectivity: Connectivity = :eight) -> Polyline {
  Polyline.through(vertices, connectivity, is_closed: false)
}

// Returns a polyline with a last side back to its first vertex.
pub fn Polyline.closed(take vertices: List<Cell>, connectivity: Connectivity = :eight) -> Polyline {
  Polyline.through(vertices, connectivity, is_closed: true)
}

internal fn Polyline.through(
  take vertices: List<Cell>,
  connectivity: Connectivity,
  is_closed: Bool,
) -> Polyline {
  var starts: List<Int> = [0], size = 0
  for side, from in vertices {
    size += connectivity.distance(from, end_of_side(vertices, is_closed, side))

    // A closed polyline that never leaves its first cell still has that one.
    if side == vertices.size - 1 and (not is_closed or size == 0) { size += 1 }
    starts.push(size)
  }

  Polyline { vertices, connectivity, is_closed, starts }
}

fn end_of_side(vertices: [Cell], is_closed: Bool, side: Int) -> Cell {
  require 0 <= side < vertices.size

  vertices[if side + 1 < vertices.size { side + 1 } else if is_closed { 0 } else { side }]
}

fn Polyline.segment(self, side: Int) -> Segment {
  require 0 <= side < @vertices.size

  Segment(@vertices[side], end_of_side(@vertices, @is_closed, side), @connectivity)
}

// Returns a polyline with the same cells in reverse, except that a closed one keeps its first.
pub fn Polyline.reversed(self) -> Polyline {
  kept = if @is_closed { min(@vertices.size, 1) } else { 0 }
  var vertices = copy @vertices[..kept]
  vertices.append(@vertices[kept..].reversed())
  Polyline.through(vertices, @connectivity, @is_closed)
}

// Returns the number of cells. One that's passed twice counts twice.
pub fn Polyline.size(self) -> Int { @starts[@vertices.size] }

// Returns the cell that's `index` steps from the start, by a binary search of the sides.
pub fn Polyline.cell(self, index: Int) -> Cell {
  require 0 <= index < @size()

  side = @starts.partition_point(start => start <= index) - 1
  @segment(side).cell(index - @starts[side])
}

// Yields the cells in order, from the first vertex.
pub fn Polyline.cells(self) -> PolylineCells {
  PolylineCells { polyline: self, window: none, current: none, next_side: 0 }
}

// Yields those of `cells()` that are in the rectangle. Each side takes a binary search.
pub fn Polyline.cells_in(self, rect: Rect) -> PolylineCells {
  PolylineCells { polyline: self, window: rect, current: none, next_side: 0 }
}

pub type PolylineCells {
  polyline: read Polyline,
  window: Rect?,
  // What's left of the side before `next_side`.
  current: SegmentCells?,
  next_side: Size,
}

pub PolylineCells is Iterator {
  fn next(edit self) -> Cell? {
    loop {
      if edit @current is some(cells) and cells.next() is some(cell) { return cell }
      if @next_side == @polyline.vertices.size { return none }
      @current = @polyline.cells_of(@next_side, @window)
      @next_side += 1
    }
  }
}

fn Polyline.cells_of(self, side: Int, window: Rect?) -> SegmentCells {
  require 0 <= side < @vertices.size

  count = @starts[side + 1] - @starts[side]
  match window {
    some(rect) => @segment(side).first_cells_in(count, rect)
    none => @segment(side).first_cells(count)
  }
}
