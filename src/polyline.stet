// The cells of segments that are joined end to end.

part dashed_polyline, dash_rule, dash_direction
part proofs/polyline_laws, proofs/dashed_polyline_laws

import ./chain { is_linked, is_loop }
import ./clip { Rect, shown }
import ./dashes {
  Dashes, is_picked_from, never_adds_or_moves_a_cell, no_gap_is_solid, pattern_carries_on,
  pattern_reverses,
}
import ./grid { Cell, Connectivity, steps_along }
import ./segment {
  DashedSegmentCells, Segment, SegmentCells, is_a_shortest_path, joins_its_ends,
  segment_is_reversible,
}

// Each vertex has a side, which gives its cells up to the next vertex but not that one. An open
// polyline's last side goes nowhere, and gives just the last vertex.
pub type Polyline {
  pub readonly vertices: List<Cell>,
  pub readonly connectivity: Connectivity,
  // Whether a last side leads back to the first vertex.
  pub readonly is_closed: Bool,
  // How many cells come before each side, and then how many there are in all.
  starts: List<Int>,
}
  claim @starts.size == @vertices.size + 1 and @starts[0] == 0
  claim every side in 0..@vertices.size {
    @starts[side + 1] == start_after(@vertices, @connectivity, @is_closed, side, @starts[side])
  }

  claim every j in 0..@starts.size {
    every i in 0..=j { @starts[i] <= @starts[j] }
  }

// Returns a polyline with two ends. It may cross itself or turn back.
pub fn Polyline.open(take vertices: List<Cell>, connectivity: Connectivity = :eight) -> Polyline {
  claim result.vertices == old vertices and result.connectivity == connectivity
  claim not result.is_closed
  claim never panics except [Polyline.through]

  Polyline.through(vertices, connectivity, is_closed: false)
}

// Returns a polyline with a last side back to its first vertex.
pub fn Polyline.closed(take vertices: List<Cell>, connectivity: Connectivity = :eight) -> Polyline {
  claim result.vertices == old vertices and result.connectivity == connectivity
  claim result.is_closed
  claim never panics except [Polyline.through]

  Polyline.through(vertices, connectivity, is_closed: true)
}

internal fn Polyline.through(
  take vertices: List<Cell>,
  connectivity: Connectivity,
  is_closed: Bool,
) -> Polyline {
  claim result.vertices == old vertices and result.connectivity == connectivity
  claim result.is_closed == is_closed

  var starts: List<Int> = [0], size = 0
  for side, from in vertices {
    invariant starts.size == side + 1 and starts[0] == 0 and starts[side] == size

    invariant every j in 0..starts.size {
      every i in 0..=j { starts[i] <= starts[j] }
    }

    size += connectivity.distance(from, end_of_side(vertices, is_closed, side))

    // A closed polyline that never leaves its first cell still has that one.
    if side == vertices.size - 1 and (not is_closed or size == 0) { size += 1 }
    starts.push(size)
  }

  Polyline { vertices, connectivity, is_closed, starts }
}

fn end_of_side(vertices: [Cell], is_closed: Bool, side: Int) -> Cell {
  require 0 <= side < vertices.size

  vertices[if side + 1 < vertices.size { side + 1 } else if is_closed { 0 } else { side }]
}

fn Polyline.segment(self, side: Int) -> Segment {
  require 0 <= side < @vertices.size

  Segment(@vertices[side], end_of_side(@vertices, @is_closed, side), @connectivity)
}

// Returns a polyline with the same cells in reverse, except that a closed one keeps its first.
pub fn Polyline.reversed(self) -> Polyline {
  claim result.drawn() == backward(@drawn(), @is_closed)
  claim result.vertices == backward(@vertices, @is_closed)
  claim result.connectivity == @connectivity and result.is_closed == @is_closed
  claim never panics except [Polyline.through]

  kept = if @is_closed { min(@vertices.size, 1) } else { 0 }
  var vertices = copy @vertices[..kept]
  vertices.append(@vertices[kept..].reversed())
  reversed = Polyline.through(vertices, @connectivity, @is_closed)
  proof reversing_shifts_no_cell(self, reversed)
  reversed
}

// Returns the number of cells. One that's passed twice counts twice.
pub fn Polyline.size(self) -> Int {
  claim result == @drawn().size
  claim never panics

  proof sides_add_up(self, @vertices.size)
  @starts[@vertices.size]
}

// Returns the cell that's `index` steps from the start, by a binary search of the sides.
pub fn Polyline.cell(self, index: Int) -> Cell {
  require 0 <= index < @size()
  claim result == @drawn()[index]
  claim never panics

  side = @starts.partition_point(start => start <= index) - 1
  proof side_is_in_place(self, side)
  @segment(side).cell(index - @starts[side])
}

// All of the cells, for claims to speak of.
pub spec fn Polyline.drawn(self) -> List<Cell> {
  if not @is_closed or @vertices.size == 0 { return joined(@vertices, @connectivity) }
  round = joined(@vertices + [@vertices[0]], @connectivity)
  if round.size > 1 { round[..round.size - 1] } else { round }
}

// The cells of the segments from each vertex to the next, with the cell at each join given once.
pub spec fn joined(vertices: [Cell], connectivity: Connectivity) -> List<Cell> {
  claim if vertices.size > 0 { result.size > 0 }

  last = vertices.size - 1
  if last <= 0 { return vertices }
  joined(vertices[..last], connectivity)
    + Segment(vertices[last - 1], vertices[last], connectivity).drawn()[1..]
}

// A list in reverse. A closed one keeps its first item.
pub spec fn backward(cells: [Cell], is_closed: Bool) -> List<Cell> {
  if is_closed and cells.size > 0 { [cells[0]] + cells[1..].reversed() } else { cells.reversed() }
}

// Yields the cells in order, from the first vertex.
pub fn Polyline.cells(self) -> PolylineCells {
  claim result.remaining() == @drawn()
  claim never panics

  PolylineCells { polyline: self, window: none, current: none, next_side: 0 }
}

// Yields those of `cells()` that are in the rectangle. Each side takes a binary search.
pub fn Polyline.cells_in(self, rect: Rect) -> PolylineCells {
  claim result.remaining() == @drawn().filter(cell => rect.holds(cell))
  claim never panics

  PolylineCells { polyline: self, window: rect, current: none, next_side: 0 }
}

pub type PolylineCells {
  polyline: read Polyline,
  window: Rect?,
  // What's left of the side before `next_side`.
  current: SegmentCells?,
  next_side: Size,
}
  claim @next_side <= @polyline.vertices.size

pub spec fn PolylineCells.remaining(self) -> List<Cell> {
  rest_of(@current) + shown(@polyline.drawn_from(@next_side), @window)
}

pub PolylineCells is Iterator {
  fn next(edit self) -> Cell? {
    claim match result {
      some(cell) => (old self).remaining() == [cell] + @remaining()
      none => (old self).remaining().is_empty() and @remaining().is_empty()
    }

    claim never panics

    loop {
      invariant @next_side <= @polyline.vertices.size and @remaining() == (old self).remaining()
      decreases @polyline.vertices.size - @next_side

      if edit @current is some(cells) and cells.next() is some(cell) { return cell }
      proof sides_add_up(@polyline, @polyline.vertices.size)
      if @next_side == @polyline.vertices.size { return none }
      proof side_comes_first(@polyline, @next_side, @window)
      @current = @polyline.cells_of(@next_side, @window)
      @next_side += 1
    }
  }
}

fn Polyline.cells_of(self, side: Int, window: Rect?) -> SegmentCells {
  require 0 <= side < @vertices.size
  claim result.remaining() == shown(@own_cells(side), window)

  count = @starts[side + 1] - @starts[side]
  @segment(side).first_cells(count, window)
}
