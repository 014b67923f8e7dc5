// What holds for every polyline.

part of polyline

pub proof fn makes_a_chain(polyline: Polyline) {
  claim if polyline.is_closed {
    is_loop(polyline.drawn(), polyline.connectivity)
  } else {
    is_linked(polyline.drawn(), polyline.connectivity)
  }

  if polyline.vertices.size > 0 {
    joined_is_linked(polyline.route(), polyline.connectivity)
    joined_has_its_ends(polyline.route(), polyline.connectivity)
  }
}

// The vertices in the order that they're passed, so a closed polyline's first comes twice.
pub spec fn Polyline.route(self) -> List<Cell> {
  if @is_closed and @vertices.size > 0 { @vertices + [@vertices[0]] } else { @vertices }
}

pub proof fn joined_has_its_ends(vertices: [Cell], connectivity: Connectivity) {
  spec cells = joined(vertices, connectivity)

  require vertices.size > 0

  claim cells[0] == vertices[0] and cells[cells.size - 1] == vertices[vertices.size - 1]

  last = vertices.size - 1
  if last > 0 {
    joined_has_its_ends(vertices[..last], connectivity)
    joins_its_ends(Segment(vertices[last - 1], vertices[last], connectivity))
  }
}

pub proof fn joined_is_linked(vertices: [Cell], connectivity: Connectivity) {
  claim is_linked(joined(vertices, connectivity), connectivity)

  last = vertices.size - 1
  if last > 0 {
    segment = Segment(vertices[last - 1], vertices[last], connectivity)
    joined_is_linked(vertices[..last], connectivity)
    joined_has_its_ends(vertices[..last], connectivity)
    joins_its_ends(segment)
    prove every i in 1..segment.size() {
      connectivity.distance(segment.drawn()[i - 1], segment.drawn()[i]) == 1
    } by {
      is_a_shortest_path(segment, i - 1, i)
    }
  }
}

proof fn reversing_shifts_no_cell(polyline: Polyline, reversed: Polyline) {
  require reversed.vertices == backward(polyline.vertices, polyline.is_closed)
  require reversed.connectivity == polyline.connectivity, reversed.is_closed == polyline.is_closed
  claim reversed.drawn() == backward(polyline.drawn(), polyline.is_closed)

  if polyline.vertices.size > 0 {
    prove reversed.route() == polyline.route().reversed()
    joined_is_reversible(polyline.route(), polyline.connectivity)
    joined_has_its_ends(polyline.route(), polyline.connectivity)
  }
}

proof fn joined_is_reversible(vertices: [Cell], connectivity: Connectivity) {
  claim joined(vertices.reversed(), connectivity) == joined(vertices, connectivity).reversed()

  last = vertices.size - 1
  if last > 0 {
    (segment, others) =
      (Segment(vertices[last - 1], vertices[last], connectivity), vertices[..last])
    joined_is_reversible(others, connectivity)
    prove vertices.reversed() == [vertices[last]] + others.reversed()
    joined_from_the_front(vertices[last], others.reversed(), connectivity)
    segment_is_reversible(segment)
    joined_has_its_ends(others, connectivity)
    joins_its_ends(segment)
  }
}

proof fn joined_from_the_front(first: Cell, others: [Cell], connectivity: Connectivity) {
  require others.size > 0
  claim joined([first] + others, connectivity)
    == Segment(first, others[0], connectivity).drawn() + joined(others, connectivity)[1..]

  if others.size > 1 {
    joined_from_the_front(first, others[..others.size - 1], connectivity)
  }
}

// How many cells come before the side after this one.
spec fn start_after(
  vertices: [Cell],
  connectivity: Connectivity,
  is_closed: Bool,
  side: Int,
  start: Int,
) -> Int {
  if not (0 <= side < vertices.size) { return start }
  if side + 1 < vertices.size {
    return start + connectivity.distance(vertices[side], vertices[side + 1])
  }

  if is_closed {
    max(start + connectivity.distance(vertices[side], vertices[0]), 1)
  } else {
    start + 1
  }
}

// The cells that a side gives.
spec fn Polyline.own_cells(self, side: Int) -> List<Cell> {
  require 0 <= side < @vertices.size

  @segment(side).drawn()[..@starts[side + 1] - @starts[side]]
}

// The cells that the first few sides give.
spec fn Polyline.drawn_before(self, side: Int) -> List<Cell> {
  require 0 <= side <= @vertices.size

  if side == 0 { [] } else { @drawn_before(side - 1) + @own_cells(side - 1) }
}

spec fn Polyline.drawn_from(self, side: Int) -> List<Cell> {
  require 0 <= side <= @vertices.size

  @drawn()[min(@starts[side], @drawn().size)..]
}

proof fn sides_add_up(polyline: Polyline, side: Int) {
  spec before = polyline.drawn_before(side)

  require 0 <= side <= polyline.vertices.size

  claim before.size == polyline.starts[side]
  claim if side == polyline.vertices.size { polyline.drawn() == before }
  claim if side < polyline.vertices.size {
    joined(polyline.vertices[..side + 1], polyline.connectivity)
      == before + [polyline.vertices[side]]
  }

  if side > 0 {
    segment = polyline.segment(side - 1)
    sides_add_up(polyline, side - 1)
    joins_its_ends(segment)
  }
}

proof fn later_sides_only_add(polyline: Polyline, side: Int, later: Int) {
  require 0 <= side <= later <= polyline.vertices.size
  claim polyline.drawn_before(side).is_prefix_of(polyline.drawn_before(later))

  if side < later { later_sides_only_add(polyline, side, later - 1) }
}

proof fn side_is_in_place(polyline: Polyline, side: Int) {
  require 0 <= side < polyline.vertices.size
  claim polyline.starts[side + 1] <= polyline.drawn().size
  claim polyline.drawn()[polyline.starts[side]..polyline.starts[side + 1]]
    == polyline.own_cells(side)

  sides_add_up(polyline, side)
  sides_add_up(polyline, polyline.vertices.size)
  later_sides_only_add(polyline, side + 1, polyline.vertices.size)
}

spec fn rest_of(side: SegmentCells?) -> List<Cell> {
  if side is some(cells) { cells.remaining() } else { [] }
}

proof fn side_comes_first(polyline: Polyline, side: Int, window: Rect?) {
  require 0 <= side < polyline.vertices.size
  claim shown(polyline.drawn_from(side), window)
    == shown(polyline.own_cells(side), window) + shown(polyline.drawn_from(side + 1), window)

  side_is_in_place(polyline, side)
}
