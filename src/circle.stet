// The cells of a circle. One quadrant is worked out, and the others are turned copies of it.

part dashed_circle, proofs/circle_laws, proofs/winding_laws

import ./clip { Rect, Span, is_onward, keeps_heading, span_is_what_shows, visible_span }
import ./dashes {
  Ahead, Dashes, clipping_keeps_the_pattern, dash_follows_the_gap, is_picked_from,
  never_adds_or_moves_a_cell, no_gap_is_solid, pattern_carries_on,
}
import ./grid { Cell, Connectivity, Offset, max_coordinate, min_coordinate }
import ./straight { Vector, between, cross, vector }

pub type Radius = Int where 0 <= it <= max_coordinate

pub type Circle {
  pub readonly center: Cell,
  pub readonly radius: Radius,
  pub readonly connectivity: Connectivity,
  // The steps from one axis to the next.
  quarter: Size,
}
  claim @radius <= room_around(@center) and is_quarter(@quarter, @radius, @connectivity)

pub type CircleError = negative_radius | off_the_grid

pub CircleError is Shown {
  fn text(self) -> Text {
    match self {
      :negative_radius => "the circle's radius is negative"
      :off_the_grid => "the circle has cells whose coordinates don't fit in 32 bits"
    }
  }
}

pub fn Circle.new(center: Cell, radius: Int, connectivity: Connectivity = :eight) -> Circle
    fails CircleError {
  claim succeeds == (radius >= 0 and is_on_grid(center.x, radius) and is_on_grid(center.y, radius))
  claim if succeeds {
    result.center == center and result.radius == radius and result.connectivity == connectivity
  }

  claim never panics

  if radius < 0 { fail :negative_radius }
  if radius > room_around(center) { fail :off_the_grid }
  Circle { center, radius, connectivity, quarter: quarter_steps(radius, connectivity) }
}

fn room_around(center: Cell) -> Int {
  min(min(center.x, center.y) - min_coordinate, max_coordinate - max(center.x, center.y))
}

// Returns the number of cells. A circle of radius 0 is just its center.
pub fn Circle.size(self) -> Int {
  if @radius == 0 { 1 } else { 4 * @quarter }
}

// Returns the cell that's `index` steps from the start, in constant time.
pub fn Circle.cell(self, index: Int) -> Cell {
  require 0 <= index < @size()
  claim never panics

  if @radius == 0 { @center } else { @quadrant_cell(index / @quarter, index % @quarter) }
}

// All of the cells, for claims to speak of.
pub spec fn Circle.drawn(self) -> List<Cell> { @arc(0) + @arc(1) + @arc(2) + @arc(3) }

// Yields each cell once, starting at the greatest x and setting off toward greater y.
pub fn Circle.cells(self) -> CircleCells {
  claim result.remaining() == @drawn()
  claim never panics

  CircleCells { circle: self, spans: each_quadrant(q => Span { start: 0, end: @quadrant_size(q) }) }
}

// Yields those of `cells()` that are in the rectangle. The others take almost no time.
pub fn Circle.cells_in(self, rect: Rect) -> CircleCells {
  claim result.remaining() == @drawn().filter(cell => rect.holds(cell))
  claim never panics

  CircleCells { circle: self, spans: each_quadrant(q => @visible_steps(q, rect)) }
}

// Each span has the steps of one quadrant that are still to come.
pub type CircleCells { circle: Circle, spans: [Span; 4] }
  claim every q in 0..4 { @spans[q].start <= @spans[q].end <= @circle.quadrant_size(q) }

pub spec fn CircleCells.remaining(self) -> List<Cell> {
  @rest_of(0) + @rest_of(1) + @rest_of(2) + @rest_of(3)
}

pub CircleCells is Iterator {
  fn next(edit self) -> Cell? {
    claim match result {
      some(cell) => (old self).remaining() == [cell] + @remaining()
      none => (old self).remaining().is_empty() and @remaining().is_empty()
    }

    claim never panics

    for quadrant in 0..4 {
      step = @spans[quadrant].start
      if step < @spans[quadrant].end {
        @spans[quadrant].start += 1
        return @circle.quadrant_cell(quadrant, step)
      }
    }

    none
  }
}

type Quadrant = Int where 0 <= it < 4

fn each_quadrant(span_of: fn(Quadrant) -> Span) -> [Span; 4] {
  [span_of(0), span_of(1), span_of(2), span_of(3)]
}

fn Circle.quadrant_size(self, quadrant: Quadrant) -> Size {
  if @radius == 0 and quadrant == 0 { 1 } else { @quarter }
}

fn Circle.visible_steps(self, quadrant: Quadrant, rect: Rect) -> Span {
  claim result.start <= result.end <= @quadrant_size(quadrant)
  claim rect.shows_just(@arc(quadrant), result)
  claim @arc(quadrant)[result.start..result.end] == @arc(quadrant).filter(cell => rect.holds(cell))

  heading = heading_in(quadrant)
  span =
    visible_span(rect, heading, @quadrant_size(quadrant), step => @quadrant_cell(quadrant, step))
  proof goes_one_way(self, quadrant)
  proof span_is_what_shows(rect, heading, @arc(quadrant), span)
  span
}

fn heading_in(quadrant: Quadrant) -> Offset { turned(Offset { dx: -1, dy: 1 }, quadrant) }

fn Circle.quadrant_cell(self, quadrant: Quadrant, step: Int) -> Cell {
  require 0 <= step <= @quarter
  claim never panics

  offset = turned(@arc_offset(step), quadrant)
  Cell(@center.x + offset.dx, @center.y + offset.dy)
}

table turned(offset: Offset, quadrant: Quadrant) -> Offset {
  _ | 0 => offset
  _ | 1 => Offset { dx: -offset.dy, dy: offset.dx }
  _ | 2 => Offset { dx: -offset.dx, dy: -offset.dy }
  _ | _ => Offset { dx: offset.dy, dy: -offset.dx }
}

// Returns where the first quadrant is after some steps from (radius, 0) toward (0, radius).
fn Circle.arc_offset(self, step: Int) -> Offset {
  require 0 <= step <= @quarter
  claim 0 <= result.dx <= @radius and 0 <= result.dy <= @radius

  match @connectivity {
    :four => crossed_cell(@radius, @radius - step)
    :eight if 2 * step <= @quarter => Offset { dx: height(@radius, step), dy: step }
    :eight => Offset { dx: @quarter - step, dy: height(@radius, @quarter - step) }
  }
}

// Returns the cell with dx - dy == `diagonal` that the true circle passes through. There's just
// one, as the circle never meets a cell's corner. It follows from
// (dx + dy)² + (dx - dy)² == 2 * radius².
fn crossed_cell(radius: Radius, diagonal: Int) -> Offset {
  require -radius <= diagonal <= radius
  claim 0 <= result.dx <= radius and 0 <= result.dy <= radius and result.dx - result.dy == diagonal
  claim crosses_square(radius, result.dx, result.dy)

  sum = (2 * radius * radius - diagonal * diagonal).isqrt()
  dx = (sum + diagonal + 1) / 2
  Offset { dx, dy: dx - diagonal }
}

// Returns the true circle's height above a column, to the nearest cell. It's never a tie.
fn height(radius: Radius, column: Int) -> Int {
  require 0 <= column <= radius
  claim 0 <= result <= radius and is_height(result, radius, column)

  squared = radius * radius - column * column
  root = squared.isqrt()
  if squared > root * (root + 1) { root + 1 } else { root }
}

fn quarter_steps(radius: Radius, connectivity: Connectivity) -> Size {
  claim is_quarter(result, radius, connectivity)

  if connectivity == :four { return 2 * radius }

  // The true circle meets the diagonal between this column and the next. The chain has a cell on
  // the diagonal in one of the two, or else steps across it.
  column = (radius * radius / 2).isqrt()
  if height(radius, column) == column { return 2 * column }
  if height(radius, column + 1) == column + 1 { 2 * column + 2 } else { 2 * column + 1 }
}
