// The cells of a straight segment.

import ./clip { Rect, Span, visible_span }
import ./grid { Cell, Connectivity, Coordinate, Difference }

pub data Segment { from: Cell, to: Cell, connectivity: Connectivity }

pub fn Segment.new(from: Cell, to: Cell, connectivity: Connectivity = :eight) -> Segment {
  Segment { from, to, connectivity }
}

pub fn Segment.reversed(self) -> Segment { Segment { ..self, from: @to, to: @from } }

// Returns the number of cells, which includes both ends.
pub fn Segment.size(self) -> Int { @connectivity.distance(@from, @to) + 1 }

// Returns the cell that's `index` steps from the start, in constant time.
pub fn Segment.cell(self, index: Int) -> Cell {
  require 0 <= index < @size()

  Cell(@x_ramp(index).value, @y_ramp(index).value)
}

// Yields the cells in order, from `from` to `to`.
pub fn Segment.cells(self) -> SegmentCells { @cells_of(Span { start: 0, end: @size() }) }

// Yields those of `cells()` that are in the rectangle. The others take almost no time.
pub fn Segment.cells_in(self, rect: Rect) -> SegmentCells {
  @cells_of(visible_span(rect, @from.offset_to(@to), @size(), i => @cell(i)))
}

fn Segment.cells_of(self, span: Span) -> SegmentCells {
  // An empty span may start past the last cell, where a ramp could be off the grid.
  start = if span.start < span.end { span.start } else { 0 }
  SegmentCells { x: @x_ramp(start), y: @y_ramp(start), left: span.end - span.start }
}

pub type SegmentCells { x: Ramp, y: Ramp, left: Size }

pub SegmentCells is Iterator {
  fn next(edit self) -> Cell? {
    if @left == 0 { return none }
    cell = Cell(@x.value, @y.value)
    @left -= 1
    if @left > 0 {
      @x.advance()
      @y.advance()
    }

    cell
  }
}

// Each cell is a point of the true segment, rounded. Which way a half is rounded doesn't depend on
// which end is the start, and that's why a reversed segment has the same cells.
type Tie = up | down

fn Segment.x_ramp(self, index: Int) -> Ramp { Ramp(@from.x, @to.x, @size() - 1, :up, index) }

// Without diagonal steps, x and y have their halves at the same points. Just one of the two may be
// rounded ahead there, or both would change in one step.
fn Segment.y_ramp(self, index: Int) -> Ramp {
  same_sense = (@from.x < @to.x) == (@from.y < @to.y)
  tie: Tie = if @connectivity == :four and same_sense { :down } else { :up }
  Ramp(@from.y, @to.y, @size() - 1, tie, index)
}

// One coordinate, which changes by `rise` over `steps` steps. The remainder is what rounding it has
// left over, so that a step needs no division.
type Ramp { value: Coordinate, remainder: Int, rise: Difference, steps: Int }

// Returns the ramp from one coordinate to another, as it is after `index` of its steps.
fn Ramp.new(from: Coordinate, to: Coordinate, steps: Int, tie: Tie, index: Int) -> Ramp {
  rise = to - from
  if steps == 0 { return Ramp { value: from, remainder: 0, rise, steps } }

  half = if tie == :up { steps / 2 } else { (steps - 1) / 2 }
  scaled = i128(index) * rise + half
  whole = scaled.floor_div(steps)
  Ramp { value: from + Int(whole), remainder: Int(scaled - whole * steps), rise, steps }
}

fn Ramp.advance(edit self) {
  sum = @remainder + @rise
  carry = Int(sum >= @steps) - Int(sum < 0)
  @value += carry
  @remainder = sum - carry * @steps
}
