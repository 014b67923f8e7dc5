// The cells of a straight segment.

part dashed_segment, proofs/segment_laws

import ./clip { Rect, Span, is_onward, keeps_heading, shown, span_is_what_shows, visible_span }
import ./dashes {
  Dashes, clipping_keeps_the_pattern, gap_draws_nothing, is_picked_from, never_adds_or_moves_a_cell,
  no_gap_is_solid, pattern_reverses,
}
import ./grid { Cell, Connectivity, Coordinate, Difference, max_coordinate, min_coordinate }
import ./straight { Strip, Vector, between, cross, is_direct, is_straight }

pub data Segment { from: Cell, to: Cell, connectivity: Connectivity }

pub fn Segment.new(from: Cell, to: Cell, connectivity: Connectivity = :eight) -> Segment {
  Segment { from, to, connectivity }
}

pub fn Segment.reversed(self) -> Segment { Segment { ..self, from: @to, to: @from } }

// Returns the number of cells, which includes both ends.
pub fn Segment.size(self) -> Int { @connectivity.distance(@from, @to) + 1 }

// Returns the cell that's `index` steps from the start, in constant time.
pub fn Segment.cell(self, index: Int) -> Cell {
  require 0 <= index < @size()
  claim never panics

  Cell(@x_ramp(index).value, @y_ramp(index).value)
}

// All of the cells, for claims to speak of.
pub spec fn Segment.drawn(self) -> List<Cell> {
  claim result.size == @size()
  claim every i in 0..result.size { result[i] == @cell(i) }

  range_list(0, @size()).map(i => @cell(i))
}

// Yields the cells in order, from `from` to `to`.
pub fn Segment.cells(self) -> SegmentCells {
  claim result.remaining() == @drawn()
  claim never panics

  @cells_of(Span { start: 0, end: @size() })
}

// Yields those of `cells()` that are in the rectangle. The others take almost no time.
pub fn Segment.cells_in(self, rect: Rect) -> SegmentCells {
  claim result.remaining() == @drawn().filter(cell => rect.holds(cell))
  claim never panics

  @first_cells(@size(), rect)
}

// Yields the first few cells, or just those of them that are in a window.
internal fn Segment.first_cells(self, count: Size, window: Rect?) -> SegmentCells {
  require count <= @size()
  claim result.remaining() == shown(@drawn()[..count], window)

  @cells_of(@span_in(count, window))
}

// Returns which of the first few cells are in a window. With none, that's all of them.
fn Segment.span_in(self, count: Size, window: Rect?) -> Span {
  require count <= @size()
  claim if window is some(rect) {
    rect.shows_just(@drawn()[..count], result)
  } else {
    result == Span { start: 0, end: count }
  }

  claim @drawn()[result.start..result.end] == shown(@drawn()[..count], window)

  rect = window else return Span { start: 0, end: count }
  heading = @from.offset_to(@to)
  span = visible_span(rect, heading, count, i => @cell(i))
  prove keeps_heading(@drawn(), heading) by { goes_one_way(self) }
  proof span_is_what_shows(rect, heading, @drawn()[..count], span)
  span
}

fn Segment.cells_of(self, span: Span) -> SegmentCells {
  require span.start <= span.end <= @size()
  claim result.remaining() == @drawn()[span.start..span.end]

  // An empty span may start past the last cell, where a ramp could be off the grid.
  start = if span.start < span.end { span.start } else { 0 }
  SegmentCells {
    x: @x_ramp(start),
    y: @y_ramp(start),
    left: span.end - span.start,
    segment: proof_only(self),
    index: proof_only(span.start),
  }
}

pub type SegmentCells {
  x: Ramp,
  y: Ramp,
  left: Size,
  segment: ProofOnly<Segment>,
  index: ProofOnly<Size>,
}
  claim @index + @left <= @segment.size()
  claim @left == 0 or (@x == @segment.x_ramp(@index) and @y == @segment.y_ramp(@index))

pub spec fn SegmentCells.remaining(self) -> [Cell] { @segment.drawn()[@index..@index + @left] }

pub SegmentCells is Iterator {
  fn next(edit self) -> Cell? {
    claim match result {
      some(cell) => (old self).remaining() == [cell] + @remaining() and @left < old @left
      none => (old self).remaining().is_empty() and @remaining().is_empty()
    }

    claim never panics

    if @left == 0 { return none }
    cell = Cell(@x.value, @y.value)
    if @left > 1 {
      // A step of x gives what a division would.
      proof advancing_keeps_rounding(@segment.from.x, @segment.to.x, @x.steps, :up, @index)

      // So does a step of y.
      proof advancing_keeps_rounding(
        @segment.from.y,
        @segment.to.y,
        @y.steps,
        @segment.y_tie(),
        @index,
      )
      @x = @x.advanced()
      @y = @y.advanced()
    }

    @left -= 1
    @index = proof_only(@index + 1)
    cell
  }
}

// Each cell is a point of the true segment, rounded. Which way a half is rounded doesn't depend on
// which end is the start, and that's why a reversed segment has the same cells.
type Tie = up | down

fn Segment.x_ramp(self, index: Int) -> Ramp {
  require 0 <= index < @size()

  Ramp(@from.x, @to.x, @size() - 1, :up, index)
}

fn Segment.y_ramp(self, index: Int) -> Ramp {
  require 0 <= index < @size()

  Ramp(@from.y, @to.y, @size() - 1, @y_tie(), index)
}

// Without diagonal steps, x and y have their halves at the same points. Just one of the two may be
// rounded ahead there, or both would change in one step.
fn Segment.y_tie(self) -> Tie {
  same_sense = (@from.x < @to.x) == (@from.y < @to.y)
  if @connectivity == :four and same_sense { :down } else { :up }
}

// One coordinate, which changes by `rise` over `steps` steps. The remainder is what rounding it has
// left over, so that a step needs no division.
type Ramp { value: Coordinate, remainder: Size, rise: Difference, steps: Size }

// Returns the ramp from one coordinate to another, as it is after `index` of its steps.
fn Ramp.new(from: Coordinate, to: Coordinate, steps: Size, tie: Tie, index: Int) -> Ramp {
  require 0 <= index <= steps
  claim result.rise == to - from and result.steps == steps
  claim is_rounded(result.value - from, to - from, steps, tie, index)
  claim steps == 0
    or result.remainder == index * (to - from) + half(steps, tie) - (result.value - from) * steps

  rise = to - from
  if steps == 0 { return Ramp { value: from, remainder: 0, rise, steps } }

  scaled = i128(index) * rise + if tie == :up { steps / 2 } else { (steps - 1) / 2 }
  whole = scaled.floor_div(steps)
  Ramp { value: from + Int(whole), remainder: Int(scaled - whole * steps), rise, steps }
}

fn Ramp.advanced(self) -> Ramp {
  sum = @remainder + @rise
  carry = Int(sum >= @steps) - Int(sum < 0)
  Ramp { ..self, value: @value + carry, remainder: sum - carry * @steps }
}
