// A pattern of dashes and gaps, and which cells along a shape it draws.

part proofs/dash_laws

import ./clip { Rect, Span }
import ./grid { Cell }

// The lengths of a dash and of the gap after it, in cells.
pub type Dashes { pub readonly dash: Int, pub readonly gap: Int }
  claim @dash >= 1 and @gap >= 0

pub Dashes is Equal

pub type DashesError = dash_too_short | negative_gap

pub DashesError is Shown {
  fn text(self) -> Text {
    match self {
      :dash_too_short => "the dash is shorter than one cell"
      :negative_gap => "the gap between dashes is negative"
    }
  }
}

pub fn Dashes.new(dash: Int, gap: Int) -> Dashes fails DashesError {
  claim succeeds == (dash >= 1 and gap >= 0)
  claim if succeeds { result.dash == dash and result.gap == gap }
  claim never panics

  if dash < 1 { fail :dash_too_short }
  if gap < 0 { fail :negative_gap }
  Dashes { dash, gap }
}

// Those of some cells that are in a dash, where the first of them is at a position in the pattern.
// A dash begins at 0.
pub spec fn Dashes.counted_from(self, position: Int, cells: [Cell]) -> List<Cell> {
  if cells.size == 0 { return [] }
  rest = @counted_from(position + 1, cells[1..])
  if @draws(position) { [cells[0]] + rest } else { rest }
}

pub spec fn Dashes.draws(self, position: Int) -> Bool { @phase(position) < @dash }

// How far a position is past the beginning of a dash.
pub spec fn Dashes.phase(self, position: Int) -> Int { position.floor_mod(@dash + @gap) }

// What's ahead at some place in a pattern: some cells to skip, and then some to draw.
internal data Ahead { gap: Int, dash: Int }

// Returns what's ahead at a position, where the first dash starts at 0.
internal fn Dashes.ahead_of(self, position: Int) -> Ahead {
  claim @has_ahead(position, result.gap, result.dash)
  claim result.gap >= 0 and 1 <= result.dash <= @dash

  // A dash and a gap together can be too long for an Int.
  period = i128(@dash) + @gap
  phase = i128(position).floor_mod(period)
  if phase < @dash {
    Ahead { gap: 0, dash: Int(@dash - phase) }
  } else {
    Ahead { gap: Int(period - phase), dash: @dash }
  }
}

// Returns the position to start from, so that a dash ends with the cell at an index. A pattern
// reads the same backward, so that has the same cells as one that begins there and runs the other
// way.
internal fn Dashes.position_to_end_at(self, index: Int) -> Int {
  require index >= 0

  @dash - 1 - index
}
