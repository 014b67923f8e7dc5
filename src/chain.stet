// A chain of neighboring cells, such as a stroke or a shape's outline.

part runs
part tangents
part corners
part pieces
part reading
part fitting
part proofs/run_laws
part proofs/cover_laws
part proofs/fit_laws
part proofs/drawing_laws

import ./band { Band }
import ./cuts {
  all_fit, fits_whole, is_between, is_cut, is_join, is_uncut, next_is_needed, none_is_spare,
}
import ./float_vector { FloatVector }
import ./grid { Cell, Connectivity, Offset }
import ./polyline { Polyline, joined, joined_has_its_ends, joined_is_linked }
import ./segment { Segment, goes_one_way, joins_its_ends, segment_is_reversible }
import ./straight {
  Strip, band_shows_straight, is_heading_of, is_narrowest, is_straight, part_is_straight,
}
import ./tracker { Tracker, slope_is_the_heading }
import ./vertices { choose_vertices }
import ./walking {
  can_reach, catches_up, is_cut_off, is_left_behind, is_within, keeps_in_step, stays_cut_off,
  walk_together, walks_backward_too, walks_join,
}

pub type Chain {
  pub readonly cells: List<Cell>,
  pub readonly connectivity: Connectivity,
  // Whether the last cell leads back to the first.
  pub readonly is_closed: Bool,
}
  // No chain has a gap, however it was made.
  claim if @is_closed { is_loop(@cells, @connectivity) } else { is_linked(@cells, @connectivity) }

// The cell at this index isn't a neighbor of the one before it. At 0, that's a closed chain's last.
pub data NotANeighbor { index: Size }

pub NotANeighbor is Shown {
  fn text(self) -> Text {
    "cell {@index} of the chain isn't a neighbor of the cell before it"
  }
}

// Returns a chain with two ends. It may cross itself or turn back.
pub fn Chain.open(take cells: List<Cell>, connectivity: Connectivity = :eight) -> Chain
    fails NotANeighbor {
  claim succeeds == is_linked(old cells, connectivity)
  claim never panics
  claim if succeeds {
    result.cells == old cells and result.connectivity == connectivity and not result.is_closed
  }

  claim if fails NotANeighbor { index } { is_first_gap(old cells, connectivity, index) }

  check_steps(cells, connectivity)
  Chain { cells, connectivity, is_closed: false }
}

// Returns a loop. If the first cell is given again at the end, that copy is dropped.
pub fn Chain.closed(take cells: List<Cell>, connectivity: Connectivity = :eight) -> Chain
    fails NotANeighbor {
  spec given = old cells
  spec repeats_first = given.size >= 2 and given.first() == given.last()
  spec kept = if repeats_first { given[..given.size - 1] } else { given }
  claim succeeds == is_loop(kept, connectivity)
  claim never panics
  claim if succeeds {
    result.cells == kept and result.connectivity == connectivity and result.is_closed
  }

  claim if fails NotANeighbor { index } {
    if is_linked(kept, connectivity) { index == 0 } else { is_first_gap(kept, connectivity, index) }
  }

  if cells.size > 1 and cells[0] == cells[cells.size - 1] { _ = cells.pop() }
  check_steps(cells, connectivity)
  if cells.size > 1 and connectivity.distance(cells[cells.size - 1], cells[0]) != 1 {
    fail NotANeighbor { index: 0 }
  }

  Chain { cells, connectivity, is_closed: true }
}

pub spec fn is_linked(cells: [Cell], connectivity: Connectivity) -> Bool {
  every i in 1..cells.size { connectivity.distance(cells[i - 1], cells[i]) == 1 }
}

// Whether the cells are linked, and the last leads back to the first. A lone cell needs no step.
pub spec fn is_loop(cells: [Cell], connectivity: Connectivity) -> Bool {
  cells.size <= 1 or is_linked(cells + [cells[0]], connectivity)
}

// Whether the cell at an index is the first that isn't a neighbor of the one before it.
pub spec fn is_first_gap(cells: [Cell], connectivity: Connectivity, index: Int) -> Bool {
  1 <= index < cells.size
    and is_linked(cells[..index], connectivity)
    and connectivity.distance(cells[index - 1], cells[index]) != 1
}

fn check_steps(cells: [Cell], connectivity: Connectivity) fails NotANeighbor {
  claim succeeds == is_linked(cells, connectivity)
  claim if fails NotANeighbor { index } { is_first_gap(cells, connectivity, index) }

  for index in 1..cells.size {
    if connectivity.distance(cells[index - 1], cells[index]) != 1 { fail NotANeighbor { index } }
  }
}

pub fn Chain.size(self) -> Size { @cells.size }

// Whether there's a cell at an index. A closed chain's indexes go round and round, in both
// directions.
pub fn Chain.has_index(self, index: Int) -> Bool {
  claim result == @reaches(index)

  0 <= index < @size() or (@is_closed and @size() > 0)
}

pub fn Chain.cell(self, index: Int) -> Cell {
  require @has_index(index)
  claim result == @cells[index.floor_mod(@cells.size)]
  claim never panics

  @cells[@wrapped(index)]
}

// Counting on from any index takes one step, even past a loop's end or from before its start.
pub proof fn never_jumps(chain: Chain, index: Int) {
  require index < Int.max_value(), chain.has_index(index), chain.has_index(index + 1)
  claim chain.size() == 1
    or chain.connectivity.distance(chain.cell(index), chain.cell(index + 1)) == 1
}

// Returns where in `cells` an index leads.
fn Chain.wrapped(self, index: Int) -> Size {
  require @has_index(index)

  if 0 <= index < @size() { index } else { index.floor_mod(@size()) }
}
