// Follows a chain one cell at a time, and keeps the narrowest band that holds it. The method is
// Debled-Rennesson and Reveillès's, from "A linear algorithm for segmentation of digital curves".

part proofs/tracker_laws, proofs/slope_laws

import ./band { Band, band_from }
import ./grid { Cell, Connectivity, Offset }
import ./straight {
  Strip, Vector, band_shows_straight, between, bulge_needs_width, cross, dot, is_direct,
  is_heading_of, is_narrowest, is_straight, needs_width, norm, progress, three_vectors, vector,
}

// A straight chain, of which only a few cells are stored.
pub type Tracker {
  pub readonly first: Cell,
  pub readonly last: Cell,
  pub readonly size: Size,
  envelope: Envelope,
  pub readonly cells: ProofOnly<List<Cell>>,
}
  claim @size == @cells.size and @size >= 1 and @first == @cells[0] and @last == @cells[@size - 1]
  claim is_direct(@cells, @band().connectivity) and is_narrowest(@band(), @cells)
  claim if @size == 1 {
    @band().slope == Offset { dx: 1, dy: 0 }
  } else {
    is_snug(@envelope, @cells)
  }

// One cell has no direction, so until there's a second, the slope is (1, 0).
pub fn Tracker.new(first: Cell, connectivity: Connectivity = :eight) -> Tracker {
  claim result.cells == [first] and result.band().connectivity == connectivity
  claim never panics

  edge = Edge { first, last: first }
  envelope = Envelope(edge, edge, Offset { dx: 1, dy: 0 }, connectivity)
  Tracker { first, last: first, size: 1, envelope, cells: proof_only([first]) }
}

// Returns the narrowest band that holds the cells. Its slope is in lowest terms, and points the way
// that the chain goes.
pub fn Tracker.band(self) -> Band { @envelope.band }

// Adds a cell, in constant time, if the chain is still straight with it. Otherwise it returns false
// and changes nothing.
pub fn Tracker.push(edit self, cell: Cell) -> Bool {
  spec longer = old @cells + [cell]
  claim result == is_straight(longer, (old self).band().connectivity)
  claim if result { @cells == longer } else { identical(self, old self) }
  claim @band().connectivity == (old self).band().connectivity
  claim never panics

  connectivity = @band().connectivity
  proof onward_is_direct(@cells, cell, connectivity)
  if not @is_onward(cell) { return false }

  if @size == 1 {
    edge = Edge { first: @first, last: cell }
    @envelope = Envelope(edge, edge, @first.offset_to(cell), connectivity)
  } else if not @envelope.add(cell, @cells) {
    return false
  }

  @last = cell
  @size += 1
  @cells = proof_only(longer)
  proof band_shows_straight(@envelope.band, longer)
  true
}

// Whether a cell is next to the last one, and a step further from the first.
fn Tracker.is_onward(self, cell: Cell) -> Bool {
  connectivity = @band().connectivity
  connectivity.distance(@last, cell) == 1 and connectivity.distance(@first, cell) == @size
}

// A band, and where the chain touches it.
type Envelope { band: Band, low: Edge, high: Edge }

// The first and last of the chain's cells that lie on one edge of the band.
type Edge { first: Cell, last: Cell }

fn Envelope.new(low: Edge, high: Edge, slope: Offset, connectivity: Connectivity) -> Envelope {
  Envelope { band: band_from(low.first, slope, connectivity), low, high }
}

// If the cell is just outside an edge, the band tilts about that edge's first cell to take it in.
// No band holds a cell that's any further out.
fn Envelope.add(edit self, cell: Cell, cells: ProofOnly<List<Cell>>) -> Bool {
  spec connectivity = old @band.connectivity
  spec longer = cells + [cell]
  proved require is_snug(self, cells),
    is_narrowest(@band, cells),
    is_direct(cells + [cell], @band.connectivity)
  claim @band.connectivity == connectivity
  claim if result { is_snug(self, longer) and is_narrowest(@band, longer) }
  claim if not result { self == old self and not is_straight(longer, connectivity) }

  depth = @band.depth(cell)
  width = @band.width()
  if depth < -1 or depth > width {
    proof far_cell_is_bent(self, cells, cell, if depth < 0 { :low } else { :high })
    return false
  }

  if depth == -1 {
    self = Envelope(
      @low.ending_at(cell),
      @high.only_last(),
      @low.first.offset_to(cell),
      @band.connectivity,
    )
    proof tilting_is_snug(old self, self, cells, cell, :low)
  } else if depth == width {
    self = Envelope(
      @low.only_last(),
      @high.ending_at(cell),
      @high.first.offset_to(cell),
      @band.connectivity,
    )
    proof tilting_is_snug(old self, self, cells, cell, :high)
  } else {
    if depth == 0 { @low.last = cell }
    if depth == width - 1 { @high.last = cell }
    proof staying_is_snug(old self, self, cells, cell)
  }

  true
}

fn Edge.ending_at(self, cell: Cell) -> Edge { Edge { first: @first, last: cell } }

fn Edge.only_last(self) -> Edge { Edge { first: @last, last: @last } }
