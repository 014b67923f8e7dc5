// Follows a chain one cell at a time, and keeps the narrowest band that holds it. The method is
// Debled-Rennesson and Reveillès's, from "A linear algorithm for segmentation of digital curves".

import ./band { Band, band_from }
import ./grid { Cell, Connectivity, Offset }

// A straight chain, of which only a few cells are stored.
pub type Tracker {
  pub readonly first: Cell,
  pub readonly last: Cell,
  pub readonly size: Size,
  // Its slope is in lowest terms, and points the way that the chain goes.
  pub readonly band: Band,
  low: Edge,
  high: Edge,
}

// The first and last of the chain's cells that lie on one edge of the band.
type Edge { first: Cell, last: Cell }

// One cell has no direction, so until there's a second, the slope is (1, 0).
pub fn Tracker.new(first: Cell, connectivity: Connectivity = :eight) -> Tracker {
  band = band_from(first, Offset { dx: 1, dy: 0 }, connectivity)
  edge = Edge { first, last: first }
  Tracker { first, last: first, size: 1, band, low: edge, high: edge }
}

// Adds a cell, in constant time, if the chain is still straight with it. Otherwise it returns false
// and changes nothing.
pub fn Tracker.push(edit self, cell: Cell) -> Bool {
  if not @is_onward(cell) { return false }

  if @size == 1 {
    edge = Edge { first: @first, last: cell }
    @set_edges(edge, edge, @first.offset_to(cell))
  } else if not @fit_band(cell) {
    return false
  }

  @last = cell
  @size += 1
  true
}

// Whether a cell is next to the last one, and a step further from the first.
fn Tracker.is_onward(self, cell: Cell) -> Bool {
  connectivity = @band.connectivity
  connectivity.distance(@last, cell) == 1 and connectivity.distance(@first, cell) == @size
}

// If the cell is just outside an edge, the band tilts about that edge's first cell to take it in.
// No band holds a cell that's any further out.
fn Tracker.fit_band(edit self, cell: Cell) -> Bool {
  depth = @band.depth(cell)
  width = @band.width()
  if depth < -1 or depth > width { return false }

  if depth == -1 {
    @set_edges(@low.ending_at(cell), @high.only_last(), @low.first.offset_to(cell))
  } else if depth == width {
    @set_edges(@low.only_last(), @high.ending_at(cell), @high.first.offset_to(cell))
  } else {
    if depth == 0 { @low.last = cell }
    if depth == width - 1 { @high.last = cell }
  }

  true
}

fn Tracker.set_edges(edit self, low: Edge, high: Edge, slope: Offset) {
  @band = band_from(low.first, slope, @band.connectivity)
  @low = low
  @high = high
}

fn Edge.ending_at(self, cell: Cell) -> Edge { Edge { first: @first, last: cell } }

fn Edge.only_last(self) -> Edge { Edge { first: @last, last: @last } }
