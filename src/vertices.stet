// Chooses the vertices of a polyline that fits a chain.

part proofs/vertex_laws

import ./chain { Chain, one_step_fits }
import ./cuts { Cuts, all_fit, every_step_fits, fits_whole, is_cut, is_uncut, none_is_spare }
import ./exact { exact_route }

// Returns, for each cell, whether it's a vertex.
internal fn choose_vertices(chain: Chain, tolerance: Int) -> List<Bool> {
  require chain.size() >= 2, tolerance >= 0
  claim all_fit(chain, result, tolerance) and none_is_spare(chain, result, tolerance)
  claim if fits_whole(chain, tolerance) { is_uncut(chain, result) }
  claim never panics
  claim terminates

  is_vertex = if tolerance == 0 {
    cut_exactly(chain)
  } else {
    split_until_it_fits(chain, tolerance)
  }

  var cuts = Cuts(chain, tolerance, is_vertex)
  cuts.drop_spares()
  cuts.settle()
  cuts.drop_spares()
  cuts.merge_pairs()
  cuts.drop_spares()
  cuts.is_vertex
}

// With no tolerance, part of a segment seldom fits. So a split that's one cell off a vertex would
// shatter a whole side, and the vertices are searched for instead.
fn cut_exactly(chain: Chain) -> List<Bool> {
  require chain.size() >= 2
  claim all_fit(chain, result, 0)
  claim if fits_whole(chain, 0) { is_uncut(chain, result) }
  claim never panics
  claim terminates

  proof every_step_fits(chain)
  var cuts = Cuts(chain, 0, List.filled(chain.size(), true))
  if not chain.is_closed and cuts.drop_between(0, chain.size() - 1) { return cuts.is_vertex }

  route = exact_route(chain)
  for k in 1..route.size { _ = cuts.drop_between(route[k - 1], route[k]) }
  cuts.is_vertex
}

// A piece that's yet to be tried. If it has to be split, neither part may have over `limit` steps.
type Pending { to: Size, limit: Size }

// Splits each piece that doesn't fit at its sharpest bend, much as Douglas and Peucker do. That
// alone would take quadratic time on a spiral or a zigzag, where the bend is always near one end.
// So the limit on a part's length shrinks by a third at each level, after the first few.
fn split_until_it_fits(chain: Chain, tolerance: Int) -> List<Bool> {
  require chain.size() >= 2, tolerance >= 0
  claim all_fit(chain, result, tolerance)
  claim if fits_whole(chain, tolerance) { is_uncut(chain, result) }
  claim never panics
  claim terminates

  var is_vertex = List.filled(chain.size(), false)
  is_vertex[0] = true

  end = if chain.is_closed { 0 } else { chain.size() - 1 }
  var from = 0, pending: List<Pending> = [Pending { to: end, limit: 8 * chain.size() }]
  while pending.pop() is some(Pending { to, limit }) {
    invariant 0 <= from < chain.size() and is_vertex.size == chain.size()
    invariant is_in_order(chain, from, pending)
    invariant if pending.size > 0 {
      fit_so_far(chain, is_vertex, tolerance, from)
    } else {
      all_fit(chain, is_vertex, tolerance)
    }

    invariant if fits_whole(chain, tolerance) {
      if pending.size > 0 { from == 0 and pending.size == 1 } else { is_uncut(chain, is_vertex) }
    }

    decreases (
      if pending.size > 0 { chain.size() - from } else { 0 },
      if pending.size > 0 { chain.steps_between(from, pending[pending.size - 1].to) } else { 0 },
    )

    if chain.fits(from, to, tolerance) {
      proof adding_a_piece(chain, is_vertex, tolerance, from, to)
      is_vertex[to] = true
      from = to
    } else {
      proof one_step_fits(chain, from, to, tolerance)
      shorter = limit - limit / 3
      pending.push(Pending { to, limit: shorter })
      pending.push(Pending { to: chain.sharpest_bend(from, to, limit), limit: shorter })
    }
  }

  is_vertex
}
