// Cuts a chain into pieces that fit within a tolerance, by splitting it at its bends.

part proofs/splitting_laws

import ./chain { Chain, one_step_fits }
import ./cuts { Cuts, all_fit, fits_whole, is_cut, is_uncut }

// A piece that's yet to be tried. If it has to be split, neither part may have over `limit` steps.
type Pending { to: Size, limit: Size }

// The first limit is this many times the chain's size. It takes six levels to shrink below that
// size, so until then every split is at the sharpest bend, however near an end that is.
const first_limit_factor = 8

// Splits each piece that doesn't fit at its sharpest bend, much as Douglas and Peucker do. That
// alone would take quadratic time on a spiral or a zigzag, where the bend is always near one end.
// So the limit on a part's length shrinks by a third at each level.
internal fn cut_at_bends(chain: Chain, tolerance: Int) -> Cuts {
  require chain.size() >= 2, tolerance >= 0
  claim result.chain == chain and result.tolerance == tolerance
  claim if fits_whole(chain, tolerance) { is_uncut(chain, result.is_vertex) }
  claim never panics
  claim terminates

  var is_vertex = List.filled(chain.size(), false)
  is_vertex[0] = true

  end = if chain.is_closed { 0 } else { chain.size() - 1 }
  var from = 0
  var pending: List<Pending> = [Pending { to: end, limit: first_limit_factor * chain.size() }]
  while pending.pop() is some(Pending { to, limit }) {
    invariant 0 <= from < chain.size() and is_vertex.size == chain.size()
    invariant is_in_order(chain, from, pending)
    invariant if pending.size > 0 {
      fit_so_far(chain, is_vertex, tolerance, from)
    } else {
      all_fit(chain, is_vertex, tolerance)
    }

    invariant if fits_whole(chain, tolerance) {
      if pending.size > 0 { from == 0 and pending.size == 1 } else { is_uncut(chain, is_vertex) }
    }

    decreases (
      if pending.size > 0 { chain.size() - from } else { 0 },
      if pending.size > 0 { chain.steps_between(from, pending[pending.size - 1].to) } else { 0 },
    )

    if chain.fits(from, to, tolerance) {
      proof adding_a_piece(chain, is_vertex, tolerance, from, to)
      is_vertex[to] = true
      from = to
    } else {
      proof one_step_fits(chain, from, to, tolerance)
      shorter = limit - limit / 3
      pending.push(Pending { to, limit: shorter })
      pending.push(Pending { to: chain.sharpest_bend(from, to, limit), limit: shorter })
    }
  }

  Cuts(chain, tolerance, is_vertex)
}
