// What splitting keeps true.

part of splitting

// Whether every piece up to a vertex fits, and there's none after it yet.
spec fn fit_so_far(chain: Chain, is_vertex: [Bool], tolerance: Int, last: Int) -> Bool {
  0 <= last < is_vertex.size
    and is_vertex[0]
    and is_vertex[last]
    and (every index in last + 1..is_vertex.size { not is_vertex[index] })
    and every from in 0..is_vertex.size {
      every to in 0..is_vertex.size {
        if is_cut(is_vertex, from, to) and from < to { chain.piece_fits(from, to, tolerance) }
      }
    }
}

// Whether the pending pieces, from the last of them, lead from a vertex to the chain's end.
spec fn is_in_order(chain: Chain, from: Int, pending: [Pending]) -> Bool {
  (pending.size == 0 or pending[0].to == if chain.is_closed { 0 } else { chain.size() - 1 })
    and (every k in 1..pending.size {
      0 < pending[k].to and is_pending(chain, pending[k].to, pending[k - 1])
    })
    and (pending.size == 0 or is_pending(chain, from, pending[pending.size - 1]))
}

spec fn is_pending(chain: Chain, from: Int, piece: Pending) -> Bool {
  to = if piece.to == 0 and chain.is_closed { chain.size() } else { piece.to }
  piece.to < chain.size() and 0 < to - from <= 2 * piece.limit
}

proof fn adding_a_piece(chain: Chain, is_vertex: [Bool], tolerance: Int, from: Int, to: Int) {
  spec more = is_vertex.with_item_at(to, true)

  require is_vertex.size == chain.size(), fit_so_far(chain, is_vertex, tolerance, from)
  require from < to < is_vertex.size or (to == 0 and chain.is_closed),
    chain.piece_fits(from, to, tolerance)

  claim if from < to { fit_so_far(chain, more, tolerance, to) }
  claim if to == (if chain.is_closed { 0 } else { chain.size() - 1 }) {
    all_fit(chain, more, tolerance)
  }
}
