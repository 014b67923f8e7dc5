// What each change to a chain's cuts keeps true.

part of cuts

// Whether an index is inside a piece, and isn't one of its ends.
internal spec fn is_between(from: Int, index: Int, to: Int) -> Bool {
  if from < to { from < index < to } else { index > from or index < to }
}

internal spec fn is_clear(is_vertex: [Bool], from: Int, to: Int) -> Bool {
  every index in 0..is_vertex.size {
    if is_between(from, index, to) { not is_vertex[index] }
  }
}

// Whether one vertex is the next after another.
internal spec fn is_cut(is_vertex: [Bool], from: Int, to: Int) -> Bool {
  0 <= from < is_vertex.size
    and 0 <= to < is_vertex.size
    and is_vertex[from]
    and is_vertex[to]
    and is_clear(is_vertex, from, to)
}

internal spec fn all_fit(chain: Chain, is_vertex: [Bool], tolerance: Int) -> Bool {
  is_vertex.size == chain.size()
    and is_vertex.size > 0
    and (if chain.is_closed {
      any index in 0..is_vertex.size { is_vertex[index] }
    } else {
      is_vertex[0] and is_vertex[is_vertex.size - 1]
    })
    and every from in 0..is_vertex.size {
      every to in 0..is_vertex.size {
        if is_cut(is_vertex, from, to) and (from < to or chain.is_closed) {
          chain.piece_fits(from, to, tolerance)
        }
      }
    }
}

internal spec fn none_is_spare(chain: Chain, is_vertex: [Bool], tolerance: Int) -> Bool {
  every from in 0..is_vertex.size { next_is_needed(chain, is_vertex, tolerance, from) }
}

internal spec fn next_is_needed(
  chain: Chain,
  is_vertex: [Bool],
  tolerance: Int,
  from: Int,
) -> Bool {
  every middle in 0..is_vertex.size {
    every to in 0..is_vertex.size {
      if is_join(chain, is_vertex, from, middle, to) { not chain.piece_fits(from, to, tolerance) }
    }
  }
}

// Whether `middle` is a vertex that could be spare, and the other two are its neighbors.
internal spec fn is_join(chain: Chain, is_vertex: [Bool], from: Int, middle: Int, to: Int) -> Bool {
  is_cut(is_vertex, from, middle)
    and is_cut(is_vertex, middle, to)
    and if chain.is_closed { from != middle } else { from < middle < to }
}

internal spec fn fits_whole(chain: Chain, tolerance: Int) -> Bool {
  not chain.is_closed and chain.piece_fits(0, chain.size() - 1, tolerance)
}

internal spec fn is_uncut(chain: Chain, is_vertex: [Bool]) -> Bool {
  not chain.is_closed and every index in 1..is_vertex.size - 1 { not is_vertex[index] }
}

// With every cell as a vertex, a chain fits exactly.
internal proof fn every_step_fits(chain: Chain) {
  spec is_vertex = List.filled(chain.size(), true)

  require chain.size() >= 2

  claim all_fit(chain, is_vertex, 0)

  prove every from in 0..is_vertex.size {
    every to in 0..is_vertex.size {
      if is_cut(is_vertex, from, to) and (from < to or chain.is_closed) {
        chain.piece_fits(from, to, 0)
      }
    }
  } by {
    prove not is_between(from, chain.onward(from, 1), to)
    one_step_fits(chain, from, to, 0)
  }
}

spec fn steps_away(chain: Chain, from: Int, to: Int, way: Way) -> Int {
  ahead = if way == :forward { to - from } else { from - to }
  if ahead > 0 { ahead } else { ahead + chain.size() }
}

// Whether going one way leads from one index to another.
spec fn is_ahead(chain: Chain, from: Int, to: Int, way: Way) -> Bool {
  chain.is_closed or if way == :forward { from < to } else { to < from }
}

internal spec fn is_among(fewer: [Bool], is_vertex: [Bool]) -> Bool {
  fewer.size == is_vertex.size
    and every index in 0..is_vertex.size { is_vertex[index] or not fewer[index] }
}

// Whether a cell is inside a piece, and cuts it into two that fit.
spec fn can_cut_at(chain: Chain, tolerance: Int, from: Int, middle: Int, to: Int) -> Bool {
  0 <= middle < chain.size()
    and is_between(from, middle, to)
    and chain.piece_fits(from, middle, tolerance)
    and chain.piece_fits(middle, to, tolerance)
}

// Whether the vertices inside a piece were replaced by one, or by none.
spec fn is_recut(before: [Bool], after: [Bool], from: Int, middle: Int?, to: Int) -> Bool {
  after.size == before.size and every index in 0..after.size {
    after[index] == if is_between(from, index, to) { middle == index } else { before[index] }
  }
}

proof fn dropping_keeps_the_fit(
  chain: Chain,
  before: [Bool],
  after: [Bool],
  tolerance: Int,
  from: Int,
  to: Int,
) {
  require all_fit(chain, before, tolerance), chain.has_piece(from, to), before[from], before[to]
  require is_recut(before, after, from, none, to), chain.piece_fits(from, to, tolerance)
  claim all_fit(chain, after, tolerance)
}

proof fn recutting_keeps_the_fit(
  chain: Chain,
  before: [Bool],
  after: [Bool],
  tolerance: Int,
  from: Int,
  middle: Int,
  to: Int,
) {
  require all_fit(chain, before, tolerance), chain.has_piece(from, to), before[from], before[to]
  require is_recut(before, after, from, middle, to), can_cut_at(chain, tolerance, from, middle, to)
  claim all_fit(chain, after, tolerance)

  prove every a in 0..after.size {
    every b in 0..after.size {
      if is_cut(after, a, b) {
        is_cut(before, a, b) or (a == from and b == middle) or (a == middle and b == to)
      }
    }
  }
}
