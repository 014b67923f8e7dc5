// Why vertices that were chosen for one reading of a chain fit the chain itself.

part of chain

internal proof fn one_step_fits(chain: Chain, from: Int, to: Int, tolerance: Int) {
  require chain.has_piece(from, to), tolerance >= 0
  claim if chain.steps_between(from, to) == 1 { chain.piece_fits(from, to, tolerance) }

  if chain.steps_between(from, to) == 1 {
    segment = Segment(chain.cells[from], chain.cells[to], chain.connectivity)
    joins_its_ends(segment)
  }
}

spec fn Reading.suits(self, chain: Chain) -> Bool {
  @start < chain.size()
    and (chain.is_closed or @start == if @way == :forward { 0 } else { chain.size() - 1 })
}

// The same as `position`, for an index of any size.
spec fn Reading.place(self, size: Int, index: Int) -> Int {
  ahead = if @way == :forward { index - @start } else { @start - index }
  if ahead >= 0 { ahead } else { ahead + size }
}

spec fn Reading.gives(self, chain: Chain, copied: Chain) -> Bool {
  @suits(chain)
    and copied.size() == chain.size()
    and copied.connectivity == chain.connectivity
    and copied.is_closed == chain.is_closed
    and every index in 0..chain.size() {
      copied.cells[@place(chain.size(), index)] == chain.cells[index]
    }
}

proof fn reading_keeps_a_fit(
  chain: Chain,
  reading: Reading,
  copied: Chain,
  tolerance: Int,
  from: Int,
  to: Int,
) {
  spec (start, end) = (reading.place(chain.size(), from), reading.place(chain.size(), to))

  require reading.gives(chain, copied), chain.has_piece(from, to)

  claim chain.piece_fits(from, to, tolerance)
    == if reading.way == :forward {
      copied.piece_fits(start, end, tolerance)
    } else {
      copied.piece_fits(end, start, tolerance)
    }

  piece = chain.piece(from, to)
  segment = Segment(chain.cells[from], chain.cells[to], chain.connectivity)
  prove every step in 0..piece.size { piece[step] == chain.cells[chain.onward(from, step)] }
  if reading.way == :forward {
    prove every step in 0..piece.size {
      reading.place(chain.size(), chain.onward(from, step)) == copied.onward(start, step)
    }

    prove copied.piece(start, end) == piece
  } else {
    prove every step in 0..piece.size {
      reading.place(chain.size(), chain.onward(from, piece.size - 1 - step))
        == copied.onward(end, step)
    }

    prove copied.piece(end, start) == piece.reversed()
    segment_is_reversible(segment)
    walks_backward_too(piece, segment.drawn(), tolerance)
  }
}

spec fn Reading.carries(self, is_vertex: [Bool], is_vertex_of_copy: [Bool]) -> Bool {
  @start < is_vertex.size
    and is_vertex_of_copy.size == is_vertex.size
    and every index in 0..is_vertex.size {
      is_vertex[index] == is_vertex_of_copy[@place(is_vertex.size, index)]
    }
}

proof fn reading_keeps_a_cut(
  reading: Reading,
  is_vertex: [Bool],
  is_vertex_of_copy: [Bool],
  from: Int,
  to: Int,
) {
  spec (start, end) = (reading.place(is_vertex.size, from), reading.place(is_vertex.size, to))

  require reading.carries(is_vertex, is_vertex_of_copy), is_cut(is_vertex, from, to)

  claim if reading.way == :forward {
    is_cut(is_vertex_of_copy, start, end)
  } else {
    is_cut(is_vertex_of_copy, end, start)
  }

  prove every position in 0..is_vertex.size {
    is_vertex_of_copy[position] == is_vertex[reading.source(is_vertex.size, position)]
  }
}

// The same as `index`, for a position of any size.
spec fn Reading.source(self, size: Int, position: Int) -> Int {
  index = if @way == :forward { @start + position } else { @start + size - position }
  if index < size { index } else { index - size }
}

proof fn reading_keeps_the_fit(
  chain: Chain,
  reading: Reading,
  copied: Chain,
  is_vertex: [Bool],
  is_vertex_of_copy: [Bool],
  tolerance: Int,
) {
  require reading.gives(chain, copied), reading.carries(is_vertex, is_vertex_of_copy)
  require all_fit(copied, is_vertex_of_copy, tolerance),
    none_is_spare(copied, is_vertex_of_copy, tolerance)
  claim all_fit(chain, is_vertex, tolerance) and none_is_spare(chain, is_vertex, tolerance)

  prove every position in 0..is_vertex.size {
    is_vertex_of_copy[position] == is_vertex[reading.source(is_vertex.size, position)]
  }

  prove every from in 0..is_vertex.size {
    every to in 0..is_vertex.size {
      if is_cut(is_vertex, from, to) and chain.has_piece(from, to) {
        chain.piece_fits(from, to, tolerance)
      }
    }
  } by {
    if is_cut(is_vertex, from, to) and chain.has_piece(from, to) {
      reading_keeps_a_fit(chain, reading, copied, tolerance, from, to)
    }
  }

  prove every from in 0..is_vertex.size {
    every middle in 0..is_vertex.size {
      every to in 0..is_vertex.size {
        if is_join(chain, is_vertex, from, middle, to) { not chain.piece_fits(from, to, tolerance) }
      }
    }
  } by {
    if is_join(chain, is_vertex, from, middle, to) {
      reading_keeps_a_cut(reading, is_vertex, is_vertex_of_copy, from, middle)
      reading_keeps_a_cut(reading, is_vertex, is_vertex_of_copy, middle, to)
      reading_keeps_a_fit(chain, reading, copied, tolerance, from, to)
      prove next_is_needed(
        copied,
        is_vertex_of_copy,
        tolerance,
        reading.place(is_vertex.size, from),
      )
      prove next_is_needed(copied, is_vertex_of_copy, tolerance, reading.place(is_vertex.size, to))
    }
  }
}
