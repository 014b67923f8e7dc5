// Fits a polyline to a chain.

part of chain

// The indexes of a chain's vertices, in increasing order, and the polyline through them.
pub data Fitting { indexes: List<Size>, polyline: Polyline }

pub data NegativeTolerance { tolerance: Int }

pub NegativeTolerance is Shown {
  fn text(self) -> Text { "the tolerance {@tolerance} is negative" }
}

// Returns a polyline that follows the chain to within `tolerance` cells in x and in y, and has no
// spare vertex. It's open or closed, and allows diagonal steps, as the chain does.
pub fn Chain.fit(self, tolerance: Int) -> Fitting fails NegativeTolerance {
  claim fails == (tolerance < 0)
  claim if succeeds {
    @is_cut_at(result.indexes)
      and @is_drawn_by(result.indexes, result.polyline)
      and @pieces_fit(result.indexes, tolerance)
      and @has_no_spare(result.indexes, tolerance)
  }

  claim if succeeds and not @is_closed and @piece_fits(0, @size() - 1, tolerance) {
    result.indexes.size <= 2
  }

  // Drawn again, the polyline follows the whole chain. With no tolerance, it's the chain itself.
  claim if succeeds and @size() > 0 {
    walk_together(
      full_way(@begun_at(result.indexes[0]), @is_closed),
      full_way(result.polyline.drawn(), @is_closed),
      tolerance,
    )
  }

  claim if succeeds and tolerance == 0 {
    result.polyline.drawn() == @begun_at(result.indexes.first() else 0)
  }

  claim never panics except [Polyline.through]
  claim terminates

  if tolerance < 0 { fail NegativeTolerance { tolerance } }

  is_vertex = find_vertices(self, tolerance)
  var indexes = List<Size>()
  for index in 0..@size() {
    // Each index in the list is the next vertex after the one before it.
    invariant lists_the_vertices(indexes, is_vertex, index)

    if is_vertex[index] { indexes.push(index) }
  }

  vertices = indexes.map(index => @cells[index])
  polyline = Polyline.through(vertices, @connectivity, @is_closed)
  proof listing_keeps_the_fit(self, is_vertex, indexes, tolerance)
  proof if @size() > 0 {
    drawing_follows_the_chain(self, indexes, polyline, tolerance)
  }

  proof if @size() > 0 and tolerance == 0 { drawing_is_exact(self, indexes, polyline) }
  Fitting { indexes, polyline }
}

// Returns, for each cell, whether it's a vertex. The search breaks ties and drops vertices in the
// order that it meets them, so it's given the same order however the chain was written down.
fn find_vertices(chain: Chain, tolerance: Int) -> List<Bool> {
  require tolerance >= 0
  claim result.size == chain.size()
  claim if chain.size() > 0 { all_fit(chain, result, tolerance) }
  claim none_is_spare(chain, result, tolerance)
  claim if fits_whole(chain, tolerance) { is_uncut(chain, result) }
  claim never panics
  claim terminates

  if chain.size() <= 1 { return List.filled(chain.size(), true) }

  reading = least_reading(chain)
  copied = reading.of(chain)
  is_vertex_of_copy = choose_vertices(copied, tolerance)
  is_vertex =
    List.filled_by(chain.size(), index => is_vertex_of_copy[reading.position(chain, index)])
  proof reading_keeps_the_fit(chain, reading, copied, is_vertex, is_vertex_of_copy, tolerance)
  proof reading_keeps_a_fit(chain, reading, copied, tolerance, 0, chain.size() - 1)
  is_vertex
}

// Whether some of the chain's indexes increase, and include an open chain's ends. Only an empty
// chain has none.
pub spec fn Chain.is_cut_at(self, indexes: [Size]) -> Bool {
  (indexes.size == 0) == (@size() == 0)
    and (every index in indexes { index < @size() })
    and (every k in 1..indexes.size { indexes[k - 1] < indexes[k] })
    and (@is_closed
      or @size() == 0
      or (indexes[0] == 0 and indexes[indexes.size - 1] == @size() - 1))
}

pub spec fn Chain.is_drawn_by(self, indexes: [Size], polyline: Polyline) -> Bool {
  @has_vertices(indexes, polyline.vertices)
    and polyline.connectivity == @connectivity
    and polyline.is_closed == @is_closed
}

pub spec fn Chain.has_vertices(self, indexes: [Size], vertices: [Cell]) -> Bool {
  vertices.size == indexes.size
    and every k in 0..indexes.size { indexes[k] < @size() and vertices[k] == @cells[indexes[k]] }
}

pub spec fn Chain.pieces_fit(self, indexes: [Size], tolerance: Int) -> Bool {
  every k in 0..indexes.size {
    if @is_closed or k < indexes.size - 1 {
      @piece_fits(indexes[k], vertex_after(indexes, k), tolerance)
    }
  }
}

pub spec fn Chain.has_no_spare(self, indexes: [Size], tolerance: Int) -> Bool {
  every k in 0..indexes.size {
    if @could_spare(indexes, k) {
      not @piece_fits(vertex_before(indexes, k), vertex_after(indexes, k), tolerance)
    }
  }
}

// An open chain's ends are never spare, and nor is a lone vertex.
pub spec fn Chain.could_spare(self, indexes: [Size], k: Int) -> Bool {
  if @is_closed { indexes.size > 1 } else { 0 < k < indexes.size - 1 }
}

pub spec fn vertex_after(indexes: [Size], k: Int) -> Int {
  require 0 <= k < indexes.size

  if k + 1 < indexes.size { indexes[k + 1] } else { indexes[0] }
}

pub spec fn vertex_before(indexes: [Size], k: Int) -> Int {
  require 0 <= k < indexes.size

  if k > 0 { indexes[k - 1] } else { indexes[indexes.size - 1] }
}

pub spec fn Chain.begun_at(self, start: Int) -> List<Cell> {
  require 0 <= start <= @size()

  @cells[start..] + @cells[..start]
}

// The cells that a walk passes. Round a loop, it ends where it began.
pub spec fn full_way(cells: [Cell], is_closed: Bool) -> List<Cell> {
  if is_closed and cells.size > 0 { cells + [cells[0]] } else { cells }
}
