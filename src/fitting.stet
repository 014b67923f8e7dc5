// Fits a polyline to a chain.

part of chain

// The indexes of a chain's vertices, in increasing order, and the polyline through them.
pub data Fitting { indexes: List<Size>, polyline: Polyline }

pub data NegativeTolerance { tolerance: Int }

pub NegativeTolerance is Shown {
  fn text(self) -> Text { "the tolerance {@tolerance} is negative" }
}

// Returns a polyline that follows the chain to within `tolerance` cells in x and in y, and has no
// spare vertex. It's open or closed, and allows diagonal steps, as the chain does.
pub fn Chain.fit(self, tolerance: Int) -> Fitting fails NegativeTolerance {
  if tolerance < 0 { fail NegativeTolerance { tolerance } }

  is_vertex = mark_vertices(self, tolerance)
  var indexes = List<Size>()
  for index in 0..@size() {
    if is_vertex[index] { indexes.push(index) }
  }

  vertices = indexes.map(index => @cells[index])
  Fitting { indexes, polyline: Polyline.through(vertices, @connectivity, @is_closed) }
}

// Returns, for each cell, whether it's a vertex. The search breaks ties and drops vertices in the
// order that it meets them, so it's given the same order however the chain was written down.
fn mark_vertices(chain: Chain, tolerance: Int) -> List<Bool> {
  require tolerance >= 0
  claim result.size == chain.size()
  claim if chain.size() > 0 { all_fit(chain, result, tolerance) }
  claim none_is_spare(chain, result, tolerance)
  claim if fits_whole(chain, tolerance) { is_uncut(chain, result) }
  claim never panics
  claim terminates

  if chain.size() <= 1 {
    prove if chain.has_piece(0, 0) { chain.piece_fits(0, 0, tolerance) } by {
      one_step_fits(chain, 0, 0, tolerance)
    }

    return List.filled(chain.size(), true)
  }

  reading = least_reading(chain)
  copied = reading.of(chain)
  chosen = choose_vertices(copied, tolerance)
  marks = List.filled_by(chain.size(), index => chosen[reading.position(chain, index)])
  proof reading_keeps_the_fit(chain, reading, copied, marks, chosen, tolerance)
  proof reading_keeps_a_fit(chain, reading, copied, tolerance, 0, chain.size() - 1)
  marks
}
