// Fits a polyline to a chain.

part of chain

// The indexes of a chain's vertices, in increasing order, and the polyline through them.
pub data Fitting { indexes: List<Size>, polyline: Polyline }

pub data NegativeTolerance { tolerance: Int }

pub NegativeTolerance is Shown {
  fn text(self) -> Text { "the tolerance {@tolerance} is negative" }
}

// Returns a polyline that follows the chain to within `tolerance` cells in x and in y, and has no
// spare vertex. It's open or closed, and allows diagonal steps, as the chain does.
pub fn Chain.fit(self, tolerance: Int) -> Fitting fails NegativeTolerance {
  if tolerance < 0 { fail NegativeTolerance { tolerance } }

  is_vertex = choose_vertices(self, tolerance)
  var indexes = List<Size>()
  for index in 0..@size() {
    if is_vertex[index] { indexes.push(index) }
  }

  vertices = indexes.map(index => @cells[index])
  Fitting { indexes, polyline: Polyline.through(vertices, @connectivity, @is_closed) }
}
