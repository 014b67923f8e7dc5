// Chooses the vertices of a polyline that fits a chain.

import ./chain { Chain }
import ./cuts { all_fit, fits_whole, is_uncut, none_is_spare }
import ./exact { cut_exactly }
import ./splitting { cut_at_bends }

// Returns, for each cell, whether it's a vertex.
internal fn choose_vertices(chain: Chain, tolerance: Int) -> List<Bool> {
  require chain.size() >= 2, tolerance >= 0
  claim all_fit(chain, result, tolerance) and none_is_spare(chain, result, tolerance)
  claim if fits_whole(chain, tolerance) { is_uncut(chain, result) }
  claim never panics
  claim terminates

  // With no tolerance, part of a segment seldom fits. So a split that's one cell off a vertex would
  // shatter a whole side, and the vertices are searched for instead.
  var cuts = if tolerance == 0 { cut_exactly(chain) } else { cut_at_bends(chain, tolerance) }

  // A vertex settles at the sharpest bend between its neighbors, so spare neighbors go first.
  cuts.drop_spares()
  cuts.settle()

  // Once a vertex is on its corner, one beside it may be spare. Merging is for the pairs that stay.
  cuts.drop_spares()
  cuts.merge_pairs()

  // A merge can leave a spare too, and a fit promises to have none, so this has to be last.
  cuts.drop_spares()
  cuts.is_vertex
}
