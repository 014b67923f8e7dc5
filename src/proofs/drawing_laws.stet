// Why a polyline whose pieces all fit follows the whole chain.

part of chain

// Whether a list has just the indexes of the vertices before `end`, in order.
spec fn lists_the_vertices(indexes: [Size], is_vertex: [Bool], end: Int) -> Bool {
  end <= is_vertex.size
    and (every index in indexes { index < end and is_vertex[index] })
    and (every k in 1..indexes.size {
      indexes[k - 1] < indexes[k] and is_cut(is_vertex, indexes[k - 1], indexes[k])
    })
    and every index in 0..end {
      if is_vertex[index] {
        indexes.size > 0 and indexes[0] <= index <= indexes[indexes.size - 1]
      }
    }
}

proof fn listing_keeps_the_fit(chain: Chain, is_vertex: [Bool], indexes: [Size], tolerance: Int) {
  require is_vertex.size == chain.size(), lists_the_vertices(indexes, is_vertex, is_vertex.size)
  require chain.size() == 0 or all_fit(chain, is_vertex, tolerance),
    none_is_spare(chain, is_vertex, tolerance)
  claim chain.is_cut_at(indexes) and chain.pieces_fit(indexes, tolerance)
  claim chain.has_no_spare(indexes, tolerance)

  prove every k in 0..indexes.size { is_cut(is_vertex, indexes[k], vertex_after(indexes, k)) }
}

// The chain from its first vertex to its last, or round to the first again.
spec fn Chain.course(self, indexes: [Size]) -> List<Cell> {
  if @is_closed and indexes.size > 0 { @piece(indexes[0], indexes[0]) } else { @cells }
}

proof fn follows_so_far(chain: Chain, indexes: [Size], vertices: [Cell], tolerance: Int, k: Int) {
  require chain.is_cut_at(indexes), chain.pieces_fit(indexes, tolerance), tolerance >= 0
  require chain.has_vertices(indexes, vertices), 0 <= k < indexes.size
  claim indexes[0] <= indexes[k]
  claim walk_together(
    chain.cells[indexes[0]..indexes[k] + 1],
    joined(vertices[..k + 1], chain.connectivity),
    tolerance,
  )

  if k > 0 {
    follows_so_far(chain, indexes, vertices, tolerance, k - 1)
    (from, to) = (indexes[k - 1], indexes[k])
    follows_one_more(chain, chain.cells[indexes[0]..from + 1], vertices[..k], tolerance, from, to)
  }
}

proof fn follows_one_more(
  chain: Chain,
  cells: [Cell],
  vertices: [Cell],
  tolerance: Int,
  from: Int,
  to: Int,
) {
  require chain.has_piece(from, to), chain.piece_fits(from, to, tolerance)
  require cells.last() == chain.cells[from], vertices.last() == chain.cells[from]
  require walk_together(cells, joined(vertices, chain.connectivity), tolerance)
  claim walk_together(
    cells + chain.piece(from, to)[1..],
    joined(vertices + [chain.cells[to]], chain.connectivity),
    tolerance,
  )

  segment = Segment(chain.cells[from], chain.cells[to], chain.connectivity)
  joins_its_ends(segment)
  joined_has_its_ends(vertices, chain.connectivity)
  walks_join(
    cells,
    joined(vertices, chain.connectivity),
    chain.piece(from, to),
    segment.drawn(),
    tolerance,
  )
}

proof fn follows_all_the_way(chain: Chain, indexes: [Size], polyline: Polyline, tolerance: Int) {
  require chain.is_cut_at(indexes), chain.pieces_fit(indexes, tolerance), tolerance >= 0
  require chain.is_drawn_by(indexes, polyline), chain.size() > 0
  claim walk_together(
    chain.course(indexes),
    joined(polyline.route(), chain.connectivity),
    tolerance,
  )

  last = indexes.size - 1
  follows_so_far(chain, indexes, polyline.vertices, tolerance, last)
  if chain.is_closed {
    (from, to) = (indexes[last], indexes[0])
    follows_one_more(chain, chain.cells[to..from + 1], polyline.vertices, tolerance, from, to)
  }
}

proof fn drawing_follows_the_chain(
  chain: Chain,
  indexes: [Size],
  polyline: Polyline,
  tolerance: Int,
) {
  require chain.is_cut_at(indexes), chain.pieces_fit(indexes, tolerance), tolerance >= 0
  require chain.is_drawn_by(indexes, polyline), chain.size() > 0
  claim walk_together(
    full_way(chain.begun_at(indexes[0]), chain.is_closed),
    full_way(polyline.drawn(), chain.is_closed),
    tolerance,
  )

  (ours, theirs) = (chain.course(indexes), joined(polyline.route(), chain.connectivity))
  follows_all_the_way(chain, indexes, polyline, tolerance)
  joined_has_its_ends(polyline.route(), chain.connectivity)
  if chain.is_closed and theirs.size == 1 {
    // A polyline of one cell is back at its start without a step.
    cell = theirs[0]
    walks_join(ours, theirs, [cell], [cell, cell], tolerance)
  }
}

proof fn drawing_is_exact(chain: Chain, indexes: [Size], polyline: Polyline) {
  require chain.is_cut_at(indexes), chain.pieces_fit(indexes, 0)
  require chain.is_drawn_by(indexes, polyline), chain.size() > 0
  claim polyline.drawn() == chain.begun_at(indexes[0])

  (ours, theirs) = (chain.course(indexes), joined(polyline.route(), chain.connectivity))
  if chain.size() > 1 {
    follows_all_the_way(chain, indexes, polyline, 0)
    joined_is_linked(polyline.route(), chain.connectivity)
    keeps_in_step(ours, theirs, ours.size - 1, theirs.size - 1)
  }
}
