// Improves the vertices that cut a chain into pieces, while every piece still fits.

part proofs/cut_laws

import ./chain { Chain, Way, one_step_fits }

// A chain that's cut into pieces, all of which fit.
internal type Cuts {
  internal readonly chain: read Chain,
  internal readonly tolerance: Int,
  internal readonly is_vertex: List<Bool>,
}
  claim @chain.size() >= 2 and @tolerance >= 0 and all_fit(@chain, @is_vertex, @tolerance)

internal fn Cuts.new(chain: Chain, tolerance: Int, take is_vertex: List<Bool>) -> Cuts {
  proved require chain.size() >= 2, tolerance >= 0, all_fit(chain, is_vertex, tolerance)

  Cuts { chain, tolerance, is_vertex }
}

// Returns the next vertex one way, which is the same one if it's alone.
fn Cuts.next(self, vertex: Size, way: Way) -> Size {
  require vertex < @chain.size(), @is_vertex[vertex]
  claim if way == :forward {
    is_cut(@is_vertex, vertex, result)
  } else {
    is_cut(@is_vertex, result, vertex)
  }

  claim never panics
  claim terminates

  step = if way == :forward { 1 } else { @chain.size() - 1 }
  var index = @chain.onward(vertex, step)
  while not @is_vertex[index] {
    invariant if way == :forward {
      is_clear(@is_vertex, vertex, index)
    } else {
      is_clear(@is_vertex, index, vertex)
    }

    decreases @chain.size() - steps_away(@chain, vertex, index, way)

    index = @chain.onward(index, step)
  }

  index
}

fn Cuts.is_end(self, index: Size) -> Bool {
  not @chain.is_closed and (index == 0 or index == @chain.size() - 1)
}

// Whether there's a vertex at an index that joins two pieces. An open chain's ends don't, and nor
// does a lone vertex.
fn Cuts.is_join(self, index: Size) -> Bool {
  require index < @chain.size()

  @is_vertex[index] and not @is_end(index) and @next(index, :forward) != index
}

// Sweeps to and fro until no vertex is spare.
internal fn Cuts.drop_spares(edit self) {
  claim none_is_spare(@chain, @is_vertex, @tolerance)
  claim is_among(@is_vertex, old @is_vertex)
  claim never panics
  claim terminates

  while @sweep(:forward) {
    decreases @is_vertex.count_of(true)

    _ = @sweep(:backward)
  }
}

// Returns whether any vertex was dropped.
fn Cuts.sweep(edit self, way: Way) -> Bool {
  claim is_among(@is_vertex, old @is_vertex)
  claim if result {
    @is_vertex.count_of(true) < (old @is_vertex).count_of(true)
  } else {
    @is_vertex == old @is_vertex
  }

  claim if not result and way == :forward { none_is_spare(@chain, @is_vertex, @tolerance) }
  claim never panics
  claim terminates

  var has_dropped = false
  for i in 0..@chain.size() {
    // Until one is dropped, each vertex that's been passed needs the next.
    invariant has_dropped
      or way != :forward
      or every from in 0..i { next_is_needed(@chain, @is_vertex, @tolerance, from) }

    index = if way == :forward { i } else { @chain.size() - 1 - i }
    if @is_vertex[index] and @lengthen(index, way) { has_dropped = true }
  }

  has_dropped
}

// Lengthens the piece that leaves a vertex one way, past one more vertex, then two, then four, for
// as long as it fits. Returns whether it grew. Going one at a time would take quadratic time where
// a chain circles near one vertex, since each drop there makes just the next vertex spare.
fn Cuts.lengthen(edit self, anchor: Size, way: Way) -> Bool {
  require anchor < @chain.size(), @is_vertex[anchor]
  claim is_among(@is_vertex, old @is_vertex)
  claim if result {
    @is_vertex.count_of(true) < (old @is_vertex).count_of(true)
  } else {
    @is_vertex == old @is_vertex
  }

  claim if not result and way == :forward { next_is_needed(@chain, @is_vertex, @tolerance, anchor) }
  claim never panics
  claim terminates

  var end = @next(anchor, way), count = 1, has_grown = false
  while end != anchor and not @is_end(end) {
    invariant end < @chain.size() and @is_vertex[end] and @is_vertex[anchor]
    invariant is_among(@is_vertex, old @is_vertex)
    invariant if has_grown {
      @is_vertex.count_of(true) < (old @is_vertex).count_of(true)
    } else {
      @is_vertex == old @is_vertex and count == 1
    }

    invariant has_grown or way != :forward or is_cut(@is_vertex, anchor, end)
    invariant end == anchor
      or @is_end(end)
      or (1 <= count <= steps_away(@chain, anchor, end, way) and is_ahead(@chain, anchor, end, way))
    decreases @chain.size() - steps_away(@chain, anchor, end, way)

    spec passed = end
    for done in 0..count {
      invariant end < @chain.size() and @is_vertex[end] and is_ahead(@chain, anchor, end, way)
      invariant steps_away(@chain, anchor, end, way)
        >= steps_away(@chain, anchor, passed, way) + done
      invariant done > 0 or end == passed
      invariant done != 1 or way != :forward or is_cut(@is_vertex, passed, end)

      if end == anchor or @is_end(end) { break }
      end = @next(end, way)
    }

    (from, to) = if way == :forward { (anchor, end) } else { (end, anchor) }
    if not @chain.fits(from, to, @tolerance) { break }
    @recut(from, none, to)
    has_grown = true
    count *= 2
  }

  has_grown
}

// Drops all the vertices between two others, and returns true, if the piece that's left fits.
internal fn Cuts.drop_between(edit self, from: Size, to: Size) -> Bool {
  if not (@chain.has_piece(from, to) and @is_vertex[from] and @is_vertex[to]) { return false }
  if not @chain.fits(from, to, @tolerance) { return false }
  @recut(from, none, to)
  true
}

// Replaces all the vertices between two others with one, or with none.
fn Cuts.recut(edit self, from: Size, middle: Size?, to: Size) {
  proved require @chain.has_piece(from, to), @is_vertex[from], @is_vertex[to]
  proved require if middle is some(index) {
    can_cut_at(@chain, @tolerance, from, index, to)
  } else {
    @chain.piece_fits(from, to, @tolerance)
  }

  claim is_recut(old @is_vertex, @is_vertex, from, middle, to)
  claim never panics

  if from < to {
    @is_vertex[from + 1..to].fill(false)
  } else {
    @is_vertex[from + 1..].fill(false)
    @is_vertex[..to].fill(false)
  }

  if middle is some(index) {
    @is_vertex[index] = true

    // Every piece but the two new ones is as it was, so it still fits.
    proof recutting_keeps_the_fit(@chain, old @is_vertex, @is_vertex, @tolerance, from, index, to)
  } else {
    proof dropping_keeps_the_fit(@chain, old @is_vertex, @is_vertex, @tolerance, from, to)
  }
}

// Moves each vertex to the sharpest bend between its neighbors, if both of its pieces would still
// fit. One that was chosen for a longer piece, or as a loop's start, can be a little off a corner.
internal fn Cuts.settle(edit self) {
  claim if is_uncut(@chain, old @is_vertex) { @is_vertex == old @is_vertex }
  claim never panics
  claim terminates

  var resume = 0, previous: Size? = none
  for index in 0..@chain.size() {
    if index < resume or not @is_join(index) { continue }
    (from, to) = (@next(index, :backward), @next(index, :forward))
    bend = @chain.sharpest_bend(from, to, @chain.size())

    // If each vertex could go back past where the last one was, one piece could grow all the way.
    room = @chain.steps_between(previous else from, to)
    if bend != index and @chain.steps_between(bend, to) < room and @fits_through(from, bend, to) {
      @recut(from, bend, to)
    }

    (resume, previous) = (to, index)
  }
}

// How many steps a vertex may move to take over from its neighbor.
const merge_reach = 3

// Replaces two vertices with one, where a cell near either will do for both. A ragged corner's
// sharpest bend can stick out so far that a side from it needs a second vertex.
internal fn Cuts.merge_pairs(edit self) {
  claim if is_uncut(@chain, old @is_vertex) { @is_vertex == old @is_vertex }
  claim never panics
  claim terminates

  var resume = 0
  for first in 0..@chain.size() {
    if first < resume or not @is_join(first) { continue }
    (from, second) = (@next(first, :backward), @next(first, :forward))
    if second == from or not @is_join(second) { continue }
    to = @next(second, :forward)
    if @stand_in(from, first, second, to) is some(index) {
      @recut(from, index, to)
      resume = to
    }
  }
}

// Returns a cell near the second or third of four vertices that could replace both.
fn Cuts.stand_in(self, from: Size, first: Size, second: Size, to: Size) -> Size? {
  require @chain.has_piece(from, to)
  claim if result is some(index) { can_cut_at(@chain, @tolerance, from, index, to) }
  claim never panics

  (one, other) = (@chain.steps_between(from, first), @chain.steps_between(from, second))
  for step in 1..@chain.steps_between(from, to) {
    if min((step - one).abs(), (step - other).abs()) > merge_reach { continue }
    index = @chain.onward(from, step)
    if @fits_through(from, index, to) { return index }
  }

  none
}

fn Cuts.fits_through(self, from: Size, middle: Size, to: Size) -> Bool {
  @chain.fits(from, middle, @tolerance) and @chain.fits(middle, to, @tolerance)
}
