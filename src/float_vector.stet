// Vectors in floats, for what's only estimated: tangents, corners and where a chain bends most.

import ./grid { Cell, Offset }

internal data FloatVector { dx: F64, dy: F64 }

internal fn FloatVector.new(offset: Offset) -> FloatVector {
  FloatVector { dx: F64(offset.dx), dy: F64(offset.dy) }
}

internal fn FloatVector.between(from: Cell, to: Cell) -> FloatVector {
  FloatVector(from.offset_to(to))
}

internal fn FloatVector.length(self) -> F64 { @dot(self).sqrt() }

// Returns how far this goes in another's direction.
internal fn FloatVector.length_along(self, other: FloatVector) -> F64 {
  @dot(other) / other.length()
}

// Returns the change of heading from this to another, in radians from -pi to pi.
internal fn FloatVector.turn_to(self, other: FloatVector) -> F64 {
  (@dx * other.dy - @dy * other.dx).atan2(@dot(other))
}

fn FloatVector.dot(self, other: FloatVector) -> F64 { @dx * other.dx + @dy * other.dy }
