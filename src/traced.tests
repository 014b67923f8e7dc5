// Outlines that are traced from filled shapes, for the tests of corners and of fitting.

import math { tau }
import random
import ./grid { Cell, Connectivity }
import ./helpers { outline }

pub fn rounded(x: F64) -> Int { x.round().to_int() else panic("it's a small number") }

pub fn distance(cell: Cell, point: (F64, F64)) -> F64 {
  max((F64(cell.x) - point.0).abs(), (F64(cell.y) - point.1).abs())
}

// Expects one cell within `reach` of each vertex in x and in y, and no others.
pub fn expect_one_near_each(cells: [Cell], vertices: [(F64, F64)], reach: F64) {
  expect cells.size == vertices.size
  for vertex in vertices { expect cells.any(cell => distance(cell, vertex) <= reach) }
}

// The outline of |ax + by| <= along, |ay - bx| <= across.
pub fn tilted_outline(a: Int, b: Int, along: Int, across: Int) -> List<Cell> {
  outline(:eight, (x, y) => (a * x + b * y).abs() <= along and (a * y - b * x).abs() <= across)
}

// The outline of a filled convex polygon. Its vertices are taken to a millionth of a cell, so that
// no rounding frays an edge.
pub fn polygon_outline(vertices: [(F64, F64)], connectivity: Connectivity) -> List<Cell> {
  scale = 1_000_000
  points = vertices.map(((x, y)) => (rounded(x * F64(scale)), rounded(y * F64(scale))))
  outline(connectivity, (x, y) => {
    for i, (from_x, from_y) in points {
      (to_x, to_y) = points[(i + 1) % points.size]
      if (to_x - from_x) * (y * scale - from_y) < (to_y - from_y) * (x * scale - from_x) {
        return false
      }
    }

    true
  })
}

pub data Rectangle { center: (F64, F64), angle: F64, width: F64, height: F64 }

pub fn Rectangle.vertices(self) -> List<(F64, F64)> {
  (cos, sin) = (@angle.cos(), @angle.sin())
  [(0.5, 0.5), (-0.5, 0.5), (-0.5, -0.5), (0.5, -0.5)].map(((u, v)) => {
    (x, y) = (u * @width, v * @height)
    (@center.0 + x * cos - y * sin, @center.1 + x * sin + y * cos)
  })
}

// How a random rectangle is turned. With `often_aligned`, half are all but upright or diagonal,
// where a side's cells say least about its corners.
pub type Tilt = even | often_aligned

// Returns a rectangle whose width and height are each between a least and a most.
pub fn random_rectangle(
  edit rng: random.Rng,
  widths: (F64, F64),
  heights: (F64, F64),
  tilt: Tilt = :even,
) -> Rectangle {
  angle = if tilt == :even or rng.below(2) == 0 {
    rng.float() * tau
  } else {
    F64(rng.below(8)) * tau / 8.0 + (rng.float() - 0.5) * rng.float() / 10.0
  }

  Rectangle {
    center: (rng.float(), rng.float()),
    angle,
    width: widths.0 + rng.float() * (widths.1 - widths.0),
    height: heights.0 + rng.float() * (heights.1 - heights.0),
  }
}

// How an edge wanders within half a cell of the true one. It waves, or jumps between the two
// extremes every few cells, or has a random place or a random extreme for each cell.
pub type Wander = waves | jumps | frays | bristles

pub fn Rectangle.ragged_outline(
  self,
  wander: Wander,
  connectivity: Connectivity,
  seed: Int,
) -> List<Cell> {
  var rng = random.new(seed)
  stride = 1.0 + rng.float() * 7.0
  noise = List.filled_by(1009, _ => rng.float() - 0.5)
  (cos, sin) = (@angle.cos(), @angle.sin())
  outline(connectivity, (x, y) => {
    (dx, dy) = (F64(x) - @center.0, F64(y) - @center.1)
    (u, v) = (dx * cos + dy * sin, dy * cos - dx * sin)

    // How far out the cell is from each edge, and how far along it.
    edges = [
      (u - @width / 2.0, v),
      (-u - @width / 2.0, v),
      (v - @height / 2.0, u),
      (-v - @height / 2.0, u),
    ]
    for edge, (out, along) in edges {
      grain = noise[(x * 37 + y * y * 11 + y).floor_mod(noise.size)]
      shift = match wander {
        :waves => (along / stride + noise[edge] * tau).sin() / 2.0
        :jumps => extreme(noise[(rounded(along / stride) + 250 * edge).floor_mod(noise.size)])
        :frays => grain
        :bristles => extreme(grain)
      }

      // Tracing starts where the row y = 0 ends, so that row mustn't have a hole.
      if out > if y == 0 { 0.0 } else { shift } { return false }
    }

    true
  })
}

fn extreme(noise: F64) -> F64 {
  if noise < 0.0 { -0.5 } else { 0.5 }
}
