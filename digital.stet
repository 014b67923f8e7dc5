// Draws segments, polylines and circles as exact chains of grid cells, solid or dashed, finds the
// straight runs in a chain, and fits a polyline to one.

pub module

import ./src/band
import ./src/chain
import ./src/circle
import ./src/clip
import ./src/dashes
import ./src/grid
import ./src/polyline
import ./src/segment
import ./src/tracker

pub type Coordinate = grid.Coordinate
pub type Difference = grid.Difference
pub type Cell = grid.Cell
pub type Offset = grid.Offset
pub type Connectivity = grid.Connectivity
pub type Rect = clip.Rect

pub type Dashes = dashes.Dashes
pub type DashesError = dashes.DashesError

pub type Segment = segment.Segment
pub type SegmentCells = segment.SegmentCells
pub type DashedSegmentCells = segment.DashedSegmentCells

pub type Polyline = polyline.Polyline
pub type PolylineCells = polyline.PolylineCells
pub type DashedPolylineCells = polyline.DashedPolylineCells

pub type Radius = circle.Radius
pub type Circle = circle.Circle
pub type CircleCells = circle.CircleCells
pub type DashedCircleCells = circle.DashedCircleCells
pub type CircleError = circle.CircleError

pub type Band = band.Band
pub type Tracker = tracker.Tracker

pub type Chain = chain.Chain
pub type NotANeighbor = chain.NotANeighbor
pub type Run = chain.Run
pub type Tangent = chain.Tangent
pub type Corner = chain.Corner
pub type Fitting = chain.Fitting
pub type NegativeTolerance = chain.NegativeTolerance
