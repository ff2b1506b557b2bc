// Lays randomly shifted lines, points and counting frames over a region with holes, and turns what
// they met into estimates of length, area and number. A study totals those over several regions.

pub module

import ./sampling/estimate
import ./sampling/frames
import ./sampling/grid
import ./sampling/interval
import ./sampling/layout
import ./sampling/lines
import ./sampling/placement
import ./sampling/point
import ./sampling/problem
import ./sampling/region
import ./sampling/study
import ./sampling/total

pub type Area = estimate.Area
pub type Effort = layout.Effort
pub type Estimate = estimate.Estimate
pub type Frame = frames.Frame
pub type Frames = frames.Frames
pub type Grid = grid.Grid
pub type Interval = interval.Interval
pub type Length = estimate.Length
pub type Lines = lines.Lines
pub type Number = estimate.Number
pub type Placement = placement.Placement
pub type Point = point.Point
pub type Problem = problem.Problem
pub type Reading<Quantity> = estimate.Reading<Quantity>
pub type Region = region.Region
pub type Segment = lines.Segment
pub type Study = study.Study
pub type Total = total.Total
pub type Variation = estimate.Variation

// Returns the point by which frames count an object that has a shape, or none for an empty shape.
pub fn counting_point(shape: [Point]) -> Point? fails Problem { frames.counting_point(shape) }
