// Lays randomly shifted lines, points and counting frames over a region with holes, and turns what
// they met into estimates of length, area and number.

pub module

import ./sampling/point
import ./sampling/problem
import ./sampling/region

pub type Point = point.Point
pub type Problem = problem.Problem
pub type Region = region.Region
