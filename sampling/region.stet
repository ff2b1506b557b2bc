import math
import ../geometry/area { area_of }
import ../geometry/comb { Comb }
import ../geometry/edges { Edge }
import ../geometry/rings { Rings }
import ../geometry/rows { Row, rows_of }
import ./lattice { Lattice, margin }
import ./point { Point }
import ./problem { Problem, check_points }

// Below this, the area of a small frame would underflow an F64.
const min_size = 1e-100

// What's inside an outline, and inside none of its holes.
pub type Region {
  pub readonly outline: List<Point>,
  pub readonly holes: List<List<Point>>,
  pub readonly area: F64,
  internal readonly lattice: Lattice,
  // The edges by height, so that contains doesn't have to look at all of them.
  strips: Comb,
  rows: List<Row>,
}

// Each ring is a list of corners, in either direction, and is closed for you. Holes may overlap
// each other and the outline.
pub fn Region.new(take outline: List<Point>, take holes: List<List<Point>> = []) -> Region
    fails Problem {
  var largest = largest_coordinate(outline)
  for hole in holes { largest = max(largest, largest_coordinate(hole)) }
  if largest < min_size { fail Problem.no_area }

  lattice = Lattice(middle_of(outline), largest)
  rings = lattice.rings(outline, holes)

  // Rounding gives even a flat outline a sliver of area, but no probe would fit in it.
  square_units = area_of(rings)
  if square_units <= F64(margin) * perimeter(rings.outline) { fail Problem.no_area }

  strips = strips_for(rings)
  area = square_units * lattice.unit * lattice.unit
  Region { outline, holes, area, lattice, strips, rows: rows_of(rings, strips, margin) }
}

// Whether a point is in the region. One that's on its edge, or a hole's, is.
pub fn Region.contains(self, point: Point) -> Bool {
  node = @lattice.node(point) else return false
  strip = @strips.tooth_at(node.v) else panic("the strips have no gaps")
  row = @rows.get(strip - @rows[0].tooth) else return false
  row.rings.may_have(node, margin)
}

// Checks a ring as well.
fn largest_coordinate(ring: [Point]) -> F64 {
  if ring.size < 3 { fail Problem.too_few_corners }
  check_points(ring)
  var largest = 0.0
  for corner in ring { largest = max(largest, max(corner.x.abs(), corner.y.abs())) }
  largest
}

// The middle of the box around some corners.
fn middle_of(corners: [Point]) -> Point {
  var low = corners[0], high = corners[0]
  for corner in corners {
    low = Point(min(low.x, corner.x), min(low.y, corner.y))
    high = Point(max(high.x, corner.x), max(high.y, corner.y))
  }

  Point((low.x + high.x) / 2.0, (low.y + high.y) / 2.0)
}

fn perimeter(ring: [Edge]) -> F64 {
  math.sum_of(ring, edge => F64(edge.to.u - edge.from.u).hypot(F64(edge.to.v - edge.from.v)))
}

// A strip is as high as the average edge, so the strips hold about two copies of each edge in all.
fn strips_for(rings: Rings) -> Comb {
  edges = rings.outline + rings.holes.flat_map(hole => hole)
  rise = edges.sum(edge => i128(edge.to.v - edge.from.v))
  height = Int(rise / edges.size) + 1
  Comb { offset: 0, period: height, width: height }
}
