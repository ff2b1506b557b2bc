import math
import ../geometry/area { area_of }
import ../geometry/rings { Rings }
import ../geometry/travel { travels_of }
import ./fingerprint { Fingerprint }
import ./ground { Ground, is_stranded }
import ./lattice { Lattice, margin }
import ./point { Point }
import ./problem { Problem, check_points }
import ./strips { better_angle }

// Below this, the area of a small frame would underflow an F64.
const min_size = 1e-100

// What's inside an outline, and inside none of its holes.
pub type Region {
  pub readonly outline: List<Point>,
  pub readonly holes: List<List<Point>>,
  pub readonly area: F64,
  // Of the upright box around the outline. No pattern's rows span more than this, at any turn.
  internal readonly diagonal: F64,
  internal readonly fingerprint: Fingerprint,
  // Lines keep this too. Copying it could take longer than laying them.
  internal readonly ground: Frozen<Ground>,
}
  claim @ground.lattice.shows(@outline, @holes, @ground.rings)

// Each ring is a list of corners, in either direction, and is closed for you. Holes may overlap
// each other and the outline.
pub fn Region.new(take outline: List<Point>, take holes: List<List<Point>> = []) -> Region
    fails Problem {
  claim if succeeds {
    identical(result.outline, old outline) and identical(result.holes, old holes)
  }

  var largest = largest_coordinate(outline)
  for hole in holes { largest = max(largest, largest_coordinate(hole)) }
  if largest < min_size { fail Problem.no_area }

  (low, high) = box_around(outline)
  middle = Point((low.x + high.x) / 2.0, (low.y + high.y) / 2.0)
  var lattice = Lattice(middle, largest), rings = lattice.rings(outline, holes)
  if better_angle(rings) is some(angle) {
    lattice = lattice.turned(angle)
    rings = lattice.rings(outline, holes)
  }

  // Rounding can open a sliver of area along any edge, but no probe would fit in it.
  square_units = area_of(rings)
  if square_units <= F64(margin) * length_of_edges(rings) { fail Problem.no_area }

  area = square_units * lattice.unit * lattice.unit
  fingerprint = Fingerprint(outline, holes)
  Region {
    outline,
    holes,
    area,
    diagonal: (high.x - low.x).hypot(high.y - low.y),
    fingerprint,
    ground: Frozen.of(Ground(lattice, rings)),
  }
}

internal fn Region.lattice(self) -> Lattice { @ground.lattice }

// Whether a point is in the region. One on an edge is, if some of the region comes right up to it.
pub fn Region.contains(self, point: Point) -> Bool {
  claim never panics
  claim if @lattice().node(point) is some(node) {
    if result {
      not @ground.rings.is_out(node.u, node.v, node.v, margin + 1)
    } else {
      @ground.rings.is_out(node.u, node.v, node.v, margin) or is_stranded(@ground.rings, node)
    }
  } else {
    not result
  }

  @lattice().node(point) is some(node) and @ground.has(node)
}

// Checks a ring as well.
fn largest_coordinate(ring: [Point]) -> F64 {
  if ring.size < 3 { fail Problem.too_few_corners }
  check_points(ring)
  var largest = 0.0
  for corner in ring { largest = max(largest, max(corner.x.abs(), corner.y.abs())) }
  largest
}

// Returns the lower left and upper right corners of the upright box around some others.
fn box_around(corners: [Point]) -> (Point, Point) {
  var low = corners[0], high = corners[0]
  for corner in corners {
    low = Point(min(low.x, corner.x), min(low.y, corner.y))
    high = Point(max(high.x, corner.x), max(high.y, corner.y))
  }

  (low, high)
}

fn length_of_edges(rings: Rings) -> F64 { math.sum_of(travels_of(rings), each => each.length()) }
