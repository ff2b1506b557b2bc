// Converts between the user's floats and whole numbers, in which clipping and counting are exact.

import ../geometry/edges { Coordinate, Edge, Node, is_closed, joins, ring_through }
import ../geometry/rings { Rings }
import ../geometry/spot { Spot }
import ./point { Point }

// The trip to the lattice and back moves a point by less than 4 units. Lines and points keep this
// many away from each edge, so rounding can't put them on its wrong side.
internal const margin: u8 = 8

// Region.contains accepts a point that's a margin outside, by another rounding and at another
// angle. Frames and crossings reach this far outside, so that they miss no such point.
internal const slack: u8 = 4 * margin

// How many units the lattice reaches from its origin. A region reaches at most 71% as far.
internal const half_width = F64(1 << 52)

// A very fine square grid. Its u axis points along (cos, sin).
internal type Lattice {
  internal readonly origin: Point,
  internal readonly unit: F64,
  cos: F64,
  sin: F64,
}

// Returns a lattice that holds every point with no coordinate above largest, as the origin has to
// be. Its unit is 8 of the smallest steps that an F64 of that size can take.
internal fn Lattice.new(origin: Point, largest: F64) -> Lattice {
  (_, exponent) = largest.frexp()
  Lattice { origin, unit: 1.0.ldexp(exponent - 50), cos: 1.0, sin: 0.0 }
}

// Returns the lattice with its u axis at an angle to the x axis, in radians.
internal fn Lattice.turned(self, angle: F64) -> Lattice {
  Lattice { ..self, cos: angle.cos(), sin: angle.sin() }
}

// Returns the finest lattice at this origin and angle that holds some corners.
internal fn Lattice.fitted_to(self, corners: [Point]) -> Lattice {
  var furthest = 0.0
  for corner in corners {
    furthest = max(furthest, max((corner.x - @origin.x).abs(), (corner.y - @origin.y).abs()))
  }

  // A lattice reaches from a coordinate of one sign to the same of the other.
  Lattice { ..self, unit: Lattice(@origin, furthest / 2.0).unit }
}

// Returns the node that's nearest to a point, or none if the point is beyond the lattice.
internal fn Lattice.node(self, point: Point) -> Node? {
  spot = @locate(point)
  Node { u: try nearest(spot.u), v: try nearest(spot.v) }
}

internal fn nearest(units: F64) -> Coordinate? { Coordinate.of(try units.round().to_int()) }

// Returns where a point is on the lattice, before it's rounded.
internal fn Lattice.locate(self, point: Point) -> Spot {
  (u, v) = @turn((point.x - @origin.x) / @unit, (point.y - @origin.y) / @unit)
  Spot { u, v }
}

// Locates a spot of another lattice, without rounding it to a point on the way.
internal fn Lattice.locate_from(self, other: Lattice, spot: Spot) -> Spot {
  origin = Point(other.origin.x - @origin.x, other.origin.y - @origin.y)
  offset = Lattice { ..other, origin }.point(spot)
  (u, v) = @turn(offset.x / @unit, offset.y / @unit)
  Spot { u, v }
}

// Turns a vector from the map's axes to the lattice's.
internal fn Lattice.turn(self, x: F64, y: F64) -> (F64, F64) {
  (x * @cos + y * @sin, y * @cos - x * @sin)
}

// The opposite of locate.
internal fn Lattice.point(self, spot: Spot) -> Point {
  Spot { u, v } = spot
  Point(@origin.x + (u * @cos - v * @sin) * @unit, @origin.y + (u * @sin + v * @cos) * @unit)
}

internal fn Lattice.rings(self, outline: [Point], holes: [List<Point>]) -> Rings {
  claim @shows(outline, holes, result)

  Rings { outline: @ring(outline), holes: holes.map(hole => @ring(hole)) }
}

fn Lattice.ring(self, corners: [Point]) -> List<Edge> {
  claim @traces(corners, result)

  ring_through(corners.map(corner => @node(corner) else panic("the lattice holds every corner")))
}

// The rings are the outline and all the holes, with each corner moved to its nearest node.
internal spec fn Lattice.shows(self, outline: [Point], holes: [List<Point>], rings: Rings) -> Bool {
  rings.are_closed()
    and @traces(outline, rings.outline)
    and rings.holes.size == holes.size
    and every i, hole in holes { @traces(hole, rings.holes[i]) }
}

spec fn Lattice.traces(self, corners: [Point], ring: [Edge]) -> Bool {
  is_closed(ring) and ring.size == corners.size and every i, edge in ring {
    @node(corners[i]) is some(a)
      and @node(corners[if i + 1 == ring.size { 0 } else { i + 1 }]) is some(b)
      and joins(edge, a, b)
  }
}
