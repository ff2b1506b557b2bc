// Converts between the user's floats and whole numbers, in which clipping and counting are exact.

import math
import ../geometry/edges { Coordinate, Edge, Node, is_closed, joins, ring_through }
import ../geometry/rings { Rings }
import ./point { Point }

// The trip to the lattice and back moves a point by less than 4 units. Lines and points keep this
// many away from each edge, so rounding can't put them on its wrong side.
internal const margin: u8 = 8

// Region.contains accepts a point that's a margin outside, by another rounding and at another
// angle. Frames and crossings reach this far outside, so that they miss no such point.
internal const slack: u8 = 4 * margin

// A very fine square grid. Its u axis points along (cos, sin).
internal type Lattice { origin: Point, internal readonly unit: F64, cos: F64, sin: F64 }

// Returns a lattice that holds every point with no coordinate above largest, as the origin has to
// be. Its unit is 8 of the smallest steps that an F64 of that size can take.
internal fn Lattice.new(origin: Point, largest: F64) -> Lattice {
  (_, exponent) = largest.frexp()
  Lattice { origin, unit: 1.0.ldexp(exponent - 50), cos: 1.0, sin: 0.0 }
}

// Returns the lattice with its u axis at an angle to the x axis, in radians.
internal fn Lattice.turned(self, angle: F64) -> Lattice {
  Lattice { ..self, cos: angle.cos(), sin: angle.sin() }
}

// Returns the node that's nearest to a point, or none if the point is beyond the lattice.
internal fn Lattice.node(self, point: Point) -> Node? {
  (u, v) = @locate(point)
  Node { u: try nearest(u), v: try nearest(v) }
}

fn nearest(units: F64) -> Coordinate? { Coordinate.of(try units.round().to_int()) }

// Returns a point's u and v, before they're rounded.
internal fn Lattice.locate(self, point: Point) -> (F64, F64) {
  @turn((point.x - @origin.x) / @unit, (point.y - @origin.y) / @unit)
}

fn Lattice.turn(self, x: F64, y: F64) -> (F64, F64) { (x * @cos + y * @sin, y * @cos - x * @sin) }

// Returns the u at which the line through two points has height v. Locating a point rounds it by
// more the further out it is, so this goes by the line's exact distance from the origin instead.
internal fn Lattice.u_on_line(self, a: Point, b: Point, v: F64) -> F64 {
  length = (b.x - a.x).hypot(b.y - a.y)
  (run, rise) = @turn((b.x - a.x) / length, (b.y - a.y) / length)
  twice_area = math.exact_dot(
    [a.x, -a.y, b.x, -b.y, @origin.x, -@origin.y],
    [b.y, b.x, @origin.y, @origin.x, a.y, a.x],
  )
  (run * v + twice_area / length / @unit) / rise
}

// The opposite of locate.
internal fn Lattice.point(self, u: F64, v: F64) -> Point {
  Point(@origin.x + (u * @cos - v * @sin) * @unit, @origin.y + (u * @sin + v * @cos) * @unit)
}

internal fn Lattice.rings(self, outline: [Point], holes: [List<Point>]) -> Rings {
  claim @shows(outline, holes, result)

  Rings { outline: @ring(outline), holes: holes.map(hole => @ring(hole)) }
}

fn Lattice.ring(self, corners: [Point]) -> List<Edge> {
  claim @traces(corners, result)

  ring_through(corners.map(corner => @node(corner) else panic("the lattice holds every corner")))
}

// The rings are the outline and all the holes, with each corner moved to its nearest node.
internal spec fn Lattice.shows(self, outline: [Point], holes: [List<Point>], rings: Rings) -> Bool {
  rings.are_closed()
    and @traces(outline, rings.outline)
    and rings.holes.size == holes.size
    and every i, hole in holes { @traces(hole, rings.holes[i]) }
}

spec fn Lattice.traces(self, corners: [Point], ring: [Edge]) -> Bool {
  is_closed(ring) and ring.size == corners.size and every i, edge in ring {
    @node(corners[i]) is some(a)
      and @node(corners[if i + 1 == ring.size { 0 } else { i + 1 }]) is some(b)
      and joins(edge, a, b)
  }
}
