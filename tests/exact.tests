// Slow geometry with no rounding, on the very floats that a user gives and gets. It shares nothing
// with the package's own.

import math
import survey { Point, Region }

// Positive if c is to the left of the line from a to b, negative to its right, and 0 on it.
pub fn side_of(a: Point, b: Point, c: Point) -> F64 {
  math.exact_dot([a.x, -a.y, b.x, -b.y, c.x, -c.y], [b.y, b.x, c.y, c.x, a.y, a.x])
}

pub fn is_in_ring(ring: [Point], point: Point) -> Bool {
  var is_in = false
  for i, a in ring {
    b = ring[(i + 1) % ring.size]
    if a.y <= point.y < b.y and side_of(a, b, point) > 0.0 { is_in = not is_in }
    if b.y <= point.y < a.y and side_of(b, a, point) > 0.0 { is_in = not is_in }
  }

  is_in
}

pub fn is_in_region(region: Region, point: Point) -> Bool {
  is_in_ring(region.outline, point) and not region.holes.any(hole => is_in_ring(hole, point))
}

// Whether two segments have any point in common.
pub fn meet(a: Point, b: Point, c: Point, d: Point) -> Bool {
  straddles(a, b, c, d)
    and straddles(c, d, a, b)
    and overlap(a.x, b.x, c.x, d.x)
    and overlap(a.y, b.y, c.y, d.y)
}

fn straddles(a: Point, b: Point, c: Point, d: Point) -> Bool {
  overlap(side_of(a, b, c), side_of(a, b, d), 0.0, 0.0)
}

fn overlap(a: F64, b: F64, c: F64, d: F64) -> Bool {
  min(a, b) <= max(c, d) and min(c, d) <= max(a, b)
}

pub fn edges_of(region: Region) -> List<(Point, Point)> {
  ([region.outline] + region.holes).flat_map(ring => {
    List.filled_by(ring.size, i => (ring[i], ring[(i + 1) % ring.size]))
  })
}

// Whether all of a segment is in the region, without touching an edge.
pub fn is_well_inside(region: Region, start: Point, end: Point) -> Bool {
  is_in_region(region, start) and not edges_of(region).any(((a, b)) => meet(a, b, start, end))
}
