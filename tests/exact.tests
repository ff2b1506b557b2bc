// Slow geometry with no rounding, on the very floats that a user gives and gets. It shares nothing
// with the package's own.

import math
import survey { Point, Region }

// Positive if c is to the left of the line from a to b, negative to its right, and 0 on it.
pub fn side_of(a: Point, b: Point, c: Point) -> F64 {
  math.exact_dot([a.x, -a.y, b.x, -b.y, c.x, -c.y], [b.y, b.x, c.y, c.x, a.y, a.x])
}

pub fn is_in_ring(ring: [Point], point: Point) -> Bool {
  var is_in = false
  for i, a in ring {
    b = ring[(i + 1) % ring.size]
    if a.y <= point.y < b.y and side_of(a, b, point) > 0.0 { is_in = not is_in }
    if b.y <= point.y < a.y and side_of(b, a, point) > 0.0 { is_in = not is_in }
  }

  is_in
}

pub fn is_in_region(region: Region, point: Point) -> Bool {
  is_in_ring(region.outline, point) and not region.holes.any(hole => is_in_ring(hole, point))
}
