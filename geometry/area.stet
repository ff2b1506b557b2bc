// The area of a region. The shoelace formula won't do, since holes may overlap each other and the
// outline. So the region is cut into trapezoids.

import math
import ./rings { Rings }
import ./sweep { visit_trapezoids }
import ./trapezoids { Trapezoid }

// Returns the area, in square units of the lattice.
pub fn area_of(rings: Rings) -> F64 {
  var total = math.ExactSum.new()
  visit_trapezoids(rings, piece => total.add_product(piece.mean_width(), piece.height()))
  total.value()
}

// Cuts the region into trapezoids that don't overlap.
pub fn trapezoids_of(rings: Rings) -> List<Trapezoid> {
  var found = List<Trapezoid>()
  visit_trapezoids(rings, piece => found.push(piece))
  found
}
