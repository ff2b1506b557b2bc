// A closed ring has two sides, and the only way from one to the other is over an edge.

part of edges

proof fn round_trip_is_closed(ring: [Edge], corners: [Node]) {
  require goes_through(ring, corners)

  claim is_closed(ring)

  if ring.size > 0 {
    prove every u: Int {
      every v: Int { ring.count(edge => leaves_quadrant(edge, u, v)) % 2 == 0 }
    } by {
      part_of_trip(ring, corners, ring.size, u, v)
    }
  }
}

proof fn part_of_trip(ring: [Edge], corners: [Node], steps: Int, u: Int, v: Int) {
  require goes_through(ring, corners), 0 <= steps <= ring.size, ring.size > 0
  decreases steps

  claim (ring[..steps].count(edge => leaves_quadrant(edge, u, v)) % 2 == 0)
    == (is_in_quadrant(corners[0], u, v)
      == is_in_quadrant(corners[if steps == ring.size { 0 } else { steps }], u, v))

  if steps > 0 { part_of_trip(ring, corners, steps - 1, u, v) }
}

// An upright step doesn't go into a closed ring or out of it, unless it meets an edge.
pub proof fn same_side_across(ring: [Edge], u: Int, low: Int, high: Int) {
  require is_closed(ring), every edge in ring { avoids(edge, u, u, low, high) }
  require is_int(u), is_int(low), is_int(high), low <= high

  claim is_inside(ring, u, low) == is_inside(ring, u, high)

  prove every edge in ring { is_below(edge, u, low) == is_below(edge, u, high) } by {
    stays_below(edge, u, low, high)
  }

  count_same(ring, edge => is_below(edge, u, low), edge => is_below(edge, u, high))

  // At the foot, the two rays are both crossed an odd number of times, or neither is.
  either_ray(ring, u, low)

  // The same goes for the top.
  either_ray(ring, u, high)
}

pub spec fn is_int(n: Int) -> Bool { Int.min_value() <= n <= Int.max_value() }

// Whether an edge crosses the ray that goes down from a node. The quadrant has two sides, so an
// edge crosses this one if it leaves the quadrant or crosses the other, but not both.
spec fn is_below(edge: Edge, u: Int, v: Int) -> Bool {
  passes_left(edge, u, v) != leaves_quadrant(edge, u, v)
}

proof fn either_ray(ring: [Edge], u: Int, v: Int) {
  decreases ring.size

  claim (
    ring.count(edge => is_below(edge, u, v)) + ring.count(edge => passes_left(edge, u, v))
      + ring.count(edge => leaves_quadrant(edge, u, v))
  ) % 2 == 0

  if ring.size > 0 { either_ray(ring[..ring.size - 1], u, v) }
}

proof fn stays_below(edge: Edge, u: Int, low: Int, high: Int) {
  require is_int(low), is_int(high), low <= high, avoids(edge, u, u, low, high)

  claim is_below(edge, u, low) == is_below(edge, u, high)

  if low <= edge.to.v and edge.from.v <= high {
    first = if low <= edge.from.v { edge.from.u } else { rounded_up(edge, low) }
    last = if edge.to.v <= high { edge.to.u } else { rounded_up(edge, high) }
    if (first <= u) != (last <= u) { visits_between(edge, Band { low, high }, first, last, u, u) }
  }
}

spec fn rounded_up(edge: Edge, v: Int) -> Int {
  require edge.from.v < edge.to.v

  claim rounds_up_to(edge, v, result)

  edge.from.u + ((edge.to.u - edge.from.u) * (v - edge.from.v)).ceil_div(edge.to.v - edge.from.v)
}
