// The edges of a ring, in whole numbers, and where they meet a horizontal line or band.

part lemmas/closed, lemmas/edges

import ./spans { Span, covers }

// Small enough that a product of two differences fits in an i128.
pub type Coordinate = Int where -(1 << 52) <= it <= 1 << 52

// A point of the lattice. u runs along the survey lines, and v across them.
pub data Node { u: Coordinate, v: Coordinate }

// The end with the lower v comes first, since a ring's direction doesn't matter.
pub data Edge { from: Node, to: Node } where from.v <= to.v

// All the heights from low to high, with both included.
pub data Band { low: Int, high: Int } where low <= high

// Joins each corner to the next, and the last to the first.
pub fn ring_through(corners: [Node]) -> List<Edge> {
  claim goes_through(result, corners), is_closed(result)

  ring = List.filled_by(corners.size, i => {
    a = corners[i]
    b = corners[(i + 1) % corners.size]
    if a.v <= b.v { Edge { from: a, to: b } } else { Edge { from: b, to: a } }
  })

  proof round_trip_is_closed(ring, corners)
  ring
}

// Returns the positions at height v that are inside a ring. Any edges that don't reach that height
// may be left out.
pub fn inside(ring: [Edge], v: Int) -> List<Span> {
  claim every u: Int { covers(result, u) == is_inside(ring, u, v) }

  var crossings = List<Int>()
  for i, edge in ring {
    invariant every u: Int {
      crossings.count(at => at <= u) == ring[..i].count(each => passes_left(each, u, v))
    }

    // Leaving out the top end makes a corner at height v count once or twice, as it should.
    if edge.from.v <= v < edge.to.v { crossings.push(edge.u_at(v)) }
  }

  between_pairs(crossings)
}

// Whether inside has a node, without listing the rest of its line.
pub fn surrounds(ring: [Edge], node: Node) -> Bool {
  claim result == is_inside(ring, node.u, node.v)

  ring.count(edge => edge.from.v <= node.v < edge.to.v and edge.is_left_at(node)) % 2 == 1
}

fn Edge.is_left_at(self, node: Node) -> Bool {
  require @from.v <= node.v < @to.v

  claim result == is_left_of(self, node.u, node.v)

  i128(@to.u - @from.u) * (node.v - @from.v) <= i128(node.u - @from.u) * (@to.v - @from.v)
}

// Returns the spans from the first crossing to the second, the third to the fourth, and so on.
fn between_pairs(take crossings: List<Int>) -> List<Span> {
  claim every u: Int {
    covers(result, u) == ((old crossings).count(at => at <= u) % 2 == 1)
  }

  if crossings.size % 2 == 1 {
    panic("a closed ring crosses a line an even number of times")
  }

  crossings.sort()
  var found = List<Span>()
  for pair in 0..crossings.size / 2 {
    invariant every u: Int {
      covers(found, u) == (crossings[..2 * pair].count(at => at <= u) % 2 == 1)
    }

    found.push(Span { start: crossings[2 * pair], end: crossings[2 * pair + 1] })
  }

  found
}

// Returns the positions that a ring's edges come within a margin of, as they pass through a band.
pub fn near(ring: [Edge], band: Band, margin: u8) -> List<Span> {
  claim every span in result { span.start < span.end }
  claim every u: Int {
    covers(result, u)
      or every edge in ring { avoids(edge, u - margin, u + margin, band.low, band.high) }
  }

  // Rounding adds at most one position at each end.
  claim every u: Int {
    not covers(result, u) or any edge in ring {
      not avoids(edge, u - margin - 1, u + margin + 1, band.low, band.high)
    }
  }

  ring.filter_map(edge => edge.reach(band, margin))
}

// Returns the stretches where a band holds an edge that's level, to within a margin.
pub fn level_in(ring: [Edge], band: Band, margin: u8) -> List<Span> {
  claim every u: Int {
    if covers(result, u) { is_level_at(ring, u, band.low, band.high, margin) }
  }

  ring.filter_map(edge => {
    if edge.to.v - edge.from.v <= margin { edge.reach(band, 0) } else { none }
  })
}

// Whether an edge of the ring comes within a margin of a node.
pub fn brushes(ring: [Edge], node: Node, margin: u8) -> Bool {
  claim if result {
    any edge in ring {
      not avoids(edge, node.u - margin - 1, node.u + margin + 1, node.v - margin, node.v + margin)
    }
  } else {
    every edge in ring {
      avoids(edge, node.u - margin, node.u + margin, node.v - margin, node.v + margin)
    }
  }

  ring.any(edge => edge.brushes(node, margin))
}

pub fn Edge.brushes(self, node: Node, margin: u8) -> Bool {
  claim if result {
    not avoids(self, node.u - margin - 1, node.u + margin + 1, node.v - margin, node.v + margin)
  } else {
    avoids(self, node.u - margin, node.u + margin, node.v - margin, node.v + margin)
  }

  // Most edges are well to one side, which takes no division to see.
  if node.u + margin + 1 < min(@from.u, @to.u) or max(@from.u, @to.u) < node.u - margin {
    return false
  }

  band = Band { low: node.v - margin, high: node.v + margin }
  @reach(band, margin) is some(span) and span.start <= node.u < span.end
}

fn Edge.reach(self, band: Band, margin: u8) -> Span? {
  claim every u: Int {
    (result is some(span) and span.start <= u < span.end)
      or avoids(self, u - margin, u + margin, band.low, band.high)
  }

  claim every u: Int {
    if result is some(span) and span.start <= u < span.end {
      not avoids(self, u - margin - 1, u + margin + 1, band.low, band.high)
    }
  }

  if @to.v < band.low or band.high < @from.v { return none }
  first = if band.low <= @from.v { Int(@from.u) } else { @u_at(band.low) }
  last = if @to.v <= band.high { Int(@to.u) } else { @u_at(band.high) }
  span = Span { start: min(first, last) - 1 - margin, end: max(first, last) + 1 + margin }

  prove every u: Int {
    span.start <= u < span.end or avoids(self, u - margin, u + margin, band.low, band.high)
  } by {
    stays_between(self, band, first, last, u - margin, u + margin)
  }

  prove every u: Int {
    if span.start <= u < span.end {
      not avoids(self, u - margin - 1, u + margin + 1, band.low, band.high)
    }
  } by {
    visits_between(self, band, first, last, u - margin - 1, u + margin + 1)
  }

  span
}

// Returns where the edge is at height v, rounded up.
fn Edge.u_at(self, v: Int) -> Int {
  require @from.v <= v <= @to.v, @from.v < @to.v

  claim never panics
  claim min(@from.u, @to.u) <= result <= max(@from.u, @to.u)
  claim every u: Int { (result <= u) == is_left_of(self, u, v) }

  run = i128(@to.u - @from.u) * (v - @from.v)
  @from.u - Int((-run).floor_div(@to.v - @from.v))
}

pub spec fn goes_through(ring: [Edge], corners: [Node]) -> Bool {
  ring.size == corners.size and every i, edge in ring {
    joins(edge, corners[i], corners[if i + 1 == ring.size { 0 } else { i + 1 }])
  }
}

pub spec fn joins(edge: Edge, a: Node, b: Node) -> Bool {
  (edge.from == a and edge.to == b) or (edge.from == b and edge.to == a)
}

// A closed ring that leaves the quadrant below and to the left of a node comes back into it.
pub spec fn is_closed(ring: [Edge]) -> Bool {
  every u: Int {
    every v: Int { ring.count(edge => leaves_quadrant(edge, u, v)) % 2 == 0 }
  }
}

spec fn leaves_quadrant(edge: Edge, u: Int, v: Int) -> Bool {
  is_in_quadrant(edge.from, u, v) != is_in_quadrant(edge.to, u, v)
}

spec fn is_in_quadrant(node: Node, u: Int, v: Int) -> Bool { node.u <= u and node.v <= v }

// The usual test for a point in a polygon: a ray to the left crosses an odd number of edges.
pub spec fn is_inside(ring: [Edge], u: Int, v: Int) -> Bool {
  ring.count(edge => passes_left(edge, u, v)) % 2 == 1
}

spec fn passes_left(edge: Edge, u: Int, v: Int) -> Bool {
  edge.from.v <= v < edge.to.v and is_left_of(edge, u, v)
}

// Whether the line through the edge passes through (u, v), or to the left of it.
spec fn is_left_of(edge: Edge, u: Int, v: Int) -> Bool {
  (edge.to.u - edge.from.u) * (v - edge.from.v) <= (u - edge.from.u) * (edge.to.v - edge.from.v)
}

// An edge that rises by no more than the margin passes within a unit of an upright stroke at u.
pub spec fn is_level_at(ring: [Edge], u: Int, low: Int, high: Int, margin: Int) -> Bool {
  any edge in ring {
    edge.to.v - edge.from.v <= margin and not avoids(edge, u - 1, u + 1, low, high)
  }
}

pub spec data Fraction { part: Int, whole: Int }

// No point of the edge, whole or fractional, is in the box that has these sides.
pub spec fn avoids(edge: Edge, left: Int, right: Int, low: Int, high: Int) -> Bool {
  every t: Fraction { not is_in_box(edge, t, left, right, low, high) }
}

// Whether the point that's a fraction t of the way along the edge is in the box.
spec fn is_in_box(edge: Edge, t: Fraction, left: Int, right: Int, low: Int, high: Int) -> Bool {
  u = edge.from.u * t.whole + (edge.to.u - edge.from.u) * t.part
  v = edge.from.v * t.whole + (edge.to.v - edge.from.v) * t.part
  t.whole > 0
    and 0 <= t.part <= t.whole
    and left * t.whole <= u <= right * t.whole
    and low * t.whole <= v <= high * t.whole
}
