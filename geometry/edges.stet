// The edges of a ring, in whole numbers, and where they meet a horizontal line or band.

part closed

import ./spans { Span, covers }

// Small enough that a product of two differences fits in an i128.
pub type Coordinate = Int where -(1 << 52) <= it <= 1 << 52

// A point of the lattice. u runs along the survey lines, and v across them.
pub data Node { u: Coordinate, v: Coordinate }

// The end with the lower v comes first, since a ring's direction doesn't matter.
pub data Edge { from: Node, to: Node } where from.v <= to.v

// All the heights from low to high, with both included.
pub data Band { low: Int, high: Int } where low <= high

// Joins each corner to the next, and the last to the first.
pub fn ring_through(corners: [Node]) -> List<Edge> {
  claim goes_through(result, corners), is_closed(result)

  ring = List.filled_by(corners.size, i => {
    a = corners[i]
    b = corners[(i + 1) % corners.size]
    if a.v <= b.v { Edge { from: a, to: b } } else { Edge { from: b, to: a } }
  })

  proof round_trip_is_closed(ring, corners)
  ring
}

// Returns the positions at height v that are inside a ring. Any edges that don't reach that height
// may be left out.
pub fn inside(ring: [Edge], v: Int) -> List<Span> {
  claim every u: Int { covers(result, u) == is_inside(ring, u, v) }

  var crossings = List<Int>()
  for i, edge in ring {
    invariant every u: Int {
      crossings.count(at => at <= u) == ring[..i].count(each => passes_left(each, u, v))
    }

    // Leaving out the top end makes a corner at height v count once or twice, as it should.
    if edge.from.v <= v < edge.to.v { crossings.push(edge.u_at(v)) }
  }

  between_pairs(crossings)
}

// Whether inside has a node, without listing the rest of its line.
pub fn surrounds(ring: [Edge], node: Node) -> Bool {
  claim result == is_inside(ring, node.u, node.v)

  ring.count(edge => edge.from.v <= node.v < edge.to.v and edge.u_at(node.v) <= node.u) % 2 == 1
}

// Returns the spans from the first crossing to the second, the third to the fourth, and so on.
fn between_pairs(take crossings: List<Int>) -> List<Span> {
  claim every u: Int {
    covers(result, u) == ((old crossings).count(at => at <= u) % 2 == 1)
  }

  if crossings.size % 2 == 1 {
    panic("a closed ring crosses a line an even number of times")
  }

  crossings.sort()
  var found = List<Span>()
  for pair in 0..crossings.size / 2 {
    invariant every u: Int {
      covers(found, u) == (crossings[..2 * pair].count(at => at <= u) % 2 == 1)
    }

    found.push(Span { start: crossings[2 * pair], end: crossings[2 * pair + 1] })
  }

  found
}

// Returns the positions that a ring's edges come within a margin of, as they pass through a band.
pub fn near(ring: [Edge], band: Band, margin: u8) -> List<Span> {
  claim every span in result { span.start < span.end }
  claim every u: Int {
    covers(result, u)
      or every edge in ring { avoids(edge, u - margin, u + margin, band.low, band.high) }
  }

  // Rounding adds at most one position at each end.
  claim every u: Int {
    not covers(result, u) or any edge in ring {
      not avoids(edge, u - margin - 1, u + margin + 1, band.low, band.high)
    }
  }

  ring.filter_map(edge => edge.reach(band, margin))
}

// Returns the stretches where a band holds an edge that's level, to within a margin.
pub fn level_in(ring: [Edge], band: Band, margin: u8) -> List<Span> {
  claim every u: Int {
    if covers(result, u) { is_level_at(ring, u, band.low, band.high, margin) }
  }

  ring.filter_map(edge => {
    if edge.to.v - edge.from.v <= margin { edge.reach(band, 0) } else { none }
  })
}

// Whether an edge of the ring comes within a margin of a node.
pub fn brushes(ring: [Edge], node: Node, margin: u8) -> Bool {
  claim if result {
    any edge in ring {
      not avoids(edge, node.u - margin - 1, node.u + margin + 1, node.v - margin, node.v + margin)
    }
  } else {
    every edge in ring {
      avoids(edge, node.u - margin, node.u + margin, node.v - margin, node.v + margin)
    }
  }

  band = Band { low: node.v - margin, high: node.v + margin }
  ring.any(edge => edge.reach(band, margin) is some(span) and span.start <= node.u < span.end)
}

fn Edge.reach(self, band: Band, margin: u8) -> Span? {
  claim every u: Int {
    (result is some(span) and span.start <= u < span.end)
      or avoids(self, u - margin, u + margin, band.low, band.high)
  }

  claim every u: Int {
    if result is some(span) and span.start <= u < span.end {
      not avoids(self, u - margin - 1, u + margin + 1, band.low, band.high)
    }
  }

  if @to.v < band.low or band.high < @from.v { return none }
  first = if band.low <= @from.v { Int(@from.u) } else { @u_at(band.low) }
  last = if @to.v <= band.high { Int(@to.u) } else { @u_at(band.high) }
  span = Span { start: min(first, last) - 1 - margin, end: max(first, last) + 1 + margin }

  prove every u: Int {
    span.start <= u < span.end or avoids(self, u - margin, u + margin, band.low, band.high)
  } by {
    stays_between(self, band, first, last, u - margin, u + margin)
  }

  prove every u: Int {
    if span.start <= u < span.end {
      not avoids(self, u - margin - 1, u + margin + 1, band.low, band.high)
    }
  } by {
    visits_between(self, band, first, last, u - margin - 1, u + margin + 1)
  }

  span
}

// Returns where the edge is at height v, rounded up.
fn Edge.u_at(self, v: Int) -> Int {
  require @from.v <= v <= @to.v, @from.v < @to.v

  claim never panics
  claim min(@from.u, @to.u) <= result <= max(@from.u, @to.u)
  claim every u: Int { (result <= u) == is_left_of(self, u, v) }

  run = i128(@to.u - @from.u) * (v - @from.v)
  @from.u - Int((-run).floor_div(@to.v - @from.v))
}

pub spec fn goes_through(ring: [Edge], corners: [Node]) -> Bool {
  ring.size == corners.size and every i, edge in ring {
    joins(edge, corners[i], corners[if i + 1 == ring.size { 0 } else { i + 1 }])
  }
}

pub spec fn joins(edge: Edge, a: Node, b: Node) -> Bool {
  (edge.from == a and edge.to == b) or (edge.from == b and edge.to == a)
}

// The usual test for a point in a polygon: a ray to the left crosses an odd number of edges.
pub spec fn is_inside(ring: [Edge], u: Int, v: Int) -> Bool {
  ring.count(edge => passes_left(edge, u, v)) % 2 == 1
}

spec fn passes_left(edge: Edge, u: Int, v: Int) -> Bool {
  edge.from.v <= v < edge.to.v and is_left_of(edge, u, v)
}

// Whether the line through the edge passes through (u, v), or to the left of it.
spec fn is_left_of(edge: Edge, u: Int, v: Int) -> Bool {
  (edge.to.u - edge.from.u) * (v - edge.from.v) <= (u - edge.from.u) * (edge.to.v - edge.from.v)
}

// An edge that rises by no more than the margin passes within a unit of an upright stroke at u.
pub spec fn is_level_at(ring: [Edge], u: Int, low: Int, high: Int, margin: Int) -> Bool {
  any edge in ring {
    edge.to.v - edge.from.v <= margin and not avoids(edge, u - 1, u + 1, low, high)
  }
}

pub spec data Fraction { part: Int, whole: Int }

// No point of the edge, whole or fractional, is in the box that has these sides.
pub spec fn avoids(edge: Edge, left: Int, right: Int, low: Int, high: Int) -> Bool {
  every t: Fraction { not is_in_box(edge, t, left, right, low, high) }
}

// Whether the point that's a fraction t of the way along the edge is in the box.
spec fn is_in_box(edge: Edge, t: Fraction, left: Int, right: Int, low: Int, high: Int) -> Bool {
  u = edge.from.u * t.whole + (edge.to.u - edge.from.u) * t.part
  v = edge.from.v * t.whole + (edge.to.v - edge.from.v) * t.part
  t.whole > 0
    and 0 <= t.part <= t.whole
    and left * t.whole <= u <= right * t.whole
    and low * t.whole <= v <= high * t.whole
}

// A step along a line doesn't go into a ring or out of it, unless it meets an edge.
pub proof fn same_side_along(ring: [Edge], left: Int, right: Int, v: Int) {
  require left <= right, every edge in ring { avoids(edge, left, right, v, v) }

  claim is_inside(ring, left, v) == is_inside(ring, right, v)

  prove every edge in ring { passes_left(edge, left, v) == passes_left(edge, right, v) } by {
    t = Fraction { part: v - edge.from.v, whole: edge.to.v - edge.from.v }
    prove not is_in_box(edge, t, left, right, v, v)
  }

  count_same(ring, edge => passes_left(edge, left, v), edge => passes_left(edge, right, v))
}

pub proof fn misses_band(edge: Edge, left: Int, right: Int, low: Int, high: Int) {
  claim if edge.to.v < low or high < edge.from.v { avoids(edge, left, right, low, high) }
}

// Within a band, an edge stays between the places where it enters and leaves.
proof fn stays_between(edge: Edge, band: Band, first: Int, last: Int, left: Int, right: Int) {
  require band.low <= edge.to.v, edge.from.v <= band.high
  require if band.low <= edge.from.v {
    first == edge.from.u
  } else {
    rounds_up_to(edge, band.low, first)
  }

  require if edge.to.v <= band.high {
    last == edge.to.u
  } else {
    rounds_up_to(edge, band.high, last)
  }

  claim if right < min(first, last) - 1 or max(first, last) < left {
    avoids(edge, left, right, band.low, band.high)
  }

  // An edge that leans right is past where it entered, and short of where it leaves. One that leans
  // left is the mirror image.
  prove every t: Fraction {
    if is_in_box(edge, t, left, right, band.low, band.high) {
      min(first, last) - 1 <= right and left <= max(first, last)
    }
  } by {
    run = edge.to.u - edge.from.u
    rise = edge.to.v - edge.from.v
    below = band.low - edge.from.v
    above = band.high - edge.from.v
    along = run * t.part
    start = first - edge.from.u
    end = last - edge.from.u
    if run >= 0 {
      prove (start - 1) * t.whole <= along by {
        follows_slope(run, rise, t.part, t.whole, below, start - 1)
      }

      // Where it leaves is the same argument, upside down.
      prove along <= end * t.whole by { follows_slope(run, rise, -t.part, t.whole, -above, -end) }
      prove first - 1 <= right and left <= last
    } else {
      // The mirror image.
      prove along <= start * t.whole by {
        follows_slope(-run, rise, t.part, t.whole, below, -start)
      }

      // Upside down as well.
      prove (end - 1) * t.whole <= along by {
        follows_slope(-run, rise, -t.part, t.whole, -above, end - 1)
      }

      // So the box is between the two places.
      prove last - 1 <= right and left <= first
    }
  }
}

// It also visits every place between them.
proof fn visits_between(edge: Edge, band: Band, first: Int, last: Int, left: Int, right: Int) {
  require band.low <= edge.to.v, edge.from.v <= band.high
  require if band.low <= edge.from.v {
    first == edge.from.u
  } else {
    rounds_up_to(edge, band.low, first)
  }

  require if edge.to.v <= band.high {
    last == edge.to.u
  } else {
    rounds_up_to(edge, band.high, last)
  }

  require left <= right, left < max(first, last), min(first, last) <= right

  claim not avoids(edge, left, right, band.low, band.high)

  run = edge.to.u - edge.from.u
  rise = edge.to.v - edge.from.v
  whole = max(rise, 1)
  enters = max(band.low - edge.from.v, 0)
  leaves = if edge.to.v <= band.high { whole } else { band.high - edge.from.v }
  prove (first - 1 - edge.from.u) * whole < run * enters <= (first - edge.from.u) * whole
  prove (last - 1 - edge.from.u) * whole < run * leaves <= (last - edge.from.u) * whole

  // The edge enters the band inside the box, or else it goes on to the box's nearer side.
  if first <= left {
    prove run * enters <= (left - edge.from.u) * whole <= run * leaves
    prove run > 0
    t = Fraction { part: left - edge.from.u, whole: run }
    prove 0 <= t.part <= t.whole
    prove (band.low - edge.from.v) * run <= rise * t.part <= (band.high - edge.from.v) * run
    prove is_in_box(edge, t, left, right, band.low, band.high)
  } else if right < first {
    prove run * leaves <= (right - edge.from.u) * whole < run * enters
    prove run < 0
    t = Fraction { part: edge.from.u - right, whole: -run }
    prove 0 <= t.part <= t.whole
    prove (band.low - edge.from.v) * -run <= rise * t.part <= (band.high - edge.from.v) * -run
    prove is_in_box(edge, t, left, right, band.low, band.high)
  } else {
    prove is_in_box(edge, Fraction { part: enters, whole }, left, right, band.low, band.high)
  }
}

spec fn rounds_up_to(edge: Edge, v: Int, u: Int) -> Bool {
  is_left_of(edge, u, v) and not is_left_of(edge, u - 1, v)
}

// A line that leans right, and is past u at height v, is past u at every greater height.
proof fn follows_slope(run: Int, rise: Int, part: Int, whole: Int, v: Int, u: Int) {
  claim if run >= 0
      and rise > 0
      and whole > 0
      and v * whole <= rise * part
      and u * rise <= run * v {
    u * whole <= run * part
  }
}
