// A region in whole numbers, and how a band across it is clipped.

part lemmas/rings

import ./edges {
  Band, Edge, Node, avoids, brushes, inside, is_closed, is_inside, is_int, near, same_side_across,
  surrounds,
}
import ./spans { Span, covers, difference, is_tidy }

// What's inside the outline and inside none of the holes.
pub data Rings { outline: List<Edge>, holes: List<List<Edge>> }

pub fn Rings.edges(self) -> List<Edge> { @outline + @holes.flat_map(hole => hole) }

// Filters the edges without copying them all first.
pub fn Rings.edges_where(self, is_wanted: fn(Edge) -> Bool) -> List<Edge> {
  var found = @outline.filter(is_wanted)
  for hole in @holes {
    for edge in hole {
      if is_wanted(edge) { found.push(edge) }
    }
  }

  found
}

// Returns the positions at height v that are in the region, with no margin.
pub fn Rings.at_height(self, v: Int) -> List<Span> {
  claim is_tidy(result)
  claim every u: Int { covers(result, u) == @has(u, v) }

  var in_holes = List<Span>()
  for i, hole in @holes {
    invariant every u: Int {
      covers(in_holes, u) == any j in 0..i { is_inside(@holes[j], u, v) }
    }

    in_holes.append(inside(hole, v))
  }

  difference(inside(@outline, v), in_holes)
}

// Returns the positions where all of a band's height is in the region, with a margin to spare.
pub fn Rings.surely_in(self, heights: Span, margin: u8) -> List<Span> {
  claim is_tidy(result)
  claim every u: Int {
    if covers(result, u) { @is_clear(u, heights.start, heights.end - 1, margin) }
  }

  // Nothing is lost but the margin, and one more unit for rounding.
  claim every u: Int {
    if @is_clear(u, heights.start, heights.end - 1, margin + 1) { covers(result, u) }
  }

  band = widen(heights, margin)
  var dropped = near(@outline, band, margin)
  for i, hole in @holes {
    invariant every u: Int {
      covers(dropped, u)
        or (stays_away(@outline, u, heights.start, heights.end - 1, margin) and every j in 0..i {
          not is_inside(@holes[j], u, heights.start)
            and stays_away(@holes[j], u, heights.start, heights.end - 1, margin)
        })
    }

    invariant every u: Int {
      if covers(dropped, u) { not @is_clear(u, heights.start, heights.end - 1, margin + 1) }
    }

    dropped.append(inside(hole, heights.start))
    dropped.append(near(hole, band, margin))
  }

  difference(inside(@outline, heights.start), dropped)
}

// Returns the positions where a band may touch the region: it's within a margin of what the outline
// encloses, and no one hole holds it with a margin to spare.
pub fn Rings.maybe_in(self, heights: Span, margin: u8) -> List<Span> {
  claim is_tidy(result)
  claim every u: Int {
    if covers(result, u) {
      not @is_out(u, heights.start, heights.end - 1, margin + 1)
    } else {
      @is_out(u, heights.start, heights.end - 1, margin)
    }
  }

  band = widen(heights, margin)
  var dropped = List<Span>()
  for i, hole in @holes {
    invariant every u: Int {
      if covers(dropped, u) {
        any j in 0..i { holds(@holes[j], u, heights.start, heights.end - 1, margin) }
      } else {
        every j in 0..i {
          not holds(@holes[j], u, heights.start, heights.end - 1, margin + 1)
        }
      }
    }

    dropped.append(difference(inside(hole, heights.start), near(hole, band, margin)))
  }

  difference(inside(@outline, heights.start) + near(@outline, band, margin), dropped)
}

// Whether maybe_in has a node. This is much quicker than listing its line.
pub fn Rings.may_have(self, node: Node, margin: u8) -> Bool {
  claim if result {
    not @is_out(node.u, node.v, node.v, margin + 1)
  } else {
    @is_out(node.u, node.v, node.v, margin)
  }

  (surrounds(@outline, node) or brushes(@outline, node, margin))
    and not @holes.any(hole => surrounds(hole, node) and not brushes(hole, node, margin))
}

// Whether surely_in has a node.
pub fn Rings.surely_has(self, node: Node, margin: u8) -> Bool {
  claim if result {
    @is_clear(node.u, node.v, node.v, margin)
  } else {
    not @is_clear(node.u, node.v, node.v, margin + 1)
  }

  surrounds(@outline, node)
    and not brushes(@outline, node, margin)
    and not @holes.any(hole => surrounds(hole, node) or brushes(hole, node, margin))
}

fn widen(heights: Span, margin: u8) -> Band {
  Band { low: heights.start - margin, high: heights.end - 1 + margin }
}

// The foot of an upright stroke at u is in the region, and no edge comes within the margin of the
// stroke. So all of it is in the region, and stays there if rounding moves it by less than that.
pub spec fn Rings.is_clear(self, u: Int, low: Int, high: Int, margin: Int) -> Bool {
  @has(u, low) and @is_away(u, low, high, margin)
}

// All of an upright stroke at u is outside the outline, or inside one hole, with a margin to spare.
pub spec fn Rings.is_out(self, u: Int, low: Int, high: Int, margin: Int) -> Bool {
  (not is_inside(@outline, u, low) and stays_away(@outline, u, low, high, margin))
    or any hole in @holes { holds(hole, u, low, high, margin) }
}

spec fn holds(ring: [Edge], u: Int, low: Int, high: Int, margin: Int) -> Bool {
  is_inside(ring, u, low) and stays_away(ring, u, low, high, margin)
}

// The spans are what's clear on the line at height v, less at most one more unit at each edge.
pub spec fn Rings.is_clipped_to(self, spans: [Span], v: Int, margin: Int) -> Bool {
  every u: Int {
    if covers(spans, u) { @is_clear(u, v, v, margin) } else { not @is_clear(u, v, v, margin + 1) }
  }
}

// Whether a node is in the region.
pub spec fn Rings.has(self, u: Int, v: Int) -> Bool {
  is_inside(@outline, u, v) and every hole in @holes { not is_inside(hole, u, v) }
}

// No edge comes within the margin of an upright stroke at u.
pub spec fn Rings.is_away(self, u: Int, low: Int, high: Int, margin: Int) -> Bool {
  stays_away(@outline, u, low, high, margin)
    and every hole in @holes { stays_away(hole, u, low, high, margin) }
}

pub spec fn stays_away(ring: [Edge], u: Int, low: Int, high: Int, margin: Int) -> Bool {
  every edge in ring {
    avoids(edge, u - margin, u + margin, low - margin, high + margin)
  }
}

pub spec fn Rings.are_closed(self) -> Bool {
  is_closed(@outline) and every hole in @holes { is_closed(hole) }
}
