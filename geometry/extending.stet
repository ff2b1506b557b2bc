// Clipping stops a line short of each edge. A path that runs along the edge meets the line in that
// gap, which is longer the shallower the angle is. This gives the gaps back, for finding crossings.

import ./edges { Band, Edge, avoids_less, is_inside, level_in, near, same_side_along }
import ./rings { Rings, stays_away }
import ./spans { Span, covers, difference, first_meeting, is_tidy }

// Takes the spans that clipping with a margin kept at height v. Extends each for as long as the
// line stays within the slack of the region, and joins any that meet.
pub fn extend(rings: Rings, kept: [Span], v: Int, margin: u8, slack: u8) -> List<Span> {
  require margin + 2 <= slack
  proved require is_tidy(kept), rings.is_clipped_to(kept, v, margin)

  claim is_tidy(result), holds_all(result, kept)

  prove every span in kept {
    not rings.is_away(span.start, v, v, slack) and not rings.is_away(span.end - 1, v, v, slack)
  } by {
    prove covers(kept, span.start) and not covers(kept, span.start - 1)
    prove covers(kept, span.end - 1) and not covers(kept, span.end)
    stays_clear(rings, span.start, span.start - 1, v, margin + 1, slack)
    stays_clear(rings, span.end - 1, span.end, v, margin + 1, slack)
  }

  past_lone_edges(rings, kept, v, slack) else past_any_edges(rings, kept, v, margin, slack)
}

// The usual case, in a fraction of the time. If no two edges come near the line at one place, then
// an edge that stops a span has region beside it all the way past the line. Otherwise returns none.
fn past_lone_edges(rings: Rings, kept: [Span], v: Int, slack: u8) -> List<Span>? {
  proved require is_tidy(kept)
  proved require every span in kept {
    not rings.is_away(span.start, v, v, slack) and not rings.is_away(span.end - 1, v, v, slack)
  }

  claim if result is some(spans) { is_tidy(spans) and holds_all(spans, kept) }

  band = Band { low: v - slack, high: v + slack }
  var zones = near(rings.outline, band, slack)
  for i, hole in rings.holes {
    invariant every zone in zones { zone.start < zone.end }
    invariant every u: Int {
      covers(zones, u)
        or (stays_away(rings.outline, u, v, v, slack)
          and every j in 0..i { stays_away(rings.holes[j], u, v, v, slack) })
    }

    zones.append(near(hole, band, slack))
  }

  zones.sort_by_int(zone => zone.start)
  prove every u: Int { covers(zones, u) or rings.is_away(u, v, v, slack) }
  for i in 1..zones.size {
    invariant every a in 0..min(i, zones.size) {
      every b in 0..a { zones[b].end < zones[a].start }
    }

    if zones[i].start <= zones[i - 1].end { return none }
  }

  var found = List<Span>()
  for i, span in kept {
    invariant is_tidy(found), holds_all(found, kept[..i])

    (first, last) = (zone_at(zones, span.start), zone_at(zones, span.end - 1))

    // A closed ring's lone edge stops only one span, but nothing here says that rings are closed.
    if found.last() is some(previous) and first.start <= previous.end { return none }
    found.push(Span { start: first.start, end: last.end })
  }

  found
}

fn zone_at(zones: [Span], at: Int) -> Span {
  proved require is_tidy(zones), covers(zones, at)

  claim never panics
  claim result.start <= at < result.end and any zone in zones { zone == result }

  first_meeting(zones, Span { start: at, end: at + 1 }) else panic("a span ends near an edge")
}

// Being near an edge isn't enough here, since an edge may have no region on either side. So this
// looks for the region itself: on the line, for the tip of a sharp corner, and to each side of it.
fn past_any_edges(rings: Rings, kept: [Span], v: Int, margin: u8, slack: u8) -> List<Span> {
  proved require is_tidy(kept), rings.is_clipped_to(kept, v, margin)

  claim is_tidy(result), holds_all(result, kept)

  close = grown(rings.at_height(v - slack) + rings.at_height(v) + rings.at_height(v + slack), slack)

  // A line that runs along an edge stays left out, apart from the corners. Otherwise a path on that
  // edge would cross it each time that rounding changed its side.
  band = Band { low: v - slack, high: v + slack }
  level = level_in(rings.outline, band, margin)
    + rings.holes.flat_map(hole => level_in(hole, band, margin))
  left_out = difference(grown(level, -Int(slack)), kept)

  // Rounding can open a sliver between holes that abut, but clipping keeps nothing in one.
  prove holds_all(close, kept)
  candidates = difference(close, left_out)
  prove holds_all(candidates, kept)
  var found = List<Span>()
  for i, span in candidates {
    invariant is_tidy(found), every each in found { i > 0 and each.end <= candidates[i - 1].end }
    invariant every u: Int {
      if covers(kept, u) and covers(candidates[..i], u) { covers(found, u) }
    }

    if first_meeting(kept, span) is not none { found.push(span) }
  }

  found
}

fn grown(spans: [Span], amount: Int) -> List<Span> {
  claim every u: Int {
    covers(result, u) == any span in spans { span.start - amount <= u < span.end + amount }
  }

  spans.map(span => Span { start: span.start - amount, end: span.end + amount })
}

pub spec fn holds_all(spans: [Span], inner: [Span]) -> Bool {
  every u: Int {
    if covers(inner, u) { covers(spans, u) }
  }
}

// Beside a node of the region that's well away from every edge, the next one is clear too.
proof fn stays_clear(rings: Rings, u: Int, next: Int, v: Int, margin: Int, slack: Int) {
  require u - 1 <= next <= u + 1, 0 <= margin < slack

  claim if rings.has(u, v) and rings.is_away(u, v, v, slack) { rings.is_clear(next, v, v, margin) }

  if rings.is_away(u, v, v, slack) {
    stays_on_side(rings.outline, u, next, v, margin, slack)
    prove every hole in rings.holes {
      is_inside(hole, u, v) == is_inside(hole, next, v) and stays_away(hole, next, v, v, margin)
    } by {
      stays_on_side(hole, u, next, v, margin, slack)
    }
  }
}

proof fn stays_on_side(ring: [Edge], u: Int, next: Int, v: Int, margin: Int, slack: Int) {
  require u - 1 <= next <= u + 1, 0 <= margin < slack, stays_away(ring, u, v, v, slack)

  claim is_inside(ring, u, v) == is_inside(ring, next, v), stays_away(ring, next, v, v, margin)

  avoids_less(
    ring,
    u - slack,
    u + slack,
    v - slack,
    v + slack,
    next - margin,
    next + margin,
    v - margin,
    v + margin,
  )
  avoids_less(ring, u - slack, u + slack, v - slack, v + slack, min(u, next), max(u, next), v, v)
  same_side_along(ring, min(u, next), max(u, next), v)
}
