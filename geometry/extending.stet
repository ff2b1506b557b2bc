// Clipping stops a line short of each edge. A path that runs along the edge meets the line in that
// gap, which is longer the shallower the angle is. This gives the gaps back, for finding crossings.

import ./edges { Band, inside, level_in, near }
import ./rings { Rings }
import ./spans { Span, difference, first_meeting }

// Takes the spans that clipping with a margin kept at height v. Extends each for as long as the
// line stays within the slack of the region, and joins any that meet.
pub fn extend(rings: Rings, kept: [Span], v: Int, margin: u8, slack: u8) -> List<Span> {
  require margin < slack

  past_lone_edges(rings, kept, v, slack) else past_any_edges(rings, kept, v, margin, slack)
}

// The usual case, in a fraction of the time. If no two edges come near the line at one place, then
// an edge that stops a span has region beside it all the way past the line. Otherwise returns none.
fn past_lone_edges(rings: Rings, kept: [Span], v: Int, slack: u8) -> List<Span>? {
  band = Band { low: v - slack, high: v + slack }
  var zones = near(rings.outline, band, slack)
  for hole in rings.holes { zones.append(near(hole, band, slack)) }
  zones.sort_by_int(zone => zone.start)
  for i in 1..zones.size {
    if zones[i].start <= zones[i - 1].end { return none }
  }

  kept.map(span => Span {
    start: zone_at(zones, span.start).start,
    end: zone_at(zones, span.end - 1).end,
  })
}

fn zone_at(zones: [Span], at: Int) -> Span {
  first_meeting(zones, Span { start: at, end: at + 1 }) else panic("a span ends near an edge")
}

// Being near an edge isn't enough here, since an edge may have no region on either side. So this
// looks for the region itself: on the line, for the tip of a sharp corner, and to each side of it.
fn past_any_edges(rings: Rings, kept: [Span], v: Int, margin: u8, slack: u8) -> List<Span> {
  var close = List<Span>()
  for height in [v - slack, v, v + slack] {
    in_holes = rings.holes.flat_map(hole => inside(hole, height))
    close.append(grown(difference(inside(rings.outline, height), in_holes), slack))
  }

  // A line that runs along an edge stays left out, apart from the corners. Otherwise a path on that
  // edge would cross it each time that rounding changed its side.
  band = Band { low: v - slack, high: v + slack }
  level = level_in(rings.outline, band, margin)
    + rings.holes.flat_map(hole => level_in(hole, band, margin))
  left_out = difference(grown(level, -Int(slack)), kept)

  // Rounding can open a sliver between holes that abut, but clipping keeps nothing in one.
  difference(close, left_out).filter(span => first_meeting(kept, span) is not none)
}

fn grown(spans: [Span], amount: Int) -> List<Span> {
  spans.map(span => Span { start: span.start - amount, end: span.end + amount })
}
