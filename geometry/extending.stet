// Clipping stops a line short of each edge. A path that runs along the edge meets the line in that
// gap, which is longer the shallower the angle is. This gives the gaps back, for finding crossings.

part lemmas/extending

import ./comb { Comb }
import ./edges { Band, Edge, is_inside, is_level_at, level_in, near, same_side_along }
import ./rings { Rings, stays_away }
import ./rows { Row, is_row_of, same_edges, same_nodes }
import ./spans { Span, covers, difference, first_meeting, is_tidy }

// Takes the spans that clipping with a margin kept at height v. Extends each for as long as the
// line stays within the slack of the region, and joins any that meet.
pub fn extend(rings: Rings, kept: [Span], v: Int, margin: u8, slack: u8) -> List<Span> {
  require margin + 2 <= slack
  proved require is_tidy(kept), rings.is_clipped_to(kept, v, margin)

  claim is_tidy(result), holds_all(result, kept)
  claim stays_close(rings, result, v, slack), goes_past_edges(rings, result, v, margin, slack)

  prove every span in kept {
    not rings.is_away(span.start, v, v, slack) and not rings.is_away(span.end - 1, v, v, slack)
  } by {
    prove covers(kept, span.start) and not covers(kept, span.start - 1)
    prove covers(kept, span.end - 1) and not covers(kept, span.end)
    stays_clear(rings, span.start, span.start - 1, v, margin + 1, slack)
    stays_clear(rings, span.end - 1, span.end, v, margin + 1, slack)
  }

  quick =
    past_lone_edges(rings, kept, v, slack) else return past_any_edges(rings, kept, v, margin, slack)

  prove every u: Int {
    if is_just_past(quick, u) { has_left(rings, u, v, slack) }
  } by {
    left_behind(rings, u, v, margin + 1, slack)
  }

  quick
}

// The usual case, in a fraction of the time. If no two edges come near the line at one place, then
// an edge that stops a span has region beside it all the way past the line. Otherwise returns none.
fn past_lone_edges(rings: Rings, kept: [Span], v: Int, slack: u8) -> List<Span>? {
  proved require is_tidy(kept)
  proved require every span in kept {
    not rings.is_away(span.start, v, v, slack) and not rings.is_away(span.end - 1, v, v, slack)
  }

  claim if result is some(spans) { is_tidy(spans) and holds_all(spans, kept) }
  claim if result is some(spans) {
    every u: Int {
      if covers(spans, u) { covers(kept, u) or not rings.is_away(u, v, v, slack + 1) }
    }
  }

  claim if result is some(spans) {
    every u: Int {
      if is_just_past(spans, u) { rings.is_away(u, v, v, slack) }
    }
  }

  band = Band { low: v - slack, high: v + slack }
  var zones = near(rings.outline, band, slack)
  for i, hole in rings.holes {
    invariant every zone in zones { zone.start < zone.end }
    invariant every u: Int {
      covers(zones, u)
        or (stays_away(rings.outline, u, v, v, slack)
          and every j in 0..i { stays_away(rings.holes[j], u, v, v, slack) })
    }

    invariant every u: Int {
      if covers(zones, u) { not rings.is_away(u, v, v, slack + 1) }
    }

    zones.append(near(hole, band, slack))
  }

  zones.sort_by_int(zone => zone.start)
  prove every u: Int { covers(zones, u) or rings.is_away(u, v, v, slack) }

  for i in 1..zones.size {
    if zones[i].start <= zones[i - 1].end { return none }
  }

  var found = List<Span>()
  for span in kept {
    (first, last) = (zone_at(zones, span.start), zone_at(zones, span.end - 1))

    // A closed ring's lone edge stops only one span. That isn't proved, so it's checked here.
    if found.last() is some(previous) and first.start <= previous.end { return none }
    found.push(Span { start: first.start, end: last.end })
  }

  found
}

fn zone_at(zones: [Span], at: Int) -> Span {
  proved require is_tidy(zones), covers(zones, at)

  claim never panics
  claim result.start <= at < result.end and any zone in zones { zone == result }

  first_meeting(zones, Span { start: at, end: at + 1 }) else panic("a span ends near an edge")
}

// Being near an edge isn't enough here, since an edge may have no region on either side. So this
// looks for the region itself: on the line, for the tip of a sharp corner, and to each side of it.
fn past_any_edges(rings: Rings, kept: [Span], v: Int, margin: u8, slack: u8) -> List<Span> {
  proved require is_tidy(kept), rings.is_clipped_to(kept, v, margin)

  claim is_tidy(result), holds_all(result, kept)
  claim stays_close(rings, result, v, slack), goes_past_edges(rings, result, v, margin, slack)

  close = beside_region(rings, v, slack)

  // A line that runs along an edge stays left out, apart from the corners.
  band = Band { low: v - slack, high: v + slack }
  var level = level_in(rings.outline, band, margin)
  for hole in rings.holes {
    invariant every u: Int {
      if covers(level, u) { runs_along(rings, u, v, margin, slack) }
    }

    level.append(level_in(hole, band, margin))
  }

  left_out = difference(grown(level, -Int(slack)), kept)

  candidates = difference(close, left_out)
  prove goes_past_edges(rings, candidates, v, margin, slack)

  // Rounding can open a sliver between holes that abut, but clipping keeps nothing in one.
  var found = List<Span>()
  for i, span in candidates {
    invariant every u: Int {
      if covers(kept, u) and covers(candidates[..i], u) { covers(found, u) }
    }

    if first_meeting(kept, span) is not none { found.push(span) }
  }

  found
}

// Returns the positions that are within the slack of the region, on the line or to either side.
fn beside_region(rings: Rings, v: Int, slack: u8) -> List<Span> {
  claim every u: Int { covers(result, u) == is_beside(rings, u, v, slack) }

  spans = rings.at_height(v - slack) + rings.at_height(v) + rings.at_height(v + slack)
  prove every u: Int {
    (any span in spans { span.start - slack <= u < span.end + slack })
      == is_beside(rings, u, v, slack)
  } by {
    prove every span in spans {
      if span.start - slack <= u < span.end + slack { is_beside(rings, u, v, slack) }
    } by {
      at = max(span.start, min(u, span.end - 1))
      prove covers(spans, at) and has_at_any_height(rings, at, v, slack)
    }
  }

  grown(spans, slack)
}

fn grown(spans: [Span], amount: Int) -> List<Span> {
  claim every u: Int {
    covers(result, u) == any span in spans { span.start - amount <= u < span.end + amount }
  }

  spans.map(span => Span { start: span.start - amount, end: span.end + amount })
}

pub spec fn holds_all(spans: [Span], inner: [Span]) -> Bool {
  every u: Int {
    if covers(inner, u) { covers(spans, u) }
  }
}

// Each position is within the slack of the region, or within one more unit of an edge.
pub spec fn stays_close(rings: Rings, spans: [Span], v: Int, slack: Int) -> Bool {
  every u: Int {
    if covers(spans, u) { is_close(rings, u, v, slack) }
  }
}

spec fn is_close(rings: Rings, u: Int, v: Int, slack: Int) -> Bool {
  not rings.is_away(u, v, v, slack + 1) or is_beside(rings, u, v, slack)
}

spec fn is_beside(rings: Rings, u: Int, v: Int, slack: Int) -> Bool {
  any at: Int {
    u - slack <= at <= u + slack and has_at_any_height(rings, at, v, slack)
  }
}

spec fn has_at_any_height(rings: Rings, u: Int, v: Int, slack: Int) -> Bool {
  rings.has(u, v - slack) or rings.has(u, v) or rings.has(u, v + slack)
}

// A span only ends once its line is the slack past the region, or where it runs along an edge.
pub spec fn goes_past_edges(rings: Rings, spans: [Span], v: Int, margin: Int, slack: Int) -> Bool {
  every u: Int {
    if is_just_past(spans, u) { may_stop(rings, u, v, margin, slack) }
  }
}

spec fn is_just_past(spans: [Span], u: Int) -> Bool {
  not covers(spans, u) and any span in spans { u == span.start - 1 or u == span.end }
}

spec fn may_stop(rings: Rings, u: Int, v: Int, margin: Int, slack: Int) -> Bool {
  has_left(rings, u, v, slack) or runs_along(rings, u, v, margin, slack)
}

spec fn has_left(rings: Rings, u: Int, v: Int, slack: Int) -> Bool {
  every at: Int {
    if u - slack <= at <= u + slack { not rings.has(at, v) }
  }
}

spec fn runs_along(rings: Rings, u: Int, v: Int, margin: Int, slack: Int) -> Bool {
  is_level_at(rings.outline, u, v - slack, v + slack, margin)
    or any hole in rings.holes { is_level_at(hole, u, v - slack, v + slack, margin) }
}
