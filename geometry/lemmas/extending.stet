// Why spans end near edges, and why a row is enough to extend them.

part of extending

// If a node is well away from every edge and isn't clear, then nothing beside it is in the region.
proof fn left_behind(rings: Rings, u: Int, v: Int, margin: Int, slack: Int) {
  require 0 <= margin <= slack, rings.is_away(u, v, v, slack), not rings.is_clear(u, v, v, margin)

  claim has_left(rings, u, v, slack)

  stays_clear(rings, u, u, v, margin, slack)
  prove every at in u - slack..=u + slack { not rings.has(at, v) } by {
    stays_clear(rings, u, at, v, 0, slack)
  }
}

// Near a node that's well away from every edge, the others on its line are on the same side.
proof fn stays_clear(rings: Rings, u: Int, next: Int, v: Int, margin: Int, slack: Int) {
  require 0 <= margin, (next - u).abs() + margin <= slack

  claim if rings.is_away(u, v, v, slack) {
    rings.has(next, v) == rings.has(u, v) and rings.is_away(next, v, v, margin)
  }

  if rings.is_away(u, v, v, slack) {
    stays_on_side(rings.outline, u, next, v, margin, slack)
    prove every hole in rings.holes {
      is_inside(hole, u, v) == is_inside(hole, next, v) and stays_away(hole, next, v, v, margin)
    } by {
      stays_on_side(hole, u, next, v, margin, slack)
    }
  }
}

proof fn stays_on_side(ring: [Edge], u: Int, next: Int, v: Int, margin: Int, slack: Int) {
  require 0 <= margin, (next - u).abs() + margin <= slack, stays_away(ring, u, v, v, slack)

  claim is_inside(ring, u, v) == is_inside(ring, next, v), stays_away(ring, next, v, v, margin)

  same_side_along(ring, min(u, next), max(u, next), v)
}

// A row has all the edges that decide how its line is extended.
pub proof fn extends_alike(
  row: Row,
  rings: Rings,
  comb: Comb,
  spans: [Span],
  v: Int,
  margin: Int,
  slack: Int,
) {
  require is_row_of(row, rings, comb, slack), 0 <= slack, comb.holds(row.tooth, v)
  require stays_close(row.rings, spans, v, slack),
    goes_past_edges(row.rings, spans, v, margin, slack)

  claim stays_close(rings, spans, v, slack), goes_past_edges(rings, spans, v, margin, slack)

  prove every u: Int {
    if covers(spans, u) { is_close(rings, u, v, slack) }
  } by {
    same_edges(row, rings, comb, slack, u, v, v, slack + 1)
    prove every at in u - slack..=u + slack {
      row.rings.has(at, v - slack) == rings.has(at, v - slack)
        and row.rings.has(at, v) == rings.has(at, v)
        and row.rings.has(at, v + slack) == rings.has(at, v + slack)
    } by {
      same_nodes(row, rings, comb, slack, at, v - slack)
      same_nodes(row, rings, comb, slack, at, v)
      same_nodes(row, rings, comb, slack, at, v + slack)
    }
  }

  prove every u: Int {
    if is_just_past(spans, u) { may_stop(rings, u, v, margin, slack) }
  } by {
    stops_alike(row, rings, comb, u, v, margin, slack)
  }
}

proof fn stops_alike(row: Row, rings: Rings, comb: Comb, u: Int, v: Int, margin: Int, slack: Int) {
  require is_row_of(row, rings, comb, slack), 0 <= slack, comb.holds(row.tooth, v)

  claim if has_left(row.rings, u, v, slack) { has_left(rings, u, v, slack) }
  claim if runs_along(row.rings, u, v, margin, slack) { runs_along(rings, u, v, margin, slack) }

  prove every at in u - slack..=u + slack { row.rings.has(at, v) == rings.has(at, v) } by {
    same_nodes(row, rings, comb, slack, at, v)
  }
}
