// A row stands for the whole region, as far as it reaches.

part of rows

// Within its reach, a row has the same nodes as the whole region.
pub proof fn same_nodes(row: Row, rings: Rings, comb: Comb, reach: Int, u: Int, v: Int) {
  require is_row_of(row, rings, comb, reach), comb.meets(row.tooth, v - reach, v + 1 + reach)

  claim row.rings.has(u, v) == rings.has(u, v)

  prove every hole in rings.holes {
    is_inside(reaching(hole, comb, row.tooth, reach), u, v) == is_inside(hole, u, v)
  }
}

// It also has each edge that comes within its reach of a stroke, and no others.
pub proof fn same_edges(
  row: Row,
  rings: Rings,
  comb: Comb,
  reach: Int,
  u: Int,
  low: Int,
  high: Int,
  margin: Int,
) {
  require is_row_of(row, rings, comb, reach),
    comb.holds(row.tooth, low),
    comb.holds(row.tooth, high)

  claim if rings.is_away(u, low, high, margin) { row.rings.is_away(u, low, high, margin) }
  claim if margin <= reach and row.rings.is_away(u, low, high, margin) {
    rings.is_away(u, low, high, margin)
  }

  if margin <= reach {
    far_edges_dont_matter(rings.outline, comb, row.tooth, reach, u, low, high, margin)
  }
}

// So it agrees about what's out of the region.
pub proof fn same_outside(
  row: Row,
  rings: Rings,
  comb: Comb,
  reach: Int,
  u: Int,
  low: Int,
  high: Int,
  margin: Int,
) {
  require is_row_of(row, rings, comb, reach),
    comb.holds(row.tooth, low),
    comb.holds(row.tooth, high),
    0 <= reach

  claim if rings.is_out(u, low, high, margin) { row.rings.is_out(u, low, high, margin) }
  claim if margin <= reach and row.rings.is_out(u, low, high, margin) {
    rings.is_out(u, low, high, margin)
  }

  same_inside(rings.outline, comb, row.tooth, reach, u, low)
  prove every hole in rings.holes {
    is_inside(reaching(hole, comb, row.tooth, reach), u, low) == is_inside(hole, u, low)
  } by {
    same_inside(hole, comb, row.tooth, reach, u, low)
  }

  if margin <= reach {
    far_edges_dont_matter(rings.outline, comb, row.tooth, reach, u, low, high, margin)
    prove every hole in rings.holes {
      stays_away(reaching(hole, comb, row.tooth, reach), u, low, high, margin)
        == stays_away(hole, u, low, high, margin)
    } by {
      far_edges_dont_matter(hole, comb, row.tooth, reach, u, low, high, margin)
    }
  }
}

// A tooth that has no row is outside the outline.
pub proof fn outside_without_row(
  rows: [Row],
  rings: Rings,
  comb: Comb,
  reach: Int,
  tooth: Int,
  node: Node,
) {
  require are_rows_of(rows, rings, comb, reach),
    0 <= reach,
    is_int(tooth),
    comb.holds(tooth, node.v)

  claim rings.is_out(node.u, node.v, node.v, reach) or any row in rows { row.tooth == tooth }

  same_inside(rings.outline, comb, tooth, reach, node.u, node.v)
  far_edges_dont_matter(rings.outline, comb, tooth, reach, node.u, node.v, node.v, reach)
}

proof fn same_inside(ring: [Edge], comb: Comb, tooth: Int, reach: Int, u: Int, v: Int) {
  require comb.meets(tooth, v - reach, v + 1 + reach)

  claim is_inside(reaching(ring, comb, tooth, reach), u, v) == is_inside(ring, u, v)
}

proof fn far_edges_dont_matter(
  ring: [Edge],
  comb: Comb,
  tooth: Int,
  reach: Int,
  u: Int,
  low: Int,
  high: Int,
  margin: Int,
) {
  require margin <= reach, comb.holds(tooth, low), comb.holds(tooth, high)

  claim stays_away(reaching(ring, comb, tooth, reach), u, low, high, margin)
    == stays_away(ring, u, low, high, margin)

  prove every edge in ring {
    reaches(edge, comb, tooth, reach)
      or avoids(edge, u - margin, u + margin, low - margin, high + margin)
  } by {
    misses_band(edge, u - margin, u + margin, low - margin, high + margin)
  }
}
