// Deals a region's edges out to the rows that they reach, so that clipping a row doesn't have to
// look at the whole region.

part lemmas/rows

import ./comb { Comb }
import ./edges { Edge, Node, avoids, is_inside, is_int, misses_band }
import ./rings { Rings, stays_away }
import ./spans { Span }

// The part of a region that matters to one tooth of a comb that runs along v.
pub data Row { tooth: Int, rings: Rings }

// Returns each row that comes within a margin of the outline's heights, from the lowest up.
pub fn rows_of(rings: Rings, comb: Comb, margin: u8) -> List<Row> {
  claim are_rows_of(result, rings, comb, margin)
  claim if result.first() is some(lowest) { lowest.tooth.abs() <= 1 << 53 }

  low = rings.outline.map(edge => Int(edge.from.v)).min() else return []
  high = rings.outline.map(edge => Int(edge.to.v)).max() else return []
  teeth = comb.teeth_meeting(Span { start: low - margin, end: high + 1 + margin })

  outlines = deal(rings.outline, comb, teeth, margin)
  var rows = List<Row>()
  for tooth in teeth.start..teeth.end {
    invariant rows.size == tooth - teeth.start
    invariant every i, row in rows {
      row.tooth == teeth.start + i
        and row.rings.outline == reaching(rings.outline, comb, row.tooth, margin)
        and row.rings.holes.size == 0
    }

    rows.push(Row { tooth, rings: Rings { outline: outlines.get(tooth) else [], holes: [] } })
  }

  for number, hole in rings.holes {
    invariant every i, row in rows {
      row.tooth == teeth.start + i
        and row.rings.outline == reaching(rings.outline, comb, row.tooth, margin)
        and has_holes(row, rings.holes[..number], comb, margin)
        and has_only_holes(row, rings.holes, comb, margin)
    }

    dealt = deal(hole, comb, teeth, margin)
    for tooth, edges in dealt {
      invariant every i, row in rows {
        row.tooth == teeth.start + i
          and row.rings.outline == reaching(rings.outline, comb, row.tooth, margin)
          and has_holes(row, rings.holes[..number], comb, margin)
          and has_only_holes(row, rings.holes, comb, margin)
          and (_rest.has(row.tooth) or has_hole(row, hole, comb, margin))
      }

      rows[tooth - teeth.start].rings.holes.push(edges)
    }
  }

  prove every tooth: Int {
    if any edge in rings.outline { reaches(edge, comb, tooth, margin) } {
      teeth.start <= tooth < teeth.end and rows[tooth - teeth.start].tooth == tooth
    }
  }

  rows
}

// Returns the edges that reach each of the wanted teeth. A tooth that none reaches is left out.
fn deal(ring: [Edge], comb: Comb, wanted: Span, margin: u8) -> Map<Int, List<Edge>> {
  claim every tooth in wanted.start..wanted.end {
    (result.get(tooth) else []) == reaching(ring, comb, tooth, margin)
  }

  var dealt = Map<Int, List<Edge>>()
  for i, edge in ring {
    invariant every k in wanted.start..wanted.end {
      (dealt.get(k) else []) == reaching(ring[..i], comb, k, margin)
    }

    teeth = comb.teeth_meeting(Span { start: edge.from.v - margin, end: edge.to.v + 1 + margin })
    for tooth in max(teeth.start, wanted.start)..min(teeth.end, wanted.end) {
      invariant every k in wanted.start..wanted.end {
        (dealt.get(k) else [])
          == reaching(ring[..i], comb, k, margin)
            + if teeth.start <= k < tooth { [edge] } else { [] }
      }

      dealt.get_or_insert(tooth, []).push(edge)
    }
  }

  dealt
}

// There's a row for each tooth that the outline reaches, with none left out in between.
pub spec fn are_rows_of(rows: [Row], rings: Rings, comb: Comb, margin: Int) -> Bool {
  every i, row in rows {
    row.tooth == rows[0].tooth + i and is_row_of(row, rings, comb, margin)
  }
    and every tooth: Int {
      if any edge in rings.outline { reaches(edge, comb, tooth, margin) } {
        any row in rows { row.tooth == tooth }
      }
    }
}

// The row has just the edges that reach it, each in its own ring.
pub spec fn is_row_of(row: Row, rings: Rings, comb: Comb, margin: Int) -> Bool {
  row.rings.outline == reaching(rings.outline, comb, row.tooth, margin)
    and has_holes(row, rings.holes, comb, margin)
    and has_only_holes(row, rings.holes, comb, margin)
}

pub spec fn reaching(ring: [Edge], comb: Comb, tooth: Int, margin: Int) -> [Edge] {
  ring.filter(edge => reaches(edge, comb, tooth, margin))
}

pub spec fn reaches(edge: Edge, comb: Comb, tooth: Int, margin: Int) -> Bool {
  comb.meets(tooth, edge.from.v - margin, edge.to.v + 1 + margin)
}

spec fn has_only_holes(row: Row, holes: [List<Edge>], comb: Comb, margin: Int) -> Bool {
  every held in row.rings.holes {
    any hole in holes { held == reaching(hole, comb, row.tooth, margin) }
  }
}

spec fn has_holes(row: Row, holes: [List<Edge>], comb: Comb, margin: Int) -> Bool {
  every hole in holes { has_hole(row, hole, comb, margin) }
}

spec fn has_hole(row: Row, hole: [Edge], comb: Comb, margin: Int) -> Bool {
  edges = reaching(hole, comb, row.tooth, margin)
  edges.size == 0 or any held in row.rings.holes { held == edges }
}
