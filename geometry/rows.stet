// Deals a region's edges out to the rows that they reach, so that clipping a row doesn't have to
// look at the whole region.

import ./comb { Comb }
import ./edges { Edge }
import ./rings { Rings }
import ./spans { Span }

// The part of a region that matters to one tooth of a comb that runs along v.
pub data Row { tooth: Int, rings: Rings }

// Returns each row that comes within a margin of the outline's heights, from the lowest up.
pub fn rows_of(rings: Rings, comb: Comb, margin: u8) -> List<Row> {
  claim every row in result {
    row.rings.outline == reaching(rings.outline, comb, row.tooth, margin)
      and has_holes(row, rings.holes, comb, margin)
  }

  low = rings.outline.map(edge => Int(edge.from.v)).min() else return []
  high = rings.outline.map(edge => Int(edge.to.v)).max() else return []
  teeth = comb.teeth_meeting(Span { start: low - margin, end: high + 1 + margin })

  outlines = deal(rings.outline, comb, teeth, margin)
  var rows = List<Row>()
  for tooth in teeth.start..teeth.end {
    invariant rows.size == tooth - teeth.start
    invariant every i, row in rows {
      row.tooth == teeth.start + i
        and row.rings.outline == reaching(rings.outline, comb, row.tooth, margin)
    }

    rows.push(Row { tooth, rings: Rings { outline: outlines.get(tooth) else [], holes: [] } })
  }

  for number, hole in rings.holes {
    invariant every i, row in rows {
      row.tooth == teeth.start + i
        and row.rings.outline == reaching(rings.outline, comb, row.tooth, margin)
        and has_holes(row, rings.holes[..number], comb, margin)
    }

    dealt = deal(hole, comb, teeth, margin)
    for tooth, edges in dealt {
      invariant every i, row in rows {
        row.tooth == teeth.start + i
          and row.rings.outline == reaching(rings.outline, comb, row.tooth, margin)
          and has_holes(row, rings.holes[..number], comb, margin)
          and (_rest.has(row.tooth) or has_hole(row, hole, comb, margin))
      }

      rows[tooth - teeth.start].rings.holes.push(edges)
    }
  }

  rows
}

// Returns the edges that reach each of the wanted teeth. A tooth that none reaches is left out.
fn deal(ring: [Edge], comb: Comb, wanted: Span, margin: u8) -> Map<Int, List<Edge>> {
  claim every tooth in wanted.start..wanted.end {
    (result.get(tooth) else []) == reaching(ring, comb, tooth, margin)
  }

  var dealt = Map<Int, List<Edge>>()
  for i, edge in ring {
    invariant every k in wanted.start..wanted.end {
      (dealt.get(k) else []) == reaching(ring[..i], comb, k, margin)
    }

    teeth = comb.teeth_meeting(Span { start: edge.from.v - margin, end: edge.to.v + 1 + margin })
    for tooth in max(teeth.start, wanted.start)..min(teeth.end, wanted.end) {
      invariant every k in wanted.start..wanted.end {
        (dealt.get(k) else [])
          == reaching(ring[..i], comb, k, margin)
            + if teeth.start <= k < tooth { [edge] } else { [] }
      }

      dealt.get_or_insert(tooth, []).push(edge)
    }
  }

  dealt
}

pub spec fn reaching(ring: [Edge], comb: Comb, tooth: Int, margin: Int) -> [Edge] {
  ring.filter(edge => comb.meets(tooth, edge.from.v - margin, edge.to.v + 1 + margin))
}

pub spec fn has_holes(row: Row, holes: [List<Edge>], comb: Comb, margin: Int) -> Bool {
  every hole in holes { has_hole(row, hole, comb, margin) }
}

spec fn has_hole(row: Row, hole: [Edge], comb: Comb, margin: Int) -> Bool {
  edges = reaching(hole, comb, row.tooth, margin)
  edges.size == 0 or any held in row.rings.holes { held == edges }
}
