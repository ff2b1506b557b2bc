// A region on its lattice, for asking about one place without looking at all of its edges.

import ../geometry/comb { Comb }
import ../geometry/edges { Node }
import ../geometry/rings { Rings }
import ../geometry/rows {
  Row, are_rows_of, is_row_of, outside_without_row, rows_of, same_edges, same_nodes, same_outside,
}
import ./lattice { Lattice, margin }
import ./seams {
  is_at_seam, is_beside, may_be_seam, nodes_beside, nodes_between_edges, reach, same_seam,
}

internal type Ground {
  internal readonly lattice: Lattice,
  // The edges by height.
  strips: Comb,
  internal readonly rows: List<Row>,
  // All the edges on the lattice, which the claims speak of.
  internal readonly rings: ProofOnly<Rings>,
}
  claim @rows.first() is some(lowest) and lowest.tooth.abs() <= 1 << 53
  claim @strips.width == @strips.period, are_rows_of(@rows, @rings, @strips, reach)

internal fn Ground.new(lattice: Lattice, rings: Rings, strips: Comb) -> Ground {
  proved require rings.outline.size > 0, strips.width == strips.period

  claim identical(result.lattice, lattice), result.rings == rings

  Ground { lattice, strips, rows: rows_of(rings, strips, reach), rings: proof_only(rings) }
}

// Whether a node is in the region. One on an edge is, if some of the region comes right up to it.
internal fn Ground.has(self, node: Node) -> Bool {
  claim never panics
  claim if result {
    not @rings.is_out(node.u, node.v, node.v, margin + 1)
  } else {
    @rings.is_out(node.u, node.v, node.v, margin) or is_stranded(@rings, node)
  }

  row = @row_at(node) else return false
  proof same_outside(row, @rings, @strips, reach, node.u, node.v, node.v, margin)
  proof same_outside(row, @rings, @strips, reach, node.u, node.v, node.v, margin + 1)
  if not row.rings.may_have(node, margin) { return false }

  proof same_seam(row, @rings, @strips, node)
  not may_be_seam(row.rings, node)
    or nodes_beside(node).any(other => @is_clear(other))
    or nodes_between_edges(row.rings, node).any(other => @is_clear(other))
}

// Whether a node is in the region with the margin to spare, which no node in a sliver is.
fn Ground.is_clear(self, node: Node) -> Bool {
  claim if @rings.is_clear(node.u, node.v, node.v, margin + 1) { result }

  row = @row_at(node) else return false
  proof same_nodes(row, @rings, @strips, reach, node.u, node.v)
  proof same_edges(row, @rings, @strips, reach, node.u, node.v, node.v, margin + 1)
  row.rings.surely_has(node, margin)
}

fn Ground.row_at(self, node: Node) -> read Row? {
  claim if result is some(row) {
    is_row_of(row, @rings, @strips, reach) and @strips.holds(row.tooth, node.v)
  } else {
    @rings.is_out(node.u, node.v, node.v, reach)
  }

  strip = @strips.tooth_at(node.v) else panic("the strips have no gaps")
  proof outside_without_row(@rows, @rings, @strips, reach, strip, node)
  @rows.get(strip - @rows[0].tooth)
}

// Whether any row within a distance of height v passes a test. The nearest are tried first.
internal fn Ground.any_row(self, v: F64, distance: F64, passes: fn(Rings) -> Bool) -> Bool {
  (low, middle, high) = (@row_nearest(v - distance), @row_nearest(v), @row_nearest(v + distance))
  for away in 0..=max(middle - low, high - middle) {
    if middle + away <= high and passes(@rows[middle + away].rings) { return true }
    if low <= middle - away < middle and passes(@rows[middle - away].rings) { return true }
  }

  false
}

fn Ground.row_nearest(self, v: F64) -> Int {
  strip = ((v - F64(@strips.offset)) / F64(@strips.period)).floor()
  (strip - F64(@rows[0].tooth)).to_int_clamped(0, @rows.size - 1)
}

// The node is at a seam, and neither it nor any of the nodes beside it is clear.
internal spec fn is_stranded(rings: Rings, node: Node) -> Bool {
  is_at_seam(rings, node) and every other: Node {
    if is_beside(other, node) { not rings.is_clear(other.u, other.v, other.v, margin + 1) }
  }
}
