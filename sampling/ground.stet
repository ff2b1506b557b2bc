// A region on its lattice, for asking about one place without looking at all of its edges.

import ../geometry/comb { Comb }
import ../geometry/edges { Node }
import ../geometry/rings { Rings }
import ../geometry/rows {
  Row, are_rows_of, is_row_of, outside_without_row, rows_of, same_edges, same_nodes, same_outside,
}
import ./lattice { Lattice, margin }
import ./seams {
  is_at_seam, is_beside, may_be_seam, nodes_beside, nodes_between_edges, reach, same_seam,
}
import ./strips { comb_for }

internal type Ground {
  internal readonly lattice: Lattice,
  // Each strip has the edges that reach one tooth of the comb.
  comb: Comb,
  internal readonly strips: List<Row>,
  // All the edges on the lattice, which the claims speak of.
  internal readonly rings: ProofOnly<Rings>,
}
  claim @strips.first() is some(lowest) and lowest.tooth.abs() <= 1 << 53
  claim @comb.width == @comb.period, are_rows_of(@strips, @rings, @comb, reach)

internal fn Ground.new(lattice: Lattice, rings: Rings) -> Ground {
  proved require rings.outline.size > 0

  claim identical(result.lattice, lattice), result.rings == rings

  comb = comb_for(rings)
  Ground { lattice, comb, strips: rows_of(rings, comb, reach), rings: proof_only(rings) }
}

// Whether a node is in the region. One on an edge is, if some of the region comes right up to it.
internal fn Ground.has(self, node: Node) -> Bool {
  claim never panics
  claim if result {
    not @rings.is_out(node.u, node.v, node.v, margin + 1)
  } else {
    @rings.is_out(node.u, node.v, node.v, margin) or is_stranded(@rings, node)
  }

  strip = @strip_at(node) else return false
  proof same_outside(strip, @rings, @comb, reach, node.u, node.v, node.v, margin)
  proof same_outside(strip, @rings, @comb, reach, node.u, node.v, node.v, margin + 1)
  if not strip.rings.may_have(node, margin) { return false }

  proof same_seam(strip, @rings, @comb, node)
  not may_be_seam(strip.rings, node)
    or nodes_beside(node).any(other => @is_clear(other))
    or nodes_between_edges(strip.rings, node).any(other => @is_clear(other))
}

// Whether a node is in the region with the margin to spare, which no node in a sliver is.
fn Ground.is_clear(self, node: Node) -> Bool {
  claim if @rings.is_clear(node.u, node.v, node.v, margin + 1) { result }

  strip = @strip_at(node) else return false
  proof same_nodes(strip, @rings, @comb, reach, node.u, node.v)
  proof same_edges(strip, @rings, @comb, reach, node.u, node.v, node.v, margin + 1)
  strip.rings.surely_has(node, margin)
}

fn Ground.strip_at(self, node: Node) -> read Row? {
  claim if result is some(strip) {
    is_row_of(strip, @rings, @comb, reach) and @comb.holds(strip.tooth, node.v)
  } else {
    @rings.is_out(node.u, node.v, node.v, reach)
  }

  tooth = @comb.tooth_at(node.v) else panic("the strips have no gaps")
  proof outside_without_row(@strips, @rings, @comb, reach, tooth, node)
  @strips.get(tooth - @strips[0].tooth)
}

// Whether any strip within a distance of height v passes a test. The nearest are tried first.
internal fn Ground.any_strip(self, v: F64, distance: F64, passes: fn(Rings) -> Bool) -> Bool {
  (low, middle, high) =
    (@strip_nearest(v - distance), @strip_nearest(v), @strip_nearest(v + distance))
  for away in 0..=max(middle - low, high - middle) {
    if middle + away <= high and passes(@strips[middle + away].rings) { return true }
    if low <= middle - away < middle and passes(@strips[middle - away].rings) { return true }
  }

  false
}

fn Ground.strip_nearest(self, v: F64) -> Int {
  tooth = ((v - F64(@comb.offset)) / F64(@comb.period)).floor()
  (tooth - F64(@strips[0].tooth)).to_int_clamped(0, @strips.size - 1)
}

// The node is at a seam, and neither it nor any of the nodes beside it is clear.
internal spec fn is_stranded(rings: Rings, node: Node) -> Bool {
  is_at_seam(rings, node) and every other: Node {
    if is_beside(other, node) { not rings.is_clear(other.u, other.v, other.v, margin + 1) }
  }
}
