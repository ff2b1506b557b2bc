// An edge may have no region on either side, as where two holes abut. Rounding can open a sliver
// along such a seam, and from close up that looks just like a sharp corner. The difference is that
// a corner's sides draw apart, until there's a node between them that's clear of both.

import math { pi, tau }
import ../geometry/comb { Comb }
import ../geometry/edges { Coordinate, Edge, Node, avoids, brushes }
import ../geometry/rings { Rings }
import ../geometry/rows { Row, is_row_of, reaching }
import ./lattice { margin, nearest, slack }

// An object may be a margin from one side of a seam, and the other side a margin further.
const seam_reach: u8 = 2 * margin

// No edge that's further than this from a node has a bearing on the nodes beside it.
internal const reach: u8 = slack + 2 * margin

// Whether two rings come near a node, or one doubles back there. Anywhere else, an edge that isn't
// hidden has region on one side.
internal fn may_be_seam(rings: Rings, node: Node) -> Bool {
  claim if result { is_at_seam(rings, node) }

  holes = rings.holes.filter(hole => brushes(hole, node, seam_reach))
  if brushes(rings.outline, node, seam_reach) {
    return not holes.is_empty() or doubles_back(rings.outline, node)
  }

  first = holes.first() else return false
  holes.any(hole => hole != first) or doubles_back(first, node)
}

fn doubles_back(ring: [Edge], node: Node) -> Bool {
  claim if result { is_doubled_at(ring, node) }

  // Each edge runs with itself.
  near = ring.filter(edge => edge.brushes(node, seam_reach))
  near.any(edge => near.count(other => run_together(edge, other)) >= 2)
}

fn run_together(a: Edge, b: Edge) -> Bool {
  claim if result { share_a_stretch(a, b) }

  shared =
    [a.from, a.to, b.from, b.to].filter(end => a.brushes(end, margin) and b.brushes(end, margin))
  shared.any(end => end != shared[0])
}

// Returns a node and the eight that are the slack away. One of them is in any blunt corner there.
internal fn nodes_beside(node: Node) -> List<Node> {
  claim every other: Node {
    if is_beside(other, node) { result.has(other) }
  }

  steps = [0, -Int(slack), Int(slack)]
  var found = List<Node>()
  for u in steps.filter_map(step => Coordinate.of(node.u + step)) {
    for v in steps.filter_map(step => Coordinate.of(node.v + step)) { found.push(Node { u, v }) }
  }

  found
}

// One way that an edge leaves a node, and how far it goes before it ends.
data Arm { angle: F64, length: F64 }

// Returns a node in each angle between the edges that pass a node, where it's the slack from both
// sides. There's none if a side ends before that, as it does for the two sides of a seam.
internal fn nodes_between_edges(rings: Rings, node: Node) -> List<Node> {
  var arms = arms_of(rings.outline, node)
  for hole in rings.holes { arms.append(arms_of(hole, node)) }
  arms.sort_by(arm => arm.angle)

  var found = List<Node>()
  for i, arm in arms {
    next = arms.get(i + 1) else Arm { ..arms[0], angle: arms[0].angle + tau }
    opening = next.angle - arm.angle
    along = F64(slack) / (opening / 2.0).tan()
    if 0.0 < opening < pi
        and along <= min(arm.length, next.length)
        and arm.node_beside(node, along) is some(other) {
      found.push(other)
    }
  }

  found
}

// An end that's within reach gives no arm, since the ring's next edge carries on from there.
fn arms_of(ring: [Edge], node: Node) -> List<Arm> {
  near = ring.filter(edge => edge.from != edge.to and edge.brushes(node, reach))
  arms = near.map(edge => arm_toward(edge.to, edge.from, node))
    + near.map(edge => arm_toward(edge.from, edge.to, node))
  arms.filter(arm => arm.length > F64(reach))
}

fn arm_toward(end: Node, start: Node, node: Node) -> Arm {
  angle = F64(end.v - start.v).atan2(F64(end.u - start.u))
  Arm { angle, length: F64(end.u - node.u) * angle.cos() + F64(end.v - node.v) * angle.sin() }
}

// Goes along the arm, and then the slack to its left. Returns none if that's beyond the lattice.
fn Arm.node_beside(self, node: Node, along: F64) -> Node? {
  (cos, sin) = (@angle.cos(), @angle.sin())
  Node {
    u: try nearest(F64(node.u) + (along * cos - F64(slack) * sin)),
    v: try nearest(F64(node.v) + (along * sin + F64(slack) * cos)),
  }
}

internal spec fn is_beside(other: Node, node: Node) -> Bool {
  (other.u == node.u or (other.u - node.u).abs() == slack)
    and (other.v == node.v or (other.v - node.v).abs() == slack)
}

// The outline and a hole come near the node, or two different holes do, or a ring is doubled there.
internal spec fn is_at_seam(rings: Rings, node: Node) -> Bool {
  is_doubled_at(rings.outline, node) or any hole in rings.holes {
    is_doubled_at(hole, node)
      or (passes(hole, node)
        and (passes(rings.outline, node)
          or any other in rings.holes { other != hole and passes(other, node) }))
  }
}

spec fn passes(ring: [Edge], node: Node) -> Bool {
  any edge in ring { is_within(edge, node, seam_reach) }
}

// An edge near the node shares a stretch with one more, besides itself.
spec fn is_doubled_at(ring: [Edge], node: Node) -> Bool {
  any edge in ring {
    is_within(edge, node, seam_reach)
      and ring.count(other => is_within(other, node, seam_reach) and share_a_stretch(edge, other))
        >= 2
  }
}

// Two different corners are both on both edges. The sides of a corner have just one in common.
spec fn share_a_stretch(a: Edge, b: Edge) -> Bool {
  any start: Node {
    any end: Node {
      start != end and is_shared(start, a, b) and is_shared(end, a, b)
    }
  }
}

spec fn is_shared(corner: Node, a: Edge, b: Edge) -> Bool {
  (corner == a.from or corner == a.to or corner == b.from or corner == b.to)
    and is_within(a, corner, margin)
    and is_within(b, corner, margin)
}

// Rounding may add a unit along u.
spec fn is_within(edge: Edge, node: Node, distance: Int) -> Bool {
  not avoids(
    edge,
    node.u - distance - 1,
    node.u + distance + 1,
    node.v - distance,
    node.v + distance,
  )
}

// A row has no edges but the region's, so a seam in it is one of the region's too.
internal proof fn same_seam(row: Row, rings: Rings, comb: Comb, node: Node) {
  require is_row_of(row, rings, comb, reach)

  claim if is_at_seam(row.rings, node) { is_at_seam(rings, node) }

  prove every hole in rings.holes {
    held = reaching(hole, comb, row.tooth, reach)
    (passes(hole, node) or not passes(held, node))
      and (is_doubled_at(hole, node) or not is_doubled_at(held, node))
  }
}
