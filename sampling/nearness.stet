// Whether a region comes near a point that's outside it. Being near an edge isn't enough, since any
// stretch of one may have no region on either side. So this proposes the places on the edges that
// could be nearest, and asks the region about each.

import ../geometry/edges { Edge, Node }
import ../geometry/spot { Spot }
import ./ground { Ground }
import ./lattice { Lattice, margin, nearest, slack }
import ./point { Point }

// Whether the region comes up to an edge within a distance of a point, measured straight.
internal fn has_edge_within(ground: Ground, point: Point, distance: F64) -> Bool {
  // Nothing that's further from the region gets in, whatever edges are nearer.
  claim if result {
    any node: Node {
      ground.has(node) and is_within(ground.lattice, node, point, distance)
    }
  }

  (spot, radius) = (ground.lattice.locate(point), radius_for(distance / ground.lattice.unit))
  ground.any_strip(spot.v, radius, rings => {
    edges = rings.edges_where(edge => passes_within(edge, spot, radius))
    any_candidate(edges, spot, node => distance_to(node, spot) <= radius and ground.has(node))
  })
}

// Whether the endless line through a point would have a segment in the region, which takes a margin
// of it on each side. The line's angle is in radians.
internal fn meets_line(ground: Ground, point: Point, angle: F64) -> Bool {
  Spot { u, v } = ground.lattice.locate(point)
  (run, rise) = ground.lattice.turn(angle.cos(), angle.sin())
  [-F64(margin), F64(margin)].all(aside => {
    ground.any_strip(v, F64.infinity(), rings => {
      rings.edges().any(edge => {
        before = (F64(edge.from.v) - v) * run - (F64(edge.from.u) - u) * rise - aside
        after = (F64(edge.to.v) - v) * run - (F64(edge.to.u) - u) * rise - aside
        (before > 0.0) != (after > 0.0) and ground.has(node_along(edge, before / (before - after)))
      })
    })
  })
}

// Adds the slack for rounding. A point that's beyond the lattice was rounded more coarsely.
fn radius_for(units: F64) -> F64 { units * (1.0 + 8.0 * F64.epsilon()) + F64(slack) }

fn passes_within(edge: Edge, spot: Spot, radius: F64) -> Bool {
  // Most edges are well to one side, which takes no division to see.
  F64(min(edge.from.u, edge.to.u)) - radius <= spot.u <= F64(max(edge.from.u, edge.to.u)) + radius
    and distance_to(nearest_on(edge, spot), spot) <= radius
}

// A stretch that has region beside it may begin partway along an edge, where another ends on that
// edge or crosses it.
fn any_candidate(edges: [Edge], spot: Spot, passes: fn(Node) -> Bool) -> Bool {
  for edge in edges {
    if passes(nearest_on(edge, spot)) or passes(edge.from) or passes(edge.to) { return true }
  }

  for i, edge in edges {
    for other in edges[..i] {
      if intersection_of(edge, other) is some(node) and passes(node) { return true }
    }
  }

  false
}

fn distance_to(node: Node, spot: Spot) -> F64 { (F64(node.u) - spot.u).hypot(F64(node.v) - spot.v) }

fn nearest_on(edge: Edge, spot: Spot) -> Node {
  if edge.from == edge.to { return edge.from }

  (run, rise) = (F64(edge.to.u - edge.from.u), F64(edge.to.v - edge.from.v))
  along = (spot.u - F64(edge.from.u)) * run + (spot.v - F64(edge.from.v)) * rise
  node_along(edge, (along / (run * run + rise * rise)).clamp(0.0, 1.0))
}

// Returns none if the edges don't cross, or only meet at an end. Exact areas keep the answer in
// its place, however shallow the angle is.
fn intersection_of(edge: Edge, other: Edge) -> Node? {
  (before, after) = (twice_area(other, edge.from), twice_area(other, edge.to))
  if before * after < 0.0 and twice_area(edge, other.from) * twice_area(edge, other.to) < 0.0 {
    node_along(edge, before / (before - after))
  } else {
    none
  }
}

// The sign says which side of the edge the node is on.
fn twice_area(edge: Edge, node: Node) -> F64 {
  (run, rise) = (i128(edge.to.u - edge.from.u), i128(edge.to.v - edge.from.v))
  F64(run * (node.v - edge.from.v) - rise * (node.u - edge.from.u))
}

// Takes a fraction from 0 to 1.
fn node_along(edge: Edge, fraction: F64) -> Node {
  (from, to) = (edge.from, edge.to)
  Node {
    u: nearest(F64(from.u) + fraction * F64(to.u - from.u)) else panic("it's between two nodes"),
    v: nearest(F64(from.v) + fraction * F64(to.v - from.v)) else panic("it's between two nodes"),
  }
}

// Rounding may add 32 units, and 8 epsilons of the distance.
spec fn is_within(lattice: Lattice, node: Node, point: Point, distance: F64) -> Bool {
  Spot { u, v } = lattice.locate(point)
  (F64(node.u) - u).hypot(F64(node.v) - v)
    <= distance / lattice.unit * (1.0 + 8.0 * F64.epsilon()) + 32.0
}
