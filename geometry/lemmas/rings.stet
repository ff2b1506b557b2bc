// The foot of a stroke stands for all of it, if no edge is near.

part of rings

// What's true of the foot of a clear stroke is true all the way up it.
pub proof fn clear_all_the_way(rings: Rings, node: Node, low: Int, high: Int, margin: Int) {
  require rings.are_closed(), is_int(low), low <= node.v <= high, 0 <= margin
  require rings.is_clear(node.u, low, high, margin)

  claim rings.is_clear(node.u, node.v, node.v, margin)

  same_all_the_way(rings.outline, node, low, high, margin)
  prove every hole in rings.holes {
    not is_inside(hole, node.u, node.v) and stays_away(hole, node.u, node.v, node.v, margin)
  } by {
    same_all_the_way(hole, node, low, high, margin)
  }
}

// The same goes for one that's out of the region.
pub proof fn out_all_the_way(rings: Rings, node: Node, low: Int, high: Int, margin: Int) {
  require rings.are_closed(), is_int(low), low <= node.v <= high, 0 <= margin
  require rings.is_out(node.u, low, high, margin)

  claim rings.is_out(node.u, node.v, node.v, margin)

  if stays_away(rings.outline, node.u, low, high, margin) {
    same_all_the_way(rings.outline, node, low, high, margin)
  }

  prove every hole in rings.holes {
    if holds(hole, node.u, low, high, margin) { holds(hole, node.u, node.v, node.v, margin) }
  } by {
    same_all_the_way(hole, node, low, high, margin)
  }
}

proof fn same_all_the_way(ring: [Edge], node: Node, low: Int, high: Int, margin: Int) {
  require is_closed(ring), is_int(low), low <= node.v <= high, 0 <= margin
  require stays_away(ring, node.u, low, high, margin)

  claim is_inside(ring, node.u, node.v) == is_inside(ring, node.u, low)
  claim stays_away(ring, node.u, node.v, node.v, margin)

  same_side_across(ring, node.u, low, node.v)
}
