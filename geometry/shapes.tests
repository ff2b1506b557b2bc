// Rings in whole numbers, which the tests in this folder share.

import ./edges { Coordinate, Edge, Node, ring_through }

// Each file draws its corners from a range of its own, and to_pair widens them. Leave it out.
pub fn ring_of<T: Plain>(corners: [T], to_pair: fn(T) -> (Int, Int) = itself) -> List<Edge> {
  ring_through(corners.map(corner => {
    (u, v) = to_pair(corner)
    Node { u, v }
  }))
}

pub fn box(left: Coordinate, low: Coordinate, right: Coordinate, high: Coordinate) -> List<Edge> {
  ring_of([(left, low), (right, low), (right, high), (left, high)])
}
