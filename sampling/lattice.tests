// The proofs are about nodes. They only carry over to a user's floats if rounding stays as small as
// the margin and the slack allow for.

import math { pi }
import random

// Half of these are at the very limit of a coordinate, where rounding is worst.
fn coordinate(edit rng: random.Rng, largest: F64) -> F64 {
  size = if rng.chance(0.5) { 1.0 - rng.float() / 1000.0 } else { rng.float() }
  largest * if rng.chance(0.5) { size } else { -size }
}

fn somewhere(edit rng: random.Rng, largest: F64) -> Point {
  Point(coordinate(edit rng, largest), coordinate(edit rng, largest))
}

fn some_lattice(edit rng: random.Rng, largest: F64) -> Lattice {
  Lattice(somewhere(edit rng, largest), largest).turned(pi * rng.float())
}

// The unit doubles at each power of two, so it's finest just below one.
const sizes = [1e-100, 0.99999, 1.0, 8_388_607.0, 1e100]

test "the trip to the lattice and back moves a point by less than half of the margin" (seed: u32) {
  var rng = random.new(seed)
  for largest in sizes {
    lattice = some_lattice(edit rng, largest)
    for _ in 0..200 {
      point = somewhere(edit rng, largest)
      node = lattice.node(point) else panic("the lattice holds every such point")
      back = lattice.point(Spot(F64(node.u), F64(node.v)))
      expect (back.x - point.x).hypot(back.y - point.y) / lattice.unit < F64(margin) / 2.0
    }
  }
}

// Region.contains reaches a margin and a unit along each axis of the region's own lattice.
test "points that are within a margin on one lattice are within the slack on another" (seed: u32) {
  var rng = random.new(seed)
  for largest in sizes {
    lattice = some_lattice(edit rng, largest)
    reach = F64(margin + 2) * lattice.unit
    for _ in 0..200 {
      point = somewhere(edit rng, largest)
      beside = Point(point.x + reach, point.y + if rng.chance(0.5) { reach } else { -reach })
      (a, b) = (lattice.locate(point), lattice.locate(beside))
      expect max((a.u - b.u).abs(), (a.v - b.v).abs()) + F64(margin) < F64(slack)
    }
  }
}
