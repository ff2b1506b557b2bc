// The pieces that a region is cut into, for measuring how much of it another one covers. They're in
// units of the lattice, but their corners may fall between its nodes.

import ./spot { Spot }

// A stretch of the level line at height v.
pub data Rung { v: F64, left: F64, right: F64 }

pub data Trapezoid { bottom: Rung, top: Rung }

pub fn Trapezoid.height(self) -> F64 { @top.v - @bottom.v }

pub fn Trapezoid.mean_width(self) -> F64 {
  ((@bottom.right - @bottom.left) + (@top.right - @top.left)) / 2.0
}

// These go counterclockwise. Two of them are equal for a triangle.
pub fn Trapezoid.corners(self) -> [Spot; 4] {
  [
    Spot(@bottom.left, @bottom.v),
    Spot(@bottom.right, @bottom.v),
    Spot(@top.right, @top.v),
    Spot(@top.left, @top.v),
  ]
}

// Returns how much of this trapezoid is in another, which may be on another lattice. to_other says
// where a spot of this one's lattice is on that one.
pub fn Trapezoid.area_in(self, other: Trapezoid, to_other: fn(Spot) -> Spot) -> F64 {
  corners = other.corners()
  var shape = clip(@corners(), spot => to_other(spot).v - other.bottom.v)
  shape = clip(shape, spot => other.top.v - to_other(spot).v)
  shape = clip(shape, spot => twice_area(corners[1], corners[2], to_other(spot)))
  shape = clip(shape, spot => twice_area(corners[3], corners[0], to_other(spot)))

  var total = 0.0
  for i in 2..shape.size { total += twice_area(shape[0], shape[i - 1], shape[i]) }
  total / 2.0
}

// Returns the part of a convex shape where a depth, which has to be linear, isn't below 0.
fn clip(shape: [Spot], depth: fn(Spot) -> F64) -> List<Spot> {
  var from = shape.last() else return []
  var before = depth(from), kept = List<Spot>()
  for to in shape {
    after = depth(to)
    if (before < 0.0) != (after < 0.0) {
      // Dividing last keeps round numbers exact.
      kept.push(
        Spot(
          from.u + (to.u - from.u) * before / (before - after),
          from.v + (to.v - from.v) * before / (before - after),
        )
      )
    }

    if after >= 0.0 { kept.push(to) }
    (from, before) = (to, after)
  }

  kept
}

// This is above 0 if c is to the left of the way from a to b.
fn twice_area(a: Spot, b: Spot, c: Spot) -> F64 {
  (b.u - a.u) * (c.v - a.v) - (b.v - a.v) * (c.u - a.u)
}
