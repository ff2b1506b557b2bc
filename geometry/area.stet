// The area of a region. The shoelace formula won't do, since holes may overlap each other and the
// outline. So the region is cut into level slabs, in each of which its width changes linearly.

import math
import ./edges { Edge }
import ./rings { Rings }

// An edge that isn't level, and where it is at the bottom and the top of the current slab. Ring 0
// is the outline.
type Side { edge: Edge, ring: Int, bottom: F64 = 0.0, top: F64 = 0.0 }

// Returns the area, in square units of the lattice.
pub fn area_of(rings: Rings) -> F64 {
  var sides = rings.outline.map(edge => Side { edge, ring: 0 })
  for i, hole in rings.holes { sides.append(hole.map(edge => Side { edge, ring: i + 1 })) }
  sides.retain(side => side.edge.from.v < side.edge.to.v)
  sides.sort_by_int(side => side.edge.from.v)

  var heights = sides.map(side => side.edge.from.v) + sides.map(side => side.edge.to.v)
  heights.sort()
  heights.dedup()

  var slab = Slab { sides: [], is_in_ring: List.filled(rings.holes.size + 1, false) }
  var total = math.ExactSum.new(), next = 0
  for i in 1..heights.size {
    (low, high) = (heights[i - 1], heights[i])
    slab.sides.retain(side => side.edge.to.v > low)
    while sides.get(next) is some(side) and side.edge.from.v == low {
      slab.sides.push(side)
      next += 1
    }

    slab.move_to(low, high)
    total.add_product(slab.mean_width(), F64(high - low))
  }

  total.value()
}

// is_in_ring is scratch space. A sweep across the slab leaves it all false, as it found it.
type Slab { sides: List<Side>, is_in_ring: List<Bool> }

fn Slab.move_to(edit self, low: Int, high: Int) {
  for edit side in @sides {
    (from, to) = (side.edge.from, side.edge.to)
    slope = F64(to.u - from.u) / F64(to.v - from.v)
    side.bottom = F64(from.u) + slope * F64(low - from.v)
    side.top = F64(from.u) + slope * F64(high - from.v)
  }
}

fn Slab.mean_width(edit self) -> F64 {
  cuts = @cuts()
  var mean = 0.0
  for i in 1..cuts.size {
    mean += (cuts[i] - cuts[i - 1]) * @width_at((cuts[i - 1] + cuts[i]) / 2.0)
  }

  mean
}

// Returns 0, each fraction of the slab's height at which two sides cross, and 1.
fn Slab.cuts(edit self) -> List<F64> {
  @sides.sort_with((a, b) => a.bottom < b.bottom or (a.bottom == b.bottom and a.top < b.top))

  // An insertion sort into their order at the top swaps exactly the pairs that cross.
  var cuts: List<F64> = [0.0, 1.0]
  for i in 1..@sides.size {
    var at = i
    while at > 0 and @sides[at].top < @sides[at - 1].top {
      apart_below = @sides[at].bottom - @sides[at - 1].bottom
      apart_above = @sides[at - 1].top - @sides[at].top
      cuts.push(apart_below / (apart_below + apart_above))
      @sides.swap(at - 1, at)
      at -= 1
    }
  }

  cuts.sort_by(cut => cut)
  cuts
}

// Returns how much of a level line is in the region, at a fraction of the slab's height.
fn Slab.width_at(edit self, fraction: F64) -> F64 {
  @sides.sort_with((a, b) => a.u_at(fraction) < b.u_at(fraction))
  var width = 0.0, holes_entered = 0
  for i, side in @sides {
    if @is_in_ring[0] and holes_entered == 0 {
      width += side.u_at(fraction) - @sides[i - 1].u_at(fraction)
    }

    @is_in_ring[side.ring] = not @is_in_ring[side.ring]
    if side.ring > 0 {
      holes_entered += if @is_in_ring[side.ring] { 1 } else { -1 }
    }
  }

  width
}

fn Side.u_at(self, fraction: F64) -> F64 { @bottom + (@top - @bottom) * fraction }
