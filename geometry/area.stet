// The area of a region. The shoelace formula won't do, since holes may overlap each other and the
// outline. So the region is cut into level slabs, in each of which its width changes linearly.

import math
import ./edges { Edge }
import ./rings { Rings }
import ./trapezoids { Rung, Trapezoid }

// An edge that isn't level, and where it is at the bottom and the top of the current slab. Ring 0
// is the outline. No two sides have the same number.
type Side { edge: Edge, ring: Int, number: Int = 0, bottom: F64 = 0.0, top: F64 = 0.0 }

// Returns the area, in square units of the lattice.
pub fn area_of(rings: Rings) -> F64 {
  var total = math.ExactSum.new()
  sweep(rings, (edit slab, low, high) => total.add_product(slab.mean_width(), F64(high - low)))
  total.value()
}

// Cuts the region into trapezoids that don't overlap. Each goes on up for as long as it's between
// the same two sides, so there's about one for each corner.
pub fn trapezoids_of(rings: Rings) -> List<Trapezoid> {
  var found = List<Trapezoid>()

  // For each side, the last trapezoid that had it on the left, and the side on that one's right.
  var latest = List<(Int, Int)?>.filled(rings.edges().size, none)
  sweep(rings, (edit slab, low, high) => {
    cuts = slab.cuts()
    for i in 1..cuts.size {
      (from, to) = (cuts[i - 1], cuts[i])
      (low_v, high_v) = (F64(low) + from * F64(high - low), F64(low) + to * F64(high - low))
      if low_v == high_v { continue }

      slab.visit_stretches((from + to) / 2.0, (left, right) => {
        top = Rung { v: high_v, left: left.u_at(to), right: right.u_at(to) }
        if latest[left.number] is some((index, partner))
            and partner == right.number
            and found[index].top.v == low_v {
          found[index].top = top
        } else {
          latest[left.number] = (found.size, right.number)
          bottom = Rung { v: low_v, left: left.u_at(from), right: right.u_at(from) }
          found.push(Trapezoid { bottom, top })
        }
      })
    }
  })

  found
}

// Visits each slab from the lowest up, with the heights of its bottom and its top.
fn sweep(rings: Rings, visit: fn(edit Slab, Int, Int)) {
  var sides = rings.outline.map(edge => Side { edge, ring: 0 })
  for i, hole in rings.holes { sides.append(hole.map(edge => Side { edge, ring: i + 1 })) }
  sides.retain(side => side.edge.from.v < side.edge.to.v)
  sides.sort_by_int(side => side.edge.from.v)

  var heights = sides.map(side => side.edge.from.v) + sides.map(side => side.edge.to.v)
  heights.sort()
  heights.dedup()

  var slab = Slab { sides: [], is_in_ring: List.filled(rings.holes.size + 1, false) }
  var next = 0
  for i in 1..heights.size {
    (low, high) = (heights[i - 1], heights[i])
    slab.sides.retain(side => side.edge.to.v > low)
    while sides.get(next) is some(side) and side.edge.from.v == low {
      slab.sides.push(Side { ..side, number: next })
      next += 1
    }

    slab.move_to(low, high)
    visit(edit slab, low, high)
  }
}

// is_in_ring is scratch space. A sweep across the slab leaves it all false, as it found it.
type Slab { sides: List<Side>, is_in_ring: List<Bool> }

fn Slab.move_to(edit self, low: Int, high: Int) {
  for edit side in @sides {
    (from, to) = (side.edge.from, side.edge.to)
    slope = F64(to.u - from.u) / F64(to.v - from.v)
    side.bottom = F64(from.u) + slope * F64(low - from.v)
    side.top = F64(from.u) + slope * F64(high - from.v)
  }
}

fn Slab.mean_width(edit self) -> F64 {
  cuts = @cuts()
  var mean = 0.0
  for i in 1..cuts.size {
    mean += (cuts[i] - cuts[i - 1]) * @width_at((cuts[i - 1] + cuts[i]) / 2.0)
  }

  mean
}

// Returns 0, each fraction of the slab's height at which two sides cross, and 1.
fn Slab.cuts(edit self) -> List<F64> {
  @sides.sort_with((a, b) => a.bottom < b.bottom or (a.bottom == b.bottom and a.top < b.top))

  // An insertion sort into their order at the top swaps exactly the pairs that cross.
  var cuts: List<F64> = [0.0, 1.0]
  for i in 1..@sides.size {
    var at = i
    while at > 0 and @sides[at].top < @sides[at - 1].top {
      apart_below = @sides[at].bottom - @sides[at - 1].bottom
      apart_above = @sides[at - 1].top - @sides[at].top
      cuts.push(apart_below / (apart_below + apart_above))
      @sides.swap(at - 1, at)
      at -= 1
    }
  }

  cuts.sort_by(cut => cut)
  cuts
}

// Returns how much of a level line is in the region, at a fraction of the slab's height.
fn Slab.width_at(edit self, fraction: F64) -> F64 {
  var width = 0.0
  @visit_stretches(fraction, (left, right) => {
    width += right.u_at(fraction) - left.u_at(fraction)
  })

  width
}

// Visits the two sides of each stretch of that line that's in the region.
fn Slab.visit_stretches(edit self, fraction: F64, visit: fn(Side, Side)) {
  @sides.sort_with((a, b) => a.u_at(fraction) < b.u_at(fraction))
  var holes_entered = 0
  for i, side in @sides {
    if @is_in_ring[0] and holes_entered == 0 { visit(@sides[i - 1], side) }

    @is_in_ring[side.ring] = not @is_in_ring[side.ring]
    if side.ring > 0 {
      holes_entered += if @is_in_ring[side.ring] { 1 } else { -1 }
    }
  }
}

fn Side.u_at(self, fraction: F64) -> F64 { @bottom + (@top - @bottom) * fraction }
