// Paths on maps of parcels, where paths, edges and the seams between holes all coincide.

import math { pi }
import random
import survey { Lines, Placement, Point }
import ./estates { Estate, parcels_across }
import ./shapes { Scale }

// One side of a parcel, as a path with a few points of its own.
data Fence { path: List<Point>, has_region_beside: Bool }

fn Estate.fences(self, edit rng: random.Rng) -> List<Fence> {
  var fences = List<Fence>()
  for column in -1..=parcels_across + 1 {
    for row in -1..=parcels_across + 1 {
      for (dx, dy) in [(1, 0), (0, 1)] {
        stops = [0.0, 0.1 + 0.3 * rng.float(), 0.6 + 0.3 * rng.float(), 1.0]
        fences.push(Fence {
          path: stops.map(t => @point(F64(column) + t * F64(dx), F64(row) + t * F64(dy))),
          has_region_beside: @has(column, row) or @has(column - dy, row - dx),
        })
      }
    }
  }

  fences
}

// How many spacings a point is from the unclipped line that's shifted from the outline's middle.
fn Estate.height(self, lines: Lines, point: Point) -> F64 {
  angle = lines.placement.turn * pi
  distance = (point.y - @scale.y) * angle.cos() - (point.x - @scale.x) * angle.sin()
  distance / lines.spacing - lines.placement.across
}

test "a fence is crossed once by each line, if it has region on either side" (
  seed: u32,
  scale: Scale,
) {
  var rng = random.new(seed)
  estate = Estate.draw(edit rng, scale)
  lines = Lines(estate.region(), :spacing(0.4 * estate.parcel_side()), Placement.draw(edit rng))
  for fence in estate.fences(edit rng) {
    (first, last) = (estate.height(lines, fence.path[0]), estate.height(lines, fence.path[3]))
    expected = if fence.has_region_beside { (first.floor() - last.floor()).abs() } else { 0.0 }
    expect F64(lines.crossings(fence.path).size) == expected
  }
}

// Random lines never graze anything, so these are aimed along the fences, and then turned off them
// by a range of tiny angles. A fence's ends are left out, since they may touch the region.
test "a line that grazes a seam or a hidden edge finds nothing there" (seed: u32, scale: Scale) {
  var rng = random.new(seed)
  estate = Estate { ..Estate.draw(edit rng, scale), angle: pi * rng.float() / 4.0 }
  region = estate.region()
  outside = estate.fences(edit rng).filter(fence => not fence.has_region_beside)
  for twist in [0.0] + List.filled_by(34, i => 1.0.ldexp(-20 - i)) {
    placement = Placement(0.0, 0.0, estate.angle / pi + twist)
    lines = Lines(region, :spacing(estate.parcel_side()), placement)
    expect outside.all(fence => lines.crossings(fence.path[1..3]) == [])
  }
}
