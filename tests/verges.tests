// Long, level regions with ragged sides. A region keeps these on a lattice that's turned.

import math
import random
import survey { Frames, Lines, Placement, Point, Region }
import ./exact { edges_of, is_in_region, side_of }
import ./shapes { Scale }

pub fn verge(edit rng: random.Rng, scale: Scale) -> Region {
  step = scale.radius / 1000.0
  ragged = List.filled_by(1000, i => {
    Point(scale.x + F64(i) * step, scale.y + step * (F64(i % 2) + rng.float()))
  })

  top = scale.y + 5.0 * step
  Region(ragged + [Point(ragged[999].x, top), Point(scale.x, top)])
}

test "a verge's area, and what it contains, agree with exact arithmetic" (seed: u32, scale: Scale) {
  var rng = random.new(seed)
  region = verge(edit rng, scale)
  area = math.sum_of(edges_of(region), ((a, b)) => side_of(a, b, region.outline[0])) / 2.0
  expect region.area.is_near(area, area * 1e-8)
  for _ in 0..50 {
    (along, across) = (1.2 * rng.float() - 0.1, 0.007 * rng.float() - 0.001)
    point = Point(scale.x + along * scale.radius, scale.y + across * scale.radius)
    expect region.contains(point) == is_in_region(region, point)
  }
}

// The verge's straight side is moved outward in small steps, past where objects stop being in it.
test "objects and paths count as far off a verge's edge as it contains them" (
  seed: u32,
  scale: Scale,
) {
  var rng = random.new(seed)
  region = verge(edit rng, scale)
  (effort, placement) = (scale.radius / 20.0, Placement.draw(edit rng))
  tiling = Frames(region, :spacing(effort), placement)
  lines = Lines(region, :spacing(effort), placement)
  expect tiling.tally(region.outline).sum() == region.outline.size

  top = region.outline[1001].y
  side = [0.1, 0.9].map(along => Point(scale.x + along * scale.radius, top))
  crossings = lines.crossings(side).size
  for step in 0..=100 {
    out = F64(step) * scale.hair()
    path = side.map(point => Point(point.x, point.y + out))
    is_in = region.contains(path[0])
    expect (tiling.credit(path[0]) is not none) == is_in
    if is_in { expect lines.crossings(path).size == crossings }
    if step == 0 or step == 100 { expect is_in == (step == 0) }
  }
}
