// Maps whose corners are drawn from just 25 spots. So their rings share corners and slanted edges,
// cross themselves, and double back. What's right comes from exact arithmetic.

import math { pi, tau }
import random
import survey { Frames, Grid, Lines, Placement, Point, Region }
import ./exact { edges_of, is_in_region, is_in_ring, is_well_inside, meet }
import ./shapes { Scale }

// The outline starts as a triangle that spans the map, so that the map's middle is at (0, 0).
// Returns none if the rings leave no area.
pub fn tangle(edit rng: random.Rng) -> Region? {
  var outline = spots(edit rng, rng.below(4))
  outline.extend([Point(-2.0, -2.0), Point(2.0, -2.0), Point(2.0, 2.0)])
  holes = List.filled_by(rng.below(4), _ => spots(edit rng, rng.between(3, 5)))
  Region(outline, holes) catch :no_area {
    expect area_by_strips([outline] + holes) == 0.0
    return none
  }
}

fn spots(edit rng: random.Rng, count: Size) -> List<Point> {
  List.filled_by(count, _ => Point(F64(rng.between(-2, 2)), F64(rng.between(-2, 2))))
}

// Cuts the plane into upright strips in which no edges cross, and each of those along the edges.
// Each piece is then all in the region or all out of it. The outline is the first ring.
fn area_by_strips(rings: [List<Point>]) -> F64 {
  edges = rings
    .flat_map(ring => List.filled_by(ring.size, i => (ring[i], ring[(i + 1) % ring.size])))
    .filter(((a, b)) => a.x != b.x)
  var xs: List<F64> = [-2.0, -1.0, 0.0, 1.0, 2.0]
  for (a, b) in edges {
    for (c, d) in edges {
      closing = slope(a, b) - slope(c, d)
      if closing != 0.0 { xs.push((height(c, d, 0.0) - height(a, b, 0.0)) / closing) }
    }
  }

  xs.sort_by(x => x)
  var area = 0.0
  for i in 1..xs.size {
    if xs[i] - xs[i - 1] < 1e-9 { continue }
    x = (xs[i - 1] + xs[i]) / 2.0
    ys = edges
      .filter(((a, b)) => (a.x < x) != (b.x < x))
      .map(((a, b)) => height(a, b, x))
      .sorted_by(y => y)
    for j in 1..ys.size {
      middle = Point(x, (ys[j - 1] + ys[j]) / 2.0)
      is_in = is_in_ring(rings[0], middle) and not rings[1..].any(hole => is_in_ring(hole, middle))
      if is_in and ys[j] - ys[j - 1] > 1e-9 { area += (xs[i] - xs[i - 1]) * (ys[j] - ys[j - 1]) }
    }
  }

  area
}

fn slope(a: Point, b: Point) -> F64 { (b.y - a.y) / (b.x - a.x) }

fn height(a: Point, b: Point, x: F64) -> F64 { a.y + slope(a, b) * (x - a.x) }

// Every eighth of a step across the map, row by row. Many of these are on edges and corners.
fn eighths() -> List<Point> {
  List.filled_by(33 * 33, i => Point(F64(i % 33 - 16) / 8.0, F64(i / 33 - 16) / 8.0))
}

test "a tangle's area is that of its pieces" (seed: u32) {
  var rng = random.new(seed)
  region = tangle(edit rng) else return
  expect region.area.is_near(area_by_strips([region.outline] + region.holes), 1e-9)
}

test "level lines through a tangle's corners keep just what touches no edge" (seed: u32) {
  var rng = random.new(seed)
  region = tangle(edit rng) else return
  segments = Lines(region, :spacing(0.125), Placement(0.0, 0.0, 0.0)).segments
  expect segments.all(segment => is_well_inside(region, segment.start, segment.end))
  for spot in eighths() {
    holders =
      segments.count(each => each.start.y == spot.y and each.start.x <= spot.x <= each.end.x)
    expect holders == Int(is_well_inside(region, spot, spot))
  }
}

test "lines along a tangle's slanted edges stay in the region" (seed: u32) {
  var rng = random.new(seed)
  region = tangle(edit rng) else return
  for (a, b) in edges_of(region).filter(((a, b)) => a.y < b.y) {
    // Lines that are this far apart go through every corner.
    spacing = 1.0 / (b.x - a.x).hypot(b.y - a.y)
    lines = Lines(region, :spacing(spacing), Placement(0.0, 0.0, (b.y - a.y).atan2(b.x - a.x) / pi))
    expect lines.segments.all(segment => is_well_inside(region, segment.start, segment.end))
  }
}

test "a grid through a tangle's corners keeps just the points that touch no edge" (seed: u32) {
  var rng = random.new(seed)
  region = tangle(edit rng) else return
  expect Grid(region, :spacing(0.125), Placement(0.0, 0.0, 0.0)).points
    == eighths().filter(spot => is_well_inside(region, spot, spot))
}

test "a tiling of a tangle credits what it contains, each to a frame that's around it" (seed: u32) {
  var rng = random.new(seed)
  region = tangle(edit rng) else return
  for placement in [Placement(0.0, 0.0, 0.0), Placement.draw(edit rng)] {
    tiling = Frames(region, :spacing(0.5), placement)
    for spot in eighths() {
      credited = tiling.credit(spot)
      expect (credited is not none) == region.contains(spot)
      if is_in_region(region, spot) { expect credited is not none }

      // A ring has its left and lower borders, as a level frame does.
      if credited is some(index) { expect is_in_ring(tiling.frames[index].corners, spot) }
    }
  }
}

// Looks all the way around a spot, in steps that are finer than the sharpest corner of any tangle.
fn has_region_around(region: Region, spot: Point) -> Bool {
  any step in 0..128 {
    angle = tau * F64(step) / 128.0
    is_in_region(region, Point(spot.x + 1e-4 * angle.cos(), spot.y + 1e-4 * angle.sin()))
  }
}

// Moving the map rounds its corners, which opens slivers along the edges that it shares.
test "an object on a tangle's edge counts just if some of the region comes up to it" (
  seed: u32,
  scale: Scale,
) {
  var rng = random.new(seed)
  region = tangle(edit rng) else return
  edges = edges_of(region)
  objects = eighths().filter(spot => edges.any(((a, b)) => meet(a, b, spot, spot)))
  angle = tau * rng.float()
  moved = ([objects, region.outline] + region.holes).map(ring => scale.place(ring, angle))
  elsewhere = Region(moved[1], moved[2..])
  for i, object in objects {
    counts = has_region_around(region, object)
    expect region.contains(object) == counts and elsewhere.contains(moved[0][i]) == counts
  }
}
