import math { tau }
import random
import survey { Point, Region }
import ./exact { is_in_region }
import ./shapes { Scale, box, courtyard, rough_region, turned }

test "a region's area leaves out its holes" { expect courtyard().area == 9600.0 }

test "a ring may repeat its first corner at the end" {
  expect Region(box(0.0, 0.0, 3.0, 2.0) + [Point(0.0, 0.0)]).area == 6.0
}

test "a small plot far from the origin keeps its area" {
  plot = Region(box(512_345.0, 6_712_345.0, 512_345.5, 6_712_345.5))
  expect plot.area == 0.25
}

test "a region contains its edges, and its holes' edges, but nothing past them" {
  region = courtyard()
  expect region.contains(Point(each(0.0, 40.0, 60.0, 100.0), each(0.0, 40.0, 50.0, 100.0)))
  expect [-1e-9, 40.0 + 1e-9, 100.0 + 1e-9, 1e300, F64.nan()].all(at => {
    not region.contains(Point(at, 50.0)) and not region.contains(Point(50.0, at))
  })
}

test "contains agrees with exact arithmetic" (seed: u32, scale: Scale) {
  var rng = random.new(seed)
  region = rough_region(edit rng, scale)
  for _ in 0..50 {
    point = scale.point(edit rng)
    expect region.contains(point) == is_in_region(region, point)
  }
}

test "a ring with too few corners is refused" {
  expect Region([]) fails :too_few_corners
  expect Region(box(0.0, 0.0, 9.0, 9.0), [
    [Point(1.0, 1.0), Point(2.0, 2.0)],
  ]) fails :too_few_corners
}

test "a corner that isn't an ordinary number is refused" {
  bad = each(F64.nan(), F64.infinity(), -1e101)
  expect Region(box(0.0, 0.0, bad, 9.0)) fails :bad_point(_)
  expect Region(box(0.0, 0.0, 9.0, 9.0), [box(1.0, bad, 2.0, 2.0)]) fails :bad_point(_)
}

test "a region with nothing in it is refused" {
  expect Region([Point(0.1, 0.3), Point(0.2, 0.6), Point(0.7, 2.1)]) fails :no_area
  expect Region(box(0.0, 0.0, 0.0, 0.0)) fails :no_area
  expect Region(box(5.0, 5.0, 5.0, 5.0)) fails :no_area
  expect Region(box(1.0, 1.0, 2.0, 2.0), [box(0.0, 0.0, 3.0, 3.0)]) fails :no_area
}

// Rounding opens a sliver along each seam, since the holes on its two sides have different corners.
test "a region that's all covered by many holes is refused" {
  var holes = List<List<Point>>()
  for row in 0..400 {
    (low, high, joint) = (F64(row), F64(row + 1), F64(1 + row * 997 % 3999))
    holes.extend([box(0.0, low, joint, high), box(joint, low, 4000.0, high)])
  }

  outline = turned(box(0.0, 0.0, 4000.0, 400.0), 0.3)
  expect Region(outline, holes.map(hole => turned(hole, 0.3))) fails :no_area
}

test "a map that's cut into strips has the area of those that aren't holes" (
  seed: u32,
  scale: Scale,
) {
  set_time_limit(120s)
  var rng = random.new(seed), strips = List<List<Point>>()
  (length, width) = (scale.radius, scale.radius / 4000.0)
  (angle, center) = (tau * rng.float(), Point(scale.x, scale.y))
  rows = rng.between(1, 300)
  for row in 0..rows {
    (low, high) = (F64(row) * width, F64(row + 1) * width)
    joint = length * (0.1 + 0.8 * rng.float())
    for strip in [box(0.0, low, joint, high), box(joint, low, length, high)] {
      strips.push(turned(strip, angle, center))
    }
  }

  outline = turned(box(0.0, 0.0, length, F64(rows) * width), angle, center)
  expect Region(outline, strips) fails :no_area

  // One row is enough, even beside a hole whose edges are far longer than the outline's.
  mask = turned(box(-1e6 * length, -1e6 * length, 1e6 * length, 0.0), angle, center)
  expect Region(outline, strips[2..] + [mask]).area.is_near(length * width, length * width / 100.0)
}
