// Paths that run along a region's edges.

import math { pi }
import random
import survey { Lines, Placement, Point, Region }
import ./averages { expect_mean, repeated }
import ./exact { edges_of }
import ./shapes {
  Scale, box, closed, distance, field_with_pond, in_steps, level, map_origin, points, rough_region,
  square,
}

// It's 500 long, and 200 of that is on the field's edge.
fn track(shift: Point = Point(0.0, 0.0)) -> List<Point> {
  points([(100.0, 150.0), (100.0, 0.0), (300.0, 0.0), (300.0, 150.0)], shift)
}

// At y = 12.5, 37.5 and so on.
fn field_lines() -> Lines {
  Lines(field_with_pond(), :spacing(25.0), Placement(0.0, 0.5, 0.0))
}

test "a shore is crossed wherever a line reaches it" {
  found = field_lines().crossings(closed(field_with_pond().holes[0]))
  expect found.sorted_by(point => (point.y, point.x)) == points([
    (257.8125, 212.5),
    (342.1875, 212.5),
    (273.4375, 237.5),
    (326.5625, 237.5),
    (289.0625, 262.5),
    (310.9375, 262.5),
  ])
  expect field_lines().record(found.size).value.is_near(235.62, 0.005)
}

test "the outline, or just a piece of shore, is crossed wherever a line reaches it" {
  expect field_lines().crossings(closed(field_with_pond().outline)).size == 24
  expect field_lines().crossings(points([(262.5, 220.0), (287.5, 260.0)])).size == 1
}

test "a hedge just inside is crossed, and one just outside isn't" {
  expect field_lines().crossings(points([(0.001, 0.0), (0.001, 300.0)])).size == 12
  expect field_lines().crossings(points([(-0.001, 0.0), (-0.001, 300.0)])) == []
}

test "a track is crossed where it follows the edge" {
  found = Lines(field_with_pond(), :spacing(25.0), Placement(0.0, 0.5, 0.5)).crossings(track())
  expect found.size == 8
  for i, point in found.sorted_by(point => point.x) {
    expect point.x.is_near(112.5 + 25.0 * F64(i), 1e-9) and point.y.is_near(0.0, 1e-9)
  }
}

test "a shore's length and a track's are right on average" {
  shift = each(Point(0.0, 0.0), map_origin)
  region = field_with_pond(shift)
  (path, length) = each((closed(region.holes[0]), 288.68), (track(shift), 500.0))
  var rng = random.new(1)
  readings = repeated(edit rng, 3000, at => {
    lines = Lines(region, :spacing(25.0), at)
    lines.record(lines.crossings(path).size)
  })

  expect_mean(readings, length, error_below: 2.0)
}

// Two holes that abut along x = 50.
fn twin_holes() -> Region {
  Region(square(), [box(20.0, 20.0, 50.0, 80.0), box(50.0, 20.0, 80.0, 80.0)])
}

test "a path isn't crossed where two holes abut" {
  lines = Lines(twin_holes(), :spacing(20.0), Placement(0.0, 0.0, 0.0))
  expect lines.crossings(points([(20.0, 0.0), (20.0, 100.0)])).size == 5
  expect lines.crossings(points([(50.0, 0.0), (50.0, 100.0)]))
    == points([(50.0, 10.0), (50.0, 90.0)])
}

test "a hole that's given twice, once in each direction, is one hole with one shore" {
  hole = box(40.0, 40.0, 60.0, 60.0)
  region = Region(square(), [hole, hole.reversed()])
  expect region.area == 9600.0
  expect region.contains(Point(40.0, 50.0)) and not region.contains(Point(50.0, 50.0))

  lines = Lines(region, :spacing(10.0), level())
  expect lines.segments.size == 12 and lines.length().is_near(960.0, 1e-9)
  expect lines.crossings(closed(hole)).size == 4
}

fn ends_of(lines: Lines) -> List<Point> {
  lines.segments.flat_map(segment => [segment.start, segment.end])
}

// An edge that's inside another hole, or outside the outline, stops no segment.
test "the edges are crossed once at each end of a segment, and nowhere else" (
  seed: u32,
  scale: Scale,
) {
  var rng = random.new(seed)
  region = rough_region(edit rng, scale)
  lines = Lines(region, :spacing(scale.radius / 5.0), Placement.draw(edit rng))
  found = edges_of(region).flat_map(((a, b)) => lines.crossings(in_steps(a, b, rng.between(1, 5))))
  ends = ends_of(lines)
  expect found.size == ends.size
  expect ends.all(end => found.any(point => distance(point, end) < scale.radius * 1e-4))
}

// The side of a square, moved outward in small steps, past where objects stop being in the region.
test "a path may be as far off an edge as an object, and not much further" (
  seed: u32,
  scale: Scale,
) {
  var rng = random.new(seed)
  angle = 2.0 * pi * rng.float()
  (x, y) = (scale.radius * angle.cos(), scale.radius * angle.sin())
  corners = points(
    [(x + y, y - x), (x - y, y + x), (-x - y, x - y), (y - x, -x - y)],
    Point(scale.x, scale.y),
  )
  region = Region(corners)
  lines = Lines(region, :spacing(scale.radius / 5.0), Placement.draw(edit rng))
  side = in_steps(corners[0], corners[1], 7)
  lines_reaching = ends_of(lines).count(end => {
    outward = (end.x - scale.x) * angle.cos() + (end.y - scale.y) * angle.sin()
    outward > scale.radius * (1.0 - 1e-8)
  })

  for step in 0..=100 {
    out = F64(step) * scale.hair(radii: 1.5)
    path = side.map(point => Point(point.x + out * angle.cos(), point.y + out * angle.sin()))
    found = lines.crossings(path).size
    if path.any(point => region.contains(point)) { expect found == lines_reaching }
    if step == 100 { expect found == 0 }
  }
}

// The lines pivot on the middles of the field's two long sides. At the smallest of these angles, a
// segment stops about a tenth of the side away from where its line crosses it.
test "an edge is crossed once at however shallow an angle" {
  (shift, most) = each((Point(0.0, 0.0), 44), (map_origin, 30))
  region = field_with_pond(shift)
  (a, b) = (region.outline[0], region.outline[1])
  for power in 10..=most {
    for turn in [1.0.ldexp(-power), 1.0 - 1.0.ldexp(-power)] {
      lines = Lines(region, :spacing(150.0), Placement(0.0, 0.0, turn))
      expect [1, 2, 1000].all(steps => lines.crossings(in_steps(a, b, steps)).size == 1)
    }
  }
}

test "a line that leaves by a corner crosses the outline once there, however sharp it is" {
  (low, high) = (each(40.0, 1.0, 0.01), each(40.0, 1.0, 0.01))
  outline = points([(0.0, 0.0), (100.0, -low), (200.0, -50.0), (200.0, 50.0), (100.0, high)])
  lines = Lines(Region(outline), :spacing(70.0), Placement(0.0, 0.0, 0.0))
  expect lines.crossings(closed(outline)) == points([(200.0, 0.0), (0.0, 0.0)])
}

test "a slit with region on both sides is crossed once by each line" {
  slit = points([(30.0, 20.0), (70.0, 80.0)])
  region = Region(square(), [closed(slit)])
  expect Lines(region, :spacing(20.0), Placement(0.0, 0.0, 0.0)).crossings(slit).size == 3
}

// Rounding puts the shore's points on both sides of such a line.
test "where a line runs along an edge, it's left out, and nothing crosses it" {
  diamond = points([(30.0, 30.0), (70.0, 70.0), (50.0, 90.0), (10.0, 50.0)])
  region = Region(square(), [diamond])
  lines = Lines(region, :spacing(500.0), Placement(0.0, 0.0, 0.25))
  expect lines.segments.size == 2
  expect lines.crossings(in_steps(diamond[0], diamond[1], 997)[1..997]) == []
  expect lines.crossings(points([(60.0, 40.0), (40.0, 60.0)])) == []
}

test "a line that only touches the region has no crossings to record" {
  diamond = points([(0.0, -50.0), (50.0, 0.0), (0.0, 50.0), (-50.0, 0.0)])
  outline = each(diamond, box(-50.0, -50.0, 50.0, 50.0))
  lines = Lines(Region(outline), :spacing(100.0), Placement(0.0, 0.5, 0.0))
  expect lines.segments == [] and lines.crossings(closed(outline)) == []
}

// The road's ends are exactly in line with the edge, but too far away to be placed as finely as it.
test "a straight road is crossed along the edge, however far away its ends are" {
  region = Region(points([(0.0, 0.0), (384.0, 128.0), (100.0, 300.0)]))
  far = each(1e3, 1e5, 1e7, 1e9, 1e15)
  (start, end) = (Point(-3.0 * far, -far), each(Point(3.0 * far, far), region.outline[1]))
  var rng = random.new(1)
  for _ in 0..50 {
    lines = Lines(region, :spacing(25.0), Placement.draw(edit rng))
    expect lines.crossings([start, end]).size == lines.crossings(region.outline[..2]).size
  }
}

test "a far road isn't crossed if it stops short of the region, or passes just outside" {
  region = Region(points([(0.0, 0.0), (384.0, 128.0), (100.0, 300.0)]))
  lines = Lines(region, :spacing(25.0), Placement(0.0, 0.5, each(0.0, 0.3, 0.5, 0.9)))
  expect lines.crossings(points([(-3e7, -1e7), (-3.0, -1.0)])) == []
  expect lines.crossings(points([(-3e7, -1e7), (3e7, 1e7)], Point(0.0, -1e-6))) == []
}
