import math { pi }
import random
import survey { Lines, Placement, Point, Region }
import ./exact { meet }
import ./shapes { Scale, box, closed, courtyard, distance, level_lines, rough_region, square, star }

// Level lines at 10, 30, 50, 70 and 90.
fn courtyard_lines() -> Lines { Lines(courtyard(), :spacing(20.0), Placement(0.0, 0.0, 0.0)) }

test "a path only crosses the lines where they're in the region" {
  found = courtyard_lines().crossings([Point(50.0, -500.0), Point(50.0, 500.0), Point(900.0, 0.0)])
  expect found == [10.0, 30.0, 70.0, 90.0].map(y => Point(50.0, y))
}

test "a path that has a point on a line crosses it once, in either direction" {
  path: List<Point> = [Point(5.0, 25.0), Point(6.0, 30.0), Point(9.0, 30.0), Point(7.0, 35.0)]
  expect courtyard_lines().crossings(path).size == 1
  expect courtyard_lines().crossings(path.reversed()).size == 1
}

test "a loop crosses a line going out and coming back" {
  expect courtyard_lines().crossings(closed(box(5.0, 5.0, 15.0, 15.0))).size == 2
}

test "a path with no length crosses nothing" {
  on_a_line = Point(5.0, 10.0)
  expect courtyard_lines().crossings(List.filled(each(0, 1, 2), on_a_line)) == []
}

test "a path with a bad point is refused" {
  expect courtyard_lines().crossings([Point(0.0, 0.0), Point(F64.nan(), 1.0)]) fails :bad_point(_)
}

test "crossings agree with trying each step against each segment" (seed: u32, scale: Scale) {
  var rng = random.new(seed)
  region = rough_region(edit rng, scale)
  lines = Lines(region, :spacing(scale.radius / 5.0), Placement.draw(edit rng))
  path = List.filled_by(8, _ => scale.point(edit rng))
  var expected = 0
  for i in 1..path.size {
    expected += lines.segments.count(each => meet(path[i - 1], path[i], each.start, each.end))
  }

  expect lines.crossings(path).size == expected
}

// The proof of crossings supposes that placing a point on the lattice never gives a NaN.
test "the furthest path is crossed on the smallest region" {
  side = each(1e-100, 1.0, 1e100)
  region = Region(box(-side, -side, side, side))
  lines = Lines(region, :spacing(side / 2.0), Placement(0.0, 0.5, 0.0))
  path: List<Point> = [Point(0.0, -1e100), Point(0.0, 1e100), Point(1e100, 1e100)]
  expect lines.crossings(path).size == 4 and lines.crossings(path.reversed()).size == 4
}

test "an endless road that misses the region isn't crossed" {
  lines = Lines(courtyard(), :spacing(20.0), Placement(0.0, 0.3, 0.3))
  expect lines.crossings([Point(-1e20, 1000.0), Point(1e20, 1000.0)]) == []
}

// The road goes through (0, 0), so that its ends are exactly in line however far out they are.
test "where a road is crossed doesn't depend on how far away it ends" (seed: u32, scale: Scale) {
  var rng = random.new(seed)
  size = 1.0.ldexp(scale.radius.frexp().1)
  center = Point(size * (2.0 * rng.float() - 1.0), size * (2.0 * rng.float() - 1.0))
  region = Region(star(edit rng, center, size, 12), [star(edit rng, center, size / 4.0, 5)])
  (x, y) = (size * F64(rng.between(-3, 3)), size * F64(rng.between(1, 3)))
  heading = y.atan2(x) / pi

  // The lines are at any angle to the road, or square to it, or beside it.
  for turn in [rng.float(), (heading + 0.5) % 1.0, heading] {
    lines = Lines(region, :spacing(size / 5.0), Placement(0.0, rng.float(), turn))
    expected = lines.crossings([Point(-4.0 * x, -4.0 * y), Point(4.0 * x, 4.0 * y)])
    for _ in 0..30 {
      (back, on) = (-some_distance(edit rng), some_distance(edit rng))
      found = lines.crossings([Point(back * x, back * y), Point(on * x, on * y)])
      expect found.size == expected.size
      for i, point in found { expect distance(point, expected[i]) < size * 1e-9 }

      // These stop short of the region.
      expect lines.crossings([Point(4.0 * x, 4.0 * y), Point(on * x, on * y)]) == []
      expect lines.crossings([Point(-back * x, -back * y), Point(on * x, on * y)]) == []
    }
  }
}

// A power of two, from 4 to about 1e96.
fn some_distance(edit rng: random.Rng) -> F64 {
  1.0.ldexp(rng.between(2, rng.choice([4, 70, 320]) else panic("there are three")))
}

test "a path may turn, or repeat a point, far outside the region" {
  far = Point(10.0, each(1e3, 1e20, 1e100))
  path: List<Point> = [Point(10.0, 0.0), far, far, Point(20.0, 0.0)]
  expect courtyard_lines().crossings(path).size == 10
}

test "a path that climbs from far below to far above crosses each line once" {
  found =
    level_lines(square()).crossings([Point(50.0, -1e20), Point(50.0, 45.0), Point(60.0, 1e20)])
  expect found == List.filled_by(10, i => Point(50.0, 5.0 + 10.0 * F64(i)))
}

test "a path that goes far along a line and comes back never crosses it" {
  (start, far) = (Point(33.3, 25.0), Point(each(200.0, 1e4, 1e21), 25.0))
  expect level_lines(square()).crossings([start, far, start]) == []
}

// The lines are level, so it's plain which paths climb. This one stays exactly on each line, or
// rises by a hair, while it goes far out and comes back.
test "a path that never goes back down crosses no line twice, however far out it goes" (
  seed: u32,
  scale: Scale,
) {
  var rng = random.new(seed)
  region = rough_region(edit rng, scale)
  lines = Lines(region, :spacing(scale.radius / 8.0), Placement(0.0, rng.float(), 0.0))
  var y = scale.y - scale.radius * some_distance(edit rng)
  var path: List<Point> = [Point(scale.x, y)]
  for segment in lines.segments {
    y = max(y, segment.start.y)
    for _ in 0..20 {
      out = if rng.chance(0.5) { 1.0 } else { some_distance(edit rng) }
      path.push(Point(scale.x + scale.radius * out * (2.0 * rng.float() - 1.0), y))
      if rng.chance(0.05) { y += y.abs() * 2e-16 }
    }
  }

  path.push(Point(scale.x, y + scale.radius * some_distance(edit rng)))
  found = lines.crossings(path)
  expect every i in 1..found.size { found[i - 1].y < found[i].y }
}
