// Paths that are a little off a region's edges.

import random
import survey { Lines, Placement, Point, Region }
import ./averages { expect_mean, repeated }
import ./shapes { box, closed, distance, fence, field, level_lines, points, ring_in_steps, square }

fn expect_at(found: [Point], expected: [Point]) {
  expect found.size == expected.size
  for i, point in found { expect distance(point, expected[i]) < 1e-9 }
}

test "a fence just outside is crossed if the tolerance reaches it, and where it stands" {
  (lines, outside) = (level_lines(square()), fence(-0.004))
  expect lines.crossings(outside) == []
  expect [0.0, -0.0, 0.003].all(tolerance => lines.crossings(outside, tolerance) == [])

  expected = List.filled_by(10, i => Point(-0.004, 5.0 + 10.0 * F64(i)))
  found = lines.crossings(outside, tolerance: each(0.004, 0.005))
  expect_at(found, expected)
  expect lines.record(found.size).value.is_near(157.08, 0.005)
}

test "a fence just inside, or on the edge, is crossed alike at any tolerance" {
  (lines, path) = (level_lines(square()), fence(each(0.004, 0.0)))
  expect lines.crossings(path).size == 10
  expect lines.crossings(path, each(0.0, 0.003, 0.005)) == lines.crossings(path)
}

test "with a tolerance, a shore may be a little way into its hole" {
  lines = level_lines(square(), [box(40.0, 20.0, 60.0, 80.0)])
  shore = points([(40.004, 20.0), (40.004, 80.0)])
  expect lines.crossings(shore) == [] and lines.crossings(shore, 0.01).size == 6
  expect lines.crossings(points([(40.02, 20.0), (40.02, 80.0)]), 0.01) == []
}

test "a tolerance is measured straight to the region, and not along the line" {
  lines = level_lines(points([(0.0, 0.0), (100.0, 0.0), (100.0, 100.0), (0.0, 90.0)]))
  path = points([(0.0, 90.05), (100.0, 100.05)])
  expect_at(lines.crossings(path, 0.1), [Point(49.5, 95.0)])
  expect lines.crossings(path, 0.04) == []
}

test "the nearest part of the region may be one that the line never meets" {
  lines = level_lines(points([
    (0.0, 0.0),
    (100.0, 0.0),
    (100.0, 100.0),
    (80.0, 100.0),
    (80.0, 44.0),
    (0.0, 44.0),
  ]))
  path = points([(30.0, 40.0), (30.0, 50.0)])
  expect_at(lines.crossings(path, 1.5), [Point(30.0, 45.0)])
  expect lines.crossings(path, 0.5) == []
}

test "a line with no segments has no crossings, whether it's above the region or goes through it" {
  above = Lines(Region(square()), :spacing(10.0), Placement(0.0, 0.05, 0.0))
  expect above.crossings(points([(50.0, 95.0), (50.0, 110.0)]), 1.0) == []

  cut = level_lines(square(), [box(-1.0, 44.5, 101.0, 45.5)])
  expect cut.crossings(points([(50.0, 40.0), (50.0, 50.0)]), 1.0) == []
}

test "with a tolerance, a line is crossed where it runs along an edge" {
  lines = level_lines(square(), [box(40.0, 45.0, 60.0, 80.0)])
  path = points([(50.0, 40.0), (50.0, 50.0)])
  expect lines.crossings(path) == []
  expect_at(lines.crossings(path, 0.01), [Point(50.0, 45.0)])
}

test "crossings outside take their usual place among those inside" {
  path = points([(-0.004, 0.0), (-0.004, 20.0), (30.0, 20.0), (30.0, 0.0), (100.004, 0.0)])
  found = level_lines(square()).crossings(path + points([(100.004, 10.0)]), 0.01)
  expect_at(found, points([
    (-0.004, 5.0),
    (-0.004, 15.0),
    (30.0, 5.0),
    (30.0, 15.0),
    (100.004, 5.0),
  ]))
}

test "a shore that was saved to the centimeter has its full length with that tolerance" {
  set_time_limit(120s)
  pond = points([(250.13, 200.47), (350.81, 207.29), (300.55, 280.91)])
  shore = closed(ring_in_steps(pond, 10)).map(at => Point(at.x.round_to(2), at.y.round_to(2)))
  region = Region(field().outline, [pond])
  (tolerance, length) = each((0.01, 285.0), (0.0, 143.0))
  var rng = random.new(1)
  readings = repeated(edit rng, 3000, at => {
    lines = Lines(region, :spacing(25.0), at)
    lines.record(lines.crossings(shore, tolerance).size)
  })

  expect_mean(readings, length, error_below: 1.5)
}

test "a tolerance that's negative, infinite or not a number is refused, whatever the path" {
  tolerance = each(-0.01, F64.infinity(), -F64.infinity(), F64.nan())
  path = each(fence(-0.004), [], fence(F64.nan()))
  expect level_lines(square()).crossings(path, tolerance) fails :bad_tolerance(given)
    and given.bits() == tolerance.bits()
}

test "a tolerance may be far larger than the region" {
  (lines, far) = (level_lines(square()), each(300.0, 1e3, 1e6, 1e12))
  path = points([(0.0, 0.0), (100.0 * far, 100.0)])
  for reached in 0..=10 {
    found = lines.crossings(path, max(10.0 * F64(reached) * far - 100.0, 1.0))
    expect found.size == reached
    for i, point in found {
      expect point.x.is_near((5.0 + 10.0 * F64(i)) * far, far * 1e-9)
    }
  }
}

test "the largest tolerance takes in the furthest path, on the smallest region too" {
  side = each(1e-100, 1.0, 1e99)
  lines =
    Lines(Region(box(-side, -side, side, side)), :spacing(side / 2.0), Placement(0.0, 0.5, 0.0))
  expect lines.crossings(points([(1e100, -1e100), (1e100, 1e100)]), F64.max_value()).size == 4
  expect lines.crossings(points([(1e100, -1e100), (1e100, 1e100)]), 1e99) == []
}

test "a road just outside is crossed, however far away its ends are" {
  far = each(1e3, 1e20, 1e100)
  road = points([(-0.004, -far), (-0.004, far)])
  expect_at(
    level_lines(square()).crossings(road, 0.005),
    level_lines(square()).crossings(fence(-0.004), 0.005),
  )
  expect level_lines(square()).crossings(road, 0.003) == []
}
