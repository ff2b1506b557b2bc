// Paths that run along a line, where rounding puts their points on both sides of it.

import math { pi }
import random
import survey { Lines, Placement, Point, Region, Study }
import ./shapes { Scale, box, level, level_lines, square, turned, unit_for }
import ./woods { woods }

// One of these lines runs along a diagonal of the square, if the turn is 0.25 or 0.75.
fn diagonal_lines(turn: F64) -> Lines {
  Lines(Region(square()), :spacing(10.0), Placement(0.0, 0.0, turn))
}

fn diagonal(first: Size, last: Size, per_unit: F64) -> List<Point> {
  List.filled_by(last - first + 1, i => Point(F64(first + i) / per_unit, F64(first + i) / per_unit))
}

test "a straight road along a slanted line crosses it once at most" {
  road = diagonal(0, 10_000, 100.0)
  expect diagonal_lines(0.25).crossings(road).size <= 1
  expect diagonal_lines(0.25).crossings(diagonal(0, 100, 1.0)).size <= 1
  expect diagonal_lines(0.75).crossings(road.map(at => Point(at.x, 100.0 - at.y))).size <= 1
}

test "a road that follows a line crosses it as a point would, and one that weaves does each time" {
  in_study = Study([Region(square())]).lines(0, :spacing(10.0), Placement(0.0, 0.0, 0.25))
  (lines, tolerance) = (each(diagonal_lines(0.25), in_study), each(0.0, 0.01))
  road = [Point(10.0, 12.0)] + diagonal(2000, 8000, 100.0)
  expect lines.crossings(road + [Point(90.0, 88.0)], tolerance).size == 1
  expect lines.crossings(road + [Point(90.0, 92.0)], tolerance).size is 0 | 2

  weaving = List.filled_by(99, n => {
    i = n + 1
    Point(F64(i), F64(i) + if i % 2 == 1 { 0.001 } else { -0.001 })
  })

  expect lines.crossings(weaving, tolerance).size == 98
}

// A square plot with a pond in its middle, and just one line, which goes through the pond.
data Plot { lines: Lines, scale: Scale, unit: F64 }

fn Plot.draw(edit rng: random.Rng, scale: Scale) -> Plot {
  [outline, pond] = [scale.radius, scale.radius / 10.0].map(half => {
    turned(box(-half, -half, half, half), 0.0, Point(scale.x, scale.y))
  }) else panic("there are two")

  turn = if rng.chance(0.3) { F64(rng.below(4)) / 4.0 } else { rng.float() }
  Plot {
    lines: Lines(Region(outline, [pond]), :spacing(4.0 * scale.radius), Placement(0.0, 0.0, turn)),
    scale,
    unit: unit_for(scale.largest()),
  }
}

// Goes along the line from the plot's middle by a share of its radius, and aside by some units.
fn Plot.point(self, along: F64, aside: F64) -> Point {
  at = Point(along * @scale.radius, aside * @unit)
  turned([at], @lines.placement.turn * pi, Point(@scale.x, @scale.y))[0]
}

fn Plot.road(self, from: (F64, F64), to: (F64, F64), steps: Size) -> List<Point> {
  List.filled_by(steps + 1, i => {
    share = F64(i) / F64(steps)
    @point(from.0 + (to.0 - from.0) * share, from.1 + (to.1 - from.1) * share)
  })
}

// Wherever "on the line" ends, one of these roads runs right along there, or drifts across it.
test "a straight road crosses a line once at most, however near to it and however long" (
  seed: u32,
  scale: Scale,
) {
  var rng = random.new(seed)
  plot = Plot.draw(edit rng, scale)
  for halves in -80..=80 {
    start = F64(halves) / 2.0
    end = start + if rng.chance(0.5) { 0.0 } else { 60.0 * (rng.float() - 0.5) }
    length = if rng.chance(0.5) { 0.9 } else { 10.0.powi(rng.between(1, 7)) }
    road = plot.road((-length, start), (length, end), rng.between(1, 100))
    tolerance = if rng.chance(0.5) { 0.0 } else { length * scale.radius }
    expect plot.lines.crossings(road, tolerance).size <= 1
  }
}

// Where a path is before a stretch of it that's on the line, or after.
table Place | units: F64? {
  nowhere   | none
  below     | -1e6
  above     | 1e6
}

test "a stretch on a line counts like a single point on it" (seed: u32, scale: Scale) {
  var rng = random.new(seed)
  plot = Plot.draw(edit rng, scale)
  stretch = plot.road((-0.8, 0.0), (0.8, 0.0), rng.between(1, 300))
  for before in Place.all {
    for after in Place.all {
      var path = copy stretch
      if before.units is some(aside) { path.insert(0, plot.point(-0.9, aside)) }
      if after.units is some(aside) { path.push(plot.point(0.9, aside)) }

      // A point on a line is on its lower side.
      expected = [before, after].count(place => place == :above)
      expect plot.lines.crossings(path).size == expected
      expect plot.lines.crossings(path.reversed()).size == expected
    }
  }
}

test "a path that weaves by a little more than rounding is crossed each time" (
  seed: u32,
  scale: Scale,
) {
  var rng = random.new(seed)
  plot = Plot.draw(edit rng, scale)
  path = List.filled_by(100, i => plot.point(0.2 + F64(i) / 200.0, [20.0, -2.0][i % 2]))
  expect plot.lines.crossings(path).size == 99
}

// Each of these follows the level line at y = 45 from inside the square to outside it.
fn joins_above_outside() -> List<Point> {
  [Point(50.0, 40.0), Point(50.0, 45.0), Point(120.0, 45.0), Point(120.0, 50.0)]
}

fn joins_above_inside() -> List<Point> {
  [Point(50.0, 50.0), Point(50.0, 45.0), Point(120.0, 45.0), Point(120.0, 40.0)]
}

fn expect_either_way(lines: Lines, path: [Point], expected: [Point]) {
  expect lines.crossings(path) == expected and lines.crossings(path.reversed()) == expected
}

test "a stretch on a line counts only if it joins the higher-numbered side in the region" {
  lines = level_lines(square())
  expect_either_way(lines, joins_above_outside(), [])
  expect_either_way(lines, joins_above_inside(), [Point(50.0, 45.0)])
}

test "a stretch on a line belongs to the stratum where it joins the higher-numbered side" {
  lines = [0, 1].map(stratum => woods().lines(stratum, :spacing(10.0), level()))
  expect_either_way(lines[0], joins_above_outside(), [])
  expect_either_way(lines[1], joins_above_outside(), [Point(120.0, 45.0)])
  expect_either_way(lines[0], joins_above_inside(), [Point(50.0, 45.0)])
  expect_either_way(lines[1], joins_above_inside(), [])
}
