// Paths that run along a region's edges.

import random
import survey { Estimate, Length, Lines, Placement, Point, Reading, Region }
import ./shapes { box }

fn path_of(points: [(F64, F64)], shift: Point = Point(0.0, 0.0)) -> List<Point> {
  points.map(((x, y)) => Point(x + shift.x, y + shift.y))
}

fn closed(ring: [Point]) -> List<Point> { ring + [ring[0]] }

// The README's field and pond.
fn field(shift: Point = Point(0.0, 0.0)) -> Region {
  outline = path_of([(0.0, 0.0), (400.0, 0.0), (400.0, 300.0), (0.0, 300.0)], shift)
  Region(outline, [path_of([(250.0, 200.0), (350.0, 200.0), (300.0, 280.0)], shift)])
}

// It's 500 long, and 200 of that is on the field's edge.
fn track(shift: Point = Point(0.0, 0.0)) -> List<Point> {
  path_of([(100.0, 150.0), (100.0, 0.0), (300.0, 0.0), (300.0, 150.0)], shift)
}

// At y = 12.5, 37.5 and so on.
fn level_lines() -> Lines { Lines(field(), :spacing(25.0), Placement(0.0, 0.5, 0.0)) }

test "a shore is crossed wherever a line reaches it" {
  found = level_lines().crossings(closed(field().holes[0]))
  expect found.sorted_by(point => (point.y, point.x)) == path_of([
    (257.8125, 212.5),
    (342.1875, 212.5),
    (273.4375, 237.5),
    (326.5625, 237.5),
    (289.0625, 262.5),
    (310.9375, 262.5),
  ])
  expect level_lines().record(found.size).value.is_near(235.62, 0.005)
}

test "so is the outline, and a piece of shore with its own ends" {
  expect level_lines().crossings(closed(field().outline)).size == 24
  expect level_lines().crossings(path_of([(262.5, 220.0), (287.5, 260.0)])).size == 1
}

test "a hedge just inside is crossed, and one just outside isn't" {
  expect level_lines().crossings(path_of([(0.001, 0.0), (0.001, 300.0)])).size == 12
  expect level_lines().crossings(path_of([(-0.001, 0.0), (-0.001, 300.0)])) == []
}

test "a track is crossed where it follows the edge" {
  found = Lines(field(), :spacing(25.0), Placement(0.0, 0.5, 0.5)).crossings(track())
  expect found.size == 8
  for i, point in found.sorted_by(point => point.x) {
    expect point.x.is_near(112.5 + 25.0 * F64(i), 1e-9) and point.y.is_near(0.0, 1e-9)
  }
}

test "a shore's length and a track's are right on average" {
  shift = each(Point(0.0, 0.0), Point(512_345.6, 6_712_345.7))
  region = field(shift)
  (path, length) = each((closed(region.holes[0]), 288.68), (track(shift), 500.0))
  var rng = random.new(1), readings = List<Reading<Length>>()
  for _ in 0..3000 {
    lines = Lines(region, :spacing(25.0), Placement.draw(edit rng))
    readings.push(lines.record(lines.crossings(path).size))
  }

  estimate = Estimate.of(readings)
  error = estimate.variation?.standard_error else panic("there are many placements")
  expect error < 2.0 and estimate.value.is_near(length, 3.0 * error)
}

// Two holes that abut along x = 50.
fn twin_holes() -> Region {
  Region(box(0.0, 0.0, 100.0, 100.0), [box(20.0, 20.0, 50.0, 80.0), box(50.0, 20.0, 80.0, 80.0)])
}

test "a path isn't crossed where two holes abut" {
  lines = Lines(twin_holes(), :spacing(20.0), Placement(0.0, 0.0, 0.0))
  expect lines.crossings(path_of([(20.0, 0.0), (20.0, 100.0)])).size == 5
  expect lines.crossings(path_of([(50.0, 0.0), (50.0, 100.0)]))
    == path_of([(50.0, 10.0), (50.0, 90.0)])
}
