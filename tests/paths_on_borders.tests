// Paths on and across the borders between a study's strata.

import math { pi, tau }
import random
import survey { Effort, Lines, Placement, Point, Region, Study }
import ./averages { expect_total, total_length }
import ./parcels { Estate, parcels_across }
import ./shapes { Scale, box, distance, fence, level, map_origin, square, turned, unit_for }
import ./woods { east, west, west_with_pond, woods, woods_on_map }

// It's on the border between West and East.
fn road() -> List<Point> { fence(100.0) }

// How often each stratum's lines cross a path.
fn counts(study: Study, path: [Point], placement: Placement, tolerance: F64 = 0.0) -> List<Int> {
  List.filled_by(study.strata().size, stratum => {
    study.lines(stratum, :spacing(10.0), placement).crossings(path, tolerance).size
  })
}

test "a road on a border is crossed only in the earlier stratum" {
  expect counts(woods(), road(), level()) == [10, 0]
  expect counts(Study([east(), west()]), road(), level()) == [10, 0]
  expect Lines(east(), :spacing(10.0), level()).crossings(road()).size == 10
}

test "where the earlier stratum doesn't come up to a border's road, the later one counts it" {
  study = Study([west_with_pond(), east()])
  expect counts(study, road(), level()) == [8, 2]
  expect study.lines(1, :spacing(10.0), level()).crossings(road())
    == [Point(100.0, 45.0), Point(100.0, 55.0)]
}

test "a ditch across a border is crossed on each side, and once if a line meets it there" {
  expect counts(woods(), [Point(50.0, 22.0), Point(250.0, 82.0)], level()) == [2, 4]
  expect counts(woods(), [Point(90.0, 40.0), Point(110.0, 50.0)], level()) == [1, 0]
}

test "a path where two strata overlap a little is the earlier one's" {
  study = Study([west(), Region(box(99.99999, 0.0, 300.0, 100.0))])
  expect counts(study, turned(road(), 0.0, Point(-5e-6, 0.0)), level()) == [10, 0]
  expect counts(study, turned(road(), 0.0, Point(5e-6, 0.0)), level()) == [0, 10]
}

test "on a turned map, the earlier stratum has all of a border's road, and the later one none" (
  seed: u32,
) {
  var rng = random.new(seed)
  (angle, placement) = (tau * rng.float(), Placement.draw(edit rng))
  (study, path) = (woods_on_map(angle), turned(road(), angle, map_origin))
  alone = Lines(study.strata()[0], :spacing(10.0), placement).crossings(path)
  expect counts(study, path, placement) == [alone.size, 0]
}

test "a later stratum has none of a road on a border, at however shallow an angle" {
  angle = each(0.0, 0.7, 2.0)
  (study, path) = (woods_on_map(angle), turned(road(), angle, map_origin))
  for power in 5..54 {
    // With no shift, a line goes through East's middle. So at this spacing, one is on the border.
    placement = Placement(0.0, 0.0, (angle / pi + 0.5 + 1.0.ldexp(-power)).floor_mod(1.0))
    expect study.lines(1, :spacing(100.0), placement).crossings(path) == []
  }
}

// Each stratum's lines count a path that's a little way outside it.
test "a road counts once as it's moved off the border, a unit at a time" {
  for units in -100..=100 {
    path = turned(road(), 0.0, Point(F64(units) * unit_for(100.0), 0.0))
    expect counts(woods(), path, level()).sum() == 10
  }
}

// The two strata's lines pass from one to the other within a few units.
test "at any angle, a later stratum takes over where the earlier one's lines stop" (seed: u32) {
  var rng = random.new(seed)
  (angle, placement) = (tau * rng.float(), Placement.draw(edit rng))
  study = woods_on_map(angle)
  lines = [0, 1].map(stratum => study.lines(stratum, :spacing(0.5), placement))
  stretch = [Point(100.0, 10.0), Point(100.0, 90.0)]
  if lines[0].crossings(turned(stretch, angle, map_origin)).size < 2 { return }

  amiss = List.filled_by(200, i => F64(i - 100) * unit_for(map_origin.y)).count(offset => {
    path = turned(turned(stretch, 0.0, Point(offset, 0.0)), angle, map_origin)
    lines.count(each => not each.crossings(path).is_empty()) != 1
  })

  expect amiss <= 6
}

// The plain is rounded a million times as coarsely as the plot. Its own side is on the plot's only
// to within that rounding, so it may be clearly inside the plot, or clearly outside.
test "a border counts once between strata of very different sizes" (seed: u32) {
  var rng = random.new(seed)
  (angle, placement) = (tau * rng.float(), Placement.draw(edit rng))
  plot = Region(turned(square(), angle))
  plain =
    Region(turned(box(100.0, -1e5, 1e5, 1e5), angle), [turned(box(2e4, 0.0, 1e8, 1.0), angle)])
  lines = Study([plot, plain]).lines(1, :spacing(40.0), placement)
  expect lines.crossings(turned(road(), angle)) == []

  own = Lines(plot, :spacing(1.0), placement)
  for offset in [-1e-9, 1e-9] {
    path = turned([Point(100.0 + offset, 0.0), Point(100.0 + offset, 100.0)], angle)
    alone = Lines(plain, :spacing(40.0), placement).crossings(path)
    expect lines.crossings(path) == if offset > 0.0 { alone } else { [] }
    expect own.crossings(path).is_empty() or offset < 0.0
  }
}

// A stratum has a fence if it has the middle of a parcel on either side.
test "on a map of parcels, each fence is left to the first stratum that's beside it" (
  seed: u32,
  scale: Scale,
) {
  var rng = random.new(seed)
  estate = Estate.draw(edit rng, scale)
  study = Study(estate.strata(edit rng))
  stratum = rng.below(study.strata().size)
  (effort, placement) = (Effort.spacing(0.4 * estate.parcel_side()), Placement.draw(edit rng))
  (lines, alone) =
    (study.lines(stratum, effort, placement), Lines(study.strata()[stratum], effort, placement))
  expect lines.segments == alone.segments

  for column in -1..=parcels_across + 1 {
    for row in -1..=parcels_across + 1 {
      (x, y) = (F64(column), F64(row))
      for (dx, dy) in [(1.0, 0.0), (0.0, 1.0)] {
        fence = [estate.point(x, y), estate.point(x + dx, y + dy)]
        beside = [estate.point(x + 0.5, y + 0.5), estate.point(x + 0.5 - dy, y + 0.5 - dx)]
        first = study.strata().find_where(region => beside.any(middle => region.contains(middle)))
        expect lines.crossings(fence) == if first == stratum { alone.crossings(fence) } else { [] }
      }
    }
  }
}

test "a study's lines are refused as on the region alone, and on a stratum that doesn't exist" {
  missing = each(2, -1)
  expect woods().lines(1, :spacing(1e-4), level()) fails :too_many_rows(_)
  expect woods().lines(missing, :spacing(10.0), level()) fails :no_such_stratum(n) and n == missing
}

test "a fence just outside a study is crossed in the stratum that it's beside" {
  expect counts(woods(), fence(300.004), level(), tolerance: 0.01) == [0, 10]
  expect counts(woods(), fence(-0.004), level(), tolerance: 0.01) == [10, 0]
}

test "a road within the tolerance of a border is the earlier stratum's, on either side of it" {
  path = fence(each(99.99, 99.996, 100.0, 100.004, 100.01))
  study = each(woods(), Study([east(), west()]))
  expect counts(study, path, level(), tolerance: 0.01) == [10, 0]
}

test "a road that's beyond its tolerance of a border belongs to the stratum that it's in" {
  expect counts(woods(), fence(100.011), level(), tolerance: 0.01) == [0, 10]
  expect counts(Study([east(), west()]), fence(99.989), level(), tolerance: 0.01) == [0, 10]
}

test "a road in a gap between strata goes to the first that's within the tolerance" {
  study = Study([west(), Region(box(101.0, 0.0, 300.0, 100.0))])
  (tolerance, expected) = each((0.1, [0, 0]), (0.5, [0, 10]), (0.9, [10, 0]))
  expect counts(study, fence(100.8), level(), tolerance) == expected
}

test "the tolerance doesn't give a road to an earlier stratum that doesn't come up to it" {
  study = Study([west_with_pond(), east()])
  expect counts(study, fence(each(99.996, 100.0, 100.004)), level(), tolerance: 0.01) == [8, 2]
}

// The line along y = 45 has no segment in the earlier stratum, though it passes close or touches.
test "a later stratum keeps a crossing whose line misses the earlier one" {
  earlier = each(
    Region(box(0.0, 0.0, 100.0, 44.5)),
    Region(box(0.0, 0.0, 100.0, 45.0)),
    Region(box(0.0, 45.0, 100.0, 100.0)),
    Region(west().outline, [box(-1.0, 44.5, 100.0, 45.5)]),
  )

  lines = Study([earlier, east()]).lines(1, :spacing(10.0), level())
  expect lines.crossings([Point(100.5, 40.0), Point(100.5, 50.0)], 1.0) == [Point(100.5, 45.0)]
}

// All of the ditch is in the later stratum, and within the tolerance of a plot that many lines
// miss.
test "a path's total is right on average, even with a tolerance that's large for a stratum" {
  set_time_limit(120s)
  study = Study([Region(box(80.0, 40.0, 100.0, 60.0)), east()])
  ditch = [Point(100.0, 50.0), Point(130.0, 50.0), Point(110.0, 80.0)]
  total = total_length(study, [ditch], 1500, tolerance: 30.0)
  expect_total(total, 30.0 + 20.0.hypot(30.0), error_below: 1.0)
}

// The strata have one middle, so their lines coincide. The earlier one is in the other's hole.
test "with a tolerance, two strata have each crossing of their whole once" (
  seed: u32,
  scale: Scale,
) {
  var rng = random.new(seed)
  (center, size, angle) = (Point(scale.x, scale.y), scale.radius, tau * rng.float())
  (width, height) = (size * (0.05 + 0.4 * rng.float()), size * (0.05 + 0.4 * rng.float()))
  inner = turned(box(-width, -height, width, height), angle, center)
  outer = turned(box(-size / 2.0, -size / 2.0, size / 2.0, size / 2.0), angle, center)
  study = Study([Region(inner), Region(outer, [inner])])

  (effort, placement) = (Effort.spacing(size / 20.0), Placement.draw(edit rng))
  (path, tolerance) = (List.filled_by(12, _ => scale.point(edit rng)), size * rng.float().powi(3))
  whole = Lines(Region(outer), effort, placement).crossings(path, tolerance)
  found = [0, 1].flat_map(i => study.lines(i, effort, placement).crossings(path, tolerance))
  expect found.size == whole.size
  expect whole.all(a => found.any(b => distance(a, b) < size * 1e-4))
}

test "a crossing far outside a study counts once, if the tolerance reaches that far" {
  path = [Point(0.0, 0.0), Point(1e6, 100.0)]
  expect counts(woods(), path, level(), tolerance: 1e6) == [10, 0]
  expect counts(woods(), path, level(), tolerance: 449_800.0) == [4, 1]
}
