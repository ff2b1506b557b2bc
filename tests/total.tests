// The total of a study's strata.

import math { tau }
import random
import survey { Area, Estimate, Grid, Interval, Placement, Point, Reading, Region, Study }
import ./averages { expect_total, total_length }
import ./shapes { box, map_origin, turned }
import ./woods { cover, east, pond, total_of, woods, woods_on_map }

fn is_about(estimate: Estimate, value: F64, error: F64) -> Bool {
  estimate.value.is_near(value, 1e-9)
    and estimate.variation is some(variation)
    and variation.standard_error.is_near(error, 0.005)
}

fn spans(found: Interval?, low: F64, high: F64) -> Bool {
  found is some(interval) and interval.low.is_near(low, 0.05) and interval.high.is_near(high, 0.05)
}

test "a total adds up its strata's values and squared errors, in any order" (seed: u32) {
  var rng = random.new(seed), readings = cover()
  rng.shuffle(edit readings)
  total = woods().total(readings)
  expect is_about(total.strata[0], 4400.0, 230.94) and is_about(total.strata[1], 4800.0, 800.0)
  expect total.value == 9200.0
  expect total.standard_error is some(error) and error.is_near(832.67, 0.005)
  expect total.degrees_of_freedom is some(freedom) and freedom.is_near(1.16955, 5e-6)
  expect "{total}".starts_with("9200 ± 832.66")
  expect "{total}".ends_with("(standard error, from 2 strata)")
}

test "each stratum may have its own spacing and its own size of frame" {
  study = woods()
  total = study.total([
    study.frames(0, :spacing(20.0), Placement(0.1, 0.1, 0.1), side: 5.0).record(3),
    study.frames(0, :spacing(20.0), Placement(0.2, 0.2, 0.2), side: 5.0).record(5),
    study.frames(1, :spacing(30.0), Placement(0.3, 0.3, 0.3), side: 10.0).record(10),
    study.frames(1, :spacing(30.0), Placement(0.4, 0.4, 0.4), side: 10.0).record(14),
  ])

  expect is_about(total.strata[0], 64.0, 16.0) and is_about(total.strata[1], 108.0, 18.0)
  expect total.value == 172.0
  expect total.standard_error is some(error) and error.is_near(24.083, 0.0005)
  expect total.degrees_of_freedom is some(freedom) and freedom.is_near(1.973, 0.0005)
  expect total.plan(15.0) == [3, 4]
}

test "a total has an interval, and so has each of its strata" {
  total = woods().total(cover())
  expect total.strata == [Estimate.of(cover()[..3]), Estimate.of(cover()[3..])]
  expect spans(total.interval(0.95), 1637.1, 16_762.9)
  expect spans(total.interval(0.8), 6998.1, 11_401.9)
  expect spans(total.strata[0].interval(0.95), 3406.3, 5393.7)
  expect spans(total.strata[1].interval(0.95), 0.0, 14_965.0)
  expect each(total, woods().total(cover()[..4])).interval(each(0.49, 1.0, 95.0)) fails :bad_level(
    _
  )
}

test "if a stratum has one placement, the total has no error and no interval" {
  total = woods().total(cover()[..4])
  expect total.value == 8400.0 and total.standard_error is none and total.degrees_of_freedom is none
  expect total.interval(0.95) is none
  expect "{total}" == "8400 (stratum 1 has no error, so the total's is unknown)"
  expect "{woods().total(cover()[2..4])}".contains("stratum 0 has no error")
}

test "if a stratum's lines all have one turn, the total has no error and no interval" {
  study = woods()
  laid = [(0, 0.1, 0.2), (0, 0.2, each(0.3, 0.5)), (1, 0.3, 0.5), (1, 0.4, 0.5), (1, 0.5, 0.5)]
  total = study.total(laid.map(((stratum, across, turn)) => {
    study.lines(stratum, :spacing(10.0), Placement(0.0, across, turn)).record(3)
  }))

  expect total.strata[0].variation is not none and total.standard_error is none
  expect total.interval(0.95) is none and "{total}".contains("stratum 1 has no error")
}

test "a stray reading is refused first, then a repeated placement, then a stratum with none" {
  expect woods().total(cover()[..3]) fails :unread_stratum(1)
  expect woods().total(List<Reading<Area>>()) fails :unread_stratum(0)

  var readings = cover()
  readings[3] = Grid(east(), :spacing(20.0), Placement(0.1, 0.2, 0.3)).record(10)
  expect woods().total(readings) fails :repeated_placement(3)
  expect woods().total(readings[..3] + readings[..2]) fails :repeated_placement(3)

  stray = Grid(Region(pond()), :spacing(5.0), Placement(0.9, 0.9, 0.9)).record(1)
  expect woods().total(readings + [stray, stray]) fails :outside_study(5)
  expect woods().total([stray]) fails :outside_study(0)
}

test "a total whose error is 0 has its value at both ends of its interval" {
  total = total_of([[3, 3], [0, 0, 0]], 8.0)
  expect total.standard_error == 0.0 and total.degrees_of_freedom is none
  expect total.interval(0.9999) == Interval { low: 3.0, high: 3.0 }
}

test "a stratum whose error is 0 leaves the other's degrees of freedom as they are" {
  total = total_of([[3, 3], [20, 24, 25, 29]], 8.0)
  own = total.strata[1].interval(0.9) else panic("it has four placements")
  expect total.degrees_of_freedom == 3.0
  expect spans(total.interval(0.9), own.low + 3.0, own.high + 3.0)
}

test "errors add up alike however large or small the areas are" {
  size = each(8.0, 8e90, 8e-90)
  total = total_of([[10, 14], [20, 24]], size)
  expect total.standard_error is some(error)
    and (error / (size / 8.0).powi(2)).is_near(8.0.sqrt(), 1e-9)
  expect total.degrees_of_freedom is some(freedom) and freedom.is_near(2.0, 1e-9)
}

test "a road on a border counts once in the total, on average" {
  angle = tau * each(0.0, 0.11, 0.25, 0.6)
  road = turned([Point(100.0, 0.0), Point(100.0, 100.0)], angle, map_origin)
  total = total_length(woods_on_map(angle), [road], 2000)
  expect total.strata[1].value == 0.0
  expect_total(total, 100.0, error_below: 1.2)
}

test "roads that meet where four stands do count once in the total, on average" {
  study = Study([(0.0, 0.0), (100.0, 100.0), (100.0, 0.0), (0.0, 100.0)].map(((x, y)) => {
    Region(turned(box(x, y, x + 100.0, y + 100.0), 0.4, map_origin))
  }))

  roads = [[Point(100.0, -50.0), Point(100.0, 250.0)], [Point(0.0, 100.0), Point(200.0, 100.0)]]
  total = total_length(study, roads.map(road => turned(road, 0.4, map_origin)), 500)
  expect_total(total, 400.0, error_below: 2.0)
}

test "tilings give the exact number of objects in the study" {
  study = woods()
  objects = List.filled_by(33 * 3, i => Point(F64(i / 3) * 10.0, F64(i % 3) * 50.0))
  var rng = random.new(1)
  total = study.total([0, 1, 1, 0].map(stratum => {
    tiling = study.frames(stratum, :spacing(20.0), Placement.draw(edit rng))
    tiling.record(tiling.tally(objects).sum())
  }))

  expect total.value == 31.0 * 3.0 and total.standard_error == 0.0
}
