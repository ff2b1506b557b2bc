// Which stratum of a study has an object, and whose frames count it.

import math { tau }
import random
import survey { Frames, Grid, Placement, Point, Region, Study }
import ./exact { edges_of }
import ./parcels { Estate, marks }
import ./shapes { Scale, box, map_origin, rough_region, square, turned }
import ./woods { east, pond, west, west_with_pond, woods, woods_on_map }

fn objects() -> List<Point> {
  [(50, 50), (100, 50), (100, 100), (200, 50), (300, 0), (301, 50)].map(
    ((x, y)) => Point(F64(x), F64(y))
  )
}

fn owners(study: Study, points: [Point]) -> List<Int?> {
  points.map(point => study.stratum_of(point))
}

test "an object is in the first stratum that contains it" {
  expect owners(woods(), objects()) == [0, 0, 0, 1, 1, none]
  expect owners(Study([east(), west()]), objects()) == [1, 0, 0, 0, 0, none]
}

test "a border with none of the earlier stratum beside it belongs to the later one" {
  study = Study([west_with_pond(), east(), Region(pond())])
  expect owners(study, [Point(100.0, 50.0), Point(80.0, 50.0), Point(90.0, 50.0)]) == [1, 0, 2]
}

test "a sliver that two strata share is in the area twice, and its objects are the first one's" {
  study = Study([west(), Region(box(99.99999, 0.0, 300.0, 100.0))])
  expect study.area.is_near(30_000.001, 1e-9)
  expect owners(study, [Point(99.999995, 50.0), Point(100.000005, 50.0)]) == [0, 1]
}

test "a point that's far away, or isn't a number, is in no stratum" {
  expect woods().stratum_of(Point(50.0, each(1e100, 1e308, F64.infinity(), F64.nan()))) is none
}

test "objects keep their strata on a map that faces any way" (turn: u16) {
  angle = tau * F64(turn) / 65_536.0
  expect owners(woods_on_map(angle), turned(objects(), angle, map_origin)) == [0, 0, 0, 1, 1, none]
}

fn agrees_with_asking_each(study: Study, object: Point) -> Bool {
  study.stratum_of(object) == study.strata().find_where(region => region.contains(object))
}

// Each object is also moved in steps of about the rounding, to well past where it could count.
test "finding a stratum gives what asking each in turn does, on a map of parcels" (
  seed: u32,
  scale: Scale,
) {
  var rng = random.new(seed)
  estate = Estate.draw(edit rng, scale)
  study = Study(estate.strata(edit rng))
  for mark in marks() {
    for steps in [0.0, 10.0, 100.0] {
      shift = Point(steps * scale.hair() * rng.float(), 0.0)
      object = turned([shift], tau * rng.float(), estate.at(mark))[0]
      expect agrees_with_asking_each(study, object)
    }
  }
}

test "finding a stratum gives what asking each in turn does, where they fill each other's holes" (
  seed: u32,
  scale: Scale,
) {
  var rng = random.new(seed)
  (first, island) = (rough_region(edit rng, scale), rough_region(edit rng, scale))
  far = 2.0 * scale.radius
  sea = box(scale.x - far, scale.y - far, scale.x + far, scale.y + far)
  study = Study([first, Region(sea, [first.outline, island.outline])])
  corners = (edges_of(first) + edges_of(island)).map(((corner, _)) => corner)
  for object in corners + List.filled_by(100, _ => scale.point(edit rng)) {
    expect agrees_with_asking_each(study, object)
  }
}

// The hole's corner is on the outline's edge, until it's rounded to one side of it.
test "finding a stratum gives what asking each in turn does, in a very sharp corner" (turn: u16) {
  angle = tau * F64(turn) / 65_536.0
  hole = [Point(30.0, 0.0), Point(100.0, 1e-4), Point(100.0, 50.0), Point(30.0, 50.0)]
  study = Study([Region(turned(square(), angle, map_origin), [turned(hole, angle, map_origin)])])

  on_edge = List.filled_by(30, i => Point(30.0 + 1.0.ldexp(-i), 0.0))
  expect turned(on_edge, angle, map_origin).all(object => agrees_with_asking_each(study, object))
}

fn tallies(study: Study, points: [Point], edit rng: random.Rng) -> List<Int> {
  List.filled_by(study.strata().size, stratum => {
    study.frames(stratum, :spacing(20.0), Placement.draw(edit rng)).tally(points).sum()
  })
}

test "a study's tilings tally only their own stratum's objects" (seed: u32) {
  var rng = random.new(seed)
  expect tallies(woods(), objects(), edit rng) == [3, 2]
  expect tallies(Study([east(), west()]), objects(), edit rng) == [4, 1]
  expect tallies(Study([west_with_pond(), east()]), objects(), edit rng) == [2, 3]

  angle = tau * rng.float()
  expect tallies(woods_on_map(angle), turned(objects(), angle, map_origin), edit rng) == [3, 2]

  alone = [west(), east()].map(region => Frames(region, :spacing(20.0), Placement.draw(edit rng)))
  expect alone.map(tiling => tiling.tally(objects()).sum()) == [3, 4]
}

test "tilings of all the strata credit each object in the study once" (seed: u32, scale: Scale) {
  var rng = random.new(seed)
  estate = Estate.draw(edit rng, scale)
  study = Study(estate.strata(edit rng))
  tilings = List.filled_by(study.strata().size, stratum => {
    lined_up = Placement(0.0, 0.0, (4.0 * estate.angle / tau).floor_mod(1.0))
    placement = if rng.chance(0.5) { lined_up } else { Placement.draw(edit rng) }
    study.frames(stratum, :spacing(estate.parcel_side() / 2.0), placement)
  })

  for object in marks().map(mark => estate.at(mark)) {
    is_in_study = study.strata().any(region => region.contains(object))
    expect tilings.count(tiling => tiling.credit(object) is not none) == Int(is_in_study)
    expect tilings.find_where(tiling => tiling.credit(object) is not none)
      == study.stratum_of(object)
  }
}

test "a whole frame doesn't count an object where its stratum overlaps an earlier one" {
  study = Study([Region(box(0.0, 0.0, 200.01, 100.0)), Region(box(200.0, 99.99, 400.0, 200.0))])
  object = Point(200.005, 99.995)
  alone = Frames(study.strata()[1], :spacing(100.0), Placement(0.00002, 0.49997, 0.0), side: 0.005)
  expect alone.credit(object) is some(index) and alone.frames[index].is_whole
  expect study.frames(1, :spacing(100.0), alone.placement, side: 0.005).credit(object) is none
}

test "a study's points and frames are laid as on the region alone" (seed: u32) {
  var rng = random.new(seed)
  (stratum, placement) = (rng.below(2), Placement.draw(edit rng))
  study = woods_on_map(tau * rng.float())
  region = study.strata()[stratum]
  expect study.grid(stratum, :budget(50.0), placement).points
    == Grid(region, :budget(50.0), placement).points
  expect study.frames(stratum, :budget(50.0), placement, side: 5.0).frames
    == Frames(region, :budget(50.0), placement, side: 5.0).frames
}

test "a study's points and frames are refused as on the region alone, and on a missing stratum" {
  (at, missing) = (Placement(0.1, 0.2, 0.3), each(2, -1, Int.min_value()))
  expect woods().grid(1, :budget(-1.0), at) fails :bad_budget(_)
  expect woods().grid(1, :spacing(0.04), at) fails :too_many_probes(_)
  expect woods().frames(1, :spacing(20.0), at, side: 21.0) fails :frames_overlap(_)
  expect woods().grid(missing, :budget(-1.0), at) fails :no_such_stratum(n) and n == missing
  expect woods().frames(missing, :spacing(20.0), at) fails :no_such_stratum(n) and n == missing
}
