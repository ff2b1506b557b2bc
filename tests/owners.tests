// Which stratum of a study has an object.

import math { tau }
import random
import survey { Point, Region, Study }
import ./estates { Estate, marks }
import ./exact { edges_of }
import ./shapes { Scale, box, rough_region, turned }
import ./woods { east, map_origin, pond, west, west_with_pond, woods, woods_on_map }

fn objects() -> List<Point> {
  [(50, 50), (100, 50), (100, 100), (200, 50), (300, 0), (301, 50)].map(
    ((x, y)) => Point(F64(x), F64(y))
  )
}

fn owners(study: Study, points: [Point]) -> List<Int?> {
  points.map(point => study.stratum_of(point))
}

test "an object is in the first stratum that contains it" {
  expect owners(woods(), objects()) == [0, 0, 0, 1, 1, none]
  expect owners(Study([east(), west()]), objects()) == [1, 0, 0, 0, 0, none]
}

test "a border with none of the earlier stratum beside it belongs to the later one" {
  study = Study([west_with_pond(), east(), Region(pond())])
  expect owners(study, [Point(100.0, 50.0), Point(80.0, 50.0), Point(90.0, 50.0)]) == [1, 0, 2]
}

test "a point that's far away, or isn't a number, is in no stratum" {
  expect woods().stratum_of(Point(50.0, each(1e100, 1e308, F64.infinity(), F64.nan()))) is none
}

test "objects keep their strata on a map that faces any way" (turn: u16) {
  angle = tau * F64(turn) / 65_536.0
  expect owners(woods_on_map(angle), turned(objects(), angle, map_origin)) == [0, 0, 0, 1, 1, none]
}

fn agrees_with_asking_each(study: Study, object: Point) -> Bool {
  study.stratum_of(object) == study.strata().find_where(region => region.contains(object))
}

// Each object is also moved in steps of about the rounding, to well past where it could count.
test "finding a stratum gives what asking each in turn does, on a map of parcels" (
  seed: u32,
  scale: Scale,
) {
  var rng = random.new(seed)
  estate = Estate.draw(edit rng, scale)
  study = Study(estate.strata(edit rng))
  step = 1e-15 * (scale.y + scale.radius)
  for mark in marks() {
    for steps in [0.0, 10.0, 100.0] {
      shift = Point(steps * step * rng.float(), 0.0)
      object = turned([shift], tau * rng.float(), estate.at(mark))[0]
      expect agrees_with_asking_each(study, object)
    }
  }
}

test "and on rough regions that fill each other's holes" (seed: u32, scale: Scale) {
  var rng = random.new(seed)
  (first, island) = (rough_region(edit rng, scale), rough_region(edit rng, scale))
  far = 2.0 * scale.radius
  sea = box(scale.x - far, scale.y - far, scale.x + far, scale.y + far)
  study = Study([first, Region(sea, [first.outline, island.outline])])
  corners = (edges_of(first) + edges_of(island)).map(((corner, _)) => corner)
  for object in corners + List.filled_by(100, _ => scale.point(edit rng)) {
    expect agrees_with_asking_each(study, object)
  }
}

// The hole's corner is on the outline's edge, until it's rounded to one side of it.
test "and at the tip of a very sharp corner between two rings" (turn: u16) {
  angle = tau * F64(turn) / 65_536.0
  hole = [Point(30.0, 0.0), Point(100.0, 1e-4), Point(100.0, 50.0), Point(30.0, 50.0)]
  study = Study([
    Region(turned(box(0.0, 0.0, 100.0, 100.0), angle, map_origin), [
      turned(hole, angle, map_origin),
    ]),
  ])

  on_edge = List.filled_by(30, i => Point(30.0 + 1.0.ldexp(-i), 0.0))
  expect turned(on_edge, angle, map_origin).all(object => agrees_with_asking_each(study, object))
}
