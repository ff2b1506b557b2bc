// Regions that several files' tests use.

import math { tau }
import random
import survey { Point, Region }

pub fn box(left: F64, low: F64, right: F64, high: F64) -> List<Point> {
  [Point(left, low), Point(right, low), Point(right, high), Point(left, high)]
}

// A square of side 100, with one of side 20 cut out of its middle.
pub fn courtyard() -> Region {
  Region(box(0.0, 0.0, 100.0, 100.0), [box(40.0, 40.0, 60.0, 60.0)])
}

// The README's field, without its pond.
pub fn field() -> Region { Region(box(0.0, 0.0, 400.0, 300.0)) }

// A jagged ring that stays between a third of the radius and all of it.
pub fn star(edit rng: random.Rng, center: Point, radius: F64, corners: Size) -> List<Point> {
  List.filled_by(corners, i => {
    angle = tau * F64(i) / F64(corners)
    distance = radius * (1.0 + 2.0 * rng.float()) / 3.0
    Point(center.x + distance * angle.cos(), center.y + distance * angle.sin())
  })
}

// Coordinates as a microscope, a sketch and a national map grid would have them.
pub table Scale | x: F64    | y: F64      | radius: F64 {
  slide         | 0.0       | 0.0         | 0.00003
  sketch        | -7.0      | 3.0         | 100.0
  map           | 512_345.6 | 6_712_345.7 | 300.0
}

pub fn Scale.point(self, edit rng: random.Rng) -> Point {
  Point(@x + @radius * (2.0 * rng.float() - 1.0), @y + @radius * (2.0 * rng.float() - 1.0))
}

// A star with up to three holes, which may overlap each other and the outline.
pub fn rough_region(edit rng: random.Rng, scale: Scale) -> Region {
  outline = star(edit rng, Point(scale.x, scale.y), scale.radius, rng.between(8, 20))
  holes = List.filled_by(rng.below(4), _ => {
    center = scale.point(edit rng)
    star(edit rng, center, scale.radius / 3.0, rng.between(3, 8))
  })

  Region(outline, holes)
}

// Turns a ring about (0, 0), and then moves that point to a center.
pub fn turned(ring: [Point], angle: F64, center: Point = Point(0.0, 0.0)) -> List<Point> {
  (cos, sin) = (angle.cos(), angle.sin())
  ring.map(at => Point(center.x + (at.x * cos - at.y * sin), center.y + (at.x * sin + at.y * cos)))
}
