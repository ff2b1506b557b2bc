// Points, paths and regions that several files' tests use.

import math { tau }
import random
import survey { Lines, Placement, Point, Region }

// Where a map might be on a national grid.
pub const map_origin = Point { x: 512_345.6, y: 6_712_345.7 }

pub fn distance(a: Point, b: Point) -> F64 { (a.x - b.x).hypot(a.y - b.y) }

pub fn between(a: Point, b: Point, fraction: F64) -> Point {
  Point(a.x + (b.x - a.x) * fraction, a.y + (b.y - a.y) * fraction)
}

pub fn points(pairs: [(F64, F64)], shift: Point = Point(0.0, 0.0)) -> List<Point> {
  pairs.map(((x, y)) => Point(x + shift.x, y + shift.y))
}

// The path that goes all the way around a ring.
pub fn closed(ring: [Point]) -> List<Point> { ring + [ring[0]] }

// The straight path from a to b, in equal steps.
pub fn in_steps(a: Point, b: Point, steps: Size) -> List<Point> {
  List.filled_by(steps, i => between(a, b, F64(i) / F64(steps))) + [b]
}

// Cuts each side of a ring into equal steps.
pub fn ring_in_steps(ring: [Point], steps: Size) -> List<Point> {
  List
    .filled_by(ring.size, i => in_steps(ring[i], ring[(i + 1) % ring.size], steps))
    .flat_map(side => copy side[..steps])
}

// Turns a ring about (0, 0), and then moves that point to a center.
pub fn turned(ring: [Point], angle: F64, center: Point = Point(0.0, 0.0)) -> List<Point> {
  (cos, sin) = (angle.cos(), angle.sin())
  ring.map(at => Point(center.x + (at.x * cos - at.y * sin), center.y + (at.x * sin + at.y * cos)))
}

pub fn box(left: F64, low: F64, right: F64, high: F64) -> List<Point> {
  [Point(left, low), Point(right, low), Point(right, high), Point(left, high)]
}

pub fn square() -> List<Point> { box(0.0, 0.0, 100.0, 100.0) }

// An upright path that's as high as the square.
pub fn fence(x: F64) -> List<Point> { [Point(x, 0.0), Point(x, 100.0)] }

pub fn level() -> Placement { Placement(0.0, 0.5, 0.0) }

// On a region that's as high as the square, these run along y = 5, 15 and so on.
pub fn level_lines(outline: [Point], holes: [List<Point>] = []) -> Lines {
  Lines(Region(outline, holes), :spacing(10.0), level())
}

// The square, with one of side 20 cut out of its middle.
pub fn courtyard() -> Region { Region(square(), [box(40.0, 40.0, 60.0, 60.0)]) }

// The README's field, without its pond.
pub fn field() -> Region { Region(box(0.0, 0.0, 400.0, 300.0)) }

pub fn field_with_pond(shift: Point = Point(0.0, 0.0)) -> Region {
  outline = points([(0.0, 0.0), (400.0, 0.0), (400.0, 300.0), (0.0, 300.0)], shift)
  Region(outline, [points([(250.0, 200.0), (350.0, 200.0), (300.0, 280.0)], shift)])
}

// A jagged ring that stays between a third of the radius and all of it.
pub fn star(edit rng: random.Rng, center: Point, radius: F64, corners: Size) -> List<Point> {
  List.filled_by(corners, i => {
    angle = tau * F64(i) / F64(corners)
    distance = radius * (1.0 + 2.0 * rng.float()) / 3.0
    Point(center.x + distance * angle.cos(), center.y + distance * angle.sin())
  })
}

// Coordinates as a microscope, a sketch and a national map grid would have them.
pub table Scale | x: F64    | y: F64      | radius: F64 {
  slide         | 0.0       | 0.0         | 0.00003
  sketch        | -7.0      | 3.0         | 100.0
  map           | 512_345.6 | 6_712_345.7 | 300.0
}

pub fn Scale.point(self, edit rng: random.Rng) -> Point {
  Point(@x + @radius * (2.0 * rng.float() - 1.0), @y + @radius * (2.0 * rng.float() - 1.0))
}

// Takes a map within ±1, and makes it as large as the scale, where it's turned by an angle.
pub fn Scale.place(self, ring: [Point], angle: F64) -> List<Point> {
  turned(ring.map(at => Point(at.x * @radius, at.y * @radius)), angle, Point(@x, @y))
}

// The lattice's unit, on a map with this largest coordinate. It's worked out apart from the
// package, so that a change to the rounding fails a test.
pub fn unit_for(largest: F64) -> F64 { 1.0.ldexp(largest.frexp().1 - 50) }

// The largest coordinate of a map that reaches some radii from the scale's center.
pub fn Scale.largest(self, radii: F64 = 1.0) -> F64 { max(@x.abs(), @y.abs()) + radii * @radius }

// README.md's rough size for a unit, which is from about half of the real one to all of it.
pub fn Scale.hair(self, radii: F64 = 1.0) -> F64 { 1e-15 * @largest(radii) }

// The same as a length that place takes. A map within ±1 reaches under 1.5 radii, at any angle.
pub fn Scale.hair_to_place(self) -> F64 { @hair(1.5) / @radius }

// A star with up to three holes, which may overlap each other and the outline.
pub fn rough_region(edit rng: random.Rng, scale: Scale) -> Region {
  outline = star(edit rng, Point(scale.x, scale.y), scale.radius, rng.between(8, 20))
  holes = List.filled_by(rng.below(4), _ => {
    center = scale.point(edit rng)
    star(edit rng, center, scale.radius / 3.0, rng.between(3, 8))
  })

  Region(outline, holes)
}
