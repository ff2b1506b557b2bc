import math { pi }
import random
import survey { Frames, Placement, Point, Region, counting_point }
import ./averages { expect_mean, repeated }
import ./exact { edges_of, is_in_region, is_in_ring, is_well_inside }
import ./shapes { Scale, between, box, courtyard, points, rough_region, square }

test "frames are kept where they reach the region, and marked where an edge cuts them" {
  frames = Frames(courtyard(), :spacing(50.0), Placement(0.875, 0.875, 0.0), side: 10.0)
  expect frames.frames.size == 8 and not frames.frames.any(frame => frame.is_whole)
  expect frames.frames[0].corners[..] == box(-6.25, -6.25, 3.75, 3.75)
  expect frames.frames[4].corners[0] == Point(93.75, 43.75)
  expect frames.tally([Point(1.0, 1.0), Point(-1.0, 1.0), Point(20.0, 1.0), Point(96.0, 99.0)])
    == [1, 0, 0, 0, 0, 0, 0, 1]
}

test "a frame has its first corner and the sides that meet there, and no other border" {
  frames = Frames(courtyard(), :spacing(80.0), Placement(0.5, 0.5, 0.0), side: 5.0)
  expect frames.frames[0].corners[0] == Point(10.0, 10.0) and frames.frames[0].is_whole
  (x, y) = (each(10.0, 12.0, 15.0), each(10.0, 12.0, 15.0))
  expect frames.credit(Point(x, y)) == if x < 15.0 and y < 15.0 { some(0) } else { none }
}

test "a tiling that lines up with the region counts the objects on all of its borders" {
  frames = Frames(courtyard(), :spacing(10.0), Placement(0.0, 0.0, each(0.0, 0.5, 1.0 - 1e-16)))
  objects = List.filled_by(21 * 21, i => Point(F64(i % 21) * 5.0, F64(i / 21) * 5.0))
  expect frames.record(frames.tally(objects).sum()).value == 21.0 * 21.0 - 3.0 * 3.0
}

test "a tiling credits each object in the region once, even on a border" (seed: u32, scale: Scale) {
  var rng = random.new(seed)
  region = rough_region(edit rng, scale)
  frames = Frames(region, :spacing(scale.radius / 3.0), Placement.draw(edit rng))
  var objects = List<Point>()
  for frame in frames.frames {
    (a, b, c) = (frame.corners[0], frame.corners[1], frame.corners[2])
    objects.extend([a, between(a, b, 0.5), between(b, c, 0.5)])
  }

  expect frames.tally(objects).sum() == objects.count(object => is_in_region(region, object))
  for (a, b) in edges_of(region) {
    for object in [a, between(a, b, 0.5)] {
      expect (frames.credit(object) is not none) == region.contains(object)
    }
  }
}

test "an object is credited to the one frame that's drawn around it" (seed: u32, scale: Scale) {
  var rng = random.new(seed)
  region = rough_region(edit rng, scale)
  spacing = scale.radius / 3.0
  side = spacing * if rng.chance(0.5) { 1.0 } else { 0.7 }
  frames = Frames(region, :spacing(spacing), Placement.draw(edit rng), side)
  for _ in 0..40 {
    object = scale.point(edit rng)
    expect frames.frames.count(frame => is_in_ring(frame.corners, object)) <= 1
    around = frames.frames.find_where(frame => is_in_ring(frame.corners, object))
    expect frames.credit(object) == if is_in_region(region, object) { around } else { none }
  }

  for frame in frames.frames.filter(frame => frame.is_whole) {
    for i in 0..4 {
      expect is_well_inside(region, frame.corners[i], frame.corners[(i + 1) % 4])
    }
  }
}

test "a frame with a small hole in it isn't whole" {
  region = Region(square(), [box(12.0, 12.0, 14.0, 14.0)])
  frames = Frames(region, :spacing(80.0), Placement(0.5, 0.5, 0.0), side: 5.0)
  expect frames.frames.map(frame => frame.is_whole) == [false, true, true, true]
  expect frames.credit(Point(13.0, 13.0)) is none and frames.credit(Point(11.0, 13.0)) == 0
}

test "a number is right on average, even for objects along the region's edge" {
  region = courtyard()
  objects = List.filled_by(100, i => Point(F64(i), if i % 2 == 0 { 0.0 } else { 39.5 }))
  var rng = random.new(5)
  readings = repeated(edit rng, 2000, at => {
    frames = Frames(region, :budget(10.0), at, side: 15.0)
    frames.record(frames.tally(objects).sum())
  })

  expect_mean(readings, 100.0, error_below: 1.0)
}

test "frames that would overlap, or have no size, are refused" {
  placement = Placement(0.5, 0.5, 0.5)
  expect Frames(courtyard(), :spacing(10.0), placement, side: 10.1) fails :frames_overlap(_)
  bad = each(0.0, -1.0, F64.nan())
  expect Frames(courtyard(), :spacing(10.0), placement, side: bad) fails :bad_size(_, _, _)
}

test "a bad object or count is refused, and a far object is just outside" {
  frames = Frames(courtyard(), :spacing(10.0), Placement(0.5, 0.5, 0.5))
  expect frames.credit(Point(F64.nan(), 1.0)) fails :bad_point(_)
  expect frames.tally([Point(1.0, F64.infinity())]) fails :bad_point(_)
  expect frames.credit(Point(1e100, -1e100)) is none
  expect frames.record(-1) fails :bad_count(-1)

  missed = Frames(courtyard(), :spacing(1000.0), Placement(0.5, 0.5, 0.5), side: 1.0)
  expect missed.record(0).value == 0.0
  expect missed.record(1) fails :bad_count(1)
}

test "a shape has the same counting point however its corners are listed" {
  corners = box(1.0, 2.0, 3.0, 4.0)
  first = each(0..4)
  listed = corners[first..] + corners[..first]
  expect counting_point(listed) == Point(1.0, 2.0)
  expect counting_point(listed.reversed()) == Point(1.0, 2.0)
}

test "a shape's counting point is its leftmost, even if another is lower" {
  expect counting_point([Point(2.0, 0.0), Point(1.0, 5.0), Point(3.0, 4.0)]) == Point(1.0, 5.0)
}

test "an empty shape has no counting point, and a bad one is refused" {
  expect counting_point([]) is none
  expect counting_point([Point(0.0, 0.0), Point(1.0, F64.nan())]) fails :bad_point(_)
}

test "a shape that spreads over many frames is credited to one" (seed: u32) {
  var rng = random.new(seed)
  frames = Frames(courtyard(), :spacing(10.0), Placement.draw(edit rng))
  point = counting_point(box(5.0, 5.0, 95.0, 35.0)) else panic("a box has corners")
  expect frames.tally([point]).sum() == 1
}

// The proofs leave this to tests: contains and the frames each round the region in their own way.
// The objects step off an edge, which the frames' borders run along, until they leave the region.
test "an object just off an edge is credited for as long as the region contains it" (
  seed: u32,
  scale: Scale,
) {
  var rng = random.new(seed)
  turn = rng.float()
  angle = turn * pi / 2.0
  region = Region(scale.place(box(-1.0, -1.0, 1.0, 1.0), angle))
  frames = Frames(region, :spacing(scale.radius / 2.0), Placement(0.0, 0.0, turn))
  for steps in -100..=100 {
    (out, along) = (1.0 + F64(steps) * scale.hair_to_place(), 2.0 * rng.float() - 1.0)
    around = points([(out, along), (-out, along), (along, out), (-out, -out)])
    for object in scale.place(around, angle) {
      expect (frames.credit(object) is not none) == region.contains(object)
      if steps <= 0 or steps == 100 { expect region.contains(object) == (steps <= 0) }
    }
  }
}

test "a budget of one frame may be as large as a square plot" {
  plot = Region(box(0.0, 0.0, 0.7, 0.7))
  frames = Frames(plot, :budget(1.0), Placement(0.5, 0.5, 0.5), side: 0.7)
  expect frames.side == frames.spacing
}

test "a budget of frames that just fills a plot tiles it" (seed: u32, scale: Scale) {
  var rng = random.new(seed)
  (columns, rows) = (F64(rng.between(1, 4)), F64(rng.between(1, 4)))
  (size, angle) = (0.1 + rng.float(), pi * rng.float())
  corners = box(0.0, 0.0, columns * size, rows * size)
  plot = Region(scale.place(corners, angle))
  (side, placement) = (size * scale.radius, Placement.draw(edit rng))
  budget = columns * rows

  // Even a hair's breadth between frames could lose an object on a border.
  frames = Frames(plot, :budget(budget), placement, side)
  expect frames.side == frames.spacing and frames.side.is_near(side, side * 1e-8)

  expect Frames(plot, :budget(budget), placement, side * (1.0 + 1e-7)) fails :frames_overlap(_)
  expect Frames(plot, :budget(budget), placement, side * (1.0 - 1e-7)).side < frames.spacing
}

// README.md gives this way to draw a lake in two halves, or one that's on the outline.
test "holes that reach past a seam by a frame's diagonal leave no frames along it" (seed: u32) {
  var rng = random.new(seed)
  halves: List<List<Point>> = [box(-8.0, 20.0, 58.0, 80.0), box(42.0, 20.0, 80.0, 80.0)]
  region = Region(square(), halves)
  for frame in Frames(region, :spacing(5.0), Placement.draw(edit rng)).frames {
    expect not frame.corners.all(corner => corner.x < 79.0 and 21.0 < corner.y < 79.0)
  }
}
