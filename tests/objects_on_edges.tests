// Objects on edges, where the region may or may not come right up to them.

import math { tau }
import random
import survey { Frames, Placement, Point, Region }
import ./shapes { Scale, box, map_origin, points, square, turned }

test "an object on the outline doesn't count where a lake was cut off" {
  region = Region(square(), [box(0.0, 0.0, 50.0, 50.0)])
  wet = points([(0.0, 0.0), (25.0, 0.0), (0.0, 25.0)])
  dry = points([(50.0, 0.0), (0.0, 50.0), (50.0, 25.0), (50.0, 50.0), (75.0, 0.0)])
  expect not wet.any(object => region.contains(object))
  expect dry.all(object => region.contains(object))

  tiling = Frames(region, :spacing(20.0), Placement(0.25, 0.25, 0.0))
  expect tiling.frames.size == 35 and tiling.tally(wet + dry).sum() == 5
}

// Each of the objects, on the map as it's given and at many angles, and at map coordinates too.
fn expect_contains(outline: [Point], holes: [List<Point>], objects: [Point], is_in: Bool) {
  for shift in [Point(0.0, 0.0), map_origin] {
    for step in 0..120 {
      moved = ([copy objects, copy outline] + holes).map(ring => {
        centered = ring.map(at => Point(at.x - 50.0, at.y - 50.0))
        turned(centered, tau * F64(step) / 120.0, Point(50.0 + shift.x, 50.0 + shift.y))
      })

      region = Region(moved[1], moved[2..])
      expect moved[0].all(object => region.contains(object) == is_in)
    }
  }
}

test "an object where two holes abut counts only at the ends of the seam" {
  holes: List<List<Point>> = [box(20.0, 20.0, 50.0, 80.0), box(50.0, 20.0, 80.0, 80.0)]
  expect_contains(square(), holes, points([(50.0, 20.0), (50.0, 80.0), (20.0, 50.0)]), true)
  expect_contains(square(), holes, points([(50.0, 50.0), (50.0, 20.001)]), false)
}

test "an object counts where two holes touch, on a slit, and at a sharp tip" {
  touching: List<List<Point>> = [box(20.0, 20.0, 50.0, 50.0), box(50.0, 50.0, 80.0, 80.0)]
  expect_contains(square(), touching, [Point(50.0, 50.0)], true)

  slit = points([(20.0, 50.0), (80.0, 50.0), (50.0, 50.0)])
  expect_contains(square(), [slit], [Point(30.0, 50.0)] + slit, true)

  triangle = points([(0.0, 0.0), (1000.0, 0.0), (1000.0, 1.0)])
  expect_contains(triangle, [], triangle, true)
}

// The holes have different corners along the seam, and may miss each other or overlap by a hair.
test "an object doesn't count anywhere across a seam, or along it until its very end" (
  seed: u32,
  scale: Scale,
) {
  var rng = random.new(seed)
  hair = scale.hair_to_place()
  (angle, joint) = (tau * rng.float(), 0.4 * rng.float() - 0.2)
  gap = hair * F64(rng.between(-4, 4))
  holes = [box(-0.5, -0.6, -gap, 0.7), box(0.0, -0.5, 0.5, joint), box(0.0, joint, 0.6, 0.5)]
  outline = scale.place(box(-1.0, -1.0, 1.0, 1.0), angle)
  region = Region(outline, holes.map(hole => scale.place(hole, angle)))
  tiling = Frames(region, :spacing(scale.radius / 2.0), Placement.draw(edit rng))

  var wet = List<Point>(), dry = List<Point>()
  for steps in -50..=50 {
    off = F64(steps) * hair
    wet.extend([Point(off, 0.8 * rng.float() - 0.4), Point(off, joint), Point(0.0, joint + off)])
    wet.push(Point(0.0, 0.5 - 150.0 * hair + off))
    dry.push(Point(0.0, 0.5 + off.abs()))
  }

  expect not scale.place(wet, angle).any(object => region.contains(object))
  expect tiling.tally(scale.place(wet + dry, angle)).sum() == dry.size
}

fn spoke(angle: F64, length: F64) -> Point { Point(length * angle.cos(), length * angle.sin()) }

// The holes are slices of a pie, each with its own radius, and some are very thin.
test "an object where many holes meet counts just if they leave a gap, however sharp" (
  seed: u32,
  scale: Scale,
) {
  var rng = random.new(seed)
  hair = scale.hair_to_place()
  sharpest = 400.0 * hair
  gap = if rng.chance(0.5) { sharpest } else { sharpest.pow(rng.float()) }
  thin = sharpest.pow(rng.float())
  cuts = [0.0, gap, gap + thin, 3.0, 3.0 + rng.float(), 5.0, tau]
  slices = List.filled_by(cuts.size - 1, i => {
    radius = 0.5 + 0.4 * rng.float()
    [Point(0.0, 0.0), spoke(cuts[i], radius), spoke(cuts[i + 1], radius)]
  })

  angle = tau * rng.float()
  outline = scale.place(box(-1.0, -1.0, 1.0, 1.0), angle)
  holes = slices.map(slice => scale.place(slice, angle))
  (whole, cut) = (Region(outline, holes), Region(outline, holes[1..]))
  for power in 2..60 {
    beside_gap = scale.place([0.0, gap].map(at => spoke(at, 1.0.ldexp(-power))), angle)
    expect beside_gap.all(object => cut.contains(object) and not whole.contains(object))
  }
}

test "an outline's spike counts to its tip if it has any width, and not at all if it has none" (
  seed: u32,
  scale: Scale,
) {
  var rng = random.new(seed)
  hair = scale.hair_to_place()
  (angle, width) = (tau * rng.float(), (30.0 * hair).pow(1.0 - 0.9 * rng.float().powi(4)))
  for (base, is_in) in [(width, true), (0.0, false)] {
    spike = points([(0.0, 0.0), (1.0, 0.0), (0.3, 0.7 * base), (0.0, base)])
    rest = points([(0.0, 1.0), (-1.0, 1.0), (-1.0, -1.0), (0.0, -1.0)])
    region = Region(scale.place(spike + rest, angle))
    objects = scale.place(points([(1.0, 0.0), (0.999, 0.0), (0.3, 0.0), (0.1, 0.0)]), angle)
    expect objects.all(object => region.contains(object) == is_in)
  }
}
