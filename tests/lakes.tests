// Objects on edges, where the region may or may not come right up to them.

import math { tau }
import survey { Frames, Placement, Point, Region }
import ./shapes { box, turned }

fn points(pairs: [(F64, F64)]) -> List<Point> { pairs.map(((x, y)) => Point(x, y)) }

fn square() -> List<Point> { box(0.0, 0.0, 100.0, 100.0) }

test "an object on the outline doesn't count where a lake was cut off" {
  region = Region(square(), [box(0.0, 0.0, 50.0, 50.0)])
  wet = points([(0.0, 0.0), (25.0, 0.0), (0.0, 25.0)])
  dry = points([(50.0, 0.0), (0.0, 50.0), (50.0, 25.0), (50.0, 50.0), (75.0, 0.0)])
  expect not wet.any(object => region.contains(object))
  expect dry.all(object => region.contains(object))

  tiling = Frames(region, :spacing(20.0), Placement(0.25, 0.25, 0.0))
  expect tiling.frames.size == 35 and tiling.tally(wet + dry).sum() == 5
}

// Each of the objects, on the map as it's given and at many angles, and at map coordinates too.
fn expect_contains(outline: [Point], holes: [List<Point>], objects: [Point], is_in: Bool) {
  for shift in [Point(0.0, 0.0), Point(512_345.6, 6_712_345.7)] {
    for step in 0..120 {
      moved = ([copy objects, copy outline] + holes).map(ring => {
        centered = ring.map(at => Point(at.x - 50.0, at.y - 50.0))
        turned(centered, tau * F64(step) / 120.0, Point(50.0 + shift.x, 50.0 + shift.y))
      })

      region = Region(moved[1], moved[2..])
      expect moved[0].all(object => region.contains(object) == is_in)
    }
  }
}

test "an object where two holes abut counts only at the ends of the seam" {
  holes: List<List<Point>> = [box(20.0, 20.0, 50.0, 80.0), box(50.0, 20.0, 80.0, 80.0)]
  expect_contains(square(), holes, points([(50.0, 20.0), (50.0, 80.0), (20.0, 50.0)]), true)
  expect_contains(square(), holes, points([(50.0, 50.0), (50.0, 20.001)]), false)
}

test "an object counts where two holes touch, on a slit, and at a sharp tip" {
  touching: List<List<Point>> = [box(20.0, 20.0, 50.0, 50.0), box(50.0, 50.0, 80.0, 80.0)]
  expect_contains(square(), touching, [Point(50.0, 50.0)], true)

  slit = points([(20.0, 50.0), (80.0, 50.0), (50.0, 50.0)])
  expect_contains(square(), [slit], [Point(30.0, 50.0)] + slit, true)

  triangle = points([(0.0, 0.0), (1000.0, 0.0), (1000.0, 1.0)])
  expect_contains(triangle, [], triangle, true)
}
