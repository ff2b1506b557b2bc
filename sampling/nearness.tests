import math { tau }
import ../tests/shapes { box, map_origin, square, turned }
import ./region { Region }

// Tries the map at many angles, and at map coordinates too.
fn expect_distance(outline: [Point], holes: [List<Point>], point: Point, distance: F64) {
  for shift in [Point(0.0, 0.0), map_origin] {
    for step in 0..60 {
      rings =
        ([[point], copy outline] + holes).map(ring => turned(ring, tau * F64(step) / 60.0, shift))
      ground = Region(rings[1], rings[2..]).ground
      expect has_edge_within(ground, rings[0][0], distance)
      expect not has_edge_within(ground, rings[0][0], distance - 1e-6)
    }
  }
}

test "the distance to a region is straight to an edge or a corner, from however far away" {
  expect_distance(square(), [], Point(-0.004, 30.0), 0.004)
  expect_distance(square(), [], Point(103.0, 104.0), 5.0)
  expect_distance(square(), [], Point(50.0, 1e6), 1e6 - 100.0)
  expect_distance(square(), [box(40.0, 20.0, 60.0, 80.0)], Point(47.0, 50.0), 7.0)
}

test "a repeated corner doesn't change the distance to a region" {
  expect_distance(square() + [Point(0.0, 0.0)], [], Point(-3.0, -4.0), 5.0)
}

test "an edge with no region on either side doesn't count as near" {
  twins: List<List<Point>> = [box(20.0, 20.0, 50.0, 80.0), box(50.0, 20.0, 80.0, 80.0)]
  expect_distance(square(), twins, Point(50.0, 45.0), 25.0)
  expect_distance(square(), [box(0.0, 0.0, 50.0, 50.0)], Point(-1.0, 10.0), 40.0.hypot(1.0))
  expect_distance(square(), [box(110.0, 0.0, 150.0, 150.0)], Point(111.0, 50.0), 11.0)
}

test "a region's nearest part may be where two edges cross, or one ends on another" {
  hole = each(box(-20.0, 20.0, 50.0, 80.0), box(0.0, 20.0, 50.0, 80.0))
  expect_distance(square(), [hole], Point(-3.0, 24.0), 5.0)
}

test "a region's nearest part may be the corner of an island that's left between holes" {
  holes: List<List<Point>> = [
    box(10.0, 10.0, 50.0, 90.0),
    box(51.0, 11.0, 90.0, 89.0),
    box(12.0, 12.0, 88.0, 50.0),
    box(13.0, 51.0, 87.0, 88.0),
  ]

  expect_distance(square(), holes, Point(47.0, 46.0), 5.0)
}
