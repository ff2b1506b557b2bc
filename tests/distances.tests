// Crossings with a tolerance, against a plain version that shares nothing with the package.

import math { pi, tau }
import random
import survey { Lines, Placement, Point, Region }
import ./exact { edges_of, is_in_region, side_of }
import ./parcels { Estate, parcels_across }
import ./shapes { Scale, between, box, distance, map_origin, rough_region, turned }
import ./tangles { tangle }
import ./verges { verge }

fn distance_to_stretch(point: Point, a: Point, b: Point) -> F64 {
  is_past_a = (point.x - a.x) * (b.x - a.x) + (point.y - a.y) * (b.y - a.y) <= 0.0
  is_past_b = (point.x - b.x) * (a.x - b.x) + (point.y - b.y) * (a.y - b.y) <= 0.0
  if is_past_a or is_past_b { return min(distance(point, a), distance(point, b)) }
  side_of(a, b, point).abs() / distance(a, b)
}

// Cuts each edge wherever another's line meets it, and keeps the stretches with region beside them.
fn shores_of(region: Region) -> List<(Point, Point)> {
  edges = edges_of(region).filter(((a, b)) => a != b)
  var shores = List<(Point, Point)>()
  for (a, b) in edges {
    cuts = (
      edges.map(((c, d)) => side_of(c, d, a) / (side_of(c, d, a) - side_of(c, d, b))) + [0.0, 1.0]
    )
      .filter(cut => 0.0 <= cut <= 1.0)
      .sorted_by(cut => cut)
    for i in 1..cuts.size {
      middle = between(a, b, (cuts[i - 1] + cuts[i]) / 2.0)
      beside =
        [-1e-9, 1e-9].map(by => Point(middle.x + by * (a.y - b.y), middle.y + by * (b.x - a.x)))
      if cuts[i] - cuts[i - 1] > 1e-9 and beside.any(point => is_in_region(region, point)) {
        shores.push((between(a, b, cuts[i - 1]), between(a, b, cuts[i])))
      }
    }
  }

  shores
}

// Where a path meets each line that has a segment, step by step and then line by line.
fn passes_of(lines: Lines, path: [Point]) -> List<Point> {
  angle = lines.placement.turn * pi
  var firsts = copy lines.segments, passes = List<Point>()
  firsts.dedup_by(segment => segment.line)
  for i in 1..path.size {
    for first in firsts {
      [a, b] = path[i - 1..=i].map(at => {
        (at.y - first.start.y) * angle.cos() - (at.x - first.start.x) * angle.sin()
      }) else panic("a step has two ends")

      if (a > 0.0) != (b > 0.0) { passes.push(between(path[i - 1], path[i], a / (a - b))) }
    }
  }

  passes
}

// Tries a random path, at tolerances of all sizes and on each side of one crossing's distance.
fn expect_like_model(
  edit rng: random.Rng,
  region: Region,
  scale: Scale,
  distance_of: fn(Point) -> F64,
) {
  lines = Lines(region, :spacing(scale.radius / 5.0), Placement.draw(edit rng))
  path = List.filled_by(6, _ => scale.point(edit rng))
  passes = passes_of(lines, path).map(point => (point, distance_of(point)))
  hair = scale.radius * 1e-6
  chosen = rng.choice(passes)?.1 else 0.0
  for tolerance in [max(chosen - hair, 0.0), chosen + hair, scale.radius * rng.float().powi(3)] {
    expected = passes.filter(((_, away)) => away <= tolerance)
    found = lines.crossings(path, tolerance)
    expect found.size == expected.size
    for i, point in found { expect distance(point, expected[i].0) < scale.radius * 1e-4 }
  }
}

fn distance_to_region(point: Point, region: Region, shores: [(Point, Point)]) -> F64 {
  if is_in_region(region, point) { return 0.0 }
  shores.map(((a, b)) => distance_to_stretch(point, a, b)).min_by(away => away)
    else panic("a region has a shore")
}

test "on a rough map, just the crossings within the tolerance count" (seed: u32, scale: Scale) {
  var rng = random.new(seed)
  region = rough_region(edit rng, scale)
  shores = shores_of(region)
  expect_like_model(edit rng, region, scale, point => distance_to_region(point, region, shores))
}

// The model measures on the tangle as it was drawn. Moving it opens slivers along its seams.
test "on a tangled map, just the crossings within the tolerance count" (seed: u32, scale: Scale) {
  var rng = random.new(seed)
  region = tangle(edit rng) else return
  (shores, angle, step) = (shores_of(region), tau * rng.float(), scale.radius / 2.5)
  moved = ([region.outline] + region.holes).map(ring => {
    turned(ring.map(at => Point(at.x * step, at.y * step)), angle, Point(scale.x, scale.y))
  })

  expect_like_model(edit rng, Region(moved[0], moved[1..]), scale, point => {
    back = turned([Point((point.x - scale.x) / step, (point.y - scale.y) / step)], -angle)
    step * distance_to_region(back[0], region, shores)
  })
}

test "a tolerance is measured to the nearest parcel that no hole covers" (seed: u32, scale: Scale) {
  var rng = random.new(seed)
  estate = Estate.draw(edit rng, scale)
  var sides = List<(Point, Point)>()
  for column in 0..parcels_across {
    for row in 0..parcels_across {
      corners = box(F64(column), F64(row), F64(column + 1), F64(row + 1))
        .map(at => estate.point(at.x, at.y))
      if estate.has(column, row) { sides.append(edges_of(Region(corners))) }
    }
  }

  region = estate.region()
  expect_like_model(edit rng, region, scale, point => distance_to_region(point, region, sides))
}

test "beside a verge on a turned lattice, just the crossings within the tolerance count" (
  seed: u32,
  scale: Scale,
) {
  var rng = random.new(seed)
  region = verge(edit rng, scale)
  edges = edges_of(region)
  expect_like_model(edit rng, region, scale, point => distance_to_region(point, region, edges))
}

// One line pivots on the middle of the field's side, and the path is parallel to that side. At the
// smallest angle, the line crosses it 165 from its own segment.
test "a path within the tolerance is crossed at however shallow an angle, and no other is" {
  shift = each(Point(0.0, 0.0), map_origin)
  region = Region(turned(box(0.0, 0.0, 400.0, 300.0), 0.0, shift))
  path = turned([Point(0.0, -0.00099), Point(400.0, -0.00099)], 0.0, shift)
  for power in 3..=19 {
    for turn in [1.0.ldexp(-power), 1.0 - 1.0.ldexp(-power)] {
      lines = Lines(region, :spacing(150.0 * (turn * pi).cos().abs()), Placement(0.0, 0.0, turn))
      expect lines.crossings(path, 0.001).size == 1 and lines.crossings(path, 0.00098) == []
    }
  }
}
