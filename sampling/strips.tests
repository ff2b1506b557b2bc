import math { pi, tau }
import random
import ../tests/shapes { Scale, box, ring_in_steps, rough_region, turned }
import ./point { Point }
import ./region { Region }

fn box_at(x: F64, y: F64, side: F64) -> List<Point> { box(x, y, x + side, y + side) }

// The most edges that one call of contains looks at.
fn Region.most_edges(self) -> Int {
  @ground.strips.map(strip => strip.rings.edges().size).max() else panic("a region has a strip")
}

test "one more hole, however large or far away, doesn't slow contains down" (seed: u32) {
  var rng = random.new(seed)
  outline = box_at(0.0, 0.0, 1000.0)
  holes = List.filled_by(400, _ => box_at(1000.0 * rng.float(), 1000.0 * rng.float(), 5.0))
  side = 1.0.ldexp(rng.between(0, 35))
  extra = rng.choice([
    box_at(900.0, -side * rng.float(), side),
    box_at(-side * rng.float(), 900.0, side),
    box_at(side, -2.0 * side, side),
  ]) else panic("there are three")

  usual = Region(outline, holes).most_edges()
  expect Region(outline, holes + [extra]).most_edges() <= 2 * usual
}

test "a region's lattice is turned only if a level line would meet many edges" {
  teeth = List.filled_by(1001, i => Point(F64(i), F64(i % 2)))
  zigzag = teeth + [Point(1000.0, 10.0), Point(0.0, 10.0)]
  (level, upright) = (Region(zigzag), Region(zigzag.map(at => Point(at.y, at.x))))
  expect level.most_edges() < 20 and upright.most_edges() < 20
  expect upright.area == 9500.0 and level.area.is_near(9500.0, 1e-8)
}

// A rough region's holes may stick out, which both heights have to leave aside.
test "the search for an angle foresees the height that the strips would have" (
  seed: u32,
  scale: Scale,
) {
  var rng = random.new(seed)
  (region, angle) = (rough_region(edit rng, scale), tau * rng.float())
  rings = region.lattice().rings(region.outline, region.holes)
  census = Census(rings, travels_of(rings))
  spans = census.spans_at(angle)
  (bottom, top) = census.outline_span(spans)

  comb = comb_for(region.lattice().turned(angle).rings(region.outline, region.holes))
  expect strip_height(spans, bottom, top).is_near(F64(comb.period), 8.0)
}

// In a bad direction, a line along or across one of these meets a thousand edges or more.
type CrowdedMap = triangle | ditches | long_ditches | terraces | comb

// Returns the outline, and then the holes.
fn CrowdedMap.rings(self) -> List<List<Point>> {
  field = box_at(0.0, 0.0, 1000.0)
  match self {
    // Its sides run at 0, 1 and 2 radians.
    :triangle => {
      apex = Point(1000.0 * 2.0.sin() / 1.0.tan(), 1000.0 * 2.0.sin())
      [ring_in_steps([Point(0.0, 0.0), Point(1000.0, 0.0), apex], 2000)]
    }
    :ditches => [field] + List.filled_by(600, i => {
      ring_in_steps(box(F64(i) * 1.6 + 1.0, 5.0, F64(i) * 1.6 + 1.5, 995.0), 2)
    })
    :long_ditches => [box(0.0, 0.0, 10.0, 1000.0)] + List.filled_by(600, i => {
      box(F64(i) * 0.016 + 0.1, 5.0, F64(i) * 0.016 + 0.105, 995.0)
    })
    // No edge runs the way that these do.
    :terraces => [field] + List.filled_by(600, i => {
      bank = List.filled_by(5, j => Point(F64(i) * 1.5 + [9.0, 19.0][j % 2], 10.0 + 245.0 * F64(j)))
      bank + turned(bank.reversed(), 0.0, Point(0.5, 0.0))
    })
    :comb => {
      teeth = List.filled_by(2401, i => Point(F64(i) * 0.4, [10.0, 1000.0][i % 2]))
      [teeth + [Point(960.0, 0.0), Point(0.0, 0.0)]]
    }
  }
}

// How many edges contains looks at for a corner, on average over every seventh one.
fn Region.edges_per_corner(self) -> Int {
  corners = @outline + @holes.flat_map(hole => hole)
  var edges = 0
  for i in 0..corners.size by 7 {
    _ = @ground.any_strip(@lattice().locate(corners[i]).v, 0.0, rings => {
      edges += rings.outline.size + rings.holes.sum(hole => hole.size)
      true
    })
  }

  edges * 7 / corners.size
}

test "whichever way a map faces, a point is tried against few of its edges" (
  seed: u32,
  crowded: CrowdedMap,
) {
  var rng = random.new(seed)
  round =
    rng.choice([0.0, pi / 2.0, -1.0, -2.0, 1.0, tau * rng.float()]) else panic("there are six")
  angle = round + (rng.float() - 0.5) * 10.0.powi(-rng.below(12))
  rings = crowded.rings().map(ring => turned(ring, angle, Point(500_000.0, 6_700_000.0)))
  expect Region(rings[0], rings[1..]).edges_per_corner() < 500
}
