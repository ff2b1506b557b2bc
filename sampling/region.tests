import random

fn square(x: F64, y: F64, side: F64) -> List<Point> {
  [Point(x, y), Point(x + side, y), Point(x + side, y + side), Point(x, y + side)]
}

// The most edges that one call of contains looks at.
fn Region.most_edges(self) -> Int {
  @ground.rows.map(row => row.rings.edges().size).max() else panic("a region has a row")
}

test "one more hole, however large or far away, doesn't slow contains down" (seed: u32) {
  var rng = random.new(seed)
  outline = square(0.0, 0.0, 1000.0)
  holes = List.filled_by(400, _ => square(1000.0 * rng.float(), 1000.0 * rng.float(), 5.0))
  side = 1.0.ldexp(rng.between(0, 35))
  extra = rng.choice([
    square(900.0, -side * rng.float(), side),
    square(-side * rng.float(), 900.0, side),
    square(side, -2.0 * side, side),
  ]) else panic("there are three")

  usual = Region(outline, holes).most_edges()
  expect Region(outline, holes + [extra]).most_edges() <= 2 * usual
}

test "a region's lattice is turned only if a level line would meet many edges" {
  teeth = List.filled_by(1001, i => Point(F64(i), F64(i % 2)))
  zigzag = teeth + [Point(1000.0, 10.0), Point(0.0, 10.0)]
  (level, upright) = (Region(zigzag), Region(zigzag.map(at => Point(at.y, at.x))))
  expect level.most_edges() < 20 and upright.most_edges() < 20
  expect upright.area == 9500.0 and level.area.is_near(9500.0, 1e-8)
}
