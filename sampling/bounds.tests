import random

// A stick or a triangle of any size from 1e-6 to 100, or a single point.
fn shape(edit rng: random.Rng, center: Point) -> List<Point> {
  (x, y) = (center.x + 100.0 * rng.float(), center.y + 100.0 * rng.float())
  size = 10.0.powi(rng.between(-6, 2))
  List.filled_by(rng.between(1, 3), _ => Point(x + size * rng.float(), y + size * rng.float()))
}

fn tree_of(boxes: [Bounds]) -> BoundsTree<Int> {
  BoundsTree(List.filled_by(boxes.size, i => (boxes[i], i)), i => i)
}

test "a tree finds just the boxes that trying them all does" (seed: u32, count: u8) {
  var rng = random.new(seed)
  center = each(Point(0.0, 0.0), Point(512_345.6, 6_712_345.7))
  shapes = List.filled_by(count, _ => shape(edit rng, center))
  boxes = shapes.map(corners => Bounds.around(corners, 1e-7))
  tree = tree_of(boxes)
  for _ in 0..20 {
    probe = Bounds.around(shape(edit rng, center), 1e-7)
    below = if rng.chance(0.5) { Int(count) } else { rng.below(Int(count) + 1) }
    expect tree.meeting(probe, below).sorted()
      == List.filled_by(count, i => i).filter(i => i < below and boxes[i].meets(probe))
  }

  for i, corners in shapes {
    expect corners.all(corner => tree.meeting(Bounds.around([corner], 0.0), count).has(i))
    expect corners.all(corner => tree.near(Point(corner.x + 0.5, corner.y), 0.5).has(i))
  }
}

test "a point among slanted strips finds only its own, and a slanted stick only those it crosses" {
  strips = List.filled_by(100, i => {
    Bounds.around([Point(F64(i), 0.0), Point(F64(i) + 1000.0, 1000.0)], 0.3)
  })

  tree = tree_of(strips)
  expect tree.meeting(Bounds.around([Point(540.0, 500.0)], 0.0), 100) == [40]
  expect tree.near(Point(540.5, 500.0), 0.1).sorted() == [40, 41]
  expect tree.near(Point(540.5, 500.0), 0.0) == []
  expect tree.meeting(Bounds.around([Point(540.5, 500.0)], 0.0), 100) == []
  expect tree.meeting(Bounds.around([Point(40.5, 0.0), Point(942.5, 900.0)], 0.0), 100).sorted()
    == [41, 42]
  expect tree.meeting(Bounds.around([Point(F64.nan(), 500.0)], 0.0), 100) == []
}

test "a stick in the gap between two stacks of slivers is tried against few boxes" {
  slivers = List.filled_by(2000, i => {
    (x, y) = (F64(i % 2) * 1100.0, F64(i / 2))
    Bounds.around(
      [Point(x, y), Point(x + 1000.0, y), Point(x + 1000.0, y + 1.0), Point(x, y + 1.0)],
      0.0,
    )
  })

  stick = Bounds.around([Point(1040.0, 0.0), Point(1060.0, 1000.0)], 0.0)
  var tried = 0
  found = tree_of(slivers).search(branch => {
    tried += 1
    branch.bounds.meets(stick)
  })

  expect found == [] and tried < 10
}
