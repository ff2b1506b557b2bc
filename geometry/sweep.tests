import math
import random
import ./area { area_of, trapezoids_of }
import ./shapes { ring_of }

type Small = Int where -9 <= it <= 9
type Corners = List<(Small, Small)> where it.size <= 7

test "sweeping a tangle along u gives the same area as along v" (
  a: Corners,
  b: Corners,
  c: Corners,
) {
  upright = [a, b, c].map(corners => ring_of(corners))
  flipped = [a, b, c].map(corners => ring_of(corners.map(((u, v)) => (v, u))))
  first = area_of(Rings { outline: upright[0], holes: upright[1..] })
  second = area_of(Rings { outline: flipped[0], holes: flipped[1..] })
  expect first.is_near(second, 1e-9)
}

fn tangle(outline: Corners, holes: [Corners]) -> Rings {
  rings = ([outline] + holes).map(corners => ring_of(corners))
  Rings { outline: rings[0], holes: rings[1..] }
}

fn shared_area(a: Rings, b: Rings) -> F64 {
  others = trapezoids_of(b)
  math.sum_of(trapezoids_of(a), piece => {
    math.sum_of(others, other => piece.area_in(other, spot => spot))
  })
}

test "a tangle's trapezoids cover it once" (a: Corners, b: Corners, c: Corners) {
  rings = tangle(a, [b, c])
  expect shared_area(rings, rings).is_near(area_of(rings), 1e-9)
}

test "what a tangle shares with a ring is what it would lose to that ring as a hole" (
  a: Corners,
  b: Corners,
  c: Corners,
) {
  lost = area_of(tangle(a, [b])) - area_of(tangle(a, [b, c]))
  expect shared_area(tangle(a, [b]), tangle(c, [])).is_near(lost, 1e-9)
  expect shared_area(tangle(c, []), tangle(a, [b])).is_near(lost, 1e-9)
}

test "a trapezoid isn't cut at the heights of corners that are elsewhere" {
  outline: Corners = [(-9, -9), (9, -9), (9, 9), (-9, 9)]
  holes: List<Corners> = [[(-8, -8), (-7, -8), (-7, 8), (-8, 8)], [(0, 0), (1, 1), (0, 2), (-1, 1)]]
  expect trapezoids_of(tangle(outline, holes)).count(piece => piece.bottom.left == -9.0) == 3
}

// Its corners are within a few units of a coarse grid that fills the lattice. So edges nearly
// coincide, nearly meet at one spot, and rise by just a unit or two as they cross many others.
fn wide_ring(edit rng: random.Rng) -> List<(Int, Int)> {
  List.filled_by(rng.between(3, 12), _ => {
    ((rng.between(-2, 2) << 50) + rng.below(3), (rng.between(-2, 2) << 50) + rng.below(3))
  })
}

// Rounding the corners to the coarse grid moves no edge by more than 3 units.
test "a tangle of nearly level edges has the area that it would if they were level" (seed: u32) {
  var rng = random.new(seed)
  rings = List.filled_by(rng.between(1, 4), _ => wide_ring(edit rng))
  (wide, small) = (
    rings.map(ring => ring_of(ring)),
    rings.map(ring => ring_of(ring.map(((u, v)) => (v >> 50, u >> 50)))),
  )

  expected = area_of(Rings { outline: small[0], holes: small[1..] })
  expect area_of(Rings { outline: wide[0], holes: wide[1..] }).ldexp(-100).is_near(expected, 1e-11)
}
