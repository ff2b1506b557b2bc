import ./edges { Coordinate, Node, ring_through }

fn ring_of(corners: [(Coordinate, Coordinate)]) -> List<Edge> {
  ring_through(corners.map(((u, v)) => Node { u, v }))
}

fn square_less(holes: [List<Edge>]) -> F64 {
  area_of(Rings { outline: ring_of([(0, 0), (10, 0), (10, 10), (0, 10)]), holes: copy holes })
}

test "a hole takes away its area, whichever way round it goes" {
  expect square_less([]) == 100.0
  expect square_less([ring_of([(1, 1), (5, 1), (1, 5)])]) == 92.0
  expect square_less([ring_of([(1, 1), (1, 5), (5, 1)])]) == 92.0
}

test "only the part of a hole that's inside the outline is taken away" {
  expect square_less([ring_of([(8, 2), (16, 2), (8, 10)])]) == 86.0
  expect square_less([ring_of([(20, 2), (26, 2), (20, 8)])]) == 100.0
}

test "what two holes share is taken away once" {
  (left, right) = (ring_of([(2, 2), (6, 2), (2, 6)]), ring_of([(2, 2), (6, 2), (6, 6)]))
  expect square_less([left, right]) == 88.0
  expect square_less([left, left]) == 92.0
}

test "both halves of a ring that crosses itself count" {
  expect area_of(Rings { outline: ring_of([(0, 0), (10, 10), (0, 10), (10, 0)]), holes: [] })
    == 50.0
}

type Small = Int where -9 <= it <= 9
type Corners = List<(Small, Small)> where it.size <= 7

test "cutting a tangle into slabs the other way gives the same area" (
  a: Corners,
  b: Corners,
  c: Corners,
) {
  upright = [a, b, c].map(corners => ring_of(corners.map(((u, v)) => (u, v))))
  flipped = [a, b, c].map(corners => ring_of(corners.map(((u, v)) => (v, u))))
  first = area_of(Rings { outline: upright[0], holes: upright[1..] })
  second = area_of(Rings { outline: flipped[0], holes: flipped[1..] })
  expect first.is_near(second, 1e-9)
}
