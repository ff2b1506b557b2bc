import ./edges { Edge }
import ./shapes { box, ring_of }

fn square_less(holes: [List<Edge>]) -> F64 {
  area_of(Rings { outline: box(0, 0, 10, 10), holes: copy holes })
}

test "a hole takes away its area, whichever way round it goes" {
  expect square_less([]) == 100.0
  expect square_less([ring_of([(1, 1), (5, 1), (1, 5)])]) == 92.0
  expect square_less([ring_of([(1, 1), (1, 5), (5, 1)])]) == 92.0
}

test "only the part of a hole that's inside the outline is taken away" {
  expect square_less([ring_of([(8, 2), (16, 2), (8, 10)])]) == 86.0
  expect square_less([ring_of([(20, 2), (26, 2), (20, 8)])]) == 100.0
}

test "what two holes share is taken away once" {
  (left, right) = (ring_of([(2, 2), (6, 2), (2, 6)]), ring_of([(2, 2), (6, 2), (6, 6)]))
  expect square_less([left, right]) == 88.0
  expect square_less([left, left]) == 92.0
}

test "both halves of a ring that crosses itself count" {
  expect area_of(Rings { outline: ring_of([(0, 0), (10, 10), (0, 10), (10, 0)]), holes: [] })
    == 50.0
}
