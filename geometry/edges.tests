import ./shapes { ring_of }

fn diamond() -> List<Edge> { ring_of([(0, -10), (20, 0), (0, 10), (-20, 0)]) }

test "a line through two corners enters once and leaves once" {
  expect inside(diamond(), 0) == [Span { start: -20, end: 20 }]
  expect inside(diamond(), 5) == [Span { start: -10, end: 10 }]
}

test "a line that only touches a corner has nothing inside" {
  expect inside(diamond(), each(-11, -10, 10, 11)).all(span => span.start == span.end)
}

test "a ring that crosses itself has an inside on both sides" {
  bow_tie = ring_of([(0, 0), (10, 10), (10, 0), (0, 10)])
  expect inside(bow_tie, 2) == [Span { start: 0, end: 2 }, Span { start: 8, end: 10 }]
}

test "an edge is near only the part of a band that it passes through" {
  expect near(diamond(), Band { low: 4, high: 6 }, 2)
    == [Span { start: 5, end: 15 }, Span { start: -15, end: -5 }]
  expect near(diamond(), Band { low: 11, high: 30 }, 2) == []
}

test "a level edge is near all of its length" {
  triangle = ring_of([(0, 0), (10, 0), (5, 5)])
  expect near(triangle, Band { low: 0, high: 0 }, 0).has(Span { start: -1, end: 11 })
}

test "the largest ring doesn't overflow" {
  far = 1 << 52
  triangle = ring_of([(-far, -far), (far, -far), (far, far)])
  expect inside(triangle, far - 1) == [Span { start: far - 1, end: far }]
}
