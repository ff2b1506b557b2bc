fn spans_of(pairs: [(Int, Int)]) -> List<Span> { pairs.map(((start, end)) => Span { start, end }) }

test "spans that touch or overlap come out as one" {
  kept = spans_of([(5, 9), (0, 3), (3, 6), (20, 30)])
  dropped = spans_of([(22, 24), (2, 2), (28, 40)])
  expect difference(kept, dropped) == spans_of([(0, 9), (20, 22), (24, 28)])
}

type Small = Int where 0 <= it <= 12

test "a difference agrees with looking at each position" (
  kept: [(Small, Small)],
  dropped: [(Small, Small)],
  start: Small,
  end: Small,
) {
  left = difference(
    kept.map(((a, b)) => Span { start: a, end: b }),
    dropped.map(((a, b)) => Span { start: a, end: b }),
  )

  is_left = List.filled_by(13, at => {
    kept.any(((a, b)) => a <= at < b) and not dropped.any(((a, b)) => a <= at < b)
  })

  for at in 0..13 {
    expect encloses(left, Span { start: at, end: at + 1 }) == is_left[at]
  }

  if start < end {
    expect encloses(left, Span { start, end }) == not is_left[start..end].has(false)
  }
}
