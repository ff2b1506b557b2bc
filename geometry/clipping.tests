import ./shapes { ring_of }

test "each line across a triangle with a hole keeps what's between the edges" {
  outline = ring_of([(0, 0), (40, 0), (0, 40)])
  hole = ring_of([(8, 10), (18, 10), (8, 20)])
  comb = Comb { offset: 5, period: 10, width: 1 }
  tracks = clip_lines(Rings { outline, holes: [hole] }, comb, 0)

  expect tracks.map(track => track.v) == [5, 15, 25, 35]
  expect tracks[0].spans == [Span { start: 1, end: 34 }]
  expect tracks[1].spans == [Span { start: 1, end: 7 }, Span { start: 14, end: 24 }]
}

test "a slack changes no line's spans, and adds no line below the outline" {
  outline = ring_of([(0, 0), (40, 0), (0, 35)])
  rings = Rings { outline, holes: [] }
  comb = Comb { offset: each(0..20), period: 20, width: 1 }
  (plain, extended) = (clip_lines(rings, comb, 1), clip_lines(rings, comb, 1, slack: 4))
  expect extended[..plain.size].map(track => Track { ..track, extended: [] }) == plain
  expect extended[plain.size..].all(track => track.spans == [])
}
