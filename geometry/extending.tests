import ./edges { Edge }
import ./shapes { box, ring_of }
import ./spans { encloses }

type Small = Int where -40 <= it <= 40
type Corners = List<(Small, Small)> where 3 <= it.size <= 5

fn extended_ends(rings: Rings, v: Int) -> List<(Int, Int)> {
  kept = rings.surely_in(Span { start: v, end: v + 1 }, 1)
  extend(rings, kept, v, 1, 3).map(span => (span.start, span.end))
}

test "a span goes further past an edge that it meets at a shallow angle" {
  wedge = Rings { outline: ring_of([(-40, -10), (40, -10), (-40, 10)]), holes: [] }
  expect extended_ends(wedge, 0) == [(-44, 16)]
}

// The claims would let it always give up.
test "past_lone_edges answers when no two edges are close" {
  rings = Rings { outline: box(-40, -40, 40, 40), holes: [box(-10, -10, 10, 10)] }
  kept = rings.surely_in(Span { start: 0, end: 1 }, 1)
  expect past_lone_edges(rings, kept, 0, 3)
    == some([Span { start: -44, end: -6 }, Span { start: 6, end: 44 }])
}

test "a span doesn't go on along the seam between two holes" {
  holes: List<List<Edge>> = [box(-20, -20, 20, 0), box(-20, 0, 20, 20)]
  rings = Rings { outline: box(-40, -40, 40, 40), holes }
  expect extended_ends(rings, each(-1, 0, 1)) == [(-43, -18), (18, 43)]
}

test "spans are extended only near the region, and alike by the quick way and the full one" (
  outline: Corners,
  hole: Corners,
) {
  rings = Rings { outline: ring_of(outline), holes: [ring_of(hole)] }
  for v in -44..=44 {
    line = Span { start: v, end: v + 1 }
    kept = rings.surely_in(line, 1)
    extended = past_any_edges(rings, kept, v, 1, 3)
    expect kept.all(span => encloses(extended, span))
    expect extended.all(span => encloses(rings.maybe_in(line, 3), span))

    // What's near an edge includes one more position, for the edge's own rounding.
    if past_lone_edges(rings, kept, v, 3) is some(quick) { expect quick == grown(extended, 1) }
  }
}
