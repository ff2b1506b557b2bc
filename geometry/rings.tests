import ./shapes { box, ring_of }

fn ends(spans: [Span]) -> List<(Int, Int)> { spans.map(span => (span.start, span.end)) }

fn line(v: Int) -> Span { Span { start: v, end: v + 1 } }

fn with_one_hole() -> Rings {
  Rings { outline: box(0, 0, 100, 100), holes: [box(40, 40, 60, 60)] }
}

test "a line stops short of each edge by the margin" {
  expect ends(with_one_hole().surely_in(line(50), 2)) == [(3, 37), (63, 97)]
  expect ends(with_one_hole().surely_in(line(37), 2)) == [(3, 97)]
}

test "a line that runs along an edge is left out there" {
  expect ends(with_one_hole().surely_in(line(each(38, 40, 60, 62)), 2)) == [(3, 37), (63, 97)]
  expect with_one_hole().surely_in(line(each(0, 2, 98, 100)), 2) == []
}

test "holes that overlap, or stick out, take away all that they cover" {
  holes: List<List<Edge>> = [box(20, 0, 50, 60), box(40, 40, 60, 70), box(90, 40, 200, 60)]
  rings = Rings { outline: box(0, 0, 100, 100), holes }
  expect ends(rings.surely_in(line(50), 0)) == [(1, 19), (61, 89)]
  expect ends(rings.maybe_in(line(50), 0)) == [(-1, 21), (59, 91)]
}

test "a band is only surely in where all of its height is, and maybe in where any is" {
  past_the_hole = Span { start: 30, end: 50 }
  expect ends(with_one_hole().surely_in(past_the_hole, 0)) == [(1, 39), (61, 99)]
  expect ends(with_one_hole().maybe_in(past_the_hole, 0)) == [(-1, 101)]
  expect ends(with_one_hole().maybe_in(Span { start: 45, end: 55 }, 0)) == [(-1, 41), (59, 101)]
  expect ends(with_one_hole().maybe_in(Span { start: -9, end: 1 }, 0)) == [(-1, 101)]
}

type Small = Int where -9 <= it <= 9
type Corners = List<(Small, Small)> where it.size <= 6

test "asking about one node agrees with listing its line" (outline: Corners, hole: Corners) {
  rings = Rings { outline: ring_of(outline), holes: [ring_of(hole)] }
  for v in -12..=12 {
    listed = ends(rings.maybe_in(line(v), 1))
    clear = ends(rings.surely_in(line(v), 1))
    for u in -12..=12 {
      expect rings.surely_has(Node { u, v }, 1) == clear.any(((start, end)) => start <= u < end)
      expect rings.may_have(Node { u, v }, 1) == listed.any(((start, end)) => start <= u < end)
    }
  }
}
