import ./edges { inside }
import ./shapes { ring_of }
import ./spans { Span }

test "four cells that share a corner give it to the upper right one" {
  comb = Comb { offset: 0, period: 10, width: 10 }
  tiling = Cells { rows: comb, columns: comb }
  expect tiling.at(Node { u: -10, v: 20 }) == Cell { row: 2, column: -1 }
  expect tiling.at(Node { u: -11, v: 19 }) == Cell { row: 1, column: -2 }
}

type Small = Int where -15 <= it <= 15
type Corners = List<(Small, Small)> where it.size <= 7
type Step = Int where 1 <= it <= 9

test "each node of a region is in one kept cell, and a whole cell has no other nodes" (
  outline: Corners,
  hole: Corners,
  period: Step,
) {
  rings = Rings { outline: ring_of(outline), holes: [ring_of(hole)] }
  comb = Comb { offset: period / 3, period, width: period }
  tiling = Cells { rows: comb, columns: comb }
  kept = tiling.clip(rings, 0)
  is_whole = Map.of(kept, each => (each.cell, each.is_whole))
  expect is_whole.size == kept.size

  for v in -16..=16 {
    (in_outline, in_hole) = (inside(rings.outline, v), inside(rings.holes[0], v))
    for u in -16..=16 {
      found = is_whole.get(tiling.at(Node { u, v }) else panic("a tiling has no gaps"))
      is_in = has(in_outline, u) and not has(in_hole, u)
      expect if is_in { found is not none } else { found != true }
    }
  }
}

fn has(spans: [Span], u: Int) -> Bool { spans.any(span => span.start <= u < span.end) }
