import ./shapes { ring_of }

type Small = Int where -30 <= it <= 30
type Corners = List<(Small, Small)> where it.size <= 8
type Holes = List<Corners> where it.size <= 3
type Step = Int where 1 <= it <= 9

test "a row is clipped as it would be by the whole region" (
  outline: Corners,
  holes: Holes,
  period: Step,
  width: Step,
) {
  rings = Rings { outline: ring_of(outline), holes: holes.map(hole => ring_of(hole)) }
  comb = Comb { offset: period / 2, period, width: min(width, period) }
  rows = rows_of(rings, comb, 1)
  expect rows.map(row => row.tooth).is_sorted()

  for tooth in -40..40 {
    heights = comb.tooth(tooth)
    part = rows.first_where(row => row.tooth == tooth)?.rings else Rings { outline: [], holes: [] }
    expect part.surely_in(heights, 1) == rings.surely_in(heights, 1)
    expect part.maybe_in(heights, 1) == rings.maybe_in(heights, 1)
  }
}
