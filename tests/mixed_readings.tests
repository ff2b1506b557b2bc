// Readings from different regions, which an estimate refuses to mix.

import survey { Estimate, Frames, Grid, Lines, Placement, Point, Reading, Region }
import ./shapes { box, field, field_with_pond, square }

fn refusal<Quantity>(readings: [Reading<Quantity>]) -> Text? {
  _ = Estimate.of(readings) catch problem { return "{problem}" }
  none
}

fn stray(i: Int) -> Text { "reading {i} isn't from the same region as reading 0" }

test "a reading from the field with a pond is refused among those from the field without one" {
  (first, second) = (Placement(0.1, 0.2, 0.3), Placement(0.4, 0.5, 0.6))
  third = each(Placement(0.7, 0.8, 0.9), first)
  readings = [
    Grid(field(), :spacing(25.0), first).record(10),
    Grid(field(), :spacing(25.0), second).record(14),
    Grid(field_with_pond(), :spacing(25.0), third).record(12),
  ]

  estimate = Estimate.of(readings[..2])
  expect estimate.value == 7500.0
  expect estimate.variation is some(variation) and variation.standard_error.is_near(1250.0, 1e-9)
  expect refusal(readings) == stray(2)
}

// Each of these makes a map that's much like the plain one. Only the first two have its corners.
type Change =
  | nothing
  | negative_zero
  | nudge_outline
  | nudge_hole
  | start_elsewhere
  | reverse_hole
  | swap_holes
  | move_corner_to_next_hole
  | move_corner_to_outline
  | add_hole_outside
  | drop_hole

fn Change.region(self) -> Region {
  var outline = square()
  var holes: List<List<Point>> = [box(10.0, 10.0, 20.0, 20.0), box(50.0, 50.0, 60.0, 60.0)]
  match self {
    :nothing => {}
    :negative_zero => outline[0] = Point(-0.0, -0.0)
    :nudge_outline => outline[1].y = 1e-300
    :nudge_hole => holes[1][3].x += 1e-14
    :start_elsewhere => outline = outline[1..] + outline[..1]
    :reverse_hole => holes[0].reverse()
    :swap_holes => holes.swap(0, 1)
    :move_corner_to_next_hole => holes = [copy holes[0][..3], holes[0][3..] + holes[1]]
    :move_corner_to_outline => outline.push(holes[0].remove(0))
    :add_hole_outside => holes.push(box(-20.0, -20.0, -10.0, -10.0))
    :drop_hole => holes.truncate(1)
  }

  Region(outline, holes)
}

// What each kind of pattern says of one reading from each region.
fn refusals(regions: [Region], placement_of: fn(Int) -> Placement) -> List<Text?> {
  laid = List.filled_by(regions.size, i => (regions[i], placement_of(i)))
  [
    refusal(laid.map(((region, at)) => Lines(region, :spacing(30.0), at).record(1))),
    refusal(laid.map(((region, at)) => Grid(region, :spacing(30.0), at).record(1))),
    refusal(laid.map(((region, at)) => Frames(region, :spacing(30.0), at).record(1))),
  ]
}

test "the first reading whose region has other corners is named, ahead of any repeated placement" {
  (usual, odd) = (each(Change.all), each(Change.all))
  (a, b) = (usual.region(), odd.region())
  regions = [a, usual.region(), b, a, b]
  is_same = a.outline == b.outline and a.holes == b.holes

  fresh = refusals(regions, i => Placement(0.5, F64(i) / 8.0, F64(i) / 8.0))
  expect fresh.all(found => found == if is_same { none } else { some(stray(2)) })

  repeat = "reading 1 is from the same placement as an earlier one"
  repeated = refusals(regions, _ => Placement(0.5, 0.5, 0.5))
  expect repeated.all(found => found == if is_same { repeat } else { stray(2) })
}
