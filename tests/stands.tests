// Readings from one region, and from several.

import survey { Estimate, Grid, Placement, Point, Reading, Region }
import ./shapes { field }

fn refusal<Quantity>(readings: [Reading<Quantity>]) -> Text? {
  _ = Estimate.of(readings) catch problem { return "{problem}" }
  none
}

fn stray(i: Int) -> Text { "reading {i} isn't from the same region as reading 0" }

test "a reading from the field with a pond is refused among those from the field without one" {
  pond: List<Point> = [Point(250.0, 200.0), Point(350.0, 200.0), Point(300.0, 280.0)]
  (first, second) = (Placement(0.1, 0.2, 0.3), Placement(0.4, 0.5, 0.6))
  third = each(Placement(0.7, 0.8, 0.9), first)
  readings = [
    Grid(field(), :spacing(25.0), first).record(10),
    Grid(field(), :spacing(25.0), second).record(14),
    Grid(Region(field().outline, [pond]), :spacing(25.0), third).record(12),
  ]

  estimate = Estimate.of(readings[..2])
  expect estimate.value == 7500.0
  expect estimate.variation is some(variation) and variation.standard_error.is_near(1250.0, 1e-9)
  expect refusal(readings) == stray(2)
}
