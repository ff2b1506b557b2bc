// Lays the largest patterns that the limits allow, and prints the times.

import survey { Frames, Grid, Lines, Placement, Point, Region }

fn plot(width: F64, height: F64) -> Region {
  Region([Point(0.0, 0.0), Point(width, 0.0), Point(width, height), Point(0.0, height)])
}

fn check(title: Str, expected: F64, count: fn() -> Int fails survey.Problem) {
  start = Clock.monotonic()
  found = F64(count())
  Console.print("{title}: {(Clock.monotonic() - start).ms()} ms")
  if not (found / expected).is_near(1.0, 0.002) { panic("{title} gave {found}, not {expected}") }
}

fn main() {
  field = plot(400.0, 300.0)
  (level, turned) = (Placement(0.5, 0.5, 0.0), Placement(0.2, 0.4, 0.7))
  check("points at 0.11", 120_000.0 / 0.0121, () => Grid(field, :spacing(0.11), turned).points.size)
  check("10 million frames", 1e7, () => Frames(field, :budget(1e7), turned).frames.size)

  // Rounding mustn't put these over the limit.
  for region in [field, plot(0.7, 0.3), plot(1234.5, 987.6)] {
    check("10 million points", 1e7, () => Grid(region, :budget(1e7), turned).points.size)
  }

  for spacing in [0.00051, 0.0005] {
    check(
      "lines at {spacing}",
      300.0 / spacing,
      () => Lines(field, :spacing(spacing), level).segments.size,
    )
  }
}
