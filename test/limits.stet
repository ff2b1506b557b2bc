// Lays the largest patterns that the limits allow, and prints the times.

import survey { Frames, Grid, Lines, Placement, Problem, Region }
import ./maps { box, check_within_share, no_limit, timed }

fn plot(width: F64, height: F64) -> Region { Region(box(0.0, 0.0, width, height)) }

fn lay(title: Str, expected: F64, count: fn() -> Int fails Problem) {
  check_within_share(title, F64(timed(title, no_limit, count)), expected, 0.002)
}

fn main() {
  field = plot(400.0, 300.0)
  (level, turned) = (Placement(0.5, 0.5, 0.0), Placement(0.2, 0.4, 0.7))
  lay("points at 0.11", 120_000.0 / 0.0121, () => Grid(field, :spacing(0.11), turned).points.size)
  lay("10 million frames", 1e7, () => Frames(field, :budget(1e7), turned).frames.size)

  // Rounding mustn't put these over the limit.
  for region in [field, plot(0.7, 0.3), plot(1234.5, 987.6)] {
    lay("10 million points", 1e7, () => Grid(region, :budget(1e7), turned).points.size)
  }

  for spacing in [0.00051, 0.0005] {
    lay(
      "lines at {spacing}",
      300.0 / spacing,
      () => Lines(field, :spacing(spacing), level).segments.size,
    )
  }
}
