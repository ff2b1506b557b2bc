// Times the refusal of strata that overlap.

import math { tau }
import random
import survey { Point, Region, Study }
import ./maps { Chart, box, circle, timed }

fn overlap(strata: [Region]) -> (Int, Int)? {
  _ = Study(copy strata) catch :strata_overlap(later, earlier) { return (later, earlier) }
  none
}

fn check_refused(title: Str, strata: [Region], later: Int, earlier: Int) {
  if timed(title, 10s, () => overlap(strata)) != (later, earlier) {
    panic("{title} isn't refused for strata {later} and {earlier}")
  }
}

// Finely drawn shapes around (0, 0), which all overlap.
type Shape = round | square | striped

fn Shape.chart(self) -> Chart {
  rings: List<List<Point>> = match self {
    :round => [circle(Point(0.0, 0.0), 7000.0, 50_000)]
    :square => [box(-5000.0, -5000.0, 5000.0, 5000.0, 12_500)]
    :striped => [box(-6000.0, -6000.0, 6000.0, 6000.0)]
      + List.filled_by(12_000, i => { box(F64(i) - 5999.6, -5900.0, F64(i) - 5999.4, 5900.0) })
  }

  Chart { rings }
}

// However the two are drawn and turned, and whether or not a stratum that's apart comes first.
fn check_pairs(edit rng: random.Rng) {
  apart = Chart { rings: [box(20_000.0, 0.0, 21_000.0, 1000.0)] }.region_at(0.0)
  for first in Shape.all {
    for second in Shape.all {
      angle =
        rng.choice([0.0, 1e-5, 1.0, tau / 4.0, tau * rng.float()]) else panic("there are five")
      pair: List<Region> = [first.chart().region_at(0.0), second.chart().region_at(angle)]
      check_refused("{first} and {second}, turned by {angle}", pair, 1, 0)
      check_refused("the same, after another", [copy apart] + pair.reversed(), 2, 1)
    }
  }
}

fn main() {
  var rng = random.new(1)
  check_pairs(edit rng)

  forest = Chart { rings: [circle(Point(0.0, 0.0), 10_000.0, 100_000)] }
  stand = Chart { rings: [box(-5000.0, -5000.0, 5000.0, 5000.0, 25_000)] }
  check_refused("a stand that wasn't cut out", [forest.region_at(0.0), stand.region_at(0.0)], 1, 0)
}
