// Confidence intervals of ordinary estimates.

import math { pi }
import random
import survey { Estimate, Grid, Interval, Placement, Variation }
import ./shapes { field }

fn estimate(value: F64, standard_error: F64, placements: Int) -> Estimate {
  standard_deviation = standard_error * F64(placements).sqrt()
  Estimate { value, placements, variation: Variation { standard_deviation, standard_error } }
}

test "an interval has one degree of freedom fewer than there are placements" {
  (placements, t) = each((2, 12.706205), (3, 4.302653), (31, 2.042272), (Int.max_value(), 1.959964))
  expect estimate(100.0, 2.0, placements).interval(0.95) is some(interval)
    and interval.low.is_near(100.0 - 2.0 * t, 1e-5)
    and interval.high.is_near(100.0 + 2.0 * t, 1e-5)
}

// For one and two degrees of freedom, t has a formula.
test "every level that's allowed gives its own t" (step: u16) {
  level = each(0.5, 0.9999, 0.5 + 0.4999 * F64(step) / 65_536.0)
  (placements, t) =
    each((2, (level * pi / 2.0).tan()), (3, level * (2.0 / (1.0 - level * level)).sqrt()))
  expect estimate(0.0, 1.0, placements).interval(level) is some(interval)
    and (interval.high / t).is_near(1.0, 1e-9)
}

test "an interval doesn't go below 0" {
  expect estimate(4800.0, 800.0, 2).interval(0.95) is some(interval)
    and interval.low == 0.0
    and interval.high.is_near(14_965.0, 0.05)
}

test "an estimate whose error is 0 has its value at both ends of its interval" {
  expect estimate(70.0, 0.0, 5).interval(0.9999) == Interval { low: 70.0, high: 70.0 }
  expect "{Interval { low: 0.0, high: 70.5 }}" == "0 to 70.5"
}

test "without an error, or with one that a caller made up for one placement, there's no interval" {
  expect Estimate { value: 70.0, placements: each(1, 3), variation: none }.interval(0.95) is none
  expect estimate(70.0, 5.0, each(1, 0, Int.min_value())).interval(0.95) is none
}

test "a level that isn't from 0.5 to 0.9999 is refused, with an error or without" {
  level = each(0.49, 0.99991, 1.0, 95.0, 0.0, -0.95, F64.nan(), F64.infinity())
  single = Estimate { value: 70.0, placements: 1, variation: none }
  expect each(single, estimate(70.0, 5.0, 3), estimate(70.0, 0.0, 3))
    .interval(level) fails :bad_level(_)
}

// Half of the field is covered, in fine specks. That makes the readings bell-shaped, as t assumes.
test "an interval holds the truth about as often as its level says" {
  var rng = random.new(1), held = 0
  region = field()
  for _ in 0..1000 {
    readings = List.filled_by(3, _ => {
      grid = Grid(region, :spacing(15.0), Placement.draw(edit rng))
      grid.record(grid.points.count(_ => rng.chance(0.5)))
    })

    interval = Estimate.of(readings).interval(0.8) else panic("there are three placements")
    if interval.low <= 60_000.0 <= interval.high { held += 1 }
  }

  expect 750 <= held <= 850
}
