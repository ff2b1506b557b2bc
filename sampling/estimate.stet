// Combines what repeated placements found.

import math
import ./fingerprint { Fingerprint }
import ./interval { Interval, check_level }
import ./placement { Draw }
import ./problem { Problem }

// What a reading measures. Readings of different things can't be put in one list.
pub data Length {}
pub data Area {}
pub data Number {}

// What one placement says about the whole region. It's right on average, but alone it says nothing
// of how far off it may be.
pub type Reading<Quantity> {
  pub readonly value: F64,
  internal readonly region: Fingerprint,
  internal readonly draw: Draw,
  // The turn of a placement of lines. Points and frames have none, since they're fair at any turn.
  internal readonly direction: F64?,
}

internal fn Reading.new(
  value: F64,
  region: Fingerprint,
  draw: Draw,
  direction: F64? = none,
) -> Reading<Quantity> {
  Reading { value, region, draw, direction }
}

fn Reading.is_parallel_to(self, other: Reading<Quantity>) -> Bool {
  @direction is not none and @direction == other.direction
}

pub data Estimate {
  // The mean of the readings.
  value: F64,
  placements: Int,
  // This is none for a single placement, and for lines that all run in one direction.
  variation: Variation?,
}

pub data Variation {
  // How much one placement's reading varies.
  standard_deviation: F64,
  // How much the mean varies, which is the estimate's error.
  standard_error: F64,
}

Estimate is Shown {
  fn text(self) -> Text {
    if @variation is some(variation) {
      "{@value} ± {variation.standard_error} (standard error, from {@placements} placements)"
    } else if @placements >= 2 {
      "{@value} ({@placements} placements in one direction, so the error is unknown)"
    } else {
      "{@value} (one placement, so the error is unknown)"
    }
  }
}

// Takes one reading from each placement over one region, including those that found nothing. A
// placement that's there twice is refused, since its readings would agree and make the error look
// too small.
pub fn Estimate.of<Quantity>(readings: [Reading<Quantity>]) -> Estimate fails Problem {
  claim succeeds == (readings.size > 0 and share_a_region(readings) and all_differ(readings))
  claim if succeeds { result.placements == readings.size }
  claim if succeeds {
    (result.variation is not none) == (readings.size >= 2 and not share_a_direction(readings))
  }

  // Nobody is shown an error that rests on one placement.
  claim if succeeds and result.variation is not none { readings[0].draw != readings[1].draw }

  // Readings that don't vary are their own mean, and have no error above 0.
  claim if succeeds and readings.all(each => each.value == readings[0].value) {
    result.value == readings[0].value
      and if result.variation is some(variation) {
        variation.standard_deviation == 0.0 and variation.standard_error == 0.0
      }
  }

  if readings.is_empty() { fail :no_readings }
  if readings.find_where(each => each.region != readings[0].region) is some(i) {
    fail :other_region(i)
  }

  check_placements(readings)
  values = readings.map(reading => reading.value)
  mean = mean_of(values)

  // Lines in one direction all misjudge a path alike, so their spread says nothing of the error.
  has_error = values.size >= 2 and not readings.all(each => each.is_parallel_to(readings[0]))
  variation = if has_error { some(variation_of(values, mean)) } else { none }
  Estimate { value: mean, placements: values.size, variation }
}

internal fn check_placements<Quantity>(readings: [Reading<Quantity>]) fails Problem {
  claim succeeds == all_differ(readings)

  var seen = Set<Draw>()
  for i, reading in readings {
    invariant every draw: Draw {
      seen.has(draw) == any j in 0..i { readings[j].draw == draw }
    }

    if seen.has(reading.draw) { fail :repeated_placement(i) }
    seen.add(reading.draw)
  }
}

// Returns a confidence interval, at a level such as 0.95, or none if the estimate has no error.
pub fn Estimate.interval(self, level: F64) -> Interval? fails Problem {
  claim succeeds == (0.5 <= level <= 0.9999)
  claim if succeeds {
    (result is not none) == (@variation is not none and @placements >= 2)
  }

  check_level(level)

  // A caller can fill in an estimate by hand, with an error that one placement can't have given.
  if @placements < 2 { return none }
  Interval(@value, (try @variation).standard_error, F64(@placements - 1), level)
}

// Dividing the sum of equal values needn't give that value back, and they'd all seem to be off it.
fn mean_of(values: [F64]) -> F64 {
  require values.size >= 1

  if values.all(value => value == values[0]) { return values[0] }
  math.exact_sum(values) / F64(values.size)
}

fn variation_of(values: [F64], mean: F64) -> Variation {
  require values.size >= 2

  claim if values.all(value => value == mean) {
    result.standard_deviation == 0.0 and result.standard_error == 0.0
  }

  // hypot adds up the squares without overflowing or underflowing.
  var distance = 0.0
  for value in values {
    if value != mean { distance = distance.hypot(value - mean) }
  }

  standard_deviation = distance / F64(values.size - 1).sqrt()
  Variation { standard_deviation, standard_error: standard_deviation / F64(values.size).sqrt() }
}

internal spec fn all_differ<Quantity>(readings: [Reading<Quantity>]) -> Bool {
  every i in 0..readings.size {
    every j in 0..i { readings[i].draw != readings[j].draw }
  }
}

internal spec fn share_a_region<Quantity>(readings: [Reading<Quantity>]) -> Bool {
  every a in readings {
    every b in readings { a.region == b.region }
  }
}

// They're all of lines, and no two of their turns differ.
spec fn share_a_direction<Quantity>(readings: [Reading<Quantity>]) -> Bool {
  every a in readings {
    every b in readings { a.direction is some(turn) and b.direction == turn }
  }
}
