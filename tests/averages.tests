// Repeats a survey many times, to see that it's right on average.

import random
import survey { Estimate, Length, Placement, Point, Problem, Reading, Study, Total }

// Takes a reading at each of some fresh placements.
pub fn repeated<Quantity>(
  edit rng: random.Rng,
  placements: Size,
  reading_at: fn(Placement) -> Reading<Quantity> fails Problem,
) -> List<Reading<Quantity>> {
  List.filled_by(placements, _ => reading_at(Placement.draw(edit rng)))
}

// Surveys some paths in each stratum in turn, by lines that are 10 apart.
pub fn total_length(
  study: Study,
  paths: [List<Point>],
  placements: Size,
  tolerance: F64 = 0.0,
) -> Total {
  var rng = random.new(1), readings = List<Reading<Length>>()
  for stratum in 0..study.strata().size {
    readings.append(repeated(edit rng, placements, at => {
      lines = study.lines(stratum, :spacing(10.0), at)
      lines.record(paths.sum(path => lines.crossings(path, tolerance).size))
    }))
  }

  study.total(readings)
}

pub fn expect_mean<Quantity>(readings: [Reading<Quantity>], truth: F64, error_below: F64) {
  estimate = Estimate.of(readings)
  expect_unbiased(estimate.value, estimate.variation?.standard_error, truth, error_below)
}

pub fn expect_total(total: Total, truth: F64, error_below: F64) {
  expect_unbiased(total.value, total.standard_error, truth, error_below)
}

// The value is within three errors of the truth, and the error is too small to hide a bias.
fn expect_unbiased(value: F64, standard_error: F64?, truth: F64, error_below: F64) {
  error = standard_error else panic("there are many placements")
  expect error < error_below and value.is_near(truth, 3.0 * error)
}
