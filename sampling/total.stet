// Adds up the estimates of a study's strata.

import math
import ./estimate { Estimate, Variation }
import ./interval { Interval, check_level }
import ./plan { Spread, further_placements }
import ./problem { Problem }

pub type Total {
  // Each stratum's own estimate, in order.
  pub readonly strata: List<Estimate>,
  pub readonly value: F64,
  // This is none if any stratum has no error.
  pub readonly standard_error: F64?,
  // Welch and Satterthwaite's, unrounded. This is none if there's no error, or it's 0.
  pub readonly degrees_of_freedom: F64?,
}
  claim (@standard_error is not none) == every each in @strata { each.variation is not none }

Total is Shown {
  fn text(self) -> Text {
    if @standard_error is some(error) {
      strata = @strata.size.with_noun("stratum", "strata")
      "{@value} ± {error} (standard error, from {strata})"
    } else {
      "{@value} (stratum {@first_without_error()} has no error, so the total's is unknown)"
    }
  }
}

internal fn Total.new(take strata: List<Estimate>) -> Total {
  claim identical(result.strata, old strata)

  value = math.exact_sum(strata.map(each => each.value))
  if strata.any(each => each.variation is none) {
    return Total { strata, value, standard_error: none, degrees_of_freedom: none }
  }

  // hypot adds up the squares without overflowing or underflowing.
  var error = 0.0
  for each in strata { error = error.hypot(known_variation(each).standard_error) }
  degrees_of_freedom = if error > 0.0 { some(freedom_of(strata, error)) } else { none }
  Total { strata, value, standard_error: error, degrees_of_freedom }
}

// Each error is taken as a share of the total's, since its fourth power could overflow.
fn freedom_of(strata: [Estimate], error: F64) -> F64 {
  1.0 / math.sum_of(strata, each => {
    (known_variation(each).standard_error / error).powi(4) / F64(each.placements - 1)
  })
}

fn known_variation(stratum: Estimate) -> Variation {
  stratum.variation else panic("a total with an error has one for each stratum")
}

fn Total.first_without_error(self) -> Int {
  @strata.find_where(each => each.variation is none) else panic("some stratum has no error")
}

// Returns a confidence interval, at a level such as 0.95, or none if the total has no error.
pub fn Total.interval(self, level: F64) -> Interval? fails Problem {
  claim succeeds == (0.5 <= level <= 0.9999)
  claim if succeeds {
    (result is not none) == every each in @strata { each.variation is not none }
  }

  check_level(level)
  error = try @standard_error
  freedom = @degrees_of_freedom else return Interval { low: @value, high: @value }
  Interval(@value, error, freedom, level)
}

// Returns how many further placements each stratum needs, for the total's standard error to be no
// more than wanted. It takes each stratum's standard deviation as it stands.
pub fn Total.plan(self, wanted: F64) -> List<Int> fails Problem {
  claim if succeeds {
    wanted.is_finite() and wanted > 0.0 and every each in @strata { each.variation is not none }
  }

  claim if succeeds {
    result.size == @strata.size and result.all(count => count >= 0)
  }

  claim if succeeds { result.sum() <= 1_000_000 }
  claim if @standard_error is some(error)
      and error <= wanted
      and wanted.is_finite()
      and wanted > 0.0 {
    succeeds and result.all(count => count == 0)
  }

  error = @standard_error else fail :no_error(@first_without_error())
  if not (wanted.is_finite() and wanted > 0.0) { fail :bad_wanted_error(wanted) }
  if error <= wanted { return List.filled(@strata.size, 0) }

  spreads = List.filled_by(@strata.size, stratum => Spread {
    stratum,
    deviation: known_variation(@strata[stratum]).standard_deviation / error,
    placements: @strata[stratum].placements,
  })

  further_placements(spreads, wanted / error)
}
