import ./problem { Problem }
import ./student { two_sided_t }

// A confidence interval. Nothing that's surveyed can be below 0, so neither end is.
pub data Interval { low: F64, high: F64 }

Interval is Shown {
  fn text(self) -> Text { "{@low} to {@high}" }
}

internal fn Interval.new(value: F64, error: F64, freedom: F64, level: F64) -> Interval {
  reach = two_sided_t(level, freedom) * error
  Interval { low: max(value - reach, 0.0), high: value + reach }
}

internal fn check_level(level: F64) {
  claim succeeds == (0.5 <= level <= 0.9999)

  if not (0.5 <= level <= 0.9999) { fail Problem.bad_level(level) }
}
