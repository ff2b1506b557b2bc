// Student's t distribution, for any number of degrees of freedom from 1 up, whole or not.

import math { pi }

// Returns the t for which a share of the distribution, the level, is between -t and t.
internal fn two_sided_t(level: F64, freedom: F64) -> F64 {
  // This is Newton's method. The density falls all the way, so no step goes past the answer.
  var t = 0.0, step = 1.0
  while step > 1e-9 * t {
    step = (level - share_within(t, freedom)) / (2.0 * density(t, freedom))
    t += step
  }

  t
}

fn density(t: F64, freedom: F64) -> F64 {
  peak(freedom) * (-(freedom + 1.0) / 2.0 * (t * t / freedom).log1p()).exp()
}

fn peak(freedom: F64) -> F64 {
  // The two logarithms grow until their difference is lost. This is good to 10 digits from here on.
  if freedom > 1000.0 { return (-0.25 / freedom).exp() / (2.0 * pi).sqrt() }
  (((freedom + 1.0) / 2.0).ln_gamma() - (freedom / 2.0).ln_gamma()).exp() / (freedom * pi).sqrt()
}

// This is an incomplete beta function. It has a series for the middle and one for the tails, and
// each is quick where the other is slow.
fn share_within(t: F64, freedom: F64) -> F64 {
  (factor, top) = (2.0 * t * density(t, freedom), (freedom + 1.0) / 2.0)
  if t * t <= freedom { return factor * series(top, 1.5, t * t / (freedom + t * t)) }
  1.0 - factor / freedom * series(top, freedom / 2.0 + 1.0, freedom / (freedom + t * t))
}

// Returns 1 + (a / b) x + (a / b) ((a + 1) / (b + 1)) x² and so on, for an x of at most a half.
fn series(a: F64, b: F64, x: F64) -> F64 {
  var sum = 0.0, term = 1.0, n = 0.0
  while term > F64.epsilon() * sum {
    sum += term
    term *= (a + n) / (b + n) * x
    n += 1.0
  }

  sum
}
