// Shares further placements out among strata.

import math
import ./problem { Problem }

const max_further = 1_000_000

// A standard deviation's last digits depend on the order of its readings. Only this many bits are
// compared, so that those digits don't cost a placement, and seldom break a tie. They still can,
// since counts in the thousands that differ by a few leave fewer good bits than this.
const compared_bits = 40

// A stratum so far. Its deviation is in multiples of the total's error, so no square overflows.
internal data Spread { stratum: Int, deviation: F64, placements: Int }

fn Spread.squared_error(self) -> F64 { @deviation * @deviation / F64(@placements) }

// What one more placement would take off the squared error.
fn Spread.gain(self) -> F64 {
  (fraction, exponent) = (@squared_error() / F64(@placements + 1)).frexp()
  fraction.ldexp(compared_bits).round().ldexp(exponent - compared_bits)
}

data Offer { gain: F64, spread: Spread }

fn is_better(a: Offer, b: Offer) -> Bool {
  a.gain > b.gain or (a.gain == b.gain and a.spread.stratum < b.spread.stratum)
}

// Adds one placement at a time where it gains most, until the error is no more than a share of what
// it is now. Returns how many each stratum got.
internal fn further_placements(spreads: [Spread], share: F64) -> List<Int> fails Problem {
  claim if succeeds {
    result.size == spreads.size and result.all(count => count >= 0)
  }

  claim if succeeds { result.sum() <= 1_000_000 }

  var offers = Heap.of(spreads.map(spread => Offer { gain: spread.gain(), spread }), is_better)
  var squared_error = math.ExactSum.new()
  for spread in spreads { squared_error.add(spread.squared_error()) }

  var further = List.filled(spreads.size, 0), added = 0
  while squared_error.value().sqrt() > share * (1.0 + 1.0.ldexp(-compared_bits)) {
    invariant further.sum() == added

    if added == max_further { fail :too_many_placements }
    best = offers.pop(is_better) else panic("each stratum has an offer")
    spread = Spread { ..best.spread, placements: best.spread.placements + 1 }
    squared_error.add(-best.spread.squared_error())
    squared_error.add(spread.squared_error())
    offers.push(Offer { gain: spread.gain(), spread }, is_better)
    further[spread.stratum] += 1
    added += 1
  }

  further
}
