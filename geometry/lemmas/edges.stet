// Where an edge is as it passes through a band.

part of edges

// A step along a line doesn't go into a ring or out of it, unless it meets an edge.
pub proof fn same_side_along(ring: [Edge], left: Int, right: Int, v: Int) {
  require left <= right, every edge in ring { avoids(edge, left, right, v, v) }

  claim is_inside(ring, left, v) == is_inside(ring, right, v)

  prove every edge in ring { passes_left(edge, left, v) == passes_left(edge, right, v) } by {
    t = Fraction { part: v - edge.from.v, whole: edge.to.v - edge.from.v }
    prove not is_in_box(edge, t, left, right, v, v)
  }

  count_same(ring, edge => passes_left(edge, left, v), edge => passes_left(edge, right, v))
}

pub proof fn misses_band(edge: Edge, left: Int, right: Int, low: Int, high: Int) {
  claim if edge.to.v < low or high < edge.from.v { avoids(edge, left, right, low, high) }
}

// Within a band, an edge stays between the places where it enters and leaves.
proof fn stays_between(edge: Edge, band: Band, first: Int, last: Int, left: Int, right: Int) {
  require band.low <= edge.to.v, edge.from.v <= band.high
  require if band.low <= edge.from.v {
    first == edge.from.u
  } else {
    rounds_up_to(edge, band.low, first)
  }

  require if edge.to.v <= band.high {
    last == edge.to.u
  } else {
    rounds_up_to(edge, band.high, last)
  }

  claim if right < min(first, last) - 1 or max(first, last) < left {
    avoids(edge, left, right, band.low, band.high)
  }

  // An edge that leans right is past where it entered, and short of where it leaves. One that leans
  // left is the mirror image.
  prove every t: Fraction {
    if is_in_box(edge, t, left, right, band.low, band.high) {
      min(first, last) - 1 <= right and left <= max(first, last)
    }
  } by {
    run = edge.to.u - edge.from.u
    rise = edge.to.v - edge.from.v
    below = band.low - edge.from.v
    above = band.high - edge.from.v
    along = run * t.part
    start = first - edge.from.u
    end = last - edge.from.u
    if run >= 0 {
      prove (start - 1) * t.whole <= along by {
        follows_slope(run, rise, t.part, t.whole, below, start - 1)
      }

      // Where it leaves is the same argument, upside down.
      prove along <= end * t.whole by { follows_slope(run, rise, -t.part, t.whole, -above, -end) }
      prove first - 1 <= right and left <= last
    } else {
      // The mirror image.
      prove along <= start * t.whole by {
        follows_slope(-run, rise, t.part, t.whole, below, -start)
      }

      // Upside down as well.
      prove (end - 1) * t.whole <= along by {
        follows_slope(-run, rise, -t.part, t.whole, -above, end - 1)
      }

      // So the box is between the two places.
      prove last - 1 <= right and left <= first
    }
  }
}

// It also visits every place between them.
proof fn visits_between(edge: Edge, band: Band, first: Int, last: Int, left: Int, right: Int) {
  require band.low <= edge.to.v, edge.from.v <= band.high
  require if band.low <= edge.from.v {
    first == edge.from.u
  } else {
    rounds_up_to(edge, band.low, first)
  }

  require if edge.to.v <= band.high {
    last == edge.to.u
  } else {
    rounds_up_to(edge, band.high, last)
  }

  require left <= right, left < max(first, last), min(first, last) <= right

  claim not avoids(edge, left, right, band.low, band.high)

  run = edge.to.u - edge.from.u
  rise = edge.to.v - edge.from.v
  whole = max(rise, 1)
  enters = max(band.low - edge.from.v, 0)
  leaves = if edge.to.v <= band.high { whole } else { band.high - edge.from.v }
  prove (first - 1 - edge.from.u) * whole < run * enters <= (first - edge.from.u) * whole
  prove (last - 1 - edge.from.u) * whole < run * leaves <= (last - edge.from.u) * whole

  // The edge enters the band inside the box, or else it goes on to the box's nearer side.
  if first <= left {
    prove run * enters <= (left - edge.from.u) * whole <= run * leaves
    prove run > 0
    t = Fraction { part: left - edge.from.u, whole: run }
    prove 0 <= t.part <= t.whole
    prove (band.low - edge.from.v) * run <= rise * t.part <= (band.high - edge.from.v) * run
    prove is_in_box(edge, t, left, right, band.low, band.high)
  } else if right < first {
    prove run * leaves <= (right - edge.from.u) * whole < run * enters
    prove run < 0
    t = Fraction { part: edge.from.u - right, whole: -run }
    prove 0 <= t.part <= t.whole
    prove (band.low - edge.from.v) * -run <= rise * t.part <= (band.high - edge.from.v) * -run
    prove is_in_box(edge, t, left, right, band.low, band.high)
  } else {
    prove is_in_box(edge, Fraction { part: enters, whole }, left, right, band.low, band.high)
  }
}

spec fn rounds_up_to(edge: Edge, v: Int, u: Int) -> Bool {
  is_left_of(edge, u, v) and not is_left_of(edge, u - 1, v)
}

// A line that leans right, and is past u at height v, is past u at every greater height.
proof fn follows_slope(run: Int, rise: Int, part: Int, whole: Int, v: Int, u: Int) {
  claim if run >= 0
      and rise > 0
      and whole > 0
      and v * whole <= rise * part
      and u * rise <= run * v {
    u * whole <= run * part
  }
}
