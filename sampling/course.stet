// Follows a path on a lattice, a step at a time. Floats get in the way of that twice:
// - A step may end too far out to be located finely. So it's cut short at a horizon.
// - Rounding makes a path that runs along a line weave from side to side, and a wider line would
//   just move that to its edge. So a path is taken to keep its height until it has really moved.

import math
import ../geometry/spot { Spot }
import ./lattice { Lattice, half_width, margin }
import ./point { Point }

internal data Ends { from: Spot, to: Spot }

// The located ends of a step, and the heights that say which side of a line each is on.
internal data Step { ends: Ends, from_height: F64, to_height: F64 }

// A path with its tolerance. Step i goes from point i to the next.
internal data Course { path: [Point], tolerance: F64, steps: List<Step> }

internal fn Course.new(lattice: Lattice, path: [Point], tolerance: F64) -> Course {
  // The spec of crossings reads these from here, so they have to be the caller's own.
  claim identical(result.path, path), identical(result.tolerance, tolerance)
  claim identical(result.steps, steps_of(lattice, path, tolerance))

  Course { path, tolerance, steps: steps_of(lattice, path, tolerance) }
}

fn steps_of(lattice: Lattice, path: [Point], tolerance: F64) -> List<Step> {
  claim result.size == max(path.size - 1, 0)
  claim every i, step in result {
    identical(step.ends, locate_step(lattice, path[i], path[i + 1], tolerance))
  }

  // Nothing but rounding is smoothed away.
  claim every step in result {
    blur = blur_of(lattice, path, tolerance)
    stands_for(step.from_height, step.ends.from.v, blur)
      and stands_for(step.to_height, step.ends.to.v, blur)
  }

  // A point has one height for both of its steps, so no crossing falls between them.
  claim every i in 1..result.size {
    if identical(result[i].ends.from, result[i - 1].ends.to) {
      identical(result[i].from_height, result[i - 1].to_height)
    }
  }

  claim if climbs(lattice, path) { goes_up(result) }
  claim if descends(lattice, path) { goes_down(result) }

  blur = blur_of(lattice, path, tolerance)
  var steps = List<Step>()
  steps.reserve(path.size)
  for i in 1..path.size {
    invariant if climbs(lattice, path) {
      goes_up(steps)
        and if steps.last() is some(last) {
          every k in i - 1..path.size { last.to_height <= lattice.locate(path[k]).v + 8.0 }
        }
    }

    invariant if descends(lattice, path) {
      goes_down(steps)
        and if steps.last() is some(last) {
          every k in i - 1..path.size { lattice.locate(path[k]).v <= last.to_height + 8.0 }
        }
    }

    ends = locate_step(lattice, path[i - 1], path[i], tolerance)
    spec before = lattice.locate(path[i - 1]).v
    spec after = lattice.locate(path[i]).v
    prove every a: F64 {
      every b: F64 {
        if a <= b { a <= b + 8.0 and a + 8.0 <= b + 8.0 }
      }
    } by {
      room_keeps_order(a, b)
    }

    prove if climbs(lattice, path) or descends(lattice, path) {
      before <= ends.from.v <= ends.to.v <= after or after <= ends.to.v <= ends.from.v <= before
    }

    from_height = settle(steps.last()?.to_height else ends.from.v, ends.from.v, blur)
    to_height = settle(from_height, ends.to.v, blur)
    prove if climbs(lattice, path) {
      from_height <= to_height and if steps.last() is some(last) { last.to_height <= from_height }
    }

    prove if descends(lattice, path) {
      to_height <= from_height and if steps.last() is some(last) { from_height <= last.to_height }
    }

    steps.push(Step { ends, from_height, to_height })
  }

  steps
}

fn settle(height: F64, v: F64, blur: F64) -> F64 {
  claim identical(result, height) or identical(result, v)
  claim if blur >= 8.0 and height <= v + 8.0 { height <= result }
  claim if blur >= 8.0 and v <= height + 8.0 { result <= height }

  if height <= v + blur and v <= height + blur { height } else { v }
}

// How many units rounding may move a path aside. That's more where a large tolerance follows it far
// beyond the lattice.
fn blur_of(lattice: Lattice, path: [Point], tolerance: F64) -> F64 {
  claim result >= 8.0
  claim if tolerance == 0.0 { result == 8.0 }

  per_length = 2.0 * F64(margin) * F64.epsilon() / lattice.unit
  if not (tolerance * per_length > F64(margin)) { return F64(margin) }

  var furthest = 0.0
  for point in path { furthest = max(furthest, max(point.x.abs(), point.y.abs())) }
  F64(margin).max_ignoring_nan(min(furthest, tolerance) * per_length)
}

// Returns the spot of a step that's nearest to a point.
internal fn nearest_on_step(
  lattice: Lattice,
  point: Point,
  from: Point,
  to: Point,
  tolerance: F64,
) -> Spot {
  Spot { u, v } = lattice.locate(point)
  Ends { from: start, to: end } = locate_step(lattice, from, to, tolerance)
  length = (end.u - start.u).hypot(end.v - start.v)
  if length == 0.0 { return start }

  (run, rise) = ((end.u - start.u) / length, (end.v - start.v) / length)
  along = ((u - start.u) * run + (v - start.v) * rise).clamp(0.0, length)
  Spot(start.u + along * run, start.v + along * rise)
}

// Locates both ends of a step. An end that's too far out to be located finely is first moved along
// the step, to a spot that's still more than the tolerance outside every region on the lattice.
fn locate_step(lattice: Lattice, from: Point, to: Point, tolerance: F64) -> Ends {
  spec start = lattice.locate(from)
  spec end = lattice.locate(to)

  claim is_far(start, horizon_of(lattice, tolerance)) or identical(result.from, start)
  claim is_far(end, horizon_of(lattice, tolerance)) or identical(result.to, end)
  claim if start.v <= end.v { start.v <= result.from.v <= result.to.v <= end.v }
  claim if end.v <= start.v { end.v <= result.to.v <= result.from.v <= start.v }

  horizon = horizon_of(lattice, tolerance)
  first = locate_end(lattice, from, to, lattice.locate(to).v, horizon)
  Ends { from: first, to: locate_end(lattice, to, from, first.v, horizon) }
}

// How many units from the origin a step has to be followed.
fn horizon_of(lattice: Lattice, tolerance: F64) -> F64 { half_width + tolerance / lattice.unit }

// Whether a spot is beyond the horizon, where it may have been rounded by many units.
fn is_far(spot: Spot, horizon: F64) -> Bool { max(spot.u.abs(), spot.v.abs()) > horizon }

// The step's other end is at the height other_v.
fn locate_end(lattice: Lattice, end: Point, other: Point, other_v: F64, horizon: F64) -> Spot {
  located = lattice.locate(end)
  if not is_far(located, horizon) or end == other { return located }

  // Rounding mustn't take it above or below both ends, or a level step could cross its own line.
  Spot { u, v } = pull_in(lattice, end, other, horizon)
  (low, high) = if located.v <= other_v { (located.v, other_v) } else { (other_v, located.v) }
  Spot(u, v.max_ignoring_nan(low).min_ignoring_nan(high))
}

// Goes by the line's direction and its exact distance from the origin, which are as fine for far
// points as for near ones.
fn pull_in(lattice: Lattice, end: Point, other: Point, horizon: F64) -> Spot {
  length = (other.x - end.x).hypot(other.y - end.y)
  (run, rise) = lattice.turn((other.x - end.x) / length, (other.y - end.y) / length)
  origin = lattice.origin
  twice_area = math.exact_dot(
    [end.x, -end.y, other.x, -other.y, origin.x, -origin.y],
    [other.y, other.x, origin.y, origin.x, end.y, end.x],
  )

  Spot { u, v } = lattice.locate(end)
  along = (u * run + v * rise).clamp(-horizon, horizon)
  aside = twice_area / length / lattice.unit
  Spot(along * run + aside * rise, along * rise - aside * run)
}

spec fn stands_for(height: F64, v: F64, blur: F64) -> Bool {
  identical(height, v) or (height <= v + blur and v <= height + blur)
}

// Each height is a number, so it's on one side of a line or the other.
internal spec fn Course.has_heights(self) -> Bool {
  every step in @steps {
    not step.from_height.is_nan() and not step.to_height.is_nan()
  }
}

// The path goes one way across the lines, or along them, to within rounding. It may wind as it
// likes, so long as it never heads back. A straight path is one such.
internal spec fn goes_one_way(lattice: Lattice, path: [Point]) -> Bool {
  climbs(lattice, path) or descends(lattice, path)
}

// The path never heads back down by more than the margin.
spec fn climbs(lattice: Lattice, path: [Point]) -> Bool {
  every i, point in path {
    every j in 0..=i { lattice.locate(path[j]).v <= lattice.locate(point).v + 8.0 }
  }
}

spec fn descends(lattice: Lattice, path: [Point]) -> Bool {
  every i, point in path {
    every j in 0..=i { lattice.locate(point).v <= lattice.locate(path[j]).v + 8.0 }
  }
}

spec fn goes_up(steps: [Step]) -> Bool {
  every i, step in steps {
    step.from_height <= step.to_height
      and every j in 0..i { steps[j].to_height <= step.from_height }
  }
}

spec fn goes_down(steps: [Step]) -> Bool {
  every i, step in steps {
    step.to_height <= step.from_height
      and every j in 0..i { step.from_height <= steps[j].to_height }
  }
}

proof fn room_keeps_order(a: F64, b: F64) {
  claim if a <= b { a <= b + 8.0 and a + 8.0 <= b + 8.0 }
}
