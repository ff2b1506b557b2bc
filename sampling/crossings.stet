// Finds where a path crosses a placement's lines. course.stet follows the path on their lattice.

part of lines

// Returns each place where a path crosses a segment. A path along the region's edge crosses each
// segment that ends there. To close a loop, repeat its first point. Lines that a study laid leave
// out a crossing that's in an earlier stratum, or on its edge. A stretch that stays on a line, to
// within rounding, counts like a single point on it.
//
// The tolerance is how far off the path may be, in the map's unit. A line that has a segment is
// also crossed outside the region, if that's no further than this from the nearest part of it. In a
// study, it applies to the earlier strata too, so give a path the same one in each.
pub fn Lines.crossings(self, path: [Point], tolerance: F64 = 0.0) -> List<Point> fails Problem {
  claim succeeds
    == (tolerance.is_finite() and tolerance >= 0.0 and path.all(point => point.is_usable()))

  // It finds each crossing once, and a path that goes one way crosses no line twice.
  claim if succeeds and Course(@lattice, path, tolerance) returns course and course.has_heights() {
    any passes: List<Pass> {
      @are_crossings_of(course, result, passes)
        and if goes_one_way(@lattice, path) { are_on_different_lines(passes) }
    }
  }

  // So such a path has no more crossings than there are lines, however many points it has.
  claim if succeeds and goes_one_way(@lattice, path) { result.size <= @tracks.size }

  if not (tolerance.is_finite() and tolerance >= 0.0) { fail :bad_tolerance(tolerance) }
  check_points(path)
  course = Course(@lattice, path, tolerance)
  spec var passes: [Pass] = []
  var found = List<Point>()
  for i, step in course.steps {
    invariant if course.has_heights() {
      @are_crossings_before(course, found, passes, Pass { step: i, line: 0 })
    }

    lines = lines_between(@tracks, step.from_height, step.to_height)

    for line in lines.start..lines.end {
      invariant if course.has_heights() {
        @are_crossings_before(course, found, passes, Pass { step: i, line })
      }

      track = @tracks[line]
      spec pass = Pass { step: i, line }
      u = crossing_u(track, step.ends)
      point = @lattice.point(Spot(u, F64(track.v)))
      if not (has(track, u) or @tolerates(track, point, tolerance)) { continue }
      if @gives_up(point, path[i], path[i + 1], tolerance) { continue }

      found.push(point)
      spec passes = passes + [pass]
    }
  }

  prove if goes_one_way(@lattice, path) {
    are_on_different_lines(passes) and passes.size <= @tracks.size
  } by {
    // Once it's past a line, it stays there.
    prove are_on_different_lines(passes)
    pigeonhole_in_range(passes, pass => pass.line, 0, @tracks.size)
  }

  prove if course.has_heights() { @are_crossings_of(course, found, passes) }

  found
}

// Whether a point on a line counts, though it's off the line's extended spans.
fn Lines.tolerates(self, track: Track, point: Point, tolerance: F64) -> Bool {
  tolerance > 0.0 and not track.spans.is_empty() and has_edge_within(@ground, point, tolerance)
}

fn Lines.gives_up(self, point: Point, from: Point, to: Point, tolerance: F64) -> Bool {
  @stratum is some(stratum)
    and stratum.gives_up(Crossing { point, from, to, angle: @placement.turn * pi, tolerance })
}

// Returns the numbers of the lines that a step passes, given the heights of its ends. It has its
// lower end and not its upper one, so a path that passes through a line at one of its own points
// crosses it once.
fn lines_between(tracks: [Track], a: F64, b: F64) -> Span {
  proved require every i, track in tracks {
    every j in 0..i { tracks[j].v < track.v }
  }

  claim 0 <= result.start <= result.end <= tracks.size
  claim if not a.is_nan() and not b.is_nan() {
    every line, track in tracks {
      (result.start <= line < result.end) == changes_side(a, b, track)
    }
  }

  (low, high) = if a <= b { (a, b) } else { (b, a) }
  prove every i, track in tracks {
    every j in 0..i { top_of(tracks[j]) <= top_of(track) }
  } by {
    floats_keep_order(tracks[j].v, track.v)
  }

  start = tracks.partition_point(track => top_of(track) < low)
  prove every line, track in tracks { (line < start) == (top_of(track) < low) }
  var end = start
  while end < tracks.size and top_of(tracks[end]) < high { end += 1 }

  Span { start, end }
}

// The greatest height that's on a line, to within rounding.
fn top_of(track: Track) -> F64 { F64(track.v) + F64(margin) }

// Returns where a step passes a line, or its nearer end if that's only on the line by rounding.
fn crossing_u(track: Track, ends: Ends) -> F64 {
  claim identical(result, u_between(ends, track))

  Ends { from, to } = ends
  (low, high) = if from.v <= to.v { (from, to) } else { (to, from) }
  v = F64(track.v)
  if v <= low.v { return low.u }
  if high.v <= v { return high.u }
  low.u + (high.u - low.u) * ((v - low.v) / (high.v - low.v))
}

fn has(track: Track, u: F64) -> Bool {
  proved require is_tidy(track.extended)

  claim result == reaches(track, u)

  first = track.extended.partition_point(span => F64(span.end - 1) < u)
  track.extended.get(first) is some(span) and F64(span.start) <= u
}

// The step of a path that starts at one of its points, and a line that it may cross.
data Pass { step: Int, line: Int }

spec fn Pass.is_before(self, other: Pass) -> Bool {
  @step < other.step or (@step == other.step and @line < other.line)
}

// The points are all of a path's crossings, in order, and each is made by the pass at its index.
spec fn Lines.are_crossings_of(self, course: Course, found: [Point], passes: [Pass]) -> Bool {
  opaque

  @are_crossings_before(course, found, passes, Pass { step: Int.max_value(), line: 0 })
}

// Each point that's found has a pass of its own, and each pass over an extended span or within the
// tolerance has a point, unless it's an earlier stratum's.
spec fn Lines.are_crossings_before(
  self,
  course: Course,
  found: [Point],
  passes: [Pass],
  next: Pass,
) -> Bool {
  passes.size == found.size
    and every i, pass in passes {
      pass.is_before(next)
        and @is_crossing(course, pass, found[i])
        and every j in 0..i { passes[j].is_before(pass) }
    }
    and every pass: Pass {
      if pass.is_before(next) and @must_cross(course, pass) {
        any each in passes { each == pass }
      }
    }
}

spec fn Lines.must_cross(self, course: Course, pass: Pass) -> Bool {
  Course { path, tolerance, steps } = course
  if not (0 <= pass.step < steps.size < path.size and 0 <= pass.line < @tracks.size) {
    return false
  }

  (from, to) = (path[pass.step], path[pass.step + 1])
  (step, track) = (steps[pass.step], @tracks[pass.line])
  u = u_between(step.ends, track)
  point = @lattice.point(Spot(u, F64(track.v)))
  changes_side(step.from_height, step.to_height, track)
    and (reaches(track, u)
      or (tolerance > 0.0 and track.spans.size > 0 and has_edge_within(@ground, point, tolerance)))
    and not @gives_up(point, from, to, tolerance)
}

spec fn Lines.is_crossing(self, course: Course, pass: Pass, point: Point) -> Bool {
  if not @must_cross(course, pass) { return false }
  (step, track) = (course.steps[pass.step], @tracks[pass.line])
  identical(point, @lattice.point(Spot(u_between(step.ends, track), F64(track.v))))
}

spec fn are_on_different_lines(passes: [Pass]) -> Bool {
  every i, pass in passes {
    every j in 0..i { passes[j].line != pass.line }
  }
}

// A point that's on a line, to within 8 units, is on its lower side. So a path that goes through a
// line changes side once, however many of its points are on it.
spec fn changes_side(a: F64, b: F64, track: Track) -> Bool {
  (a > F64(track.v) + 8.0) != (b > F64(track.v) + 8.0)
}

spec fn u_between(ends: Ends, track: Track) -> F64 {
  (low, high) = if ends.from.v <= ends.to.v { (ends.from, ends.to) } else { (ends.to, ends.from) }
  if F64(track.v) <= low.v { return low.u }
  if high.v <= F64(track.v) { return high.u }
  low.u + (high.u - low.u) * ((F64(track.v) - low.v) / (high.v - low.v))
}

spec fn reaches(track: Track, u: F64) -> Bool {
  any span in track.extended { F64(span.start) <= u <= F64(span.end - 1) }
}

proof fn floats_keep_order(a: Int, b: Int) {
  require -9_223_372_036_854_775_808 <= a < b <= 9_223_372_036_854_775_807

  claim F64(a) <= F64(b)
}
