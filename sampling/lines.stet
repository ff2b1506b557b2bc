import math { pi }
import ../geometry/clipping { Track, are_clipped_lines, clip_lines, is_extended }
import ../geometry/spans { Span, is_tidy }
import ./estimate { Length, Reading }
import ./lattice { Lattice, margin, slack }
import ./layout { Effort, Layout }
import ./placement { Placement }
import ./point { Point }
import ./problem { Problem, check_count, check_points }
import ./region { Region }

// A stretch of line to walk or scan. Segments with the same line number are on the same line.
pub data Segment { start: Point, end: Point, line: Int }

pub fn Segment.length(self) -> F64 { (@end.x - @start.x).hypot(@end.y - @start.y) }

// One placement of parallel lines, for estimating length.
pub type Lines {
  // These all point the same way. They're in order of their lines, and then along each line.
  pub readonly segments: List<Segment>,
  pub readonly spacing: F64,
  pub readonly placement: Placement,
  lattice: Lattice,
  tracks: List<Track>,
}
  // What crossings relies on, for its two binary searches.
  claim every i, track in @tracks {
    is_tidy(track.extended) and every j in 0..i { @tracks[j].v < track.v }
  }

pub fn Lines.new(region: Region, effort: Effort, placement: Placement) -> Lines fails Problem
    uses nothing {
  claim if effort.line_spacing(region) returns spacing
      and Layout(region, spacing, placement.turn * pi) returns layout {
    succeeds
      and layout.lattice.shows(region.outline, region.holes, layout.rings)
      and identical((result.lattice, result.spacing), (layout.lattice, layout.spacing()))
      and are_clipped_lines(result.tracks, layout.rings, layout.comb(placement.across, 1), margin)
      and every track in result.tracks { is_extended(layout.rings, track, margin, slack) }
      and identical(result.segments, segments_of(result.tracks, layout.lattice))
  } else {
    fails
  }

  layout = Layout(region, effort.line_spacing(region), placement.turn * pi)
  tracks = clip_lines(layout.rings, layout.comb(placement.across, 1), margin, slack)

  var segments = List<Segment>()
  for line, track in tracks {
    invariant identical(segments, segments_of(tracks[..line], layout.lattice))

    for i, span in track.spans {
      invariant identical(
        segments,
        segments_of(tracks[..line], layout.lattice)
          + track.spans[..i].map(each => segment_of(each, track.v, line, layout.lattice)),
      )

      start = layout.lattice.point(F64(span.start), F64(track.v))
      end = layout.lattice.point(F64(span.end - 1), F64(track.v))
      segments.push(Segment { start, end, line })
    }
  }

  Lines { segments, spacing: layout.spacing(), placement, lattice: layout.lattice, tracks }
}

// There's one segment for each span, from its first node to its last.
spec fn segments_of(tracks: [Track], lattice: Lattice) -> [Segment] {
  last = tracks.last() else return []
  line = tracks.size - 1
  segments_of(tracks[..line], lattice)
    + last.spans.map(span => segment_of(span, last.v, line, lattice))
}

spec fn segment_of(span: Span, v: Int, line: Int, lattice: Lattice) -> Segment {
  Segment {
    start: lattice.point(F64(span.start), F64(v)),
    end: lattice.point(F64(span.end - 1), F64(v)),
    line,
  }
}

// The length of all the segments together.
pub fn Lines.length(self) -> F64 { math.sum_of(@segments, segment => segment.length()) }

// Turns the number of crossings on all the segments into a reading of the total length of what was
// crossed. This is Buffon's needle: a curve crosses lines at a random angle 2 / pi times for each
// spacing of its length.
pub fn Lines.record(self, crossings: Int) -> Reading<Length> fails Problem {
  check_count(crossings, if @segments.is_empty() { 0 } else { Int.max_value() })
  Reading<Length>.new(F64(crossings) * @spacing * pi / 2.0, @placement.for_lines())
}

// Returns each place where a path crosses a segment. A path along the region's edge crosses each
// segment that ends there. To close a loop, repeat its first point.
pub fn Lines.crossings(self, path: [Point]) -> List<Point> fails Problem {
  check_points(path)
  located = path.map(point => @lattice.locate(point))
  var found = List<Point>()
  for i in 1..located.size {
    (a, b) = (located[i - 1], located[i])
    ((low_u, low_v), (high_u, high_v)) = if a.1 <= b.1 { (a, b) } else { (b, a) }

    // Each step has its lower end and not its upper one, so a path that passes through a line at
    // one of its own points crosses it once.
    first = @tracks.partition_point(track => F64(track.v) < low_v)
    for track in @tracks[first..] {
      v = F64(track.v)
      if v >= high_v { break }
      u = low_u + (high_u - low_u) * ((v - low_v) / (high_v - low_v))
      if has(track, u) {
        found.push(@lattice.point(u, v))
      } else if is_far(a) or is_far(b) {
        exact_u = @lattice.u_on_line(path[i - 1], path[i], v)
        is_on_step = min(low_u, high_u) - F64(slack) <= exact_u <= max(low_u, high_u) + F64(slack)
        if is_on_step and has(track, exact_u) { found.push(@lattice.point(exact_u, v)) }
      }
    }
  }

  found
}

// Whether rounding a located point may have moved a step by enough to take it off an edge.
fn is_far(located: (F64, F64)) -> Bool { max(located.0.abs(), located.1.abs()) > F64(1 << 52) }

fn has(track: Track, u: F64) -> Bool {
  first = track.extended.partition_point(span => F64(span.end - 1) < u)
  track.extended.get(first) is some(span) and F64(span.start) <= u
}
