// Lays parallel lines on a region. crossings.stet finds where a path crosses them.

part crossings

import math { pi }
import ../geometry/clipping { Track, are_clipped_lines, clip_lines, is_extended }
import ../geometry/spans { Span, is_tidy }
import ../geometry/spot { Spot }
import ./course { Course, Ends, goes_one_way }
import ./estimate { Length, Reading }
import ./fingerprint { Fingerprint }
import ./ground { Ground }
import ./lattice { Lattice, margin, slack }
import ./layout { Effort, Layout, allows_lines, check_line_work, to_period }
import ./nearness { has_edge_within }
import ./placement { Placement }
import ./point { Point }
import ./problem { Problem, check_count, check_points }
import ./region { Region }
import ./strata { Crossing, Stratum }

// A stretch of line to walk or scan. Segments with the same line number are on the same line.
pub data Segment { start: Point, end: Point, line: Int }

pub fn Segment.length(self) -> F64 { (@end.x - @start.x).hypot(@end.y - @start.y) }

// One placement of parallel lines, for estimating length.
pub type Lines {
  // These all point the same way. They're in order of their lines, and then along each line.
  pub readonly segments: List<Segment>,
  pub readonly spacing: F64,
  pub readonly placement: Placement,
  region: Fingerprint,
  ground: Frozen<Ground>,
  lattice: Lattice,
  tracks: List<Track>,
  // This is none unless a study laid the lines.
  stratum: Stratum?,
}
  // What crossings relies on, for its two binary searches.
  claim every i, track in @tracks {
    is_tidy(track.extended) and every j in 0..i { @tracks[j].v < track.v }
  }

pub fn Lines.new(region: Region, effort: Effort, placement: Placement) -> Lines fails Problem
    uses nothing {
  // The placement has no say in whether it's refused.
  claim succeeds
    == (effort.line_spacing(region) returns spacing
      and to_period(region.lattice(), spacing) returns _
      and allows_lines(region, spacing))

  claim if effort.line_spacing(region) returns spacing
      and Layout(region, spacing, placement.turn * pi) returns layout
      and allows_lines(region, spacing) {
    succeeds
      and layout.lattice.shows(region.outline, region.holes, layout.rings)
      and identical((result.lattice, result.spacing), (layout.lattice, layout.spacing()))
      and are_clipped_lines(result.tracks, layout.rings, layout.comb(placement.across, 1), margin)
      and every track in result.tracks { is_extended(layout.rings, track, margin, slack) }
      and identical(result.segments, segments_of(result.tracks, layout.lattice))
  } else {
    fails
  }

  claim if succeeds {
    result.stratum is none and identical(result.ground, region.ground)
  }

  spacing = effort.line_spacing(region)
  layout = Layout(region, spacing, placement.turn * pi)
  check_line_work(region, spacing)
  tracks = clip_lines(layout.rings, layout.comb(placement.across, 1), margin, slack)

  var segments = List<Segment>()
  for line, track in tracks {
    invariant identical(segments, segments_of(tracks[..line], layout.lattice))

    for i, span in track.spans {
      invariant identical(
        segments,
        segments_of(tracks[..line], layout.lattice)
          + track.spans[..i].map(each => segment_of(each, track.v, line, layout.lattice)),
      )

      start = layout.lattice.point(Spot(F64(span.start), F64(track.v)))
      end = layout.lattice.point(Spot(F64(span.end - 1), F64(track.v)))
      segments.push(Segment { start, end, line })
    }
  }

  Lines {
    segments,
    spacing: layout.spacing(),
    placement,
    region: region.fingerprint,
    ground: region.ground,
    lattice: layout.lattice,
    tracks,
    stratum: none,
  }
}

// Returns the same lines, leaving out the crossings that are in an earlier stratum.
internal fn Lines.for_stratum(take self, take stratum: Stratum) -> Lines {
  claim identical(result, Lines { ..old self, stratum: old stratum })

  @stratum = stratum
  self
}

// The length of all the segments together.
pub fn Lines.length(self) -> F64 { math.sum_of(@segments, segment => segment.length()) }

// Turns the number of crossings on all the segments into a reading of the total length of what was
// crossed. This is Buffon's needle: a curve crosses lines at a random angle 2 / pi times for each
// spacing of its length.
pub fn Lines.record(self, crossings: Int) -> Reading<Length> fails Problem {
  check_count(crossings, if @segments.is_empty() { 0 } else { Int.max_value() })
  length = F64(crossings) * @spacing * pi / 2.0
  Reading<Length>.new(length, @region, @placement.for_lines(), direction: @placement.turn)
}

// There's one segment for each span, from its first node to its last.
spec fn segments_of(tracks: [Track], lattice: Lattice) -> [Segment] {
  last = tracks.last() else return []
  line = tracks.size - 1
  segments_of(tracks[..line], lattice)
    + last.spans.map(span => segment_of(span, last.v, line, lattice))
}

spec fn segment_of(span: Span, v: Int, line: Int, lattice: Lattice) -> Segment {
  Segment {
    start: lattice.point(Spot(F64(span.start), F64(v))),
    end: lattice.point(Spot(F64(span.end - 1), F64(v))),
    line,
  }
}
