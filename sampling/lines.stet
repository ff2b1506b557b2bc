import math { pi }
import ../geometry/clipping { clip_lines }
import ./lattice { margin }
import ./layout { Effort, Layout }
import ./placement { Placement }
import ./point { Point }
import ./problem { Problem }
import ./region { Region }

// A stretch of line to walk or scan. Segments with the same line number are on the same line.
pub data Segment { start: Point, end: Point, line: Int }

pub fn Segment.length(self) -> F64 { (@end.x - @start.x).hypot(@end.y - @start.y) }

// One placement of parallel lines, for estimating length.
pub type Lines {
  // These all point the same way. They're in order of their lines, and then along each line.
  pub readonly segments: List<Segment>,
  pub readonly spacing: F64,
  pub readonly placement: Placement,
}

pub fn Lines.new(region: Region, effort: Effort, placement: Placement) -> Lines fails Problem {
  layout = Layout(region, effort.line_spacing(region), placement.turn * pi)
  tracks = clip_lines(layout.rings, layout.comb(placement.across, 1), margin)

  var segments = List<Segment>()
  for line, track in tracks {
    for span in track.spans {
      start = layout.lattice.point(F64(span.start), F64(track.v))
      end = layout.lattice.point(F64(span.end - 1), F64(track.v))
      segments.push(Segment { start, end, line })
    }
  }

  Lines { segments, spacing: layout.spacing(), placement }
}

// The length of all the segments together.
pub fn Lines.length(self) -> F64 { math.sum_of(@segments, segment => segment.length()) }
