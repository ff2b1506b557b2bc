// Clips a whole family of parallel lines, or a grid of points, to a region.

import ./comb { Comb }
import ./edges { Edge, Node, is_inside }
import ./extending { extend }
import ./rings { Rings, stays_away }
import ./rows { Row, has_holes, reaching, rows_of }
import ./spans { Span, covers, is_tidy }

// What's left of one line after clipping. The extended spans go on to the edges that stopped them.
pub data Track { v: Int, spans: List<Span>, extended: List<Span> }

// Returns a track for each line that crosses the outline's heights, from the lowest up. A line runs
// along the start of each of the comb's teeth. Without a slack, no extended spans are listed.
pub fn clip_lines(rings: Rings, comb: Comb, margin: u8, slack: u8? = none) -> List<Track> {
  require comb.width == 1
  require if slack is some(distance) { margin < distance }

  claim every track in result { is_tidy(track.spans) and is_clear_of(rings, track, margin) }

  reach = slack else margin
  var tracks = List<Track>()
  for row in rows_of(rings, comb, reach) {
    invariant every track in tracks { is_tidy(track.spans) and is_clear_of(rings, track, margin) }

    heights = comb.tooth(row.tooth)

    // Lines are numbered from the first track, so the slack mustn't add one below the outline.
    if row.rings.outline.all(edge => heights.start + margin < edge.from.v) { continue }

    spans = row.rings.surely_in(heights, margin)
    prove every u: Int {
      if covers(spans, u) { rings.is_clear(u, heights.start, heights.start, margin) }
    } by {
      row_is_enough(rings, row, comb, heights.start, u, margin, reach)
    }

    extended = if slack is none {
      []
    } else {
      extend(row.rings, spans, heights.start, margin, reach)
    }

    tracks.push(Track { v: heights.start, spans, extended })
  }

  tracks
}

// Returns the places in the region where a row meets a column, row by row.
pub fn clip_grid(rings: Rings, rows: Comb, columns: Comb, margin: u8) -> List<Node> {
  require rows.width == 1, columns.width == 1

  claim every node in result { rings.is_clear(node.u, node.v, node.v, margin) }

  var nodes = List<Node>()
  for track in clip_lines(rings, rows, margin) {
    for span in track.spans {
      teeth = columns.teeth_meeting(span)
      for tooth in teeth.start..teeth.end {
        u = columns.tooth(tooth).start
        prove covers(track.spans, u)
        nodes.push(Node { u, v: track.v })
      }
    }
  }

  nodes
}

// Each position of the track is inside the outline and outside every hole, and no edge comes within
// the margin of it.
pub spec fn is_clear_of(rings: Rings, track: Track, margin: Int) -> Bool {
  every u: Int {
    if covers(track.spans, u) { rings.is_clear(u, track.v, track.v, margin) }
  }
}

// What's clear of a row's edges is clear of the whole region's.
proof fn row_is_enough(rings: Rings, row: Row, comb: Comb, v: Int, u: Int, margin: u8, reach: u8) {
  require margin <= reach, comb.holds(row.tooth, v)
  require row.rings.outline == reaching(rings.outline, comb, row.tooth, reach)
  require has_holes(row, rings.holes, comb, reach)
  require row.rings.is_clear(u, v, v, margin)

  claim rings.is_clear(u, v, v, margin)

  far_edges_dont_matter(rings.outline, comb, row.tooth, v, u, margin, reach)
  prove every hole in rings.holes {
    not is_inside(hole, u, v) and stays_away(hole, u, v, v, margin)
  } by {
    far_edges_dont_matter(hole, comb, row.tooth, v, u, margin, reach)
  }
}

proof fn far_edges_dont_matter(
  ring: [Edge],
  comb: Comb,
  tooth: Int,
  v: Int,
  u: Int,
  margin: u8,
  reach: u8,
) {
  require margin <= reach, comb.holds(tooth, v)

  spec close = reaching(ring, comb, tooth, reach)

  claim is_inside(close, u, v) == is_inside(ring, u, v)
  claim if stays_away(close, u, v, v, margin) { stays_away(ring, u, v, v, margin) }
}
