// Clips a whole family of parallel lines, or a grid of points, to a region.

import ./comb { Comb }
import ./edges { Node }
import ./extending { extend }
import ./rings { Rings }
import ./rows { row_is_enough, rows_of }
import ./spans { Span, covers, is_tidy }

// What's left of one line after clipping. The extended spans go on to the edges that stopped them.
pub data Track { v: Int, spans: List<Span>, extended: List<Span> }

// Returns a track for each line that crosses the outline's heights, from the lowest up. A line runs
// along the start of each of the comb's teeth. Without a slack, no extended spans are listed.
pub fn clip_lines(rings: Rings, comb: Comb, margin: u8, slack: u8? = none) -> List<Track> {
  require comb.width == 1
  require if slack is some(distance) { margin < distance }

  claim every track in result { is_tidy(track.spans) and is_clear_of(rings, track, margin) }
  claim are_lines_of(comb, result)
  claim every u: Int {
    every v: Int {
      if comb.has(v) and rings.is_clear(u, v, v, margin + 1) { is_on(result, u, v) }
    }
  }

  reach = slack else margin
  var tracks = List<Track>()
  rows = rows_of(rings, comb, reach)
  for i, row in rows {
    invariant every track in tracks { is_tidy(track.spans) and is_clear_of(rings, track, margin) }
    invariant are_lines_of(comb, tracks)
    invariant every track in tracks { track.v < comb.start(rows[0].tooth + i) }
    invariant every done in rows[..i] {
      every u: Int {
        v = comb.start(done.tooth)
        if rings.is_clear(u, v, v, margin + 1) { is_on(tracks, u, v) }
      }
    }

    heights = comb.tooth(row.tooth)

    prove heights.start == comb.start(row.tooth) and heights.end == heights.start + 1
    prove every u: Int {
      v = heights.start
      (rings.is_clear(u, v, v, margin) or not row.rings.is_clear(u, v, v, margin))
        and (row.rings.is_clear(u, v, v, margin + 1) or not rings.is_clear(u, v, v, margin + 1))
    } by {
      row_is_enough(row, rings, comb, reach, u, heights.start, heights.start, margin)
      row_is_enough(row, rings, comb, reach, u, heights.start, heights.start, margin + 1)
    }

    // Lines are numbered from the first track, so the slack mustn't add one below the outline.
    if row.rings.outline.all(edge => heights.start + margin < edge.from.v) { continue }

    spans = row.rings.surely_in(heights, margin)
    extended = if slack is none {
      []
    } else {
      extend(row.rings, spans, heights.start, margin, reach)
    }

    tracks.push(Track { v: heights.start, spans, extended })
  }

  prove every u: Int {
    every tooth: Int {
      v = comb.start(tooth)
      if rings.is_clear(u, v, v, margin + 1) { is_on(tracks, u, v) }
    }
  }

  tracks
}

// Returns the places in the region where a row meets a column, row by row.
pub fn clip_grid(rings: Rings, rows: Comb, columns: Comb, margin: u8) -> List<Node> {
  require rows.width == 1, columns.width == 1

  claim every node in result { rings.is_clear(node.u, node.v, node.v, margin) }

  var nodes = List<Node>()
  for track in clip_lines(rings, rows, margin) {
    for span in track.spans {
      teeth = columns.teeth_meeting(span)
      for tooth in teeth.start..teeth.end {
        u = columns.tooth(tooth).start
        prove covers(track.spans, u)
        nodes.push(Node { u, v: track.v })
      }
    }
  }

  nodes
}

// Each track is on a line of the comb, and they go up, so no line has two.
pub spec fn are_lines_of(comb: Comb, tracks: [Track]) -> Bool {
  every i, track in tracks {
    comb.has(track.v) and every j in 0..i { tracks[j].v < track.v }
  }
}

pub spec fn is_on(tracks: [Track], u: Int, v: Int) -> Bool {
  any track in tracks { track.v == v and covers(track.spans, u) }
}

// Each position of the track is inside the outline and outside every hole, and no edge comes within
// the margin of it.
pub spec fn is_clear_of(rings: Rings, track: Track, margin: Int) -> Bool {
  every u: Int {
    if covers(track.spans, u) { rings.is_clear(u, track.v, track.v, margin) }
  }
}
