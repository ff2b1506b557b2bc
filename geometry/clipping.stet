// Clips a whole family of parallel lines, or a grid of points, to a region.

import ./comb { Comb }
import ./edges { Node }
import ./extending { extend, extends_alike, goes_past_edges, holds_all, stays_close }
import ./rings { Rings }
import ./rows { rows_of, same_edges, same_nodes }
import ./spans { Span, covers, is_tidy }

// What's left of one line after clipping. The extended spans go on to the edges that stopped them.
pub data Track { v: Int, spans: List<Span>, extended: List<Span> }

// Returns a track for each line that crosses the outline's heights, from the lowest up. A line runs
// along the start of each of the comb's teeth. Without a slack, no extended spans are listed.
pub fn clip_lines(rings: Rings, comb: Comb, margin: u8, slack: u8? = none) -> List<Track> {
  require comb.width == 1
  require if slack is some(distance) { margin + 2 <= distance }

  claim are_clipped_lines(result, rings, comb, margin)
  claim if slack is some(distance) {
    every track in result { is_extended(rings, track, margin, distance) }
  }

  reach = slack else margin
  var tracks = List<Track>()
  rows = rows_of(rings, comb, reach)
  for i, row in rows {
    invariant every track in tracks { is_tidy(track.spans) and is_clear_of(rings, track, margin) }
    invariant slack is none or every track in tracks { is_extended(rings, track, margin, reach) }
    invariant are_lines_of(comb, tracks)
    invariant every track in tracks { track.v < comb.start(rows[0].tooth + i) }
    invariant every done in rows[..i] {
      every u: Int {
        v = comb.start(done.tooth)
        if rings.is_clear(u, v, v, margin + 1) { is_on(tracks, u, v) }
      }
    }

    heights = comb.tooth(row.tooth)

    prove heights.start == comb.start(row.tooth) and heights.end == heights.start + 1
    prove every u: Int {
      v = heights.start
      (rings.is_clear(u, v, v, margin) or not row.rings.is_clear(u, v, v, margin))
        and (row.rings.is_clear(u, v, v, margin + 1) or not rings.is_clear(u, v, v, margin + 1))
    } by {
      same_nodes(row, rings, comb, reach, u, heights.start)
      same_edges(row, rings, comb, reach, u, heights.start, heights.start, margin)
      same_edges(row, rings, comb, reach, u, heights.start, heights.start, margin + 1)
    }

    // Lines are numbered from the first track, so the slack mustn't add one below the outline.
    if row.rings.outline.all(edge => heights.start + margin < edge.from.v) { continue }

    spans = row.rings.surely_in(heights, margin)
    extended = if slack is none {
      []
    } else {
      extend(row.rings, spans, heights.start, margin, reach)
    }

    prove if slack is not none {
      stays_close(rings, extended, heights.start, reach)
        and goes_past_edges(rings, extended, heights.start, margin, reach)
    } by {
      extends_alike(row, rings, comb, extended, heights.start, margin, reach)
    }

    tracks.push(Track { v: heights.start, spans, extended })
  }

  prove every u: Int {
    every tooth: Int {
      v = comb.start(tooth)
      if rings.is_clear(u, v, v, margin + 1) { is_on(tracks, u, v) }
    }
  }

  tracks
}

// Returns the places in the region where a row meets a column, row by row.
pub fn clip_grid(rings: Rings, rows: Comb, columns: Comb, margin: u8) -> List<Node> {
  require rows.width == 1, columns.width == 1

  claim is_clipped_grid(result, rings, rows, columns, margin)

  tracks = clip_lines(rings, rows, margin)
  var nodes = List<Node>()
  for i, track in tracks {
    invariant every u: Int {
      every v: Int {
        has_node(nodes, u, v) == (columns.has(u) and is_on(tracks[..i], u, v))
      }
    }

    prove every node in nodes { node.v < track.v } by { prove has_node(nodes, node.u, node.v) }
    add_nodes(edit nodes, track, columns)
  }

  prove every node in nodes { columns.has(node.u) and is_on(tracks, node.u, node.v) } by {
    prove has_node(nodes, node.u, node.v)
  }

  nodes
}

// Adds the places where a column meets a track.
fn add_nodes(edit nodes: List<Node>, track: Track, columns: Comb) {
  proved require columns.width == 1, is_tidy(track.spans)
  proved require is_ascending(nodes), every node in nodes { node.v < track.v }

  claim is_ascending(nodes)
  claim every u: Int {
    every v: Int {
      has_node(nodes, u, v)
        == (has_node(old nodes, u, v)
          or (v == track.v and columns.has(u) and covers(track.spans, u)))
    }
  }

  for span in track.spans {
    teeth = columns.teeth_meeting(span)
    spec before = nodes
    for tooth in teeth.start..teeth.end {
      invariant is_ascending(nodes)
      invariant every node in nodes {
        node.v < track.v or (node.v == track.v and node.u < min(span.end, columns.start(tooth)))
      }

      invariant every u: Int {
        every v: Int {
          has_node(nodes, u, v)
            == (has_node(before, u, v)
              or (v == track.v
                and columns.has(u)
                and span.start <= u < min(span.end, columns.start(tooth))))
        }
      }

      nodes.push(Node { u: columns.tooth(tooth).start, v: track.v })
    }
  }
}

// The nodes are those of the grid that are in the region, once each. None is within the margin of
// an edge, and only those that are within one more unit are left out.
pub spec fn is_clipped_grid(
  nodes: [Node],
  rings: Rings,
  rows: Comb,
  columns: Comb,
  margin: Int,
) -> Bool {
  is_ascending(nodes)
    and every node in nodes {
      rows.has(node.v) and columns.has(node.u) and rings.is_clear(node.u, node.v, node.v, margin)
    }
    and every u: Int {
      every v: Int {
        if rows.has(v) and columns.has(u) and rings.is_clear(u, v, v, margin + 1) {
          has_node(nodes, u, v)
        }
      }
    }
}

spec fn is_ascending(nodes: [Node]) -> Bool {
  every i, node in nodes {
    every j in 0..i {
      nodes[j].v < node.v or (nodes[j].v == node.v and nodes[j].u < node.u)
    }
  }
}

spec fn has_node(nodes: [Node], u: Int, v: Int) -> Bool {
  any node in nodes { node.u == u and node.v == v }
}

// The tracks are what's in the region of the comb's lines. No position is within the margin of an
// edge, and only those that are within one more unit are left out.
pub spec fn are_clipped_lines(tracks: [Track], rings: Rings, comb: Comb, margin: Int) -> Bool {
  are_lines_of(comb, tracks)
    and every track in tracks { is_tidy(track.spans) and is_clear_of(rings, track, margin) }
    and every u: Int {
      every v: Int {
        if comb.has(v) and rings.is_clear(u, v, v, margin + 1) { is_on(tracks, u, v) }
      }
    }
}

// Each track is on a line of the comb, and they go up, so no line has two.
spec fn are_lines_of(comb: Comb, tracks: [Track]) -> Bool {
  every i, track in tracks {
    comb.has(track.v) and every j in 0..i { tracks[j].v < track.v }
  }
}

spec fn is_on(tracks: [Track], u: Int, v: Int) -> Bool {
  any track in tracks { track.v == v and covers(track.spans, u) }
}

pub spec fn is_extended(rings: Rings, track: Track, margin: Int, slack: Int) -> Bool {
  is_tidy(track.extended)
    and holds_all(track.extended, track.spans)
    and stays_close(rings, track.extended, track.v, slack)
    and goes_past_edges(rings, track.extended, track.v, margin, slack)
}

// Each position of the track is inside the outline and outside every hole, and no edge comes within
// the margin of it.
spec fn is_clear_of(rings: Rings, track: Track, margin: Int) -> Bool {
  every u: Int {
    if covers(track.spans, u) { rings.is_clear(u, track.v, track.v, margin) }
  }
}
