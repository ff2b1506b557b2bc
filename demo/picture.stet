// Draws the forest, and one placement of each pattern, as SVG.

import markup
import survey { Frames, Grid, Lines, Point }
import ./forest { Forest }

pub fn draw(forest: Forest, lines: Lines, grid: Grid, frames: Frames) -> Html {
  panels = [draw_lines(forest, lines), draw_grid(forest, grid), draw_frames(forest, frames)]
  land = shape(forest.region.outline, "#e3eed3", "#6b8450")
  lakes = forest.region.holes.map(lake => shape(lake, "#b5d8ee", "#5f93b5"))
  maps: List<Html> = List.filled_by(3, i => {
    "<g transform='translate({i * 950} 740) scale(1 -1)'>{land}{lakes}{panels[i]}</g>"
  })

  "<svg xmlns='http://www.w3.org/2000/svg' viewBox='0 0 2900 740' stroke-width='3'>{maps}</svg>"
}

fn draw_lines(forest: Forest, lines: Lines) -> List<Html> {
  lines.segments.map(segment => path([segment.start, segment.end], "#333"))
    + [path(forest.trail, "#a9712f")]
    + lines.crossings(forest.trail).map(crossing => dot(crossing, 8.0, "#d1302b"))
}

fn draw_grid(forest: Forest, grid: Grid) -> List<Html> {
  forest.thickets.map(thicket => dot(thicket.center, thicket.radius, "#9cc47c")) + grid.points.map(
    point => dot(point, 6.0, if forest.is_thicket(point) { "#d1302b" } else { "#333" })
  )
}

fn draw_frames(forest: Forest, frames: Frames) -> List<Html> {
  frames.frames.map(
    frame => shape(frame.corners, "none", if frame.is_whole { "#333" } else { "#999" })
  )
    + forest.oaks.map(
      oak => dot(oak, 4.0, if frames.credit(oak) is none { "#86a868" } else { "#d1302b" })
    )
}

fn shape(corners: [Point], fill: Str, stroke: Str) -> Html {
  "<polygon points='{listed(corners)}' fill='{fill}' stroke='{stroke}'/>"
}

fn path(points: [Point], stroke: Str) -> Html {
  "<polyline points='{listed(points)}' fill='none' stroke='{stroke}'/>"
}

fn dot(center: Point, radius: F64, fill: Str) -> Html {
  "<circle cx='{center.x.to_fixed(1)}' cy='{center.y.to_fixed(1)}' r='{radius}' fill='{fill}'/>"
}

fn listed(points: [Point]) -> Text {
  points.map(point => "{point.x.to_fixed(1)},{point.y.to_fixed(1)}").join(" ")
}
