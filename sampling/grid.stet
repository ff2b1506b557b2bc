import math { pi }
import ../geometry/clipping { clip_grid }
import ./estimate { Area, Reading }
import ./lattice { margin }
import ./layout { Effort, Layout }
import ./placement { Placement }
import ./point { Point }
import ./problem { Problem, check_count }
import ./region { Region }

// One placement of a square grid of points, for estimating covered area.
pub type Grid {
  // In order of their rows, and then along each row.
  pub readonly points: List<Point>,
  pub readonly spacing: F64,
  pub readonly placement: Placement,
}

pub fn Grid.new(region: Region, effort: Effort, placement: Placement) -> Grid fails Problem {
  layout = Layout(region, effort.grid_spacing(region), placement.turn * pi / 2.0)
  (rows, columns) = (layout.comb(placement.across, 1), layout.comb(placement.along, 1))
  nodes = clip_grid(layout.rings, rows, columns, margin)
  points = nodes.map(node => layout.lattice.point(F64(node.u), F64(node.v)))
  Grid { points, spacing: layout.spacing(), placement }
}

// Turns the number of points that hit the cover into a reading of its area. Each point stands for
// one square of the grid.
pub fn Grid.record(self, hits: Int) -> Reading<Area> fails Problem {
  check_count(hits, @points.size)
  Reading<Area>.new(F64(hits) * @spacing * @spacing, @placement.for_grid())
}
