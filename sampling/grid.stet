import math { pi }
import ../geometry/clipping { clip_grid, is_clipped_grid }
import ../geometry/edges { Node }
import ../geometry/spot { Spot }
import ./estimate { Area, Reading }
import ./fingerprint { Fingerprint }
import ./lattice { Lattice, margin }
import ./layout { Effort, Layout, allows_grid, check_grid_work, to_period }
import ./placement { Placement }
import ./point { Point }
import ./problem { Problem, check_count }
import ./region { Region }

// One placement of a square grid of points, for estimating covered area.
pub type Grid {
  // In order of their rows, and then along each row.
  pub readonly points: List<Point>,
  pub readonly spacing: F64,
  pub readonly placement: Placement,
  region: Fingerprint,
}

pub fn Grid.new(region: Region, effort: Effort, placement: Placement) -> Grid fails Problem
    uses nothing {
  // The placement has no say in whether it's refused.
  claim succeeds
    == (effort.grid_spacing(region) returns spacing
      and to_period(region.lattice(), spacing) returns _
      and allows_grid(region, spacing))

  claim if effort.grid_spacing(region) returns spacing
      and Layout(region, spacing, placement.turn * pi / 2.0) returns layout
      and allows_grid(region, spacing) {
    succeeds
      and layout.lattice.shows(region.outline, region.holes, layout.rings)
      and identical(result.spacing, layout.spacing())
      and any nodes: List<Node> {
        is_clipped_grid(
          nodes,
          layout.rings,
          layout.comb(placement.across, 1),
          layout.comb(placement.along, 1),
          margin,
        ) and are_at(result.points, nodes, layout.lattice)
      }
  } else {
    fails
  }

  spacing = effort.grid_spacing(region)
  layout = Layout(region, spacing, placement.turn * pi / 2.0)
  check_grid_work(region, spacing)
  (rows, columns) = (layout.comb(placement.across, 1), layout.comb(placement.along, 1))
  nodes = clip_grid(layout.rings, rows, columns, margin)
  points = nodes.map(node => layout.lattice.point(Spot(F64(node.u), F64(node.v))))
  Grid { points, spacing: layout.spacing(), placement, region: region.fingerprint }
}

// Turns the number of points that hit the cover into a reading of its area. Each point stands for
// one square of the grid.
pub fn Grid.record(self, hits: Int) -> Reading<Area> fails Problem {
  check_count(hits, @points.size)
  Reading<Area>.new(F64(hits) * @spacing * @spacing, @region, @placement.for_grid())
}

spec fn are_at(points: [Point], nodes: [Node], lattice: Lattice) -> Bool {
  points.size == nodes.size and every i, node in nodes {
    identical(points[i], lattice.point(Spot(F64(node.u), F64(node.v))))
  }
}
