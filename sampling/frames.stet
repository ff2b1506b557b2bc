import math { pi }
import ../geometry/cells { Cell, Cells }
import ./estimate { Number, Reading }
import ./lattice { Lattice, slack }
import ./layout { Effort, Layout, to_period }
import ./placement { Placement }
import ./point { Point }
import ./problem { Problem, check_count, check_points }
import ./region { Region }

pub data Frame {
  // These go counterclockwise. The two sides that meet at the first corner belong to this frame.
  // The other two don't, and nor do the other corners.
  corners: [Point; 4],
  // If this is false, an edge touches the frame, and only objects in the region count.
  is_whole: Bool,
}

// One placement of square counting frames, for estimating a number of objects.
pub type Frames {
  // Those that reach the region, in order of their rows and then along each row.
  pub readonly frames: List<Frame>,
  pub readonly side: F64,
  pub readonly spacing: F64,
  pub readonly placement: Placement,
  region: Region,
  lattice: Lattice,
  cells: Cells,
  indexes: Map<Cell, Size>,
}

// If no side is given, it's the spacing, and the frames tile the plane.
pub fn Frames.new(region: Region, effort: Effort, placement: Placement, side: F64? = none) -> Frames
    fails Problem {
  layout = Layout(region, effort.grid_spacing(region), placement.turn * pi / 2.0)
  lattice = layout.lattice
  width = if side is some(length) { to_period(lattice, length) } else { layout.period }

  // An object in the overlap would be in two frames.
  if width > layout.period { fail :frames_overlap(layout.spacing()) }
  cells = Cells {
    rows: layout.comb(placement.across, width),
    columns: layout.comb(placement.along, width),
  }

  kept = cells.clip(layout.rings, slack)
  var frames = List<Frame>(), indexes = Map<Cell, Size>()
  for index, each in kept {
    frames.push(Frame { corners: corners_of(each.cell, cells, lattice), is_whole: each.is_whole })
    indexes[each.cell] = index
  }

  Frames {
    frames,
    side: F64(width) * lattice.unit,
    spacing: layout.spacing(),
    placement,
    region,
    lattice,
    cells,
    indexes,
  }
}

fn corners_of(cell: Cell, cells: Cells, lattice: Lattice) -> [Point; 4] {
  (us, vs) = (cells.columns.tooth(cell.column), cells.rows.tooth(cell.row))
  (left, right, low, high) = (F64(us.start), F64(us.end), F64(vs.start), F64(vs.end))
  [
    lattice.point(left, low),
    lattice.point(right, low),
    lattice.point(right, high),
    lattice.point(left, high),
  ]
}

// Returns the point by which to count an object that has a shape: its leftmost, or the lowest of
// those. That doesn't depend on the placement, so a large object is no likelier to be counted than
// a small one.
pub fn counting_point(shape: [Point]) -> Point? fails Problem {
  check_points(shape)
  try shape.min_by(point => (point.x, point.y))
}

// Returns the index of the frame that counts an object, or none if the object is between frames or
// outside the region.
pub fn Frames.credit(self, object: Point) -> Int? fails Problem {
  check_points([object])
  @frame_of(object)
}

fn Frames.frame_of(self, object: Point) -> Int? {
  cell = try @cells.at(try @lattice.node(object))
  index = try @indexes.get(cell)
  if @frames[index].is_whole or @region.contains(object) { index } else { none }
}

// Returns how many of the objects each frame counts.
pub fn Frames.tally(self, objects: [Point]) -> List<Int> fails Problem {
  claim if succeeds { result.size == @frames.size }

  // No object is counted twice.
  claim if succeeds { result.sum() <= objects.size }

  check_points(objects)
  var counts = List.filled(@frames.size, 0)
  for i, object in objects {
    invariant counts.sum() <= i

    if @frame_of(object) is some(index) { counts[index] += 1 }
  }

  counts
}

// Turns the number of objects in all the frames into a reading of the number in the region, by
// dividing it by the fraction of the plane that frames cover.
pub fn Frames.record(self, objects: Int) -> Reading<Number> fails Problem {
  check_count(objects, if @frames.is_empty() { 0 } else { Int.max_value() })
  Reading<Number>.new(F64(objects) * (@spacing / @side).powi(2), @placement.for_grid())
}
