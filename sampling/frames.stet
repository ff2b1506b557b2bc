import math { pi }
import ../geometry/cells { Cell, Cells, Clipped }
import ../geometry/comb { Period }
import ../geometry/rings { Rings }
import ../geometry/spot { Spot }
import ./estimate { Number, Reading }
import ./lattice { Lattice, margin, slack }
import ./layout { Effort, Layout, allows_grid, check_grid_work, to_period }
import ./placement { Placement }
import ./point { Point }
import ./problem { Problem, check_count, check_points }
import ./region { Region }
import ./strata { Stratum }

pub data Frame {
  // These go counterclockwise. The two sides that meet at the first corner belong to this frame.
  // The other two don't, and nor do the other corners.
  corners: [Point; 4],
  // If this is false, an edge touches the frame, and only objects in the region count.
  is_whole: Bool,
}

// One placement of square counting frames, for estimating a number of objects.
pub type Frames {
  // Those that reach the region, in order of their rows and then along each row.
  pub readonly frames: List<Frame>,
  pub readonly side: F64,
  pub readonly spacing: F64,
  pub readonly placement: Placement,
  region: Region,
  lattice: Lattice,
  cells: Cells,
  indexes: Map<Cell, Size>,
  // This is none unless a study laid the frames.
  stratum: Stratum?,
  // For the claims: the region on this lattice, and each frame's cell.
  rings: ProofOnly<Rings>,
  kept: ProofOnly<List<Clipped>>,
}
  claim @lattice.shows(@region.outline, @region.holes, @rings)
  claim @cells.are_clipped_to(@kept, @rings, slack)
  claim are_drawn(@frames, @kept, @cells, @lattice), is_index_of(@indexes, @kept)

// If no side is given, it's the spacing, and the frames tile the plane.
pub fn Frames.new(region: Region, effort: Effort, placement: Placement, side: F64? = none) -> Frames
    fails Problem uses nothing {
  // The placement has no say in whether it's refused.
  claim succeeds
    == (effort.grid_spacing(region) returns spacing
      and to_period(region.lattice(), spacing) returns period
      and allows_grid(region, spacing)
      and if side is some(length) {
        to_period(region.lattice(), length) returns width and width <= period + margin
      } else {
        true
      })

  claim if effort.grid_spacing(region) returns spacing
      and Layout(region, spacing, placement.turn * pi / 2.0) returns layout
      and allows_grid(region, spacing) {
    if side is none {
      succeeds and result.is_tiling()
    } else if side is some(length)
        and to_period(layout.lattice, length) returns width
        and width <= layout.period + margin {
      succeeds
        and if width < layout.period - margin {
          result.cells.rows.width == width
        } else {
          result.is_tiling()
        }
    } else {
      fails
    }
  } else {
    fails
  }

  claim if succeeds
      and effort.grid_spacing(region) returns spacing
      and Layout(region, spacing, placement.turn * pi / 2.0) returns layout {
    width = result.cells.rows.width
    identical((result.region, result.lattice), (region, layout.lattice))
      and identical(
        (result.spacing, result.side),
        (layout.spacing(), F64(width) * layout.lattice.unit),
      )
      and result.cells.rows == layout.comb(placement.across, width)
      and result.cells.columns == layout.comb(placement.along, width)
  }

  claim if succeeds { result.stratum is none }

  spacing = effort.grid_spacing(region)
  layout = Layout(region, spacing, placement.turn * pi / 2.0)
  lattice = layout.lattice
  width = if side is some(length) { width_for(layout, length) } else { layout.period }

  // An object in the overlap would be in two frames.
  if width > layout.period { fail :frames_overlap(layout.spacing()) }
  check_grid_work(region, spacing)
  cells = Cells {
    rows: layout.comb(placement.across, width),
    columns: layout.comb(placement.along, width),
  }

  kept = cells.clip(layout.rings, slack)
  var frames = List<Frame>(), indexes = Map<Cell, Size>()
  for index, each in kept {
    invariant are_drawn(frames, kept[..index], cells, lattice), is_index_of(indexes, kept[..index])

    frames.push(Frame { corners: corners_of(each.cell, cells, lattice), is_whole: each.is_whole })
    indexes[each.cell] = index
  }

  Frames {
    frames,
    side: F64(width) * lattice.unit,
    spacing: layout.spacing(),
    placement,
    region,
    lattice,
    cells,
    indexes,
    stratum: none,
    rings: proof_only(layout.rings),
    kept: proof_only(kept),
  }
}

// Returns the same frames, counting only one stratum's objects.
internal fn Frames.for_stratum(take self, take stratum: Stratum) -> Frames {
  claim identical(result, Frames { ..old self, stratum: old stratum })

  @stratum = stratum
  self
}

// A budget's spacing comes from the rounded area, so a side that's meant to equal it may be a few
// units off.
fn width_for(layout: Layout, side: F64) -> Period {
  width = to_period(layout.lattice, side)
  if (width - layout.period).abs() <= margin { layout.period } else { width }
}

fn corners_of(cell: Cell, cells: Cells, lattice: Lattice) -> [Point; 4] {
  claim are_corners_of(result, cell, cells, lattice)

  (us, vs) = (cells.columns.tooth(cell.column), cells.rows.tooth(cell.row))
  (left, right, low, high) = (F64(us.start), F64(us.end), F64(vs.start), F64(vs.end))
  [
    lattice.point(Spot(left, low)),
    lattice.point(Spot(right, low)),
    lattice.point(Spot(right, high)),
    lattice.point(Spot(left, high)),
  ]
}

// Returns the point by which to count an object that has a shape: its leftmost, or the lowest of
// those. That doesn't depend on the placement, so a large object is no likelier to be counted than
// a small one.
pub fn counting_point(shape: [Point]) -> Point? fails Problem {
  check_points(shape)
  try shape.min_by(point => (point.x, point.y))
}

// Returns the index of the frame that counts an object, or none if the object is between frames or
// outside the region. Frames that a study laid count only their own stratum's objects.
pub fn Frames.credit(self, object: Point) -> Int? fails Problem {
  claim succeeds == object.is_usable()
  claim if succeeds and result is some(index) { 0 <= index < @frames.size }

  // So no two frames count one object, and a frame that should count it does.
  claim if succeeds {
    every i in 0..@frames.size { (result == i) == @counts(i, object) }
  }

  // A tiling loses no object in the region. Rounding may put it as far as the slack outside.
  claim if succeeds and @is_tiling() and @is_to_count(object) and @is_in_reach(object) {
    result is not none
  }

  // An object that's outside the region, both on its lattice and on this one, isn't counted.
  claim if succeeds and result is not none {
    @region.contains(object) or (@lattice.node(object) is some(node) and @rings.has(node.u, node.v))
  }

  // Nor is one that's another stratum's, so no two strata count one object.
  claim if succeeds and result is not none and @stratum is some(stratum) { stratum.has(object) }

  check_points([object])
  @frame_of(object)
}

fn Frames.frame_of(self, object: Point) -> Int? {
  claim if result is some(index) { 0 <= index < @frames.size }
  claim every i in 0..@frames.size { (result == i) == @counts(i, object) }
  claim if @is_tiling() and @is_in_reach(object) and @is_to_count(object) { result is not none }

  cell = try @cells.at(try @lattice.node(object))
  index = try @indexes.get(cell)

  // Even a whole frame may be in the sliver that two strata are allowed to share.
  if @stratum is some(stratum) and not stratum.has(object) { return none }
  if @frames[index].is_whole or @region.contains(object) { index } else { none }
}

// Returns how many of the objects each frame counts.
pub fn Frames.tally(self, objects: [Point]) -> List<Int> fails Problem {
  claim succeeds == objects.all(object => object.is_usable())
  claim if succeeds { result.size == @frames.size }
  claim if succeeds {
    every i, count in result { count == objects.count(object => @counts(i, object)) }
  }

  // A tiling counts at least each object that credit is sure to.
  claim if succeeds and @is_tiling() {
    result.sum() >= objects.count(object => @is_in_reach(object) and @is_to_count(object))
  }

  // No object is counted twice.
  claim if succeeds { result.sum() <= objects.size }

  check_points(objects)
  var counts = List.filled(@frames.size, 0)
  for i, object in objects {
    invariant counts.sum() <= i

    if @frame_of(object) is some(index) { counts[index] += 1 }
  }

  counts
}

// Turns the number of objects in all the frames into a reading of the number in the region, by
// dividing it by the fraction of the plane that frames cover.
pub fn Frames.record(self, objects: Int) -> Reading<Number> fails Problem {
  check_count(objects, if @frames.is_empty() { 0 } else { Int.max_value() })
  number = F64(objects) * (@spacing / @side).powi(2)
  Reading<Number>.new(number, @region.fingerprint, @placement.for_grid())
}

// The object's node is in the frame's cell, and the frame is whole or the region contains it.
// In a study, it's this stratum's too.
spec fn Frames.counts(self, index: Int, object: Point) -> Bool {
  @kept.get(index) is some(each)
    and @lattice.node(object) is some(node)
    and @cells.holds(each.cell, node)
    and (each.is_whole or @region.contains(object))
    and not @is_for_others(object)
}

spec fn Frames.is_to_count(self, object: Point) -> Bool {
  @region.contains(object) and not @is_for_others(object)
}

spec fn Frames.is_for_others(self, object: Point) -> Bool {
  @stratum is some(stratum) and not stratum.has(object)
}

spec fn Frames.is_tiling(self) -> Bool {
  @cells.rows.width == @cells.rows.period and @cells.columns.width == @cells.columns.period
}

// On the frames' lattice, the object is in the region or within the slack of an edge that keeps it
// out.
spec fn Frames.is_in_reach(self, object: Point) -> Bool {
  @lattice.node(object) is some(node) and not @rings.is_out(node.u, node.v, node.v, slack)
}

spec fn are_drawn(frames: [Frame], kept: [Clipped], cells: Cells, lattice: Lattice) -> Bool {
  frames.size == kept.size and every i, frame in frames {
    frame.is_whole == kept[i].is_whole
      and are_corners_of(frame.corners, kept[i].cell, cells, lattice)
  }
}

spec fn are_corners_of(corners: [Point; 4], cell: Cell, cells: Cells, lattice: Lattice) -> Bool {
  (left, low) = (cells.columns.start(cell.column), cells.rows.start(cell.row))
  (right, high) = (left + cells.columns.width, low + cells.rows.width)
  identical(corners[0], lattice.point(Spot(F64(left), F64(low))))
    and identical(corners[1], lattice.point(Spot(F64(right), F64(low))))
    and identical(corners[2], lattice.point(Spot(F64(right), F64(high))))
    and identical(corners[3], lattice.point(Spot(F64(left), F64(high))))
}

spec fn is_index_of(indexes: Map<Cell, Size>, kept: [Clipped]) -> Bool {
  every i, each in kept { indexes.get(each.cell) is some(index) and index == i }
    and every cell, index in indexes { index < kept.size and kept[index].cell == cell }
}
