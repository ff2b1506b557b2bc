import ../geometry/area { trapezoids_of }
import ../geometry/trapezoids { Trapezoid }
import ./bounds { Bounds }
import ./lattice { Lattice }
import ./point { Point }
import ./region { Region }

// In radians. One of these is well away from every long side of a region.
const other_angles = [0.2, 0.6, 1.0, 1.4, 1.8, 2.2, 2.6, 3.0]

// A ring's direction is taken across this many corners, which evens out a ragged side.
const chord = 16

// For each corner. A circle comes to about 5, at any angle.
const little_grazing = 8.0

// A region that's cut into pieces.
internal type Mosaic { lattice: Lattice, internal readonly pieces: List<Trapezoid> }

// At map coordinates, the region's own lattice would round a narrow plot into its neighbor by more
// than is allowed. So this takes a finer one, at the same angle unless that grazes the region's
// sides.
//
// The region's own search, better_angle, won't do for that. It counts the edges in a strip, and
// leaves a map level unless there are hundreds. A side that's tilted a little may have fewer than
// that, and still be cut into slivers. One that's exactly level has the most, and no slivers.
internal fn Mosaic.new(region: Region) -> Mosaic {
  rings = [region.outline] + region.holes
  corners = rings.flat_map(ring => ring)
  var lattice = region.lattice().fitted_to(corners), least = grazing(lattice, rings)
  for angle in other_angles {
    if least <= little_grazing * F64(corners.size) { break }
    turned = lattice.turned(angle)
    overlaps = grazing(turned, rings)
    if overlaps < least { (lattice, least) = (turned, overlaps) }
  }

  Mosaic { lattice, pieces: trapezoids_of(lattice.rings(region.outline, region.holes)) }
}

// Each corner starts a piece. Along a side that's nearly level those are thin slivers, and the box
// around a neighbor's piece reaches into many of them. This estimates how many, over all the
// corners.
fn grazing(lattice: Lattice, rings: [List<Point>]) -> F64 {
  var total = 0.0
  for ring in rings {
    // A side has only so many corners, and one level chord mustn't outweigh all the others.
    most = min(F64(ring.size) / 4.0, 1000.0)
    for i in chord..ring.size {
      (run, rise) = lattice.turn(ring[i].x - ring[i - chord].x, ring[i].y - ring[i - chord].y)
      if rise != 0.0 { total += min((run / rise).abs(), most) }
    }
  }

  total
}

internal fn Mosaic.bounds(self, piece: Int, margin: F64) -> Bounds {
  Bounds.around(@pieces[piece].corners().map(spot => @lattice.point(spot)), margin)
}

// Returns the area that a piece of this mosaic shares with a piece of another.
internal fn Mosaic.shared_area(self, piece: Int, other: Mosaic, other_piece: Int) -> F64 {
  // A small region could shrink to nothing on a large one's lattice.
  if @lattice.unit <= other.lattice.unit {
    @area_in(piece, other, other_piece)
  } else {
    other.area_in(other_piece, self, piece)
  }
}

fn Mosaic.area_in(self, piece: Int, other: Mosaic, other_piece: Int) -> F64 {
  square_units = @pieces[piece].area_in(other.pieces[other_piece], spot => {
    other.lattice.locate_from(@lattice, spot)
  })

  square_units * @lattice.unit * @lattice.unit
}
