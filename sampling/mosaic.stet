import ../geometry/area { trapezoids_of }
import ../geometry/trapezoids { Spot, Trapezoid }
import ./bounds { Bounds }
import ./lattice { Lattice }
import ./region { Region }

// A region that's cut into pieces.
internal type Mosaic { lattice: Lattice, internal readonly pieces: List<Trapezoid> }

// At map coordinates, the region's own lattice would round a narrow plot into its neighbor by more
// than is allowed. So this takes a finer one, at the same angle.
internal fn Mosaic.new(region: Region) -> Mosaic {
  lattice = region.lattice.fitted_to(region.outline + region.holes.flat_map(hole => hole))
  Mosaic { lattice, pieces: trapezoids_of(lattice.rings(region.outline, region.holes)) }
}

internal fn Mosaic.bounds(self, piece: Int, margin: F64) -> Bounds {
  Bounds.around(@pieces[piece].corners().map(spot => @lattice.point(spot.u, spot.v)), margin)
}

// Returns the area that a piece of this mosaic shares with a piece of another.
internal fn Mosaic.shared_area(self, piece: Int, other: Mosaic, other_piece: Int) -> F64 {
  // A small region could shrink to nothing on a large one's lattice.
  if @lattice.unit <= other.lattice.unit {
    @area_in(piece, other, other_piece)
  } else {
    other.area_in(other_piece, self, piece)
  }
}

fn Mosaic.area_in(self, piece: Int, other: Mosaic, other_piece: Int) -> F64 {
  square_units = @pieces[piece].area_in(other.pieces[other_piece], spot => {
    (u, v) = other.lattice.locate_from(@lattice, spot.u, spot.v)
    Spot { u, v }
  })

  square_units * @lattice.unit * @lattice.unit
}
