// The regions of a study, and which of them are where.

import ./bounds { Bounds, BoundsTree }
import ./lattice { slack }
import ./mosaic { Mosaic }
import ./problem { Problem }
import ./region { Region }

// One of the pieces of a stratum's mosaic.
data Part { stratum: Int, piece: Int }

internal type Strata { internal readonly regions: List<Region>, parts: BoundsTree<Part> }
  claim @regions.size > 0

internal fn Strata.new(take regions: List<Region>) -> Strata fails Problem {
  claim if succeeds { identical(result.regions, old regions) }

  if regions.is_empty() { fail :no_strata }
  mosaics = regions.map(region => Mosaic(region))
  var items = List<(Bounds, Part)>()
  for stratum, region in regions { items.append(parts_of(stratum, region, mosaics[stratum])) }
  parts = BoundsTree(items)

  for later, region in regions {
    overlapped = shared_with_earlier(later, mosaics, parts).filter_map((earlier, area) => {
      if area * 1e6 > min(region.area, regions[earlier].area) { some(earlier) } else { none }
    })

    if overlapped.min() is some(earlier) { fail :strata_overlap(later, earlier) }
  }

  Strata { regions, parts }
}

fn parts_of(stratum: Int, region: Region, mosaic: Mosaic) -> List<(Bounds, Part)> {
  List.filled_by(mosaic.pieces.size, piece => {
    (mosaic.bounds(piece, reach_of(region)), Part { stratum, piece })
  })
}

// No object or crossing that counts in a region is further than this outside it, or from its edges.
fn reach_of(region: Region) -> F64 { 2.0 * F64(slack) * region.lattice.unit }

// Returns the area that a stratum shares with each earlier one that comes near it.
fn shared_with_earlier(stratum: Int, mosaics: [Mosaic], parts: BoundsTree<Part>) -> Map<Int, F64> {
  mosaic = mosaics[stratum]
  var shared = Map<Int, F64>()
  for piece in 0..mosaic.pieces.size {
    for other in parts.meeting(mosaic.bounds(piece, 0.0)) {
      if other.stratum < stratum {
        area = mosaic.shared_area(piece, mosaics[other.stratum], other.piece)
        shared.get_or_insert(other.stratum, 0.0) += area
      }
    }
  }

  shared
}
