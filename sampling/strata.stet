// The regions of a study, and which of them are where.

import ../geometry/spot { Spot }
import ./bounds { Bounds, BoundsTree }
import ./course { nearest_on_step }
import ./lattice { margin, slack }
import ./mosaic { Mosaic }
import ./nearness { has_edge_within, meets_line }
import ./point { Point }
import ./problem { Problem }
import ./region { Region }

// One of the pieces of a stratum's mosaic, or else one of its edges.
data Part { stratum: Int, piece: Int? }

internal type Strata { internal readonly regions: List<Region>, parts: BoundsTree<Part> }
  claim @regions.size > 0

internal fn Strata.new(take regions: List<Region>) -> Strata fails Problem {
  claim if succeeds { identical(result.regions, old regions) }

  if regions.is_empty() { fail :no_strata }
  mosaics = regions.map(region => Mosaic(region))
  var items = List<(Bounds, Part)>()
  for stratum, region in regions { items.append(parts_of(stratum, region, mosaics[stratum])) }

  // Pieces are ranked by stratum and edges come last, so a search for overlaps sees no edges.
  parts = BoundsTree(items, part => if part.piece is none { regions.size } else { part.stratum })

  for later in 1..regions.size {
    if first_overlapped(later, regions, mosaics, parts) is some(earlier) {
      fail :strata_overlap(later, earlier)
    }
  }

  Strata { regions, parts }
}

// The pieces aren't enough. Rounding can take a long tip off a very sharp corner, and an object on
// the edges there still counts.
fn parts_of(stratum: Int, region: Region, mosaic: Mosaic) -> List<(Bounds, Part)> {
  reach = reach_of(region)
  var parts = List.filled_by(mosaic.pieces.size, piece => {
    (mosaic.bounds(piece, reach), Part { stratum, piece })
  })

  for ring in [region.outline] + region.holes {
    for i, corner in ring {
      edge = [corner, ring[(i + 1) % ring.size]]
      parts.push((Bounds.around(edge, reach), Part { stratum, piece: none }))
    }
  }

  parts
}

// No object that counts in a region is further than this outside it, or from its edges. Nor is a
// crossing, apart from its tolerance.
fn reach_of(region: Region) -> F64 { 2.0 * F64(slack) * region.lattice().unit }

// Returns the first earlier stratum that this one shares too much with. Once one does, only those
// before it are measured further, since every piece of one stratum may cross every piece of
// another.
fn first_overlapped(
  stratum: Int,
  regions: [Region],
  mosaics: [Mosaic],
  parts: BoundsTree<Part>,
) -> Int? {
  mosaic = mosaics[stratum]
  var shared = Map<Int, F64>(), first = stratum
  for piece in 0..mosaic.pieces.size {
    for other in parts.meeting(mosaic.bounds(piece, 0.0), below: first) {
      if other.stratum < first and other.piece is some(other_piece) {
        edit area = shared.get_or_insert(other.stratum, 0.0)
        area += mosaic.shared_area(piece, mosaics[other.stratum], other_piece)
        if area * 1e6 > min(regions[stratum].area, regions[other.stratum].area) {
          first = other.stratum
        }
      }
    }
  }

  if first < stratum { first } else { none }
}

// Returns the first stratum that contains an object.
internal fn Strata.owner_of(self, object: Point) -> Int? {
  claim if result is some(stratum) {
    0 <= stratum < @regions.size and @regions[stratum].contains(object)
  }

  try @near(object, 0.0).first_where(stratum => @regions[stratum].contains(object))
}

// Returns the strata that may come within a distance of a point, in order.
fn Strata.near(self, point: Point, distance: F64) -> List<Int> {
  var found = @parts.near(point, distance).map(part => part.stratum)
  found.sort()
  found.dedup()
  found
}

// One stratum among the others. A pattern keeps this, to leave out what belongs to them.
internal data Stratum { strata: Frozen<Strata>, number: Int }

internal fn Stratum.has(self, object: Point) -> Bool { @strata.owner_of(object) == @number }

// Where a step of a path crosses a line, the angle of that line in radians, and how far off the
// path may be.
internal data Crossing { point: Point, from: Point, to: Point, angle: F64, tolerance: F64 }

// Whether a crossing of this stratum's lines is in an earlier stratum, which counts it instead.
internal fn Stratum.gives_up(self, crossing: Crossing) -> Bool {
  @strata.near(crossing.point, reach_of(@strata.regions[@number]) + crossing.tolerance)
    .any(other => other < @number and would_count(@strata.regions[other], crossing))
}

// Whether a region's own lines would count a crossing. They reach the slack past an edge, along the
// line and across it, where contains reaches only the margin. A path in between would count twice
// if this just asked about the point.
fn would_count(region: Region, crossing: Crossing) -> Bool {
  // The point was rounded on another lattice, which may be far coarser. The step wasn't.
  lattice = region.lattice().turned(crossing.angle)
  spot = nearest_on_step(lattice, crossing.point, crossing.from, crossing.to, crossing.tolerance)
  out = F64(slack - margin)
  [(0.0, 0.0), (out, out), (out, -out), (-out, out), (-out, -out)].any(
    ((along, across)) => region.contains(lattice.point(Spot(spot.u + along, spot.v + across)))
  ) or would_tolerate(region, lattice.point(spot), crossing)
}

// A line that misses the region has no crossings there, so the later stratum has to keep this one.
fn would_tolerate(region: Region, point: Point, crossing: Crossing) -> Bool {
  crossing.tolerance > 0.0
    and has_edge_within(region.ground, point, crossing.tolerance)
    and meets_line(region.ground, point, crossing.angle)
}
