// Maps made of square parcels, whose rings share edges and corners. What's right on one is worked
// out from the parcels alone, and not from the package's clipping.

import math { tau }
import random
import survey { Point, Region }
import ./shapes { Scale }

pub const parcels_across = 6

// A rectangle of whole parcels.
pub data Block { left: Int, low: Int, right: Int, high: Int }

fn Block.has(self, column: Int, row: Int) -> Bool {
  @left <= column < @right and @low <= row < @high
}

pub const outline = Block { left: 0, low: 0, right: parcels_across, high: parcels_across }

// The holes often abut, overlap, stick out or run along the outline. The map is turned by an angle.
pub data Estate { holes: List<Block>, scale: Scale, angle: F64 }

pub fn Estate.draw(edit rng: random.Rng, scale: Scale) -> Estate {
  holes = List.filled_by(rng.between(1, 3), _ => {
    (left, low) = (rng.between(-1, parcels_across - 1), rng.between(-1, parcels_across - 1))
    Block { left, low, right: left + rng.between(1, 3), high: low + rng.between(1, 3) }
  })

  Estate { holes, scale, angle: if rng.chance(0.3) { 0.0 } else { tau * rng.float() } }
}

pub fn Estate.parcel_side(self) -> F64 { @scale.radius / 4.0 }

// Takes a position in parcels. The outline's middle is at the scale's center.
pub fn Estate.point(self, column: F64, row: F64) -> Point {
  middle = F64(parcels_across) / 2.0
  (x, y) = ((column - middle) * @parcel_side(), (row - middle) * @parcel_side())
  (cos, sin) = (@angle.cos(), @angle.sin())
  Point(@scale.x + (x * cos - y * sin), @scale.y + (x * sin + y * cos))
}

fn Estate.ring(self, block: Block) -> List<Point> {
  Block { left, low, right, high } = block
  [(left, low), (right, low), (right, high), (left, high)].map(((x, y)) => @point(F64(x), F64(y)))
}

pub fn Estate.region(self) -> Region { Region(@ring(outline), @holes.map(hole => @ring(hole))) }

pub fn Estate.has(self, column: Int, row: Int) -> Bool {
  outline.has(column, row) and not @holes.any(hole => hole.has(column, row))
}

// A parcel's corner, its middle, or the middle of one of its sides. It's given in half parcels.
pub data Mark { x: Int, y: Int }

// All the marks on the map, and those for a parcel's width around it, row by row.
pub fn marks() -> List<Mark> {
  var found = List<Mark>()
  for y in -2..=2 * parcels_across + 2 {
    for x in -2..=2 * parcels_across + 2 { found.push(Mark { x, y }) }
  }

  found
}

pub fn Estate.at(self, mark: Mark) -> Point { @point(F64(mark.x) / 2.0, F64(mark.y) / 2.0) }

// Whether every parcel that touches a mark is in the region.
pub fn Estate.surrounds(self, mark: Mark) -> Bool {
  [mark.x - 1, mark.x].all(x => {
    [mark.y - 1, mark.y].all(y => @has(x.floor_div(2), y.floor_div(2)))
  })
}

// Whether an object at a mark counts. It does if any parcel that touches it is in the region.
pub fn Estate.counts(self, mark: Mark) -> Bool {
  [mark.x - 1, mark.x].any(x => {
    [mark.y - 1, mark.y].any(y => @has(x.floor_div(2), y.floor_div(2)))
  })
}

// Whether a frame around a mark is laid. It is on any edge, unless that's inside another hole.
pub fn Estate.has_frame(self, mark: Mark) -> Bool {
  is_in_hole = @holes.any(hole => {
    2 * hole.left < mark.x < 2 * hole.right and 2 * hole.low < mark.y < 2 * hole.high
  })

  0 <= mark.x <= 2 * parcels_across and 0 <= mark.y <= 2 * parcels_across and not is_in_hole
}

// The estate and those of its parcels that are in its holes or just outside it, as strata in a
// random order. About a third of those parcels are left out.
pub fn Estate.strata(self, edit rng: random.Rng) -> List<Region> {
  var strata: List<Region> = [@region()]
  for left in -1..=parcels_across {
    for low in -1..=parcels_across {
      if not @has(left, low) and rng.chance(0.7) {
        strata.push(Region(@ring(Block { left, low, right: left + 1, high: low + 1 })))
      }
    }
  }

  rng.shuffle(edit strata)
  strata
}
