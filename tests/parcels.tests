// Maps made of square parcels, whose rings share edges and corners. What's right on one is worked
// out from the parcels alone, and not from the package's clipping. Most of these patterns are lined
// up with the parcels, so that they run along every seam and through every shared corner.

import math { pi, tau }
import random
import survey { Frames, Grid, Lines, Placement, Point, Region, Segment }
import ./exact { is_well_inside }
import ./shapes { Scale, between, distance }

pub const parcels_across = 6

// A rectangle of whole parcels.
data Block { left: Int, low: Int, right: Int, high: Int }

fn Block.has(self, column: Int, row: Int) -> Bool {
  @left <= column < @right and @low <= row < @high
}

const outline = Block { left: 0, low: 0, right: parcels_across, high: parcels_across }

// The holes often abut, overlap, stick out or run along the outline. The map is turned by an angle.
pub data Estate { holes: List<Block>, scale: Scale, angle: F64 }

pub fn Estate.draw(edit rng: random.Rng, scale: Scale) -> Estate {
  holes = List.filled_by(rng.between(1, 3), _ => {
    (left, low) = (rng.between(-1, parcels_across - 1), rng.between(-1, parcels_across - 1))
    Block { left, low, right: left + rng.between(1, 3), high: low + rng.between(1, 3) }
  })

  Estate { holes, scale, angle: if rng.chance(0.3) { 0.0 } else { tau * rng.float() } }
}

pub fn Estate.parcel_side(self) -> F64 { @scale.radius / 4.0 }

// Takes a position in parcels. The outline's middle is at the scale's center.
pub fn Estate.point(self, column: F64, row: F64) -> Point {
  middle = F64(parcels_across) / 2.0
  (x, y) = ((column - middle) * @parcel_side(), (row - middle) * @parcel_side())
  (cos, sin) = (@angle.cos(), @angle.sin())
  Point(@scale.x + (x * cos - y * sin), @scale.y + (x * sin + y * cos))
}

fn Estate.ring(self, block: Block) -> List<Point> {
  Block { left, low, right, high } = block
  [(left, low), (right, low), (right, high), (left, high)].map(((x, y)) => @point(F64(x), F64(y)))
}

pub fn Estate.region(self) -> Region { Region(@ring(outline), @holes.map(hole => @ring(hole))) }

pub fn Estate.has(self, column: Int, row: Int) -> Bool {
  outline.has(column, row) and not @holes.any(hole => hole.has(column, row))
}

// A parcel's corner, its middle, or the middle of one of its sides. It's given in half parcels.
pub data Mark { x: Int, y: Int }

// All the marks on the map, and those for a parcel's width around it, row by row.
pub fn marks() -> List<Mark> {
  var found = List<Mark>()
  for y in -2..=2 * parcels_across + 2 {
    for x in -2..=2 * parcels_across + 2 { found.push(Mark { x, y }) }
  }

  found
}

pub fn Estate.at(self, mark: Mark) -> Point { @point(F64(mark.x) / 2.0, F64(mark.y) / 2.0) }

// Whether every parcel that touches a mark is in the region.
fn Estate.surrounds(self, mark: Mark) -> Bool {
  [mark.x - 1, mark.x].all(x => {
    [mark.y - 1, mark.y].all(y => @has(x.floor_div(2), y.floor_div(2)))
  })
}

// Whether an object at a mark counts. It does if any parcel that touches it is in the region.
fn Estate.counts(self, mark: Mark) -> Bool {
  [mark.x - 1, mark.x].any(x => {
    [mark.y - 1, mark.y].any(y => @has(x.floor_div(2), y.floor_div(2)))
  })
}

// Whether a frame around a mark is laid. It is on any edge, unless that's inside another hole.
fn Estate.has_frame(self, mark: Mark) -> Bool {
  is_in_hole = @holes.any(hole => {
    2 * hole.left < mark.x < 2 * hole.right and 2 * hole.low < mark.y < 2 * hole.high
  })

  0 <= mark.x <= 2 * parcels_across and 0 <= mark.y <= 2 * parcels_across and not is_in_hole
}

// The estate and those of its parcels that are in its holes or just outside it, as strata in a
// random order. About a third of those parcels are left out.
pub fn Estate.strata(self, edit rng: random.Rng) -> List<Region> {
  var strata: List<Region> = [@region()]
  for left in -1..=parcels_across {
    for low in -1..=parcels_across {
      if not @has(left, low) and rng.chance(0.7) {
        strata.push(Region(@ring(Block { left, low, right: left + 1, high: low + 1 })))
      }
    }
  }

  rng.shuffle(edit strata)
  strata
}

// The map is turned by less than 45 degrees, so a placement's turn can match its diagonals too.
fn estate_for(seed: u32, scale: Scale) -> Estate {
  var rng = random.new(seed)
  estate = Estate.draw(edit rng, scale)
  Estate { ..estate, angle: estate.angle / 8.0 }
}

fn Estate.is_at(self, point: Point, mark: Mark) -> Bool {
  distance(point, @at(mark)) < @parcel_side() * 1e-8
}

// A segment that only ends at a mark, as it does at an edge, doesn't pass through it.
fn Estate.passes_through(self, segment: Segment, mark: Mark) -> Bool {
  spot = @at(mark)
  (before, after) = (distance(segment.start, spot), distance(spot, segment.end))
  before + after - segment.length() < @parcel_side() * 1e-11
    and min(before, after) > @parcel_side() / 4.0
}

fn is_parcel_middle(mark: Mark) -> Bool { mark.x % 2 != 0 and mark.y % 2 != 0 }

test "a region's area is that of the parcels that no hole covers" (seed: u32, scale: Scale) {
  estate = estate_for(seed, scale)
  parcels = marks().count(mark => is_parcel_middle(mark) and estate.surrounds(mark))
  expect (estate.region().area / estate.parcel_side().powi(2)).is_near(F64(parcels), 1e-8)
}

test "a region contains its parcels and its edges, and nothing else" (seed: u32, scale: Scale) {
  estate = estate_for(seed, scale)
  region = estate.region()
  for mark in marks() {
    expect region.contains(estate.at(mark)) == estate.counts(mark)
  }
}

// Every mark is on one of these lines, whether they're level, upright or diagonal on the map.
test "lines along the parcels keep just what has region all around it" (seed: u32, scale: Scale) {
  estate = estate_for(seed, scale)
  region = estate.region()
  on_edges = marks().filter(mark => estate.counts(mark) and not estate.surrounds(mark))
  for eighths in 0..4 {
    spacing = estate.parcel_side() / if eighths % 2 == 0 { 2.0 } else { 8.0.sqrt() }
    placement = Placement(0.0, 0.0, estate.angle / pi + F64(eighths) / 4.0)
    segments = Lines(region, :spacing(spacing), placement).segments
    expect segments.all(segment => is_well_inside(region, segment.start, segment.end))
    for mark in marks() {
      passing = segments.count(segment => estate.passes_through(segment, mark))
      expect passing == Int(estate.surrounds(mark))
    }

    ends = segments.flat_map(segment => [segment.start, segment.end])
    expect ends.all(end => on_edges.any(mark => estate.is_at(end, mark)))
  }
}

test "lines that graze the seams and edges stay in the region" (seed: u32, scale: Scale) {
  estate = estate_for(seed, scale)
  region = estate.region()
  for power in 20..54 {
    placement = Placement(0.0, 0.0, estate.angle / pi + 1.0.ldexp(-power))
    segments = Lines(region, :spacing(estate.parcel_side()), placement).segments
    expect segments.all(segment => is_well_inside(region, segment.start, segment.end))
  }
}

test "a grid on the marks keeps just those with region all around them" (seed: u32, scale: Scale) {
  estate = estate_for(seed, scale)
  placement = Placement(0.0, 0.0, estate.angle / (pi / 2.0))
  points = Grid(estate.region(), :spacing(estate.parcel_side() / 2.0), placement).points
  expected = marks().filter(mark => estate.surrounds(mark))
  expect points.size == expected.size
  for i, point in points { expect estate.is_at(point, expected[i]) }
}

// Each of these frames is the middle half of a parcel, or is centered on a side or a corner.
test "frames around the marks are kept unless one ring hides them, and whole where no edge is" (
  seed: u32,
  scale: Scale,
) {
  estate = estate_for(seed, scale)
  placement = Placement(0.5, 0.5, estate.angle / (pi / 2.0))
  tiling = Frames(estate.region(), :spacing(estate.parcel_side() / 2.0), placement)
  expected = marks().filter(mark => estate.has_frame(mark))
  expect tiling.frames.size == expected.size
  for i, frame in tiling.frames {
    (a, c) = (frame.corners[0], frame.corners[2])
    expect estate.is_at(between(a, c, 0.5), expected[i])
    expect frame.is_whole == estate.surrounds(expected[i])
  }

  expect tiling.tally(marks().map(mark => estate.at(mark)))
    == expected.map(mark => Int(estate.counts(mark)))
}

// The first tiling has its borders on the parcels' own, and the second is anywhere.
test "a tiling credits each object on a seam or a shared corner once" (seed: u32, scale: Scale) {
  estate = estate_for(seed, scale)
  var rng = random.new(seed)
  for placement in [Placement(0.0, 0.0, estate.angle / (pi / 2.0)), Placement.draw(edit rng)] {
    tiling = Frames(estate.region(), :spacing(estate.parcel_side()), placement)
    for mark in marks() {
      expect (tiling.credit(estate.at(mark)) is not none) == estate.counts(mark)
    }

    counts = tiling.tally(marks().map(mark => estate.at(mark)))
    expect counts.sum() == marks().count(mark => estate.counts(mark))
  }
}

// One side of a parcel, as a path with a few points of its own.
data Fence { path: List<Point>, has_region_beside: Bool }

fn Estate.fences(self, edit rng: random.Rng) -> List<Fence> {
  var fences = List<Fence>()
  for column in -1..=parcels_across + 1 {
    for row in -1..=parcels_across + 1 {
      for (dx, dy) in [(1, 0), (0, 1)] {
        stops = [0.0, 0.1 + 0.3 * rng.float(), 0.6 + 0.3 * rng.float(), 1.0]
        fences.push(Fence {
          path: stops.map(t => @point(F64(column) + t * F64(dx), F64(row) + t * F64(dy))),
          has_region_beside: @has(column, row) or @has(column - dy, row - dx),
        })
      }
    }
  }

  fences
}

// How many spacings a point is from the unclipped line that's shifted from the outline's middle.
fn Estate.height(self, lines: Lines, point: Point) -> F64 {
  angle = lines.placement.turn * pi
  distance = (point.y - @scale.y) * angle.cos() - (point.x - @scale.x) * angle.sin()
  distance / lines.spacing - lines.placement.across
}

test "a fence is crossed once by each line, if it has region on either side" (
  seed: u32,
  scale: Scale,
) {
  var rng = random.new(seed)
  estate = Estate.draw(edit rng, scale)
  lines = Lines(estate.region(), :spacing(0.4 * estate.parcel_side()), Placement.draw(edit rng))
  for fence in estate.fences(edit rng) {
    (first, last) = (estate.height(lines, fence.path[0]), estate.height(lines, fence.path[3]))
    expected = if fence.has_region_beside { (first.floor() - last.floor()).abs() } else { 0.0 }
    expect F64(lines.crossings(fence.path).size) == expected
  }
}

// Random lines never graze anything, so these are aimed along the fences, and then turned off them
// by a range of tiny angles. A fence's ends are left out, since they may touch the region.
test "a line that grazes a seam or a hidden edge finds nothing there" (seed: u32, scale: Scale) {
  var rng = random.new(seed)
  estate = Estate { ..Estate.draw(edit rng, scale), angle: pi * rng.float() / 4.0 }
  region = estate.region()
  outside = estate.fences(edit rng).filter(fence => not fence.has_region_beside)
  for twist in [0.0] + List.filled_by(34, i => 1.0.ldexp(-20 - i)) {
    placement = Placement(0.0, 0.0, estate.angle / pi + twist)
    lines = Lines(region, :spacing(estate.parcel_side()), placement)
    expect outside.all(fence => lines.crossings(fence.path[1..3]) == [])
  }
}
