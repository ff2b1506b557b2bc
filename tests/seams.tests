// Regions, segments, points and frames on maps of parcels. Most of these patterns are lined up with
// the parcels, so that they run along every seam and through every shared corner.

import math { pi }
import random
import survey { Frames, Grid, Lines, Placement, Point, Segment }
import ./estates { Estate, Mark, marks }
import ./exact { is_well_inside }
import ./shapes { Scale, between, distance }

// The map is turned by less than 45 degrees, so a placement's turn can match its diagonals too.
fn estate_for(seed: u32, scale: Scale) -> Estate {
  var rng = random.new(seed)
  estate = Estate.draw(edit rng, scale)
  Estate { ..estate, angle: estate.angle / 8.0 }
}

fn Estate.is_at(self, point: Point, mark: Mark) -> Bool {
  distance(point, @at(mark)) < @parcel_side() * 1e-8
}

// A segment that only ends at a mark, as it does at an edge, doesn't pass through it.
fn Estate.passes_through(self, segment: Segment, mark: Mark) -> Bool {
  spot = @at(mark)
  (before, after) = (distance(segment.start, spot), distance(spot, segment.end))
  before + after - segment.length() < @parcel_side() * 1e-11
    and min(before, after) > @parcel_side() / 4.0
}

fn is_parcel_middle(mark: Mark) -> Bool { mark.x % 2 != 0 and mark.y % 2 != 0 }

test "the area is that of the parcels that no hole covers" (seed: u32, scale: Scale) {
  estate = estate_for(seed, scale)
  parcels = marks().count(mark => is_parcel_middle(mark) and estate.surrounds(mark))
  expect (estate.region().area / estate.parcel_side().powi(2)).is_near(F64(parcels), 1e-8)
}

test "a region contains its parcels and its edges, and nothing else" (seed: u32, scale: Scale) {
  estate = estate_for(seed, scale)
  region = estate.region()
  for mark in marks() {
    expect region.contains(estate.at(mark)) == estate.counts(mark)
  }
}

// Every mark is on one of these lines, whether they're level, upright or diagonal on the map.
test "lines along the parcels keep just what has region all around it" (seed: u32, scale: Scale) {
  estate = estate_for(seed, scale)
  region = estate.region()
  on_edges = marks().filter(mark => estate.counts(mark) and not estate.surrounds(mark))
  for eighths in 0..4 {
    spacing = estate.parcel_side() / if eighths % 2 == 0 { 2.0 } else { 8.0.sqrt() }
    placement = Placement(0.0, 0.0, estate.angle / pi + F64(eighths) / 4.0)
    segments = Lines(region, :spacing(spacing), placement).segments
    expect segments.all(segment => is_well_inside(region, segment.start, segment.end))
    for mark in marks() {
      passing = segments.count(segment => estate.passes_through(segment, mark))
      expect passing == Int(estate.surrounds(mark))
    }

    ends = segments.flat_map(segment => [segment.start, segment.end])
    expect ends.all(end => on_edges.any(mark => estate.is_at(end, mark)))
  }
}

test "lines that graze the seams and edges stay in the region" (seed: u32, scale: Scale) {
  estate = estate_for(seed, scale)
  region = estate.region()
  for power in 20..54 {
    placement = Placement(0.0, 0.0, estate.angle / pi + 1.0.ldexp(-power))
    segments = Lines(region, :spacing(estate.parcel_side()), placement).segments
    expect segments.all(segment => is_well_inside(region, segment.start, segment.end))
  }
}

test "a grid on the marks keeps just those with region all around them" (seed: u32, scale: Scale) {
  estate = estate_for(seed, scale)
  placement = Placement(0.0, 0.0, estate.angle / (pi / 2.0))
  points = Grid(estate.region(), :spacing(estate.parcel_side() / 2.0), placement).points
  expected = marks().filter(mark => estate.surrounds(mark))
  expect points.size == expected.size
  for i, point in points { expect estate.is_at(point, expected[i]) }
}

// Each of these frames is the middle half of a parcel, or is centered on a side or a corner.
test "frames around the marks are kept unless one ring hides them, and whole where no edge is" (
  seed: u32,
  scale: Scale,
) {
  estate = estate_for(seed, scale)
  placement = Placement(0.5, 0.5, estate.angle / (pi / 2.0))
  tiling = Frames(estate.region(), :spacing(estate.parcel_side() / 2.0), placement)
  expected = marks().filter(mark => estate.has_frame(mark))
  expect tiling.frames.size == expected.size
  for i, frame in tiling.frames {
    (a, c) = (frame.corners[0], frame.corners[2])
    expect estate.is_at(between(a, c, 0.5), expected[i])
    expect frame.is_whole == estate.surrounds(expected[i])
  }

  expect tiling.tally(marks().map(mark => estate.at(mark)))
    == expected.map(mark => Int(estate.counts(mark)))
}

// The first tiling has its borders on the parcels' own, and the second is anywhere.
test "a tiling credits each object on a seam or a shared corner once" (seed: u32, scale: Scale) {
  estate = estate_for(seed, scale)
  var rng = random.new(seed)
  for placement in [Placement(0.0, 0.0, estate.angle / (pi / 2.0)), Placement.draw(edit rng)] {
    tiling = Frames(estate.region(), :spacing(estate.parcel_side()), placement)
    for mark in marks() {
      expect (tiling.credit(estate.at(mark)) is not none) == estate.counts(mark)
    }

    counts = tiling.tally(marks().map(mark => estate.at(mark)))
    expect counts.sum() == marks().count(mark => estate.counts(mark))
  }
}
