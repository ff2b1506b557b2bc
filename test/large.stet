// Checks and times single regions that are as detailed as a real map, with millions of probes.

import math { tau }
import random
import survey { Frames, Grid, Lines, Placement, Point, Region, Study }
import ./maps {
  Chart, Survey, box, check_count, check_within_share, closed, map_origin, no_limit, scatter, timed,
}

// A ring with wiggles of several sizes, like a coast.
fn coast(x: F64, y: F64, radius: F64, corners: Size) -> List<Point> {
  List.filled_by(corners, i => {
    angle = tau * F64(i) / F64(corners)
    wiggle =
      0.1 * (7.0 * angle).sin() + 0.02 * (97.0 * angle).sin() + 0.003 * (1999.0 * angle).sin()
    distance = radius * (1.0 + wiggle)
    Point(map_origin.x + x + distance * angle.cos(), map_origin.y + y + distance * angle.sin())
  })
}

fn somewhere(edit rng: random.Rng) -> (F64, F64) {
  (24_000.0 * (rng.float() - 0.5), 24_000.0 * (rng.float() - 0.5))
}

// A closed path whose points are up to 0.005 off a ring's corners.
fn mapped(edit rng: random.Rng, ring: [Point]) -> List<Point> {
  path = ring.map(corner => {
    (off, angle) = (0.005 * rng.float(), tau * rng.float())
    Point(corner.x + off * angle.cos(), corner.y + off * angle.sin())
  })

  closed(path)
}

fn cross_mapped_shores(edit rng: random.Rng, region: Region, placement: Placement) {
  shores = ([region.outline] + region.holes).map(ring => mapped(edit rng, ring))
  lines = Lines(region, :spacing(3.9), placement)
  check_within_share("the number of segments", F64(lines.segments.size), 1e5, 0.05)

  crossings = timed("crossings of every shore, with a tolerance", 10s, () => {
    shores.sum(shore => lines.crossings(shore, tolerance: 0.01).size)
  })

  ends = 2 * lines.segments.size
  check_within_share("the mapped shores' crossings", F64(crossings), F64(ends), 1e-3)

  sea = Region(coast(0.0, 0.0, 20_000.0, 10), [region.outline])
  inland = Study([sea, region]).lines(1, :spacing(3.9), placement)
  kept = timed("leaving the coast to the sea", no_limit, () => inland.crossings(shores[0], 0.01))
  if not kept.is_empty() { panic("the coast counts twice at {kept[0]}") }
}

// Among many lakes, one more hole takes away all that's east of a line.
fn cut_by_far_hole(edit rng: random.Rng) {
  lakes = scatter(edit rng, 20_000.0, 20_000.0, 20_000)
    .map(at => box(at.x, at.y, at.x + 30.0, at.y + 30.0))
  chart = Chart { rings: [box(0.0, 0.0, 20_000.0, 20_000.0)] + lakes }
  var country = Survey { chart, objects: scatter(edit rng, 20_000.0, 20_000.0, 100_000) }
  limit = country.allowance("lake country")
  country.chart.rings.push(box(19_000.0, -1e9, 1e9, 1e9))
  _ = country.time("the same, with a hole that reaches far out", limit)
}

fn main() {
  var rng = random.new(1)
  outline = coast(0.0, 0.0, 10_000.0, 100_000)
  holes = List.filled_by(5000, _ => {
    (x, y) = somewhere(edit rng)
    coast(x, y, 60.0, 20)
  })

  objects = List.filled_by(1_000_000, _ => {
    (x, y) = somewhere(edit rng)
    Point(map_origin.x + x, map_origin.y + y)
  })

  region = timed("a region of 200,000 corners", no_limit, () => Region(outline, holes))
  placement = Placement.draw(edit rng)

  lines = timed("lines 2 m apart", no_limit, () => Lines(region, :spacing(2.0), placement))
  check_within_share("the lines' length", lines.length(), region.area / 2.0, 1e-4)

  shores = ([outline] + holes).map(ring => closed(ring))
  crossings = timed("crossings of every shore", no_limit, () => {
    shores.sum(shore => lines.crossings(shore).size)
  })

  check_count("the shores' crossings", crossings, 2 * lines.segments.size)
  cross_mapped_shores(edit rng, region, placement)

  grid = timed("5 million points", no_limit, () => Grid(region, :budget(5e6), placement))
  check_within_share("the number of points", F64(grid.points.size), 5e6, 1e-3)

  frames = timed("a million frames", no_limit, () => Frames(region, :budget(1e6), placement))
  counts = timed("a tally of a million objects", no_limit, () => frames.tally(objects))
  inside = timed("a million calls of contains", no_limit, () => {
    objects.count(each => region.contains(each))
  })

  check_count("the tally", counts.sum(), inside)
  cut_by_far_hole(edit rng)
}
