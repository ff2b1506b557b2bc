// Checks that no map is slow for the way that it faces. A map that's timed for its angle goes here.

import math { pi }
import random
import survey { Lines, Placement, Point, Study }
import ./maps { Chart, Stopwatch, Survey, box, check_count, check_within, closed, scatter, timed }

// A closed path that's a little off a ring.
fn mapped(ring: [Point]) -> List<Point> {
  closed(ring).map(at => Point(at.x + 0.003, at.y + 0.003))
}

fn count(lines: Lines, ring: [Point]) -> Int { lines.crossings(mapped(ring), 0.01).size }

fn nearly_level_sides() {
  plot = Chart { rings: [box(0.0, 0.0, 20_000.0, 20_000.0, 50_000)] }.region_at(0.00001)
  lines = Lines(plot, :spacing(0.27), Placement(0.0, 0.3, 0.3))
  check_count("the number of segments", lines.segments.size, 103_467)
  check_count(
    "the count",
    timed("a nearly level fence", 10s, () => count(lines, plot.outline)),
    206_934,
  )
  if not timed("its corners", 10s, () => plot.outline.all(corner => plot.contains(corner))) {
    panic("a corner is outside")
  }

  halves = [0.0, 10_000.0].map(low => {
    Chart { rings: [box(0.0, low, 20_000.0, low + 10_000.0, 25_000)] }.region_at(0.00001)
  })

  upper = Study(copy halves).lines(1, :spacing(0.22), Placement(0.0, 0.3, 0.4))
  check_count("the count", timed("in a study", 10s, () => count(upper, halves[1].outline)), 114_552)
}

fn slanted_ditches() {
  ditches =
    List.filled_by(2000, i => box(10.0 * F64(i) + 5.0, 100.0, 10.0 * F64(i) + 7.0, 19_900.0, 25))
  timed("slanted ditches", 10s, () => {
    fen = Chart { rings: [box(0.0, 0.0, 20_000.0, 20_000.0)] + ditches }.region_at(0.3)
    check_within("the area", fen.area, 320_800_000.0, 0.5)
    lines = Lines(fen, :spacing(280.0), Placement(0.0, 0.3, 0.25))
    check_count("the count", fen.holes.sum(ditch => count(lines, ditch)), 250_202)
  })
}

// A finely drawn stand fills a hole in a forest. Their border may graze the pieces of either one.
fn shared_border() {
  stand = box(0.0, 0.0, 20_000.0, 20_000.0, 25_000)
  charts = [
    Chart { rings: [box(-30_000.0, -30_000.0, 50_000.0, 50_000.0), copy stand] },
    Chart { rings: [stand] },
  ]

  var limit = 10s
  for i, angle in [0.7, 0.0, 1e-9, 1e-5, 5e-4, 1e-3, 2e-3, 1e-2, 1.001, 1.57] {
    watch = Stopwatch("a shared border, turned by {angle}", limit)
    study = Study(charts.map(chart => chart.region_at(angle)))
    lines = study.lines(1, :spacing(1.0), Placement(0.0, 0.3, 0.4))
    check_count("the count", count(lines, study.strata()[1].outline), 0)
    time = watch.stop()
    if i == 0 { limit = time * 4 + 1s }
  }
}

// A ring as someone would record it by walking: a corner for each meter, each up to half a meter
// off.
fn walked(edit rng: random.Rng, corners: [Point]) -> List<Point> {
  var ring = List<Point>()
  for i, a in corners {
    b = corners[(i + 1) % corners.size]
    steps = (b.x - a.x).hypot(b.y - a.y).to_int() else panic("a side has a length")
    for step, error in scatter(edit rng, 0.5, 0.5, steps) {
      share = F64(step) / F64(steps)
      ring.push(Point(a.x + (b.x - a.x) * share + error.x, a.y + (b.y - a.y) * share + error.y))
    }
  }

  ring
}

fn road_verge(edit rng: random.Rng) -> Survey {
  Survey {
    chart: Chart { rings: [walked(edit rng, box(0.0, 0.0, 30_000.0, 10.0))] },
    objects: scatter(edit rng, 30_000.0, 10.0, 100_000),
  }
}

fn square_plot(edit rng: random.Rng) -> Survey {
  Survey {
    chart: Chart { rings: [walked(edit rng, box(0.0, 0.0, 25_000.0, 25_000.0))] },
    objects: scatter(edit rng, 25_000.0, 25_000.0, 100_000),
  }
}

// Its holes are in a row, with all their corners at just two heights.
fn avenue(edit rng: random.Rng) -> Survey {
  holes = List.filled_by(20_000, i => box(5.0 * F64(i) + 1.0, 3.0, 5.0 * F64(i) + 4.0, 7.0))
  Survey {
    chart: Chart { rings: [box(0.0, 0.0, 100_000.0, 10.0)] + holes },
    objects: scatter(edit rng, 100_000.0, 10.0, 100_000),
  }
}

fn at_round_angles() {
  var rng = random.new(1)
  verge = road_verge(edit rng)
  _ = verge.time("a verge that runs east", verge.turned(pi / 2.0).allowance("one that runs north"))

  // Round angles, in degrees and in radians, are those that a map or the package may favor.
  angles = List.filled_by(6, i => pi * F64(i) / 6.0) + [1.0, 2.0, 3.0]
  shapes = [("verge", verge), ("plot", square_plot(edit rng)), ("avenue", avenue(edit rng))]
  for (name, survey) in shapes {
    limit = survey.turned(0.7).allowance("the {name}, at a usual angle")
    for angle in angles.flat_map(each => [each, -each]) {
      _ = survey.turned(angle).time("the {name}, turned by {angle}", limit)
    }
  }
}

fn main() {
  at_round_angles()
  shared_border()
  nearly_level_sides()
  slanted_ditches()
}
