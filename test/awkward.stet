// Checks that a survey takes about as long however its map happens to be drawn. Each time is
// compared with that of a like map, so the machine's speed doesn't matter.

import math { pi }
import random
import survey { Frames, Placement, Point }
import ./maps { Chart, Stopwatch, box, no_limit, scatter, turned }

data Survey { chart: Chart, objects: List<Point> }

fn lake_country(edit rng: random.Rng) -> Survey {
  corners = scatter(edit rng, 20_000.0, 20_000.0, 20_000)
  holes = corners.map(at => box(at.x, at.y, at.x + 30.0, at.y + 30.0))
  Survey {
    chart: Chart { rings: [box(0.0, 0.0, 20_000.0, 20_000.0)] + holes },
    objects: scatter(edit rng, 20_000.0, 20_000.0, 100_000),
  }
}

// A ring as someone would record it by walking: a corner for each meter, each up to half a meter
// off.
fn walked(edit rng: random.Rng, corners: [Point]) -> List<Point> {
  var ring = List<Point>()
  for i, a in corners {
    b = corners[(i + 1) % corners.size]
    steps = (b.x - a.x).hypot(b.y - a.y).to_int() else panic("a side has a length")
    for step, error in scatter(edit rng, 0.5, 0.5, steps) {
      share = F64(step) / F64(steps)
      ring.push(Point(a.x + (b.x - a.x) * share + error.x, a.y + (b.y - a.y) * share + error.y))
    }
  }

  ring
}

fn road_verge(edit rng: random.Rng) -> Survey {
  Survey {
    chart: Chart { rings: [walked(edit rng, box(0.0, 0.0, 30_000.0, 10.0))] },
    objects: scatter(edit rng, 30_000.0, 10.0, 100_000),
  }
}

fn square_plot(edit rng: random.Rng) -> Survey {
  Survey {
    chart: Chart { rings: [walked(edit rng, box(0.0, 0.0, 25_000.0, 25_000.0))] },
    objects: scatter(edit rng, 25_000.0, 25_000.0, 100_000),
  }
}

// Its holes are in a row, with all their corners at just two heights.
fn avenue(edit rng: random.Rng) -> Survey {
  holes = List.filled_by(20_000, i => box(5.0 * F64(i) + 1.0, 3.0, 5.0 * F64(i) + 4.0, 7.0))
  Survey {
    chart: Chart { rings: [box(0.0, 0.0, 100_000.0, 10.0)] + holes },
    objects: scatter(edit rng, 100_000.0, 10.0, 100_000),
  }
}

fn Survey.turned(self, angle: F64) -> Survey {
  Survey { chart: @chart.turned(angle), objects: turned(@objects, angle) }
}

// Makes the region and counts the objects in it, and returns how long that took.
fn Survey.time(self, title: Str, limit: Duration?) -> Duration {
  watch = Stopwatch(title, limit)
  _ = Frames(@chart.region(), :budget(100.0), Placement(0.3, 0.3, 0.3)).tally(@objects)
  watch.stop()
}

// Returns how long a map that's like this one may take.
fn Survey.allowance(self, title: Str) -> Duration { @time(title, no_limit) * 10 + 1s }

fn main() {
  var rng = random.new(1)
  lakes = lake_country(edit rng)
  cut = Survey {
    ..lakes,
    chart: Chart { rings: lakes.chart.rings + [box(19_000.0, -1e9, 1e9, 1e9)] },
  }

  _ = cut.time("a hole for all that's east of a line", lakes.allowance("lake country"))

  verge = road_verge(edit rng)
  _ = verge.time("a verge that runs east", verge.turned(pi / 2.0).allowance("one that runs north"))

  // Round angles, in degrees and in radians, are those that a map or the package may favor.
  angles = List.filled_by(6, i => pi * F64(i) / 6.0) + [1.0, 2.0, 3.0]
  shapes = [("verge", verge), ("plot", square_plot(edit rng)), ("avenue", avenue(edit rng))]
  for (name, survey) in shapes {
    limit = survey.turned(0.7).allowance("the {name}, at a usual angle")
    for angle in angles.flat_map(each => [each, -each]) {
      _ = survey.turned(angle).time("the {name}, turned by {angle}", limit)
    }
  }
}
