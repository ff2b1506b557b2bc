// Checks that a survey takes about as long however its map happens to be drawn. Each time is
// compared with that of a like map, so the machine's speed doesn't matter.

import math { pi }
import random
import survey { Frames, Placement, Point, Region }

data Survey { outline: List<Point>, holes: List<List<Point>>, objects: List<Point> }

fn box(left: F64, low: F64, right: F64, high: F64) -> List<Point> {
  [Point(left, low), Point(right, low), Point(right, high), Point(left, high)]
}

fn scatter(edit rng: random.Rng, width: F64, height: F64, count: Size) -> List<Point> {
  List.filled_by(count, _ => Point(width * rng.float(), height * rng.float()))
}

fn lake_country(edit rng: random.Rng) -> Survey {
  corners = scatter(edit rng, 20_000.0, 20_000.0, 20_000)
  Survey {
    outline: box(0.0, 0.0, 20_000.0, 20_000.0),
    holes: corners.map(at => box(at.x, at.y, at.x + 30.0, at.y + 30.0)),
    objects: scatter(edit rng, 20_000.0, 20_000.0, 100_000),
  }
}

// A ring as someone would record it by walking: a corner for each meter, each up to half a meter
// off.
fn walked(edit rng: random.Rng, corners: [Point]) -> List<Point> {
  var ring = List<Point>()
  for i, a in corners {
    b = corners[(i + 1) % corners.size]
    steps = (b.x - a.x).hypot(b.y - a.y).to_int() else panic("a side has a length")
    for step, error in scatter(edit rng, 0.5, 0.5, steps) {
      share = F64(step) / F64(steps)
      ring.push(Point(a.x + (b.x - a.x) * share + error.x, a.y + (b.y - a.y) * share + error.y))
    }
  }

  ring
}

fn road_verge(edit rng: random.Rng) -> Survey {
  Survey {
    outline: walked(edit rng, box(0.0, 0.0, 30_000.0, 10.0)),
    holes: [],
    objects: scatter(edit rng, 30_000.0, 10.0, 100_000),
  }
}

fn square_plot(edit rng: random.Rng) -> Survey {
  Survey {
    outline: walked(edit rng, box(0.0, 0.0, 25_000.0, 25_000.0)),
    holes: [],
    objects: scatter(edit rng, 25_000.0, 25_000.0, 100_000),
  }
}

// Its holes are in a row, with all their corners at just two heights.
fn avenue(edit rng: random.Rng) -> Survey {
  Survey {
    outline: box(0.0, 0.0, 100_000.0, 10.0),
    holes: List.filled_by(20_000, i => box(5.0 * F64(i) + 1.0, 3.0, 5.0 * F64(i) + 4.0, 7.0)),
    objects: scatter(edit rng, 100_000.0, 10.0, 100_000),
  }
}

fn turned(points: [Point], angle: F64) -> List<Point> {
  (cos, sin) = (angle.cos(), angle.sin())
  points.map(at => Point(at.x * cos - at.y * sin, at.x * sin + at.y * cos))
}

fn Survey.turned(self, angle: F64) -> Survey {
  Survey {
    outline: turned(@outline, angle),
    holes: @holes.map(hole => turned(hole, angle)),
    objects: turned(@objects, angle),
  }
}

fn Survey.without(self, hole: [Point]) -> Survey { Survey { ..self, holes: @holes + [copy hole] } }

// Makes the region, and counts the objects in it.
fn Survey.time(self) -> Duration {
  start = Clock.monotonic()
  region = Region(@outline, @holes)
  _ = Frames(region, :budget(100.0), Placement(0.3, 0.3, 0.3)).tally(@objects)
  Clock.monotonic() - start
}

fn check(title: Str, awkward: Survey, usual: Duration) {
  time = awkward.time()
  Console.print("{title}: {time.ms()} ms, against {usual.ms()} ms")
  if time > usual * 10 + 1s { panic("{title} is too slow") }
}

fn main() {
  var rng = random.new(1)
  lakes = lake_country(edit rng)
  check(
    "a hole for all that's east of a line",
    lakes.without(box(19_000.0, -1e9, 1e9, 1e9)),
    lakes.time(),
  )

  verge = road_verge(edit rng)
  check("a verge that runs east", verge, verge.turned(pi / 2.0).time())

  // Round angles, in degrees and in radians, are those that a map or the package may favor.
  angles = List.filled_by(6, i => pi * F64(i) / 6.0) + [1.0, 2.0, 3.0]
  shapes = [("verge", verge), ("plot", square_plot(edit rng)), ("avenue", avenue(edit rng))]
  for (name, survey) in shapes {
    usual = survey.turned(0.7).time()
    for angle in angles {
      check("the {name}, turned by {angle}", survey.turned(angle), usual)
      check("the {name}, turned by {-angle}", survey.turned(-angle), usual)
    }
  }
}
