// What all the scripts share: drawing maps, timing work and checking answers.

import math { tau }
import random
import survey { Frames, Placement, Point, Problem, Region }

// Where a map might be on a national grid.
pub const map_origin = Point { x: 500_000.0, y: 6_700_000.0 }

// Each side is cut into equal steps.
pub fn box(left: F64, low: F64, right: F64, high: F64, steps: Size = 1) -> List<Point> {
  corners = [Point(left, low), Point(right, low), Point(right, high), Point(left, high)]
  List.filled_by(4 * steps, i => {
    (a, b) = (corners[i / steps], corners[(i / steps + 1) % 4])
    (step, all) = (F64(i % steps), F64(steps))
    Point(a.x + (b.x - a.x) * step / all, a.y + (b.y - a.y) * step / all)
  })
}

pub fn on_circle(center: Point, radius: F64, turns: F64) -> Point {
  Point(center.x + radius * (tau * turns).cos(), center.y + radius * (tau * turns).sin())
}

pub fn circle(center: Point, radius: F64, corners: Size) -> List<Point> {
  List.filled_by(corners, i => on_circle(center, radius, F64(i) / F64(corners)))
}

// Random points in a box that starts at (0, 0).
pub fn scatter(edit rng: random.Rng, width: F64, height: F64, count: Size) -> List<Point> {
  List.filled_by(count, _ => Point(width * rng.float(), height * rng.float()))
}

// The path that goes all the way around a ring.
pub fn closed(ring: [Point]) -> List<Point> { ring + [ring[0]] }

// Turns some points about (0, 0), and then moves that point to a center.
pub fn turned(points: [Point], angle: F64, center: Point = Point(0.0, 0.0)) -> List<Point> {
  (cos, sin) = (angle.cos(), angle.sin())
  points.map(at => Point(at.x * cos - at.y * sin + center.x, at.x * sin + at.y * cos + center.y))
}

// An outline, and then its holes.
pub data Chart { rings: List<List<Point>> }

pub fn Chart.turned(self, angle: F64, center: Point = Point(0.0, 0.0)) -> Chart {
  Chart { rings: @rings.map(ring => turned(ring, angle, center)) }
}

pub fn Chart.region(self) -> Region { Region(@rings[0], @rings[1..]) }

// Makes the region after turning the map by an angle, and moving it onto the national grid.
pub fn Chart.region_at(self, angle: F64) -> Region { @turned(angle, map_origin).region() }

pub const no_limit: Duration? = none

// Times some work from when it's made.
pub type Stopwatch { title: Text, limit: Duration?, start: MonotonicTime }

pub fn Stopwatch.new(title: Str, limit: Duration?) -> Stopwatch {
  Stopwatch { title, limit, start: Clock.monotonic() }
}

// Prints and returns how long the work took, and panics if that's over the limit.
pub fn Stopwatch.stop(self) -> Duration {
  time = Clock.monotonic() - @start
  Console.print("{@title}: {time.ms()} ms")
  if @limit is some(limit) and time > limit { panic("{@title} took {time}, which is over {limit}") }

  time
}

// The same, for work whose result is wanted and whose time isn't.
pub fn timed<T>(title: Str, limit: Duration?, work: fn() -> T fails Problem) -> T {
  watch = Stopwatch(title, limit)
  result = work()
  _ = watch.stop()
  result
}

// A map, and the objects to count on it.
pub data Survey { chart: Chart, objects: List<Point> }

pub fn Survey.turned(self, angle: F64) -> Survey {
  Survey { chart: @chart.turned(angle), objects: turned(@objects, angle) }
}

// Makes the region and counts the objects in it, and returns how long that took.
pub fn Survey.time(self, title: Str, limit: Duration?) -> Duration {
  watch = Stopwatch(title, limit)
  _ = Frames(@chart.region(), :budget(100.0), Placement(0.3, 0.3, 0.3)).tally(@objects)
  watch.stop()
}

// Returns how long a map that's like this one may take, whatever the machine's speed.
pub fn Survey.allowance(self, title: Str) -> Duration { @time(title, no_limit) * 10 + 1s }

pub fn check_count(title: Str, found: Int, expected: Int) {
  if found != expected { panic("{title} is {found}, not {expected}") }
}

// It may be off by an amount.
pub fn check_within(title: Str, found: F64, expected: F64, amount: F64) {
  if not found.is_near(expected, amount) { panic("{title} is {found}, not {expected}") }
}

// It may be off by a share of what's expected.
pub fn check_within_share(title: Str, found: F64, expected: F64, share: F64) {
  check_within(title, found, expected, share * expected)
}
