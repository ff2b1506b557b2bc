// What the scripts that time difficult maps share.

import survey { Point, Problem, Region }

// An outline, and then its holes.
pub data Chart { rings: List<List<Point>> }

// Each side is cut into equal steps.
pub fn ring_through(corners: [Point], steps: Size) -> List<Point> {
  List.filled_by(corners.size * steps, i => {
    (a, b) = (corners[i / steps], corners[(i / steps + 1) % corners.size])
    (step, all) = (F64(i % steps), F64(steps))
    Point(a.x + (b.x - a.x) * step / all, a.y + (b.y - a.y) * step / all)
  })
}

pub fn box(left: F64, low: F64, right: F64, high: F64, steps: Size = 1) -> List<Point> {
  ring_through([Point(left, low), Point(right, low), Point(right, high), Point(left, high)], steps)
}

// Turns a map about (0, 0), and moves it onto a national grid.
pub fn Chart.region(self, angle: F64) -> Region {
  (cos, sin) = (angle.cos(), angle.sin())
  rings = @rings.map(ring => {
    ring.map(
      at => Point(at.x * cos - at.y * sin + 500_000.0, at.x * sin + at.y * cos + 6_700_000.0)
    )
  })

  Region(rings[0], rings[1..])
}

// Prints how long some work takes, and panics if that's over the limit.
pub fn timed<T>(title: Str, limit: Duration, work: fn() -> T fails Problem) -> T {
  start = Clock.monotonic()
  result = work()
  time = Clock.monotonic() - start
  Console.print("{title}: {time.ms()} ms")
  if time > limit { panic("{title} took {time}, which is over {limit}") }
  result
}

pub fn check(title: Str, found: F64, expected: F64, tolerance: F64 = 0.0) {
  if not found.is_near(expected, tolerance) { panic("{title} is {found}, not {expected}") }
}
