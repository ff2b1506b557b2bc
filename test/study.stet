// Surveys maps of 1,000 strata that share their borders, with 200,000 corners in all, and prints
// the times. On most of these maps, upright boxes around the strata would all overlap.

import math { pi, tau }
import random
import survey { Area, Placement, Point, Reading, Region, Study }

const strata = 1000

// Each stratum's outline, and then its holes.
type Chart = List<List<List<Point>>>

// Takes a position from -1 to 1 each way. The map is 20 km wide, and turned.
fn on_map(x: F64, y: F64) -> Point {
  (cos, sin) = (10_000.0 * 0.7.cos(), 10_000.0 * 0.7.sin())
  Point(512_345.6 + (x * cos - y * sin), 6_712_345.7 + (x * sin + y * cos))
}

fn polar(radius: F64, turns: F64) -> Point {
  on_map(radius * (tau * turns).cos(), radius * (tau * turns).sin())
}

// A corner of one of 40 by 25 stands, each 50 steps on a side.
fn stand_corner(i: Int, j: Int) -> Point {
  (x, y) = (F64(i) + 3.0 * (0.3 * F64(j)).sin(), F64(j) + 3.0 * (0.2 * F64(i)).sin())
  on_map(x / 1000.0 - 1.0, y / 625.0 - 1.0)
}

fn stands() -> Chart {
  List.filled_by(strata, n => {
    (i, j) = (n % 40 * 50, n / 40 * 50)
    [
      List.filled_by(50, step => stand_corner(i + step, j))
        + List.filled_by(50, step => stand_corner(i + 50, j + step))
        + List.filled_by(50, step => stand_corner(i + 50 - step, j + 50))
        + List.filled_by(50, step => stand_corner(i, j + 50 - step)),
    ]
  })
}

// Each border zigzags by the width of 50 strips.
fn strips() -> Chart {
  borders = List.filled_by(strata + 1, n => {
    List.filled_by(100, i => on_map(F64(i) / 49.5 - 1.0, F64(n + 50 * (i % 2)) / 500.0 - 1.0))
  })

  List.filled_by(strata, n => [borders[n] + borders[n + 1].reversed()])
}

fn contours() -> Chart {
  rings = List.filled_by(strata + 1, n => {
    List.filled_by(100, i => polar(F64(n + 1) / 1000.0, F64(i) / 100.0))
  })

  List.filled_by(strata, n => [rings[n + 1], rings[n]])
}

fn slices() -> Chart {
  List.filled_by(strata, n => {
    arc = List.filled_by(199, i => polar(1.0, F64((198 * n + i) % 198_000) / 198_000.0))
    [arc + [on_map(0.0, 0.0)]]
  })
}

// The first stratum has half of the corners, and each of the others fills one of its holes.
fn islands() -> Chart {
  holes = List.filled_by(strata - 1, n => {
    (x, y) = (F64(n % 32) / 16.0 - 0.97, F64(n / 32) / 16.0 - 0.97)
    List.filled_by(100, i => {
      angle = pi * F64(i) / 50.0
      on_map(x + 0.025 * angle.cos(), y + 0.025 * angle.sin())
    })
  })

  coast = List.filled_by(200, i => polar(1.5, F64(i) / 200.0))
  [[coast] + holes] + holes.map(hole => [hole])
}

// Returns how long it took.
fn survey_chart(title: Str, chart: Chart, limit: Duration, edit rng: random.Rng) -> Duration {
  corners = chart.sum(rings => rings.sum(ring => ring.size))
  if corners != 200_000 { panic("{title} has {corners} corners") }
  objects = List.filled_by(1_000_000, _ => on_map(2.0 * rng.float() - 1.0, 2.0 * rng.float() - 1.0))

  start = Clock.monotonic()
  study = Study(chart.map(rings => Region(rings[0], rings[1..])))
  made = Clock.monotonic()
  owners = objects.map(object => study.stratum_of(object))
  found = Clock.monotonic()

  var readings = List<Reading<Area>>()
  for stratum in 0..strata {
    for _ in 0..3 {
      grid = study.grid(stratum, :budget(20.0), Placement.draw(edit rng))
      readings.push(grid.record(grid.points.size))
    }
  }

  total = study.total(readings)
  end = Clock.monotonic()
  Console.print(
    "{title}: {(made - start).ms()} ms to make, {(found - made).ms()} ms to find a million objects, "
      + "{(end - found).ms()} ms to lay and total"
  )

  if end - start > limit { panic("{title} took {end - start}") }
  error = total.standard_error else panic("each stratum has three placements")
  if not total.value.is_near(study.area, 4.0 * error) { panic("{title} gave {total}") }
  for i, object in objects[..2000] {
    if owners[i] != study.strata().find_where(region => region.contains(object)) {
      panic("{title} has {object} in the wrong stratum")
    }
  }

  end - start
}

fn main() {
  var rng = random.new(1)

  // The awkward maps are compared with the usual one, since the gate runs other scripts beside
  // this.
  limit = survey_chart("stands", stands(), 10s, edit rng) * 5
  _ = survey_chart("zigzag strips", strips(), limit, edit rng)
  _ = survey_chart("contour bands", contours(), limit, edit rng)
  _ = survey_chart("slices of a pie", slices(), limit, edit rng)
  _ = survey_chart("islands", islands(), limit, edit rng)
}
