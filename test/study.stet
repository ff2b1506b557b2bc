// Surveys maps of 1,000 strata that share their borders, with 200,000 corners in all, and prints
// the times. On most of these maps, upright boxes around the strata would all overlap.

import random
import survey { Area, Placement, Point, Reading, Study, Total }
import ./maps {
  Chart, Stopwatch, check_count, check_within, circle, no_limit, on_circle, scatter, timed, turned,
}

const strata = 1000

// These maps are drawn from -1 to 1 each way. This makes one 20 km wide, turns it and moves it.
fn on_map(points: [Point]) -> List<Point> {
  scaled = points.map(at => Point(10_000.0 * at.x, 10_000.0 * at.y))
  turned(scaled, 0.7, Point(512_345.6, 6_712_345.7))
}

fn chart_of(rings: [List<Point>]) -> Chart { Chart { rings: rings.map(ring => on_map(ring)) } }

const middle = Point { x: 0.0, y: 0.0 }

// A corner of one of 40 by 25 stands, each 50 steps on a side.
fn stand_corner(i: Int, j: Int) -> Point {
  (x, y) = (F64(i) + 3.0 * (0.3 * F64(j)).sin(), F64(j) + 3.0 * (0.2 * F64(i)).sin())
  Point(x / 1000.0 - 1.0, y / 625.0 - 1.0)
}

fn stands() -> List<Chart> {
  List.filled_by(strata, n => {
    (i, j) = (n % 40 * 50, n / 40 * 50)
    chart_of([
      List.filled_by(50, step => stand_corner(i + step, j))
        + List.filled_by(50, step => stand_corner(i + 50, j + step))
        + List.filled_by(50, step => stand_corner(i + 50 - step, j + 50))
        + List.filled_by(50, step => stand_corner(i, j + 50 - step)),
    ])
  })
}

// Each border zigzags by the width of 50 strips.
fn strips() -> List<Chart> {
  borders = List.filled_by(strata + 1, n => {
    List.filled_by(100, i => Point(F64(i) / 49.5 - 1.0, F64(n + 50 * (i % 2)) / 500.0 - 1.0))
  })

  List.filled_by(strata, n => chart_of([borders[n] + borders[n + 1].reversed()]))
}

fn contours() -> List<Chart> {
  rings = List.filled_by(strata + 1, n => circle(middle, F64(n + 1) / 1000.0, 100))
  List.filled_by(strata, n => chart_of([rings[n + 1], rings[n]]))
}

fn slices() -> List<Chart> {
  List.filled_by(strata, n => {
    arc = List.filled_by(199, i => on_circle(middle, 1.0, F64((198 * n + i) % 198_000) / 198_000.0))
    chart_of([arc + [middle]])
  })
}

// The first stratum has half of the corners, and each of the others fills one of its holes.
fn islands() -> List<Chart> {
  holes = List.filled_by(strata - 1, n => {
    circle(Point(F64(n % 32) / 16.0 - 0.97, F64(n / 32) / 16.0 - 0.97), 0.025, 100)
  })

  [chart_of([circle(middle, 1.5, 200)] + holes)] + holes.map(hole => chart_of([hole]))
}

fn total_area(study: Study, edit rng: random.Rng) -> Total {
  var readings = List<Reading<Area>>()
  for stratum in 0..strata {
    for _ in 0..3 {
      grid = study.grid(stratum, :budget(20.0), Placement.draw(edit rng))
      readings.push(grid.record(grid.points.size))
    }
  }

  study.total(readings)
}

// Returns how long it took.
fn survey_map(title: Str, charts: [Chart], limit: Duration, edit rng: random.Rng) -> Duration {
  corners = charts.sum(chart => chart.rings.sum(ring => ring.size))
  check_count("the number of corners in {title}", corners, 200_000)
  objects = on_map(scatter(edit rng, 2.0, 2.0, 1_000_000).map(at => Point(at.x - 1.0, at.y - 1.0)))

  watch = Stopwatch("{title}, in all", limit)
  study = timed("making {title}", no_limit, () => Study(charts.map(chart => chart.region())))
  owners = timed("finding a million objects", no_limit, () => {
    objects.map(object => study.stratum_of(object))
  })

  total = timed("laying and totaling", no_limit, () => total_area(study, edit rng))
  time = watch.stop()

  error = total.standard_error else panic("each stratum has three placements")
  check_within("the area of {title}", total.value, study.area, 4.0 * error)
  for i, object in objects[..2000] {
    if owners[i] != study.strata().find_where(region => region.contains(object)) {
      panic("{title} has {object} in the wrong stratum")
    }
  }

  time
}

fn main() {
  var rng = random.new(1)

  // The awkward maps are compared with the usual one, since the gate runs other scripts beside
  // this.
  limit = survey_map("stands", stands(), 10s, edit rng) * 5
  _ = survey_map("zigzag strips", strips(), limit, edit rng)
  _ = survey_map("contour bands", contours(), limit, edit rng)
  _ = survey_map("slices of a pie", slices(), limit, edit rng)
  _ = survey_map("islands", islands(), limit, edit rng)
}
