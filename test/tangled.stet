// Times small maps whose edges cross each other millions of times.

import random
import survey { Point, Study }
import ./maps { Chart, box, check_within, circle, on_circle, scatter, timed }

// A walked boundary, where the GPS went on logging at one spot.
fn walk_with_a_break(seconds: Size) -> Chart {
  walk = box(0.0, 0.0, 1000.0, 1000.0, 1000)
  jitter = List.filled_by(seconds, i => {
    Point(500.0 + 3.0 * F64(i * i).sin(), 3.0 * (1.7 * F64(i * i)).cos())
  })

  Chart { rings: [walk[..500] + jitter + walk[500..]] }
}

fn tracks() -> Chart {
  north = List.filled_by(1000, i => box(20.0 * F64(i) + 8.0, -5.0, 20.0 * F64(i) + 12.0, 20_005.0))
  east = north.map(track => track.map(at => Point(at.y, at.x)))
  Chart { rings: [box(0.0, 0.0, 20_000.0, 20_000.0)] + north + east }
}

// Edges cross within one ring or between many, scattered or at just a few heights and spots.
type Tangle = scribble | star | sticks | circles | spokes

// Each has a thousand corners or more, and about half a million crossings.
fn Tangle.chart(self, edit rng: random.Rng) -> Chart {
  (field, middle) = (box(0.0, 0.0, 1000.0, 1000.0), Point(500.0, 500.0))
  rings: List<List<Point>> = match self {
    :scribble => [scatter(edit rng, 1000.0, 1000.0, 2000)]
    :star => [List.filled_by(1001, i => on_circle(middle, 500.0, F64(i * 499) / 1001.0))]
    :sticks => [field] + List.filled_by(1000, _ => {
      ends = scatter(edit rng, 1000.0, 1000.0, 2)
      ends + [Point(ends[1].x + 0.1, ends[1].y + 0.1)]
    })
    :circles => [field] + scatter(edit rng, 500.0, 500.0, 1000).map(at => circle(at, 300.0, 8))
    :spokes => [
      List.filled_by(1000, i => on_circle(middle, 500.0, F64(i / 2) / 1e3 + F64(i) / 2.0)),
    ]
  }

  Chart { rings }
}

fn main() {
  // A crossing should cost about the same however many edges there are.
  var rng = random.new(1)
  for tangle in Tangle.all {
    (chart, angle) = (tangle.chart(edit rng), 0.1 + rng.float())
    for turn in [0.0, angle] {
      title = "a study of the {tangle}, turned by {turn}"
      _ = timed(title, 10s, () => Study([chart.region_at(turn)]))
    }
  }

  walk = timed("a walk with an hour's break", 10s, () => walk_with_a_break(3600).region_at(0.0))
  study = timed("a study of it", 10s, () => Study([walk]))
  check_within("the walk's area", walk.area, 1_000_000.002, 0.0005)
  check_within("the study's area", study.area, 1_000_000.002, 0.0005)

  forest = timed("crossing tracks, turned", 10s, () => tracks().region_at(0.3))
  check_within("the area between the tracks", forest.area, 256_000_000.0, 0.5)
}
