// Times small maps whose edges cross each other millions of times.

import survey { Point, Study }
import ./maps { Chart, box, check, timed }

// A walked boundary, where the GPS went on logging at one spot.
fn walk_with_a_break(seconds: Size) -> Chart {
  walk = box(0.0, 0.0, 1000.0, 1000.0, 1000)
  jitter = List.filled_by(seconds, i => {
    Point(500.0 + 3.0 * F64(i * i).sin(), 3.0 * (1.7 * F64(i * i)).cos())
  })

  Chart { rings: [walk[..500] + jitter + walk[500..]] }
}

fn tracks() -> Chart {
  north = List.filled_by(1000, i => box(20.0 * F64(i) + 8.0, -5.0, 20.0 * F64(i) + 12.0, 20_005.0))
  east = north.map(track => track.map(at => Point(at.y, at.x)))
  Chart { rings: [box(0.0, 0.0, 20_000.0, 20_000.0)] + north + east }
}

fn main() {
  walk = timed("a walk with an hour's break", 10s, () => walk_with_a_break(3600).region(0.0))
  study = timed("a study of it", 10s, () => Study([walk]))
  check("the walk's area", walk.area, 1_000_000.002, 0.0005)
  check("the study's area", study.area, 1_000_000.002, 0.0005)

  forest = timed("crossing tracks, turned", 10s, () => tracks().region(0.3))
  check("the area between the tracks", forest.area, 256_000_000.0, 0.5)
}
