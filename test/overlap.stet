// Times the refusal of strata that overlap.

import math { tau }
import survey { Point, Region, Study }
import ./maps { Chart, box, timed }

fn circle(radius: F64, corners: Size) -> List<Point> {
  List.filled_by(corners, i => {
    angle = tau * F64(i) / F64(corners)
    Point(radius * angle.cos(), radius * angle.sin())
  })
}

fn overlap(strata: [Region]) -> (Int, Int)? {
  _ = Study(copy strata) catch :strata_overlap(later, earlier) { return (later, earlier) }
  none
}

fn check_refused(title: Str, strata: [Region], later: Int, earlier: Int) {
  if timed(title, 10s, () => overlap(strata)) != (later, earlier) {
    panic("{title} isn't refused for strata {later} and {earlier}")
  }
}

fn main() {
  forest = Chart { rings: [circle(10_000.0, 100_000)] }
  stand = Chart { rings: [box(-5000.0, -5000.0, 5000.0, 5000.0, 25_000)] }
  check_refused("a stand that wasn't cut out", [forest.region(0.0), stand.region(0.0)], 1, 0)
}
