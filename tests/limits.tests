// Spacings that are too fine. test/limits.stet lays the largest patterns that are allowed.

import survey { Lines, Placement, Point, Problem, Region }
import ./shapes { box }

fn refusal(lay: fn() -> Bool fails Problem) -> Text {
  _ = lay() catch problem { return "{problem}" }
  "laid"
}

test "a budget is refused if holes leave too little of a large outline" {
  set_time_limit(120s)
  holes: List<List<Point>> = [box(1.0, -1.0, 10_001.0, 10_001.0), box(-1.0, 1.0, 2.0, 10_001.0)]
  patch = Region(box(0.0, 0.0, 10_000.0, 10_000.0), holes)
  placement = Placement(0.5, 0.5, 0.3)
  expect Lines(patch, :budget(10.0), placement).length().is_near(10.0, 0.5)
  expect refusal(() => Lines(patch, :budget(100.0), placement).segments.is_empty())
    .contains("more than a million spacings")
}
