// Spacings that are too fine. test/limits.stet lays the largest patterns that are allowed.

import math { tau }
import random
import survey { Effort, Frames, Grid, Lines, Placement, Point, Region }
import ./shapes { Scale, box, field, rough_region, turned }

type Pattern = lines | grid | frames

fn Pattern.outcome(self, region: Region, effort: Effort, placement: Placement) -> Text {
  {
    match self {
      :lines => _ = Lines(region, effort, placement)
      :grid => _ = Grid(region, effort, placement)
      :frames => _ = Frames(region, effort, placement)
    }
  } catch problem {
    return "{problem}"
  }

  "laid"
}

const too_wide = "more than a million spacings"
const too_many = "more than 10 million times the spacing squared"

test "a budget is refused if holes leave too little of a large outline" {
  holes: List<List<Point>> = [box(1.0, -1.0, 10_001.0, 10_001.0), box(-1.0, 1.0, 2.0, 10_001.0)]
  patch = Region(box(0.0, 0.0, 10_000.0, 10_000.0), holes)
  placement = Placement(0.5, 0.5, 0.3)
  expect Lines(patch, :budget(10.0), placement).length().is_near(10.0, 0.5)
  expect Pattern.lines.outcome(patch, :budget(100.0), placement).contains(too_wide)
}

// The strip is so thin that lines along it are quick to lay, and its area is never the limit.
test "any pattern is refused once the outline's box is a million spacings across" (
  seed: u32,
  scale: Scale,
) {
  var rng = random.new(seed)
  (length, turn) = (scale.radius * (1.0 + rng.float()), rng.float())
  outline = turned(box(0.0, 0.0, length, length * 1e-6), turn * tau / 2.0, Point(scale.x, scale.y))
  strip = Region(outline, [box(-9.0 * length, -9.0 * length, -3.0 * length, -3.0 * length)])
  (xs, ys) = (outline.map(at => at.x).sorted_by(x => x), outline.map(at => at.y).sorted_by(y => y))
  least = (xs[3] - xs[0]).hypot(ys[3] - ys[0]) / 1e6

  along = Placement(0.5, rng.float(), turn)
  expect Pattern.lines.outcome(strip, :spacing(least * 1.000_001), along) == "laid"

  fine = least * 0.999_999
  for pattern in Pattern.all {
    budget = strip.area / if pattern is :lines { fine } else { fine * fine }
    for effort in [Effort.spacing(fine), :budget(budget)] {
      expect pattern.outcome(strip, effort, along).contains(too_wide)
      expect pattern.outcome(strip, effort, Placement.draw(edit rng)).contains(too_wide)
    }
  }
}

test "points and frames are refused once the area is 10 million squares" (seed: u32, scale: Scale) {
  var rng = random.new(seed)
  region = rough_region(edit rng, scale)
  count = 1e7 * (1.0 + 1.0.ldexp(-rng.between(4, 30)))
  for pattern in [Pattern.grid, :frames] {
    for effort in [Effort.spacing((region.area / count).sqrt()), :budget(count)] {
      expect pattern.outcome(region, effort, Placement.draw(edit rng)).contains(too_many)
    }
  }
}

test "the field refuses points and frames for its area, and any pattern for its diagonal" {
  placement = Placement(0.5, 0.5, each(0.0, 0.3, 0.5))
  for pattern in [Pattern.grid, :frames] {
    for effort in [Effort.spacing(0.001), :spacing(0.109), :budget(10_100_000.0)] {
      expect pattern.outcome(field(), effort, placement).contains(too_many)
    }
  }

  expect Pattern.all.all(
    each => each.outcome(field(), :spacing(0.00049), placement).contains(too_wide)
  )
}

test "a bad size or an overlap is reported ahead of a limit" {
  placement = Placement(0.5, 0.5, 0.5)
  expect Lines(field(), :spacing(1e-11), placement) fails :bad_size(_, _, _)
  expect Grid(field(), :budget(1e30), placement) fails :bad_size(_, _, _)
  fine = Effort.spacing(each(0.001, 0.0001))
  expect Frames(field(), fine, placement, side: -1.0) fails :bad_size(_, _, _)
  expect Frames(field(), fine, placement, side: 1.0) fails :frames_overlap(_)
}
