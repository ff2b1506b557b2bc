// Surveys a made-up forest for its trail, thickets and oaks, and prints each estimate beside the
// truth. With --svg, it prints a picture of one placement instead.

import random
import survey { Area, Estimate, Frames, Grid, Length, Lines, Number, Placement, Reading }
import ./forest { Forest }
import ./picture

const placements = 8

// Each placement takes about 6 km of walking, 150 points and 25 frames of 50 m by 50 m.
fn lay(forest: Forest, edit rng: random.Rng) -> (Lines, Grid, Frames) {
  lines = Lines(forest.region, :budget(6000.0), Placement.draw(edit rng))
  grid = Grid(forest.region, :budget(150.0), Placement.draw(edit rng))
  frames = Frames(forest.region, :budget(25.0), Placement.draw(edit rng), side: 50.0)
  (lines, grid, frames)
}

fn report(forest: Forest, edit rng: random.Rng) {
  var trail = List<Reading<Length>>()
  var thickets = List<Reading<Area>>()
  var oaks = List<Reading<Number>>()
  for _ in 0..placements {
    (lines, grid, frames) = lay(forest, edit rng)
    trail.push(lines.record(lines.crossings(forest.trail).size))
    thickets.push(grid.record(grid.points.count(point => forest.is_thicket(point))))
    oaks.push(frames.record(frames.tally(forest.oaks).sum()))
  }

  Console.print("A forest of {forest.region.area.to_fixed(0)} m², in {placements} placements")
  print_row("Trail, m", Estimate.of(trail), forest.trail_length())
  print_row("Thickets, m²", Estimate.of(thickets), forest.thicket_area())
  print_row("Oaks", Estimate.of(oaks), F64(forest.oaks.size))
}

fn print_row(title: Str, estimate: Estimate, truth: F64) {
  error = if estimate.variation is some(variation) {
    " ± {variation.standard_error.to_fixed(0)}"
  } else {
    ""
  }

  Console.print("{title}: {estimate.value.to_fixed(0)}{error} (really {truth.to_fixed(0)})")
}

fn main() -> u8 {
  forest = Forest()
  var rng = random.new(42)
  match Env.args() {
    [] => report(forest, edit rng)
    ["--svg"] => {
      (lines, grid, frames) = lay(forest, edit rng)
      Console.print(picture.draw(forest, lines, grid, frames).text())
    }
    else => {
      Log.line("usage: demo [--svg]")
      return 2
    }
  }

  0
}
