import system { FakeEnv, FakeLog, FakeStdout }
import ./forest { Forest }

fn output(arguments: List<Text>) -> Text {
  var stdout = FakeStdout.new()
  code = with Console = edit stdout, Log = FakeLog.new(), Env = FakeEnv { arguments } { main() }
  expect code == 0
  stdout.out.utf8_lossy()
}

// This also shows that a seed gives the same patterns on every run.
test "the report has an estimate of each kind" {
  expect output([]).lines() == [
    "A forest of 365973 m², in 8 placements",
    "Trail, m: 862 ± 54 (really 893)",
    "Thickets, m²: 32328 ± 1106 (really 33537)",
    "Oaks: 878 ± 27 (really 900)",
  ]
}

test "the picture has a map for each pattern" { expect output(["--svg"]).count("<g ") == 3 }

// Otherwise the report's "really" would count what no survey can see.
test "the trail and the thickets are all in the forest" {
  woods = Forest()
  expect woods.trail.all(point => woods.region.contains(point))
  for thicket in woods.thickets {
    for corner in woods.region.outline + woods.region.holes.flat_map(lake => lake) {
      expect (corner.x - thicket.center.x).hypot(corner.y - thicket.center.y) > thicket.radius
    }
  }
}
