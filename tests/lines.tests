import math { pi }
import random
import survey { Lines, Placement, Point, Region }
import ./exact { is_in_region, is_well_inside }
import ./shapes { Scale, box, courtyard, distance, field, rough_region }

fn ends(lines: Lines) -> List<Text> {
  lines.segments.map(segment => {
    (start, end) = (segment.start, segment.end)
    "{start.x.round_to(9)},{start.y.round_to(9)} {end.x.round_to(9)},{end.y.round_to(9)}"
  })
}

fn stay_inside(lines: Lines, region: Region) -> Bool {
  lines.segments.all(segment => is_well_inside(region, segment.start, segment.end))
}

test "lines are shifted from the region's middle, and break at a hole" {
  lines = Lines(courtyard(), :spacing(40.0), Placement(0.0, 0.125, 0.0))
  expect ends(lines) == ["0,15 100,15", "0,55 40,55", "60,55 100,55", "0,95 100,95"]
  expect lines.segments.map(segment => segment.line) == [0, 1, 1, 2]
  expect lines.length().is_near(280.0, 1e-9)
}

test "a turn of a half makes lines upright" {
  lines = Lines(courtyard(), :spacing(80.0), Placement(0.0, 0.25, 0.5))
  expect ends(lines) == ["30,0 30,100"]
}

test "a placement may miss the region" {
  expect Lines(courtyard(), :spacing(1000.0), Placement(0.5, 0.5, 0.5)).segments == []
}

test "every segment is in the region and out of its holes" (seed: u32, scale: Scale) {
  var rng = random.new(seed)
  region = rough_region(edit rng, scale)
  lines = Lines(region, :spacing(scale.radius / 8.0), Placement.draw(edit rng))
  expect lines.segments.size > 0 and stay_inside(lines, region)
}

// Random lines never graze anything, so these are aimed along the edges and through the corners,
// and then moved off them by ever larger amounts.
test "a line that grazes an edge or a corner stays inside" {
  far = each(0.0, 6_712_345.0)
  diamond =
    [(3.0, 4.0), (4.0, 3.0), (5.0, 4.0), (4.0, 5.0)].map(((x, y)) => Point(far + x, far + y))
  region = Region(box(far, far, far + 8.0, far + 8.0), [
    diamond,
    box(far + 1.0, far + 1.0, far + 2.0, far + 2.0),
  ])
  (turn, spacing) = each((0.0, 1.0), (0.25, 0.5.sqrt()), (0.5, 1.0), (0.75, 0.5.sqrt()))
  for power in 20..54 {
    nudge = 1.0.ldexp(-power)
    for (across, twist) in [(0.0, 0.0), (nudge, 0.0), (1.0 - nudge, 0.0), (0.0, nudge)] {
      lines = Lines(region, :spacing(spacing), Placement(0.0, across, turn + twist))
      expect lines.segments.size >= 7 and stay_inside(lines, region)
    }
  }
}

test "each spot of a line that's in the region is on a segment" (seed: u32, scale: Scale) {
  var rng = random.new(seed)
  region = rough_region(edit rng, scale)
  placement = Placement.draw(edit rng)
  lines = Lines(region, :spacing(scale.radius / 4.0), placement)
  anchor = lines.segments.first()?.start else return
  (cos, sin) = ((placement.turn * pi).cos(), (placement.turn * pi).sin())
  for _ in 0..100 {
    u = scale.radius * (4.0 * rng.float() - 2.0)
    v = lines.spacing * F64(rng.between(-8, 8))
    spot = Point(anchor.x + u * cos - v * sin, anchor.y + u * sin + v * cos)
    holders = lines.segments.count(segment => {
      detour = distance(segment.start, spot) + distance(spot, segment.end) - segment.length()
      detour < scale.radius * 1e-9
    })

    expect holders == Int(is_in_region(region, spot))
  }
}

test "a budget of lines is their average length over all shifts" {
  var rng = random.new(1)
  region = rough_region(edit rng, :sketch)
  turn = each(0.0, 0.3, 0.9)
  lengths = List.filled_by(200, i => {
    Lines(region, :budget(500.0), Placement(0.0, (F64(i) + 0.5) / 200.0, turn)).length()
  })

  expect (math.sum(lengths) / 200.0).is_near(500.0, 0.05)
}

test "the same three numbers lay the same lines" {
  var rng = random.new(7)
  drawn = Placement.draw(edit rng)
  again = Placement(drawn.along, drawn.across, drawn.turn)
  expect Lines(courtyard(), :spacing(9.0), drawn).segments
    == Lines(courtyard(), :spacing(9.0), again).segments
}

test "a random number outside 0 to 1 is refused" {
  bad = each(-0.1, 1.0, F64.nan())
  expect Placement(bad, 0.5, 0.5) fails :bad_random_number(_)
  expect Placement(0.5, bad, 0.5) fails :bad_random_number(_)
  expect Placement(0.5, 0.5, bad) fails :bad_random_number(_)
}

test "an effort that makes no sense is refused" {
  placement = Placement(0.5, 0.5, 0.5)
  bad = each(0.0, -1.0, F64.nan(), F64.infinity())
  expect Lines(courtyard(), :spacing(bad), placement) fails :bad_size(_, _, _)
  expect Lines(courtyard(), :budget(bad), placement) fails :bad_budget(_)
  expect Lines(courtyard(), :spacing(each(1e-11, 1e6)), placement) fails :bad_size(_, _, _)
}

test "a hole that reaches a million widths out costs less than a millionth of the lines" (
  seed: u32,
) {
  var rng = random.new(seed)
  placement = Placement.draw(edit rng)
  masked = Region(field().outline, [box(500.0, -3e8, 3e8, 3e8)])
  expected = Lines(field(), :spacing(1.0), placement).length()
  expect Lines(masked, :spacing(1.0), placement).length().is_near(expected, expected * 1e-6)
}
