// Which regions can be the strata of one study.

import math { tau }
import random
import survey { Point, Region, Study }
import ./shapes { Scale, box, map_origin, rough_region, turned }
import ./woods { east, pond, west, west_with_pond, woods }

fn overlap(strata: [Region]) -> (Int, Int)? {
  _ = Study(copy strata) catch :strata_overlap(later, earlier) { return (later, earlier) }
  none
}

test "a study has the area of all its strata" {
  expect woods().area == 30_000.0 and woods().strata().size == 2
  expect Study([west_with_pond(), east(), Region(pond())]).area == 30_000.0
  expect Study([west()]).area == 10_000.0
  expect Study([]) fails :no_strata
}

test "strata may lie apart, or share just a corner" {
  expect overlap([west(), Region(box(each(100.0, 500.0), 100.0, 600.0, 200.0))]) is none
}

test "strata may share a millionth of the smaller one, and no more" {
  expect overlap([west(), Region(box(99.99999, 0.0, 300.0, 100.0))]) is none
  expect overlap([west(), Region(box(99.999, 0.0, 300.0, 100.0))]) == (1, 0)

  (small, large) = (Region(box(0.0, 0.0, 1000.0, 1000.0)), box(999.0, 999.0, 5000.0, 5000.0))
  further = Region(turned(large, 0.0, Point(-1e-6, 0.0)))
  expect overlap([small, Region(large)]) is none and overlap([Region(large), small]) is none
  expect overlap([small, further]) == (1, 0) and overlap([further, small]) == (1, 0)
}

test "a stratum that's the same as another, inside it or across it is refused" {
  other = each(west(), Region(pond()), Region(box(-10.0, 40.0, 110.0, 60.0)))
  expect overlap([west(), other]) == (1, 0) and overlap([other, west()]) == (1, 0)
}

test "the first stratum that overlaps an earlier one is named, with the first of those" {
  (in_east, in_west) = (Region(box(200.0, 40.0, 210.0, 60.0)), Region(box(20.0, 40.0, 30.0, 60.0)))
  expect overlap([west(), east(), in_east, in_west]) == (2, 1)
  expect overlap([east(), west(), Region(box(20.0, 40.0, 101.0, 60.0))]) == (2, 0)
}

test "what a stratum shares with two others isn't added up" {
  between = Region(box(99.99992, 0.0, 200.00008, 100.0))
  expect overlap([west(), Region(box(200.0, 0.0, 300.0, 100.0)), between]) is none
}

test "a speck is refused inside a stratum of any size, and not outside it" {
  (size, speck) = (each(1e-3, 1.0, 1e12, 1e99), each(1e-6, 1e-99))
  large = Region(box(-size, -size / 3.0, size / 7.0, size))
  small = Region(box(speck, speck, 2.0 * speck, 2.0 * speck))
  expect overlap([large, small]) == (1, 0) and overlap([small, large]) == (1, 0)
  expect overlap([Region(box(size / 9.0, 0.0, size, size)), small]) is none
}

test "strips a tenth of a millimeter wide can share their borders on a map" (seed: u32) {
  var rng = random.new(seed)
  angle = tau * rng.float()
  strips = List.filled_by(5, i => {
    Region(turned(box(F64(i) * 1e-4, 0.0, F64(i + 1) * 1e-4, 100.0), angle, map_origin))
  })

  expect overlap(strips) is none
}

// Turning one region's outline into a hole of the other takes away all that they could share.
fn without(region: Region, ring: [Point]) -> Region? {
  Region(region.outline, region.holes + [copy ring]) catch :no_area { return none }
}

test "two rough regions are refused just if one would lose a millionth to the other" (
  seed: u32,
  scale: Scale,
) {
  var rng = random.new(seed)
  first = rough_region(edit rng, scale)
  (angle, distance) = (tau * rng.float(), 2.0 * scale.radius * rng.float())
  ring = turned(
    rough_region(edit rng, scale).outline,
    0.0,
    Point(distance * angle.cos(), distance * angle.sin()),
  )

  (second, rest) = (Region(ring), without(first, ring))
  lost = first.area - (rest?.area else 0.0)
  expect (overlap([first, second]) is not none) == (lost > 1e-6 * min(first.area, second.area))
  if rest is some(trimmed) {
    expect overlap([trimmed, second]) is none and overlap([second, trimmed]) is none
  }
}
