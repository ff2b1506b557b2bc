// The stands that the tests of studies share.

import random
import survey { Area, Grid, Placement, Point, Reading, Region, Study, Total }
import ./shapes { box, map_origin, square, turned }

pub fn pond() -> List<Point> { box(80.0, 40.0, 100.0, 60.0) }

pub fn west() -> Region { Region(square()) }

pub fn west_with_pond() -> Region { Region(west().outline, [pond()]) }

pub fn east() -> Region { Region(box(100.0, 0.0, 300.0, 100.0)) }

pub fn woods() -> Study { Study([west(), east()]) }

// West and East, turned and moved onto the map. Only East has a corner partway along their border.
pub fn woods_on_map(angle: F64) -> Study {
  outlines = [west().outline, east().outline + [Point(100.0, 37.0)]]
  Study(outlines.map(outline => Region(turned(outline, angle, map_origin))))
}

// Three grids in West, and then two in East. The last is laid without the study.
pub fn cover() -> List<Reading<Area>> {
  study = woods()
  [
    study.grid(0, :spacing(10.0), Placement(0.1, 0.2, 0.3)).record(40),
    study.grid(0, :spacing(10.0), Placement(0.4, 0.5, 0.6)).record(44),
    study.grid(0, :spacing(10.0), Placement(0.7, 0.8, 0.9)).record(48),
    study.grid(1, :spacing(20.0), Placement(0.2, 0.3, 0.4)).record(10),
    Grid(east(), :spacing(20.0), Placement(0.5, 0.6, 0.7)).record(14),
  ]
}

// The strata are squares of one size, and each has a grid for each of its counts.
pub fn total_of(hits: [List<Int>], size: F64) -> Total {
  study = Study(List.filled_by(hits.size, i => {
    Region(box(F64(i) * size, 0.0, F64(i + 1) * size, size))
  }))

  var rng = random.new(1), readings = List<Reading<Area>>()
  for stratum, counts in hits {
    for count in counts {
      grid = study.grid(stratum, :spacing(size / 8.0), Placement.draw(edit rng))
      readings.push(grid.record(count))
    }
  }

  study.total(readings)
}
