// The stands that the tests of studies share.

import survey { Point, Region, Study }
import ./shapes { box, turned }

pub fn pond() -> List<Point> { box(80.0, 40.0, 100.0, 60.0) }

pub fn west() -> Region { Region(box(0.0, 0.0, 100.0, 100.0)) }

pub fn west_with_pond() -> Region { Region(west().outline, [pond()]) }

pub fn east() -> Region { Region(box(100.0, 0.0, 300.0, 100.0)) }

pub fn woods() -> Study { Study([west(), east()]) }

pub const map_origin = Point { x: 512_345.6, y: 6_712_345.7 }

// West and East, turned and moved onto the map. Only East has a corner partway along their border.
pub fn woods_on_map(angle: F64) -> Study {
  outlines = [west().outline, east().outline + [Point(100.0, 37.0)]]
  Study(outlines.map(outline => Region(turned(outline, angle, map_origin))))
}
