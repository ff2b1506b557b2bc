// A made-up forest, in meters. In a real survey, people would go and look.

import math { tau }
import random
import survey { Point, Region }

pub data Thicket { center: Point, radius: F64 }

pub data Forest { region: Region, trail: List<Point>, thickets: List<Thicket>, oaks: List<Point> }

pub fn Forest.new() -> Forest {
  lakes: List<List<Point>> = [blob(620.0, 330.0, 110.0, 70.0), blob(260.0, 480.0, 55.0, 45.0)]
  region = Region(blob(500.0, 370.0, 420.0, 300.0), lakes)

  trail = List.filled_by(200, i => {
    along = F64(i) / 199.0
    Point(230.0 + 470.0 * along, 270.0 - 110.0 * along + 45.0 * (along * 4.0 * tau).sin())
  })

  thickets = [(420.0, 430.0, 75.0), (600.0, 520.0, 55.0), (200.0, 360.0, 45.0)].map(
    ((x, y, radius)) => Thicket { center: Point(x, y), radius }
  )

  var rng = random.new(1), oaks = List<Point>()
  while oaks.size < 900 {
    spot = Point(1000.0 * rng.float(), 740.0 * rng.float())
    if region.contains(spot) { oaks.push(spot) }
  }

  Forest { region, trail, thickets, oaks }
}

// A wavy oval.
fn blob(x: F64, y: F64, width: F64, height: F64) -> List<Point> {
  List.filled_by(90, i => {
    angle = tau * F64(i) / 90.0
    wave = 1.0 + 0.1 * (3.0 * angle).sin() + 0.06 * (5.0 * angle + 1.0).cos()
    Point(x + width * wave * angle.cos(), y + height * wave * angle.sin())
  })
}

pub fn Forest.is_thicket(self, spot: Point) -> Bool {
  @thickets.any(thicket => distance(thicket.center, spot) < thicket.radius)
}

pub fn Forest.trail_length(self) -> F64 {
  math.sum_of_pairs(@trail[1..], @trail[..@trail.size - 1], distance)
}

pub fn Forest.thicket_area(self) -> F64 {
  math.sum_of(@thickets, thicket => math.pi * thicket.radius * thicket.radius)
}

fn distance(a: Point, b: Point) -> F64 { (a.x - b.x).hypot(a.y - b.y) }
