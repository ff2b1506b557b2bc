// Past this, areas and their sums would overflow an F64.
pub const max_coordinate = 1e100

// A position in the plane. Any unit of length will do, if x and y share it.
pub data Point { x: F64, y: F64 }

pub fn Point.new(x: F64, y: F64) -> Point { Point { x, y } }

Point is Shown {
  fn text(self) -> Text { "({@x}, {@y})" }
}

// This is false for a NaN too.
internal fn Point.is_usable(self) -> Bool {
  @x.abs() <= max_coordinate and @y.abs() <= max_coordinate
}
