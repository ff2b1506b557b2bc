import ./point { Point, max_coordinate }

// Why some input was refused.
pub type Problem = bad_point(Point) | too_few_corners | no_area

Problem is Shown {
  fn text(self) -> Text {
    match self {
      :bad_point(point) => "{point} has a coordinate that isn't a number within ±{max_coordinate}"
      :too_few_corners => "an outline or a hole needs at least three corners"
      :no_area => "the region has no area, or too little for its coordinates to measure"
    }
  }
}

internal fn check_points(points: [Point]) {
  if points.first_where(point => not point.is_usable()) is some(bad) { fail Problem.bad_point(bad) }
}
