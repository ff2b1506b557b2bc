import ./point { Point, max_coordinate }

// Why some input was refused.
pub type Problem =
  | bad_point(Point)
  | too_few_corners
  | no_area
  | bad_random_number(F64)
  | bad_budget(F64)
  // A spacing or a frame's side, and the least and most that the region's coordinates can express.
  | bad_size(F64, F64, F64)
  // A spacing that would take too many rows, or too many points or frames.
  | too_many_rows(F64)
  | too_many_probes(F64)
  // The spacing, which the frames' side is more than.
  | frames_overlap(F64)
  // A count that's negative, or more than the pattern could have met.
  | bad_count(Int)
  | no_readings
  // The index of a reading whose placement an earlier one has too.
  | repeated_placement(Int)
  // The index of the first reading whose region isn't that of reading 0.
  | other_region(Int)
  | bad_level(F64)
  | no_strata
  // The first stratum that overlaps an earlier one, and the first such earlier one.
  | strata_overlap(Int, Int)
  | no_such_stratum(Int)
  // The index of the first reading whose region isn't one of the study's strata.
  | outside_study(Int)
  // The first stratum that has no reading.
  | unread_stratum(Int)
  // The first stratum that has no error, which a plan needs of each.
  | no_error(Int)
  | bad_wanted_error(F64)
  | too_many_placements
  | bad_tolerance(F64)

Problem is Shown {
  fn text(self) -> Text {
    match self {
      :bad_point(point) => "{point} has a coordinate that isn't a number within ±{max_coordinate}"
      :too_few_corners => "an outline or a hole needs at least three corners"
      :no_area => "the region has no area, or too little for its coordinates to measure"
      :bad_random_number(number) => "a random number has to be at least 0 and below 1, not {number}"
      :bad_budget(budget) => "a budget has to be a number above 0, not {budget}"
      :bad_size(size, least, most) =>
        "a size in this region has to be {least} to {most}, not {size}"
      :too_many_rows(spacing) =>
        "at a spacing of {spacing}, the outline's diagonal is more than a million spacings"
      :too_many_probes(spacing) =>
        "at a spacing of {spacing}, the area is more than 10 million times the spacing squared"
      :frames_overlap(spacing) => "a frame's side can't be more than the spacing, {spacing}"
      :bad_count(count) => "this placement can't have given a count of {count}"
      :no_readings => "an estimate needs at least one reading"
      :repeated_placement(i) => "reading {i} is from the same placement as an earlier one"
      :other_region(i) => "reading {i} isn't from the same region as reading 0"
      :bad_level(level) => "a confidence level has to be from 0.5 to 0.9999, not {level}"
      :no_strata => "a study needs at least one stratum"
      :strata_overlap(later, earlier) => "stratum {later} overlaps stratum {earlier}"
      :no_such_stratum(stratum) => "the study has no stratum {stratum}"
      :outside_study(i) => "reading {i} isn't from any stratum of the study"
      :unread_stratum(stratum) => "stratum {stratum} has no reading"
      :no_error(stratum) => "stratum {stratum} has no error, so there's nothing to plan from"
      :bad_wanted_error(error) => "a wanted error has to be a finite number above 0, not {error}"
      :too_many_placements => "that error would take more than a million further placements"
      :bad_tolerance(tolerance) =>
        "a tolerance has to be a finite number of 0 or more, not {tolerance}"
    }
  }
}

internal fn check_points(points: [Point]) {
  if points.first_where(point => not point.is_usable()) is some(bad) { fail Problem.bad_point(bad) }
}

internal fn check_count(count: Int, most: Int) {
  if not (0 <= count <= most) { fail Problem.bad_count(count) }
}
