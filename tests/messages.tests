import survey { Estimate, Point, Problem, Variation }

test "a refusal says what was wrong, and with which value" {
  (problem, words) = each(
    (Problem.bad_point(Point(2.0, F64.nan())), "(2, NaN) has a coordinate"),
    (Problem.too_few_corners, "at least three corners"),
    (Problem.no_area, "no area"),
    (Problem.bad_random_number(1.5), "below 1, not 1.5"),
    (Problem.bad_budget(-2.0), "above 0, not -2"),
    (Problem.bad_size(9.0, 1.0, 5.0), "1 to 5, not 9"),
    (Problem.frames_overlap(4.0), "more than the spacing, 4"),
    (Problem.bad_count(-3), "a count of -3"),
    (Problem.no_readings, "at least one reading"),
    (Problem.repeated_placement(2), "reading 2 is from the same placement"),
    (Problem.bad_level(95.0), "from 0.5 to 0.9999, not 95"),
    (Problem.no_strata, "at least one stratum"),
    (Problem.strata_overlap(2, 1), "stratum 2 overlaps stratum 1"),
    (Problem.no_such_stratum(-1), "no stratum -1"),
    (Problem.outside_study(5), "reading 5 isn't from any stratum"),
    (Problem.unread_stratum(1), "stratum 1 has no reading"),
    (Problem.no_error(1), "stratum 1 has no error"),
    (Problem.bad_wanted_error(-4.0), "above 0, not -4"),
    (Problem.too_many_placements, "more than a million further placements"),
    (Problem.bad_tolerance(-0.01), "0 or more, not -0.01"),
  )

  expect "{problem}".contains(words)
}

test "an estimate says which error it shows" {
  variation = Variation { standard_deviation: 6.0, standard_error: 3.0 }
  expect "{Estimate { value: 80.0, placements: 4, variation }}"
    == "80 ± 3 (standard error, from 4 placements)"
}
