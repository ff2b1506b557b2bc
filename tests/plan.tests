// How many further placements a study needs.

import survey { Placement }
import ./woods { cover, total_of, woods }

test "a plan adds placements where they lower the error most" {
  total = woods().total(cover())
  expect total.plan(900.0) == [0, 0]
  expect total.plan(700.0) == [0, 1]
  expect total.plan(350.0) == [2, 13]
}

test "a tie goes to the lowest-numbered stratum" {
  study = woods()
  readings = [
    study.grid(0, :spacing(20.0), Placement(0.1, 0.2, 0.3)).record(10),
    study.grid(0, :spacing(20.0), Placement(0.4, 0.5, 0.6)).record(14),
  ]

  expect study.total(readings + cover()[3..]).plan(1100.0) == [1, 0]
}

test "a plan is refused without an error, or for a wanted one that's no use or out of reach" {
  total = woods().total(cover())
  expect total.plan(each(0.0, -5.0, F64.infinity(), F64.nan())) fails :bad_wanted_error(_)
  expect total.plan(each(1.0, 5e-324)) fails :too_many_placements
  expect woods().total(cover()[..4]).plan(each(900.0, 0.0)) fails :no_error(1)
}

// The squared error is 8 over the number of placements.
test "a million further placements are allowed, and one more isn't" {
  total = total_of([[10, 14]], 8.0)
  expect total.plan((8.0 / 1_000_002.0).sqrt()) == [1_000_000]
  expect total.plan((8.0 / 1_000_003.0).sqrt()) fails :too_many_placements
}

test "an error of 0 needs no more placements, however little is wanted" {
  expect total_of([[3, 3], [0, 0]], 8.0).plan(5e-324) == [0, 0]
  expect total_of([[3, 3], [10, 14]], 8.0).plan(1.0) == [0, 6]
}

test "a plan is the same however large or small the areas are" {
  size = each(8.0, 8e90, 8e-90)
  expect total_of([[10, 14], [20, 28]], size).plan((size / 8.0).powi(2) * 2.1) == [4, 9]
}

// With so few values, strata often tie.
type Hits = Int where 0 <= it <= 4
type Counts = List<Hits> where 2 <= it.size <= 4
type Survey = List<Counts> where 1 <= it.size <= 4
type Parts = Int where 1 <= it <= 12

// Each stratum's variance is a whole number of twelfths, so this finds ties exactly.
fn plain_plan(survey: Survey, wanted_squared: F64) -> List<Int> {
  twelfths = survey.map(counts => {
    n = counts.size
    (n * counts.sum(hits => hits * hits) - counts.sum(hits => Int(hits)).pow(2)) * 12
      / (n * (n - 1))
  })

  var placements = survey.map(counts => Int(counts.size))
  loop {
    var squared = 0.0, best = 0
    for i, n in placements {
      squared += F64(twelfths[i]) / 12.0 / F64(n)
      m = placements[best]
      if twelfths[i] * m * (m + 1) > twelfths[best] * n * (n + 1) { best = i }
    }

    if squared <= wanted_squared * (1.0 + 1e-13) { break }
    placements[best] += 1
  }

  List.filled_by(survey.size, i => placements[i] - survey[i].size)
}

test "a plan is what trying every stratum at each step gives" (survey: Survey, parts: Parts) {
  total = total_of(survey.map(counts => counts.map(hits => Int(hits))), 8.0)
  expect total.plan(1.0 / F64(parts)) == plain_plan(survey, 1.0 / F64(parts * parts))
}

test "a tie isn't broken by the order of a stratum's readings" (counts: Counts) {
  hits = counts.map(each => Int(each))
  total = total_of([hits, hits.reversed(), hits[1..] + hits[..1]], 8.0)
  error = total.standard_error else panic("each stratum has two placements")
  if error > 0.0 {
    expect total.plan(error) == [0, 0, 0] and total.plan(0.9999 * error) == [1, 0, 0]
    expect total.plan(error / 2.0) == List.filled(3, 3 * hits.size)
  }
}
