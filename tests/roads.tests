// Paths that run along a line, where rounding puts their points on both sides of it.

import survey { Lines, Placement, Point, Region, Study }
import ./shapes { box }

fn square() -> Region { Region(box(0.0, 0.0, 100.0, 100.0)) }

// One of these lines runs along a diagonal of the square, if the turn is 0.25 or 0.75.
fn diagonal_lines(turn: F64) -> Lines { Lines(square(), :spacing(10.0), Placement(0.0, 0.0, turn)) }

fn diagonal(first: Size, last: Size, per_unit: F64) -> List<Point> {
  List.filled_by(last - first + 1, i => Point(F64(first + i) / per_unit, F64(first + i) / per_unit))
}

test "a straight road along a slanted line crosses it once at most" {
  road = diagonal(0, 10_000, 100.0)
  expect diagonal_lines(0.25).crossings(road).size <= 1
  expect diagonal_lines(0.25).crossings(diagonal(0, 100, 1.0)).size <= 1
  expect diagonal_lines(0.75).crossings(road.map(at => Point(at.x, 100.0 - at.y))).size <= 1
}

test "a road that follows a line crosses it as a point would, and one that weaves does each time" {
  in_study = Study([square()]).lines(0, :spacing(10.0), Placement(0.0, 0.0, 0.25))
  (lines, tolerance) = (each(diagonal_lines(0.25), in_study), each(0.0, 0.01))
  road = [Point(10.0, 12.0)] + diagonal(2000, 8000, 100.0)
  expect lines.crossings(road + [Point(90.0, 88.0)], tolerance).size == 1
  expect lines.crossings(road + [Point(90.0, 92.0)], tolerance).size is 0 | 2

  weaving = List.filled_by(99, n => {
    i = n + 1
    Point(F64(i), F64(i) + if i % 2 == 1 { 0.001 } else { -0.001 })
  })

  expect lines.crossings(weaving, tolerance).size == 98
}
