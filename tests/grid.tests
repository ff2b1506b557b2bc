import math { pi }
import random
import survey { Estimate, Grid, Placement, Point, Region }
import ./averages { expect_mean, repeated }
import ./exact { is_in_region, is_well_inside }
import ./shapes { Scale, box, courtyard, distance, rough_region }

test "a grid is shifted from the region's middle, and leaves out a hole" {
  grid = Grid(courtyard(), :spacing(40.0), Placement(0.125, 0.0, 0.0))
  expect grid.points.map(point => "{point}").join(" ")
    == "(15, 10) (55, 10) (95, 10) (15, 50) (95, 50) (15, 90) (55, 90) (95, 90)"
}

test "a point on an edge, or a hole's, is left out" {
  grid = Grid(courtyard(), :spacing(10.0), Placement(0.0, 0.0, 0.0))
  expect grid.points.size == 9 * 9 - 3 * 3
}

test "a grid has just the points that are in the region" (seed: u32, scale: Scale) {
  var rng = random.new(seed)
  region = rough_region(edit rng, scale)
  placement = Placement.draw(edit rng)
  grid = Grid(region, :spacing(scale.radius / 5.0), placement)
  expect grid.points.all(point => is_well_inside(region, point, point))

  anchor = grid.points.first() else return
  (cos, sin) = ((placement.turn * pi / 2.0).cos(), (placement.turn * pi / 2.0).sin())
  var expected = List<Point>()
  for row in -10..=10 {
    for column in -10..=10 {
      (u, v) = (F64(column) * grid.spacing, F64(row) * grid.spacing)
      point = Point(anchor.x + u * cos - v * sin, anchor.y + u * sin + v * cos)
      if is_in_region(region, point) { expected.push(point) }
    }
  }

  expect grid.points.size == expected.size
  for i, point in grid.points { expect distance(point, expected[i]) < scale.radius * 1e-9 }
}

test "a budget is the average number of points" {
  var rng = random.new(3), total = 0
  region = rough_region(edit rng, each(Scale.all))
  for _ in 0..500 {
    total += Grid(region, :budget(40.0), Placement.draw(edit rng)).points.size
  }

  expect (F64(total) / 500.0).is_near(40.0, 0.4)
}

test "covered area is right on average, and only counts what's in the region" {
  region = courtyard()
  var rng = random.new(4)
  readings = repeated(edit rng, 2000, at => {
    grid = Grid(region, :spacing(23.0), at)
    grid.record(grid.points.count(point => point.x < 50.0 and point.y < 50.0))
  })

  expect_mean(readings, 2400.0, error_below: 12.0)
}

test "a shift along the rows is a new placement of a grid" {
  grids = [0.1, 0.6].map(along => Grid(courtyard(), :spacing(10.0), Placement(along, 0.5, 0.0)))
  expect Estimate.of([grids[0].record(3), grids[1].record(5)]).value == 400.0
  expect Estimate.of([grids[0].record(3), grids[0].record(5)]) fails :repeated_placement(1)
}

test "there can't be more hits than points" {
  grid = Grid(courtyard(), :spacing(10.0), Placement(0.5, 0.5, 0.0))
  expect grid.record(96).value == 9600.0
  expect grid.record(each(-1, 97)) fails :bad_count(_)
}

test "the largest and smallest regions still give an error" {
  side = each(1e100, 1e-100)
  region = Region(box(0.0, 0.0, side, side))
  readings = [(0.2, 7), (0.6, 9)].map(((shift, hits)) => {
    Grid(region, :budget(100.0), Placement(shift, shift, 0.0)).record(hits)
  })

  expect Estimate.of(readings).variation is some(variation)
    and (variation.standard_error / region.area).is_near(0.01, 1e-9)
}
