import math { pi, tau }
import random
import survey {
  Estimate, Frames, Grid, Length, Lines, Placement, Point, Reading, Region, Study, Variation,
}
import ./averages { expect_mean, repeated }
import ./shapes { box, courtyard, field, square }

// At this spacing, each crossing stands for a length of 10.
fn reading(placement: Placement, crossings: Int) -> Reading<Length> {
  Lines(courtyard(), :spacing(20.0 / pi), placement).record(crossings)
}

fn shifted(across: F64) -> Placement { Placement(0.0, across, 0.0) }

test "one placement gives a value, and no error" {
  estimate = Estimate.of([reading(shifted(0.5), 7)])
  expect estimate.value.is_near(70.0, 1e-9) and estimate.variation is none
  expect "{estimate}".ends_with("(one placement, so the error is unknown)")
}

test "two placements give an error" {
  estimate = Estimate.of([reading(shifted(0.1), 7), reading(Placement(0.0, 0.2, 0.5), 9)])
  expect estimate.value.is_near(80.0, 1e-9) and estimate.placements == 2
  expect estimate.variation is some(variation)
    and variation.standard_deviation.is_near(200.0.sqrt(), 1e-9)
    and variation.standard_error.is_near(10.0, 1e-9)
}

test "placements that found nothing count like any other" {
  missed = Lines(courtyard(), :spacing(1000.0), shifted(0.5))
  estimate = Estimate.of([missed.record(0), reading(shifted(0.1), 0), reading(shifted(0.2), 9)])
  expect estimate.value.is_near(30.0, 1e-9)
  expect missed.record(1) fails :bad_count(1)
  expect reading(shifted(0.1), -1) fails :bad_count(-1)
}

test "no readings give no estimate" {
  expect Estimate.of(List<Reading<Length>>()) fails :no_readings
}

test "the same lines counted again aren't a second placement" {
  again = each(shifted(0.0), shifted(-0.0), Placement(0.7, 0.0, 0.0))
  readings = [reading(shifted(0.0), 7), reading(shifted(0.5), 9), reading(again, 8)]
  expect Estimate.of(readings) fails :repeated_placement(2)
}

test "the same random numbers at another spacing aren't a second placement" {
  wider = Lines(courtyard(), :spacing(30.0), shifted(0.5))
  expect Estimate.of([reading(shifted(0.5), 7), wider.record(2)]) fails :repeated_placement(1)
}

test "readings with different spacings weigh the same" {
  region = Region(square())
  estimate = Estimate.of([
    Grid(region, :spacing(10.0), Placement(0.1, 0.2, 0.3)).record(40),
    Grid(region, :spacing(20.0), Placement(0.4, 0.5, 0.6)).record(12),
  ])

  expect estimate.value == 4400.0
  expect estimate.variation is some(variation)
    and variation.standard_deviation.is_near(565.685, 0.0005)
    and variation.standard_error.is_near(400.0, 1e-9)
}

// Of this path, 80 is in the region. It's straight, so only a fair turn gets that right.
fn survey_straight_path(edit rng: random.Rng, placements: Size) -> List<Reading<Length>> {
  region = courtyard()
  repeated(edit rng, placements, at => {
    lines = Lines(region, :spacing(17.0), at)
    lines.record(lines.crossings([Point(50.0, -20.0), Point(50.0, 120.0)]).size)
  })
}

test "length is right on average" {
  var rng = random.new(1)
  expect_mean(survey_straight_path(edit rng, 4000), 80.0, error_below: 0.8)
}

test "the error is as large as estimates really are off" {
  var rng = random.new(2), stated = 0.0, actual = 0.0
  for _ in 0..1000 {
    estimate = Estimate.of(survey_straight_path(edit rng, 3))
    stated += (estimate.variation?.standard_error else panic("there are three")).powi(2)
    actual += (estimate.value - 80.0).powi(2)
  }

  expect (stated / actual).is_near(1.0, 0.15)
}

test "frames are a second placement if any one of their three numbers differs" {
  first = Placement(0.5, 0.5, 0.5)
  other = each(Placement(0.2, 0.5, 0.5), Placement(0.5, 0.2, 0.5), Placement(0.5, 0.5, 0.2))
  readings = [first, other, first].map(at => Frames(courtyard(), :spacing(20.0), at).record(3))
  expect Estimate.of(readings[..2]).variation is not none
  expect Estimate.of(readings) fails :repeated_placement(2)
}

test "lines that differ only in their turn are a second placement" {
  readings = [reading(shifted(0.5), 7), reading(Placement(0.0, 0.5, 0.2), 9)]
  expect Estimate.of(readings).variation is not none
}

test "lines in one direction give no error, until another direction joins them" {
  ditch: List<Point> = [Point(0.0, 140.0), Point(400.0, 140.0)]
  readings = [shifted(0.1), shifted(0.4), shifted(0.7), Placement(0.0, 0.5, 0.5)].map(at => {
    lines = Lines(field(), :spacing(25.0), at)
    lines.record(lines.crossings(ditch).size)
  })

  level = Estimate.of(readings[..3])
  expect level == Estimate { value: 0.0, placements: 3, variation: none }
  expect "{level}" == "0 (3 placements in one direction, so the error is unknown)"

  all = Estimate.of(readings)
  expect all.value.is_near(157.08, 0.005)
  expect all.variation is some(variation) and variation.standard_error.is_near(157.08, 0.005)
}

// With so few values, a list's turns often agree, or all but one do.
type Quarters = Int where 0 <= it <= 2
type Turns = List<Quarters> where 1 <= it.size <= 5

test "a length's error takes two directions, and an area's or a number's just two placements" (
  turns: Turns,
) {
  placements = List.filled_by(turns.size, i => Placement(0.5, F64(i) / 8.0, F64(turns[i]) / 4.0))
  length = Estimate.of(placements.map(at => reading(at, 7)))
  expect length.value.is_near(70.0, 1e-9) and length.placements == turns.size
  expect (length.variation is not none) == (Set.of(turns).size >= 2)

  area = Estimate.of(placements.map(at => Grid(field(), :spacing(50.0), at).record(7)))
  number = Estimate.of(placements.map(at => Frames(field(), :spacing(50.0), at).record(7)))
  expect [area, number].all(each => (each.variation is not none) == (turns.size >= 2))
}

test "three readings of 3 crossings have an error of 0, and their total no degrees of freedom" {
  region = Region(square())
  lines = [0.1, 0.2, 0.3].map(at => Lines(region, :spacing(10.0), Placement(0.0, at, at)))
  same = lines.map(laid => laid.record(3))
  estimate = Estimate.of(same)
  expect estimate.value.is_near(47.124, 0.0005)
  expect estimate.variation == Variation { standard_deviation: 0.0, standard_error: 0.0 }

  total = Study([copy region]).total(same)
  expect total.standard_error == 0.0 and total.degrees_of_freedom is none

  varied = Study([region]).total(same[..2] + [lines[2].record(4)])
  expect varied.value.is_near(52.360, 0.0005)
  expect varied.standard_error is some(error) and error.is_near(5.236, 0.0005)
  expect varied.degrees_of_freedom is some(freedom) and freedom.is_near(2.0, 1e-9)
}

fn expect_no_spread<Quantity>(region: Region, readings: [Reading<Quantity>]) {
  (estimate, total) = (Estimate.of(readings), Study([copy region]).total(readings))
  expect estimate.value == readings[0].value
  expect estimate.variation == Variation { standard_deviation: 0.0, standard_error: 0.0 }
  expect total.standard_error == 0.0 and total.degrees_of_freedom is none
}

test "equal readings of any kind, size and number have an error of exactly 0" (seed: u32) {
  var rng = random.new(seed)
  size = 10.0.powi(rng.between(-90, 90))
  region = Region(box(0.0, 0.0, size, size))
  (spacing, count) = (size * (0.1 + 0.05 * rng.float()), rng.below(20))
  laid = List.filled_by(rng.between(2, 12), _ => Placement.draw(edit rng))
  expect_no_spread(region, laid.map(at => Lines(region, :spacing(spacing), at).record(count)))
  expect_no_spread(region, laid.map(at => Grid(region, :spacing(spacing), at).record(count)))
  expect_no_spread(region, laid.map(at => {
    Frames(region, :spacing(spacing), at, side: size / 20.0).record(count)
  }))
}
