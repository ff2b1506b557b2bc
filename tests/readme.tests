// README.md's examples.

import random
import survey { Estimate, Lines, Point }
import ./averages { repeated, total_length }
import ./shapes { field_with_pond, points }
import ./woods { woods }

test "the README's first survey prints what it says" {
  ditch = points([(20.0, 20.0), (180.0, 140.0), (380.0, 140.0)])
  var rng = random.new(1)
  readings = repeated(edit rng, 10, at => {
    lines = Lines(field_with_pond(), :spacing(25.0), at)
    lines.record(lines.crossings(ditch).size)
  })

  expect "{Estimate.of(readings)}"
    == "428.0419990516093 ± 46.996453901767985 (standard error, from 10 placements)"
}

test "the README's study prints what it says" {
  road = [Point(20.0, 20.0), Point(100.0, 20.0), Point(100.0, 80.0), Point(260.0, 80.0)]
  total = total_length(woods(), [road], 6)
  expect "{total}" == "329.8672286269283 ± 37.793532269157865 (standard error, from 2 strata)"
  expect total.interval(0.95) is some(interval)
    and "{interval}" == "234.88389935324722 to 424.8505579006094"
  expect total.plan(20.0) == [0, 18]
}
