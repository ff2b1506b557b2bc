import math
import ./estimate { Estimate, Reading, all_differ, check_placements, share_a_region }
import ./fingerprint { Fingerprint }
import ./frames { Frames }
import ./grid { Grid }
import ./layout { Effort }
import ./lines { Lines }
import ./placement { Placement }
import ./point { Point }
import ./problem { Problem }
import ./region { Region }
import ./strata { Strata, Stratum }
import ./total { Total }

// Several regions that are surveyed as one. They're its strata, and are numbered from 0.
pub type Study {
  // The sum of the strata's areas.
  pub readonly area: F64,
  map: Frozen<Strata>,
  // No two strata are the same region, since they would overlap.
  numbers: Map<Fingerprint, Int>,
}
  claim every region in @map.regions { @numbers.has(region.fingerprint) }
  claim every fingerprint, stratum in @numbers {
    0 <= stratum < @map.regions.size and @map.regions[stratum].fingerprint == fingerprint
  }

// Strata may lie apart, share edges or corners, or fill each other's holes. Two that share more
// than a millionth of the smaller one's area are refused.
pub fn Study.new(take strata: List<Region>) -> Study fails Problem uses nothing {
  claim if succeeds { identical(result.map.regions, old strata) }

  area = math.exact_sum(strata.map(region => region.area))
  numbers = Map.of_pairs(List.filled_by(strata.size, i => (strata[i].fingerprint, i)))
  Study { area, map: Frozen.of(Strata(strata)), numbers }
}

pub fn Study.strata(self) -> [Region] { @map.regions }

// Returns the stratum that has an object. That's the first that contains it, so a border belongs to
// the lowest-numbered stratum on it.
pub fn Study.stratum_of(self, object: Point) -> Int? {
  claim if result is some(stratum) {
    0 <= stratum < @map.regions.size and @map.regions[stratum].contains(object)
  }

  @map.owner_of(object)
}

// Lays lines on one stratum, just as on that region alone. They leave out a crossing that's in an
// earlier stratum, edges included.
pub fn Study.lines(self, stratum: Int, effort: Effort, placement: Placement) -> Lines fails Problem
    uses nothing {
  claim if @map.regions.get(stratum) is some(region)
      and Lines(region, effort, placement) returns alone {
    succeeds and identical(result, alone.for_stratum(Stratum { strata: @map, number: stratum }))
  } else {
    fails
  }

  lines = Lines(@region(stratum), effort, placement)
  lines.for_stratum(Stratum { strata: @map, number: stratum })
}

// Lays points on one stratum, just as on that region alone.
pub fn Study.grid(self, stratum: Int, effort: Effort, placement: Placement) -> Grid fails Problem
    uses nothing {
  claim if @map.regions.get(stratum) is some(region)
      and Grid(region, effort, placement) returns alone {
    succeeds and identical(result, alone)
  } else {
    fails
  }

  Grid(@region(stratum), effort, placement)
}

// Lays frames on one stratum, just as on that region alone. They count only that stratum's objects.
pub fn Study.frames(
  self,
  stratum: Int,
  effort: Effort,
  placement: Placement,
  side: F64? = none,
) -> Frames fails Problem uses nothing {
  claim if @map.regions.get(stratum) is some(region)
      and Frames(region, effort, placement, side) returns alone {
    succeeds and identical(result, alone.for_stratum(Stratum { strata: @map, number: stratum }))
  } else {
    fails
  }

  // So no object is counted in two strata, whatever frames each has.
  claim every object: Point {
    if succeeds and result.credit(object) returns some(_) { @stratum_of(object) == stratum }
  }

  frames = Frames(@region(stratum), effort, placement, side)
  frames.for_stratum(Stratum { strata: @map, number: stratum })
}

fn Study.region(self, stratum: Int) -> read Region {
  @map.regions.get(stratum) else fail Problem.no_such_stratum(stratum)
}

// Takes the readings of all the strata, in any order. Each belongs to the stratum whose region it's
// from. Even in different strata, no two may be from one placement, since their errors are added up
// as if they were independent.
pub fn Study.total<Quantity>(self, readings: [Reading<Quantity>]) -> Total fails Problem {
  claim if succeeds { @has_regions_of(readings) and all_differ(readings) }
  claim if @has_regions_of(readings) and all_differ(readings) and @is_covered_by(readings) {
    succeeds
  }

  claim if succeeds {
    result.strata.size == @map.regions.size and every stratum, estimate in result.strata {
      Estimate.of(@readings_of(stratum, readings)) returns own and identical(estimate, own)
    }
  }

  // Nobody is shown an error that rests on one placement in any stratum.
  claim if succeeds and result.standard_error is not none {
    every region in @map.regions {
      any a in readings {
        any b in readings {
          a.region == region.fingerprint and b.region == region.fingerprint and a.draw != b.draw
        }
      }
    }
  }

  var groups = List.filled(@map.regions.size, List<Reading<Quantity>>())
  for i, reading in readings {
    invariant groups.size == @map.regions.size, @has_regions_of(readings[..i])
    invariant every stratum, group in groups {
      identical(group, @readings_of(stratum, readings[..i]))
    }

    stratum = @numbers.get(reading.region) else fail :outside_study(i)
    groups[stratum].push(reading)
  }

  check_placements(readings)
  if groups.find_where(group => group.is_empty()) is some(stratum) { fail :unread_stratum(stratum) }

  prove every group in groups { all_differ(group) and share_a_region(group) }
  Total(groups.map(group => Estimate.of(group)))
}

spec fn Study.has_regions_of<Quantity>(self, readings: [Reading<Quantity>]) -> Bool {
  every reading in readings {
    any region in @map.regions { reading.region == region.fingerprint }
  }
}

spec fn Study.is_covered_by<Quantity>(self, readings: [Reading<Quantity>]) -> Bool {
  every stratum in 0..@map.regions.size { @readings_of(stratum, readings).size > 0 }
}

spec fn Study.readings_of<Quantity>(
  self,
  stratum: Int,
  readings: [Reading<Quantity>],
) -> [Reading<Quantity>] {
  readings.filter(reading => @numbers.get(reading.region) == stratum)
}
