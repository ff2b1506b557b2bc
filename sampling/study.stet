import math
import ./estimate { Estimate, Reading, check_placements }
import ./fingerprint { Fingerprint }
import ./frames { Frames }
import ./grid { Grid }
import ./layout { Effort }
import ./lines { Lines }
import ./placement { Placement }
import ./point { Point }
import ./problem { Problem }
import ./region { Region }
import ./strata { Strata, Stratum }
import ./total { Total }

// Several regions that are surveyed as one. They're its strata, and are numbered from 0.
pub type Study {
  // The sum of the strata's areas.
  pub readonly area: F64,
  map: Frozen<Strata>,
  // No two strata are the same region, since they would overlap.
  numbers: Map<Fingerprint, Int>,
}

// Strata may lie apart, share edges or corners, or fill each other's holes. Two that share more
// than a millionth of the smaller one's area are refused.
pub fn Study.new(take strata: List<Region>) -> Study fails Problem uses nothing {
  claim if succeeds { identical(result.map.regions, old strata) }

  area = math.exact_sum(strata.map(region => region.area))
  numbers = Map.of_pairs(List.filled_by(strata.size, i => (strata[i].fingerprint, i)))
  Study { area, map: Frozen.of(Strata(strata)), numbers }
}

pub fn Study.strata(self) -> [Region] { @map.regions }

// Returns the stratum that has an object. That's the first that contains it, so a border belongs to
// the lowest-numbered stratum on it.
pub fn Study.stratum_of(self, object: Point) -> Int? {
  claim if result is some(stratum) {
    0 <= stratum < @map.regions.size and @map.regions[stratum].contains(object)
  }

  @map.owner_of(object)
}

// Lays lines on one stratum, just as on that region alone. They leave out a crossing that's in an
// earlier stratum, edges included.
pub fn Study.lines(self, stratum: Int, effort: Effort, placement: Placement) -> Lines fails Problem
    uses nothing {
  lines = Lines(@region(stratum), effort, placement)
  lines.for_stratum(Stratum { strata: @map, number: stratum })
}

// Lays points on one stratum, just as on that region alone.
pub fn Study.grid(self, stratum: Int, effort: Effort, placement: Placement) -> Grid fails Problem
    uses nothing {
  Grid(@region(stratum), effort, placement)
}

// Lays frames on one stratum, just as on that region alone. They count only that stratum's objects.
pub fn Study.frames(
  self,
  stratum: Int,
  effort: Effort,
  placement: Placement,
  side: F64? = none,
) -> Frames fails Problem uses nothing {
  frames = Frames(@region(stratum), effort, placement, side)
  frames.for_stratum(Stratum { strata: @map, number: stratum })
}

fn Study.region(self, stratum: Int) -> read Region {
  @map.regions.get(stratum) else fail Problem.no_such_stratum(stratum)
}

// Takes the readings of all the strata, in any order. Each belongs to the stratum whose region it's
// from. Even in different strata, no two may be from one placement, since their errors are added up
// as if they were independent.
pub fn Study.total<Quantity>(self, readings: [Reading<Quantity>]) -> Total fails Problem {
  var groups = List.filled(@map.regions.size, List<Reading<Quantity>>())
  for i, reading in readings {
    stratum = @numbers.get(reading.region) else fail :outside_study(i)
    groups[stratum].push(reading)
  }

  check_placements(readings)
  if groups.find_where(group => group.is_empty()) is some(stratum) { fail :unread_stratum(stratum) }
  Total(groups.map(group => Estimate.of(group)))
}
