import math
import ./problem { Problem }
import ./region { Region }
import ./strata { Strata }

// Several regions that are surveyed as one. They're its strata, and are numbered from 0.
pub type Study {
  // The sum of the strata's areas.
  pub readonly area: F64,
  map: Frozen<Strata>,
}

// Strata may lie apart, share edges or corners, or fill each other's holes. Two that share more
// than a millionth of the smaller one's area are refused.
pub fn Study.new(take strata: List<Region>) -> Study fails Problem uses nothing {
  claim if succeeds { identical(result.map.regions, old strata) }

  area = math.exact_sum(strata.map(region => region.area))
  Study { area, map: Frozen.of(Strata(strata)) }
}

pub fn Study.strata(self) -> [Region] { @map.regions }
