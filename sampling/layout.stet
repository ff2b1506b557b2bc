// What lines, points and frames have in common: a spacing, and a region that's turned so that the
// pattern's rows are level.

import ../geometry/comb { Comb, Period, max_period }
import ../geometry/rings { Rings }
import ./lattice { Lattice }
import ./placement { to_steps }
import ./problem { Problem }
import ./region { Region }

// A size is rounded to whole units of the lattice, which changes this one by at most 0.05%.
const min_period = 1024

// Without these limits, a spacing in the wrong unit would use up the memory.
const max_rows = 1e6
const max_probes = 1e7

// How closely to probe a region.
pub type Effort =
  // The distance between neighboring lines, points or frames.
  | spacing(F64)
  // How much should fall in the region on average: a total length of line, or a number of points or
  // frames. One placement may have more or less.
  | budget(F64)

internal fn Effort.line_spacing(self, region: Region) -> F64 {
  match self {
    :spacing(spacing) => spacing
    :budget(length) => area_for_each(region, length)
  }
}

internal fn Effort.grid_spacing(self, region: Region) -> F64 {
  match self {
    :spacing(spacing) => spacing
    :budget(count) => area_for_each(region, count).sqrt()
  }
}

fn area_for_each(region: Region, budget: F64) -> F64 {
  if not (budget.is_finite() and budget > 0.0) { fail Problem.bad_budget(budget) }
  region.area / budget
}

internal fn check_line_work(region: Region, spacing: F64) {
  claim succeeds == allows_lines(region, spacing)

  if spacing < region.diagonal / max_rows { fail Problem.too_many_rows(spacing) }
}

// The least spacing is worked out as a budget's is, so rounding can't refuse the largest budget.
internal fn check_grid_work(region: Region, spacing: F64) {
  claim succeeds == allows_grid(region, spacing)

  check_line_work(region, spacing)
  if spacing < (region.area / max_probes).sqrt() { fail Problem.too_many_probes(spacing) }
}

internal spec fn allows_lines(region: Region, spacing: F64) -> Bool {
  not (spacing < region.diagonal / 1e6)
}

internal spec fn allows_grid(region: Region, spacing: F64) -> Bool {
  allows_lines(region, spacing) and not (spacing < (region.area / 1e7).sqrt())
}

internal data Layout { lattice: Lattice, rings: Rings, period: Period }

internal fn Layout.new(region: Region, spacing: F64, angle: F64) -> Layout {
  claim if succeeds {
    result.lattice.shows(region.outline, region.holes, result.rings)
  }

  lattice = region.lattice().turned(angle)
  period = to_period(lattice, spacing)
  Layout { lattice, rings: lattice.rings(region.outline, region.holes), period }
}

// The spacing after rounding. Estimates use this one, so the rounding doesn't bias them.
internal fn Layout.spacing(self) -> F64 { F64(@period) * @lattice.unit }

// Returns teeth that are one spacing apart, and shifted by a fraction of that.
internal fn Layout.comb(self, shift: F64, width: Period) -> Comb {
  claim result.period == @period, result.width == width
  claim result.offset << 53 <= @period * to_steps(shift) < (result.offset + 1) << 53

  Comb { offset: Int((i128(@period) * to_steps(shift)) >> 53), period: @period, width }
}

internal fn to_period(lattice: Lattice, size: F64) -> Period {
  units = (size / lattice.unit).round().to_int(min_period, max_period)
  units else {
    (least, most) = (F64(min_period) * lattice.unit, F64(max_period) * lattice.unit)
    fail Problem.bad_size(size, least, most)
  }
}
