// Decides how high a region's strips are, and which way they run.
//
// A region keeps its edges in level strips, and a question about a point goes through all those in
// its strip. Along a straight road, or across many ditches, that's most of them. So this looks for
// a direction in which the strips hold few, going by the map and not by the way that it faces.

import math
import ../geometry/comb { Comb }
import ../geometry/edges { Edge, Node }
import ../geometry/rings { Rings }
import ../geometry/travel { Travel, travels_of }

// With this few edges to a strip, looking for a better angle would take longer than it saves.
const few_edges = 256.0

// Once it's looking, it goes on until there are this few.
const very_few_edges = 16.0

// In radians. The search starts with eight directions this far apart, and ends at the finest step.
const coarse_step = 0.4
const finest_step = 1e-5

// Returns a comb with a tooth for each strip. A strip is as high as the average edge, so the strips
// hold about two copies of each edge in all. The search for an angle foresees this height by
// strip_height, so change the two together.
internal fn comb_for(rings: Rings) -> Comb {
  claim result.width == result.period

  rises = travels_of(rings).map(travel => i128(travel.rise))
  height = Int(rises.sum() / rises.size) + 1
  Comb { offset: 0, period: height, width: height }
}

// Returns the angle to turn a lattice by, or none unless that's much quicker. Round coordinates
// give an exact area if it's left level.
internal fn better_angle(rings: Rings) -> F64? {
  travels = travels_of(rings)
  if F64(travels.size) <= few_edges { return none }

  census = Census(rings, travels)
  level = census.try_angle(0.0)
  if level.edges <= few_edges { return none }

  grain = grain_of(travels)
  var best = copy level
  for i in 0..8 { census.improve(edit best, grain + F64(i) * coarse_step) }

  // The nearer a strip comes to the direction of some ditches, the fewer of them it crosses.
  var step = coarse_step / 2.0
  while step >= finest_step {
    for angle in [best.angle - step, best.angle + step] { census.improve(edit best, angle) }
    step /= 2.0
  }

  if best.edges < level.edges / 2.0 { best.angle } else { none }
}

// The direction that the edges mostly run in. Doubling their angles makes opposite ones agree.
fn grain_of(travels: [Travel]) -> F64 {
  var cos = 0.0, sin = 0.0
  for travel in travels.filter(travel => travel != Travel { run: 0, rise: 0 }) {
    (run, rise) = (F64(travel.run), F64(travel.rise))
    cos += (run * run - rise * rise) / travel.length()
    sin += 2.0 * run * rise / travel.length()
  }

  sin.atan2(cos) / 2.0
}

// How many edges a question would go through, on average, with the strips at an angle.
data Trial { angle: F64, edges: F64 }

// The outline's edges come first. Each edge has a share of the questions that will be asked.
type Census { edges: List<Edge>, outline_size: Size, shares: List<F64> }

// Half of the questions are taken to be at corners, and half at crossings, which go by length.
fn Census.new(rings: Rings, travels: [Travel]) -> Census {
  lengths = travels.map(travel => travel.length() + 1.0)
  total = math.sum(lengths)
  Census {
    edges: rings.edges(),
    outline_size: rings.outline.size,
    shares: lengths.map(length => (1.0 / F64(lengths.size) + length / total) / 2.0),
  }
}

fn Census.improve(self, edit best: Trial, angle: F64) {
  if best.edges <= very_few_edges { return }

  trial = @try_angle(angle)
  if trial.edges < best.edges { best = trial }
}

// Counts the edges in each strip, without dealing them out.
fn Census.try_angle(self, angle: F64) -> Trial {
  spans = @spans_at(angle)
  (bottom, top) = @outline_span(spans)
  per_unit = 1.0 / strip_height(spans, bottom, top)
  last = ((top - bottom) * per_unit).to_int() else panic("there are fewer strips than edges")

  // How many more edges each strip has than the one below, and its share of the questions.
  var more = List.filled(last + 2, 0), asked = List.filled(last + 1, 0.0)
  for i, (low, high) in spans {
    if high < bottom or top < low { continue }
    first = ((low - bottom) * per_unit).to_int_clamped(0, last)
    end = ((high - bottom) * per_unit).to_int_clamped(0, last) + 1
    more[first] += 1
    more[end] -= 1
    asked[(first + end - 1) / 2] += @shares[i]
  }

  var held = 0, edges = 0.0
  for strip, share in asked {
    held += more[strip]
    edges += share * F64(held)
  }

  Trial { angle, edges }
}

// Returns each edge's lowest and highest v, on the lattice as it would be at an angle.
fn Census.spans_at(self, angle: F64) -> List<(F64, F64)> {
  (cos, sin) = (angle.cos(), angle.sin())
  @edges.map(edge => {
    (a, b) = (height_of(edge.from, cos, sin), height_of(edge.to, cos, sin))
    if a <= b { (a, b) } else { (b, a) }
  })
}

fn Census.outline_span(self, spans: [(F64, F64)]) -> (F64, F64) {
  var (bottom, top) = spans[0]
  for (low, high) in spans[..@outline_size] { (bottom, top) = (min(bottom, low), max(top, high)) }
  (bottom, top)
}

// This has to agree with comb_for, to within rounding, or the search would judge other strips
// than the region gets. Calling that would take rounding the whole map again for each angle.
fn strip_height(spans: [(F64, F64)], bottom: F64, top: F64) -> F64 {
  rise = math.sum_of(spans, ((low, high)) => high.clamp(bottom, top) - low.clamp(bottom, top))
  rise / F64(spans.size) + 1.0
}

fn height_of(node: Node, cos: F64, sin: F64) -> F64 { F64(node.v) * cos - F64(node.u) * sin }
