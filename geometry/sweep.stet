// Cuts a region into trapezoids, by moving a level line up across it and keeping the edges that it
// meets in order. The line stops at each corner and each intersection, and deals only with the
// edges that change places there.

import ./edges { Edge, Node }
import ./rings { Rings }
import ./trapezoids { Rung, Trapezoid }

// The height of a corner, and some way above it. An edge that's nearly level can cross many others
// within a unit, which one float couldn't keep in order.
data Height { corner: Int, above: F64 = 0.0 }

fn Height.v(self) -> F64 { F64(@corner) + @above }

// An edge that isn't level. Ring 0 is the outline.
type Side { edge: Edge, ring: Int, slope: F64 }

fn Side.u_at(self, height: Height) -> F64 {
  F64(@edge.from.u) + @slope * (F64(height.corner - @edge.from.v) + height.above)
}

// The bottom or the top of a side.
data End { node: Node, side: Int }

// A side that the line meets, and the gap to its right. A gap's depth is the number of holes that
// it's in, plus one if it's outside the outline. So the region is where that's 0.
type Gap { side: Int, ring: Int, depth: Int, since: Height }

// Two neighboring sides, and where they change places.
data Intersection { at: Height, left: Int, right: Int }

fn is_lower(a: Intersection, b: Intersection) -> Bool {
  a.at.corner < b.at.corner or (a.at.corner == b.at.corner and a.at.above < b.at.above)
}

type Sweep {
  sides: List<Side>,
  // The heights of all the corners, and how many of them the line has reached.
  heights: List<Int>,
  reached: Int = 0,
  now: Height = Height { corner: 0 },
  // From left to right. For each side, places has its index here while the line meets it.
  gaps: List<Gap> = [],
  places: List<Int?>,
  // Some of these may no longer be neighbors.
  intersections: Heap<Intersection> = Heap(),
  finished: List<Trapezoid> = [],
}

// The trapezoids don't overlap. Each goes on up for as long as it's between the same two sides, so
// there are one or two for each corner and each intersection.
pub fn visit_trapezoids(rings: Rings, visit: fn(Trapezoid)) {
  var sides = sides_of(rings.outline, 0)
  for i, hole in rings.holes { sides.append(sides_of(hole, i + 1)) }

  var ends = List<End>()
  for i, side in sides {
    ends.extend([End { node: side.edge.from, side: i }, End { node: side.edge.to, side: i }])
  }

  ends.sort_by_int(end => end.node.v)
  var heights = ends.map(end => Int(end.node.v))
  heights.dedup()

  places = List<Int?>.filled(sides.size, none)
  var sweep = Sweep { sides, heights, places }, next = 0
  while ends.get(next) is some(first) {
    (v, ring, start) = (first.node.v, sweep.sides[first.side].ring, next)
    while ends.get(next) is some(end) and end.node.v == v and sweep.sides[end.side].ring == ring {
      next += 1
    }

    // A closed ring's sides end in pairs, at one corner or at both ends of a level stretch.
    ends[start..next].sort_with((a, b) => a.node.u < b.node.u)
    sweep.rise_to(v)
    for i in start..next by 2 { sweep.join(ends[i].side, ends[i + 1].side) }

    for piece in sweep.finished { visit(piece) }
    sweep.finished.clear()
  }
}

fn sides_of(edges: [Edge], ring: Int) -> List<Side> {
  edges.filter(edge => edge.from.v < edge.to.v).map(edge => {
    Side { edge, ring, slope: F64(edge.to.u - edge.from.u) / F64(edge.to.v - edge.from.v) }
  })
}

// Takes the line up to the next corner's height, unless it's there already.
fn Sweep.rise_to(edit self, v: Int) {
  if @reached > 0 and @now.corner == v { return }

  while @intersections.peek() is some(intersection) and intersection.at.corner < v {
    Intersection { at, left, right } =
      @intersections.pop(is_lower) else panic("there's a first one")
    if @places[left] is some(place) and @places[right] == place + 1 {
      @now.above = max(@now.above, at.above)
      @shift(place, place + 1)
    }
  }

  @now = Height { corner: v }
  @reached += 1
}

// Takes two sides of a ring that each begin or end on the line, from left to right.
fn Sweep.join(edit self, a: Int, b: Int) {
  match (@places[a], @places[b]) {
    (none, none) => @insert(a, b)
    (some(place), none) => @replace(place, b)
    (none, some(place)) => @replace(place, a)
    (some(one), some(other)) => @remove(min(one, other), max(one, other))
  }
}

// Both sides go in where the first begins, with nothing between them, and then the second moves on.
fn Sweep.insert(edit self, first: Int, second: Int) {
  Side { ring, slope, .. } = @sides[first]
  u = @sides[first].u_at(@now)
  place = @gaps.partition_point(gap => {
    (@sides[gap.side].u_at(@now), @sides[gap.side].slope) < (u, slope)
  })

  // Along the line, a ring's sides go into it and out of it by turns.
  step = match @gaps[..place].find_last_where(gap => gap.ring == ring) {
    some(last) => @depth_before(last) - @gaps[last].depth
    none => if ring == 0 { -1 } else { 1 }
  }

  @cut(place - 1)
  depth = @depth_before(place)
  @gaps.insert(place, Gap { side: second, ring, depth, since: @now })
  @gaps.insert(place, Gap { side: first, ring, depth: depth + step, since: @now })
  @renumber(place)
  @watch(place - 1)
  @settle(place + 1)
}

fn Sweep.replace(edit self, place: Int, side: Int) {
  @cut(place - 1)
  @cut(place)
  @places[@gaps[place].side] = none
  @places[side] = place
  @gaps[place].side = side
  @settle(place)
}

fn Sweep.remove(edit self, left: Int, right: Int) {
  @shift(left, right - 1)
  for place in right - 2..=right { @cut(place) }
  for gap in @gaps[right - 1..=right] { @places[gap.side] = none }
  @gaps.remove_range(right - 1, right + 1)
  @renumber(right - 1)
  @watch(right - 2)
}

fn Sweep.renumber(edit self, from: Int) {
  for place in from..@gaps.size { @places[@gaps[place].side] = place }
}

// Moves a new side past those that a level edge on the way to it crosses.
fn Sweep.settle(edit self, from: Int) {
  u = @u_of(from, @now)
  var to = from
  while to > 0 and u < @u_of(to - 1, @now) { to -= 1 }
  if to == from {
    while to + 1 < @gaps.size and @u_of(to + 1, @now) < u { to += 1 }
  }

  @shift(from, to)
}

// Moves a side to another place, and watches each pair that this makes neighbors.
fn Sweep.shift(edit self, from: Int, to: Int) {
  for place in from..to { @swap(place) }
  for place in reverse to..from { @swap(place) }

  if from < to { @watch(from - 1) }
  @watch(to - 1)
  @watch(to)
  if to < from { @watch(from) }
}

// Swaps a side with the next. Only the depth between them can change.
fn Sweep.swap(edit self, place: Int) {
  for near in place - 1..=place + 1 { @cut(near) }
  (left, right) = (@gaps[place], @gaps[place + 1])
  depth = if left.ring == right.ring {
    left.depth
  } else {
    @depth_before(place) + right.depth - left.depth
  }

  @gaps[place] = Gap { ..right, depth }
  @gaps[place + 1] = Gap { ..left, depth: right.depth }
  @places[right.side] = place
  @places[left.side] = place + 1
}

// Ends a gap's trapezoid at the line, since one of its sides is about to change.
fn Sweep.cut(edit self, place: Int) {
  if place < 0 { return }

  since = replace(edit @gaps[place].since, @now)
  if @gaps[place].depth == 0 and since.v() < @now.v() {
    @finished.push(Trapezoid { bottom: @rung(place, since), top: @rung(place, @now) })
  }
}

// Notes where a side and the next will cross, if they do. It goes by their order where the first
// one ends, so rounding can't make them cross back.
fn Sweep.watch(edit self, place: Int) {
  if place < 0 or place + 1 >= @gaps.size { return }

  (left, right) = (@gaps[place].side, @gaps[place + 1].side)
  (a, b) = (@sides[left], @sides[right])
  top = min(a.edge.to.v, b.edge.to.v)
  if top <= @now.corner or width_at(a, b, top) >= 0.0 { return }

  // They've crossed by the first corner at which they're out of order.
  next = @reached + @heights[@reached..].partition_point(v => v < top and width_at(a, b, v) >= 0.0)
  (low, high) = (@heights[next - 1], @heights[next])
  apart = max(width_at(a, b, low), 0.0)
  at = Height { corner: low, above: F64(high - low) * (apart / (apart - width_at(a, b, high))) }
  @intersections.push(Intersection { at, left, right }, is_lower)
}

fn Sweep.depth_before(self, place: Int) -> Int {
  if place == 0 { 1 } else { @gaps[place - 1].depth }
}

fn Sweep.u_of(self, place: Int, height: Height) -> F64 { @sides[@gaps[place].side].u_at(height) }

fn Sweep.rung(self, place: Int, height: Height) -> Rung {
  Rung { v: height.v(), left: @u_of(place, height), right: @u_of(place + 1, height) }
}

fn width_at(left: Side, right: Side, corner: Int) -> F64 {
  right.u_at(Height { corner }) - left.u_at(Height { corner })
}
