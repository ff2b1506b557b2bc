// Finds which of many shapes may meet another, without trying them all. The boxes around them lie
// at any angle, since upright ones around long, slanted strips would all overlap.

import math
import sorted { select_nth }
import ./point { Point }

// A unit vector.
data Direction { cos: F64, sin: F64 }

fn Direction.sideways(self) -> Direction { Direction { cos: -@sin, sin: @cos } }

fn Direction.dot(self, x: F64, y: F64) -> F64 { x * @cos + y * @sin }

// How far something reaches in one direction.
data Extent { low: F64, high: F64 }

fn Extent.length(self) -> F64 { @high - @low }

fn Extent.meets(self, other: Extent) -> Bool { @low <= other.high and other.low <= @high }

fn extent_of<T>(items: [T], extent: fn(T) -> Extent) -> Extent {
  var all = Extent { low: F64.infinity(), high: -F64.infinity() }
  for item in items {
    Extent { low, high } = extent(item)
    all = Extent { low: min(all.low, low), high: max(all.high, high) }
  }

  all
}

// A box at any angle.
internal type Bounds { axis: Direction, along: Extent, across: Extent }

// Returns a box that lies along a shape's longest side, and has a margin all around the shape. The
// margin has to cover the rounding of its coordinates too.
internal fn Bounds.around(corners: [Point], margin: F64) -> Bounds {
  var axis = Direction { cos: 1.0, sin: 0.0 }, longest = 0.0
  for i, to in corners {
    from = corners[(i + 1) % corners.size]
    length = (to.x - from.x).hypot(to.y - from.y)
    if length > max(longest, margin) {
      axis = Direction { cos: (to.x - from.x) / length, sin: (to.y - from.y) / length }
      longest = length
    }
  }

  Bounds {
    axis,
    along: extent_of(corners, corner => point_extent(corner, axis, margin)),
    across: extent_of(corners, corner => point_extent(corner, axis.sideways(), margin)),
  }
}

fn point_extent(point: Point, direction: Direction, margin: F64) -> Extent {
  at = direction.dot(point.x, point.y)
  Extent { low: at - margin, high: at + margin }
}

fn Bounds.extent(self, direction: Direction) -> Extent {
  cos = @axis.dot(direction.cos, direction.sin)
  sin = @axis.sideways().dot(direction.cos, direction.sin)
  (a, b, c, d) = (cos * @along.low, cos * @along.high, sin * @across.low, sin * @across.high)
  Extent { low: min(a, b) + min(c, d), high: max(a, b) + max(c, d) }
}

// If two boxes are apart, a side of one of them shows it.
fn Bounds.meets(self, other: Bounds) -> Bool { @is_faced_by(other) and other.is_faced_by(self) }

fn Bounds.is_faced_by(self, other: Bounds) -> Bool {
  @across.meets(other.extent(@axis.sideways())) and @along.meets(other.extent(@axis))
}

// Each node is followed by its two halves, and then end is the next node. A leaf holds one item.
data Node<T> { bounds: Bounds, end: Int, item: T? }

internal type BoundsTree<T> { nodes: List<Node<T>> }

internal fn BoundsTree.new<T: Plain>(take items: List<(Bounds, T)>) -> BoundsTree<T> {
  var nodes = List<Node<T>>()
  if not items.is_empty() { add_nodes(edit nodes, edit items) }
  BoundsTree { nodes }
}

// allow(deep-input): each level halves the items.
fn add_nodes<T: Plain>(edit nodes: List<Node<T>>, edit items: [(Bounds, T)]) {
  require items.size > 0

  claim terminates

  at = nodes.size
  if items is [(bounds, item)] {
    nodes.push(Node { bounds, end: at + 1, item })
    return
  }

  longest = items.max_by(((bounds, _)) => bounds.along.length()) else panic("there are items")
  axis = longest.0.axis
  along = extent_of(items, ((bounds, _)) => bounds.extent(axis))
  across = extent_of(items, ((bounds, _)) => bounds.extent(axis.sideways()))
  nodes.push(Node { bounds: Bounds { axis, along, across }, end: at, item: none })

  // The cut goes where it's likely to pass through fewer items.
  is_along = crowding(items, axis, along) < crowding(items, axis.sideways(), across)
  direction = if is_along { axis } else { axis.sideways() }
  half = items.size / 2
  select_nth(edit items, half, (a, b) => a.0.middle(direction) < b.0.middle(direction))
  add_nodes(edit nodes, edit items[..half])
  add_nodes(edit nodes, edit items[half..])
  nodes[at].end = nodes.size
}

fn crowding<T>(items: [(Bounds, T)], direction: Direction, all: Extent) -> F64 {
  math.sum_of(items, ((bounds, _)) => bounds.extent(direction).length()) / all.length()
}

fn Bounds.middle(self, direction: Direction) -> F64 {
  extent = @extent(direction)
  (extent.low + extent.high) / 2.0
}

// Returns the items whose boxes meet another, in no particular order.
internal fn BoundsTree.meeting<T: Plain>(self, bounds: Bounds) -> List<T> {
  @search(other => other.meets(bounds))
}

// The same for the boxes that would hold a point if they were a margin larger. It's much quicker.
internal fn BoundsTree.near<T: Plain>(self, point: Point, margin: F64) -> List<T> {
  @search(bounds => {
    bounds.across.meets(point_extent(point, bounds.axis.sideways(), margin))
      and bounds.along.meets(point_extent(point, bounds.axis, margin))
  })
}

fn BoundsTree.search<T: Plain>(self, is_wanted: fn(Bounds) -> Bool) -> List<T> {
  var found = List<T>(), at = 0
  while @nodes.get(at) is some(node) {
    if is_wanted(node.bounds) {
      if node.item is some(item) { found.push(item) }
      at += 1
    } else {
      at = node.end
    }
  }

  found
}
