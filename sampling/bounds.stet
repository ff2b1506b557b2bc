// Finds which of many shapes may meet another, without trying them all. The boxes around them lie
// at any angle, since upright ones around long, slanted strips would all overlap.

import sorted { select_nth }
import ./point { Point }

// An item that's this many times the average size is kept apart from the rest.
const far_longer = 16.0

// A unit vector.
data Direction { cos: F64, sin: F64 }

fn Direction.sideways(self) -> Direction { Direction { cos: -@sin, sin: @cos } }

fn Direction.dot(self, x: F64, y: F64) -> F64 { x * @cos + y * @sin }

// How far something reaches in one direction.
data Extent { low: F64, high: F64 }

fn Extent.length(self) -> F64 { @high - @low }

fn Extent.meets(self, other: Extent) -> Bool { @low <= other.high and other.low <= @high }

// How far some things reach together, and the sum of how far each one does.
data Spread { all: Extent = Extent { low: F64.infinity(), high: -F64.infinity() }, sum: F64 = 0.0 }

fn Spread.add(edit self, extent: Extent) {
  if extent.low < @all.low { @all.low = extent.low }
  if extent.high > @all.high { @all.high = extent.high }
  @sum += extent.length()
}

// How many of them a cut passes through, on average.
fn Spread.crowding(self) -> F64 { @sum / @all.length() }

// A box at any angle.
internal type Bounds { axis: Direction, along: Extent, across: Extent }

// Returns a box that lies along a shape's longest side, and has a margin all around the shape. The
// margin has to cover the rounding of its coordinates too.
internal fn Bounds.around(corners: [Point], margin: F64) -> Bounds {
  var axis = Direction { cos: 1.0, sin: 0.0 }, longest = 0.0
  for i, to in corners {
    from = corners[(i + 1) % corners.size]
    length = ((to.x - from.x).powi(2) + (to.y - from.y).powi(2)).sqrt()
    if length > max(longest, margin) {
      axis = Direction { cos: (to.x - from.x) / length, sin: (to.y - from.y) / length }
      longest = length
    }
  }

  var along = Spread {}, across = Spread {}
  for corner in corners {
    along.add(point_extent(corner, axis, margin))
    across.add(point_extent(corner, axis.sideways(), margin))
  }

  Bounds { axis, along: along.all, across: across.all }
}

fn point_extent(point: Point, direction: Direction, margin: F64) -> Extent {
  at = direction.dot(point.x, point.y)
  Extent { low: at - margin, high: at + margin }
}

fn Bounds.extent(self, direction: Direction) -> Extent {
  cos = @axis.dot(direction.cos, direction.sin)
  sin = @axis.sideways().dot(direction.cos, direction.sin)
  half = (cos.abs() * @along.length() + sin.abs() * @across.length()) / 2.0
  Extent { low: @middle(direction) - half, high: @middle(direction) + half }
}

fn Bounds.middle(self, direction: Direction) -> F64 {
  cos = @axis.dot(direction.cos, direction.sin)
  sin = @axis.sideways().dot(direction.cos, direction.sin)
  (cos * (@along.low + @along.high) + sin * (@across.low + @across.high)) / 2.0
}

// If two boxes are apart, a side of one of them shows it.
fn Bounds.meets(self, other: Bounds) -> Bool { @is_faced_by(other) and other.is_faced_by(self) }

fn Bounds.is_faced_by(self, other: Bounds) -> Bool {
  @across.meets(other.extent(@axis.sideways())) and @along.meets(other.extent(@axis))
}

// Each node is followed by its two parts, and then end is the next node. A leaf holds one item.
// A node's rank is the lowest of its items'.
data Node<T> { bounds: Bounds, end: Int, rank: Int, item: T? }

internal type BoundsTree<T> { nodes: List<Node<T>> }

// A search can pass over all the items from some rank up, however many of them are in its way.
internal fn BoundsTree.new<T: Plain>(
  take items: List<(Bounds, T)>,
  rank_of: fn(T) -> Int,
) -> BoundsTree<T> {
  var nodes = List<Node<T>>()
  if not items.is_empty() { add_nodes(edit nodes, edit items, rank_of) }
  BoundsTree { nodes }
}

// allow(deep-input): each level halves the items, or parts those of very different lengths.
fn add_nodes<T: Plain>(
  edit nodes: List<Node<T>>,
  edit items: [(Bounds, T)],
  rank_of: fn(T) -> Int,
) {
  require items.size > 0

  claim terminates

  at = nodes.size
  if items is [(bounds, item)] {
    nodes.push(Node { bounds, end: at + 1, rank: rank_of(item), item })
    return
  }

  longest = items.max_by(((bounds, _)) => bounds.along.length()) else panic("there are items")
  axis = longest.0.axis
  var along = Spread {}, across = Spread {}
  for (bounds, _) in items {
    along.add(bounds.extent(axis))
    across.add(bounds.extent(axis.sideways()))
  }

  bounds = Bounds { axis, along: along.all, across: across.all }
  nodes.push(Node { bounds, end: at, rank: 0, item: none })

  // A few long items would stretch all the boxes around the short ones, as a tangle's edges do
  // among its pieces. Without those, the cut goes where it's likely to pass through fewer items.
  limit = far_longer * (along.sum + across.sum) / F64(items.size)
  var cut = if longest.0.along.length() > limit { put_first_over(edit items, limit) } else { 0 }
  if not (0 < cut < items.size) {
    direction = if along.crowding() < across.crowding() { axis } else { axis.sideways() }
    cut = items.size / 2
    select_nth(edit items, cut, (a, b) => a.0.middle(direction) < b.0.middle(direction))
  }

  add_nodes(edit nodes, edit items[..cut], rank_of)
  second = nodes.size
  add_nodes(edit nodes, edit items[cut..], rank_of)
  nodes[at].end = nodes.size
  nodes[at].rank = min(nodes[at + 1].rank, nodes[second].rank)
}

// Moves the items that are longer than a limit to the front, and returns how many there are.
fn put_first_over<T>(edit items: [(Bounds, T)], limit: F64) -> Int {
  var count = 0
  for i in 0..items.size {
    if items[i].0.along.length() > limit {
      items.swap(i, count)
      count += 1
    }
  }

  count
}

// Returns the items below a rank whose boxes meet another, in no particular order.
internal fn BoundsTree.meeting<T: Plain>(self, bounds: Bounds, below: Int) -> List<T> {
  @search(node => node.rank < below and node.bounds.meets(bounds))
}

// Returns all those whose boxes would hold a point if they were a margin larger. It's much quicker.
internal fn BoundsTree.near<T: Plain>(self, point: Point, margin: F64) -> List<T> {
  @search(node => {
    bounds = node.bounds
    bounds.across.meets(point_extent(point, bounds.axis.sideways(), margin))
      and bounds.along.meets(point_extent(point, bounds.axis, margin))
  })
}

fn BoundsTree.search<T: Plain>(self, is_wanted: fn(Node<T>) -> Bool) -> List<T> {
  var found = List<T>(), at = 0
  while @nodes.get(at) is some(node) {
    if is_wanted(node) {
      if node.item is some(item) { found.push(item) }
      at += 1
    } else {
      at = node.end
    }
  }

  found
}
