// Finds which of many shapes may meet another, without trying them all. The boxes around them lie
// at any angle, since upright ones around long, slanted strips would all overlap.

import ./point { Point }

// An item that's this many times the average size is kept apart from the rest.
const far_longer = 16.0

// Cutting this few would take longer than trying each one.
const few_items = 6

// A unit vector.
data Direction { cos: F64, sin: F64 }

fn Direction.sideways(self) -> Direction { Direction { cos: -@sin, sin: @cos } }

fn Direction.dot(self, x: F64, y: F64) -> F64 { x * @cos + y * @sin }

// How far something reaches in one direction.
data Extent { low: F64, high: F64 }

fn Extent.length(self) -> F64 { @high - @low }

fn Extent.meets(self, other: Extent) -> Bool { @low <= other.high and other.low <= @high }

fn Extent.middle(self) -> F64 { (@low + @high) / 2.0 }

const nowhere = Extent { low: F64.infinity(), high: -F64.infinity() }

fn Extent.take_in(edit self, other: Extent) {
  @low = if other.low < @low { other.low } else { @low }
  @high = if other.high > @high { other.high } else { @high }
}

// A box at any angle.
internal type Bounds { axis: Direction, along: Extent, across: Extent }

// Returns a box that lies along a shape's longest side, and has a margin all around the shape. The
// margin has to cover the rounding of its coordinates too.
internal fn Bounds.around(corners: [Point], margin: F64) -> Bounds {
  var axis = Direction { cos: 1.0, sin: 0.0 }, longest = 0.0
  for i, to in corners {
    from = corners[(i + 1) % corners.size]
    length = ((to.x - from.x).powi(2) + (to.y - from.y).powi(2)).sqrt()
    if length > max(longest, margin) {
      axis = Direction { cos: (to.x - from.x) / length, sin: (to.y - from.y) / length }
      longest = length
    }
  }

  var along = nowhere, across = nowhere
  for corner in corners {
    along.take_in(point_extent(corner, axis, margin))
    across.take_in(point_extent(corner, axis.sideways(), margin))
  }

  Bounds { axis, along, across }
}

fn point_extent(point: Point, direction: Direction, margin: F64) -> Extent {
  at = direction.dot(point.x, point.y)
  Extent { low: at - margin, high: at + margin }
}

fn Bounds.extent(self, direction: Direction) -> Extent {
  cos = @axis.dot(direction.cos, direction.sin)
  sin = @axis.sideways().dot(direction.cos, direction.sin)
  middle = cos * @along.middle() + sin * @across.middle()
  half = (cos.abs() * @along.length() + sin.abs() * @across.length()) / 2.0
  Extent { low: middle - half, high: middle + half }
}

// If two boxes are apart, a side of one of them shows it.
fn Bounds.meets(self, other: Bounds) -> Bool { @is_faced_by(other) and other.is_faced_by(self) }

fn Bounds.is_faced_by(self, other: Bounds) -> Bool {
  @across.meets(other.extent(@axis.sideways())) and @along.meets(other.extent(@axis))
}

// Each branch is followed by its parts, and then end is the next branch. A leaf holds one item.
// A branch's rank is the lowest of its items'.
data Branch<T> { bounds: Bounds, end: Int, rank: Int, item: T? }

internal type BoundsTree<T> { branches: List<Branch<T>> }

// A search can pass over all the items from some rank up, however many of them are in its way.
internal fn BoundsTree.new<T: Plain>(
  take items: List<(Bounds, T)>,
  rank_of: fn(T) -> Int,
) -> BoundsTree<T> {
  var branches = List<Branch<T>>()
  if not items.is_empty() { add_branches(edit branches, edit items, rank_of) }
  BoundsTree { branches }
}

// allow(deep-input): each level about halves the items, how far they spread or how long they are.
fn add_branches<T: Plain>(
  edit branches: List<Branch<T>>,
  edit items: [(Bounds, T)],
  rank_of: fn(T) -> Int,
) {
  require items.size > 0

  claim terminates

  at = branches.size
  longest = items.max_by(((bounds, _)) => bounds.along.length()) else panic("there are items")
  (axis, most) = (longest.0.axis, longest.0.along.length())
  var all = Group {}, size = 0.0, center = (0.0, 0.0), rank = Int.max_value()
  share = 1.0 / F64(items.size)
  for (bounds, item) in items {
    (along, across) = (bounds.extent(axis), bounds.extent(axis.sideways()))
    all.add(along, across)
    rank = min(rank, rank_of(item))
    size += share * (along.length() + across.length())
    center = (center.0 + share * along.middle(), center.1 + share * across.middle())
  }

  bounds = Bounds { axis, along: all.along, across: all.across }
  branches.push(Branch { bounds, end: at, rank, item: none })

  if items.size <= few_items {
    for (own, item) in items {
      branches.push(Branch { bounds: own, end: branches.size + 1, rank: rank_of(item), item })
    }
  } else {
    // A few long items would stretch all the boxes around the short ones, as a tangle's edges do
    // among its pieces.
    var cut = if most > far_longer * size {
      put_first(edit items, each => each.along.length() > far_longer * size)
    } else {
      (direction, middle) = better_cut(items, axis, center)
      put_first(edit items, each => each.extent(direction).middle() < middle)
    }

    if not (0 < cut < items.size) { cut = items.size / 2 }
    add_branches(edit branches, edit items[..cut], rank_of)
    add_branches(edit branches, edit items[cut..], rank_of)
  }

  branches[at].end = branches.size
}

// Of the two cuts through the center, returns the one that leaves smaller boxes. That parts slivers
// on opposite sides of a hole, whose boxes would be in the way of all that's in it.
fn better_cut<T>(items: [(Bounds, T)], axis: Direction, center: (F64, F64)) -> (Direction, F64) {
  var ends = [Group {}; 2], sides = [Group {}; 2]
  for (bounds, _) in items {
    (along, across) = (bounds.extent(axis), bounds.extent(axis.sideways()))
    ends[Int(along.middle() < center.0)].add(along, across)
    sides[Int(across.middle() < center.1)].add(along, across)
  }

  if ends[0].cost() + ends[1].cost() < sides[0].cost() + sides[1].cost() {
    (axis, center.0)
  } else {
    (axis.sideways(), center.1)
  }
}

// How far some items reach, and how many there are.
data Group { along: Extent = nowhere, across: Extent = nowhere, count: F64 = 0.0 }

fn Group.add(edit self, along: Extent, across: Extent) {
  @along.take_in(along)
  @across.take_in(across)
  @count += 1.0
}

// A cut that leaves one side empty is no use.
fn Group.cost(self) -> F64 {
  if @count == 0.0 { F64.infinity() } else { @count * @along.length() * @across.length() }
}

// Moves the items that pass a test to the front, and returns how many there are.
fn put_first<T>(edit items: [(Bounds, T)], passes: fn(Bounds) -> Bool) -> Int {
  var count = 0
  for i in 0..items.size {
    // Swapping either way is quicker than a branch that can't be predicted.
    is_first = passes(items[i].0)
    items.swap(i, count)
    count += Int(is_first)
  }

  count
}

// Returns the items below a rank whose boxes meet another, in no particular order.
internal fn BoundsTree.meeting<T: Plain>(self, bounds: Bounds, below: Int) -> List<T> {
  @search(branch => branch.rank < below and branch.bounds.meets(bounds))
}

// Returns all those whose boxes would hold a point if they were a margin larger. It's much quicker.
internal fn BoundsTree.near<T: Plain>(self, point: Point, margin: F64) -> List<T> {
  @search(branch => {
    bounds = branch.bounds
    bounds.across.meets(point_extent(point, bounds.axis.sideways(), margin))
      and bounds.along.meets(point_extent(point, bounds.axis, margin))
  })
}

fn BoundsTree.search<T: Plain>(self, is_wanted: fn(Branch<T>) -> Bool) -> List<T> {
  var found = List<T>(), at = 0
  while @branches.get(at) is some(branch) {
    if is_wanted(branch) {
      if branch.item is some(item) { found.push(item) }
      at += 1
    } else {
      at = branch.end
    }
  }

  found
}
