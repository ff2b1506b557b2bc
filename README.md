# survey

This Stet package measures things that are too large or too intricate to measure whole, such as the
ditches in a field, the thickets in a forest or the cells on a slide. It lays lines, points or counting
frames over your region at random. You count what they meet, and it turns your counts into an estimate
of length, area or number, with an error.

The first survey, below, is all that you need to begin. [Limits](#limits), [speed](#speed) and
[rounding](#rounding) are at the end, for looking up.

## A first survey

Add the package to your program with `stet add PATH_TO_THIS_FOLDER local/survey`. It uses no ports.
This program estimates the length of a ditch, in a field that has a pond:

```stet
import random
import local/survey { Estimate, Length, Lines, Placement, Point, Reading, Region }

fn main() {
  field = [Point(0.0, 0.0), Point(400.0, 0.0), Point(400.0, 300.0), Point(0.0, 300.0)]
  pond = [Point(250.0, 200.0), Point(350.0, 200.0), Point(300.0, 280.0)]
  region = Region(field, holes: [pond])
  ditch = [Point(20.0, 20.0), Point(180.0, 140.0), Point(380.0, 140.0)]  // It's 400 long.

  var rng = random.new(1), readings = List<Reading<Length>>()
  for _ in 0..10 {
    lines = Lines(region, :spacing(25.0), Placement.draw(edit rng))

    // In the field, you'd walk lines.segments and count the crossings yourself.
    crossings = lines.crossings(ditch).size
    readings.push(lines.record(crossings))
  }

  Console.print("{Estimate.of(readings)}")
}
```

It prints `428.0419990516093 ± 46.996453901767985 (standard error, from 10 placements)`.

Every survey has the same four steps:
1. **Make a region** from an outline and any holes, in a flat plane and any one unit.
2. **Lay a pattern** on it, at a random placement.
3. **Count** what the pattern meets, and `record` that as a reading.
4. **Repeat** with fresh placements, and give all the readings to `Estimate.of`.

Bad input fails with a `Problem`, which prints as a message.

The program in demo/ surveys a made-up forest in all three ways. Build it with
`stet build demo/main.stet -o tmp/demo`, and run `tmp/demo`, or `tmp/demo --svg > tmp/forest.svg` for
a picture.

## The three patterns

| To estimate | Lay | Visit | Record | Each one counts as |
|-|-|-|-|-|
| Length | `Lines(region, effort, placement)` | `.segments` | `.record(crossings)` | π/2 × spacing |
| Area | `Grid(region, effort, placement)` | `.points` | `.record(hits)` | spacing² |
| Number | `Frames(region, effort, placement, side: s)` | `.frames` | `.record(objects)` | (spacing / side)² |

- **A region** has an `area`, and says whether it `contains` a point.
- **The effort** is `:spacing(d)` or `:budget(n)`. A budget is the length of line, or the number of
  points or frames, that falls in the region on average. One placement may have more.
- **A placement** is three random numbers from 0 up to 1: `Placement(along, across, turn)`, or
  `Placement.draw(edit rng)`. Keep them to lay the same pattern again. Points and frames are fair
  with a turn of 0 too, but lines need a random one.
- **A path** is a list of points, and `lines.crossings(path)` finds where it crosses the segments.
- **Frames** tile the plane if you leave out `side`. `tally(objects)` gives each frame's count, and
  `credit(object)` says which frame counts one. An object is a point, so for one with a shape use
  `counting_point(shape)`.

## Counting in the field

The package counts by these rules, so follow them when you count by hand.

- **A path along an edge,** such as a shore or a boundary fence, is in the region. Count it once at
  each place where a segment ends on it.
- **A stretch of path that stays on a line** counts like a single point on it. It's crossed once if
  the path goes on to the other side, twice or not at all if it turns back, and once at most if the
  path begins or ends there.
- **An object on an edge** counts only if some of the region comes right up to it. So it counts on an
  ordinary edge, at a sharp corner, on a slit and where a seam between holes ends at the region. It
  doesn't where two holes abut, or on the outline where a lake was cut off.

**Some frames may hold none of the region.** Frames are kept along a seam where two holes abut, and where
a hole runs along the outline, even in open water. Nothing marks them, and they count nothing, so the
estimate is still right. But they waste a visit, and a map that's mostly abutting holes can get
thousands of times its budget. To avoid them, draw holes that abut as one ring, and cut a hole that's on
the outline out of the outline itself. Or let each hole reach past the seam or the outline by more than
a frame's diagonal.

## A path that's a little off the edge

A mapped path is never exactly on the edge that it follows, and whatever falls outside the region is
left out, even by a millimeter. So a pond's shore of 285, saved to the centimeter, measures about 143.
Say how accurate the path is, in the map's unit, and it measures 285:

```stet
crossings = lines.crossings(shore, tolerance: 0.01)
```

A crossing then also counts if it's no further than that from the nearest part of the region, measured
straight. It's given where the path meets the line, so it may not be on a segment. A line with no
segments never has a crossing. The default tolerance is 0.

**Choose the furthest that the path can be from the edge that it follows,** and not its usual error.
- For coordinates that were only rounded, take the step that they were rounded to, such as 0.01 for
  centimeters on a map in meters. If the region's corners were rounded too, take twice that.
- For a measured path, add its largest error to that of the region's edges.
- For a path that was simplified, add how far it may cut a corner.

**Too large a tolerance takes in things that are really outside,** such as a road just beyond the fence,
and the estimate comes out too high. Even a path that only leaves the region is followed until it's
that far from it. So give each path its own tolerance, and none to one that doesn't follow an edge.

## Estimates and their errors

Use fresh random numbers for each placement, and record every one, even if it missed the region or
found nothing.

- **`Estimate.of(readings)`** gives the mean as `value`. From two placements on, its `variation` has
  a `standard_deviation` and a `standard_error`. Lines that all have the same turn give no `variation`.
- **The readings have to be from one region,** and the first whose region isn't that of reading 0 is
  refused. Regions are the same if their outlines and holes have equal corners in the same order, even
  if they were made separately.
- **`estimate.interval(level)`** gives `low` and `high` at a level from 0.5 to 0.9999, or none if
  there's no error. It's the value plus and minus Student's t times the error, and never goes below 0.
  An estimate from n placements has n − 1 degrees of freedom.

**Rare finds can make an interval too narrow.** Student's t assumes that readings vary in a bell
shape. If most placements find nothing, or just the same few things, the error may come out far too
small, or even 0, which gives the value at both ends. A study's plan then asks for too little as well.
Probe more closely, or use more placements, until the counts really vary.

## A study of several strata

A forest is surveyed stand by stand. Adding the stands up by hand counts a road between two of them
twice, so make them the strata of one study.

```stet
import random
import local/survey { Length, Placement, Point, Reading, Region, Study }

fn main() {
  west = Region([Point(0.0, 0.0), Point(100.0, 0.0), Point(100.0, 100.0), Point(0.0, 100.0)])
  east = Region([Point(100.0, 0.0), Point(300.0, 0.0), Point(300.0, 100.0), Point(100.0, 100.0)])
  study = Study([west, east])

  // It's 300 long, and 60 of that is on the border.
  road = [Point(20.0, 20.0), Point(100.0, 20.0), Point(100.0, 80.0), Point(260.0, 80.0)]

  var rng = random.new(1), readings = List<Reading<Length>>()
  for stratum in 0..study.strata().size {
    for _ in 0..6 {
      lines = study.lines(stratum, :spacing(10.0), Placement.draw(edit rng))
      readings.push(lines.record(lines.crossings(road).size))
    }
  }

  total = study.total(readings)
  Console.print("{total}")
  if total.interval(0.95) is some(interval) { Console.print("95%: {interval}") }
  Console.print("For an error of 20, add {total.plan(20.0)}")
}
```

It prints:

```text
329.8672286269283 ± 37.793532269157865 (standard error, from 2 strata)
95%: 234.88389935324722 to 424.8505579006094
For an error of 20, add [0, 18]
```

- **`Study(regions)`** takes one or more strata, numbered from 0, and has their total `area`. They
  may lie apart, share edges or corners, or fill each other's holes. Two that share more than a
  millionth of the smaller one's area are refused.
- **`stratum_of(object)`** gives the first stratum that contains an object, or none.
- **`lines`, `grid` and `frames`** take a stratum's number, an effort and a placement, and lay what
  they would on that region alone. But those frames count only their stratum's objects, and those lines
  leave out a crossing that's in an earlier stratum, edges included.
- **A tolerance** applies to the earlier strata too, so give a path the same one in every stratum. A
  crossing that's within it of several strata is the first one's, even if it's inside a later one. A
  later stratum keeps a crossing if that line would have no segment in the earlier one.
- **`total(readings)`** takes one list of readings, in any order. Each belongs to the stratum whose
  region it's from, even if it was laid without the study. It refuses a reading from no stratum, then
  a placement that's repeated, even in another stratum, and then a stratum with no reading.
- **The total** has each stratum's estimate in `strata`, and their sum as `value`. Its
  `standard_error` is the root of the sum of their squared errors, or none if any stratum has none. It
  has an `interval` as an estimate does, with Welch and Satterthwaite's `degrees_of_freedom`.
- **`total.plan(wanted)`** gives the further placements that each stratum needs, at the same effort,
  to bring the standard error down to what's wanted. It takes each standard deviation as it stands,
  and adds one placement at a time where that helps most, in the lowest-numbered stratum on a tie.

### Counting on a border in the field

A border belongs to the lowest-numbered stratum that comes up to it. So take a map with the strata's
numbers, and wherever something is on a border, look at what's on the other side:

- **A lower-numbered stratum:** don't count it. That stratum's survey stands for it, even if none of
  its own lines or frames fell there.
- **A higher-numbered stratum, or no stratum:** count it. For a path along the border, that's once at
  each place where one of your segments ends on it. A lower-numbered stratum's pond or other hole
  isn't part of that stratum.

At a corner, count it only if yours is the lowest number that meets there. Go by an object's counting
point, and never count one that's across the border, even if it's inside your frame. The total can't
mend a count afterward, so if the program does the counting, lay the patterns with the study.

## What's proved, and what's tested

The proofs cover the calls that return. They're about the map, objects and paths after they're
[rounded](#rounding) to a fine lattice. Its unit is about 10⁻¹⁵ of the largest coordinate, and distances
in units are taken along its axes, which turn with each pattern.

These things are proved about patterns:
- **Segments and grid points** are on the placement's rows and columns, inside the outline, outside
  every hole, and more than 8 units from every edge. Each place in the pattern that's in the region and
  more than 9 units from every edge is kept, once.
- **A frame** is kept, once, if any of it is in the region or on its edge. One that's marked
  `is_whole` is all in the region.
- **A pattern** depends on nothing but its arguments, and the placement has no say in whether it's
  refused. A study lays or refuses it just as on the stratum's region alone.

These are proved about objects:
- **`contains`** never panics. It accepts a point that's inside the region by more than 9 units, and
  refuses one that's outside the outline, or inside one hole, by more than that. Except at a seam, it
  also accepts one that's on an edge, or out by up to 8 units.
- **`stratum_of`** names only a stratum that `contains` the object. That it finds the first, and
  misses none, is only tested.
- **`credit`** names a frame exactly when the object is in it, and either the frame is whole or the
  region `contains` the object. In a study, `stratum_of` has to name the frames' stratum too. No object
  is in two frames, even on a border or in two strata, and `tally` counts just what `credit` does.
- **A tiling** credits every object that the region `contains`, or that `stratum_of` gives its stratum.
  That rounding never puts such an object more than 32 units outside is assumed, and only tested.

These are proved about paths:
- **`crossings`** gives one point each time that a step of the path passes from one side of a segment
  to the other, to within rounding. A segment counts as going on for 32 units outside the region,
  unless its line runs along the edge. Without a tolerance, nothing counts that's more than 33 units
  from both the region and every edge.
- **A path that goes one way across the lines, or along them,** crosses no line twice, so long as it
  never heads back by more than 8 units. That a straight path is such a path after rounding is only
  tested, as is one that goes far outside the map.
- **A tolerance** is refused exactly when it's negative, infinite or not a number. It adds a crossing
  only on a line that has a segment, and only within that distance, and 32 units, of a place that the
  region `contains`. That it finds every crossing that's so near is only tested.
- **A study's lines** give the same crossings, less those that they judge to be an earlier stratum's.
  That they judge rightly, so that a border counts once, is only tested.

These are proved about estimates:
- **An estimate** is given exactly when there's a reading, all are from one region, and no two are
  from the same placement. It has an error exactly when there are at least two, and they aren't all
  lines in one direction. If the readings are all equal, it has their value, and any error is exactly 0.
- **A total** is given exactly when each reading is from a stratum, each stratum has one, and no two
  are from the same placement. Each stratum's estimate is `Estimate.of` its own readings. The total
  has an error and an interval exactly when all of those have an error, and a plan only then.
- **An interval** is refused exactly when its level isn't from 0.5 to 0.9999, and there's none without
  an error.
- **A plan** has a count for each stratum, none negative and at most a million in all. They're all 0
  if the error is already small enough.

Those proofs rest on four things that are only tested:
- **Rounding** to the lattice and back, including the turn and the spacing, should move a point by less
  than 4 units. The segments and points that you get are checked by exact arithmetic.
- **A seam** is where two rings come within 17 units of a point, or one doubles back there. An object or
  a path there should count just if some of the region comes up to it. The proofs don't rule out counting
  one where two holes abut, or missing an object in a sharp corner between rings.
- **Where a step of a path meets a line** is worked out in floats. The proofs take that answer as it
  is, and assume that it's never NaN.
- **The same region, placement or direction** has to be recognized in an estimate or a total. Regions
  are compared by a SHA-256 digest of their corners.

Everything else is only tested too:
- Estimates are right on average, and the standard error matches their real spread.
- A path along an edge is crossed once by each line that reaches it, and not at all where it has no
  region on either side, or where the line runs along it. A stretch on a line counts like one point.
- Areas, budgets, `counting_point`, `record`, totals, degrees of freedom and intervals are worked out
  rightly, and a plan reaches the wanted error by its rule.
- The right regions, spacings, sides and overlapping strata are refused, and a refusal names the right
  reading or stratum.
- No map is slow for the way that it faces or how far a hole sticks out. Tangled maps and refused
  studies are timed as well.

A few steps that can't fail unless there's a bug are checked at run time, by a panic, such as that every
corner fits on the lattice. So are indexes and overflow, where they aren't proved safe.

## Limits

Time and memory grow with the number of probes, and with the number of rows across the whole outline,
even empty ones. So the first two limits are on work, and apply to a budget's spacing too.
- Any pattern is refused if the diagonal of the upright box around the outline is more than a million
  spacings.
- Points and frames are also refused if the region's area is more than 10 million times the spacing
  squared. A budget of exactly 10 million is allowed.
- On a strip that's far narrower than a frame, a budget that would just tile it may be refused as
  overlapping. Giving the spacing works.
- A plan is refused if the total has no error, if what's wanted isn't a finite number above 0, or if it
  takes over a million placements.
- With counts in the thousands, rounding may give a plan's tie to the later stratum. The number of
  placements in all is still right.

NOTES.md has the ranges of coordinates and sizes, and the other fine points.

## Speed

These times are for maps with 200,000 corners in all: a coast with 5,000 lakes, or a study of 1,000
strata, whether they're blocks, slanted strips or rings.

| Work | Time |
|-|-|
| Making the region, or laying 5 million points or a million frames | 0.2 s |
| Laying 10 million frames, even on a plain field | 2 s, and 1.3 GB |
| Laying the finest lines that are allowed | 10 s, and 2 GB or more |
| `contains` | 2 µs, or ten times that on a seam |
| Crossing every shore, with 100,000 segments | 0.03 s, or 0.4 s with a tolerance of 0.01 |
| Making the study, or refusing it for an overlap | 1 s |
| `stratum_of` | 1 to 4 µs |

Long, straight sides, or thousands of ditches that run one way, are about as quick. Turning a map makes
it a few times slower at most, except that a grid of crossing tracks is made about ten times quicker
when it's exactly level. These things are slow, whichever way the map faces:
- **Edges cross each other very often.** Each million crossings takes under 1 s in a region, about 3 s
  in a study, and about 15 s and 800 MB where two strata share them. An hour of GPS jitter at one spot
  has 1.5 million, so it's worth leaving out.
- **A line in any direction crosses thousands of edges,** as on a ragged star, or where long ditches or
  tracks run in several directions. `contains` then takes about 10 µs for each thousand edges on such a
  line. So does an object near an edge in a tally or a study, and a crossing that needs its tolerance
  takes two or three times that. A star with 80,000 ragged corners takes 0.6 s to make, and twice the
  corners take up to four times as long.
- **A pattern's rows cross thousands of edges each.** Laying 10,000 frames across 20,000 ditches takes
  3 s, and along them 0.02 s.
- **A tolerance takes in many edges,** above all if holes hide them. Crossing every shore can take 10 s
  if it takes in a hundred, and a minute or more if it's as large as the map.

## Rounding

Coordinates are rounded to a lattice of whole numbers, whose unit is 1 to 2 × 10⁻¹⁵ of the largest
coordinate. An object that's within 8 units of an edge is taken to be on it. A path may be 32 to
45 units outside one and still count, depending on the lines' angle.

**A path is on a line while it's within 8 units of it.** That's 10⁻¹² on a square of 100, and 0.06
micrometers on a national grid in meters. A move of up to 8 units across the lines is taken for rounding
too, until such moves add up to more. So a path that weaves to more than 16 units on each side of a line
is crossed every time.

**Holes aren't cut to the outline, so a hole's furthest corner coarsens the rounding everywhere.**
It's safe to let one reach out to a million times the region's width, measured where it's narrow. For
a field of 400 by 300, a corner at 3e8 changes the estimates by less than one part in a million, but
one at 1e14 takes about 2% off them.

A tolerance is measured with 32 units to spare, so a path that's exactly that far out counts. One that's
far larger than the map adds rounding of about 10⁻¹⁵ of itself, to distances and to where a step from
that far away is crossed. A path that goes that far out may also move by 4 × 10⁻¹⁵ of it unnoticed.

Rounding can open a sliver along a seam, which from close up looks like a sharp corner. So where rings
meet, or one doubles back, a gap is taken for region if it widens to about 64 units before the edge
on either side of it ends. That's half a micrometer on a national grid in meters. An object in a gap
that stays narrower may be left out, and one on a seam may count within 70 units of the region.

In a study, each stratum keeps its own lattice, and later strata leave it any path that its own lines
would count. Within a few units of where that ends, a crossing may count in both or in neither.
Overlaps are measured more finely, to about 10⁻¹⁵ of a stratum's width with its holes. So a stratum may
be refused for rounding alone if it's under a billionth as wide as a neighbor.
