# survey

A Stet package that lays randomly shifted and rotated lines, points or counting frames over a region
with holes. It turns the crossings, hits and counts that you record into estimates of total length,
covered area and number of objects, with an error from repeated placements. Several regions can be
surveyed as one study, with one total.

Add it to your program with `stet add PATH_TO_THIS_FOLDER local/survey`. It uses no ports.

```stet
import random
import local/survey { Estimate, Length, Lines, Placement, Point, Reading, Region }

fn main() {
  field = [Point(0.0, 0.0), Point(400.0, 0.0), Point(400.0, 300.0), Point(0.0, 300.0)]
  pond = [Point(250.0, 200.0), Point(350.0, 200.0), Point(300.0, 280.0)]
  region = Region(field, holes: [pond])
  ditch = [Point(20.0, 20.0), Point(180.0, 140.0), Point(380.0, 140.0)]  // It's 400 long.

  var rng = random.new(1), readings = List<Reading<Length>>()
  for _ in 0..10 {
    lines = Lines(region, :spacing(25.0), Placement.draw(edit rng))

    // In the field, you'd walk lines.segments and count the crossings yourself.
    crossings = lines.crossings(ditch).size
    readings.push(lines.record(crossings))
  }

  Console.print("{Estimate.of(readings)}")
}
```

It prints `428.0419990516093 ± 46.996453901767985 (standard error, from 10 placements)`.

demo/ surveys a made-up forest in all three ways. Build it with
`stet build demo/main.stet -o tmp/demo`, and run `tmp/demo`, or `tmp/demo --svg > tmp/forest.svg` for
a picture.

## The three patterns

| To estimate | Lay | Visit | Record | Each one counts as |
|-|-|-|-|-|
| Length | `Lines(region, effort, placement)` | `.segments` | `.record(crossings)` | π/2 × spacing |
| Area | `Grid(region, effort, placement)` | `.points` | `.record(hits)` | spacing² |
| Number | `Frames(region, effort, placement, side: s)` | `.frames` | `.record(objects)` | (spacing / side)² |

- **A region** is an outline and any number of holes, in a flat plane and any one unit. It has an
  `area`, and says whether it `contains` a point.
- **The effort** is `:spacing(d)` or `:budget(n)`. A budget is the total length of line, or the
  number of points or frames, that falls in the region on average.
- **A placement** is three random numbers from 0 up to 1: `Placement(along, across, turn)`, or
  `Placement.draw(edit rng)`. Keep them to lay the same pattern again. Points and frames are fair
  with a turn of 0 too, but lines need a random one.
- **A path** is a list of points, and `lines.crossings(path)` finds where it crosses the segments. One
  that runs along an edge, as a shore or a boundary fence does, is in the region and counts in full.
  If you count in the field, count it once at each place where a segment ends on it. A mapped one is
  never exactly on the edge, so give it a tolerance, as below.
- **A stretch of path that stays on a line** counts like a single point on it, however many points it
  has. It's crossed once if the path goes on to the other side, twice or not at all if it turns back,
  and once at most if the path begins or ends there. "Rounding", below, says how near is on the line.
- **Frames** tile the plane if you leave out `side`. `tally(objects)` gives each frame's count, and
  `credit(object)` says which frame counts one. An object is a point, so for one with a shape use
  `counting_point(shape)`.
- **`Estimate.of(readings)`** gives the mean as `value`. From two placements on, its `variation` has
  a `standard_deviation` and a `standard_error`, which are exactly 0 if the readings are all equal.
  Lines that all have the same turn give no `variation`. Use fresh random numbers for each placement,
  and record every one, even if it missed the region or found nothing. The first reading whose region
  isn't that of reading 0 is refused. Regions are the same if their outlines and holes have equal
  corners in the same order, even if they were made separately.
- **`estimate.interval(level)`** gives a confidence interval, as a study's total does below.

An object on an edge is in the region only if some of the region comes right up to it. So it counts on
an ordinary edge, at a sharp corner, on a slit and where a seam ends at the region. It doesn't where
two holes abut, or on the outline where a lake was cut off.

**Some frames may hold none of the region.** Frames are kept along a seam where two holes abut, and where
a hole runs along the outline, even in open water. Nothing marks them, and they count nothing, so the
estimate is still right. But they waste a visit, and a map that's mostly abutting holes can get
thousands of times its budget. To avoid them, draw holes that abut as one ring, and cut a hole that's on
the outline out of the outline itself. Or let each hole reach past the seam or the outline by more than
a frame's diagonal.

Bad input fails with a `Problem`, which prints as a message.

Time and memory grow with the number of probes, and with the number of rows across the whole outline,
even empty ones. So there are two limits, which apply to a budget's spacing too:
- Any pattern is refused if the diagonal of the upright box around the outline is more than a million
  spacings.
- Points and frames are also refused if the region's area is more than 10 million times the spacing
  squared. A budget of exactly 10 million is allowed.

At those limits, 10 million frames take about 2 s and 1.3 GB. Lines also grow with the edges that each
one meets, so on the map below the finest take 10 s and 2 GB or more.

For a coast and 5,000 lakes with 200,000 corners in all, making the region, or laying 5 million points
or a million frames, each takes about 0.2 s, and `contains` takes 2 µs, or about ten times that on a
seam. So it goes with long, straight sides, or thousands of ditches that run one way. Turning a map
makes it a few times slower at most. The exception is a grid of crossing tracks, which is made about
ten times quicker when it's exactly level.

These kinds of map are slow, whichever way they face:
- **Edges that cross each other very often.** Each million crossings takes under 1 s in a region, about
  3 s in a study, and about 15 s and 800 MB where two strata share them. An hour of GPS jitter at one spot
  has 1.5 million, so it's worth leaving out.
- **A line in any direction crosses thousands of edges,** as on a ragged star, or where long ditches or
  tracks run in several directions. `contains` then takes about 10 µs for each thousand edges on such a
  line. So does an object near an edge in a tally or a study, and a crossing that needs its tolerance
  takes two or three times that. A star with 80,000 ragged corners takes 0.6 s to make, and twice the
  corners take up to four times as long.
- **A pattern's rows cross thousands of edges each.** Laying 10,000 frames across 20,000 ditches takes
  3 s, and along them 0.02 s.

## A path that's a little off the edge

Whatever falls outside the region is left out, even by a millimeter. So a pond's shore of 285, saved to
the centimeter, measures about 143. Say how accurate the path is, in the map's unit, and it measures 285:

```stet
crossings = lines.crossings(shore, tolerance: 0.01)
```

A place where the path crosses a line then also counts if it's outside the region by no more than that,
at the outline or at a hole. The distance is measured straight to the nearest part of the region, at
any angle to the lines. The crossing is given where the path meets the line, so it may not be on a
segment. A line with no segments still has none. A tolerance that's negative, infinite or not a number
is refused, and the default is 0.

**Choose the furthest that the path can be from the edge that it follows,** and not its usual error.
- For coordinates that were only rounded, take the step that they were rounded to, such as 0.01 for
  centimeters on a map in meters. If the region's corners were rounded too, take twice that.
- For a measured path, add its largest error to that of the region's edges.
- For a path that was simplified, add how far it may cut a corner.

**Too large a tolerance takes in things that are really outside,** such as a road just beyond the fence,
and the estimate comes out too high. Even a path that only leaves the region is followed until it's
that far from it. So give each path its own tolerance, and none to one that doesn't follow an edge.

On the map above, with 100,000 segments, crossing every shore takes about 0.4 s with a tolerance of
0.01, and 0.03 s without. Each crossing that's outside takes longer the more edges are within the
tolerance of it, above all if holes hide them. A tolerance that takes in a hundred edges can make that
10 s, and one as large as the map a minute or more.

## A study of several strata

A forest is surveyed stand by stand. Adding the stands up by hand counts a road between two of them
twice, so make them the strata of one study.

```stet
import random
import local/survey { Length, Placement, Point, Reading, Region, Study }

fn main() {
  west = Region([Point(0.0, 0.0), Point(100.0, 0.0), Point(100.0, 100.0), Point(0.0, 100.0)])
  east = Region([Point(100.0, 0.0), Point(300.0, 0.0), Point(300.0, 100.0), Point(100.0, 100.0)])
  study = Study([west, east])

  // It's 300 long, and 60 of that is on the border.
  road = [Point(20.0, 20.0), Point(100.0, 20.0), Point(100.0, 80.0), Point(260.0, 80.0)]

  var rng = random.new(1), readings = List<Reading<Length>>()
  for stratum in 0..study.strata().size {
    for _ in 0..6 {
      lines = study.lines(stratum, :spacing(10.0), Placement.draw(edit rng))
      readings.push(lines.record(lines.crossings(road).size))
    }
  }

  total = study.total(readings)
  Console.print("{total}")
  if total.interval(0.95) is some(interval) { Console.print("95%: {interval}") }
  Console.print("For an error of 20, add {total.plan(20.0)}")
}
```

It prints:

```text
329.8672286269283 ± 37.793532269157865 (standard error, from 2 strata)
95%: 234.88389935324722 to 424.8505579006094
For an error of 20, add [0, 18]
```

- **`Study(regions)`** takes one or more strata, numbered from 0, and has their total `area`. They
  may lie apart, share edges or corners, or fill each other's holes. Two that share more than a
  millionth of the smaller one's area are refused.
- **`stratum_of(object)`** gives the first stratum that contains an object, or none.
- **`lines`, `grid` and `frames`** take a stratum's number, and then an effort and a placement of its
  own. They lay, or refuse, just what they would on that region alone. But those frames credit and
  tally only their stratum's objects, and those lines leave out a crossing that's in an earlier
  stratum, edges included.
- **A tolerance** applies to the earlier strata too, so give a path the same one in every stratum. A
  crossing that's within it of several strata is the first one's, even if it's inside a later one. So
  a mapped road on a border still counts once. A later stratum keeps a crossing if that line would
  have no segment in the earlier one.
- **`total(readings)`** takes one list of readings, in any order. Each belongs to the stratum whose
  region it's from, even if it was laid without the study. It refuses a reading from no stratum, then
  a placement that's repeated, even in another stratum, and then a stratum with no reading. The total
  has each stratum's estimate in `strata`, their sum as `value`, and a `standard_error`, which is the
  root of the sum of their squared errors. If any stratum has no error, neither has the total.
- **`total.interval(level)`** gives `low` and `high` at a level from 0.5 to 0.9999, or none if there's
  no error. It's the value plus and minus Student's t times the error, and never goes below 0. An
  estimate from n placements has n − 1 degrees of freedom, and a total has Welch and Satterthwaite's
  `degrees_of_freedom`.
- **`total.plan(wanted)`** gives the further placements that each stratum needs, at the same effort,
  to bring the standard error down to what's wanted. It takes each standard deviation as it stands,
  and adds one placement at a time where that helps most, in the lowest-numbered stratum on a tie.
  It's refused if the total has no error, if what's wanted isn't a finite number above 0, or if it
  takes over a million.

**Rare finds can make an interval too narrow.** Student's t assumes that readings vary in a bell
shape. If most placements find nothing, or just the same few things, the error may come out far too
small, or even 0, which gives the value at both ends. A plan then asks for too little as well. Probe
more closely, or use more placements, until the counts really vary.

### Counting on a border in the field

A border belongs to the lowest-numbered stratum that comes up to it. So take a map with the strata's
numbers, and wherever something is on a border, look at what's on the other side:

- **A lower-numbered stratum:** don't count it. That stratum's survey stands for it, even if none of
  its own lines or frames fell there.
- **A higher-numbered stratum, or no stratum:** count it. For a path along the border, that's once at
  each place where one of your segments ends on it. A lower-numbered stratum's pond or other hole
  isn't part of that stratum.

At a corner, count it only if yours is the lowest number that meets there. Go by an object's counting
point, and never count one that's across the border, even if it's inside your frame. The total can't
mend a count afterward, so if the program does the counting, lay the patterns with the study.

For 1,000 strata with 200,000 corners in all, making the study takes about 1 s, and `stratum_of` takes
1 to 4 µs, whether they're blocks, slanted strips or rings. Refusing strata that overlap takes about as
long as making the study would.

## Rounding

Coordinates are rounded to a lattice of whole numbers, whose unit is 1 to 2 × 10⁻¹⁵ of the largest
coordinate. An object that's within 8 units of an edge is taken to be on it.

**A path is on a line while it's within 8 units of it.** That's 10⁻¹² on a square of 100, and 0.06
micrometers on a national grid in meters. A move of up to 8 units across the lines is taken for rounding
too, until such moves add up to more. So a path that weaves to more than 16 units on each side of a line
is crossed every time.

**Holes aren't cut to the outline, so a hole's furthest corner coarsens the rounding everywhere.**
It's safe to let one reach out to a million times the region's width, measured where it's narrow. For
a field of 400 by 300, a corner at 3e8 changes the estimates by less than one part in a million, but
one at 1e14 takes about 2% off them.

A tolerance is measured with 32 units to spare, so a path that's exactly that far out counts. One that's
far larger than the map adds rounding of about 10⁻¹⁵ of itself, to distances and to where a step from
that far away is crossed. A path that goes that far out may also move by 4 × 10⁻¹⁵ of it unnoticed.

Rounding can open a sliver along a seam, which from close up looks like a sharp corner. So where rings
meet, or one doubles back, a gap is taken for region if it widens to about 64 units before the edge
on either side of it ends. That's half a micrometer on a national grid in meters. An object in a gap
that stays narrower may be left out, and one on a seam may count within 70 units of the region.

In a study, each stratum keeps its own lattice. A stratum's lines count a path that's up to 32 to 45
units outside it, depending on their angle, or 32 beyond its tolerance. So later strata leave such a
path to it. Within a few units of where that ends, a crossing may count in both or in neither.
Overlaps are measured more finely, to about 10⁻¹⁵ of a stratum's width with its holes. So a stratum may
be refused for rounding alone if it's under a billionth as wide as a neighbor.

## What's proved, and what's tested

The proofs cover the calls that return. They're about the map, objects and paths after rounding, and a
unit is the lattice's, about 10⁻¹⁵ of the largest coordinate. Distances in units are taken along the
lattice's axes, which turn with each pattern.

Proved about patterns:
- **Segments and grid points** are on the placement's rows and columns, inside the outline and outside
  every hole, and more than 8 units from every edge. Each spot of the pattern that's in the region and
  more than 9 units from every edge is kept, once.
- **A frame** is kept, once, if any of it is in the region or on its edge. One that's marked
  `is_whole` is all in the region.
- **Whether a pattern is refused** depends only on the region, the effort and the side, and never on
  the placement. Measuring the diagonal and the area for the two limits is only tested.
- **A study's patterns** are those of the stratum's region alone, and are refused exactly when those
  are or the stratum doesn't exist.

Proved about objects:
- **`contains`** accepts a point that's inside the region by more than 9 units. It refuses one that's
  outside the outline, or inside one hole, by more than that. Except at a seam (see below), it also
  accepts one that's on an edge of the region, or out by up to 8 units. It never panics.
- **`stratum_of`** names only a stratum that `contains` the object. That it finds the first, and
  misses none, is only tested, against asking each stratum in turn.
- **`credit`** names a frame exactly when the object is in that frame, and either the frame is whole
  or the region `contains` the object. In a study, `stratum_of` has to name the frames' stratum too.
  No object is in two frames, even on a border, and no two strata's frames credit one object.
- **A tiling** credits every object that the region `contains`, or in a study every one that
  `stratum_of` gives its stratum. That assumes that rounding never puts such an object more than 32
  units outside, which is only tested.
- **A tally** gives each frame exactly the number of objects that `credit` gives it.

Proved about paths:
- **`crossings`** gives one point each time that a step of the path passes from one side of a segment
  to the other, and never two for one step and line. Sides are judged to within rounding, as above. So
  that a path on an edge is found, a segment counts as going on for 32 units outside the region, unless
  its line runs along the edge. Without a tolerance, nothing counts that's more than 33 units from both
  the region and every edge.
- **A path that goes one way across the lines, or along them,** crosses no line twice, so long as it
  never heads back by more than 8 units. That rounding bends a straight path by no more than that is
  only tested. So is a straight path that goes far outside the map.
- **A tolerance** is refused exactly when it's negative, infinite or not a number. It adds a crossing
  only on a line that has a segment, and only within that distance of a spot that the region
  `contains`. The distance is measured straight, with the 32 units to spare. That it finds every
  crossing that's so near is only tested, against a plain version.
- **A study's lines** give the same crossings, less those that they judge to be an earlier stratum's.
  That they judge rightly, so that a border counts once, is only tested.

Proved about estimates:
- **An estimate** is given exactly when there's a reading, all are from one region, and no two are
  from the same placement. It has an error exactly when there are at least two, and they aren't all
  lines in one direction. If the readings are all equal, it has their value, and any error is exactly 0.
- **A total** is given exactly when each reading is from a stratum, each stratum has one, and no two
  are from the same placement. Each stratum's estimate is `Estimate.of` its own readings. The total
  has an error and an interval exactly when all of those have an error, and a plan only then. So none
  of them rests on one placement in any stratum.
- **An interval** is refused exactly when its level isn't from 0.5 to 0.9999, and there's none without
  an error.
- **A plan** has a count for each stratum, none negative and at most a million in all. They're all 0
  if the error is already small enough.

Several of those rules rest on three things that are only tested:
- **What counts at a seam.** That's where two rings come within 17 units of a point, or one doubles
  back on itself there. An object or a path there should count just if some of the region comes up to
  it, with or without a tolerance. The proofs don't rule out counting one where two holes abut, or
  missing an object in a sharp corner between rings.
- **Where a step of a path meets a line.** It's worked out in floats, and the proofs take that answer
  as it is. They also assume that it's never NaN, however far away the step's ends are.
- **What counts as the same region, placement or direction,** in an estimate or a total. Regions are
  compared by a SHA-256 digest of their corners.

The compiler also checks that laying a pattern depends on nothing but its arguments.

Three things are checked at run time, by a panic: that every corner fits on the lattice, that a ring
crosses each line an even number of times, and that a placement's numbers convert to whole steps.
A region, a study and a tolerance have a few more, for steps that can't fail unless there's a bug.
Indexes and overflow keep their guards too, where those aren't proved.

The rest is only tested:
- The rounding to the lattice and back, including the turn and the spacing, and that it moves a point
  by less than 4 units. The segments and points that you get are checked by exact arithmetic,
  including on lines that graze edges and corners, and on maps whose rings share edges and corners or
  cross themselves.
- That a path along an edge is crossed once by each line that reaches it, and not at all where it has
  no region on either side, or where the line runs along it.
- That a stretch of path on a line counts like a single point on it.
- A region's area, budgets, `counting_point`, and which regions, spacings and sides are refused.
- That no map is slow for the way that it faces or how far a hole sticks out, and the times for maps
  whose edges cross and for strata that overlap.
- What `record` makes of a count, that estimates are right on average, and that the standard error
  matches their real spread.
- Which strata are refused as overlapping, a study's area, and which reading or stratum a refusal
  names.
- The arithmetic of a total, its degrees of freedom and its interval. Student's t is checked to seven
  digits against values that were worked out another way.
- That a plan reaches the wanted error by the rule above, against a plain version that finds ties
  exactly.
