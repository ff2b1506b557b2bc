# Reviews

## 2027-01-09, after the tolerance was added

### What was tried
- About 3,900 random maps and studies against a model in exact fractions. Their rings crossed, abutted
  and doubled back, near the origin and on a national grid. All 750,000 comparisons of `stratum_of`,
  tilings and crossings agreed, with and without a tolerance, and no segment was seen to leave its
  region.
- Average lengths of fences on and off a border, Student's t from 1 to 9e18 degrees of freedom, a far
  hole, the same hole twice, and the demo.
- Times on maps of about 200,000 corners: coasts, an island in a sea, buildings, overlapping circles,
  ditches and plain squares, some of them at several angles.

### Bugs, worst first

**1. A tolerance takes over a minute on a map whose straight sides are nearly level, but not quite.**

Take the square (0, 0) to (20000, 20000), with each side cut into 50,000 equal steps. Turn it about
(0, 0) by the angle below, and add (500000, 6700000). The path is its closed outline, with each point
moved at random by up to 0.005. Lay `Lines(region, :spacing(0.27), Placement(0.0, 0.3, 0.3))`, which
gives about 103,000 segments, and call `crossings(path, tolerance: 0.01)`.

For the study, the strata are that square's lower and upper halves, with 25,000 steps to a side. The
path follows stratum 1, and the lines are `study.lines(1, :spacing(0.22), Placement(0.0, 0.3, 0.4))`,
with about 100,000 segments.

| Angle, in radians | `crossings` | `crossings` in the study | `contains` on each of the square's corners |
|-|-|-|-|
| 0 | 0.09 s | 0.2 s | 0.1 s |
| 0.3 | 0.08 s | 0.2 s | 0.1 s |
| 0.0001 | 2 s | 6 s | 2 s |
| 0.00001 | **28 s** | **73 s** | **21 s** |

Each should take about as long as at 0. The ticket's case 8 allows 10 s for this many corners and
segments, and README.md says that a survey takes about as long whichever way its map faces. None of its
warnings applies: the tolerance takes in one or two edges, and a line in almost any direction crosses
two. At 0.00001, a side rises 20 cm in 20 km, as a surveyed boundary that runs east may. The counts are
the same as at 0. Crediting those corners to frames is as slow as `contains`.

The map's direction matters with long holes too. Give that square, with only its four corners, 2,000
ditches that run north: the boxes (10i + 5, 100) to (10i + 7, 19900), with 25 steps to a side. Making
the region takes 5.7 s, and crossing their mapped banks with that tolerance takes 8.6 s, at a spacing
of 280 and the placement (0, 0.3, 0.25). Turned to run east, each takes 0.1 s.

**2. A straight road that lies along a slanted line crosses it hundreds of times.**

On the square (0, 0) to (100, 100), lay lines with a spacing of 10 and the placement (0, 0, 0.25). The
path is the diagonal, as the 10,001 points (i / 100, i / 100), and there's no tolerance.

A straight road crosses one line at most once, and NOTES.md's rule 7 says that no crossing is counted
twice. Given by its two ends, this one has 1 crossing. With 101 points it has 5, among them (73, 73)
twice. With 10,001 it has **747**, from 15 lines, so a road of 141 would be recorded as about 11,700.
It takes a placement that's picked by hand, and a turn of 0.2500001 gives 1.

### For the owner to decide
README.md or NOTES.md names each of these, but none gives a warning when it happens.
- **Should a study catch a path whose tolerance differs between strata?** Take the square and the box
  (100, 0) to (300, 100), and the road (100.004, 0) to (100.004, 100). With 0.01 in both, its total
  averages 100. With none in stratum 0 and 0.01 in stratum 1, it averages 0.005, though the road is
  inside stratum 1. The other way around, it averages 200.
- **Should a total refuse readings that were laid without the study?** A road of 100 on that border
  then averages 200.
- **Should a line with no segments take a tolerance too?** The ticket says no, which shortens a small
  plot's fence. Four fences of 20, each 2 outside a side of a plot of 20 by 20, average 72 and not 80
  with a tolerance of 3. For a plot of 10 by 10, it's 33 and not 40.
- **Should an error of 0 come with a warning?** The placement (0.1, 0.123456789, 0.314159265), typed
  in again to six digits, gave a road of 100 as 125.7 ± 0. Four placements of small frames that all
  missed ten objects gave a 95% interval of 0 to 0.
- **Is a GPS-sized tolerance quick enough beside hidden edges?** Where a lake shares 30,000 corners
  with a coast of 100,000, its shore took 0.1 s with a tolerance of 0.01, 4 s with 5, and 10 s with 10.

## 2027-01-09, a second look at the same code

### What was tried
This looked where the review above didn't, and doesn't repeat its findings.
- About 5,200 random pairs of tangled maps against a model, at sizes from 1e-98 to 1e98. Their areas,
  refused overlaps and `is_whole` agreed with exact fractions. So did the area that a tiling covers, on
  a fifth of them. No grid point was outside, and frames with gaps between them credited rightly.
- 6,000 totals and plans against exact arithmetic. They agreed, apart from bugs 3 and 5.
- 1,500 studies whose strata, paths and tolerances had extreme sizes. None gave a panic or a NaN.
- Times for making regions and studies: abutting parcels, a ragged border, a river, 50,000 strata, the
  same lakes given to every stratum, and the maps below. Only those below were slow. Up to four ran at
  once, on four cores.

### Bugs, worst first
The maps in bugs 1 and 2 are turned about (0, 0), if at all, and then moved by (500000, 6700000).

**1. A small map takes minutes to make if its edges cross each other often.**

A boundary is walked with a GPS, which goes on logging during a break. Take the square (0, 0) to
(1000, 1000), counterclockwise, with a corner at each meter. Just before the corner (500, 0), put the
k points (500 + 3 sin(i²), 3 cos(1.7 i²)), for i from 0 to k - 1.

| k | Corners in all | `Region(outline)` | `Study([region])` |
|-|-|-|-|
| 900 | 4,900 | 0.5 s | 5 s |
| 1,800 | 5,800 | 3 s | 30 s |
| 3,600, an hour at one a second | 7,600 | **25 s** | **302 s** |
| 7,200 | 11,200 | **192 s** | not tried |

It should take seconds at most. NOTES.md allows a ring to cross itself. README.md does warn of maps
where any line crosses many edges, but it gives 1 or 2 s for 40,000 corners, and four times as long
for twice as many. Here twice the k takes six to ten times as long. A position that drifts, keeping 0.9
of its last offset and adding a normal error of 1, is milder: 7,200 of those took 4 s, and 26 s for the
study.

Holes that cross do it too, and then it depends on which way the map faces, which README.md says it
doesn't. Give the square (0, 0) to (20000, 20000) 1,000 tracks each way, as holes: the boxes
(20i + 8, -5) to (20i + 12, 20005), and the same with x and y swapped. That's 8,004 corners. Level, the
region takes 0.05 s. Turned by 0.3 radians, it takes **95 s**.

**2. A study takes over three minutes to refuse a stand that wasn't cut out of its forest.**

Stratum 0 is a circle of radius 10,000 about (0, 0), with 100,000 corners. Stratum 1 is the square
(-5000, -5000) to (5000, 5000), with each side cut into 25,000 equal steps. The user forgot to make it
a hole of stratum 0.

`Study` rightly fails with "stratum 1 overlaps stratum 0", but only after **205 s**. With 20,000 corners
in each it takes 11 s. README.md gives about 1 s for a study of 200,000 corners, and says that it
doesn't matter which way a map faces. Turned by 0.3 radians, this one is refused in 0.6 s. With the hole,
and half as many steps to a side, it's accepted in 1 s, level or turned.

**3. Identical readings can have an error that isn't 0.**

On the square (0, 0) to (100, 100), lay lines with a spacing of 10 at the placements (0, 0.1, 0.1),
(0, 0.2, 0.2) and (0, 0.3, 0.3), and record 3 crossings for each.

Readings that don't vary have an error of 0, and by NOTES.md their total has no degrees of freedom. The
estimate prints `47.123889803846886 ± 5.02429586778808e-15`, and the total of that one stratum has 2
degrees of freedom. So a caller who tests for an error of 0, to catch README.md's rare finds, misses
it. That happened for 22 of the 180 ways to take 2 to 10 placements and a count from 1 to 20.

**4. Frames that would just tile a narrow strip are refused as overlapping.**

Take the box (0, 0) to (1000, 0.3), and `Frames(region, :budget(3.0), Placement(0.2, 0.3, 0.4),
side: 10.0)`. The area is 300, so the spacing is 10, and the frames should tile the plane, as they do
with `:spacing(10.0)`. NOTES.md refuses a budget only if its frames would have to overlap. It fails with
"a frame's side can't be more than the spacing, 9.999999999988177". This was seen only where the side
was over 30 times the strip's width.

**5. Rounding can break a plan's tie, when counts are large.**

A study has that square and the box (100, 0) to (200, 100), and lines with a spacing of 10. Record 1,763
and 1,765 crossings in stratum 0, at (0, 0.1, 0.1) and (0, 0.2, 0.2). Record 38 and 36 in stratum 1, at
(0, 0.3, 0.3) and (0, 0.4, 0.4).

The two vary alike, so `plan(5.0)` should be [38, 37]. README.md gives a tie to the lowest-numbered
stratum, and NOTES.md says that rounding doesn't break one. It gave [37, 38]. Of the 6,000 plans, which
were drawn to have many ties, 28 broke one wrongly. Each still had the right number of placements in all.

### For the owner to decide
- **Should frames be kept where only abutting holes hide them?** NOTES.md says that they are, and that
  a budget lays "somewhat more". Take the square (0, 0) to (10000, 10000), cut into parcels of 100 by
  100, with all of them holes but the one from (5000, 5000). `:budget(100.0)` at (0.2, 0.3, 0.4) lays
  **262,724** frames, against 129 for that parcel as an outline. The rest are along the seams, up to
  7 km away, and nothing tells them from frames that need a visit. More commonly, a lake of 800 by 800
  that's given as two halves puts 54 frames of 20 by 20 in open water.
