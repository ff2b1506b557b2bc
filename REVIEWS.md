# Reviews

## 2027-01-09, after the tolerance was added

### What was tried
- About 3,900 random maps and studies against a model in exact fractions. Their rings crossed, abutted
  and doubled back, near the origin and on a national grid. All 750,000 comparisons of `stratum_of`,
  tilings and crossings agreed, with and without a tolerance, and no segment was seen to leave its
  region.
- Average lengths of fences on and off a border, Student's t from 1 to 9e18 degrees of freedom, a far
  hole, the same hole twice, and the demo.
- Times on maps of about 200,000 corners: coasts, an island in a sea, buildings, overlapping circles,
  ditches and plain squares, some of them at several angles.

### Bugs, worst first

**1. A tolerance takes over a minute on a map whose straight sides are nearly level, but not quite.**

Take the square (0, 0) to (20000, 20000), with each side cut into 50,000 equal steps. Turn it about
(0, 0) by the angle below, and add (500000, 6700000). The path is its closed outline, with each point
moved at random by up to 0.005. Lay `Lines(region, :spacing(0.27), Placement(0.0, 0.3, 0.3))`, which
gives about 103,000 segments, and call `crossings(path, tolerance: 0.01)`.

For the study, the strata are that square's lower and upper halves, with 25,000 steps to a side. The
path follows stratum 1, and the lines are `study.lines(1, :spacing(0.22), Placement(0.0, 0.3, 0.4))`,
with about 100,000 segments.

| Angle, in radians | `crossings` | `crossings` in the study | `contains` on each of the square's corners |
|-|-|-|-|
| 0 | 0.09 s | 0.2 s | 0.1 s |
| 0.3 | 0.08 s | 0.2 s | 0.1 s |
| 0.0001 | 2 s | 6 s | 2 s |
| 0.00001 | **28 s** | **73 s** | **21 s** |

Each should take about as long as at 0. The ticket's case 8 allows 10 s for this many corners and
segments, and README.md says that a survey takes about as long whichever way its map faces. None of its
warnings applies: the tolerance takes in one or two edges, and a line in almost any direction crosses
two. At 0.00001, a side rises 20 cm in 20 km, as a surveyed boundary that runs east may. The counts are
the same as at 0. Crediting those corners to frames is as slow as `contains`.

The map's direction matters with long holes too. Give that square, with only its four corners, 2,000
ditches that run north: the boxes (10i + 5, 100) to (10i + 7, 19900), with 25 steps to a side. Making
the region takes 5.7 s, and crossing their mapped banks with that tolerance takes 8.6 s, at a spacing
of 280 and the placement (0, 0.3, 0.25). Turned to run east, each takes 0.1 s.

**2. A straight road that lies along a slanted line crosses it hundreds of times.**

On the square (0, 0) to (100, 100), lay lines with a spacing of 10 and the placement (0, 0, 0.25). The
path is the diagonal, as the 10,001 points (i / 100, i / 100), and there's no tolerance.

A straight road crosses one line at most once, and NOTES.md's rule 7 says that no crossing is counted
twice. Given by its two ends, this one has 1 crossing. With 101 points it has 5, among them (73, 73)
twice. With 10,001 it has **747**, from 15 lines, so a road of 141 would be recorded as about 11,700.
It takes a placement that's picked by hand, and a turn of 0.2500001 gives 1.

### For the owner to decide
README.md or NOTES.md names each of these, but none gives a warning when it happens.
- **Should a study catch a path whose tolerance differs between strata?** Take the square and the box
  (100, 0) to (300, 100), and the road (100.004, 0) to (100.004, 100). With 0.01 in both, its total
  averages 100. With none in stratum 0 and 0.01 in stratum 1, it averages 0.005, though the road is
  inside stratum 1. The other way around, it averages 200.
- **Should a total refuse readings that were laid without the study?** A road of 100 on that border
  then averages 200.
- **Should a line with no segments take a tolerance too?** The ticket says no, which shortens a small
  plot's fence. Four fences of 20, each 2 outside a side of a plot of 20 by 20, average 72 and not 80
  with a tolerance of 3. For a plot of 10 by 10, it's 33 and not 40.
- **Should an error of 0 come with a warning?** The placement (0.1, 0.123456789, 0.314159265), typed
  in again to six digits, gave a road of 100 as 125.7 ± 0. Four placements of small frames that all
  missed ten objects gave a 95% interval of 0 to 0.
- **Is a GPS-sized tolerance quick enough beside hidden edges?** Where a lake shares 30,000 corners
  with a coast of 100,000, its shore took 0.1 s with a tolerance of 0.01, 4 s with 5, and 10 s with 10.
