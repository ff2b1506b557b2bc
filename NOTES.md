# Notes

## Open questions about the spec
None.

## Rules that must always hold
1. Every survey segment and point lies within the region and outside its holes.
2. Clipping loses nothing else: every part of the region is as likely to be probed as any other, so
   the estimates are right on average.
3. The same region, effort and random numbers always give the same pattern, and whether it's refused
   never depends on the random numbers. A study lays or refuses it just as on that stratum alone.
4. Frames that tile the plane credit each object in the region to exactly one frame, even on a border,
   and credit none that's clearly outside it. In a study, tilings of all the strata credit each object
   in the study to exactly one frame of one stratum.
5. A path's estimated length is right on average for all of it that's in the region, edges included.
   Whatever is within its tolerance of the region is found at any angle, by each line that has a
   segment, and nothing further out counts, beyond rounding. In a study, a path on or near a shared
   border is only one stratum's. So it counts once in the total, on average, so long as it has the
   same tolerance in each stratum.
6. No crossing is counted twice, so a straight path crosses a line once at most, however many points
   it's given by.
7. An error estimate is given only when there are at least two independent placements over one
   region. Lines that all have the same turn aren't independent. A total has an error, an interval or
   a plan only if that's so of every stratum.
8. Readings that are all equal never have an error above 0.
9. No two strata of a study share more than a millionth of the smaller one's area.
10. No map is slow just because of the way that it faces.

## Other rules
These are the ones that neither SPEC.md nor README.md gives.

Regions and patterns:
- A hole takes away all that it covers, even if it overlaps other holes or sticks out of the outline.
  A ring that crosses itself is read by the even-odd rule.
- Coordinates have to be within ±1e100. A region is refused as having no area if all of them are
  within ±1e-100, or if its area is no more than that of a margin of 8 units along every edge.
- A spacing or a side has to be from about 1e-12 to 1,000 times the region's largest coordinate. It's
  rounded to the lattice, and the pattern's `spacing` and `side` give what was used. The two limits on
  work go by the spacing before it's rounded.
- A line that runs exactly along an edge is left out there, and so is a grid point that's on one.

Frames:
- Clipping keeps or drops a frame, and doesn't cut its square. One that only touches an edge is kept,
  and so is one that's hidden by several holes, or by a hole and the outside, together. `is_whole` is
  false for a frame that an edge touches.
- A budget of frames is in whole frames' worth of area, so somewhat more are laid, some of them in
  part. It's refused if frames of the given side would have to overlap. On a strip that's far narrower
  than a frame, rounding may refuse one that would just tile it too.
- A side that's within 8 units of the spacing is taken as the spacing, so those frames tile the plane.
- A shape's counting point also decides whether it's in the region.

Paths:
- Only an edge with region beside it gives crossings, or has a tolerance measured to it. So a slit
  counts once, and nothing counts where two holes abut or a hole runs along the outline. Where a line
  is left out for running along an edge, only a path with a tolerance crosses it.
- A point that's on a line is on the side of the lower-numbered lines, which decides whether a path
  that touches a line and turns back crosses it twice or not at all. A stretch that's on a line is
  crossed at the end where the path joins the higher-numbered side. That place alone decides whether
  the crossing is in the region, and in which stratum.
- A crossing is in an earlier stratum if that stratum's own lines would count it by these rules.

Readings, studies and plans:
- It's up to the caller that placements are independent, but the same one recorded twice is refused.
  Two are the same if the random numbers that the pattern uses are, whatever the spacing. Lines don't
  use `along`. One that's typed in again with fewer digits counts as a second one.
- Readings with different spacings may be combined, and weigh the same.
- A count is refused if it's negative, if it's above 0 when nothing was laid, or if there are more
  hits than points.
- A study's area is the sum of its strata's, even where they overlap by the little that's allowed.
- A point that isn't a number is in no stratum.
- A total whose error is 0 has no degrees of freedom, though it has an interval and a plan.
- A plan compares errors, and what a placement takes off them, to about 12 digits, so rounding doesn't
  cost a placement. With counts in the thousands, it may still give a tie to the later stratum.

When several things are wrong, the one that's reported is the first of:
- For a pattern: a stratum that doesn't exist, a bad effort or side, frames that overlap, the limit on
  the diagonal, and the limit on the area.
- For crossings: a bad tolerance, and a bad point. No finite tolerance is too large.
- For an estimate: a reading from another region, and a repeated placement.
- For a plan: a total with no error, and a bad wanted error.
