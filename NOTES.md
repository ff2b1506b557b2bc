# Notes

## Open questions about the spec
None.

## Rules that must always hold
1. Every survey segment and point lies within the region and outside its holes.
2. Clipping loses nothing else: every part of the region is as likely to be probed as any other, so
   the estimates are right on average.
3. Frames that tile the plane credit each object in the region to exactly one frame, even on a border,
   and credit none that's clearly outside it. In a study, tilings of all the strata credit each object
   in the study to exactly one frame of one stratum.
4. An error estimate is given only when there are at least two independent placements over one
   region. Lines that all have the same turn aren't independent. A total has an error, an interval or
   a plan only if that's so of every stratum.
5. The same region, effort and random numbers always give the same pattern.
6. A path's estimated length is right on average for all of it that's in the region, edges included.
   In a study, a path on a shared border counts once in the total, on average, so long as it has
   the same tolerance in each stratum.
7. No crossing is counted twice.
8. Whether a pattern is refused never depends on its random numbers.
9. No two strata of a study share more than a millionth of the smaller one's area.
10. A study lays, or refuses, a pattern just as on that stratum's region alone.
11. A path that's within its tolerance of the region is found at any angle to the lines, by each line
    that has a segment. In a study, rule 6 comes first, so only one stratum has it.
12. Nothing further than the tolerance from the region counts, beyond rounding.
13. A straight path crosses a line once at most, however many points it's given by.
14. No map is slow just because of the way that it faces.
15. Readings that are all equal never have an error above 0.

## Other rules
- A hole may overlap other holes, or stick out of the outline. It takes away all that it covers.
- A ring that crosses itself is read by the even-odd rule.
- Segments and points stay off the region's edges by about 1e-14 of the largest coordinate. So a line
  that runs exactly along an edge, or a grid point that's exactly on one, is left out.
- An object on an edge, or about that close to one, is in the region only if some of the region comes
  right up to it. README.md says how that's told from rounding.
- A path on an edge is in the region too. It's crossed once wherever a line reaches that edge, at any
  angle. It may be off the edge by as much as an object may, and up to about four times that.
- A stretch of edge with no region on either side gives no crossings, as where two holes abut or a
  hole runs along the outline. One with region on both sides, such as a slit, counts once.
- Nothing crosses a line with no segments. Without a tolerance, nothing crosses a line where it's
  left out for running along an edge either.
- A tolerance is measured to what the region contains, so not to an edge with no region on either
  side. It has no upper limit. A bad one is reported ahead of a bad point.
- An object with a shape is counted by one point of it, which also decides whether it's in the region.
- Clipping keeps or drops a frame, and doesn't cut its square. One that only touches an edge is kept,
  and so is one that's hidden by several holes, or by a hole and the outside, together. `is_whole` is
  false for a frame that an edge touches.
- A budget is the average over placements, and not a cap.
- A budget of frames is in whole frames' worth of area, so somewhat more are laid, some of them in
  part. It's refused if frames of the given side would have to overlap.
- A side that differs from the spacing by no more than the margin at the edges is taken as the
  spacing, so those frames tile the plane.
- A point that's on a line is on the side of the lower-numbered lines. So a path that only touches a
  line, or follows it and turns back, crosses it twice or not at all, depending on the side that it
  comes from.
- A stretch that's on a line is crossed at the end where the path joins the higher-numbered side. That
  place alone decides whether the crossing is in the region, and in which stratum.
- It's up to the caller that placements are independent, but the same one recorded twice is refused.
  Two are the same if the random numbers that the pattern uses are, whatever the spacing. Lines don't
  use `along`. One that's typed in again with fewer digits counts as a second one.
- Readings with different spacings may be combined, and weigh the same.
- A list with a reading from another region is refused for that, even if it repeats a placement too.
- A count is refused if it's negative, if it's above 0 when nothing was laid, or if there are more
  hits than points.
- Coordinates have to be within ±1e100. A region is refused as having no area if all of them are
  within ±1e-100, or if its area is no more than that of the margin along every edge.
- A spacing or a side has to be from about 1e-12 to 1,000 times the region's largest coordinate. It's
  rounded to the lattice, and the pattern's `spacing` and `side` give what was used.
- The two limits on work go by the spacing before it's rounded. A bad size, or frames that overlap,
  is reported ahead of them, and the limit on the diagonal ahead of the one on the area.
- A crossing is in an earlier stratum if that stratum's own lines would count it, so the path may be
  as far off its edge as any path may. A seam with none of that stratum beside it isn't in it.
- So a crossing that's within the tolerance of an earlier stratum is that one's, even if it's inside
  a later one. But if its line would have no segment in the earlier one, the later one keeps it.
- A study's area is the sum of its strata's, even where they overlap by the little that's allowed.
- A point that isn't a number is in no stratum. A stratum that doesn't exist is reported ahead of a
  bad effort.
- A total whose error is 0 has no degrees of freedom, though it has an interval and a plan.
- A plan compares errors, and what a placement takes off them, to about 12 digits. So rounding doesn't
  break a tie, or cost a placement. A total with no error is reported ahead of a bad wanted error.
