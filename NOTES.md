# Notes

## Open questions about the spec
- **Which frame gets an object that lies across a border?** The spec only says that exactly one does.
  Here each object is counted by one point of it, which also decides whether it's in the region. The
  forbidden-line rule of microscopy isn't used, since at the region's edge it can credit an object
  to a frame that was clipped away.
- **Is an effort budget a cap?** Here it's the average over placements. Dropping probes, or drawing
  again, to stay under a cap would bias the estimate.
- **What makes placements independent?** The package can't see where random numbers came from. It
  refuses the one dependence that it can see, which is the same placement recorded twice.

## Rules that must always hold
1. Every survey segment and point lies within the region and outside its holes.
2. Clipping loses nothing else: every part of the region is as likely to be probed as any other, so
   the estimates are right on average.
3. Frames that tile the plane credit each object in the region to exactly one frame, even on a border.
4. An error estimate is given only when there are at least two independent placements.
5. The same region, effort and random numbers always give the same pattern.

## Other rules
- A hole may overlap other holes, or stick out of the outline. It takes away all that it covers.
- A ring that crosses itself is read by the even-odd rule.
- Segments and points stay off the region's edges by about 1e-14 of the largest coordinate. So a line
  that runs exactly along an edge, or a grid point that's exactly on one, is left out.
- An object on an edge, or about that close to one, is in the region.
- Clipping keeps or drops a frame, and doesn't cut its square. One that only touches an edge is kept,
  and so is one that's hidden by several holes, or by a hole and the outside, together. `is_whole` is
  false for a frame that an edge touches.
- A budget of frames is in whole frames' worth of area, so somewhat more are laid, some of them in
  part. It's refused if frames of the given side would have to overlap.
- A path that only touches a line at one of its points crosses it twice or not at all, depending on
  the side that it comes from.
- Two placements are the same if the random numbers that the pattern uses are, whatever the spacing.
  Lines don't use `along`.
- Readings with different spacings may be combined, and weigh the same. Nothing checks that they're
  from one region.
- A count is refused if it's negative, if it's above 0 when nothing was laid, or if there are more
  hits than points.
- Coordinates have to be within ±1e100. A region is refused as having no area if all of them are
  within ±1e-100, or if it's no thicker than the margin at its edges.
- A spacing or a side has to be from about 1e-12 to 1,000 times the region's largest coordinate. It's
  rounded to the lattice, and the pattern's `spacing` and `side` give what was used.
