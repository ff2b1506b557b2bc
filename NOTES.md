# Notes

## Open questions about the spec
- **Which frame gets an object that lies across a border?** The spec only says that exactly one does.
  Here each object is counted by one point of it, which also decides whether it's in the region. The
  forbidden-line rule of microscopy isn't used, since at the region's edge it can credit an object
  to a frame that was clipped away.
- **Is an effort budget a cap?** Here it's the average over placements. Dropping probes, or drawing
  again, to stay under a cap would bias the estimate.
- **What makes placements independent?** The package can't see where random numbers came from. It
  refuses the one dependence that it can see, which is the same placement recorded twice.

## Rules that must always hold
1. Every survey segment and point lies within the region and outside its holes.
2. Clipping loses nothing else: every part of the region is as likely to be probed as any other, so
   the estimates are right on average.
3. Frames that tile the plane credit each object in the region to exactly one frame, even on a border.
4. An error estimate is given only when there are at least two independent placements.
5. The same region, effort and random numbers always give the same pattern.
