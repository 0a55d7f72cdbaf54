# Notes

## Open questions about the spec
- **Who states the percentage?** The spec doesn't say. Here it's `--tolerance`, which has no default
  and applies to every material. The protocol doesn't record it.
- **What if a region changes after a protocol was saved?** New measurements or another tolerance can
  leave an old frequency sweep outside its region. Here the protocol still opens, those steps are
  flagged, and it can't be saved again until each one has been corrected or deleted.
- **What does dropping an existing step's rejected edit do?** Here it drops the edit and keeps the
  step, since an abandoned step has to leave the protocol as it was.
- **What if a material was measured twice at one strain?** Then "the first point" and "the run" may
  have no single meaning, so the data is refused, with the line.

## Rules that must always hold
1. A material's linear region is the longest run of points, from its lowest strain, whose modulus
   stays within the stated percentage of the first point's. Nothing is rounded.
2. No frequency sweep in a protocol that I save has a strain outside its material's region.
3. A frequency sweep outside its region is rejected with the region's bounds, and I'm asked whether
   to edit it again or drop it. One inside its region is accepted.
4. After I insert, move or delete a step, the steps are numbered 1 to n without gaps, and the others
   keep their settings and their order.
5. A step that I abandon leaves the protocol as it was.
6. A save never leaves half a protocol, and never replaces someone else's change unless I say so.
