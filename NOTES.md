# Notes

## Open questions about the spec
- **How long is an approach?** One cable length, before a line's first point. There's no run-out
  after its last point, and the turns between lines aren't planned.
- **What if an approach would enter a zone?** The line gives up its first points until a whole
  approach fits. An approach is never shortened, since the cables wouldn't be straight.
- **How short is too short?** Shorter than the cable, from first point to last, unless the survey
  gives another minimum. That's measured after room has been made for the approach.
- **Does the width of the towed cables count?** No. Only the ship's track is kept out of a margin,
  so the navigator has to include half the spread in it.
- **Which format do the point files have?** The spec names none, so they're CSV, and not P1/90 or SPS.

## Rules that must always hold
1. No line or approach enters an exclusion zone or its margin.
2. Adding an obstacle never renumbers or moves a point that survives.
3. The bridge list and the point files agree exactly on each line's first point, last point and count.
4. Every line is long enough to use, and has a whole straight approach.
5. Every grid point inside the boundary is either sailed once, or reported as lost for a true reason.
6. An output folder holds one whole plan, and never a line that's left over from another.
