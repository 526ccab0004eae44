# Notes

## Open questions about the spec
- **How long is an approach?** One cable length, before a line's first point. There's no run-out
  after its last point, and the turns between lines aren't planned.
- **What if an approach would enter a zone?** The line gives up its first points until a whole
  approach fits. An approach is never shortened, since the cables wouldn't be straight.
- **How short is too short?** Shorter than the cable, from first point to last, unless the survey
  gives another minimum. That's measured after room has been made for the approach.
- **Does the width of the towed cables count?** No. Only the ship's track is kept out of a margin,
  so the navigator has to include half the spread in it.
- **Which format do the point files have?** The spec names none, so they're CSV, and not P1/90 or SPS.

## Rules that must always hold
1. No line or approach enters an exclusion zone or its margin.
2. Adding an obstacle never renumbers or moves a point that survives.
3. The bridge list and the point files agree exactly on each line's first point, last point and count.
4. Every line is long enough to use, and has a whole straight approach.
5. Every grid point inside the boundary is either sailed once, or reported as lost for a true reason.
6. An output folder holds one whole plan, and never a line that's left over from another.
7. Saving a plan deletes nothing but an earlier plan.

## Other rules that a user would notice
- Touching a margin counts as entering it. Lines are planned about 1 cm beyond it, for rounding.
- A point within about 1 cm of the boundary is inside, so a line along an edge is kept whole.
- A line ends wherever it leaves the boundary or meets a margin, even between two of its points.
  Across a narrow notch, the next piece's approach may run back over the piece before.
- Numbers go below 1001, and below 0, to port of a given origin and behind it.
- A point covers the cell around it, one line spacing by one point spacing, as far as that's inside
  the boundary. So a small zone that lies between two lines costs no area.
- The "fringe" is water inside the boundary whose nearest point is outside. The map doesn't shade it.
- A point that two zones would each have cost is charged to just one of them.
- Areas are measured with corners rounded to the millimetre along and across the heading, and each
  figure is then rounded by itself, so a total can be out by a few square metres.
- The bridge list rounds a heading to three decimals, so one just short of north reads 360.000.
- A link is never replaced, whether it's the output folder or is inside it.
