# Notes

## Open questions about the spec
None.

## Rules that must always hold
1. No line or approach enters an exclusion zone or its margin.
2. Adding an obstacle never renumbers or moves a point that survives.
3. The bridge list and the point files agree exactly on each line's first point, last point and count.
4. Every line is long enough to use, and has a whole straight approach.
5. Every grid point inside the boundary is either sailed once, or reported as lost for a true reason.
6. An output folder holds one whole plan, and never a line that's left over from another.
7. Saving a plan deletes nothing but an earlier plan. README.md warns of the one exception, a file
   that arrives during the swap.
8. A refused survey writes nothing, and leaves an earlier plan as it was.
9. The size limits only refuse. They change no line, point or account of a survey within them.
10. Water is shaded on the map just if the account counts it as uncovered.

## Other rules that a user would notice
- An approach is never shortened, since the cables wouldn't be straight. The line gives up its first
  points until a whole one fits. There's no run-out after its last point.
- A line's length is measured from first point to last, after room has been made for its approach.
- Only the ship's track is kept clear, so the navigator has to include half the spread in a margin.
- Point files are CSV, and not P1/90 or SPS.
- `--replace` deletes the old plan, with any edits to its files, even if no line fits the new survey,
  since the old lines may cross a new zone.
- Touching a margin counts as entering it. Lines are planned about 1 cm beyond it, for rounding.
- A point within about 1 cm of the boundary is inside, so a line along an edge is kept whole.
- A line ends wherever it leaves the boundary or meets a margin, even between two of its points.
  Across a narrow notch, the next piece's approach may run back over the piece before.
- Numbers go below 1001, and below 0, to port of a given origin and behind it.
- A point covers the cell around it, one line spacing by one point spacing, as far as that's inside
  the boundary. Area is lost only with a point, or as fringe, so a zone between two lines costs none.
- The "fringe" is water inside the boundary whose nearest point is outside.
- A point that two zones would each have cost is charged to just one of them.
- Areas are measured with corners rounded to the millimetre along and across the heading, and each
  figure is then rounded by itself, so a total can be out by 100 m² or so on a survey 100 km long.
- The limit on a boundary's width uses the same rounded corners, without the 1 cm of tolerance.
- The bridge list rounds a heading to three decimals, so one just short of north reads 360.000.
- A link is never replaced, whether it's the output folder or is inside it.
- The output folder is made afresh, so one that was there loses its group and any access list.
- A run that's killed leaves `.partial-tree-of-FOLDER` beside the folder, until the next save there.
- The map is drawn to a hundredth of a pixel, which is about a metre on a survey 100 km long.
- The map shows U+FFFD for a character in a name that XML forbids.
