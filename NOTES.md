# Notes

## Open questions about the spec
None.

## Rules that must always hold
1. No line, approach or run-out enters an exclusion zone or its margin, whichever way it's sailed,
   either on the grid or as its positions are written.
2. Adding an obstacle never renumbers or moves a point that survives.
3. The bridge list and the point files agree exactly on each line's first point, last point and count.
4. Every line is long enough to use, and has its own whole straight approach and run-out.
5. Every grid point inside the boundary is either sailed once, or reported as lost for a true reason.
6. An output folder holds one whole plan, and never a line that's left over from another.
7. Saving a plan deletes nothing but an earlier plan. README.md warns of the one exception, a file
   that arrives during the swap.
8. A refused survey writes nothing, and leaves an earlier plan as it was.
9. The size limits only refuse. They change no line, point or account of a survey within them.
10. Water is shaded on the map just if the account counts it as uncovered.
11. `either_way` never costs a point that's sailed without it.
12. A survey that uses neither `run_out` nor `either_way` gets the files that it got before there
    were such fields, unless it asks for fewer decimals.
13. Every position in the point files and the bridge list has the decimals that were asked for. It's
   the millimetre figure rounded to the nearest, with a half going away from zero, and no sign on zero.
14. A survey without `decimals`, or with 3, gets the files that it got before there was such a field.
15. With fewer decimals, a margin is widened only along a piece that would be rounded into it, with
   that piece's approach and run-out. The line gives up points there, and the survey isn't refused.
16. Every zone in the map's view is drawn, with its margin to scale and its name, however small or
   thin it is. This comes before rules 12 and 14.
17. Being faster changes no file. Obstacles keep the zones' order, and areas the edges' order.

## Other rules that a user would notice
- An approach or a run-out is never shortened, since the cables wouldn't be straight. The line gives
  up its first or last points until a whole one fits. Neither covers any water.
- A line's length is measured from first point to last, after room has been made for both.
- With `either_way`, a new zone can turn a piece around, which renames it. It can even gain points,
  if it closes the line's own way and so frees the other.
- With `either_way`, a gap that's "too short to use" can be longer than the shortest line, if some
  of its points only have room one way, and the rest only the other.
- The bridge list goes by line, and then by lowest point, whichever way a piece is sailed.
- Only the ship's track is kept clear, so the navigator has to include half the spread in a margin.
- Point files are CSV, and not P1/90 or SPS.
- `--replace` deletes the old plan, with any edits to its files, even if no line fits the new survey,
  since the old lines may cross a new zone.
- Touching a margin counts as entering it. Lines are planned about 1 cm beyond it, for rounding.
- Lengths, the shortest line and the boundary go by the grid. As it's written with fewer decimals, a
  line or an approach can be a little shorter, and a point can be just outside the boundary.
- With fewer decimals, a point that's lost "in" a margin can be up to 72 cm outside it. A new zone can
  win such a point back, if it changes the piece that was rounded into the margin.
- A point between a margin and the water that's closed for rounding isn't "in" the margin. It's lost
  for want of an approach or a run-out, so it can split that zone's gap in the account.
- Points that are closer together than the last decimal can be written at the same position.
- A point within about 1 cm of the boundary is inside, so a line along an edge is kept whole.
- A line ends wherever it leaves the boundary or meets a margin, even between two of its points.
  Across a narrow notch, an approach or a run-out may run over the piece on the other side.
- Numbers go below 1001, and below 0, to port of a given origin and behind it.
- A point covers the cell around it, one line spacing by one point spacing, as far as that's inside
  the boundary. Area is lost only with a point, or as fringe, so a zone between two lines costs none.
- The "fringe" is water inside the boundary whose nearest point is outside.
- A point that two zones would each have cost is charged to just one of them.
- Areas are measured with corners rounded to the millimetre along and across the heading, and each
  figure is then rounded by itself, so a total can be out by 100 m² or so on a survey 100 km long.
- The limit on a boundary's width uses the same rounded corners, without the 1 cm of tolerance.
- The bridge list rounds a heading to three decimals, so one just short of north reads 360.000.
- A link is never replaced, whether it's the output folder or is inside it.
- The output folder is made afresh, so one that was there loses its group and any access list.
- A run that's killed leaves `.partial-tree-of-FOLDER` beside the folder, until the next save there.
- The map is drawn to a hundredth of a pixel, which is about a metre on a survey 100 km long.
- No zone or margin is drawn under a pixel wide. A polygon that's under a tenth of a pixel each way
  is drawn as a dot, with a round margin.
- The map's view holds all the water that an approach or a run-out might need, used or not.
- With `either_way`, every piece has an arrowhead at its middle. Without it, none has.
- The map shows U+FFFD for a character in a name that XML forbids.
