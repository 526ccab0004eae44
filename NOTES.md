# Notes

## Rules that must always hold
1. No line, approach or run-out enters an exclusion zone or its margin, whichever way it's sailed,
   either on the grid or as its positions are written.
2. Adding an obstacle never renumbers or moves a point that survives.
3. The bridge list and the point files agree exactly on each line's first point, last point and count.
4. Every line is long enough to use, and has its own whole straight approach and run-out.
5. Every grid point inside the boundary is either sailed once, or reported as lost for a true reason.
6. `either_way` never costs a point that's sailed without it.
7. A run either leaves the output folder as it was, as a refused survey does, or leaves it holding
   one whole new plan. It deletes nothing but an earlier plan. README.md warns of the one exception,
   a file that arrives during the swap.
8. Every position in the point files and the bridge list is the millimetre figure, rounded to the
   decimals that were asked for.
9. With fewer decimals, a margin is widened only along a piece that would be rounded into it, with
   that piece's approach and run-out. The line gives up points there, and the survey isn't refused.
10. The map shades water just if the account counts it as uncovered. It draws every zone in its view,
    with its margin to scale and its name, however small or thin it is.
11. Obstacles are tried in the zones' order, and areas are added up in the edges' order. Which zone
    is blamed, and how an area is rounded, depend on it.

## Other rules that a user would notice
### Lines and points
- Touching a margin counts as entering it. Lines are planned about 1 cm beyond it, for rounding.
- A point within about 1 cm of the boundary is inside, so a line along an edge is kept whole.
- A line ends wherever it leaves the boundary or meets a margin, even between two of its points.
- A line's length is measured from its first point to its last.
- Numbers go below 1001, and below 0, to port of a given origin and behind it.
- With `either_way`, a new zone can turn a piece around, which renames it. It can even gain points,
  if it closes the line's own way and so frees the other.
- The limit on a boundary's width uses corners that are rounded to the millimetre across the heading,
  without the 1 cm of tolerance.

### Fewer decimals
- The boundary goes by the grid, so a point can be written just outside it.
- Points that are closer together than the last decimal can be written at the same position.
- A point that's lost "in" a margin can be up to 72 cm outside it. A new zone can win such a point
  back, if it changes the piece that was rounded into the margin.
- A point between a margin and the water that's closed for rounding isn't "in" the margin. It's lost
  for want of an approach or a run-out, so it can split that zone's gap in the account.

### The bridge list and the account
- The bridge list goes by line, and then by lowest point, whichever way a piece is sailed.
- The bridge list rounds a heading to three decimals, so one just short of north reads 360.000.
- A point covers the cell around it, one line spacing by one point spacing, as far as that's inside
  the boundary. Area is lost only with a point, or as fringe, so a zone between two lines costs none.
- A point that two zones would each have cost is charged to just one of them.
- With `either_way`, a gap that's "too short to use" can be longer than the shortest line, if some
  of its points only have room one way, and the rest only the other.
- The "fringe" is water inside the boundary whose nearest point is outside.
- Areas are measured with corners rounded to the millimetre along and across the heading, and each
  figure is then rounded by itself, so a total can be out by 100 m² or so on a survey 100 km long.

### The map
- It's drawn to a hundredth of a pixel, which is about a metre on a survey 100 km long.
- No zone or margin is drawn under a pixel wide. A polygon that's under a tenth of a pixel each way
  has a round margin.
- Its view holds all the water that an approach or a run-out might need, used or not.
- An arrowhead is at its piece's middle. Without `either_way`, there are none.
- It shows U+FFFD for a character in a name that XML forbids.

### The output folder
- `--replace` deletes the old plan, with any edits to its files, even if no line fits the new survey,
  since the old lines may cross a new zone.
- A link is never replaced, whether it's the output folder or is inside it.
- The folder is made afresh, so one that was there loses its group and any access list.
- A run that's killed leaves `.partial-tree-of-FOLDER` beside the folder, until the next save there.
