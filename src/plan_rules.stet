// The terms in which a Plan's claims are stated.
part of plan

spec fn SailLine.is_as_asked(self, survey: Survey) -> Bool {
  (@high - @low) * survey.point_spacing >= survey.min_line_length
    and @approach == survey.cable_length
    and @is_reversed == (survey.alternate and @line.floor_mod(2) == 0)
}

spec fn times_listed(lines: [SailLine], gaps: [Gap], line: Int, point: Int) -> Int {
  lines.count(piece => piece.line == line and piece.low <= point <= piece.high)
    + gaps.count(gap => gap.line == line and gap.low <= point <= gap.high)
}

// Of one line's points, those in `passes` are listed once, and the rest not at all.
spec fn lists_just(lines: [SailLine], gaps: [Gap], grid: Grid, line: Int, passes: [Span]) -> Bool {
  every point: Int {
    along = (point - origin_number) * grid.point_spacing
    is_inside = any inside in passes { inside.holds(along) }
    times_listed(lines, gaps, line, point) == if is_inside { 1 } else { 0 }
  }
}

spec fn fills(lines: [SailLine], gaps: [Gap], grid: Grid, boundary: Outline) -> Bool {
  every line: Int {
    if grid.line_offset(line) returns across and boundary.spans(across) returns passes {
      lists_just(lines, gaps, grid, line, passes)
    }
  }
}
