// The terms in which a Plan's claims are stated.
part of plan

spec fn runs_back(survey: Survey, line: Int) -> Bool { survey.alternate and line.floor_mod(2) == 0 }

spec fn SailLine.is_as_asked(self, survey: Survey) -> Bool {
  (@high - @low) * survey.point_spacing >= survey.min_line_length
    and @approach == survey.cable_length
    and @run_out == survey.run_out
    and (survey.either_way or @is_reversed == runs_back(survey, @line))
}

spec fn SailLine.start_along(self, grid: Grid) -> Int {
  if @is_reversed { grid.along(@high) + @approach } else { grid.along(@low) - @approach }
}

spec fn SailLine.end_along(self, grid: Grid) -> Int {
  if @is_reversed { grid.along(@low) - @run_out } else { grid.along(@high) + @run_out }
}

spec fn times_listed(lines: [SailLine], gaps: [Gap], line: Int, point: Int) -> Int {
  lines.count(piece => piece.line == line and piece.low <= point <= piece.high)
    + gaps.count(gap => gap.line == line and gap.low <= point <= gap.high)
}

// Of one line's points, those in `passes` are listed once, and the rest not at all.
spec fn lists_just(lines: [SailLine], gaps: [Gap], grid: Grid, line: Int, passes: [Span]) -> Bool {
  every point: Int {
    is_inside = any inside in passes { inside.holds(grid.along(point)) }
    times_listed(lines, gaps, line, point) == if is_inside { 1 } else { 0 }
  }
}

spec fn fills_line(lines: [SailLine], gaps: [Gap], frame: Frame, line: Int) -> Bool {
  if frame.grid.line_offset(line) returns across and frame.boundary.spans(across) returns passes {
    lists_just(lines, gaps, frame.grid, line, passes)
  }
}

spec fn fills(lines: [SailLine], gaps: [Gap], frame: Frame) -> Bool {
  every line: Int { fills_line(lines, gaps, frame, line) }
}

spec fn Frame.explains(self, line: Int, section: Section) -> Bool {
  if @grid.line_offset(line) returns across and @boundary.spans(across) returns passes {
    if @course(line) returns course {
      course.explains(section, passes)
        and if course.divide_all(passes) returns sections { sections.has(section) }
    }
  }
}

spec fn are_explained(lines: [SailLine], gaps: [Gap], frame: Frame) -> Bool {
  every piece in lines {
    frame.explains(piece.line, Section {
      low: piece.low,
      high: piece.high,
      outcome: :sailed(piece.is_reversed),
    })
  }
    and every gap in gaps {
      frame.explains(gap.line, Section { low: gap.low, high: gap.high, outcome: :lost(gap.loss) })
    }
}

// Whether one of this zone's obstacles holds the place at `along`.
spec fn closes(obstacles: [Obstacle], zone: Int, along: Int) -> Bool {
  any obstacle in obstacles { obstacle.zone == zone and obstacle.span.holds(along) }
}

// Each zone still closes all that it did, and whatever more it closes is in one of its `widened`
// parts.
spec fn is_widening(obstacles: [Obstacle], earlier: [Obstacle], widened: [Obstacle]) -> Bool {
  every zone: Size {
    every along: Int {
      closes(obstacles, zone, along) == closes(earlier, zone, along)
        or (closes(obstacles, zone, along) and closes(widened, zone, along))
    }
  }
}
