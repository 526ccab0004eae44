// Keeps lines out of the zones once their positions are rounded to fewer decimals, which can move
// them by far more than `margin_allowance`. A zone's widened margin is all the water that could be
// rounded into its margin. That's only closed along a piece that really is rounded in.
part of plan

// Every straight leg that a ship could take from the files: from point to point, and between any
// two of the bridge list's positions.
fn SailLine.as_written(self, grid: Grid, decimals: Decimals) -> List<Position> {
  track = @track(grid)
  (start, end) = (rounded(track.from, decimals), rounded(track.to, decimals))
  points = listings.points(grid, self).map(point => rounded(point.position, decimals))
  (first, last) = (points[0], points[points.size - 1])

  // A route only has a leg from each position to the next. So from `last`, it goes once around the
  // bridge list's four positions, and then takes both diagonals, which are last to start and end to
  // first. Getting from one diagonal to the other repeats the leg between start and end.
  points + [end, start, first, last, start, end, first]
}

// One line of the grid, and the parts of it that are in a `widened` margin.
data Lane { line: Int, passes: [Span], widened: [Obstacle], zones: [Zone], decimals: Decimals }

// Returns the course, with enough more of it closed that its pieces are clear as they're written.
fn Lane.widen(self, course: Course) -> Course {
  proved require are_separate(@passes)
  claim result == Course { ..course, obstacles: result.obstacles, either_way: result.either_way }
  claim is_widening(result.obstacles, course.obstacles, @widened)
  claim course.either_way or not result.either_way
  claim if @cleared(Course { ..course, either_way: false }) returns own {
    result == own
      or (course.either_way and not loses_any(result.divide_all(@passes), own.divide_all(@passes)))
  }

  usual = @cleared(Course { ..course, either_way: false })
  if not course.either_way { return usual }

  // Water that's closed for a piece that was turned around mustn't cost a point of the usual ones.
  either = @cleared(course)
  if loses_any(either.divide_all(@passes), usual.divide_all(@passes)) { usual } else { either }
}

fn loses_any(sections: [Section], usual: [Section]) -> Bool {
  sections.any(section => {
    section.outcome is :lost(_)
      and usual.any(
        piece => piece.outcome is :sailed(_)
          and piece.low <= section.high
          and section.low <= piece.high
      )
  })
}

// A piece that's cut back has new ends, which are rounded differently, so it's tried again. Each
// round closes some water that was open, so they come to an end.
fn Lane.cleared(self, take course: Course) -> Course {
  proved require are_separate(@passes)
  claim result == Course { ..old course, obstacles: result.obstacles }
  claim is_widening(result.obstacles, (old course).obstacles, @widened)

  loop {
    invariant is_widening(course.obstacles, (old course).obstacles, @widened)

    hazards = @pieces(course).flat_map(piece => @hazards(piece, course.grid))
    if hazards.is_empty() { return course }
    for hazard in hazards { hazard.close(edit course.obstacles, course.grid) }
  }
}

fn Lane.pieces(self, course: Course) -> List<SailLine> {
  proved require are_separate(@passes)

  course.divide_all(@passes).filter_map(section => {
    :sailed(is_reversed) = section.outcome else return none
    SailLine(@line, course, section, is_reversed)
  })
}

// A part of the line that's in a `widened` margin, and how much of that is `used` by a piece.
data Hazard { zone: Size, widened: Span, used: Span }
  where widened.low <= used.low and used.high <= widened.high

// The hazards of the zones whose margins this piece enters, as it's written.
fn Lane.hazards(self, piece: SailLine, grid: Grid) -> List<Hazard> {
  claim every hazard in result {
    @widened.has(Obstacle { zone: hazard.zone, span: hazard.widened })
  }

  suspects = @widened.filter_map(part => {
    Hazard { zone: part.zone, widened: part.span, used: try part.span.overlap(piece.span(grid)) }
  })

  if suspects.is_empty() { return [] }

  written = piece.as_written(grid, @decimals)
  route = Route(written, grid.ahead)
  suspects.filter(suspect => not route.is_clear_of_zone(@zones[suspect.zone], room: 0))
}

// If the zone has an obstacle there already, with no point between it and the water that's used,
// that one grows, so that the account has a single gap.
fn Hazard.close(self, edit obstacles: List<Obstacle>, grid: Grid) {
  claim is_widening(obstacles, old obstacles, [Obstacle { zone: @zone, span: @widened }])

  // The zone gains the points that the piece used, and no zone gains or loses any other.
  claim every zone: Size {
    every point: Int {
      spec along = grid.along(point)
      closes(obstacles, zone, along)
        == (closes(old obstacles, zone, along) or (zone == @zone and @used.holds(along)))
    }
  }

  for edit obstacle in obstacles {
    if obstacle.zone == @zone
        and obstacle.span.overlap(@widened) is not none
        and not has_point_between(obstacle.span, @used, grid) {
      obstacle.span = Span {
        low: min(obstacle.span.low, @used.low),
        high: max(obstacle.span.high, @used.high),
      }

      return
    }
  }

  obstacles.push(Obstacle { zone: @zone, span: @used })
}

fn has_point_between(one: Span, other: Span, grid: Grid) -> Bool {
  grid.last_point_by(min(one.high, other.high)) < grid.last_point_by(max(one.low, other.low) - 1)
}

// The part of its line that a piece uses, with its approach and run-out.
fn SailLine.span(self, grid: Grid) -> Span {
  (below, above) = if @is_reversed { (@run_out, @approach) } else { (@approach, @run_out) }
  Span { low: grid.point_offset(@low) - below, high: grid.point_offset(@high) + above }
}
