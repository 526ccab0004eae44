// Fills a survey's boundary with sail lines, and keeps a record of the points that are lost.
import ./clearance { Exclusions, Route }
import ./decimals { Decimals, farthest_shift, rounded }
import ./geometry { Position, Segment }
import ./grid { Grid, Offset, boundary_tolerance }
import ./listings
import ./margins { Margins }
import ./outline { Outline, Span, are_separate }
import ./stretches { Course, Loss, Obstacle, Section, times_held }
import ./survey { Survey, Zone }

part plan_rules, widening

// Lines are planned this many millimetres beyond a margin, which is more than all the rounding on
// the way into the grid's frame and back.
const margin_allowance = 10

// The points `low` to `high` of one line of the grid, which the ship sails in one go.
pub data SailLine { line: Int, low: Int, high: Int, is_reversed: Bool, approach: Int, run_out: Int }
  where low < high

pub data Gap { line: Int, low: Int, high: Int, loss: Loss }

pub type Plan {
  pub readonly survey: Survey,
  pub readonly grid: Grid,
  pub readonly lines: List<SailLine>,
  pub readonly gaps: List<Gap>,
}
  claim every line in @lines {
    every zone in @survey.zones {
      clearance.keeps_out(line.track(@grid), zone, clearance.rounding_room)
    }
  }

  // With fewer decimals, no leg between a line's rounded positions enters a zone or its margin.
  claim every line in @lines {
    every zone in @survey.zones {
      if @survey.decimals < 3 and line.as_written(@grid, @survey.decimals) returns positions {
        clearance.legs_keep_out(positions, zone, room: 0)
      }
    }
  }

  // The grid has the survey's spacings, and its origin if it gives one.
  claim @grid.line_spacing == @survey.line_spacing and @grid.point_spacing == @survey.point_spacing
  claim if @survey.origin is some(origin) { @grid.origin == origin }

  // Every line is long enough to use, has a whole approach and run-out, and is sailed a way that's
  // allowed.
  claim every line in @lines { line.is_as_asked(@survey) }

  // No point is sailed twice, lost twice, or both sailed and lost.
  claim every line: Int {
    every point: Int { times_listed(@lines, @gaps, line, point) <= 1 }
  }

  // A point is sailed or lost just if it's in a pass through the boundary.
  // - Finding those passes is only tested.
  claim fills(@lines, @gaps, Frame(@survey, @grid))

  // What's lost is lost for its reason, and without `either_way`, a line only ends at the boundary
  // or for a zone.
  // - Finding the parts of a line that a zone closes is only tested.
  claim are_explained(@lines, @gaps, Frame(@survey, @grid))

// No point of a line, and nowhere between its points, on the cable's length of water before its
// first or on the run-out after its last, is in a zone or its margin, even once it has been rounded
// to the millimetre.
pub proof fn nothing_enters_a_zone(
  plan: Plan,
  line: SailLine,
  zone: Zone,
  along: Int,
  position: Position,
) {
  spec (grid, cable, run_out) = (plan.grid, plan.survey.cable_length, plan.survey.run_out)
  spec below = if line.is_reversed { run_out } else { cable }
  spec above = if line.is_reversed { cable } else { run_out }

  require plan.lines.has(line), plan.survey.zones.has(zone)
  require grid.along(line.low) - below <= along <= grid.along(line.high) + above
  require grid.is_at(position, along, grid.across(line.line))

  claim if line.track(grid) returns _ { clearance.is_safe(position, zone) }

  if line.track(grid) returns track {
    spec (start, end) = (line.start_along(grid), line.end_along(grid))
    clearance.rounding_stays_beside(
      grid,
      track,
      start,
      end,
      grid.across(line.line),
      along,
      position,
    )
    clearance.beside_is_safe(position, track, (along - start).abs(), (end - start).abs(), zone)
  }
}

// No point that's sailed without `either_way` is lost with it.
pub proof fn either_way_costs_no_point(usual: Plan, plan: Plan, piece: SailLine, gap: Gap) {
  require identical(usual.survey, Survey { ..plan.survey, either_way: false })
  require usual.grid == Grid(usual.survey), plan.grid == Grid(plan.survey)
  require usual.lines.has(piece), plan.gaps.has(gap), gap.line == piece.line

  spec (usual_frame, frame) = (Frame(usual.survey, usual.grid), Frame(plan.survey, plan.grid))
  claim if plan.grid.line_offset(gap.line) returns across
      and frame.boundary.spans(across) returns _ {
    if usual_frame.course(gap.line) returns _ and frame.course(gap.line) returns _ {
      piece.high < gap.low or gap.high < piece.low
    }
  }

  prove usual_frame.boundary == frame.boundary and usual_frame.margins == frame.margins
  prove usual_frame.widened == frame.widened
  if plan.grid.line_offset(gap.line) returns across
      and frame.boundary.spans(across) returns passes {
    if usual_frame.course(gap.line) returns usual_course and frame.course(gap.line) returns course {
      spec lost = Section { low: gap.low, high: gap.high, outcome: :lost(gap.loss) }
      spec sailed = Section {
        low: piece.low,
        high: piece.high,
        outcome: :sailed(piece.is_reversed),
      }

      // If rounding has closed different water for each, `Lane.widen` has compared their points.
      if usual_course == Course { ..course, either_way: false } {
        course.loses_no_usual_point(lost, usual_course, sailed, passes)
      } else {
        prove plan.survey.could_round_into_zone()
        prove not loses_any(course.divide_all(passes), usual_course.divide_all(passes))
        prove course.divide_all(passes).has(lost) and usual_course.divide_all(passes).has(sailed)
      }
    }
  }
}

pub fn Plan.new(survey: Survey) -> Plan {
  claim identical(result.survey, survey) and result.grid == Grid(survey)

  grid = Grid(survey)
  (lines, gaps) = Frame(survey, grid).lay_out()
  if not are_clear_on_grid(lines, grid, survey.zones) {
    panic("a line was planned through an exclusion zone")
  }

  if survey.could_round_into_zone() and not are_clear_as_written(lines, grid, survey) {
    panic("a line was rounded into an exclusion zone")
  }

  Plan { survey, grid, lines, gaps }
}

fn are_clear_on_grid(lines: [SailLine], grid: Grid, zones: [Zone]) -> Bool {
  claim if result {
    every line in lines {
      every zone in zones {
        clearance.keeps_out(line.track(grid), zone, clearance.rounding_room)
      }
    }
  }

  exclusions = Exclusions(zones, clearance.rounding_room)
  for line in lines {
    track = line.track(grid)
    if not Route([track.from, track.to], grid.ahead).is_clear_of_zones(exclusions) { return false }
    prove every zone in zones { clearance.keeps_out(track, zone, clearance.rounding_room) }
  }

  true
}

fn are_clear_as_written(lines: [SailLine], grid: Grid, survey: Survey) -> Bool {
  exclusions = Exclusions(survey.zones, room: 0)
  lines.all(
    line => Route(line.as_written(grid, survey.decimals), grid.ahead).is_clear_of_zones(exclusions)
  )
}

// A survey with its boundary and zones turned to the grid.
type Frame {
  survey: read Survey,
  grid: Grid,
  boundary: Outline,
  margins: Margins,
  widened: Margins?,  // All the water that fewer decimals could round into each margin.
}
  claim (@widened is not none) == @survey.could_round_into_zone()

fn Frame.new(survey: Survey, grid: Grid) -> Frame {
  // A loss names a zone by its index, so none may be dropped or moved.
  claim result.margins.outlines.size == survey.zones.size
  claim every at, zone in survey.zones {
    result.margins.outlines[at].edges == Outline(grid, zone.edges(), reach: 0).edges
  }

  // A zone's widened margin has its edges, and only reaches as much further as rounding needs.
  claim if result.widened is some(widened) {
    widened.outlines.size == survey.zones.size and every at, outline in widened.outlines {
      outline.edges == result.margins.outlines[at].edges
        and outline.reach
          == survey.zones[at].reach() + margin_allowance + farthest_shift(survey.decimals)
    }
  }

  boundary = Outline(grid, survey.boundary.edges(), boundary_tolerance)
  margins =
    Margins(survey.zones.map(zone => Outline(grid, zone.edges(), zone.reach() + margin_allowance)))
  widened = if survey.could_round_into_zone() {
    margins.widened_by(farthest_shift(survey.decimals))
  } else {
    none
  }

  Frame { survey, grid, boundary, margins, widened }
}

fn Frame.lay_out(self) -> (List<SailLine>, List<Gap>) {
  proved require @grid.point_spacing == @survey.point_spacing
  claim every line in result.0 { line.is_as_asked(@survey) }
  claim every line: Int {
    every point: Int { times_listed(result.0, result.1, line, point) <= 1 }
  }

  claim fills(result.0, result.1, self) and are_explained(result.0, result.1, self)

  width = @boundary.width()
  first = @grid.last_line_by(width.low)
  last = @grid.last_line_by(width.high)
  var lines = List<SailLine>(), gaps = List<Gap>()
  for line in first..last + 1 {
    invariant every other: Int {
      every point: Int {
        times_listed(lines, gaps, other, point) <= if first <= other < line { 1 } else { 0 }
      }
    }

    invariant every done in first..line { fills_line(lines, gaps, self, done) }

    @lay_line(line, edit lines, edit gaps)
  }

  prove every line: Int {
    if not first <= line <= last { not width.holds(@grid.across(line)) }
  }

  (lines, gaps)
}

fn Frame.lay_line(self, line: Int, edit lines: List<SailLine>, edit gaps: List<Gap>) {
  proved require @grid.point_spacing == @survey.point_spacing
  proved require every piece in lines { piece.is_as_asked(@survey) }
  proved require are_explained(lines, gaps, self)
  proved require every point: Int { times_listed(lines, gaps, line, point) == 0 }
  claim every piece in lines { piece.is_as_asked(@survey) }
  claim are_explained(lines, gaps, self) and fills_line(lines, gaps, self, line)
  claim every other: Int {
    every point: Int {
      if other == line {
        times_listed(lines, gaps, other, point) <= 1
      } else {
        times_listed(lines, gaps, other, point) == times_listed(old lines, old gaps, other, point)
      }
    }
  }

  course = @course(line)
  sections = course.divide_all(@boundary.spans(@grid.line_offset(line)))
  for at, section in sections {
    invariant are_explained(lines, gaps, self)
    invariant every other: Int {
      every point: Int {
        times_listed(lines, gaps, other, point)
          == times_listed(old lines, old gaps, other, point)
            + if other == line { times_held(sections[..at], point) } else { 0 }
      }
    }

    match section.outcome {
      :sailed(is_reversed) => lines.push(SailLine(line, course, section, is_reversed))
      :lost(loss) => gaps.push(Gap { line, low: section.low, high: section.high, loss })
    }
  }
}

fn Frame.is_reversed(self, line: Int) -> Bool { @survey.alternate and line % 2 == 0 }

fn Frame.course(self, line: Int) -> Course {
  // Fewer decimals may close more of the line, or keep it to its own way, and nothing else.
  claim if @course_on_grid(line) returns on_grid {
    result == Course { ..on_grid, obstacles: result.obstacles, either_way: result.either_way }
      and (on_grid.either_way or not result.either_way)
      and (@survey.decimals < 3 or result == on_grid)
  }

  // Nothing is opened, and whatever more is closed for a zone lies where that zone's widened margin
  // was found to meet the line.
  claim if @course_on_grid(line) returns on_grid {
    match @widened {
      none => result == on_grid
      some(widened) => is_widening(
        result.obstacles,
        on_grid.obstacles,
        widened.obstacles_at(@grid.line_offset(line)),
      )
    }
  }

  course = @course_on_grid(line)
  widened = @widened else return course

  across = @grid.line_offset(line)
  lane = Lane {
    line,
    passes: @boundary.spans(across),
    widened: widened.obstacles_at(across),
    zones: @survey.zones,
    decimals: @survey.decimals,
  }

  lane.widen(course)
}

fn Frame.course_on_grid(self, line: Int) -> Course {
  claim result.grid == @grid and result.min_length == @survey.min_line_length

  // Room is left for one whole approach and run-out, going a way that the survey allows.
  claim result.approach == @survey.cable_length and result.run_out == @survey.run_out
  claim result.is_reversed == runs_back(@survey, line) and result.either_way == @survey.either_way

  // An obstacle is charged to the zone that it's a part of.
  claim every obstacle in result.obstacles {
    obstacle.zone < @margins.outlines.size
      and @margins.outlines[obstacle.zone].spans(@grid.line_offset(line)).has(obstacle.span)
  }

  Course {
    grid: @grid,
    obstacles: @margins.obstacles_at(@grid.line_offset(line)),
    is_reversed: @is_reversed(line),
    either_way: @survey.either_way,
    approach: @survey.cable_length,
    run_out: @survey.run_out,
    min_length: @survey.min_line_length,
  }
}

fn SailLine.new(line: Int, course: Course, section: Section, is_reversed: Bool) -> SailLine {
  (low, high) = (section.low, section.high)
  SailLine { line, low, high, is_reversed, approach: course.approach, run_out: course.run_out }
}

// A line is named after where it starts, so an obstacle elsewhere can't give its name to another.
pub fn SailLine.name(self) -> Text { "L{@line}_P{@first_point()}" }

pub fn SailLine.first_point(self) -> Int {
  if @is_reversed { @high } else { @low }
}

pub fn SailLine.last_point(self) -> Int {
  if @is_reversed { @low } else { @high }
}

pub fn SailLine.point_count(self) -> Int { @high - @low + 1 }

pub fn SailLine.length(self, grid: Grid) -> Int {
  claim result == grid.along(@high) - grid.along(@low)

  (@high - @low) * grid.point_spacing
}

pub fn SailLine.track(self, grid: Grid) -> Segment {
  // It starts a whole approach before the line, on the side that the ship comes from, and ends a
  // whole run-out beyond the line's far end.
  claim grid.is_at(result.from, @start_along(grid), grid.across(@line))
  claim grid.is_at(result.to, @end_along(grid), grid.across(@line))

  ahead = if @is_reversed { -1 } else { 1 }
  start = grid.point_offset(@first_point()) - ahead * @approach
  end = grid.point_offset(@last_point()) + ahead * @run_out
  across = grid.line_offset(@line)
  Segment {
    from: grid.position_of(Offset { along: start, across }),
    to: grid.position_of(Offset { along: end, across }),
  }
}
