// Fills a survey's boundary with sail lines, and keeps a record of the points that are lost.
import ./clearance
import ./geometry { Position, Segment }
import ./grid { Grid, Offset, boundary_tolerance }
import ./outline { Outline }
import ./stretches { Course, Loss, Obstacle }
import ./survey { Survey, Zone }

// Lines are planned this many millimetres beyond a margin, which is more than all the rounding on
// the way into the grid's frame and back.
const margin_allowance = 10

// The points `low` to `high` of one line of the grid, which the ship sails in one go.
pub data SailLine { line: Int, low: Int, high: Int, is_reversed: Bool, approach: Int }
  where low < high

pub data Gap { line: Int, low: Int, high: Int, loss: Loss }

pub type Plan {
  pub readonly survey: Survey,
  pub readonly grid: Grid,
  pub readonly lines: List<SailLine>,
  pub readonly gaps: List<Gap>,
}
  claim every line in @lines {
    every zone in @survey.zones { clearance.keeps_out(line.track(@grid), zone) }
  }

  // Every line is long enough to use, has a whole approach, and is sailed the right way.
  claim @grid.point_spacing == @survey.point_spacing
  claim every line in @lines { line.is_as_asked(@survey) }

spec fn SailLine.is_as_asked(self, survey: Survey) -> Bool {
  (@high - @low) * survey.point_spacing >= survey.min_line_length
    and @approach == survey.cable_length
    and @is_reversed == (survey.alternate and @line.floor_mod(2) == 0)
}

pub fn Plan.new(survey: Survey) -> Plan {
  claim identical(result.survey, survey) and result.grid == Grid(survey)

  grid = Grid(survey)
  (lines, gaps) = lay_out(survey, grid)
  if not lines.all(line => is_clear(line.track(grid), survey.zones)) {
    panic("a line was planned through an exclusion zone")
  }

  Plan { survey, grid, lines, gaps }
}

fn is_clear(track: Segment, zones: [Zone]) -> Bool {
  zones.all(zone => clearance.is_clear(track, zone))
}

fn lay_out(survey: Survey, grid: Grid) -> (List<SailLine>, List<Gap>) {
  proved require grid.point_spacing == survey.point_spacing
  claim every line in result.0 { line.is_as_asked(survey) }

  boundary = Outline(grid, survey.boundary.edges(), boundary_tolerance)
  zones = survey.zones.map(zone => Outline(grid, zone.edges(), zone.reach() + margin_allowance))
  width = boundary.width()

  var lines = List<SailLine>(), gaps = List<Gap>()
  for line in grid.last_line_by(width.low)..=grid.last_line_by(width.high) {
    invariant every piece in lines { piece.is_as_asked(survey) }

    across = grid.line_offset(line)
    is_reversed = survey.alternate and line % 2 == 0
    approach = survey.cable_length
    course = Course {
      grid,
      obstacles: obstacles_at(across, zones),
      below: if is_reversed { 0 } else { approach },
      above: if is_reversed { approach } else { 0 },
      min_length: survey.min_line_length,
    }

    for stretch in course.divide_all(boundary.spans(across)) {
      invariant every piece in lines { piece.is_as_asked(survey) }

      (low, high) = (stretch.low, stretch.high)
      match stretch.loss {
        none => lines.push(SailLine { line, low, high, is_reversed, approach })
        some(loss) => gaps.push(Gap { line, low, high, loss })
      }
    }
  }

  (lines, gaps)
}

fn obstacles_at(across: Int, zones: [Outline]) -> List<Obstacle> {
  var obstacles = List<Obstacle>()
  for zone, outline in zones {
    for span in outline.spans(across) { obstacles.push(Obstacle { zone, span }) }
  }

  obstacles
}

// A line is named after where it starts, so an obstacle elsewhere can't give its name to another.
pub fn SailLine.name(self) -> Text { "L{@line}_P{@first_point()}" }

pub fn SailLine.first_point(self) -> Int {
  if @is_reversed { @high } else { @low }
}

pub fn SailLine.last_point(self) -> Int {
  if @is_reversed { @low } else { @high }
}

pub fn SailLine.point_count(self) -> Int { @high - @low + 1 }
pub fn SailLine.length(self, grid: Grid) -> Int { (@high - @low) * grid.point_spacing }

// From the start of the approach to the last point.
pub fn SailLine.track(self, grid: Grid) -> Segment {
  first = grid.point_offset(@first_point())
  along = if @is_reversed { first + @approach } else { first - @approach }
  Segment {
    from: grid.position_of(Offset { along, across: grid.line_offset(@line) }),
    to: grid.point_position(@line, @last_point()),
  }
}
