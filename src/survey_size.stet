// Refuses a survey that's too large to plan, as one is whose spacings were given in kilometres.
import ./grid { Grid, boundary_tolerance }
import ./outline { Outline }
import ./survey { Survey }

const max_width = 100_000  // In line spacings.
const max_points = 20_000_000

pub table Oversize | problem: Str {
  too_wide         | "is more than 100,000 lines wide"
  too_many_points  | "has more than 20,000,000 points"
}

pub fn Oversize.message(self) -> Text {
  "this survey {@problem}; check that its spacings are in metres"
}

// The width comes first, since it limits how many lines have to be counted.
pub fn check(survey: Survey) {
  grid = Grid(survey)
  exact = Outline(grid, survey.boundary.edges(), reach: 0)
  width = exact.width()
  if width.high - width.low > max_width * survey.line_spacing { fail Oversize.too_wide }

  boundary = Outline { ..exact, reach: boundary_tolerance }
  if has_more_points(grid, boundary, max_points) { fail Oversize.too_many_points }
}

fn has_more_points(grid: Grid, boundary: Outline, limit: Int) -> Bool {
  width = boundary.width()
  var count = 0
  for line in grid.last_line_by(width.low)..=grid.last_line_by(width.high) {
    passes = boundary.spans(grid.line_offset(line))
    count += passes.sum(pass => grid.last_point_by(pass.high) - grid.last_point_by(pass.low - 1))
    if count > limit { return true }
  }

  false
}
