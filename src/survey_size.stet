// Refuses a survey that's too large to plan, as one is whose spacings were given in kilometres.
import ./grid { Grid, boundary_tolerance }
import ./outline { Outline, Span }
import ./survey { Survey }

const max_width = 100_000  // In line spacings.
const max_points = 20_000_000

pub table Oversize | problem: Str {
  too_wide         | "is more than 100,000 lines wide"
  too_many_points  | "has more than 20,000,000 points"
}

pub fn Oversize.message(self) -> Text {
  "this survey {@problem}; check that its spacings are in metres"
}

// The width comes first, since it limits how many lines have to be counted.
pub fn check(survey: Survey) {
  grid = Grid(survey)
  exact = Outline(grid, survey.boundary.edges(), reach: 0)
  width = exact.width()
  if width.high - width.low > max_width * survey.line_spacing { fail Oversize.too_wide }

  boundary = Outline { ..exact, reach: boundary_tolerance }
  if has_more_points(grid, boundary, max_points) { fail Oversize.too_many_points }
}

fn has_more_points(grid: Grid, boundary: Outline, limit: Int) -> Bool {
  width = boundary.width()
  (first, last) = (grid.last_line_by(width.low), grid.last_line_by(width.high))
  count_points(grid, boundary, first, last, limit) > limit
}

// Counts the points inside the boundary on the lines `first` to `last`, but may stop once it's past
// `limit`. It halves the lines again and again, so that each only meets the edges that are near it.
fn count_points(grid: Grid, boundary: Outline, first: Int, last: Int, limit: Int) -> Int {
  if first == last {
    passes = boundary.spans(grid.line_offset(first))
    return passes.sum(pass => grid.last_point_by(pass.high) - grid.last_point_by(pass.low - 1))
  }

  near = boundary.near(Span { low: grid.line_offset(first), high: grid.line_offset(last) })
  middle = first + (last - first) / 2
  to_port = count_points(grid, near, first, middle, limit)
  if to_port > limit { return to_port }
  to_port + count_points(grid, near, middle + 1, last, limit - to_port)
}
