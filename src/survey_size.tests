import ./coverage { Coverage }
import ./geometry { Position }
import ./plan { Plan }
import ./polygon { Polygon }
import ./samples { at, block, random_survey, ring, ring_mm }

test "the points are counted exactly as the account counts them" (seed: u32) {
  plan = Plan(random_survey(seed))
  boundary = Outline(plan.grid, plan.survey.boundary.edges(), boundary_tolerance)
  count = Coverage(plan).whole().points
  expect has_more_points(plan.grid, boundary, count - 1)
  expect not has_more_points(plan.grid, boundary, count)
}

// The boundary is 2,500 m across the heading, and four times as long.
test "exactly 100,000 line spacings is allowed and a millimetre more isn't, wherever the lines are" {
  survey = Survey {
    ..block([]),
    origin: each(none, at(0, 2000), Position { east: 7, north: -99_999_999_993 }),
    heading: each(90.0, 270.0),
    line_spacing: 25,
    point_spacing: 5_000_000,
  }

  check(survey)

  var corners = copy survey.boundary.corners
  corners[2].north += 1
  expect check(Survey { ..survey, boundary: Polygon(corners) }) fails :too_wide
}

test "points that are just outside the boundary count, since they're planned" {
  // The boundary holds 4,000 lines of 4,990 points, and there are ten more of each on every side.
  boundary = ring_mm([(0, 0), (4989, 0), (4989, 3999), (0, 3999)])
  survey = Survey { ..block([]), boundary, line_spacing: 1, point_spacing: 1 }
  expect check(survey) fails :too_many_points
}

test "the largest grid is refused without an overflow" {
  far = 100_000_000
  boundary = ring([(-far, -far), (far, -far), (far, far), (-far, far)])
  survey = Survey { ..block([]), boundary, origin: at(far, far), heading: 45.0, point_spacing: 1 }
  expect check(Survey { ..survey, line_spacing: 1 }) fails :too_wide
  expect check(Survey {
    ..survey,
    line_spacing: each(3_000_000, far * 1000),
  }) fails :too_many_points
}
