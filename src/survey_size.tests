import io
import server/scenarios { CommandResult, main_host, read_file, run_command, write_file }
import ./coverage { Coverage }
import ./geometry { Position }
import ./main { run_survey, with_tool }
import ./plan { Plan }
import ./polygon { Polygon }
import ./samples { arm, at, block, circle, random_survey, reef, ring, ring_mm, to_json }
import ./saved { saved_files }
import ./survey { Length }

test "the points are counted exactly as the account counts them" (seed: u32) {
  plan = Plan(random_survey(seed))
  boundary = Outline(plan.grid, plan.survey.boundary.edges(), boundary_tolerance)
  count = Coverage(plan).whole().points
  expect has_more_points(plan.grid, boundary, count - 1)
  expect not has_more_points(plan.grid, boundary, count)
}

// The boundary is 2,500 m across the heading, and four times as long.
test "exactly 100,000 line spacings is allowed and a millimetre more isn't, wherever the lines are" {
  survey = Survey {
    ..block([]),
    origin: each(none, at(0, 2000), Position { east: 7, north: -99_999_999_993 }),
    heading: each(90.0, 270.0),
    line_spacing: 25,
    point_spacing: 5_000_000,
  }

  check(survey)

  var corners = copy survey.boundary.corners
  corners[2].north += 1
  expect check(Survey { ..survey, boundary: Polygon(corners) }) fails :too_wide
}

test "points that are just outside the boundary count, since they're planned" {
  // The boundary holds 4,000 lines of 4,990 points, and there are ten more of each on every side.
  boundary = ring_mm([(0, 0), (4989, 0), (4989, 3999), (0, 3999)])
  survey = Survey { ..block([]), boundary, line_spacing: 1, point_spacing: 1 }
  expect check(survey) fails :too_many_points
}

test "the largest grid is refused without an overflow" {
  far = 100_000_000
  boundary = ring([(-far, -far), (far, -far), (far, far), (-far, far)])
  survey = Survey { ..block([]), boundary, origin: at(far, far), heading: 45.0, point_spacing: 1 }
  expect check(Survey { ..survey, line_spacing: 1 }) fails :too_wide
  expect check(Survey {
    ..survey,
    line_spacing: each(3_000_000, far * 1000),
  }) fails :too_many_points
}

fn oversized(problem: Str) -> CommandResult {
  CommandResult {
    exit_code: 2,
    stderr: "preplot: this survey {problem}; check that its spacings are in metres\n",
  }
}

test "spacings in kilometres are refused, and the earlier plan is kept" with scenarios {
  with_tool(() => {
    expect run_survey(arm())
      == CommandResult { stdout: "Arm: 2 lines, 322 points, 1,796,250 m² uncovered (30.97%)\n" }
    earlier = saved_files()

    expect run_survey(Survey { ..block([]), origin: none, line_spacing: 500, point_spacing: 25 })
      == oversized("has more than 20,000,000 points")
    expect saved_files() == earlier

    write_file("arm.json", to_json(arm()))
    refused = run_command("arm.json plan")
    expect refused.exit_code == 3 and refused.stderr.contains("already holds a plan")
    expect saved_files() == earlier
  })
}

test "a survey with few points can still be too wide" with scenarios {
  boundary = ring([(0, 0), (10_000, 0), (10_000, 1001), (0, 1001)])
  wide = Survey { ..block([]), boundary, origin: none, line_spacing: 10, point_spacing: 5_000_000 }
  with_tool(() => {
    expect run_survey(wide) == oversized("is more than 100,000 lines wide")
  })
}

// A zone closes all but the northernmost line.
fn field(boundary: [(Int, Int)]) -> Survey {
  Survey {
    ..block([reef([(-100, -100), (20_100, -100), (20_100, 3997), (-100, 3997)], margin: 0)]),
    boundary: ring(boundary),
    origin: at(0, 3998),
    line_spacing: 2000,
    point_spacing: 2000,
    cable_length: 100_000,
    min_line_length: 100_000,
  }
}

test "20,000,000 points are planned and one more is refused, however few are sailed"
    with scenarios {
  northern_corners = [(19_998, 3997), (20_000, 3997), (20_000, 3998), (0, 3998)]
  with_tool(() => {
    expect run_survey(field([(0, 0), (19_998, 0)] + northern_corners))
      == oversized("has more than 20,000,000 points")
    expect read_file("plan/bridge.csv") is none

    expect run_survey(field([(0, 0), (19_997, 0), (19_997, 1), (19_998, 1)] + northern_corners))
      == CommandResult {
        stdout: "Block: 1 line, 10,001 points, 79,932,005 m² uncovered (99.97%)\n",
      }

    expect read_file("plan/coverage.txt")?.contains(" 20,000,000 ") == true
  })
}

// A zone closes the whole of a ragged boundary, so that its plan has no point files to write.
fn closed_survey(seed: u32, line_spacing: Length, point_spacing: Length) -> Survey {
  zones = [circle(0, 0, radius: 5000, margin: 0)]
  Survey { ..random_survey(seed), line_spacing, point_spacing, zones }
}

fn points_in_account(survey: Survey) -> Int { Coverage(Plan(survey)).whole().points }

test "a survey is refused just if its account would have too many points" (seed: u32)
    with scenarios {
  set_time_limit(120s)
  at_limit = points_in_account(closed_survey(seed, 2000, 1)) / 20_000_000
  with_tool(() => {
    for point_spacing in [at_limit + 1, max(at_limit, 1)] {
      survey = closed_survey(seed, 2000, point_spacing)
      earlier = read_file("plan/coverage.txt")
      if points_in_account(survey) > 20_000_000 {
        expect run_survey(survey) == oversized("has more than 20,000,000 points")
        expect read_file("plan/coverage.txt") == earlier
      } else {
        expect run_survey(survey).exit_code == 1
      }
    }
  })
}

// With a point every millimetre, these surveys all have too many, which is the second thing to say.
test "a survey is too wide just if it's over 100,000 spacings across its heading" (seed: u32)
    with scenarios {
  drawn = random_survey(seed)
  angle = drawn.heading.to_radians()
  across = drawn.boundary.corners
    .map(corner => F64(corner.east) * angle.cos() - F64(corner.north) * angle.sin())
    .sorted_by(offset => offset)
  width = across[across.size - 1] - across[0]
  with_tool(() => {
    for line_spacing in reverse 1..20 {
      excess = width - F64(line_spacing * 100_000)
      if 0.001 < excess < 1.0 { continue }  // Rounding the corners to the millimetre decides it.

      problem = if excess >= 1.0 {
        "is more than 100,000 lines wide"
      } else {
        "has more than 20,000,000 points"
      }

      expect run_survey(closed_survey(seed, line_spacing, 1)) == oversized(problem)
    }

    expect not main_host().run_function(() => io.exists("plan") catch e { panic("{e}") })
  })
}
