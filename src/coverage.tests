import ./grid { Offset }
import ./samples { at, circle, detailed_survey, random_survey, strip }
import ./survey { Survey }

test "open water in a rectangle is all covered" {
  coverage = Coverage(Plan(Survey {
    ..strip([]),
    heading: each(0.0, 90.0),
    line_spacing: each(100_000, 70_000),
  }))

  expect coverage.covered.area == 300_000.0
  expect coverage.uncovered() == Tally { points: 0, area: 0.0 }
}

test "each lost point costs its cell" {
  coverage = Coverage(Plan(strip([circle(150, 450, radius: 20, margin: 30)])))
  expect coverage.lost(loss => loss is :in_zone(_)) == Tally { points: 5, area: 12_500.0 }
  expect coverage.lost(loss => loss is :no_approach(_)) == Tally { points: 4, area: 10_000.0 }
  expect coverage.whole() == Tally { points: 123, area: 300_000.0 }
}

test "water that's nearest to a line outside the boundary is fringe" {
  expect Coverage(Plan(Survey { ..strip([]), origin: at(20, 0) })).fringe().area == 30_000.0
}

test "cells that tile the grid add up to the boundary's area" (seed: u32) {
  plan = Plan(random_survey(seed))
  edges = Outline(plan.grid, plan.survey.boundary.edges(), reach: 0).edges
  var tiled = 0.0
  for line in 950..1050 {
    for low in 900..1100 by 10 { tiled += tally(plan, edges, line, low, low + 9).area }
  }

  expect (tiled - Coverage(plan).boundary_area).abs() < 0.001
}

test "a gap's area is just what trying every edge of the boundary gives" (seed: u32) {
  set_time_limit(120s)
  drawn = detailed_survey(seed)
  plan = Plan(Survey { ..drawn, line_spacing: drawn.line_spacing + each(0, 1) })
  edges = Outline(plan.grid, plan.survey.boundary.edges(), reach: 0).edges
  for (gap, lost) in Coverage(plan).gaps {
    expect lost == tally(plan, edges, gap.line, gap.low, gap.high)
  }
}

test "the covered area agrees with soundings taken across each cell" {
  plan = Plan(random_survey(u32(each(0..20))))
  grid = plan.grid
  var hits = 0
  for line in plan.lines {
    for point in line.low..=line.high {
      for sounding in 0..400 {
        along = grid.point_offset(point) + (sounding / 20 * 2 - 19) * grid.point_spacing / 40
        across = grid.line_offset(line.line) + (sounding % 20 * 2 - 19) * grid.line_spacing / 40
        if plan.survey.boundary.surrounds(grid.position_of(Offset { along, across })) { hits += 1 }
      }
    }
  }

  sounded = F64(hits * grid.point_spacing * grid.line_spacing) / 400e6
  expect (Coverage(plan).covered.area - sounded).abs() <= sounded * 0.005
}
