import ./model
import ./samples { at, circle, random_survey, reef, ring, strip }

fn Plan.ranges(self) -> List<(Int, Int, Int)> {
  @lines.map(line => (line.line, line.first_point(), line.last_point()))
}

fn numbers(line: Int, low: Int, high: Int) -> List<(Int, Int)> {
  List.filled_by(high - low + 1, step => (line, low + step))
}

fn Plan.sailed(self) -> List<(Int, Int)> {
  @lines.flat_map(line => numbers(line.line, line.low, line.high))
}

fn lost(gaps: [Gap]) -> List<(Int, Int)> {
  gaps.flat_map(gap => numbers(gap.line, gap.low, gap.high))
}

test "a rig breaks the middle line, whose second piece has its own approach" {
  plan = Plan(strip([circle(150, 450, radius: 20, margin: 30)]))
  expect plan.ranges()
    == [(1001, 1001, 1041), (1002, 1001, 1016), (1002, 1026, 1041), (1003, 1001, 1041)]
  expect plan.lines[2].name() == "L1002_P1026"
  expect plan.lines[2].track(plan.grid) == Segment { from: at(150, 525), to: at(150, 1000) }
}

test "alternate lines are sailed back, from their highest point" {
  plan = Plan(Survey { ..strip([]), alternate: true })
  expect plan.ranges() == [(1001, 1001, 1041), (1002, 1041, 1001), (1003, 1001, 1041)]
  expect plan.lines[1].track(plan.grid) == Segment { from: at(150, 1100), to: at(150, 0) }
}

test "a notch in the boundary breaks a line, even between two points" {
  boundary = ring([(0, 0), (300, 0), (300, 505), (200, 510), (300, 515), (300, 1000), (0, 1000)])
  expect Plan(Survey { ..strip([]), boundary }).ranges()[2..]
    == [(1003, 1001, 1021), (1003, 1022, 1041)]
}

test "lines along the edges of a slanted boundary are kept whole" {
  boundary = ring([(0, 0), (160, -120), (760, 680), (600, 800)])
  plan = Plan(Survey { ..strip([]), boundary, origin: at(0, 0), heading: 36.87 })
  expect plan.ranges() == [(1001, 1001, 1041), (1002, 1001, 1041), (1003, 1001, 1041)]
}

test "a zone that swallows the boundary leaves no lines" {
  expect Plan(strip([reef([(-9000, -900), (9000, -900), (0, 9000)], margin: 0)])).lines.is_empty()
}

test "the plan agrees with a point-by-point model" (seed: u32) {
  set_time_limit(120s)
  plan = Plan(random_survey(seed))
  strict = model.judge(plan.survey, plan.grid.origin, is_strict: true)
  lenient = model.judge(plan.survey, plan.grid.origin, is_strict: false)

  sailed = Set.of(plan.sailed())
  expect sailed.has_all(strict.sailed) and lenient.sailed.has_all(sailed)

  listed = plan.sailed() + lost(plan.gaps)
  inside = Set.of(listed)
  expect inside.size == listed.size
  expect inside.has_all(strict.inside) and lenient.inside.has_all(inside)

  in_zone = Set.of(lost(plan.gaps.filter(gap => gap.loss is :in_zone(_))))
  expect in_zone.has_all(lenient.in_zone.intersection(inside)) and strict.in_zone.has_all(in_zone)
}

test "one more zone only takes points away, and turns no line around" (seed: u32) {
  var survey = random_survey(seed)
  after = Plan(survey)
  _ = survey.zones.pop()
  before = Plan(survey)

  expect after.grid == before.grid
  for piece in after.lines {
    expect before.lines.any(whole => {
      (whole.line, whole.is_reversed) == (piece.line, piece.is_reversed)
        and whole.low <= piece.low
        and piece.high <= whole.high
    })
  }
}
