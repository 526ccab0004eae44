import ./model { Fate, Verdict, Verdicts }
import ./samples {
  at, circle, coarse_survey, crowded_survey, detailed_survey, random_survey, reef, ring, strip,
}

fn Plan.ranges(self) -> List<(Int, Int, Int)> {
  @lines.map(line => (line.line, line.first_point(), line.last_point()))
}

fn numbers(line: Int, low: Int, high: Int) -> List<(Int, Int)> {
  List.filled_by(high - low + 1, step => (line, low + step))
}

fn Plan.sailed(self) -> List<(Int, Int)> {
  @lines.flat_map(line => numbers(line.line, line.low, line.high))
}

fn lost(gaps: [Gap]) -> List<(Int, Int)> {
  gaps.flat_map(gap => numbers(gap.line, gap.low, gap.high))
}

test "a rig breaks the middle line, whose second piece has its own approach" {
  plan = Plan(strip([circle(150, 450, radius: 20, margin: 30)]))
  expect plan.ranges()
    == [(1001, 1001, 1041), (1002, 1001, 1016), (1002, 1026, 1041), (1003, 1001, 1041)]
  expect plan.lines[2].name() == "L1002_P1026"
  expect plan.lines[2].track(plan.grid) == Segment { from: at(150, 525), to: at(150, 1000) }
}

test "alternate lines are sailed back, from their highest point" {
  plan = Plan(Survey { ..strip([]), alternate: true })
  expect plan.ranges() == [(1001, 1001, 1041), (1002, 1041, 1001), (1003, 1001, 1041)]
  expect plan.lines[1].track(plan.grid) == Segment { from: at(150, 1100), to: at(150, 0) }
}

test "a track goes on to the end of its run-out, which may leave the boundary" {
  plan = Plan(Survey { ..strip([]), alternate: true, run_out: 40_000 })
  expect plan.lines[0].track(plan.grid) == Segment { from: at(50, -100), to: at(50, 1040) }
  expect plan.lines[1].track(plan.grid) == Segment { from: at(150, 1100), to: at(150, -40) }
}

test "as it's written, a line has a leg between any two of the bridge list's positions" {
  plan = Plan(Survey { ..strip([]), run_out: 40_000 })
  route = plan.lines[0].as_written(plan.grid, decimals: 0)
  legs = List.filled_by(route.size - 1, index => (route[index], route[index + 1]))
  ends = [-100, 0, 1000, 1040].map(north => at(50, north))
  (one, other) = (ends[each(0..4)], ends[each(0..4)])
  expect one == other or legs.has((one, other)) or legs.has((other, one))
}

test "a notch in the boundary breaks a line, even between two points" {
  boundary = ring([(0, 0), (300, 0), (300, 505), (200, 510), (300, 515), (300, 1000), (0, 1000)])
  expect Plan(Survey { ..strip([]), boundary }).ranges()[2..]
    == [(1003, 1001, 1021), (1003, 1022, 1041)]
}

test "lines along the edges of a slanted boundary are kept whole" {
  boundary = ring([(0, 0), (160, -120), (760, 680), (600, 800)])
  plan = Plan(Survey { ..strip([]), boundary, origin: at(0, 0), heading: 36.87 })
  expect plan.ranges() == [(1001, 1001, 1041), (1002, 1001, 1041), (1003, 1001, 1041)]
}

test "a zone that swallows the boundary leaves no lines" {
  expect Plan(strip([reef([(-9000, -900), (9000, -900), (0, 9000)], margin: 0)])).lines.is_empty()
}

fn verdicts(
  line: Int,
  low: Int,
  high: Int,
  fate: Fate,
  is_reversed: Bool = false,
) -> List<Verdict> {
  numbers(line, low, high).map(((_, point)) => Verdict {
    line,
    point,
    fate,
    is_joined: point > low and fate is :sailed | :too_short,
    is_reversed,
  })
}

table fate_of(loss: Loss) -> Fate {
  :in_zone(_)     => :in_zone
  :no_approach(_) => :no_approach
  :no_run_out(_)  => :no_run_out
  :too_short      => :too_short
}

fn Plan.verdicts_on(self, line: Int) -> List<Verdict> {
  all_verdicts = @lines.flat_map(
    piece => verdicts(piece.line, piece.low, piece.high, :sailed, piece.is_reversed)
  ) + @gaps.flat_map(gap => verdicts(gap.line, gap.low, gap.high, fate_of(gap.loss)))
  all_verdicts.filter(verdict => verdict.line == line).sorted_by(verdict => verdict.point)
}

test "the plan agrees with a point-by-point model" (seed: u32) {
  set_time_limit(120s)
  plan = Plan(Survey { ..random_survey(seed), either_way: false })
  strict = model.judge(plan.survey, plan.grid.origin, is_strict: true)
  lenient = model.judge(plan.survey, plan.grid.origin, is_strict: false)

  sailed = Set.of(plan.sailed())
  expect sailed.has_all(strict.numbers(fate => fate == :sailed))
  expect lenient.numbers(fate => fate == :sailed).has_all(sailed)

  listed = plan.sailed() + lost(plan.gaps)
  inside = Set.of(listed)
  expect inside.size == listed.size
  expect inside.has_all(strict.numbers(_ => true)) and lenient.numbers(_ => true).has_all(inside)

  in_zone = Set.of(lost(plan.gaps.filter(gap => gap.loss is :in_zone(_))))
  expect in_zone.has_all(lenient.in_zone.intersection(inside)) and strict.in_zone.has_all(in_zone)
  expect_same_lines(plan, strict, lenient)
}

// Here a millimetre less of room can gain points, so the two models don't bound what's sailed.
test "either way, the plan agrees with a model that tries every choice" (seed: u32) {
  set_time_limit(120s)
  plan = Plan(crowded_survey(seed))
  strict = model.judge(plan.survey, plan.grid.origin, is_strict: true)
  lenient = model.judge(plan.survey, plan.grid.origin, is_strict: false)
  expect_same_lines(plan, strict, lenient)
}

// Unless a few millimetres decide it, a line has the model's very pieces, reasons and culprits.
fn expect_same_lines(plan: Plan, strict: Verdicts, lenient: Verdicts) {
  for line in Set.of(lenient.points.map(verdict => verdict.line)) {
    if strict.on(line) != lenient.on(line) { continue }
    expect plan.verdicts_on(line) == strict.on(line)
    for gap in plan.gaps.filter(gap => gap.line == line) {
      if gap.loss is :in_zone(zone) | :no_approach(zone) | :no_run_out(zone) {
        expect lost([gap]).all(number => strict.culprits[number].has(zone))
      }
    }
  }
}

// Otherwise the exact comparison above could be skipping what matters.
test "the model is rarely in doubt, and the samples have every fate" {
  set_time_limit(120s)
  var line_count = 0, doubt_count = 0, fates = Set<Fate>()
  is_crowded = each(false, true)
  for seed in 0..20 {
    survey = if is_crowded { crowded_survey(u32(seed)) } else { random_survey(u32(seed)) }
    strict = model.judge(survey, Grid(survey).origin, is_strict: true)
    lenient = model.judge(survey, Grid(survey).origin, is_strict: false)
    lines = Set.of(lenient.points.map(verdict => verdict.line))
    line_count += lines.size
    doubt_count += lines.count(line => strict.on(line) != lenient.on(line))
    fates.extend(strict.points.map(verdict => verdict.fate))
  }

  expect doubt_count * 50 < line_count and fates.size == Fate.all.size
}

test "the crowded samples often split a stretch, going either way first" {
  var splits = List<Bool>()
  for seed in 0..20 {
    lines = Plan(crowded_survey(u32(seed))).lines
    for index in 1..lines.size {
      (one, next) = (lines[index - 1], lines[index])
      if (one.line, one.high + 1, not one.is_reversed) == (next.line, next.low, next.is_reversed) {
        splits.push(one.is_reversed)
      }
    }
  }

  expect splits.count(is_reversed => is_reversed) >= 10
    and splits.count(is_reversed => not is_reversed) >= 10
}

test "either_way costs no point, and has none sailed twice or left out of the account" (seed: u32) {
  drawn = each(random_survey(seed), crowded_survey(seed), coarse_survey(seed, decimals: 0))
  survey = Survey { ..drawn, either_way: true }
  (plan, usual) = (Plan(survey), Plan(Survey { ..survey, either_way: false }))
  expect Set.of(plan.sailed()).has_all(Set.of(usual.sailed()))
  expect (plan.sailed() + lost(plan.gaps)).sorted() == (usual.sailed() + lost(usual.gaps)).sorted()

  // The pieces go by line, and then by lowest point.
  expect plan.sailed().is_sorted()
}

test "without either_way, one more zone only takes points away, and turns no line around" (
  seed: u32,
) {
  var survey = Survey { ..random_survey(seed), either_way: false }
  after = Plan(survey)
  _ = survey.zones.pop()
  before = Plan(survey)

  expect after.grid == before.grid
  for piece in after.lines {
    expect before.lines.any(whole => {
      (whole.line, whole.is_reversed) == (piece.line, piece.is_reversed)
        and whole.low <= piece.low
        and piece.high <= whole.high
    })
  }
}

test "a line has just the obstacles that trying every zone gives, in the zones' order" (seed: u32) {
  set_time_limit(120s)
  survey = detailed_survey(seed)
  frame = Frame(survey, Grid(survey))
  margins = each(frame.margins, frame.widened else frame.margins)
  for touched in margins.outlines.first_items(20) {
    for across in [touched.width().low, touched.width().high] {
      var expected = List<Obstacle>()
      for zone, outline in margins.outlines {
        for span in outline.spans(across) { expected.push(Obstacle { zone, span }) }
      }

      expect margins.obstacles_at(across) == expected
    }
  }
}
