// Rounding to fewer decimals beside a margin: worked cases first, and then drawn surveys.
import server/scenarios { CommandResult }
import ./decimals { Decimals, cells }
import ./geometry { Metres, Position }
import ./listings { point_file, rows }
import ./main { run_survey, with_tool }
import ./model
import ./plan { Gap, Plan, SailLine }
import ./samples {
  block, circle, coarse_survey, quay, quay_in_metres, quay_survey, ring_mm, site, strip,
}
import ./saved { saved_gaps, saved_rows }
import ./survey { Survey, Zone }

// The strip in whole metres, with its grid moved this many millimetres.
fn shifted_strip(east: Int, north: Int, zones: [Zone]) -> Survey {
  Survey { ..strip(zones), origin: Position { east: 50_000 + east, north }, decimals: 0 }
}

fn middle_pieces(survey: Survey) -> List<(Int, Int)> {
  pieces = Plan(survey).lines.filter(piece => piece.line == 1002)
  pieces.map(piece => (piece.first_point(), piece.last_point()))
}

test "a point that would be rounded onto a margin is lost, and one that's rounded away is kept" {
  rig = circle(150, 450, radius: 20, margin: 30)
  survey = shifted_strip(0, -400, [rig])
  expect middle_pieces(Survey { ..survey, decimals: each(1..=3) }) == [(1002, 1017), (1026, 1041)]
  expect middle_pieces(survey) == [(1002, 1016), (1026, 1041)]
  expect Plan(survey).gaps[0] == Gap { line: 1002, low: 1017, high: 1021, loss: :in_zone(0) }
  expect middle_pieces(shifted_strip(0, -501, [rig])) == [(1002, 1017), (1026, 1041)]
}

test "an approach or a run-out isn't rounded onto a margin" {
  (decimals, shift) = each((0, 499), (1, 49))
  rig = circle(150, 450, radius: 20, margin: 30)
  leaving = shifted_strip(0, shift, [rig])
  expect middle_pieces(Survey { ..leaving, decimals: 3 })[1] == (1025, 1040)
  expect middle_pieces(Survey { ..leaving, decimals })[1] == (1026, 1040)

  arriving = Survey { ..shifted_strip(0, -shift, [rig]), run_out: 50_000 }
  expect middle_pieces(Survey { ..arriving, decimals: 3 })[0] == (1002, 1015)
  expect middle_pieces(Survey { ..arriving, decimals })[0] == (1002, 1014)
}

test "a line that would be rounded sideways into a margin is broken, even between two points" {
  buoy = circle(145, 460, radius: 2, margin: 3)
  expect middle_pieces(shifted_strip(499, 0, [buoy])) == [(1001, 1019), (1024, 1041)]
  expect middle_pieces(shifted_strip(500, 0, [buoy])) == [(1001, 1041)]
}

// Point 1021 is rounded onto the first margin, and closing its water would block 1025's approach.
test "a line only goes its own way, if keeping a turned piece clear would cost a usual point" {
  rigs = [450, 750].map(north => circle(150, north, radius: 20, margin: 30))
  usual = Survey { ..shifted_strip(0, 400, rigs), cable_length: 99_800, min_line_length: 50_000 }
  survey = Survey { ..usual, either_way: true }
  expect middle_pieces(Survey { ..survey, decimals: 3 })[1..3] == [(1024, 1021), (1025, 1028)]
  expect middle_pieces(usual)[1] == (1025, 1028)
  expect middle_pieces(survey) == middle_pieces(usual)
}

test "a line gives up a point that whole metres would put on a margin" with scenarios {
  survey = Survey {
    ..block([site("Rig", 5010, 1500)]),
    origin: Position { east: -400, north: 2_000_000 },
  }

  with_tool(() => {
    expect run_survey(Survey { ..survey, decimals: 1 }).exit_code == 0
    expect saved_rows("bridge.csv")[1][11..] == ["4799.6", "1500.0"]
    expect run_survey(Survey { ..survey, decimals: 0 }).exit_code == 0
    expect saved_rows("bridge.csv")[1][11..] == ["4775", "1500"]
    expect saved_gaps()[0] == "1002: 1193 to 1209, in Rig or its margin"
  })
}

test "a line gives up such a point when its boundary is off the whole metres too" with scenarios {
  survey = Survey {
    ..block([site("Rig", 5010, 1500)]),
    name: "Edge",
    boundary: ring_mm([
      (-400, -250_000),
      (9_999_600, -250_000),
      (9_999_600, 2_250_000),
      (-400, 2_250_000),
    ]),
    origin: Position { east: -400, north: 2_000_000 },
    decimals: 0,
  }

  with_tool(() => {
    expect run_survey(survey)
      == CommandResult { stdout: "Edge: 6 lines, 1,948 points, 712,500 m² uncovered (2.85%)\n" }
    entry = saved_rows("bridge.csv")[1]
    expect (entry[0], entry[4], entry[11]) == ("L1002_P1001", "1192", "4775")
  })
}

test "whole metres keep a piece that stays clear, though the next is rounded into the same zone"
    with scenarios {
  with_tool(() => {
    expect run_survey(quay_in_metres())
      == CommandResult { stdout: "Quay: 1 line, 196 points, 55,000 m² uncovered (18.33%)\n" }
    expect saved_rows("bridge.csv").map(row => row.join(","))
      == ["L1001_P1006,1001,0.000,1006,1201,196,4875.000,10,25,10,125,10,5000"]
    expect saved_gaps() == [
      "1001: 1001 to 1001, in Quay or its margin",
      "1001: 1002 to 1005, approach blocked by Quay",
      "1001: 1202 to 1241, in Quay or its margin",
    ]
  })
}

test "tenths keep such a piece too, with its run-out" with scenarios {
  survey = quay(line: 10_040, first_berth: 9970, second_berth: 10_010)
  with_tool(() => {
    expect run_survey(Survey { ..survey, decimals: 1, run_out: 50_000 })
      == CommandResult { stdout: "Quay: 1 line, 194 points, 57,500 m² uncovered (19.17%)\n" }
    expect saved_rows("bridge.csv").map(row => row.join(",")) == [
      "L1001_P1006,1001,0.000,1006,1199,194,4825.000,10.0,25.0,10.0,125.0,10.0,4950.0,10.0,5000.0",
    ]
  })
}

// Whether a ship could touch a margin by following a line's files, with this many decimals.
fn strays(plan: Plan, line: SailLine, decimals: Decimals) -> Bool {
  points = rows(point_file(plan.grid, line, decimals)).map(row => read_position(row[2..]))
  track = line.track(plan.grid)
  ends = [track.from, track.to].map(end => {
    read_position(cells(end, decimals).split(',').map(cell => Text(cell)))
  }) + [points[0], points[points.size - 1]]

  legs = List.filled_by(points.size - 1, index => (points[index], points[index + 1]))
    + ends.flat_map(from => ends.map(to => (from, to)))
  plan.survey.zones.any(zone => legs.any(((from, to)) => model.touches(from, to, zone)))
}

fn read_position(figures: [Text]) -> Position {
  lengths = figures.map(text => Metres.read(text) else panic("a cell holds a length"))
  Position { east: lengths[0].units, north: lengths[1].units }
}

test "no line enters a margin as it's written, and only one that would have is changed" (
  seed: u32,
) {
  set_time_limit(120s)
  survey = coarse_survey(seed, decimals: each(0..3))
  (plan, full) = (Plan(survey), Plan(Survey { ..survey, decimals: 3 }))
  expect not plan.lines.any(line => strays(plan, line, survey.decimals))

  changed = full.lines.filter(line => strays(full, line, survey.decimals)).map(line => line.line)
  expect plan.lines.filter(line => not changed.has(line.line))
    == full.lines.filter(line => not changed.has(line.line))
  expect plan.gaps.filter(gap => not changed.has(gap.line))
    == full.gaps.filter(gap => not changed.has(gap.line))
}

// From the start of a piece's approach to the end of its run-out, lowest first.
fn water_of(plan: Plan, piece: SailLine) -> (Int, Int) {
  (below, above) = if piece.is_reversed {
    (piece.run_out, piece.approach)
  } else {
    (piece.approach, piece.run_out)
  }

  (plan.grid.point_offset(piece.low) - below, plan.grid.point_offset(piece.high) + above)
}

// The pieces that rounding may cut back. They stray, or else share water with one that's cut back,
// as a piece can across a notch in the boundary.
fn pieces_at_risk(full: Plan, decimals: Decimals) -> List<SailLine> {
  var at_risk = full.lines.filter(line => strays(full, line, decimals))
  loop {
    with_neighbours = full.lines.filter(line => at_risk.any(other => {
      (one, two) = (water_of(full, line), water_of(full, other))
      line.line == other.line and one.0 <= two.1 and two.0 <= one.1
    }))

    if with_neighbours == at_risk { return at_risk }
    at_risk = with_neighbours
  }
}

fn points_in_zones(plan: Plan) -> Set<(Int, Int)> {
  Set.of(plan.gaps.filter(gap => gap.loss is :in_zone(_)).flat_map(gap => {
    List.filled_by(gap.high - gap.low + 1, step => (gap.line, gap.low + step))
  }))
}

test "a margin is only widened along a piece that would be rounded into it" (seed: u32) {
  set_time_limit(120s)
  decimals = each(0, 1)
  survey = Survey {
    ..each(quay_survey(seed, decimals), coarse_survey(seed, decimals)),
    either_way: false,
  }

  (plan, full) = (Plan(survey), Plan(Survey { ..survey, decimals: 3 }))
  at_risk = pieces_at_risk(full, decimals)
  expect full.lines.all(line => at_risk.has(line) or plan.lines.has(line))
  expect not plan.lines.any(line => strays(plan, line, decimals))
  for (line, point) in points_in_zones(plan).difference(points_in_zones(full)) {
    expect at_risk.any(piece => {
      (low, high) = water_of(full, piece)
      piece.line == line and low <= full.grid.point_offset(point) <= high
    })
  }
}

test "a point is only said to be in a margin if rounding could take it there" (seed: u32) {
  (decimals, farthest) = each((0, 722), (1, 85), (2, 22))
  plan = Plan(coarse_survey(seed, decimals))
  for gap in plan.gaps {
    :in_zone(index) = gap.loss else continue
    zone = plan.survey.zones[index]
    for point in gap.low..=gap.high {
      position = plan.grid.point_position(gap.line, point)
      expect model.touches(position, position, Zone { ..zone, margin: zone.margin + farthest })
    }
  }
}

test "beside the quay, a line often has both a piece that strays and one that doesn't" {
  decimals = each(0, 1)
  plans =
    List.filled_by(20, seed => Plan(Survey { ..quay_survey(u32(seed), decimals), decimals: 3 }))
  expect plans.count(plan => {
    pieces = plan.lines.filter(line => line.line == 1002)
    0 < pieces.count(piece => strays(plan, piece, decimals)) < pieces.size
  }) >= 15
}

test "the coarse samples would often be rounded into a margin" {
  decimals = each(0, 1)
  plans =
    List.filled_by(20, seed => Plan(Survey { ..coarse_survey(u32(seed), decimals), decimals: 3 }))
  expect plans.count(plan => plan.lines.any(line => strays(plan, line, decimals))) >= 8
}
