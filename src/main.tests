// Runs the real main on a simulated machine. The tests of one subject, such as saving or decimals,
// are in that subject's file, and use the helpers here.
import random
import server/scenarios { CommandResult, read_file, run_command, write_file }
import ./chart
import ./geometry { Metres, Position }
import ./grid { Grid }
import ./listings
import ./samples { at, block, circle, random_survey, ring, site, strip, to_json, to_json_with }
import ./saved { saved_gaps, saved_pieces, saved_point_files, saved_rows }
import ./survey { Survey, Zone }

// Two lines run north, at 50 and 150 m east, each with points 1001 to 1021.
fn small_strip(zones: [Zone]) -> Survey {
  Survey { ..strip(zones), boundary: ring([(0, 0), (200, 0), (200, 500), (0, 500)]) }
}

fn rig() -> Zone { circle(150, 0, radius: 20, margin: 30) }

// Sets up a machine with the command, and the small strip as open.json and, with its rig, rig.json.
pub fn with_tool(scene: fn()) {
  (open, with_rig) = (to_json(small_strip([])), to_json(small_strip([rig()])))
  scenarios.run(main, autostart: false, files: [("open.json", open), ("rig.json", with_rig)], scene)
}

pub fn run_source(source: Str) -> CommandResult {
  write_file("survey.json", source)
  run_command("survey.json plan --replace")
}

pub fn run_survey(survey: Survey) -> CommandResult { run_source(to_json(survey)) }

test "a survey becomes a bridge list and a point file for each line" with scenarios {
  with_tool(() => {
    expect run_command("rig.json plan")
      == CommandResult { stdout: "Strip: 2 lines, 35 points, 16,250 m² uncovered (16.25%)\n" }
    expect read_file("plan/coverage.txt")?.contains("approach blocked by Rig") == true
    expect read_file("plan/map.svg")?.contains("L1002_P1008") == true
    expect read_file("plan/bridge.csv")?.contains("\nL1002_P1008,1002,0.000,1008,1021,14,") == true
    expect read_file("plan/points/L1001_P1001.csv")?.count("\n1001,") == 21
    expect read_file("plan/points/L1002_P1008.csv")?.count("\n1002,") == 14
  })
}

test "numbers below zero name the pieces, and an approach may start in a bay" with scenarios {
  boundary =
    ring([(0, 0), (300, 0), (300, 410), (100, 410), (100, 590), (300, 590), (300, 1000), (0, 1000)])
  bay = Survey { ..strip([]), name: "Bay", boundary, heading: 180.0, origin: at(-109_950, -30_000) }
  with_tool(() => {
    expect run_survey(bay)
      == CommandResult { stdout: "Bay: 5 lines, 109 points, 0 m² uncovered (0.00%)\n" }
    bridge = saved_rows("bridge.csv")
    expect bridge.map(entry => entry[0])
      == ["L-101_P-239", "L-101_P-215", "L-100_P-239", "L-100_P-215", "L-99_P-239"]
    expect bridge[1][7..9] == ["250.000", "500.000"]
  })
}

test "lines along a slanted boundary are whole, and one that's sailed back has its own heading"
    with scenarios {
  slant = Survey {
    ..strip([]),
    name: "Slant",
    boundary: ring([(0, 0), (160, -120), (760, 680), (600, 800)]),
    origin: at(0, 0),
    heading: 36.87,
    alternate: true,
  }

  with_tool(() => {
    expect run_survey(slant)
      == CommandResult { stdout: "Slant: 3 lines, 123 points, 0 m² uncovered (0.00%)\n" }
    expect saved_pieces() == ["1001: 1001 to 1041", "1002: 1041 to 1001", "1003: 1001 to 1041"]
    expect saved_rows("bridge.csv")[1][..3] == ["L1002_P1041", "1002", "216.870"]
  })
}

test "where two margins overlap, each point is charged to one of them" with scenarios {
  zones = [site("Wreck", 5300, 1500), site("Rig", 5000, 1500)]
  with_tool(() => {
    expect run_survey(Survey { ..block(zones), name: "Overlap" })
      == CommandResult { stdout: "Overlap: 6 lines, 1,936 points, 862,500 m² uncovered (3.45%)\n" }
    expect saved_gaps() == [
      "1002: 1193 to 1209, in Rig or its margin",
      "1002: 1210 to 1221, in Wreck or its margin",
      "1002: 1222 to 1261, approach blocked by Wreck",
    ]
  })
}

test "no name puts a character in the map that XML forbids" with scenarios {
  (escape, forbidden) = each((`\ufffe`, "\u{fffe}"), (`\uffff`, "\u{ffff}"))
  survey = each(Survey { ..small_strip([rig()]), name: escape }, small_strip([
    Zone { ..rig(), name: escape },
  ]))

  with_tool(() => {
    expect run_survey(survey).exit_code == 0
    expect read_file("plan/map.svg")?.contains(forbidden) == false
  })
}

test "a survey that can't be read writes nothing" with scenarios {
  with_tool(() => {
    expect run_command("x plan")
      == CommandResult { exit_code: 2, stderr: "preplot: \"x\": no such file or folder\n" }
    write_file("bad.json", "\{}")
    expect run_command("bad.json plan")
      == CommandResult { exit_code: 2, stderr: "preplot: \"name\": is needed\n" }
    expect read_file("plan/bridge.csv") is none
  })
}

test "a run-out below zero, a crossed boundary or an unknown field is refused" with scenarios {
  (field, value, problem) = each(
    ("run_out", "-1", `"run_out": must be 0 to 100000000`),
    (
      "boundary",
      "[[0, 0], [300, 1000], [300, 0], [0, 1000]]",
      "the boundary crosses or touches itself, at the edges that leave [0.000, 0.000] and [300.000, 0.000]",
    ),
    (
      "zone",
      `[{"name": "Rig", "margin": 30, "circle": {"centre": [150, 500], "radius": 20}}]`,
      "line 1: zone isn't allowed here. Did you mean zones?",
    ),
  )

  with_tool(() => {
    write_file("slip.json", to_json_with(strip([]), field, value))
    expect run_command("slip.json plan")
      == CommandResult { exit_code: 2, stderr: "preplot: {problem}\n" }
    expect read_file("plan/bridge.csv") is none
  })
}

test "a plan with no lines is saved, but isn't a success" with scenarios {
  closed = each(
    small_strip([Zone { ..rig(), margin: 3_000_000 }]),
    strip([circle(150, 500, radius: 100, margin: 2000)]),
  )

  with_tool(() => {
    write_file("closed.json", to_json(closed))
    expect run_command("closed.json plan")
      == CommandResult { exit_code: 1, stderr: "preplot: no usable line fits this survey\n" }
    expect read_file("plan/bridge.csv")?.count("\n") == 1 and saved_point_files().is_empty()
  })
}

// Plans a survey over whatever plan is there, and returns the rows of all its point files, once
// they've been compared with its bridge list.
fn replan(survey: Survey) -> List<List<Text>> {
  exit_code = run_survey(survey).exit_code
  bridge = saved_rows("bridge.csv")
  expect exit_code == if bridge.is_empty() { 1 } else { 0 }

  files = saved_point_files().map(name => saved_rows(name))
  for index, entry in bridge { listings.expect_agreement(entry, files[index]) }
  files.flat_map(rows => rows)
}

test "when zones are added, the saved files agree and each surviving row is unchanged" (seed: u32)
    with scenarios {
  set_time_limit(120s)
  drawn = random_survey(seed)

  // Every number is below zero with the far origin, and so every file's name has a minus sign.
  survey = Survey { ..drawn, origin: drawn.origin.map(_ => far_origin(drawn)) }
  with_tool(() => {
    before = replan(Survey { ..survey, zones: [] })
    after = replan(survey)
    expect Set.of(before).has_all(Set.of(after)) and Set.of(after).size == after.size
  })
}

fn far_origin(survey: Survey) -> Position { Grid(survey).point_position(3001, 3001) }

fn random_length(edit rng: random.Rng, low: Int, high: Int) -> Metres {
  Metres.units(low + rng.below(high - low + 1))
}

fn random_pair(edit rng: random.Rng, size: Int) -> Text {
  "[{random_length(edit rng, -size, size)}, {random_length(edit rng, -size, size)}]"
}

fn random_triangle(edit rng: random.Rng, size: Int) -> Text {
  "[{List.filled_by(3, _ => random_pair(edit rng, size)).join(", ")}]"
}

// Plan panics if a track fails its exact check, so this tries the planner's rounding too.
test "surveys from millimetres to the largest grid are planned without a panic" (seed: u32) {
  (has_run_out, either_way) = (each(false, true), each(false, true))
  var rng = random.new(seed)
  for digits in 1..=11 {
    size = Int(10).pow(digits)
    source = """
      \{"name": "Any", "heading": {rng.float() * 360.0}, "alternate": true,
      "origin": {random_pair(edit rng, 100_000_000_000)},
      "line_spacing": {random_length(edit rng, size / 10, size / 5)},
      "point_spacing": {random_length(edit rng, 1, 3)},
      "cable_length": {random_length(edit rng, 1, size)}, "min_line_length": 0.001,
      "either_way": {either_way},
      "run_out": {random_length(edit rng, 0, if has_run_out { size } else { 0 })},
      "boundary": {random_triangle(edit rng, size)},
      "zones": [
        \{"name": "A", "margin": 0, "polygon": {random_triangle(edit rng, size)}},
        \{"name": "B", "margin": {random_length(edit rng, 0, size / 4)},
          "polygon": {random_triangle(edit rng, size / 4)}}]}
      """
    plan = Plan(survey_file.parse(source) catch e {
      expect e.message.contains("three different corners") or e.message.contains("touches itself")
      continue
    })

    expect not account.text(plan, Coverage(plan)).contains("NaN")
    expect not chart.svg(plan).text().contains("NaN")
  }
}
