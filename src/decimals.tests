import server/scenarios { CommandResult, read_file }
import ./main { run_source, run_survey, with_tool }
import ./model
import ./samples { at_mm, circle, ring, ring_mm, strip, to_json_with, to_json_without }
import ./saved { saved_files, saved_rows }
import ./survey { Survey }

fn figure(millimetres: Int, decimals: Decimals) -> Text {
  text = cells(Position { east: millimetres, north: millimetres }, decimals)
  (east, north) = text.cut(',')
  expect north == east
  east
}

fn figures(millimetres: Int) -> List<Text> {
  [0, 1, 2, 3].map(decimals => figure(millimetres, decimals))
}

test "a half goes away from zero" {
  expect figures(12_250) == ["12", "12.3", "12.25", "12.250"]
  expect figures(-12_250) == ["-12", "-12.3", "-12.25", "-12.250"]
  expect figures(-500) == ["-1", "-0.5", "-0.50", "-0.500"]
  expect figures(99_995) == ["100", "100.0", "100.00", "99.995"]
}

test "a figure is only rounded once" { expect figures(1449) == ["1", "1.4", "1.45", "1.449"] }

test "zero has no sign" {
  expect figures(-40) == ["0", "0.0", "-0.04", "-0.040"]
  expect figures(-4) == ["0", "0.0", "0.00", "-0.004"]
  expect figures(0) == ["0", "0.0", "0.00", "0.000"]
}

test "a figure is the millimetre one, rounded by hand" (metres: i32, decimals: Decimals) {
  for millimetres in Int(metres) * 1000 - 1000..=Int(metres) * 1000 + 1000 {
    expect figure(millimetres, decimals) == model.shorten("{Metres.units(millimetres)}", decimals)
  }
}

// Three lines run east, far from [0, 0], and most of their points fall between tenths of a metre.
fn offshore(decimals: Decimals) -> Survey {
  (west, east, south, north) = (430_000, 431_000, 6_300_000, 6_300_300)
  Survey {
    ..strip([]),
    name: "Offshore",
    boundary: ring([(west, south), (east, south), (east, north), (west, north)]),
    heading: 90.0,
    point_spacing: 18_750,
    cable_length: 300_000,
    min_line_length: 300_000,
    decimals,
  }
}

test "positions are written in tenths or whole metres, but lengths and the origin aren't"
    with scenarios {
  (decimals, easts, north) = each(
    (1, "430000.0 430018.8 430037.5 430056.3", "6300250.0"),
    (0, "430000 430019 430038 430056", "6300250"),
  )

  with_tool(() => {
    expect run_survey(offshore(decimals))
      == CommandResult { stdout: "Offshore: 3 lines, 162 points, 0 m² uncovered (0.00%)\n" }
    rows = saved_rows("points/L1001_P1001.csv")
    expect rows[..4].map(row => row[2]).join(" ") == easts and rows.all(row => row[3] == north)
    expect saved_rows("bridge.csv")[0][2..7] == ["90.000", "1001", "1054", "54", "993.750"]
    expect read_file("plan/coverage.txt")?.contains("[430000.000, 6300250.000]") == true
  })
}

test "a position below zero is rounded away from it, or loses its sign" with scenarios {
  signs = Survey {
    ..strip([]),
    name: "Signs",
    boundary: ring_mm([
      (-50_040, -24_750),
      (149_960, -24_750),
      (149_960, 475_250),
      (-50_040, 475_250),
    ]),
    origin: at_mm(-40, -12_250),
    decimals: 1,
  }

  with_tool(() => {
    expect run_survey(signs)
      == CommandResult { stdout: "Signs: 2 lines, 40 points, 0 m² uncovered (0.00%)\n" }
    expect saved_rows("points/L1001_P1001.csv")[..2]
      == [["1001", "1001", "0.0", "-12.3"], ["1001", "1002", "0.0", "12.8"]]
    expect saved_rows("bridge.csv")[0][7..9] == ["0.0", "-112.3"]
  })
}

test "approaches and run-outs are rounded too" with scenarios {
  survey = Survey {
    ..strip([circle(1430, 150, radius: 12, margin: 40)]),
    name: "Rig",
    boundary: ring([(0, 0), (3000, 0), (3000, 300), (0, 300)]),
    heading: 90.0,
    either_way: true,
    cable_length: 300_000,
    run_out: 106_125,
    min_line_length: 300_000,
    decimals: 2,
  }

  with_tool(() => {
    expect run_survey(survey)
      == CommandResult { stdout: "Rig: 4 lines, 350 points, 32,500 m² uncovered (3.61%)\n" }
    row = saved_rows("bridge.csv")[1]
    expect (row[0], row[7], row[13]) == ("L1002_P1001", "-300.00", "1356.13")
  })
}

test "three decimals, or any other default, give the files of a survey that doesn't ask"
    with scenarios {
  survey = Survey { ..offshore(decimals: 3), alternate: true }
  unsaid = ["decimals", "either_way", "run_out", "min_line_length", "zones"]
  with_tool(() => {
    expect run_source(to_json_without(survey, unsaid)).exit_code == 0
    unasked = saved_files()
    expect run_survey(survey)
      == CommandResult { stdout: "Offshore: 3 lines, 162 points, 0 m² uncovered (0.00%)\n" }
    expect saved_files() == unasked
  })
}

test "any other decimals are refused, and the earlier plan is kept" with scenarios {
  value = each("4", "-1", "1.5", `"1"`, "true", "null", "[1]", "99999999999999999999")
  with_tool(() => {
    expect run_survey(offshore(decimals: 1)).exit_code == 0
    earlier = saved_files()
    refused = run_source(to_json_with(offshore(decimals: 1), "decimals", value))
    expect (refused.exit_code, refused.stdout) == (2, "")
    expect refused.stderr.starts_with(`preplot: "decimals": `) and saved_files() == earlier
  })
}
