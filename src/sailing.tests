// Run-outs and sailing either way, through the command.
import server/scenarios { CommandResult }
import ./geometry { Position }
import ./main { run_survey, with_tool }
import ./samples { at, block, ring, site }
import ./saved { saved_gaps, saved_pieces, saved_rows }
import ./survey { Survey, Zone }

// The lines of `block` that are `east` long, from 1001 at `north` down to 0 m.
fn short_block(name: Str, east: Int, north: Int, zones: [Zone]) -> Survey {
  boundary = ring([(0, -250), (east, -250), (east, north + 250), (0, north + 250)])
  Survey { ..block(zones), name, boundary, origin: at(0, north) }
}

fn rig_block() -> Survey {
  Survey { ..block([site("Rig", 5000, 1500)]), name: "Rig", alternate: true }
}

test "a line ends a whole run-out short of a margin" with scenarios {
  with_tool(() => {
    expect run_survey(Survey { ..rig_block(), run_out: 400_000 })
      == CommandResult { stdout: "Rig: 6 lines, 1,932 points, 912,500 m² uncovered (3.65%)\n" }
    expect saved_pieces()[1..3] == ["1002: 1152 to 1001", "1002: 1401 to 1226"]
    expect saved_rows("bridge.csv")[2][13..] == ["5225.000", "1500.000"]
    expect saved_gaps() == [
      "1002: 1153 to 1192, approach blocked by Rig",
      "1002: 1193 to 1209, in Rig or its margin",
      "1002: 1210 to 1225, run-out blocked by Rig",
    ]
  })
}

test "a run-out can't touch a margin, but may end 5 cm from one" with scenarios {
  off = Zone {
    name: "Off",
    shape: :circle(Position { east: 11_710_050, north: 0 }, 100_000),
    margin: 110_000,
  }

  touch = short_block("Touch", 10_000, 500, [site("On", 11_710, 500), off])
  with_tool(() => {
    expect run_survey(Survey { ..touch, run_out: 1_500_000 })
      == CommandResult { stdout: "Touch: 2 lines, 801 points, 6,250 m² uncovered (0.06%)\n" }
    expect saved_gaps() == ["1001: 1401 to 1401, run-out blocked by On"]
  })
}

test "either way, the points beside a zone are sailed by heading for it" with scenarios {
  with_tool(() => {
    expect run_survey(Survey { ..rig_block(), run_out: 400_000 }).exit_code == 0
    expect run_survey(Survey { ..rig_block(), either_way: true })
      == CommandResult { stdout: "Rig: 6 lines, 1,988 points, 212,500 m² uncovered (0.85%)\n" }
    expect saved_pieces()[1..3] == ["1002: 1001 to 1192", "1002: 1401 to 1210"]
    expect saved_rows("bridge.csv")[1][..3] == ["L1002_P1001", "1002", "90.000"]
    expect saved_gaps() == ["1002: 1193 to 1209, in Rig or its margin"]
  })
}

fn run_with_both(survey: Survey) -> CommandResult {
  run_survey(Survey { ..survey, run_out: 400_000, either_way: true })
}

test "a stretch between two zones is sailed as two pieces, in opposite ways" with scenarios {
  between = short_block("Between", 10_000, 0, [site("West", 2000, 0), site("East", 8000, 0)])
  with_tool(() => {
    expect run_survey(Survey { ..rig_block(), either_way: true }).exit_code == 0
    expect run_with_both(between).stdout
      == "Between: 4 lines, 303 points, 1,225,000 m² uncovered (24.50%)\n"
    expect saved_pieces()
      == ["1001: 1001 to 1056", "1001: 1146 to 1106", "1001: 1147 to 1296", "1001: 1401 to 1346"]
    expect saved_gaps() == [
      "1001: 1057 to 1072, run-out blocked by West",
      "1001: 1073 to 1089, in West or its margin",
      "1001: 1090 to 1105, approach blocked by West",
      "1001: 1297 to 1312, run-out blocked by East",
      "1001: 1313 to 1329, in East or its margin",
      "1001: 1330 to 1345, approach blocked by East",
    ]
  })
}

test "a piece is kept, though the other way is longer" with scenarios {
  keep = short_block("Keep", 2050, 0, [site("West", -300, 0), site("East", 3020, 0)])
  with_tool(() => {
    expect run_with_both(keep).stdout == "Keep: 1 line, 46 points, 456,250 m² uncovered (44.51%)\n"
    expect saved_pieces() == ["1001: 1038 to 1083"]
    expect saved_gaps()
      == ["1001: 1001 to 1013, approach blocked by West", "1001: 1014 to 1037, too short to use"]
  })
}

test "a stretch is only split if it has enough points for two pieces" with scenarios {
  zones = [site("A", -200, 500), site("B", 3085, 500), site("C", -200, 0), site("D", 3060, 0)]
  with_tool(() => {
    expect run_with_both(short_block("Exact", 3000, 500, zones)).stdout
      == "Exact: 3 lines, 139 points, 1,262,500 m² uncovered (42.08%)\n"
    expect saved_pieces() == ["1001: 1058 to 1018", "1001: 1059 to 1099", "1002: 1042 to 1098"]
  })
}

test "a stretch's two pieces can have lost points between them" with scenarios {
  apart = short_block("Apart", 1500, 0, [site("West", -220, 0), site("East", 1720, 0)])
  with_tool(() => {
    expect run_survey(Survey { ..apart, min_line_length: 400_000, either_way: true }).stdout
      == "Apart: 2 lines, 42 points, 237,500 m² uncovered (31.67%)\n"
    expect saved_pieces() == ["1001: 1021 to 1001", "1001: 1041 to 1061"]
    expect saved_gaps() == ["1001: 1022 to 1040, approach blocked by West"]
  })
}
