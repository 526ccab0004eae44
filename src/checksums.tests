// Pins whole plans and refusals, so that a change to the code can't alter one unnoticed.
import crc
import random
import server/scenarios { CommandResult }
import ./geometry { Position }
import ./main { run_survey, with_tool }
import ./samples {
  block, circle, detailed_survey, quay_in_metres, random_survey, reef, ring, ring_mm, snapped,
}
import ./saved { saved_point_files, saved_text }
import ./survey { Survey, Zone }

// All the files of the saved plan, one after another.
fn whole_plan() -> Text {
  (["bridge.csv", "coverage.txt", "map.svg"] + saved_point_files()).map(saved_text).join("")
}

fn checksum(files: Str) -> (Int, u32) { (files.size, crc.crc32(0, files)) }

fn hundred_plans(survey: fn(u32) -> Survey) -> Text {
  List
    .filled_by(100, seed => {
      expect run_survey(survey(u32(seed))).exit_code <= 1
      whole_plan()
    })
    .join("")
}

// The size and checksum are of what the program wrote before it had run-outs, or could sail either
// way.
test "surveys that use neither run_out nor either_way get the files that they always did"
    with scenarios {
  set_time_limit(120s)
  with_tool(() => {
    files = hundred_plans(seed => Survey { ..random_survey(seed), run_out: 0, either_way: false })
    expect checksum(files) == (1_439_366, 1_916_319_389)
  })
}

// The rest are of the program as it was when it tried every edge and zone on every line.
test "with three decimals, both pieces beside the quay are sailed" with scenarios {
  with_tool(() => {
    expect run_survey(Survey { ..quay_in_metres(), decimals: 3 })
      == CommandResult { stdout: "Quay: 2 lines, 232 points, 10,625 m² uncovered (3.54%)\n" }
    expect checksum(whole_plan()) == (10_575, 1_735_295_948)
  })
}

const boulder_centres = """
  275,582 129,261 241,507 920,483 777,807 429,96 999,29 798,443 4,712 912,272 468,605 209,325
  62,22 52,665 1108,9 780,702 443,432 59,540 454,782 896,507 1132,238 707,236 448,779 941,296
  44,426 1139,657 204,190 607,123 681,738 1025,432 1039,849 388,310 581,601 1022,866 1034,402
  70,491 497,761 827,424 354,375 1123,719 767,88 898,679 1041,110 335,533 805,379 1002,750 60,480
  89,315 1184,403 348,172 1028,232 25,789 408,552 1122,237 828,526 704,867 1183,361 940,275
  1122,623 11,392 1049,828 264,531 1149,210 872,57 985,890 746,583 1135,204 1033,423 993,832
  730,424 708,1 1102,553 678,469 57,823 470,650 362,563 1196,185 187,817 1128,816 522,33 144,85
  34,463 29,772 575,255 550,112 378,352 594,71 342,163 522,540 344,672 558,663 603,465 659,508
  970,116 48,319 791,351 862,815 385,264 222,259 1044,214
  """

fn boulders() -> List<Zone> {
  figures = boulder_centres.replace(",", " ").words().filter_map(word => word.to_int())
  List.filled_by(figures.size / 2, index => Zone {
    ..circle(figures[2 * index], figures[2 * index + 1], radius: 2, margin: 10),
    name: "B{index}",
  })
}

test "a site with a hundred boulders keeps its files" with scenarios {
  survey = Survey {
    ..block(boulders()),
    name: "Site",
    boundary: ring([(0, 0), (1200, 0), (1200, 900), (0, 900)]),
    origin: Position { east: 3125, north: 895_000 },
    line_spacing: 10_000,
    point_spacing: 6250,
    cable_length: 100_000,
    min_line_length: 100_000,
  }

  with_tool(() => {
    expect run_survey(survey)
      == CommandResult { stdout: "Site: 188 lines, 12,890 points, 274,375 m² uncovered (25.41%)\n" }
    expect checksum(whole_plan()) == (535_939, 1_549_368_401)
  })
}

test "a coast with a wide margin keeps its files, in tenths" with scenarios {
  set_time_limit(120s)
  shore = List.filled_by(2001, step => (30 * step, 30_000 + 30 * step))
  survey = Survey {
    ..block([Zone { ..reef(shore + [(0, 90_000)], margin: 22_224), name: "Land" }]),
    name: "Coast",
    boundary: ring([(10_000, 0), (50_000, 0), (50_000, 80_000), (10_000, 40_000)]),
    origin: none,
    heading: 0.0,
    line_spacing: 100_000,
    point_spacing: 100_000,
    cable_length: 6_000_000,
    min_line_length: 6_000_000,
    decimals: 1,
  }

  with_tool(() => {
    expect run_survey(survey) == CommandResult {
      stdout: "Coast: 400 lines, 114,902 points, 1,252,980,000 m² uncovered (52.21%)\n",
    }

    expect checksum(whole_plan()) == (3_228_543, 21_803_100)
  })
}

fn winding_side(north: Int) -> List<(Int, Int)> {
  List.filled_by(101, step => {
    bend = (200.0 * (F64(step) / 15.0).sin()).round().to_int() else panic("a sine is small")
    (30 * step, north + bend)
  })
}

test "a winding corridor keeps its files" with scenarios {
  survey = Survey {
    ..block([]),
    name: "Route",
    boundary: ring(winding_side(0) + winding_side(400).reversed()),
    origin: Position { east: 5000, north: 700 },
    heading: 0.0,
    line_spacing: 10_000,
    point_spacing: 12_500,
    cable_length: 100_000,
    min_line_length: 100_000,
  }

  with_tool(() => {
    expect run_survey(survey)
      == CommandResult { stdout: "Route: 300 lines, 9,600 points, 10,041 m² uncovered (0.84%)\n" }
    expect checksum(whole_plan()) == (392_848, 3_976_293_342)
  })
}

test "drawn surveys with detailed shapes and many zones keep their files" with scenarios {
  set_time_limit(120s)
  with_tool(() => {
    expect checksum(hundred_plans(detailed_survey)) == (12_473_446, 1_233_359_278)
  })
}

// Most of these rings have many clashes. Each is a circle with a few corners thrown anywhere.
test "a ring that crosses itself is refused for the same two edges" {
  var rng = random.new(1)
  refusals = List.filled_by(300, _ => {
    count = 4 + rng.below(Int(2).pow(1 + rng.below(10)))
    var corners = List.filled_by(count, corner => {
      angle = (F64(corner) * 360.0 / F64(count)).to_radians()
      (snapped(9000.0 * angle.sin(), 1), snapped(9000.0 * angle.cos(), 1))
    })

    for _ in 0..=rng.below(9) {
      corners[rng.below(count)] = (rng.below(24_000) - 12_000, rng.below(24_000) - 12_000)
    }

    _ = ring_mm(corners) catch flaw {
      :edges_meet(one, other) = flaw else panic("a ring has enough corners")
      return "{one.from} {one.to} {other.from} {other.to}\n"
    }

    "none\n"
  })

  expect refusals.count(refusal => refusal != "none\n") > 200
  expect checksum(refusals.join("")) == (15_576, 697_662_415)
}
