import ./model
import ./samples { at, random_survey, strip }
import ./survey { Survey }

// The cells of each row of a listing, without its titles.
pub fn rows(text: Str) -> List<List<Text>> {
  text.lines()[1..].map(row => row.split(',').map(cell => Text(cell)))
}

// A row of the bridge list has the first point, last point and count of its point file's rows.
pub fn expect_agreement(entry: [Text], points: [List<Text>]) {
  expect points[0] == [entry[1], entry[3], entry[9], entry[10]]
  expect points[points.size - 1] == [entry[1], entry[4], entry[11], entry[12]]
  expect "{points.size}" == entry[5]
}

fn whole(cell: Str) -> Int { cell.to_int() else panic("a cell holds a whole number") }

fn thousandths(cell: Str) -> Int {
  expect cell.cut('.').1?.size == 3
  whole(cell.replace(".", ""))
}

fn position_in(cells: [Text]) -> Position {
  Position { east: thousandths(cells[0]), north: thousandths(cells[1]) }
}

test "a line that's sailed back is listed in sailing order" {
  plan = Plan(Survey { ..strip([]), alternate: true, point_spacing: 333_125 })
  expect point_file(plan.grid, plan.lines[1], decimals: 3) == """
    line,point,east,north
    1002,1004,150.000,999.375
    1002,1003,150.000,666.250
    1002,1002,150.000,333.125
    1002,1001,150.000,0.000

    """
  expect bridge_list(plan).lines()[1..3] == [
    "L1001_P1001,1001,0.000,1001,1004,4,999.375,50.000,-100.000,50.000,0.000,50.000,999.375",
    "L1002_P1004,1002,180.000,1004,1001,4,999.375,150.000,1099.375,150.000,999.375,150.000,0.000",
  ]
}

test "the bridge list names its columns" {
  expect bridge_list(Plan(strip([]))).lines()[0]
    == "name,line,heading,first_point,last_point,points,length,"
      + "approach_east,approach_north,first_east,first_north,last_east,last_north"
}

test "with a run-out, two more columns say where it ends" {
  expect bridge_list(Plan(Survey { ..strip([]), alternate: true, run_out: 1 })).lines()[..3] == [
    "name,line,heading,first_point,last_point,points,length,approach_east,approach_north,"
      + "first_east,first_north,last_east,last_north,run_out_east,run_out_north",
    "L1001_P1001,1001,0.000,1001,1041,41,1000.000,50.000,-100.000,50.000,0.000,50.000,1000.000,"
      + "50.000,1000.001",
    "L1002_P1041,1002,180.000,1041,1001,41,1000.000,150.000,1100.000,150.000,1000.000,150.000,0.000,"
      + "150.000,-0.001",
  ]
}

test "numbers and positions below zero keep their signs, and even lines still turn back" {
  plan = Plan(Survey { ..strip([]), alternate: true, origin: at(250_050, 500_000) })
  expect bridge_list(plan).lines()[1..3] == [
    "L-1499_P-18999,-1499,0.000,-18999,-18959,41,1000.000,50.000,-100.000,50.000,0.000,50.000,1000.000",
    "L-1498_P-18959,-1498,180.000,-18959,-18999,41,1000.000,150.000,1100.000,150.000,1000.000,150.000,0.000",
  ]
}

test "a reversed heading wraps around north" {
  plan = Plan(Survey { ..strip([]), alternate: true, heading: 270.0 })
  expect rows(bridge_list(plan))[..2].map(row => row[2]) == ["270.000", "90.000"]
}

test "the text of the bridge list agrees with that of each point file" (seed: u32) {
  plan = Plan(Survey { ..random_survey(seed), decimals: each(0..=3) })
  entries = rows(bridge_list(plan))
  expect entries.size == plan.lines.size
  expect Set.of(entries.map(entry => entry[0])).size == entries.size

  for index, entry in entries {
    expect_agreement(entry, rows(point_file(plan.grid, plan.lines[index], plan.survey.decimals)))
  }
}

test "each row's position, and each heading, length, approach and run-out, are the model's" (
  seed: u32,
) {
  survey = random_survey(seed)
  plan = Plan(survey)
  origin = plan.grid.origin
  for index, entry in rows(bridge_list(plan)) {
    (line, first, last) = (whole(entry[1]), whole(entry[3]), whole(entry[4]))
    step = (last - first).sign()
    expect survey.either_way or step == if survey.alternate and line % 2 == 0 { -1 } else { 1 }
    expect entry.size == if survey.run_out > 0 { 15 } else { 13 }
    expect entry[0] == "L{line}_P{first}"

    heading = thousandths(entry[2])
    turn = (F64(heading) / 1000.0 - survey.heading).abs()
    expect 0 <= heading <= 360_000
    expect (turn - if step == 1 { 0.0 } else { 180.0 }).abs() < 0.000501

    length = thousandths(entry[6])
    expect length == (last - first) * step * survey.point_spacing
    expect length >= survey.min_line_length

    behind = F64(-step * survey.cable_length) / 1000.0
    expect model.is_at(position_in(entry[7..9]), survey, origin, line, first, behind)
    if survey.run_out > 0 {
      beyond = F64(step * survey.run_out) / 1000.0
      expect model.is_at(position_in(entry[13..]), survey, origin, line, last, beyond)
    }

    for sailed, row in rows(point_file(plan.grid, plan.lines[index], plan.survey.decimals)) {
      expect row.size == 4 and (whole(row[0]), whole(row[1])) == (line, first + sailed * step)
      expect model.is_at(position_in(row[2..]), survey, origin, line, whole(row[1]))
    }
  }
}

test "fewer decimals round every east and north, and no other cell" (seed: u32) {
  survey = Survey { ..random_survey(seed), zones: [] }
  decimals = each(0..3)
  (full, short) = (Plan(survey), Plan(Survey { ..survey, decimals }))
  expect rows(bridge_list(short)) == shortened(bridge_list(full), 7, decimals)
  for line in full.lines {
    expect rows(point_file(short.grid, line, decimals))
      == shortened(point_file(full.grid, line, decimals: 3), 2, decimals)
  }
}

fn shortened(text: Str, from_column: Int, decimals: Int) -> List<List<Text>> {
  rows(text).map(row => {
    row[..from_column] + row[from_column..].map(cell => model.shorten(cell, decimals))
  })
}
