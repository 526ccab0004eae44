import ./samples { random_survey, strip }
import ./survey { Survey }

fn rows(text: Str) -> List<List<Text>> {
  text.lines()[1..].map(row => row.split(',').map(cell => Text(cell)))
}

test "a line that's sailed back is listed in sailing order" {
  plan = Plan(Survey { ..strip([]), alternate: true, point_spacing: 333_125 })
  expect point_file(plan.grid, plan.lines[1]) == """
    line,point,east,north
    1002,1004,150.000,999.375
    1002,1003,150.000,666.250
    1002,1002,150.000,333.125
    1002,1001,150.000,0.000

    """
  expect bridge_list(plan).lines()[1..3] == [
    "L1001_P1001,1001,0.000,1001,1004,4,999.375,50.000,-100.000,50.000,0.000,50.000,999.375",
    "L1002_P1004,1002,180.000,1004,1001,4,999.375,150.000,1099.375,150.000,999.375,150.000,0.000",
  ]
}

test "a reversed heading wraps around north" {
  plan = Plan(Survey { ..strip([]), alternate: true, heading: 270.0 })
  expect rows(bridge_list(plan))[..2].map(row => row[2]) == ["270.000", "90.000"]
}

test "the text of the bridge list agrees with that of each point file" (seed: u32) {
  plan = Plan(random_survey(seed))
  entries = rows(bridge_list(plan))
  expect entries.size == plan.lines.size
  expect Set.of(entries.map(entry => entry[0])).size == entries.size

  for at, entry in entries {
    listed = rows(point_file(plan.grid, plan.lines[at]))
    expect listed[0] == [entry[1], entry[3], entry[9], entry[10]]
    expect listed[listed.size - 1] == [entry[1], entry[4], entry[11], entry[12]]
    expect "{listed.size}" == entry[5]
  }
}
