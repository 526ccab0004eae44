import ./samples { at, circle, random_survey, strip }
import ./survey { Survey }

test "the account gives each kind of loss, each zone's part and each gap" {
  plan = Plan(Survey { ..strip([circle(120, 125, radius: 20, margin: 30)]), origin: at(20, 0) })
  expect text(plan, Coverage(plan)) == """
    Strip: 3 lines, 111 points, 58,750 m² uncovered (19.58%)

    Line 1001, point 1001 is at [20.000, 0.000], and the heading is 0°.
    Lines are 100 m apart, and points 25 m.
    The ship sails 2,700 m of lines, and 300 m of approaches.

    Area                       Points       m²    Share
    Inside the boundary           123  300,000  100.00%
    Covered                       111  241,250   80.42%
    Uncovered                      12   58,750   19.58%
      in a zone or its margin       5   12,500    4.17%
      no room for an approach       4   10,000    3.33%
      too short to use              3    6,250    2.08%
      fringe of the boundary        0   30,000   10.00%

    Zone  m² in zone  m² for approaches
    Rig       12,500             10,000

    Line  From    To  Points      m²  Reason
    1002  1001  1003       3   6,250  too short to use
    1002  1004  1008       5  12,500  in Rig or its margin
    1002  1009  1012       4  10,000  approach blocked by Rig

    """
}

test "with a run-out, the account gives its length, a row for it and a column" {
  rig = circle(120, 225, radius: 20, margin: 30)
  plan = Plan(Survey { ..strip([rig]), origin: at(20, 0), run_out: 75_000 })
  expect text(plan, Coverage(plan)) == """
    Strip: 3 lines, 107 points, 68,750 m² uncovered (22.92%)

    Line 1001, point 1001 is at [20.000, 0.000], and the heading is 0°.
    Lines are 100 m apart, and points 25 m.
    The ship sails 2,600 m of lines, 300 m of approaches, and 225 m of run-outs.

    Area                       Points       m²    Share
    Inside the boundary           123  300,000  100.00%
    Covered                       107  231,250   77.08%
    Uncovered                      16   68,750   22.92%
      in a zone or its margin       5   12,500    4.17%
      no room for an approach       4   10,000    3.33%
      no room for a run-out         3    7,500    2.50%
      too short to use              4    8,750    2.92%
      fringe of the boundary        0   30,000   10.00%

    Zone  m² in zone  m² for approaches  m² for run-outs
    Rig       12,500             10,000            7,500

    Line  From    To  Points      m²  Reason
    1002  1001  1004       4   8,750  too short to use
    1002  1005  1007       3   7,500  run-out blocked by Rig
    1002  1008  1012       5  12,500  in Rig or its margin
    1002  1013  1016       4  10,000  approach blocked by Rig

    """
}

test "a survey with no zones or gaps has no empty tables" {
  plan = Plan(strip([]))
  written = text(plan, Coverage(plan))
  expect not written.contains("Zone") and not written.contains("Reason")
}

test "every gap is listed with its own reason and zone, and the counts add up" (seed: u32) {
  plan = Plan(random_survey(seed))
  rows = text(plan, Coverage(plan)).lines().map(row => row.words().list().join(" "))
  listed = rows[(rows.find("Line From To Points m² Reason") else rows.size - 1) + 1..]
  expect listed.size == plan.gaps.size

  var counts = Map<Text, Int>()
  for index, gap in plan.gaps {
    (title, why): (Text, Text) = match gap.loss {
      :in_zone(zone) => ("in a zone or its margin", "in Zone {zone} or its margin")
      :no_approach(zone) => ("no room for an approach", "approach blocked by Zone {zone}")
      :no_run_out(zone) => ("no room for a run-out", "run-out blocked by Zone {zone}")
      :too_short => ("too short to use", "too short to use")
    }

    count = gap.high - gap.low + 1
    expect listed[index].starts_with("{gap.line} {gap.low} {gap.high} {count} ")
    expect listed[index].ends_with(" {why}")
    for total in [title, "Uncovered", "Inside the boundary"] {
      counts.get_or_insert(total, 0) += count
    }
  }

  for line in plan.lines {
    for total in ["Covered", "Inside the boundary"] {
      counts.get_or_insert(total, 0) += line.high - line.low + 1
    }
  }

  for title, count in counts {
    expect rows.any(row => row.starts_with("{title} {count.with_commas()} "))
  }
}

test "each zone is charged with its own losses" {
  buoy = Zone { ..circle(250, -30, radius: 0, margin: 10), name: "Buoy" }
  plan = Plan(strip([circle(150, 450, radius: 20, margin: 30), buoy]))
  expect text(plan, Coverage(plan)).contains("""
    Rig       12,500             10,000
    Buoy           0              8,750
    """)
}

test "each zone is charged with the run-outs that it blocks" {
  buoy = Zone { ..circle(250, 1030, radius: 0, margin: 10), name: "Buoy" }
  plan = Plan(Survey { ..strip([circle(150, 450, radius: 20, margin: 30), buoy]), run_out: 50_000 })
  expect text(plan, Coverage(plan)).contains("""
    Rig       12,500             10,000            5,000
    Buoy           0                  0            3,750
    """)
}

test "a zone's name is given as it is, whatever it holds" {
  zones = [Zone { ..circle(0, 0, radius: 1, margin: 0), name: "ZONE 9, ZONE 10" }]
  expect reason(zones, :in_zone(0)) == "in ZONE 9, ZONE 10 or its margin"
}
