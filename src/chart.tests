import ./coverage { Coverage }
import ./samples { block, circle, reef, strip }
import ./survey { Survey }

// With this cable, the map spans 1,800 m, at 2 m to a pixel.
fn drawn(zones: [Zone]) -> Text {
  svg(Plan(Survey { ..strip(zones), name: "A <&> B", cable_length: 800_000 })).text()
}

test "a line and its approach are drawn to scale, with north at the top" {
  map = drawn([])
  expect map.contains("<polyline points='450.00,550.00 450.00,50.00'><title>L1001_P1001<")
  expect map.contains("<polyline points='450.00,950.00 450.00,550.00'><title>Approach to L1001_")
  expect map.contains(">1003</text>") and map.contains(`width="50.00"`) and map.contains(">100 m<")
}

test "zones are drawn with their margins and the gaps that they cause" {
  map = drawn([circle(150, 900, radius: 20, margin: 30), reef([(0, 0), (9, 0), (0, 9)], margin: 7)])
  expect map.contains("cx='500.00' cy='100.00' r='25.00'") and map.contains("r='10.00'")
  expect map.contains("stroke-width='7.00'><title>Reef<")
  expect map.contains("Line 1002, points 1035 to 1039: in Rig or its margin")
}

test "a name can't break the markup" { expect drawn([]).contains("A &lt;&amp;&gt; B") }

// Line 1002 is sailed west, and is broken by the rig. The map spans 12 km, at 75 pixels to each,
// with east 5,000 and north 1,000 at its centre.
fn rig() -> Plan {
  Plan(Survey { ..block([circle(5000, 1500, radius: 100, margin: 110)]), alternate: true })
}

test "an approach is drawn to its line's first point, even if that's its highest" {
  plan = rig()
  expect account.summary(plan, Coverage(plan))
    == "Block: 6 lines, 1,948 points, 712,500 m² uncovered (2.85%)"

  // From east 11,000 to 10,000, at north 1,500.
  expect svg(plan).text().contains("'950.00,462.50 875.00,462.50'><title>Approach to L1002_P1401<")
}

test "a gap is shaded over its own points' cells" {
  map = svg(rig()).text()

  // From north 1,750 to 1,250, and from east 3,787.5 to 4,787.5 and on to 5,212.5.
  expect map.contains(
    "'409.06,443.75 484.06,443.75 484.06,481.25 409.06,481.25'>"
      + "<title>Line 1002, points 1153 to 1192: approach blocked by Rig<"
  )

  expect map.contains(
    "'484.06,443.75 515.94,443.75 515.94,481.25 484.06,481.25'>"
      + "<title>Line 1002, points 1193 to 1209: in Rig or its margin<"
  )
}
