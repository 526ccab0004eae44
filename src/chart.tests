import ./samples { circle, reef, strip }
import ./survey { Survey }

// With this cable, the map spans 1,800 m, at 2 m to a pixel.
fn drawn(zones: [Zone]) -> Text {
  svg(Plan(Survey { ..strip(zones), name: "A <&> B", cable_length: 800_000 })).text()
}

test "a line and its approach are drawn to scale, with north at the top" {
  map = drawn([])
  expect map.contains("<polyline points='450.00,550.00 450.00,50.00'><title>L1001_P1001<")
  expect map.contains("<polyline points='450.00,950.00 450.00,550.00'><title>Approach to L1001_")
  expect map.contains(">1003</text>") and map.contains(`width="50.00"`) and map.contains(">100 m<")
}

test "zones are drawn with their margins and the gaps that they cause" {
  map = drawn([circle(150, 900, radius: 20, margin: 30), reef([(0, 0), (9, 0), (0, 9)], margin: 7)])
  expect map.contains("cx='500.00' cy='100.00' r='25.00'") and map.contains("r='10.00'")
  expect map.contains("stroke-width='7.00'><title>Reef<")
  expect map.contains("Line 1002, points 1035 to 1039: in Rig or its margin")
}

test "a name can't break the markup" { expect drawn([]).contains("A &lt;&amp;&gt; B") }
