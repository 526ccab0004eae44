// Surveys for other tests to start from. These helpers take whole metres.
import ./geometry { Position }
import ./polygon { Polygon }
import ./survey { Survey, Zone }

pub fn at(east: Int, north: Int) -> Position { Position { east: east * 1000, north: north * 1000 } }

pub fn ring(corners: [(Int, Int)]) -> Polygon {
  Polygon(corners.map(((east, north)) => at(east, north))) catch _ { panic("not a simple ring") }
}

pub fn circle(east: Int, north: Int, radius: Int, margin: Int) -> Zone {
  Zone { name: "Rig", shape: :circle(at(east, north), radius * 1000), margin: margin * 1000 }
}

pub fn reef(corners: [(Int, Int)], margin: Int) -> Zone {
  Zone { name: "Reef", shape: :polygon(ring(corners)), margin: margin * 1000 }
}

// Three lines run north, at 50, 150 and 250 m east, each with points 1001 to 1041.
pub fn strip(zones: [Zone]) -> Survey {
  Survey {
    name: "Strip",
    boundary: ring([(0, 0), (300, 0), (300, 1000), (0, 1000)]),
    origin: none,
    heading: 0.0,
    alternate: false,
    line_spacing: 100_000,
    point_spacing: 25_000,
    cable_length: 100_000,
    min_line_length: 100_000,
    zones,
  }
}
