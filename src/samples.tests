// Surveys for other tests to start from. These helpers take whole metres, or millimetres if their
// names end in `_mm`.
import random
import ./decimals { Decimals }
import ./geometry { Metres, Position }
import ./polygon { Polygon }
import ./survey { Shape, Survey, Zone }

pub fn at(east: Int, north: Int) -> Position { Position { east: east * 1000, north: north * 1000 } }

pub fn at_mm(east: Int, north: Int) -> Position { Position { east, north } }

pub fn ring(corners: [(Int, Int)]) -> Polygon {
  simple_ring(corners.map(((east, north)) => at(east, north)))
}

// It fails with the polygon's flaw, if it has one.
pub fn ring_mm(corners: [(Int, Int)]) -> Polygon {
  Polygon(corners.map(((east, north)) => at_mm(east, north)))
}

fn simple_ring(corners: [Position]) -> Polygon {
  Polygon(corners) catch _ { panic("not a simple ring") }
}

pub fn circle(east: Int, north: Int, radius: Int, margin: Int) -> Zone {
  Zone { name: "Rig", shape: :circle(at(east, north), radius * 1000), margin: margin * 1000 }
}

// This closes 210 m on every side.
pub fn site(name: Str, east: Int, north: Int) -> Zone {
  Zone { ..circle(east, north, radius: 100, margin: 110), name }
}

pub fn reef(corners: [(Int, Int)], margin: Int) -> Zone {
  Zone { name: "Reef", shape: :polygon(ring(corners)), margin: margin * 1000 }
}

// Three lines run north, at 50, 150 and 250 m east, each with points 1001 to 1041.
pub fn strip(zones: [Zone]) -> Survey {
  Survey {
    name: "Strip",
    boundary: ring([(0, 0), (300, 0), (300, 1000), (0, 1000)]),
    origin: none,
    heading: 0.0,
    alternate: false,
    either_way: false,
    line_spacing: 100_000,
    point_spacing: 25_000,
    cable_length: 100_000,
    run_out: 0,
    min_line_length: 100_000,
    zones,
    decimals: 3,
  }
}

// Five lines run east, from 1001 at 2,000 m north to 1005 at 0 m, each with points 1001 to 1401.
pub fn block(zones: [Zone]) -> Survey {
  Survey {
    name: "Block",
    boundary: ring([(0, -250), (10_000, -250), (10_000, 2250), (0, 2250)]),
    origin: at(0, 2000),
    heading: 90.0,
    alternate: false,
    either_way: false,
    line_spacing: 500_000,
    point_spacing: 25_000,
    cable_length: 1_000_000,
    run_out: 0,
    min_line_length: 1_000_000,
    zones,
    decimals: 3,
  }
}

// The arm that runs on east of 4,000 m falls between two lines.
pub fn arm() -> Survey {
  boundary = ring([
    (0, -250),
    (4000, -250),
    (4000, 100),
    (10_000, 100),
    (10_000, 400),
    (4000, 400),
    (4000, 750),
    (0, 750),
  ])
  Survey { ..block([]), name: "Arm", boundary, origin: at(0, 500) }
}

// One line runs north beside a quay's first berth and then, beyond a jetty, beside its second. The
// arguments are millimetres east.
pub fn quay(line: Int, first_berth: Int, second_berth: Int) -> Survey {
  shape = ring_mm([
    (-50_000, 0),
    (30_000, 0),
    (30_000, 10_000),
    (first_berth, 10_000),
    (first_berth, 5_010_000),
    (30_000, 5_010_000),
    (30_000, 5_020_000),
    (second_berth, 5_020_000),
    (second_berth, 6_000_000),
    (-50_000, 6_000_000),
  ])

  Survey {
    ..strip([Zone { name: "Quay", shape: :polygon(shape), margin: 0 }]),
    name: "Quay",
    boundary: ring([(0, 0), (50, 0), (50, 6000), (0, 6000)]),
    origin: at_mm(line, 0),
  }
}

pub fn quay_in_metres() -> Survey {
  Survey { ..quay(line: 10_400, first_berth: 9800, second_berth: 10_100), decimals: 0 }
}

// A ragged boundary among overlapping zones. Half of these surveys have every length on a 25 m
// lattice and a square heading, so that lines meet corners and follow edges exactly.
pub fn random_survey(seed: u32) -> Survey {
  var rng = random.new(seed)
  step = if rng.below(2) == 0 { 25 } else { 1 }
  Survey {
    name: "Random",
    boundary: ring(star(edit rng, 0, 0, 900, step)),
    origin: if rng.below(2) == 0 { at(0, 0) } else { none },
    heading: if step == 1 { rng.float() * 360.0 } else { F64(rng.below(4) * 90) },
    alternate: rng.below(2) == 0,
    line_spacing: (2 + rng.below(6)) * 25_000,
    point_spacing: (1 + rng.below(4)) * 25_000,
    cable_length: (1 + rng.below(300)).round_up(step) * 1000,
    min_line_length: (1 + rng.below(300)).round_up(step) * 1000,
    zones: List.filled_by(rng.below(6), index => Zone {
      ..random_zone(edit rng, step),
      name: "Zone {index}",
    }),
    run_out: rng.below(2) * rng.below(400).round_up(step) * 1000,
    either_way: rng.below(2) == 0,
    decimals: 3,
  }
}

// Many of this survey's stretches have a zone at both ends, and may be sailed either way.
pub fn crowded_survey(seed: u32) -> Survey {
  var rng = random.new(seed)
  var survey = Survey {
    ..random_survey(seed),
    either_way: true,
    line_spacing: 75_000,
    point_spacing: 25_000,
    cable_length: (1 + rng.below(40)) * 5000,
    run_out: rng.below(41) * 5000,
    min_line_length: (1 + rng.below(20)) * 5000,
  }

  for _ in 0..20 {
    (east, north) = (rng.below(57) * 25 - 700, rng.below(57) * 25 - 700)
    survey.zones.push(circle(east, north, radius: rng.below(5) * 25, margin: 0))
  }

  survey
}

// This survey's points are so close together that rounding often takes a line into a margin.
pub fn coarse_survey(seed: u32, decimals: Decimals) -> Survey {
  var rng = random.new(seed)
  drawn = if rng.below(2) == 0 { random_survey(seed) } else { crowded_survey(seed) }
  scale = (10 + rng.below(40)) * Int(10).pow(decimals)
  Survey {
    ..drawn,
    boundary: shrunk_ring(drawn.boundary, scale),
    line_spacing: drawn.line_spacing / scale,
    point_spacing: drawn.point_spacing / scale,
    cable_length: drawn.cable_length.ceil_div(scale),
    run_out: drawn.run_out / scale,
    min_line_length: drawn.min_line_length.ceil_div(scale),
    zones: drawn.zones.map(zone => shrunk_zone(zone, scale)),
    decimals,
  }
}

// This survey's boundary and islands have up to a thousand corners, and lie among many boulders.
pub fn detailed_survey(seed: u32) -> Survey {
  var rng = random.new(seed)
  drawn = random_survey(seed)
  islands = List.filled_by(rng.below(4), _ => Zone {
    name: "Island",
    shape: :polygon(island(edit rng, at(rng.below(2400) - 1200, rng.below(2400) - 1200), 300_000)),
    margin: rng.below(Int(10).pow(3 + rng.below(4))),
  })

  boulders = List.filled_by(rng.below(150), index => Zone {
    ..circle(rng.below(2000) - 1000, rng.below(2000) - 1000, rng.below(3), margin: rng.below(12)),
    name: "Boulder {index}",
  })

  Survey {
    ..drawn,
    boundary: island(edit rng, at(0, 0), 900_000),
    zones: drawn.zones + islands + boulders,
    line_spacing: drawn.line_spacing / 2,
    point_spacing: drawn.point_spacing / 4,
    decimals: rng.below(4),
  }
}

// Its shore is smooth, wavy or jagged.
fn island(edit rng: random.Rng, centre: Position, size: Int) -> Polygon {
  count = 3 + rng.below(1000)
  (bays, depth, roughness) = (rng.below(12), rng.below(3), rng.below(3))
  simple_ring(List.filled_by(count, corner => {
    angle = (F64(corner) * 360.0 / F64(count)).to_radians()
    share = 0.6 + 0.1 * (F64(depth) * (F64(bays) * angle).sin() + F64(roughness) * rng.float())
    Position {
      east: centre.east + snapped(F64(size) * share * angle.sin(), 1),
      north: centre.north + snapped(F64(size) * share * angle.cos(), 1),
    }
  }))
}

// The strip's middle line runs so close beside a quay that rounding takes it into some berths, but
// not others. The jetties between them break it into pieces.
pub fn quay_survey(seed: u32, decimals: Decimals) -> Survey {
  var rng = random.new(seed)
  step = Int(10).pow(3 - decimals)
  var corners: List<Position> = [at(100, 1100), at(100, -100)], north = -100_000
  while north < 1_000_000 {
    berth = 150_000 + (rng.below(7) - 4) * step / 10
    jetty = north + 20_000 + rng.below(70_000) + rng.below(2) * rng.below(200_000)
    end = jetty + 1 + rng.below(9000)
    if end >= 1_100_000 { break }
    corners.extend([at_mm(berth, north), at_mm(berth, jetty)])
    corners.extend([at_mm(170_000, jetty), at_mm(170_000, end)])
    north = end
  }

  corners.extend([at_mm(120_000, north), at_mm(120_000, 1_100_000)])
  Survey {
    ..strip([Zone { name: "Quay", shape: :polygon(simple_ring(corners)), margin: 0 }]),
    origin: Position { east: 50_000 + step * 4 / 10, north: rng.below(25_000) },
    alternate: rng.below(2) == 0,
    point_spacing: 100 + rng.below(9000),
    cable_length: 1 + rng.below(20_000),
    run_out: rng.below(2) * rng.below(20_000),
    min_line_length: 1 + rng.below(20_000),
    decimals,
  }
}

fn shrunk(position: Position, scale: Int) -> Position {
  Position { east: position.east / scale, north: position.north / scale }
}

fn shrunk_ring(polygon: Polygon, scale: Int) -> Polygon {
  simple_ring(polygon.corners.map(corner => shrunk(corner, scale)))
}

fn shrunk_zone(zone: Zone, scale: Int) -> Zone {
  shape: Shape = match zone.shape {
    :circle(centre, radius) => :circle(shrunk(centre, scale), radius / scale)
    :polygon(polygon) => :polygon(shrunk_ring(polygon, scale))
  }

  Zone { ..zone, shape, margin: zone.margin / scale }
}

fn random_zone(edit rng: random.Rng, step: Int) -> Zone {
  east = rng.below(1600).round_up(step) - 800
  north = rng.below(1600).round_up(step) - 800
  margin = rng.below(2) * rng.below(80).round_up(step)
  if rng.below(2) == 0 { return reef(star(edit rng, east, north, 300, step), margin) }
  circle(east, north, rng.below(2) * rng.below(150).round_up(step), margin)
}

fn star(edit rng: random.Rng, east: Int, north: Int, size: Int, step: Int) -> List<(Int, Int)> {
  count = 3 + rng.below(8)
  List.filled_by(count, corner => {
    angle = (F64(corner) * 360.0 / F64(count)).to_radians()
    radius = F64(size) * (0.3 + 0.7 * rng.float())
    (east + snapped(radius * angle.sin(), step), north + snapped(radius * angle.cos(), step))
  })
}

pub fn snapped(length: F64, step: Int) -> Int {
  step * ((length / F64(step)).round().to_int() else panic("a sample is small"))
}

// The file that a navigator would write for a survey.
pub fn to_json(survey: Survey) -> Text { json_object(json_fields(survey)) }

// The same file, but with a field that no Survey could hold, such as a wrong or unknown one.
pub fn to_json_with(survey: Survey, name: Str, value: Str) -> Text {
  var fields = json_fields(survey)
  fields[name] = value
  json_object(fields)
}

pub fn to_json_without(survey: Survey, names: [Str]) -> Text {
  var fields = json_fields(survey)
  fields.retain((name, _) => not names.has(name))
  json_object(fields)
}

fn json_fields(survey: Survey) -> Map<Text, Text> {
  var fields = Map<Text, Text>()
  fields["name"] = "\"{survey.name}\""
  fields["boundary"] = "{survey.boundary.corners}"
  if survey.origin is some(origin) { fields["origin"] = "{origin}" }
  fields["heading"] = "{survey.heading}"
  fields["alternate"] = "{survey.alternate}"
  fields["either_way"] = "{survey.either_way}"
  fields["line_spacing"] = "{Metres.units(survey.line_spacing)}"
  fields["point_spacing"] = "{Metres.units(survey.point_spacing)}"
  fields["cable_length"] = "{Metres.units(survey.cable_length)}"
  fields["run_out"] = "{Metres.units(survey.run_out)}"
  fields["min_line_length"] = "{Metres.units(survey.min_line_length)}"
  fields["decimals"] = "{survey.decimals}"
  fields["zones"] = "[{survey.zones.map(zone_to_json).join(", ")}]"
  fields
}

fn json_object(fields: Map<Text, Text>) -> Text {
  "\{{fields.map((name, value) => "\"{name}\": {value}").join(", ")}}"
}

fn zone_to_json(zone: Zone) -> Text {
  shape = match zone.shape {
    :circle(centre, radius) =>
      "\"circle\": \{\"centre\": {centre}, \"radius\": {Metres.units(radius)}}"
    :polygon(polygon) => "\"polygon\": {polygon.corners}"
  }

  "\{\"name\": \"{zone.name}\", \"margin\": {Metres.units(zone.margin)}, {shape}}"
}
