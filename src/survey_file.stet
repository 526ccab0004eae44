// Reads the JSON file in which the navigator describes a survey, in metres.
import json { Json }
import ./decimals { Decimals, all_decimals }
import ./geometry { Metres, Position }
import ./polygon { Polygon }
import ./survey { Heading, Shape, Survey, Zone, max_length }

type Coordinate = Metres
  where -max_length <= it.units <= max_length, "must be -100000000 to 100000000"

type Distance = Metres where 0 <= it.units <= max_length, "must be 0 to 100000000"
type Spacing = Metres where 1 <= it.units <= max_length, "must be 0.001 to 100000000"
type Pair = (Coordinate, Coordinate)
type Name = Text where is_name(it), "must be one line of text"

fn is_name(text: Str) -> Bool {
  not text.is_blank() and not text.char_list().any(char => char.is_unsafe_to_print())
}

data SurveyEntry is Json {
  name: Name,
  boundary: List<Pair>,
  origin: Pair?,
  heading: Heading,
  alternate: Bool = false,
  either_way: Bool = false,
  line_spacing: Spacing,
  point_spacing: Spacing,
  cable_length: Spacing,
  run_out: Distance = 0,
  min_line_length: Spacing?,
  zones: List<ZoneEntry> = [],
  decimals: Decimals = all_decimals,
}

// A margin has no default, so that it can't be forgotten.
data ZoneEntry { name: Name, margin: Distance, circle: CircleEntry?, polygon: List<Pair>? }
data CircleEntry { centre: Pair, radius: Distance }

pub data Invalid { message: Text }

pub fn parse(source: [u8]) -> Survey {
  entry = json.decode_strict<SurveyEntry>(source) catch e { fail Invalid { message: "{e}" } }
  Survey {
    name: entry.name,
    boundary: to_polygon(entry.boundary, "the boundary"),
    origin: entry.origin.map(to_position),
    heading: entry.heading,
    alternate: entry.alternate,
    either_way: entry.either_way,
    line_spacing: entry.line_spacing.units,
    point_spacing: entry.point_spacing.units,
    cable_length: entry.cable_length.units,
    run_out: entry.run_out.units,
    min_line_length: (entry.min_line_length else entry.cable_length).units,
    zones: entry.zones.map(to_zone),
    decimals: entry.decimals,
  }
}

fn to_position(pair: Pair) -> Position { Position { east: pair.0.units, north: pair.1.units } }

fn to_zone(entry: ZoneEntry) -> Zone {
  subject = "zone \"{entry.name}\""
  shape: Shape = match (entry.circle, entry.polygon) {
    (some(circle), none) => :circle(to_position(circle.centre), circle.radius.units)
    (none, some(corners)) => :polygon(to_polygon(corners, subject))
    else => fail Invalid { message: "{subject} needs either a circle or a polygon" }
  }

  Zone { name: entry.name, shape, margin: entry.margin.units }
}

fn to_polygon(corners: [Pair], subject: Str) -> Polygon {
  Polygon(corners.map(to_position)) catch flaw {
    problem = match flaw {
      :too_few_corners => "needs at least three different corners"
      :edges_meet(one, other) =>
        "crosses or touches itself, at the edges that leave {one.from} and {other.from}"
    }

    fail Invalid { message: "{subject} {problem}" }
  }
}
