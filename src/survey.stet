// What the navigator asks for, once it has been read and checked. Lengths are in millimetres.
import ./decimals { Decimals, all_decimals }
import ./geometry { Bounds, Position, Segment }
import ./polygon { Polygon }

// 100,000 km holds any map grid on Earth, even with a zone number in front of its eastings, and
// keeps the error of floating-point geometry far below a millimetre.
pub const max_length = 100_000_000_000

pub type Length = Int where 1 <= it <= max_length

// Degrees clockwise from grid north.
pub type Heading = F64 where 0.0 <= it <= 360.0, "must be 0 to 360"

pub data Survey {
  name: Text,
  boundary: Polygon,
  origin: Position?,
  heading: Heading,
  alternate: Bool,   // Whether even-numbered lines are sailed against the heading.
  either_way: Bool,  // Whether a piece may be sailed against its line's own way.
  line_spacing: Length,
  point_spacing: Length,
  cable_length: Length,
  run_out: Size,  // The straight water that's needed beyond each line's last point.
  min_line_length: Length,
  zones: List<Zone>,
  decimals: Decimals,  // For the positions in the point files and the bridge list.
}

pub fn Survey.has_run_out(self) -> Bool { @run_out > 0 }

pub fn Survey.could_round_into_zone(self) -> Bool {
  @decimals < all_decimals and not @zones.is_empty()
}

pub data Zone { name: Text, shape: Shape, margin: Size }

pub type Shape = circle(centre: Position, radius: Size) | polygon(Polygon)

// A zone and its margin are all that's inside these edges, or within `reach` of one of them.
// A circle's only edge is its centre.
pub fn Zone.edges(self) -> List<Segment> {
  match @shape {
    :circle(centre, _) => [Segment { from: centre, to: centre }]
    :polygon(polygon) => polygon.edges()
  }
}

// The rectangle that holds its edges.
pub fn Zone.bounds(self) -> Bounds {
  match @shape {
    :circle(centre, _) => Bounds.around([centre])
    :polygon(polygon) => polygon.bounds
  }
}

pub fn Zone.reach(self) -> Int {
  match @shape {
    :circle(_, radius) => radius + @margin
    :polygon(_) => @margin
  }
}
