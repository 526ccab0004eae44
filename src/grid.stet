// The one fixed grid that numbers and places every line and point.
import ./geometry { Direction, Position, direction_unit }
import ./survey { Length, Survey }

// The number of the line through the origin, and of the point there.
pub const origin_number = 1001

// A point that's this many millimetres outside the boundary still counts as inside, so that
// rounding can't cut up a line that runs along an edge.
pub const boundary_tolerance = 10

pub data Grid { origin: Position, ahead: Direction, line_spacing: Length, point_spacing: Length }

// Millimetres from the origin, along the heading and to starboard of it.
pub data Offset { along: Int, across: Int }

// A rectangle of offsets, including its sides.
pub data GridBounds { rear: Int, front: Int, port: Int, starboard: Int }

pub fn Grid.new(survey: Survey) -> Grid {
  angle = survey.heading.to_radians()
  ahead = Direction.toward(angle.sin(), angle.cos()) else panic("a heading points somewhere")
  at_corner = Grid {
    origin: survey.boundary.corners[0],
    ahead,
    line_spacing: survey.line_spacing,
    point_spacing: survey.point_spacing,
  }

  Grid { ..at_corner, origin: survey.origin else at_corner.origin_for(survey.boundary.corners) }
}

// Whatever zones a survey has, a line and point number name the same position.
pub proof fn zones_move_no_point(survey: Survey, other: Survey, line: Int, point: Int) {
  require identical(other, Survey { ..survey, zones: other.zones })

  claim Grid(other).point_position(line, point) == Grid(survey).point_position(line, point)
}

pub fn Grid.bounds_around(self, positions: [Position]) -> GridBounds {
  first = @offset_of(positions[0])
  var rear = first.along, front = rear, port = first.across, starboard = port
  for position in positions {
    Offset { along, across } = @offset_of(position)
    (rear, front) = (min(rear, along), max(front, along))
    (port, starboard) = (min(port, across), max(starboard, across))
  }

  GridBounds { rear, front, port, starboard }
}

// Centres as few lines as will cover these corners, and starts them level with the rearmost.
fn Grid.origin_for(self, corners: [Position]) -> Position {
  GridBounds { rear, port, starboard, .. } = @bounds_around(corners)
  width = starboard - port
  line_count = max((width - boundary_tolerance).ceil_div(@line_spacing), 1)
  spare = width - (line_count - 1) * @line_spacing
  @position_of(Offset { along: rear, across: port + spare / 2 })
}

pub fn Grid.line_offset(self, line: Int) -> Int { (line - origin_number) * @line_spacing }
pub fn Grid.point_offset(self, point: Int) -> Int { (point - origin_number) * @point_spacing }

// The last line that's at or to port of `across`.
pub fn Grid.last_line_by(self, across: Int) -> Int {
  origin_number + across.floor_div(@line_spacing)
}

// The last point that's at or behind `along`.
pub fn Grid.last_point_by(self, along: Int) -> Int {
  origin_number + along.floor_div(@point_spacing)
}

// Whether `position` is, to the nearest millimetre, this far along the heading and to starboard.
pub spec fn Grid.is_at(self, position: Position, along: Int, across: Int) -> Bool {
  rounds_to(position.east - @origin.east, @eastward(along, across))
    and rounds_to(position.north - @origin.north, @northward(along, across))
}

// These two are exact distances from the origin, in millimetres times `direction_unit`.
pub spec fn Grid.eastward(self, along: Int, across: Int) -> Int {
  along * @ahead.east + across * @ahead.north
}

pub spec fn Grid.northward(self, along: Int, across: Int) -> Int {
  along * @ahead.north - across * @ahead.east
}

pub spec fn rounds_to(millimetres: Int, measured: Int) -> Bool {
  -direction_unit <= 2 * (millimetres * direction_unit - measured) <= direction_unit
}

pub spec fn Grid.along(self, point: Int) -> Int { (point - origin_number) * @point_spacing }
pub spec fn Grid.across(self, line: Int) -> Int { (line - origin_number) * @line_spacing }

pub fn Grid.point_position(self, line: Int, point: Int) -> Position {
  claim @is_at(result, @along(point), @across(line))

  @position_of(Offset { along: @point_offset(point), across: @line_offset(line) })
}

pub fn Grid.position_of(self, offset: Offset) -> Position {
  claim @is_at(result, offset.along, offset.across)

  east = i128(offset.along) * @ahead.east + i128(offset.across) * @ahead.north
  north = i128(offset.along) * @ahead.north - i128(offset.across) * @ahead.east
  Position {
    east: @origin.east + to_millimetres(east),
    north: @origin.north + to_millimetres(north),
  }
}

// Millimetres east and north, as `position_of` would give them if it kept their fractions.
pub fn Grid.unrounded_position(self, along: F64, across: F64) -> (F64, F64) {
  east = along * F64(@ahead.east) + across * F64(@ahead.north)
  north = along * F64(@ahead.north) - across * F64(@ahead.east)
  (F64(@origin.east) + east / F64(direction_unit), F64(@origin.north) + north / F64(direction_unit))
}

pub fn Grid.offset_of(self, position: Position) -> Offset {
  relative = Position { east: position.east - @origin.east, north: position.north - @origin.north }
  Offset {
    along: to_millimetres(@ahead.measure(relative)),
    across: to_millimetres(@ahead.to_starboard().measure(relative)),
  }
}

fn to_millimetres(measured: i128) -> Int {
  Int((measured + direction_unit / 2).floor_div(direction_unit))
}
