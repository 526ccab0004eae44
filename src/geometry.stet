// Positions and directions on the navigator's flat grid. Every length is in whole millimetres.

// How a length is read and written.
pub type Metres = Decimal(3)

pub data Position { east: Int, north: Int }

pub Position is Shown {
  fn text(self) -> Text { "[{Metres.units(@east)}, {Metres.units(@north)}]" }
}

// A straight stretch of water, including both of its ends, which may be the same.
pub data Segment { from: Position, to: Position }

// Returns 1 if `position` is to the left of the segment's line, -1 if it's to the right, and 0 if
// it's on it.
pub fn Segment.side_of(self, position: Position) -> Int {
  left = i128(@to.east - @from.east) * (position.north - @from.north)
  right = i128(@to.north - @from.north) * (position.east - @from.east)
  Int((left - right).sign())
}

// Whether a ray that runs due east from `position` crosses the segment. One that passes through an
// end is taken to pass just north of it.
pub spec fn Segment.is_due_east_of(self, position: Position) -> Bool {
  from_north = @from.north - position.north
  to_north = @to.north - position.north
  (from_north > 0) != (to_north > 0)
    and (@from.east - position.east) * to_north.abs()
        + (@to.east - position.east) * from_north.abs()
      > 0
}

// A rectangle that's square to the navigator's grid, including its sides.
pub data Bounds { west: Int, east: Int, south: Int, north: Int }

pub spec fn Bounds.holds(self, position: Position) -> Bool {
  @west <= position.east <= @east and @south <= position.north <= @north
}

pub fn Bounds.around(positions: [Position]) -> Bounds {
  require positions.size > 0
  claim every position in positions { result.holds(position) }

  var bounds = Segment { from: positions[0], to: positions[0] }.bounds()
  for position in positions {
    bounds = Bounds {
      west: min(bounds.west, position.east),
      east: max(bounds.east, position.east),
      south: min(bounds.south, position.north),
      north: max(bounds.north, position.north),
    }
  }

  bounds
}

pub spec fn Bounds.contains(self, other: Bounds) -> Bool {
  @west <= other.west and other.east <= @east and @south <= other.south and other.north <= @north
}

pub fn Bounds.joined(self, other: Bounds) -> Bounds {
  Bounds {
    west: min(@west, other.west),
    east: max(@east, other.east),
    south: min(@south, other.south),
    north: max(@north, other.north),
  }
}

pub fn Bounds.centre(self) -> Position {
  Position { east: (@west + @east) / 2, north: (@south + @north) / 2 }
}

pub fn Bounds.longer_side(self) -> Int { max(@east - @west, @north - @south) }

// Whether one rectangle is more than `distance` east, west, north or south of the other.
pub fn Bounds.is_beyond(self, other: Bounds, distance: Int) -> Bool {
  @west - other.east > distance
    or other.west - @east > distance
    or @south - other.north > distance
    or other.south - @north > distance
}

pub fn Segment.bounds(self) -> Bounds {
  Bounds {
    west: min(@from.east, @to.east),
    east: max(@from.east, @to.east),
    south: min(@from.north, @to.north),
    north: max(@from.north, @to.north),
  }
}

// Whether the two segments cross or touch.
pub fn Segment.meets(self, other: Segment) -> Bool {
  if @bounds().is_beyond(other.bounds(), 0) { return false }

  @side_of(other.from) * @side_of(other.to) <= 0 and other.side_of(@from) * other.side_of(@to) <= 0
}

// A Direction's parts are counted in fractions this fine, which are true to a few microns from one
// side of the largest grid to the other.
pub const direction_unit = 1_000_000_000_000_000

// A vector whose length is a hair under one, and never over.
pub data Direction { east: Int, north: Int }
  where i128(east) * east + i128(north) * north <= i128(direction_unit) * direction_unit

// Returns none if both parts are zero.
pub fn Direction.toward(east: F64, north: F64) -> Direction? {
  scale = F64(direction_unit - 2) / east.hypot(north)  // The 2 leaves room for rounding errors.
  Direction {
    east: try (east * scale).trunc().to_int(),
    north: try (north * scale).trunc().to_int(),
  }
}

pub fn Direction.to_starboard(self) -> Direction { Direction { east: @north, north: -@east } }

// Millimetres times `direction_unit`. This range holds any position's.
pub type Shadow = i128 where -(1 << 120) <= it <= 1 << 120

// How far `position` is in this direction from [0, 0].
pub fn Direction.measure(self, position: Position) -> Shadow {
  claim never panics

  prove @east.abs() <= direction_unit and @north.abs() <= direction_unit
  i128(@east) * position.east + i128(@north) * position.north
}
