// A rectangle around a route, by which the shortcuts tell that an edge or a zone is far from it.
part of clearance

// A rectangle that's turned to run `ahead`.
data Strip { ahead: Direction, rear: Shadow, front: Shadow, port: Shadow, starboard: Shadow }

spec fn Strip.holds(self, position: Position) -> Bool {
  @rear <= shadow(@ahead, position.east, position.north) <= @front
    and @port <= shadow(abeam(@ahead), position.east, position.north) <= @starboard
}

fn Strip.around(positions: [Position], ahead: Direction) -> Strip {
  require positions.size > 0
  claim result.ahead == ahead and every position in positions { result.holds(position) }

  sideways = ahead.to_starboard()
  var rear = ahead.measure(positions[0]), front = rear
  var port = sideways.measure(positions[0]), starboard = port
  for position in positions[1..] {
    (along, across) = (ahead.measure(position), sideways.measure(position))
    rear = min(rear, along)
    front = max(front, along)
    port = min(port, across)
    starboard = max(starboard, across)
  }

  Strip { ahead, rear, front, port, starboard }
}

fn Strip.around_all_in(bounds: Bounds, ahead: Direction) -> Strip {
  claim result.ahead == ahead
  claim every position: Position {
    if bounds.holds(position) { result.holds(position) }
  }

  (rear, front) = shadow_of(bounds, ahead)
  (port, starboard) = shadow_of(bounds, ahead.to_starboard())
  Strip { ahead, rear, front, port, starboard }
}

// It runs from one corner's shadow to the opposite one's.
fn shadow_of(bounds: Bounds, axis: Direction) -> (Shadow, Shadow) {
  claim every position: Position {
    if bounds.holds(position) {
      result.0 <= shadow(axis, position.east, position.north) <= result.1
    }
  }

  Bounds { west, east, south, north } = bounds
  (first_east, last_east) = if axis.east < 0 { (east, west) } else { (west, east) }
  (first_north, last_north) = if axis.north < 0 { (north, south) } else { (south, north) }
  (
    axis.measure(Position { east: first_east, north: first_north }),
    axis.measure(Position { east: last_east, north: last_north }),
  )
}

// Every leg in the strip is more than `distance` from the edge.
spec fn Strip.keeps_from(self, edge: Segment, distance: Int) -> Bool {
  every leg: Segment {
    if @holds(leg.from) and @holds(leg.to) { stay_apart(leg, edge, distance) }
  }
}

spec fn Strip.keeps_from_all_in(self, bounds: Bounds, distance: Int) -> Bool {
  every edge: Segment {
    if bounds.holds(edge.from) and bounds.holds(edge.to) { @keeps_from(edge, distance) }
  }
}

fn Strip.is_far_from(self, edge: Segment, distance: Size) -> Bool {
  claim if result { @keeps_from(edge, distance) }

  @is_beyond(Strip.around([edge.from, edge.to], @ahead), distance)
}

fn Strip.is_far_from_all_in(self, bounds: Bounds, distance: Size) -> Bool {
  claim never panics
  claim if result { @keeps_from_all_in(bounds, distance) }

  @is_beyond(Strip.around_all_in(bounds, @ahead), distance)
}

fn Strip.is_beyond(self, other: Strip, distance: Size) -> Bool {
  proved require @ahead == other.ahead
  claim if result {
    every edge: Segment {
      if other.holds(edge.from) and other.holds(edge.to) { @keeps_from(edge, distance) }
    }
  }

  along = max(other.rear - @front, @rear - other.front)
  across = max(other.port - @starboard, @port - other.starboard)
  is_beyond = max(along, across) > i128(distance) * direction_unit
    or (min(along, across) > 0 and is_diagonal_longer(along, across, distance))

  prove every edge: Segment {
    every leg: Segment {
      if is_beyond
          and other.holds(edge.from)
          and other.holds(edge.to)
          and @holds(leg.from)
          and @holds(leg.to) {
        stay_apart(leg, edge, distance)
      }
    }
  } by {
    gaps_keep_apart(@ahead, leg, edge, along, across, distance)
  }

  is_beyond
}

// A wide margin leaves much of a coast off a strip's corner, and not far enough from either side.
fn is_diagonal_longer(along: i128, across: i128, distance: Size) -> Bool {
  require min(along, across) > 0, max(along, across) <= distance * direction_unit
  claim result == is_longer(along / direction_unit, across / direction_unit, distance)

  (length, width) = (Size(along / direction_unit), Size(across / direction_unit))
  i128(length) * length + i128(width) * width > i128(distance) * distance
}
