// The exact check for a line that has been rounded too coarsely to be taken as one straight track.
part of clearance

// A ship's way through some positions, straight from each to the next.
pub type Route { pub readonly positions: List<Position>, bounds: Bounds, along: Band, across: Band }
  where positions.size > 0
  claim every position in @positions {
    @bounds.holds(position) and @along.holds(position) and @across.holds(position)
  }

// Any `ahead` gives the same answers, but the way that the route runs gives them soonest.
pub fn Route.new(take positions: List<Position>, ahead: Direction) -> Route {
  require positions.size > 0
  claim result.positions == old positions

  Route {
    bounds: Bounds.around(positions),
    along: Band.around(positions, ahead),
    across: Band.around(positions, ahead.to_starboard()),
    positions,
  }
}

// All the water whose shadow on `axis` is from `low` to `high`.
data Band { axis: Direction, low: i128, high: i128 }

spec fn Band.holds(self, position: Position) -> Bool {
  @low <= shadow(@axis, position.east, position.north) <= @high
}

fn Band.around(positions: [Position], axis: Direction) -> Band {
  require positions.size > 0
  claim every position in positions { result.holds(position) }

  var low = axis.measure(positions[0]), high = low
  for position in positions {
    measured = axis.measure(position)
    low = min(low, measured)
    high = max(high, measured)
  }

  Band { axis, low, high }
}

fn Band.is_beyond(self, edge: Segment, distance: Size) -> Bool {
  (from, to) = (@axis.measure(edge.from), @axis.measure(edge.to))
  gap = i128(distance) * direction_unit
  min(from, to) - @high > gap or @low - max(from, to) > gap
}

spec fn leg_to(positions: [Position], at: Int) -> Segment {
  require 1 <= at < positions.size

  Segment { from: positions[at - 1], to: positions[at] }
}

// Each position, and all the water from it to the next, is outside a zone and beyond its margin.
pub spec fn legs_keep_out(positions: [Position], zone: Zone) -> Bool {
  every at in 1..positions.size { keeps_out(leg_to(positions, at), zone, room: 0) }
}

pub fn Route.is_clear(self, zone: Zone) -> Bool {
  claim if result { legs_keep_out(@positions, zone) }

  match zone.shape {
    :circle(centre, _) => @misses(Segment { from: centre, to: centre }, zone.reach())
    :polygon(polygon) =>
      not polygon.surrounds(@positions[0]) and @misses_edges(polygon, zone.reach())
  }
}

fn Route.misses_edges(self, polygon: Polygon, distance: Size) -> Bool {
  if @bounds.is_beyond(polygon.bounds, distance) { return true }

  var previous = polygon.corners[polygon.corners.size - 1]
  for corner in polygon.corners {
    edge = Segment { from: previous, to: corner }
    if not @bounds.is_beyond(edge.bounds(), distance) and not @misses(edge, distance) {
      return false
    }

    previous = corner
  }

  true
}

// Only an edge that's right beside the route is compared with each of its legs.
fn Route.misses(self, edge: Segment, distance: Size) -> Bool {
  if @across.is_beyond(edge, distance) or @along.is_beyond(edge, distance) { return true }

  for at in 1..@positions.size {
    leg = Segment { from: @positions[at - 1], to: @positions[at] }
    if not leg.bounds().is_beyond(edge.bounds(), distance) and not are_apart(leg, edge, distance) {
      return false
    }
  }

  true
}
