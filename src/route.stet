// The exact check for a line that has been rounded too coarsely to be taken as one straight track.
part of clearance

// A ship's way through some positions, straight from each to the next.
pub type Route { pub readonly positions: List<Position>, bounds: Bounds, along: Band, across: Band }
  where positions.size > 0
  claim every position in @positions {
    @bounds.holds(position) and @along.holds(position) and @across.holds(position)
  }

// Any `ahead` gives the same answers, but the way that the route runs gives them soonest.
pub fn Route.new(take positions: List<Position>, ahead: Direction) -> Route {
  require positions.size > 0
  claim result.positions == old positions

  Route {
    bounds: Bounds.around(positions),
    along: Band.around(positions, ahead),
    across: Band.around(positions, ahead.to_starboard()),
    positions,
  }
}

// All the water whose shadow on `axis` is from `low` to `high`.
data Band { axis: Direction, low: i128, high: i128 }

spec fn Band.holds(self, position: Position) -> Bool {
  @low <= shadow(@axis, position.east, position.north) <= @high
}

fn Band.around(positions: [Position], axis: Direction) -> Band {
  require positions.size > 0
  claim every position in positions { result.holds(position) }

  var low = axis.measure(positions[0]), high = low
  for position in positions {
    measured = axis.measure(position)
    low = min(low, measured)
    high = max(high, measured)
  }

  Band { axis, low, high }
}

fn Band.is_beyond(self, edge: Segment, distance: Size) -> Bool {
  (from, to) = (@axis.measure(edge.from), @axis.measure(edge.to))
  gap = i128(distance) * direction_unit
  min(from, to) - @high > gap or @low - max(from, to) > gap
}

spec fn leg_to(positions: [Position], at: Int) -> Segment {
  require 1 <= at < positions.size

  Segment { from: positions[at - 1], to: positions[at] }
}

// Each position, and all the water from it to the next, is outside a zone and beyond its margin.
pub spec fn legs_keep_out(positions: [Position], zone: Zone) -> Bool {
  every at in 1..positions.size { keeps_out(leg_to(positions, at), zone, room: 0) }
}

pub fn Route.is_clear(self, zone: Zone) -> Bool {
  claim if result { legs_keep_out(@positions, zone) }

  match zone.shape {
    :circle(centre, _) => @misses(Segment { from: centre, to: centre }, zone.reach())
    :polygon(polygon) => {
      if polygon.surrounds(@positions[0]) or not @misses_edges(polygon, zone.margin) {
        return false
      }

      proof stays_outside(@positions, polygon, zone.margin, @positions.size)
      true
    }
  }
}

// A route that starts outside a polygon, and touches no edge, never gets inside.
proof fn stays_outside(positions: [Position], polygon: Polygon, distance: Size, count: Int) {
  require 1 <= count <= positions.size, not polygon.encloses(positions[0])
  require every at in 1..positions.size { clears_edges(leg_to(positions, at), polygon, distance) }
  decreases count

  claim every at in 0..count { not polygon.encloses(positions[at]) }

  if count > 1 {
    stays_outside(positions, polygon, distance, count - 1)
    ends_are_on_one_side(leg_to(positions, count - 1), polygon, distance)
  }
}

spec fn Route.stays_from(self, edge: Segment, distance: Int) -> Bool {
  every at in 1..@positions.size { stay_apart(leg_to(@positions, at), edge, distance) }
}

proof fn Route.bounds_keep_from(self, edge: Segment, around: Bounds, distance: Size) {
  require around.holds(edge.from), around.holds(edge.to), @bounds.is_beyond(around, distance)

  claim @stays_from(edge, distance)

  prove every at in 1..@positions.size { stay_apart(leg_to(@positions, at), edge, distance) } by {
    bounds_keep_apart(leg_to(@positions, at), edge, @bounds, around, distance)
  }
}

proof fn Route.band_keeps_from(self, edge: Segment, band: Band, distance: Size) {
  require band == @along or band == @across, band.is_beyond(edge, distance)

  claim @stays_from(edge, distance)

  prove every at in 1..@positions.size { stay_apart(leg_to(@positions, at), edge, distance) } by {
    shadows_keep_apart(band.axis, leg_to(@positions, at), edge, distance)
  }
}

fn Route.misses_edges(self, polygon: Polygon, distance: Size) -> Bool {
  claim if result {
    every at in 0..polygon.corners.size { @stays_from(polygon.edge_to(at), distance) }
  }

  if @bounds.is_beyond(polygon.bounds, distance) {
    prove every at in 0..polygon.corners.size { @stays_from(polygon.edge_to(at), distance) } by {
      @bounds_keep_from(polygon.edge_to(at), polygon.bounds, distance)
    }

    return true
  }

  var previous = polygon.corners[polygon.corners.size - 1]
  for at, corner in polygon.corners {
    invariant previous == polygon.corners[if at == 0 { polygon.corners.size - 1 } else { at - 1 }]

    edge = Segment { from: previous, to: corner }
    if @bounds.is_beyond(edge.bounds(), distance) {
      proof @bounds_keep_from(edge, edge.bounds(), distance)
    } else if not @misses(edge, distance) {
      return false
    }

    previous = corner
  }

  true
}

// Only an edge that's right beside the route is compared with each of its legs.
fn Route.misses(self, edge: Segment, distance: Size) -> Bool {
  claim if result { @stays_from(edge, distance) }

  if @across.is_beyond(edge, distance) or @along.is_beyond(edge, distance) {
    proof @band_keeps_from(
      edge,
      if @across.is_beyond(edge, distance) { @across } else { @along },
      distance,
    )
    return true
  }

  for at in 1..@positions.size {
    leg = Segment { from: @positions[at - 1], to: @positions[at] }
    if leg.bounds().is_beyond(edge.bounds(), distance) {
      proof bounds_keep_apart(leg, edge, leg.bounds(), edge.bounds(), distance)
    } else if not are_apart(leg, edge, distance) {
      return false
    }
  }

  true
}
