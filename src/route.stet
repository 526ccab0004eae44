// The exact check itself. A route is a line's track, or all the legs between its written positions.
part of clearance

// A route with more positions than this is halved, so that each edge only meets the legs near it.
const few_positions = 8

// A ship's way through some positions, straight from each to the next.
pub type Route { pub readonly positions: List<Position>, strip: Strip } where positions.size > 0
  claim every position in @positions { @strip.holds(position) }

// Any `ahead` gives the same answers, but the way that the route runs gives them soonest.
pub fn Route.new(take positions: List<Position>, ahead: Direction) -> Route {
  require positions.size > 0
  claim result.positions == old positions

  Route { strip: Strip.around(positions, ahead), positions }
}

spec fn leg_to(positions: [Position], at: Int) -> Segment {
  require 1 <= at < positions.size

  Segment { from: positions[at - 1], to: positions[at] }
}

// Each position, and all the water from it to the next, is outside a zone and more than `room`
// beyond its margin.
pub spec fn legs_keep_out(positions: [Position], zone: Zone, room: Int) -> Bool {
  every at in 1..positions.size { keeps_out(leg_to(positions, at), zone, room) }
}

pub fn Route.is_clear(self, zone: Zone, room: Size) -> Bool {
  claim if result { legs_keep_out(@positions, zone, room) }

  distance = zone.reach() + room
  match zone.shape {
    :circle(centre, _) =>
      misses(@positions, @strip, [Segment { from: centre, to: centre }], distance)
    :polygon(polygon) => {
      if polygon.surrounds(@positions[0]) or not @misses_edges(polygon, distance) { return false }

      proof stays_outside(@positions, polygon, distance, @positions.size)
      true
    }
  }
}

// A route that starts outside a polygon, and touches no edge, never gets inside.
proof fn stays_outside(positions: [Position], polygon: Polygon, distance: Size, count: Int) {
  require 1 <= count <= positions.size, not polygon.encloses(positions[0])
  require every at in 1..positions.size { clears_edges(leg_to(positions, at), polygon, distance) }
  decreases count

  claim every at in 0..count { not polygon.encloses(positions[at]) }

  if count > 1 {
    stays_outside(positions, polygon, distance, count - 1)
    ends_are_on_one_side(leg_to(positions, count - 1), polygon, distance)
  }
}

spec fn stays_from(positions: [Position], edge: Segment, distance: Int) -> Bool {
  every at in 1..positions.size { stay_apart(leg_to(positions, at), edge, distance) }
}

fn Route.misses_edges(self, polygon: Polygon, distance: Size) -> Bool {
  claim if result {
    every at in 0..polygon.corners.size { stays_from(@positions, polygon.edge_to(at), distance) }
  }

  near = polygon.edges_near(extent => @strip.misses_all_in(extent.bounds, distance))
  misses(@positions, @strip, near, distance)
}

fn misses(positions: [Position], strip: Strip, edges: [Segment], distance: Size) -> Bool {
  proved require every position in positions { strip.holds(position) }
  claim if result {
    every edge in edges { stays_from(positions, edge, distance) }
  }

  var near = edges.filter(edge => not strip.misses(edge, distance))
  if near.is_empty() or positions.size <= few_positions {
    return near.all(edge => legs_miss(positions, edge, distance))
  }

  bounds = Bounds.around(positions)
  near.retain(edge => not is_to_one_side(bounds, edge, distance))
  if near.is_empty() { return true }

  middle = positions.size / 2
  (first, second) = (positions[..middle + 1], positions[middle..])
  is_clear = misses(first, Strip.around(first, strip.ahead), near, distance)
    and misses(second, Strip.around(second, strip.ahead), near, distance)

  prove every at in 1..positions.size {
    leg_to(positions, at)
      == if at <= middle { leg_to(first, at) } else { leg_to(second, at - middle) }
  }

  is_clear
}

// A long edge that slants across the lines, as a pipeline does, is only far by its own direction.
fn is_to_one_side(bounds: Bounds, edge: Segment, distance: Size) -> Bool {
  claim if result {
    every leg: Segment {
      if bounds.holds(leg.from) and bounds.holds(leg.to) { stay_apart(leg, edge, distance) }
    }
  }

  along = direction(edge.from, edge.to) else return false
  Strip.around_all_in(bounds, along).misses(edge, distance)
}

fn legs_miss(positions: [Position], edge: Segment, distance: Size) -> Bool {
  claim if result { stays_from(positions, edge, distance) }

  for at in 1..positions.size {
    leg = Segment { from: positions[at - 1], to: positions[at] }
    if leg.bounds().is_beyond(edge.bounds(), distance) {
      proof bounds_keep_apart(leg, edge, leg.bounds(), edge.bounds(), distance)
    } else if not are_apart(leg, edge, distance) {
      return false
    }
  }

  true
}
