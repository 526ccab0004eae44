// The steps of the exact check, from all of a survey's zones down to one leg and one edge.
part of clearance

// A route with more positions than this is halved, so that each edge only meets the legs near it.
const few_positions = 8

// A ship's way through some positions, straight from each to the next.
pub type Route { pub readonly positions: [Position], strip: Strip } where positions.size > 0
  claim every position in @positions { @strip.holds(position) }

// Any `ahead` gives the same answers, but the way that the route runs gives them soonest.
pub fn Route.new(positions: [Position], ahead: Direction) -> Route {
  require positions.size > 0
  claim result.positions == positions

  Route { positions, strip: Strip.around(positions, ahead) }
}

fn Route.is_short(self) -> Bool { @positions.size <= few_positions }

spec fn leg_to(positions: [Position], at: Int) -> Segment {
  require 1 <= at < positions.size

  Segment { from: positions[at - 1], to: positions[at] }
}

// Each position, and all the water from it to the next, is outside a zone and more than `room`
// beyond its margin.
pub spec fn legs_keep_out(positions: [Position], zone: Zone, room: Int) -> Bool {
  every at in 1..positions.size { keeps_out(leg_to(positions, at), zone, room) }
}

spec fn stays_from(positions: [Position], edge: Segment, distance: Int) -> Bool {
  every at in 1..positions.size { stay_apart(leg_to(positions, at), edge, distance) }
}

pub fn Route.is_clear_of_zones(self, exclusions: Exclusions) -> Bool {
  claim if result {
    every zone in exclusions.zones { legs_keep_out(@positions, zone, exclusions.room) }
  }

  @near_zones(exclusions).all(at => @is_clear_of_zone(exclusions.zones[at], exclusions.room))
}

pub fn Route.is_clear_of_zone(self, zone: Zone, room: Size) -> Bool {
  claim if result { legs_keep_out(@positions, zone, room) }

  distance = zone.reach() + room
  match zone.shape {
    :circle(centre, _) => @is_clear_of_edges([Segment { from: centre, to: centre }], distance)
    :polygon(polygon) => {
      if polygon.surrounds(@positions[0]) { return false }
      if not @is_clear_of_edges(@near_edges_of(polygon, distance), distance) { return false }

      proof stays_outside(@positions, polygon, distance, @positions.size)
      true
    }
  }
}

fn Route.is_clear_of_edges(self, edges: [Segment], distance: Size) -> Bool {
  claim if result {
    every edge in edges { stays_from(@positions, edge, distance) }
  }

  near = @near_edges_among(edges, distance)
  if near.is_empty() or @is_short() { return near.all(edge => @is_clear_of_edge(edge, distance)) }

  // The halves share their middle position, so that every leg is in one of them.
  middle = @positions.size / 2
  (first, second) = (@positions[..middle + 1], @positions[middle..])
  prove every at in 1..@positions.size {
    leg_to(@positions, at)
      == if at <= middle { leg_to(first, at) } else { leg_to(second, at - middle) }
  }

  Route(first, @strip.ahead).is_clear_of_edges(near, distance)
    and Route(second, @strip.ahead).is_clear_of_edges(near, distance)
}

fn Route.is_clear_of_edge(self, edge: Segment, distance: Size) -> Bool {
  claim if result { stays_from(@positions, edge, distance) }

  for at in 1..@positions.size {
    leg = Segment { from: @positions[at - 1], to: @positions[at] }
    if is_far_by_bounds(leg, edge, distance) { continue }
    if not are_apart(leg, edge, distance) { return false }
  }

  true
}

// A route that starts outside a polygon, and touches no edge, never gets inside.
proof fn stays_outside(positions: [Position], polygon: Polygon, distance: Size, count: Int) {
  require 1 <= count <= positions.size, not polygon.encloses(positions[0])
  require every at in 1..positions.size { clears_edges(leg_to(positions, at), polygon, distance) }
  decreases count

  claim every at in 0..count { not polygon.encloses(positions[at]) }

  if count > 1 {
    stays_outside(positions, polygon, distance, count - 1)
    ends_are_on_one_side(leg_to(positions, count - 1), polygon, distance)
  }
}
