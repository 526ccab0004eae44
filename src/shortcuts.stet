// The shortcuts that pass over far edges. Each only saves time: it's proved that what it drops is
// clear, and what it keeps goes on to `are_apart`.
part of clearance

// Drops whole groups of a polygon's edges, whose rectangles are far from the route's strip.
fn Route.near_edges_of(self, polygon: Polygon, distance: Size) -> List<Segment> {
  claim every at in 0..polygon.corners.size {
    result.has(polygon.edge_from(at)) or stays_from(@positions, polygon.edge_from(at), distance)
  }

  polygon.edges_near(extent => @strip.is_far_from_all_in(extent.bounds, distance))
}

// Drops each edge that's far from the route's strip, or to one side of a long route.
fn Route.near_edges_among(self, edges: [Segment], distance: Size) -> List<Segment> {
  claim every edge in edges { result.has(edge) or stays_from(@positions, edge, distance) }

  var near = edges.filter(edge => not @strip.is_far_from(edge, distance))
  if near.is_empty() or @is_short() { return near }

  bounds = Bounds.around(@positions)
  near.retain(edge => not is_far_to_one_side(bounds, edge, distance))
  near
}

// A long edge that slants across the lines, as a pipeline does, is only far by its own direction.
fn is_far_to_one_side(bounds: Bounds, edge: Segment, distance: Size) -> Bool {
  claim if result {
    every leg: Segment {
      if bounds.holds(leg.from) and bounds.holds(leg.to) { stay_apart(leg, edge, distance) }
    }
  }

  along = direction(edge.from, edge.to) else return false
  Strip.around_all_in(bounds, along).is_far_from(edge, distance)
}

fn is_far_by_bounds(leg: Segment, edge: Segment, distance: Size) -> Bool {
  claim if result { stay_apart(leg, edge, distance) }

  is_far = leg.bounds().is_beyond(edge.bounds(), distance)
  proof if is_far {
    bounds_keep_apart(leg, edge, leg.bounds(), edge.bounds(), distance)
  }

  is_far
}
