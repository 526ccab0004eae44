// An exact check that a route keeps out of a survey's zones. A route is a line's track, or all the
// legs between its written positions. The check works in the survey's own coordinates, so it
// doesn't depend on the rotation and the square roots that placed the route.
//
// Two tests decide: the route starts outside each polygon, and `are_apart` passes each leg with
// each edge. The `is_clear_of_` steps in route.stet lead down to them. Whatever is named `near_` or
// `is_far_` is a shortcut, which may spare those tests but never refuses a route.
import ./box_tree { Extent }
import ./geometry { Bounds, Direction, Position, Segment, Shadow, direction_unit }
import ./grid { Grid, rounds_to }
import ./polygon { Polygon }
import ./scatter { Scatter }
import ./survey { Zone }

part clearance_lemmas, crossing_lemmas, exclusions, rounding_lemmas, route, shortcuts, strip

// A place on each of two segments, `one` and `other` steps along them, out of `steps` in all.
spec data Places { one: Int, other: Int, steps: Int }

spec fn Places.are_on_segments(self) -> Bool {
  @steps > 0 and 0 <= @one <= @steps and 0 <= @other <= @steps
}

// These two distances between the places are multiplied by `steps`, to keep them whole.
spec fn Places.east_apart(self, one: Segment, other: Segment) -> Int {
  blend(one.from.east, one.to.east, @one, @steps)
    - blend(other.from.east, other.to.east, @other, @steps)
}

spec fn Places.north_apart(self, one: Segment, other: Segment) -> Int {
  blend(one.from.north, one.to.north, @one, @steps)
    - blend(other.from.north, other.to.north, @other, @steps)
}

spec fn blend(from: Int, to: Int, step: Int, steps: Int) -> Int {
  from * (steps - step) + to * step
}

spec fn is_longer(east: Int, north: Int, length: Int) -> Bool {
  east * east + north * north > length * length
}

spec fn Places.are_beyond(self, one: Segment, other: Segment, distance: Int) -> Bool {
  is_longer(@east_apart(one, other), @north_apart(one, other), distance * @steps)
}

// Every place on one segment is more than `distance` from every place on the other.
spec fn stay_apart(one: Segment, other: Segment, distance: Int) -> Bool {
  every places: Places {
    if places.are_on_segments() { places.are_beyond(one, other, distance) }
  }
}

// A line's points are rounded to the millimetre, and so are its track's ends, which leaves each
// point less than this far from the track.
pub const rounding_room = 2

spec fn clears_edges(track: Segment, polygon: Polygon, distance: Int) -> Bool {
  every at in 0..polygon.corners.size { stay_apart(track, polygon.edge_from(at), distance) }
}

// Both ends of a track are outside a zone, and all of it is more than `room` beyond the margin.
pub spec fn keeps_out(track: Segment, zone: Zone, room: Int) -> Bool {
  margin = zone.margin + room
  match zone.shape {
    :circle(centre, radius) =>
      stay_apart(track, Segment { from: centre, to: centre }, radius + margin)
    :polygon(polygon) => not polygon.encloses(track.from)
      and not polygon.encloses(track.to)
      and clears_edges(track, polygon, margin)
  }
}

// A position is outside a zone, and beyond its margin.
pub spec fn is_safe(position: Position, zone: Zone) -> Bool {
  keeps_out(Segment { from: position, to: position }, zone, room: 0)
}

// The shortest way between two segments is square to one of them, or runs from an end to an end.
fn are_apart(one: Segment, other: Segment, distance: Size) -> Bool {
  claim if result { stay_apart(one, other, distance) }

  for segment in [one, other] {
    along = direction(segment.from, segment.to) else continue
    if is_gap_along(along.to_starboard(), one, other, distance) { return true }
  }

  for from in [one.from, one.to] {
    for to in [other.from, other.to] {
      if is_gap_along(direction(from, to) else continue, one, other, distance) { return true }
    }
  }

  false
}

fn direction(from: Position, to: Position) -> Direction? {
  Direction.toward(F64(to.east - from.east), F64(to.north - from.north))
}

// Whether the shadows of the two segments on `axis` are more than `distance` apart.
fn is_gap_along(axis: Direction, one: Segment, other: Segment, distance: Size) -> Bool {
  claim if result { stay_apart(one, other, distance) }

  (one_from, one_to) = (axis.measure(one.from), axis.measure(one.to))
  (other_from, other_to) = (axis.measure(other.from), axis.measure(other.to))
  gap = i128(distance) * direction_unit
  is_gap = min(one_from, one_to) - max(other_from, other_to) > gap
    or min(other_from, other_to) - max(one_from, one_to) > gap

  proof if is_gap { shadows_keep_apart(axis, one, other, distance) }
  is_gap
}
