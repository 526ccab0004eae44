// Why `rounding_room` is enough for a position that rounding has moved off its track.
part of clearance

// A position is within a millimetre, both east and north, of the place `step` steps along a track.
pub spec fn is_beside(position: Position, track: Segment, step: Int, steps: Int) -> Bool {
  steps > 0
    and 0 <= step <= steps
    and (blend(track.from.east, track.to.east, step, steps) - position.east * steps).abs() <= steps
    and (blend(track.from.north, track.to.north, step, steps) - position.north * steps).abs()
      <= steps
}

pub proof fn rounding_stays_beside(
  grid: Grid,
  track: Segment,
  start: Int,
  end: Int,
  across: Int,
  along: Int,
  position: Position,
) {
  require start != end, min(start, end) <= along <= max(start, end)
  require grid.is_at(track.from, start, across), grid.is_at(track.to, end, across)
  require grid.is_at(position, along, across)

  spec (step, steps) = ((along - start).abs(), (end - start).abs())
  claim is_beside(position, track, step, steps)

  spec origin = grid.origin
  errors_add_up(
    track.from.east - origin.east,
    track.to.east - origin.east,
    position.east - origin.east,
    grid.eastward(start, across),
    grid.eastward(end, across),
    grid.eastward(along, across),
    step,
    steps,
  )
  errors_add_up(
    track.from.north - origin.north,
    track.to.north - origin.north,
    position.north - origin.north,
    grid.northward(start, across),
    grid.northward(end, across),
    grid.northward(along, across),
    step,
    steps,
  )
}

proof fn errors_add_up(
  from: Int,
  to: Int,
  between: Int,
  exact_from: Int,
  exact_to: Int,
  exact_between: Int,
  step: Int,
  steps: Int,
) {
  require 0 <= step <= steps, exact_from * (steps - step) + exact_to * step == exact_between * steps
  require rounds_to(from, exact_from), rounds_to(to, exact_to), rounds_to(between, exact_between)

  claim (from * (steps - step) + to * step - between * steps).abs() <= steps
}

pub proof fn beside_is_safe(position: Position, track: Segment, step: Int, steps: Int, zone: Zone) {
  require keeps_out(track, zone, rounding_room), is_beside(position, track, step, steps)

  claim is_safe(position, zone)

  // The way from the track's start to the position is clear too, so it doesn't lead inside.
  spec way = Segment { from: track.from, to: position }
  match zone.shape {
    :circle(centre, radius) => {
      spec edge = Segment { from: centre, to: centre }
      way_stays_apart(position, track, step, steps, edge, radius + zone.margin)
      end_stays_apart(way, edge, radius + zone.margin)
    }
    :polygon(polygon) => {
      prove every at in 0..polygon.corners.size {
        stay_apart(way, polygon.edge_from(at), zone.margin)
          and stay_apart(
            Segment { from: position, to: position },
            polygon.edge_from(at),
            zone.margin,
          )
      } by {
        way_stays_apart(position, track, step, steps, polygon.edge_from(at), zone.margin)

        // The position is where that way ends.
        end_stays_apart(way, polygon.edge_from(at), zone.margin)
      }

      ends_are_on_one_side(way, polygon, zone.margin)
    }
  }
}

proof fn end_stays_apart(way: Segment, edge: Segment, distance: Int) {
  require stay_apart(way, edge, distance)

  spec spot = Segment { from: way.to, to: way.to }
  claim stay_apart(spot, edge, distance)

  prove every places: Places {
    if places.are_on_segments() { places.are_beyond(spot, edge, distance) }
  } by {
    prove Places { ..places, one: places.steps }.are_beyond(way, edge, distance)
  }
}

proof fn way_stays_apart(
  position: Position,
  track: Segment,
  step: Int,
  steps: Int,
  edge: Segment,
  distance: Int,
) {
  require distance >= 0, stay_apart(track, edge, distance + rounding_room)
  require is_beside(position, track, step, steps)

  spec way = Segment { from: track.from, to: position }
  claim stay_apart(way, edge, distance)

  prove every places: Places {
    if places.are_on_segments() { places.are_beyond(way, edge, distance) }
  } by {
    place_stays_apart(position, track, step, steps, edge, distance, places)
  }
}

// Each place on the way to a position is beside a place on the track, in finer steps.
proof fn place_stays_apart(
  position: Position,
  track: Segment,
  step: Int,
  steps: Int,
  edge: Segment,
  distance: Int,
  places: Places,
) {
  require distance >= 0, stay_apart(track, edge, distance + rounding_room)
  require is_beside(position, track, step, steps), places.are_on_segments()

  spec way = Segment { from: track.from, to: position }
  claim places.are_beyond(way, edge, distance)

  spec finer = Places {
    one: places.one * step,
    other: places.other * steps,
    steps: places.steps * steps,
  }

  // That place has the rounding room to spare, and is off by less.
  prove finer.are_beyond(track, edge, distance + rounding_room)

  spec (east, north) = (places.east_apart(way, edge), places.north_apart(way, edge))
  spec east_error = blend(track.from.east, track.to.east, step, steps) - position.east * steps
  spec north_error = blend(track.from.north, track.to.north, step, steps) - position.north * steps

  // Moving from the way to the track changes the distance by a share of the rounding error.
  prove finer.east_apart(track, edge) == east * steps + places.one * east_error

  // The same goes for north.
  prove finer.north_apart(track, edge) == north * steps + places.one * north_error
  share_is_smaller(places.one, places.steps, east_error, steps)
  share_is_smaller(places.one, places.steps, north_error, steps)
  nudge_is_short(
    east * steps,
    north * steps,
    places.one * east_error,
    places.one * north_error,
    distance * finer.steps,
    finer.steps,
  )
}

proof fn share_is_smaller(share: Int, whole: Int, number: Int, limit: Int) {
  require 0 <= share <= whole, number.abs() <= limit

  claim (share * number).abs() <= whole * limit
}

// The triangle inequality.
proof fn nudge_is_short(
  east: Int,
  north: Int,
  east_nudge: Int,
  north_nudge: Int,
  length: Int,
  limit: Int,
) {
  require length >= 0, east_nudge.abs() <= limit, north_nudge.abs() <= limit
  require is_longer(east + east_nudge, north + north_nudge, length + rounding_room * limit)

  claim is_longer(east, north, length)

  if not is_longer(east, north, length) {
    // The two parts add up to at most √2 times the length, and √2 is under 3/2.
    spec doubled = 2 * (east.abs() + north.abs())
    square_is_not_negative(east.abs() - north.abs())
    if doubled > 3 * length { square_grows(3 * length, doubled) }
    prove doubled <= 3 * length

    mul_monotonic(doubled, 3 * length, limit)
    square_keeps_order(east + east_nudge, east.abs() + limit)
    square_keeps_order(north + north_nudge, north.abs() + limit)
    mul_nonnegative(length, limit)
    square_is_not_negative(limit)
  }
}

proof fn square_keeps_order(small: Int, large: Int) {
  require small.abs() <= large

  claim small * small <= large * large
}
