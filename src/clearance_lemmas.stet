// Why two segments are at least as far apart as their shadows on any axis.
part of clearance

spec fn shadow(axis: Direction, east: Int, north: Int) -> Int {
  axis.east * east + axis.north * north
}

spec fn shadow_start(axis: Direction, segment: Segment) -> Int {
  min(
    shadow(axis, segment.from.east, segment.from.north),
    shadow(axis, segment.to.east, segment.to.north),
  )
}

spec fn shadow_end(axis: Direction, segment: Segment) -> Int {
  max(
    shadow(axis, segment.from.east, segment.from.north),
    shadow(axis, segment.to.east, segment.to.north),
  )
}

spec fn shadow_gap(axis: Direction, one: Segment, other: Segment) -> Int {
  max(
    shadow_start(axis, one) - shadow_end(axis, other),
    shadow_start(axis, other) - shadow_end(axis, one),
  )
}

proof fn shadows_keep_apart(axis: Direction, one: Segment, other: Segment, distance: Int) {
  require distance >= 0, shadow_gap(axis, one, other) > distance * direction_unit

  claim stay_apart(one, other, distance)

  prove every places: Places {
    if places.are_on_segments() { places.are_beyond(one, other, distance) }
  } by {
    spec east = places.east_apart(one, other)
    spec north = places.north_apart(one, other)
    places_span_the_gap(axis, one, other, places)
    is_as_long_as_its_shadow(axis, east, north, distance * places.steps)
  }
}

// The gap between two rectangles is one between shadows, on an axis that runs east or north.
proof fn bounds_keep_apart(
  one: Segment,
  other: Segment,
  around_one: Bounds,
  around_other: Bounds,
  distance: Int,
) {
  require around_one.holds(one.from), around_one.holds(one.to)
  require around_other.holds(other.from), around_other.holds(other.to)
  require distance >= 0, around_one.is_beyond(around_other, distance)

  claim stay_apart(one, other, distance)

  spec eastward = Direction { east: direction_unit, north: 0 }
  if shadow_gap(eastward, one, other) > distance * direction_unit {
    shadows_keep_apart(eastward, one, other, distance)
  } else {
    shadows_keep_apart(Direction { east: 0, north: direction_unit }, one, other, distance)
  }
}

proof fn places_span_the_gap(axis: Direction, one: Segment, other: Segment, places: Places) {
  require places.are_on_segments()

  claim shadow(axis, places.east_apart(one, other), places.north_apart(one, other)).abs()
    >= shadow_gap(axis, one, other) * places.steps

  shadow_is_between_ends(axis, one, places.one, places.steps)
  shadow_is_between_ends(axis, other, places.other, places.steps)
}

proof fn shadow_is_between_ends(axis: Direction, segment: Segment, step: Int, steps: Int) {
  require 0 <= step <= steps

  spec east = blend(segment.from.east, segment.to.east, step, steps)
  spec north = blend(segment.from.north, segment.to.north, step, steps)
  claim shadow_start(axis, segment) * steps <= shadow(axis, east, north)
  claim shadow(axis, east, north) <= shadow_end(axis, segment) * steps
}

// The Cauchy-Schwarz inequality.
proof fn is_as_long_as_its_shadow(axis: Direction, east: Int, north: Int, length: Int) {
  require length >= 0, shadow(axis, east, north).abs() > length * direction_unit

  claim is_longer(east, north, length)

  spec along = shadow(axis, east, north)
  spec across = axis.east * north - axis.north * east
  spec axis_squared = axis.east * axis.east + axis.north * axis.north
  spec squared = east * east + north * north

  // This is Pythagoras' theorem, along the axis and across it.
  prove along * along + across * across == axis_squared * squared
  square_is_not_negative(across)
  mul_monotonic(axis_squared, direction_unit * direction_unit, squared)
  square_grows(length * direction_unit, along)
}

proof fn square_is_not_negative(number: Int) { claim number * number >= 0 }

proof fn square_grows(small: Int, large: Int) {
  require 0 <= small < large.abs()

  claim small * small < large * large
}

spec fn abeam(ahead: Direction) -> Direction { Direction { east: ahead.north, north: -ahead.east } }

// Two segments are apart by the gaps between their shadows along and across, taken together.
proof fn gaps_keep_apart(
  ahead: Direction,
  one: Segment,
  other: Segment,
  along: Int,
  across: Int,
  distance: Int,
) {
  spec (length, width) = (along / direction_unit, across / direction_unit)

  require distance >= 0
  require shadow_gap(ahead, one, other) >= along, shadow_gap(abeam(ahead), one, other) >= across
  require max(along, across) > distance * direction_unit
    or (min(along, across) > 0 and is_longer(length, width, distance))

  claim stay_apart(one, other, distance)

  if max(along, across) > distance * direction_unit {
    shadows_keep_apart(if along > across { ahead } else { abeam(ahead) }, one, other, distance)
  } else {
    prove every places: Places {
      if places.are_on_segments() { places.are_beyond(one, other, distance) }
    } by {
      spec (east, north) = (places.east_apart(one, other), places.north_apart(one, other))
      places_span_the_gap(ahead, one, other, places)
      places_span_the_gap(abeam(ahead), one, other, places)
      is_as_long_as_both_shadows(
        ahead,
        east,
        north,
        length * places.steps,
        width * places.steps,
        distance * places.steps,
      )
    }
  }
}

proof fn is_as_long_as_both_shadows(
  ahead: Direction,
  east: Int,
  north: Int,
  length: Int,
  width: Int,
  distance: Int,
) {
  spec (along, across) = (shadow(ahead, east, north), shadow(abeam(ahead), east, north))

  require 0 <= length * direction_unit <= along.abs(), 0 <= width * direction_unit <= across.abs()
  require is_longer(length, width, distance)

  claim is_longer(east, north, distance)

  spec axis_squared = ahead.east * ahead.east + ahead.north * ahead.north
  spec squared = east * east + north * north

  // This is Pythagoras' theorem, along the route and across it.
  prove along * along + across * across == axis_squared * squared
  mul_monotonic(axis_squared, direction_unit * direction_unit, squared)
  square_keeps_order(length * direction_unit, along.abs())
  square_keeps_order(width * direction_unit, across.abs())
}
