// Why a track that touches no edge of a polygon has both ends inside it, or both outside.
//
// Rays due east from the track's ends mark out a strip. An edge that doesn't touch the track can
// only enter or leave that strip across a ray, and a ring leaves it as often as it enters.
part of clearance

proof fn ends_are_on_one_side(track: Segment, polygon: Polygon, distance: Int) {
  require distance >= 0, clears_edges(track, polygon, distance)

  claim polygon.encloses(track.from) == polygon.encloses(track.to)

  follow_the_ring(track, polygon, distance, polygon.corners.size)
}

proof fn follow_the_ring(track: Segment, polygon: Polygon, distance: Int, count: Int) {
  require distance >= 0, clears_edges(track, polygon, distance), 0 <= count <= polygon.corners.size
  decreases count

  spec start = polygon.corners[0]
  spec reached = if count == polygon.corners.size { start } else { polygon.corners[count] }
  claim (polygon.has_odd_crossings(track.from, count) == polygon.has_odd_crossings(track.to, count))
    == (is_in_strip(start, track) == is_in_strip(reached, track))

  if count > 0 {
    follow_the_ring(track, polygon, distance, count - 1)
    edge_enters_across_a_ray(track, polygon.edge_from(count - 1), distance)
  }
}

// This is positive if `position` is to the left of the segment's line, and negative to its right.
spec fn side(segment: Segment, position: Position) -> Int {
  (segment.to.east - segment.from.east) * (position.north - segment.from.north)
    - (segment.to.north - segment.from.north) * (position.east - segment.from.east)
}

// How far north one end of a segment is, and on which side of the other segment's line.
spec data End { north: Int, side: Int }
spec data Ends { from: End, to: End }

spec fn end(position: Position, other: Segment) -> End {
  End { north: position.north, side: side(other, position) }
}

spec fn ends(segment: Segment, other: Segment) -> Ends {
  Ends { from: end(segment.from, other), to: end(segment.to, other) }
}

spec fn End.is_west_of(self, from: Int, to: Int) -> Bool {
  (from <= @north < to and @side > 0) or (to <= @north < from and @side < 0)
}

spec fn End.is_east_of(self, from: Int, to: Int) -> Bool {
  (from < @north <= to and @side < 0) or (to < @north <= from and @side > 0)
}

spec fn is_in_strip(corner: Position, track: Segment) -> Bool {
  end(corner, track).is_east_of(track.from.north, track.to.north)
}

spec fn Ends.straddle(self) -> Bool {
  @from.side != @to.side and (@from.side <= 0 <= @to.side or @to.side <= 0 <= @from.side)
}

spec fn is_level(north: Int, from: Int, to: Int) -> Bool {
  from != to and (from <= north <= to or to <= north <= from)
}

// Neither end lies on the other segment.
spec fn Ends.miss(self, other: Ends) -> Bool {
  (@from.side != 0 or not is_level(@from.north, other.from.north, other.to.north))
    and (@to.side != 0 or not is_level(@to.north, other.from.north, other.to.north))
}

// Both segments' sides measure the east-west gap between their lines, which changes steadily.
spec fn Ends.fit(self, other: Ends) -> Bool {
  @from.side * (@from.north - @to.north) == other.side_at(@from.north)
    and @to.side * (@from.north - @to.north) == other.side_at(@to.north)
}

spec fn Ends.side_at(self, north: Int) -> Int {
  @from.side * (@to.north - north) + @to.side * (north - @from.north)
}

proof fn edge_enters_across_a_ray(track: Segment, edge: Segment, distance: Int) {
  require distance >= 0, stay_apart(track, edge, distance)

  claim (edge.is_due_east_of(track.from) == edge.is_due_east_of(track.to))
    == (is_in_strip(edge.from, track) == is_in_strip(edge.to, track))

  // They don't cross, and neither has an end on the other.
  do_not_cross(track, edge, distance)
  apart_both_ways(track, edge, distance)
  ends_miss(track, edge, distance)
  ends_miss(edge, track, distance)  // The same holds the other way round.
  compare_signs(ends(track, edge), ends(edge, track))
}

proof fn compare_signs(track: Ends, edge: Ends) {
  require track.from.side - track.to.side == edge.to.side - edge.from.side
  require track.fit(edge), edge.fit(track), track.miss(edge), edge.miss(track)
  require not (track.straddle() and edge.straddle())

  spec (start, finish) = (track.from.north, track.to.north)
  spec (from, to) = (edge.from.north, edge.to.north)
  claim (track.from.is_west_of(from, to) == track.to.is_west_of(from, to))
    == (edge.from.is_east_of(start, finish) == edge.to.is_east_of(start, finish))
}

proof fn apart_both_ways(one: Segment, other: Segment, distance: Int) {
  require stay_apart(one, other, distance)

  claim stay_apart(other, one, distance)

  prove every places: Places {
    if places.are_on_segments() { places.are_beyond(other, one, distance) }
  } by {
    spec swapped = Places { one: places.other, other: places.one, steps: places.steps }
    prove swapped.are_beyond(one, other, distance)
  }
}

proof fn do_not_cross(one: Segment, other: Segment, distance: Int) {
  require distance >= 0, stay_apart(one, other, distance)

  claim not (ends(one, other).straddle() and ends(other, one).straddle())

  if ends(one, other).straddle() and ends(other, one).straddle() {
    spec steps = side(other, one.from) - side(other, one.to)
    spec (along_one, along_other) = (side(other, one.from), -side(one, other.from))
    spec crossing = Places { one: along_one, other: along_other, steps }

    // That's where their two lines cross.
    prove crossing.east_apart(one, other) == 0 and crossing.north_apart(one, other) == 0

    // They'd meet there, or if `steps` is negative, at the same place with every sign changed.
    if steps > 0 {
      never_meet(one, other, distance, crossing)
    } else {
      never_meet(one, other, distance, Places {
        one: -along_one,
        other: -along_other,
        steps: -steps,
      })
    }
  }
}

proof fn ends_miss(one: Segment, other: Segment, distance: Int) {
  require distance >= 0, stay_apart(one, other, distance)

  claim ends(one, other).miss(ends(other, one))

  spec (from, to) = (other.from.north, other.to.north)
  spec steps = (to - from).abs()
  if side(other, one.from) == 0 and is_level(one.from.north, from, to) {
    never_meet(one, other, distance, Places { one: 0, other: (one.from.north - from).abs(), steps })
  }

  if side(other, one.to) == 0 and is_level(one.to.north, from, to) {
    never_meet(one, other, distance, Places {
      one: steps,
      other: (one.to.north - from).abs(),
      steps,
    })
  }
}

proof fn never_meet(one: Segment, other: Segment, distance: Int, places: Places) {
  require distance >= 0, stay_apart(one, other, distance), places.are_on_segments()

  claim places.east_apart(one, other) != 0 or places.north_apart(one, other) != 0
}
