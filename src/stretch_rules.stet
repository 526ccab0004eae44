// The terms in which a Course's claims are stated.
part of stretches

pub spec fn times_held(sections: [Section], point: Int) -> Int {
  sections.count(section => section.low <= point <= section.high)
}

// The sections run from `low` to `high`, and each begins where the one before it ends.
spec fn are_in_order(sections: [Section], low: Int, high: Int) -> Bool {
  if sections.is_empty() { return high < low }
  sections[0].low == low
    and sections[sections.size - 1].high == high
    and every at in 1..sections.size { sections[at].low == sections[at - 1].high + 1 }
}

spec fn Course.offset(self, point: Int) -> Int { (point - origin_number) * @grid.point_spacing }

// Whether any of the obstacle is on the points `low` to `high`, between them, or this close to
// them.
spec fn Course.hits(self, obstacle: Obstacle, low: Int, high: Int, room: (Int, Int)) -> Bool {
  (below, above) = room
  obstacle.span.low <= @offset(high) + above and @offset(low) - below <= obstacle.span.high
}

spec fn below_and_above(before: Int, after: Int, is_reversed: Bool) -> (Int, Int) {
  if is_reversed { (after, before) } else { (before, after) }
}

spec fn Course.is_clear(self, low: Int, high: Int, room: (Int, Int)) -> Bool {
  every obstacle in @obstacles { not @hits(obstacle, low, high, room) }
}

// Whether the points `low` to `high` can be sailed this way, with a whole approach and run-out.
spec fn Course.is_open(self, low: Int, high: Int, is_reversed: Bool) -> Bool {
  @is_clear(low, high, below_and_above(@approach, @run_out, is_reversed))
}

spec fn Course.is_usable(self, low: Int, high: Int, is_reversed: Bool) -> Bool {
  @is_open(low, high, is_reversed) and @offset(high) - @offset(low) >= @min_length
}

// Whether a point's approach and run-out would both be clear, in some way that's allowed.
spec fn Course.has_room(self, point: Int) -> Bool {
  @is_open(point, point, @is_reversed) or (@either_way and @is_open(point, point, not @is_reversed))
}

// One part of the zone leaves none of the points `low` to `high` this much room.
spec fn Course.blocks(self, zone: Int, low: Int, high: Int, room: (Int, Int)) -> Bool {
  any obstacle in @obstacles {
    obstacle.zone == zone and @hits(obstacle, low, low, room) and @hits(obstacle, high, high, room)
  }
}

// A section that's sailed is open and long enough, and one that's lost is lost for its reason.
spec fn Course.is_justified(self, section: Section) -> Bool {
  Section { low, high, outcome } = section
  approach = below_and_above(@approach, 0, @is_reversed)
  run_out = below_and_above(0, @run_out, @is_reversed)
  is_cramped = @is_clear(low, high, (0, 0)) and every point in low..=high { not @has_room(point) }
  match outcome {
    :sailed(is_reversed) =>
      (@either_way or is_reversed == @is_reversed) and @is_usable(low, high, is_reversed)
    :lost(:too_short) => if @either_way {
      every point in low..=high { @has_room(point) }
    } else {
      @is_open(low, high, @is_reversed) and @offset(high) - @offset(low) < @min_length
    }
    :lost(:in_zone(zone)) => @blocks(zone, low, high, (0, 0))
    :lost(:no_approach(zone)) => is_cramped and @blocks(zone, low, high, approach)
    :lost(:no_run_out(zone)) =>
      is_cramped and @is_clear(low, high, approach) and @blocks(zone, low, high, run_out)
  }
}

// A line that's only sailed its own way is only broken where sailing on to the next point would
// touch an obstacle, so nothing is too short just because it was cut up.
spec fn Course.may_break_after(self, point: Int) -> Bool {
  @either_way or not @is_open(point, point + 1, @is_reversed)
}

// A section lies in one pass through the boundary. Each of its ends is an end of that pass, or a
// place where the line may be broken.
spec fn Course.is_whole(self, section: Section, inside: Span) -> Bool {
  Section { low, high, .. } = section
  inside.low <= @offset(low)
    and @offset(high) <= inside.high
    and (@offset(low - 1) < inside.low or @may_break_after(low - 1))
    and (@offset(high + 1) > inside.high or @may_break_after(high))
}

// A section that's lost has no point of any piece between these two offsets that could be sailed
// the line's own way.
spec fn Course.spares(self, section: Section, rear: Int, front: Int) -> Bool {
  section.outcome is :sailed(_) or every low: Int {
    every high: Int {
      if rear <= @offset(low) and @offset(high) <= front and @is_usable(low, high, @is_reversed) {
        high < section.low or section.high < low
      }
    }
  }
}

pub spec fn Course.explains(self, section: Section, passes: [Span]) -> Bool {
  @is_justified(section) and any inside in passes {
    @is_whole(section, inside) and @spares(section, inside.low, inside.high)
  }
}

// Whatever's allowed, no point is lost that's sailed when the line only goes its own way.
pub proof fn Course.loses_no_usual_point(
  self,
  lost: Section,
  usual: Course,
  sailed: Section,
  passes: [Span],
) {
  require usual == Course { ..self, either_way: false }, are_separate(passes)
  require lost.outcome is :lost(_), @explains(lost, passes)
  require sailed.outcome is :sailed(_), usual.explains(sailed, passes)

  claim sailed.high < lost.low or lost.high < sailed.low

  prove @is_usable(sailed.low, sailed.high, @is_reversed)
}

// These are just the points of the stretch that are open this way, singly or together.
spec fn Course.are_open(self, points: Points, stretch: Points, is_reversed: Bool) -> Bool {
  stretch.low <= points.low
    and points.high <= stretch.high
    and every low in stretch.low..=stretch.high {
      every high in low..=stretch.high {
        @is_open(low, high, is_reversed) == (points.low <= low and high <= points.high)
      }
    }
}

spec fn Course.is_room_in(self, room: Ways, stretch: Points) -> Bool {
  @are_open(room.own, stretch, @is_reversed)
    and if @either_way {
      @are_open(room.opposite, stretch, not @is_reversed)
    } else {
      room.opposite.count() == 0
    }
}

// A section that's sailed is one of the pieces, and one that's lost has no point of either.
spec fn Course.follows(self, section: Section, pieces: Ways) -> Bool {
  points = Points { low: section.low, high: section.high }
  match section.outcome {
    :sailed(is_reversed) => points
      == if is_reversed == @is_reversed { pieces.own } else { pieces.opposite }
    :lost(_) => points.count_in(pieces.own) == 0 and points.count_in(pieces.opposite) == 0
  }
}

// Whether a section can begin at this point without cutting a piece in two, or without either_way,
// cutting up the points that have room.
spec fn Course.can_begin_at(self, point: Int, room: Ways, pieces: Ways) -> Bool {
  not pieces.own.low < point <= pieces.own.high
    and not pieces.opposite.low < point <= pieces.opposite.high
    and (@either_way or not room.own.low < point <= room.own.high)
}
