// Divides one line's points into sections that are sailed, and sections that are lost. It goes a
// stretch at a time, which is a run of points that neither the boundary nor an obstacle breaks.
import ./grid { Grid, origin_number }
import ./outline { Span, are_separate }
import ./survey { Length }
import ./ways { Points, Ways, no_points }

// A part of the line that's closed by the survey's zone with this index.
pub data Obstacle { zone: Size, span: Span }

pub type Loss = in_zone(zone: Size) | no_approach(zone: Size) | no_run_out(zone: Size) | too_short

pub type Outcome = sailed(is_reversed: Bool) | lost(Loss)

// What becomes of the points numbered `low` to `high`.
pub data Section { low: Int, high: Int, outcome: Outcome }

pub spec fn times_held(sections: [Section], point: Int) -> Int {
  sections.count(section => section.low <= point <= section.high)
}

// The open water that's needed below a section's lowest point, and above its highest.
data Room { below: Size, above: Size }

const no_room = Room { below: 0, above: 0 }

// One line of the grid.
pub data Course {
  grid: Grid,
  obstacles: List<Obstacle>,
  is_reversed: Bool,  // The line's own way.
  either_way: Bool,
  approach: Size,
  run_out: Size,
  min_length: Length,
}

spec fn Course.offset(self, point: Int) -> Int { (point - origin_number) * @grid.point_spacing }

// Whether any of the obstacle is on the points `low` to `high`, between them, or this close to
// them.
spec fn Course.hits(self, obstacle: Obstacle, low: Int, high: Int, room: (Int, Int)) -> Bool {
  (below, above) = room
  obstacle.span.low <= @offset(high) + above and @offset(low) - below <= obstacle.span.high
}

spec fn below_and_above(before: Int, after: Int, is_reversed: Bool) -> (Int, Int) {
  if is_reversed { (after, before) } else { (before, after) }
}

spec fn Course.is_clear(self, low: Int, high: Int, room: (Int, Int)) -> Bool {
  every obstacle in @obstacles { not @hits(obstacle, low, high, room) }
}

// Whether the points `low` to `high` can be sailed this way, with a whole approach and run-out.
spec fn Course.is_open(self, low: Int, high: Int, is_reversed: Bool) -> Bool {
  @is_clear(low, high, below_and_above(@approach, @run_out, is_reversed))
}

spec fn Course.is_usable(self, low: Int, high: Int, is_reversed: Bool) -> Bool {
  @is_open(low, high, is_reversed) and @offset(high) - @offset(low) >= @min_length
}

// Whether a point's approach and run-out would both be clear, in some way that's allowed.
spec fn Course.has_room(self, point: Int) -> Bool {
  @is_open(point, point, @is_reversed) or (@either_way and @is_open(point, point, not @is_reversed))
}

// One part of the zone leaves none of the points `low` to `high` this much room.
spec fn Course.blocks(self, zone: Int, low: Int, high: Int, room: (Int, Int)) -> Bool {
  any obstacle in @obstacles {
    obstacle.zone == zone and @hits(obstacle, low, low, room) and @hits(obstacle, high, high, room)
  }
}

// A section that's sailed is open and long enough, and one that's lost is lost for its reason.
spec fn Course.is_justified(self, section: Section) -> Bool {
  Section { low, high, outcome } = section
  approach = below_and_above(@approach, 0, @is_reversed)
  run_out = below_and_above(0, @run_out, @is_reversed)
  is_cramped = @is_clear(low, high, (0, 0)) and every point in low..=high { not @has_room(point) }
  match outcome {
    :sailed(is_reversed) =>
      (@either_way or is_reversed == @is_reversed) and @is_usable(low, high, is_reversed)
    :lost(:too_short) => if @either_way {
      every point in low..=high { @has_room(point) }
    } else {
      @is_open(low, high, @is_reversed) and @offset(high) - @offset(low) < @min_length
    }
    :lost(:in_zone(zone)) => @blocks(zone, low, high, (0, 0))
    :lost(:no_approach(zone)) => is_cramped and @blocks(zone, low, high, approach)
    :lost(:no_run_out(zone)) =>
      is_cramped and @is_clear(low, high, approach) and @blocks(zone, low, high, run_out)
  }
}

// A section lies in one pass through the boundary. If the line is only sailed its own way, then at
// either end, sailing on to the next point would leave that pass or touch an obstacle, so nothing
// is too short just because it was cut up.
spec fn Course.is_whole(self, section: Section, inside: Span) -> Bool {
  Section { low, high, .. } = section
  inside.low <= @offset(low)
    and @offset(high) <= inside.high
    and (@either_way or @offset(low - 1) < inside.low or not @is_open(low - 1, low, @is_reversed))
    and (@either_way
      or @offset(high + 1) > inside.high
      or not @is_open(high, high + 1, @is_reversed))
}

pub spec fn Course.explains(self, section: Section, passes: [Span]) -> Bool {
  @is_justified(section) and any inside in passes { @is_whole(section, inside) }
}

// Divides each of the line's passes through the boundary.
pub fn Course.divide_all(self, passes: [Span]) -> List<Section> {
  proved require are_separate(passes)
  claim every section in result { section.low <= section.high and @explains(section, passes) }
  claim every point: Int {
    times_held(result, point)
      == if any inside in passes { inside.holds(@offset(point)) } { 1 } else { 0 }
  }

  var sections = List<Section>()
  for inside in passes { sections.append(@divide(inside)) }
  sections
}

// Divides the points in `inside`, which is one pass of the line through the boundary.
fn Course.divide(self, inside: Span) -> List<Section> {
  claim every section in result { section.low <= section.high and @is_justified(section) }

  // The sections hold every point that's inside, once each, and no others.
  claim every section in result {
    inside.low <= @offset(section.low) and @offset(section.high) <= inside.high
  }

  claim every at in 1..result.size { result[at].low == result[at - 1].high + 1 }
  claim every point: Int {
    if inside.low <= @offset(point) <= inside.high {
      result.size > 0 and result[0].low <= point <= result[result.size - 1].high
    }
  }

  claim every point: Int {
    times_held(result, point) == if inside.holds(@offset(point)) { 1 } else { 0 }
  }

  // A line that's only sailed its own way is only broken where sailing on to the next point would
  // touch an obstacle.
  claim every at in 1..result.size {
    @either_way or not @is_open(result[at - 1].high, result[at].low, @is_reversed)
  }

  claim every section in result { @is_whole(section, inside) }

  first = @grid.last_point_by(inside.low - 1) + 1
  last = @grid.last_point_by(inside.high)
  var sections = List<Section>(), next = first
  while next <= last {
    invariant every section in sections { @is_whole(section, inside) }
    invariant next == first or next > last or not @is_clear(next - 1, next, (0, 0))
    invariant every point: Int {
      times_held(sections, point) == if first <= point < next { 1 } else { 0 }
    }

    if @obstacle_near(next, no_room) is some(obstacle) {
      high = min(last, @last_near(obstacle, no_room))
      sections.push(Section { low: next, high, outcome: :lost(:in_zone(obstacle.zone)) })
      next = high + 1
    } else {
      stretch = Points { low: next, high: @last_before_obstacle(next, last, room: 0) }
      sections.append(@divide_stretch(stretch))
      next = stretch.high + 1
    }
  }

  sections
}

fn Course.divide_stretch(self, stretch: Points) -> List<Section> {
  room = Ways {
    own: @points_with_room(stretch, @is_reversed),
    opposite: if @either_way { @points_with_room(stretch, not @is_reversed) } else { no_points },
  }

  pieces = ways.choose(room, fewest: @min_length.ceil_div(@grid.point_spacing) + 1)
  var sections = List<Section>(), next = stretch.low
  while next <= stretch.high {
    section = @section_from(next, stretch.high, room, pieces)
    sections.push(section)
    next = section.high + 1
  }

  sections
}

// The points of a stretch whose approach and run-out would both be clear, going this way.
fn Course.points_with_room(self, stretch: Points, is_reversed: Bool) -> Points {
  room = Room(before: @approach, after: @run_out, is_reversed: is_reversed)
  start = @grid.point_offset(stretch.low)
  var rear = start, front = @grid.point_offset(stretch.high)
  for obstacle in @obstacles {
    if obstacle.span.high < start {
      rear = max(rear, obstacle.span.high + room.below + 1)
    } else {
      front = min(front, obstacle.span.low - room.above - 1)
    }
  }

  Points { low: @grid.last_point_by(rear - 1) + 1, high: @grid.last_point_by(front) }
}

// The points from `low` on that share its fate, in a stretch that ends at `last`.
fn Course.section_from(self, low: Int, last: Int, room: Ways, pieces: Ways) -> Section {
  if pieces.own.holds(low) {
    return Section { low, high: pieces.own.high, outcome: :sailed(@is_reversed) }
  }

  if pieces.opposite.holds(low) {
    return Section { low, high: pieces.opposite.high, outcome: :sailed(not @is_reversed) }
  }

  if room.holds(low) {
    high = pieces.last_not_held(low, room.last_held(low))
    return Section { low, high, outcome: :lost(:too_short) }
  }

  @blocked_from(low, room.last_not_held(low, last))
}

// The points from `low` on that one obstacle blocks, when none as far as `last` has room.
fn Course.blocked_from(self, low: Int, last: Int) -> Section {
  approach = Room(before: @approach, after: 0, is_reversed: @is_reversed)
  if @obstacle_near(low, approach) is some(obstacle) {
    high = min(last, @last_near(obstacle, approach))
    return Section { low, high, outcome: :lost(:no_approach(obstacle.zone)) }
  }

  // A point that has room for neither is charged to its approach.
  run_out = Room(before: 0, after: @run_out, is_reversed: @is_reversed)
  obstacle = @obstacle_near(low, run_out) else panic("a point with no room is near an obstacle")
  high = @last_before_obstacle(low, min(last, @last_near(obstacle, run_out)), approach.above)
  Section { low, high, outcome: :lost(:no_run_out(obstacle.zone)) }
}

fn Room.new(before: Size, after: Size, is_reversed: Bool) -> Room {
  if is_reversed {
    Room { below: after, above: before }
  } else {
    Room { below: before, above: after }
  }
}

// The first obstacle that doesn't leave a point this much room.
fn Course.obstacle_near(self, point: Int, room: Room) -> Obstacle? {
  along = @grid.point_offset(point)
  (from, to) = (along - room.below, along + room.above)
  @obstacles.first_where(obstacle => obstacle.span.low <= to and from <= obstacle.span.high)
}

// The last point that the obstacle doesn't leave this much room.
fn Course.last_near(self, obstacle: Obstacle, room: Room) -> Int {
  @grid.last_point_by(obstacle.span.high + room.below)
}

// The last point from `low` to `last` that leaves more than `room` before the next obstacle begins.
fn Course.last_before_obstacle(self, low: Int, last: Int, room: Size) -> Int {
  require low <= last
  claim low <= result <= last
  claim every obstacle in @obstacles {
    not (@offset(low) < obstacle.span.low - room <= @offset(result))
  }

  claim result == last or any obstacle in @obstacles {
    @offset(result) < obstacle.span.low - room <= @offset(result + 1)
  }

  along = @grid.point_offset(low)
  var high = last
  for obstacle in @obstacles {
    limit = obstacle.span.low - room
    if limit > along { high = min(high, @grid.last_point_by(limit - 1)) }
  }

  high
}
