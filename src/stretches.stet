// Divides one line's points into sections that are sailed, and sections that are lost. It goes a
// stretch at a time, which is a run of points that neither the boundary nor an obstacle breaks.
import ./grid { Grid, origin_number }
import ./outline { Span, are_separate }
import ./survey { Length }
import ./ways { Points, Ways, no_points }

part stretch_rules

// A part of the line that's closed by the survey's zone with this index.
pub data Obstacle { zone: Size, span: Span }

pub type Loss = in_zone(zone: Size) | no_approach(zone: Size) | no_run_out(zone: Size) | too_short

pub type Outcome = sailed(is_reversed: Bool) | lost(Loss)

// What becomes of the points numbered `low` to `high`.
pub data Section { low: Int, high: Int, outcome: Outcome }

// The open water that's needed below a section's lowest point, and above its highest.
data Room { below: Size, above: Size }

const no_room = Room { below: 0, above: 0 }

// One line of the grid.
pub data Course {
  grid: Grid,
  obstacles: List<Obstacle>,
  is_reversed: Bool,  // The line's own way.
  either_way: Bool,
  approach: Size,
  run_out: Size,
  min_length: Length,
}

// Divides each of the line's passes through the boundary.
pub fn Course.divide_all(self, passes: [Span]) -> List<Section> {
  proved require are_separate(passes)
  claim every section in result { section.low <= section.high and @explains(section, passes) }
  claim every point: Int {
    times_held(result, point)
      == if any inside in passes { inside.holds(@offset(point)) } { 1 } else { 0 }
  }

  var sections = List<Section>()
  for inside in passes { sections.append(@divide(inside)) }
  sections
}

// Divides the points in `inside`, which is one pass of the line through the boundary.
fn Course.divide(self, inside: Span) -> List<Section> {
  claim every section in result { section.low <= section.high and @is_justified(section) }

  // The sections hold every point that's inside, once each, and no others.
  claim every section in result {
    inside.low <= @offset(section.low) and @offset(section.high) <= inside.high
  }

  claim every at in 1..result.size { result[at].low == result[at - 1].high + 1 }
  claim every point: Int {
    if inside.low <= @offset(point) <= inside.high {
      result.size > 0 and result[0].low <= point <= result[result.size - 1].high
    }
  }

  claim every point: Int {
    times_held(result, point) == if inside.holds(@offset(point)) { 1 } else { 0 }
  }

  claim every at in 1..result.size { @may_break_after(result[at - 1].high) }
  claim every section in result { @is_whole(section, inside) }
  claim every section in result { @spares(section, inside.low, inside.high) }

  first = @grid.last_point_by(inside.low - 1) + 1
  last = @grid.last_point_by(inside.high)
  var sections = List<Section>(), next = first
  while next <= last {
    invariant first <= next and (next == first or next <= last + 1)
    invariant every section in sections { section.low <= section.high and @is_justified(section) }
    invariant every section in sections { @is_whole(section, inside) }
    invariant every section in sections { @spares(section, inside.low, inside.high) }
    invariant are_in_order(sections, first, next - 1)
    invariant next == first or next > last or not @is_clear(next - 1, next, (0, 0))
    invariant every point: Int {
      times_held(sections, point) == if first <= point < next { 1 } else { 0 }
    }

    if @obstacle_near(next, no_room) is some(obstacle) {
      high = min(last, @last_near(obstacle, no_room))
      prove next <= high
      sections.push(Section { low: next, high, outcome: :lost(:in_zone(obstacle.zone)) })
      next = high + 1
    } else {
      stretch = Points { low: next, high: @last_before_obstacle(next, last, room: 0) }
      prove stretch.high == last or not @is_clear(stretch.high, stretch.high + 1, (0, 0))
      parts = @divide_stretch(stretch)
      prove every section in parts { @is_whole(section, inside) }
      prove every section in parts { @spares(section, inside.low, inside.high) }
      prove are_in_order(sections + parts, first, stretch.high)
      sections.append(parts)
      next = stretch.high + 1
    }
  }

  sections
}

fn Course.divide_stretch(self, stretch: Points) -> List<Section> {
  proved require stretch.low <= stretch.high and @is_clear(stretch.low, stretch.high, (0, 0))
  claim every section in result {
    stretch.low <= section.low <= section.high <= stretch.high and @is_justified(section)
  }

  // The sections hold each of the stretch's points once, in order.
  claim are_in_order(result, stretch.low, stretch.high)
  claim every point: Int {
    times_held(result, point) == if stretch.low <= point <= stretch.high { 1 } else { 0 }
  }

  // What's sailed is the best choice of pieces, out of the points that have room.
  claim every section in result {
    @follows(section, ways.choose(@room_in(stretch), @fewest_points()))
  }

  claim every section in result {
    @spares(section, @offset(stretch.low), @offset(stretch.high))
  }

  claim every section in result {
    (section.low == stretch.low or @may_break_after(section.low - 1))
      and (section.high == stretch.high or @may_break_after(section.high))
  }

  room = @room_in(stretch)
  pieces = ways.choose(room, @fewest_points())
  var sections = List<Section>(), next = stretch.low
  while next <= stretch.high {
    // No section ends partway through a piece, so each piece is met at its lowest point.
    invariant @can_begin_at(next, room, pieces) and are_in_order(sections, stretch.low, next - 1)
    invariant every point: Int {
      times_held(sections, point) == if stretch.low <= point < next { 1 } else { 0 }
    }

    section = @section_from(next, stretch, room, pieces)
    sections.push(section)
    next = section.high + 1
  }

  sections
}

// How many points a piece needs, to be long enough.
fn Course.fewest_points(self) -> Int {
  claim (result - 2) * @grid.point_spacing < @min_length <= (result - 1) * @grid.point_spacing

  @min_length.ceil_div(@grid.point_spacing) + 1
}

fn Course.room_in(self, stretch: Points) -> Ways {
  proved require stretch.low <= stretch.high and @is_clear(stretch.low, stretch.high, (0, 0))
  claim @is_room_in(result, stretch)

  Ways {
    own: @points_with_room(stretch, @is_reversed),
    opposite: if @either_way { @points_with_room(stretch, not @is_reversed) } else { no_points },
  }
}

// The points of a stretch whose approach and run-out would both be clear, going this way.
fn Course.points_with_room(self, stretch: Points, is_reversed: Bool) -> Points {
  proved require stretch.low <= stretch.high and @is_clear(stretch.low, stretch.high, (0, 0))
  claim @are_open(result, stretch, is_reversed)

  room = Room(before: @approach, after: @run_out, is_reversed: is_reversed)
  (start, end) = (@grid.point_offset(stretch.low), @grid.point_offset(stretch.high))
  var rear = start, front = end
  for at, obstacle in @obstacles {
    invariant start <= rear and front <= end
    invariant every done in @obstacles[..at] {
      done.span.high + room.below < rear or front < done.span.low - room.above
    }

    invariant rear == start or any done in @obstacles[..at] {
      done.span.high < start and rear == done.span.high + room.below + 1
    }

    invariant front == end or any done in @obstacles[..at] {
      done.span.low > end and front == done.span.low - room.above - 1
    }

    if obstacle.span.high < start {
      rear = max(rear, obstacle.span.high + room.below + 1)
    } else {
      front = min(front, obstacle.span.low - room.above - 1)
    }
  }

  Points { low: @grid.last_point_by(rear - 1) + 1, high: @grid.last_point_by(front) }
}

// The points from `low` on that share its fate.
fn Course.section_from(self, low: Int, stretch: Points, room: Ways, pieces: Ways) -> Section {
  proved require stretch.low <= low <= stretch.high and @is_clear(stretch.low, stretch.high, (0, 0))
  proved require @is_room_in(room, stretch) and @can_begin_at(low, room, pieces)
  proved require pieces.can_be_sailed(room, @fewest_points())
    and pieces.costs_no_point(room, @fewest_points())
  claim result.low == low and low <= result.high <= stretch.high
  claim @is_justified(result) and @follows(result, pieces)
  claim @can_begin_at(result.high + 1, room, pieces)
  claim @spares(result, @offset(stretch.low), @offset(stretch.high))

  if pieces.own.holds(low) {
    return Section { low, high: pieces.own.high, outcome: :sailed(@is_reversed) }
  }

  if pieces.opposite.holds(low) {
    return Section { low, high: pieces.opposite.high, outcome: :sailed(not @is_reversed) }
  }

  if room.holds(low) {
    high = pieces.last_not_held(low, room.last_held(low))
    return Section { low, high, outcome: :lost(:too_short) }
  }

  @blocked_from(low, room.last_not_held(low, stretch.high))
}

// The points from `low` on that one obstacle blocks, when none as far as `last` has room.
fn Course.blocked_from(self, low: Int, last: Int) -> Section {
  proved require low <= last and @is_clear(low, last, (0, 0))
  proved require every point in low..=last { not @has_room(point) }
  claim result.low == low and low <= result.high <= last
  claim result.outcome is :lost(_) and @is_justified(result)

  approach = Room(before: @approach, after: 0, is_reversed: @is_reversed)
  if @obstacle_near(low, approach) is some(obstacle) {
    high = min(last, @last_near(obstacle, approach))
    return Section { low, high, outcome: :lost(:no_approach(obstacle.zone)) }
  }

  // A point that has room for neither is charged to its approach.
  run_out = Room(before: 0, after: @run_out, is_reversed: @is_reversed)
  obstacle = @obstacle_near(low, run_out) else panic("a point with no room is near an obstacle")
  high = @last_before_obstacle(low, min(last, @last_near(obstacle, run_out)), approach.above)
  Section { low, high, outcome: :lost(:no_run_out(obstacle.zone)) }
}

fn Room.new(before: Size, after: Size, is_reversed: Bool) -> Room {
  if is_reversed {
    Room { below: after, above: before }
  } else {
    Room { below: before, above: after }
  }
}

// The first obstacle that doesn't leave a point this much room.
fn Course.obstacle_near(self, point: Int, room: Room) -> Obstacle? {
  along = @grid.point_offset(point)
  (from, to) = (along - room.below, along + room.above)
  @obstacles.first_where(obstacle => obstacle.span.low <= to and from <= obstacle.span.high)
}

// The last point that the obstacle doesn't leave this much room.
fn Course.last_near(self, obstacle: Obstacle, room: Room) -> Int {
  @grid.last_point_by(obstacle.span.high + room.below)
}

// The last point from `low` to `last` that leaves more than `room` before the next obstacle begins.
fn Course.last_before_obstacle(self, low: Int, last: Int, room: Size) -> Int {
  require low <= last
  claim low <= result <= last
  claim every obstacle in @obstacles {
    not (@offset(low) < obstacle.span.low - room <= @offset(result))
  }

  claim result == last or any obstacle in @obstacles {
    @offset(result) < obstacle.span.low - room <= @offset(result + 1)
  }

  along = @grid.point_offset(low)
  var high = last
  for obstacle in @obstacles {
    limit = obstacle.span.low - room
    if limit > along { high = min(high, @grid.last_point_by(limit - 1)) }
  }

  high
}
