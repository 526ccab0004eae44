// Divides one line's points into sections that are sailed, and sections that are lost.
import ./grid { Grid, origin_number }
import ./outline { Span, are_separate }
import ./survey { Length }

// A part of the line that's closed by the survey's zone with this index.
pub data Obstacle { zone: Size, span: Span }

pub type Loss = in_zone(zone: Size) | no_approach(zone: Size) | no_run_out(zone: Size) | too_short

// The points numbered `low` to `high`, which are sailed if there's no loss.
pub data Section { low: Int, high: Int, loss: Loss? }

pub spec fn times_held(sections: [Section], point: Int) -> Int {
  sections.count(section => section.low <= point <= section.high)
}

// The open water that's needed below a section's lowest point, and above its highest.
data Room { below: Size, above: Size }

const no_room = Room { below: 0, above: 0 }

// One line of the grid.
pub data Course {
  grid: Grid,
  obstacles: List<Obstacle>,
  is_reversed: Bool,
  approach: Size,
  run_out: Size,
  min_length: Length,
}

spec fn Course.offset(self, point: Int) -> Int { (point - origin_number) * @grid.point_spacing }

// Whether the ship would touch the obstacle if it sailed the points `low` to `high`, with this much
// water before the first and after the last.
spec fn Course.hits(
  self,
  obstacle: Obstacle,
  low: Int,
  high: Int,
  before: Int,
  after: Int,
) -> Bool {
  (below, above) = if @is_reversed { (after, before) } else { (before, after) }
  obstacle.span.low <= @offset(high) + above and @offset(low) - below <= obstacle.span.high
}

spec fn Course.is_open(self, low: Int, high: Int) -> Bool {
  every obstacle in @obstacles { not @hits(obstacle, low, high, @approach, @run_out) }
}

// A section that's sailed is open and long enough, and one that's lost is lost for its reason.
spec fn Course.is_justified(self, section: Section) -> Bool {
  Section { low, high, loss } = section
  match loss {
    none => @is_open(low, high) and @offset(high) - @offset(low) >= @min_length
    some(:too_short) => @is_open(low, high) and @offset(high) - @offset(low) < @min_length
    some(:in_zone(zone)) => any obstacle in @obstacles {
      obstacle.zone == zone
        and obstacle.span.low <= @offset(low)
        and @offset(high) <= obstacle.span.high
    }
    some(:no_approach(zone)) => any obstacle in @obstacles {
      obstacle.zone == zone
        and @hits(obstacle, low, low, @approach, 0)
        and @hits(obstacle, high, high, @approach, 0)
    }
    some(:no_run_out(zone)) => any obstacle in @obstacles {
      obstacle.zone == zone
        and @hits(obstacle, low, low, 0, @run_out)
        and @hits(obstacle, high, high, 0, @run_out)
    }
  }
}

// A section lies in one pass through the boundary. At either end, sailing on to the next point
// would leave that pass or touch an obstacle, so nothing is too short just because it was cut up.
spec fn Course.is_whole(self, section: Section, inside: Span) -> Bool {
  Section { low, high, .. } = section
  inside.low <= @offset(low)
    and @offset(high) <= inside.high
    and (@offset(low - 1) < inside.low or not @is_open(low - 1, low))
    and (@offset(high + 1) > inside.high or not @is_open(high, high + 1))
}

pub spec fn Course.explains(self, section: Section, passes: [Span]) -> Bool {
  @is_justified(section) and any inside in passes { @is_whole(section, inside) }
}

// Divides each of the line's passes through the boundary.
pub fn Course.divide_all(self, passes: [Span]) -> List<Section> {
  proved require are_separate(passes)
  claim every section in result { section.low <= section.high and @explains(section, passes) }
  claim every point: Int {
    times_held(result, point)
      == if any inside in passes { inside.holds(@offset(point)) } { 1 } else { 0 }
  }

  var sections = List<Section>()
  for inside in passes { sections.append(@divide(inside)) }
  sections
}

// Divides the points in `inside`, which is one pass of the line through the boundary.
fn Course.divide(self, inside: Span) -> List<Section> {
  claim every section in result { section.low <= section.high and @is_justified(section) }

  // The sections hold every point that's inside, once each, and no others.
  claim every section in result {
    inside.low <= @offset(section.low) and @offset(section.high) <= inside.high
  }

  claim every at in 1..result.size { result[at].low == result[at - 1].high + 1 }
  claim every point: Int {
    if inside.low <= @offset(point) <= inside.high {
      result.size > 0 and result[0].low <= point <= result[result.size - 1].high
    }
  }

  claim every point: Int {
    times_held(result, point) == if inside.holds(@offset(point)) { 1 } else { 0 }
  }

  // A line is only broken where sailing on to the next point would touch an obstacle.
  claim every at in 1..result.size { not @is_open(result[at - 1].high, result[at].low) }
  claim every section in result { @is_whole(section, inside) }

  first = @grid.last_point_by(inside.low - 1) + 1
  last = @grid.last_point_by(inside.high)
  var sections = List<Section>(), next = first
  while next <= last {
    invariant every section in sections { @is_whole(section, inside) }
    invariant next == first or next > last or not @is_open(next - 1, next)
    invariant every point: Int {
      times_held(sections, point) == if first <= point < next { 1 } else { 0 }
    }

    section = @section_from(next, last)
    sections.push(section)
    next = section.high + 1
  }

  sections
}

// The points from `low` on that share its fate, going no further than `last`.
fn Course.section_from(self, low: Int, last: Int) -> Section {
  require low <= last
  claim result.low == low and low <= result.high <= last and @is_justified(result)
  claim result.high == last or not @is_open(result.high, result.high + 1)

  if @obstacle_near(low, no_room) is some(obstacle) {
    high = min(last, @last_near(obstacle, no_room))
    return Section { low, high, loss: :in_zone(obstacle.zone) }
  }

  approach = Room(before: @approach, after: 0, is_reversed: @is_reversed)
  if @obstacle_near(low, approach) is some(obstacle) {
    high = @last_before_obstacle(low, min(last, @last_near(obstacle, approach)), room: 0)
    return Section { low, high, loss: :no_approach(obstacle.zone) }
  }

  // A point that has room for neither is charged to its approach.
  run_out = Room(before: 0, after: @run_out, is_reversed: @is_reversed)
  if @obstacle_near(low, run_out) is some(obstacle) {
    high = @last_before_obstacle(low, min(last, @last_near(obstacle, run_out)), approach.above)
    return Section { low, high, loss: :no_run_out(obstacle.zone) }
  }

  high = @last_before_obstacle(low, last, room: approach.above + run_out.above)
  is_usable = @grid.point_offset(high) - @grid.point_offset(low) >= @min_length
  Section { low, high, loss: if is_usable { none } else { :too_short } }
}

fn Room.new(before: Size, after: Size, is_reversed: Bool) -> Room {
  if is_reversed {
    Room { below: after, above: before }
  } else {
    Room { below: before, above: after }
  }
}

// The first obstacle that doesn't leave a point this much room.
fn Course.obstacle_near(self, point: Int, room: Room) -> Obstacle? {
  along = @grid.point_offset(point)
  (from, to) = (along - room.below, along + room.above)
  @obstacles.first_where(obstacle => obstacle.span.low <= to and from <= obstacle.span.high)
}

// The last point that the obstacle doesn't leave this much room.
fn Course.last_near(self, obstacle: Obstacle, room: Room) -> Int {
  @grid.last_point_by(obstacle.span.high + room.below)
}

// The last point from `low` to `last` that leaves more than `room` before the next obstacle begins.
fn Course.last_before_obstacle(self, low: Int, last: Int, room: Size) -> Int {
  require low <= last
  claim low <= result <= last
  claim every obstacle in @obstacles {
    not (@offset(low) < obstacle.span.low - room <= @offset(result))
  }

  claim result == last or any obstacle in @obstacles {
    @offset(result) < obstacle.span.low - room <= @offset(result + 1)
  }

  along = @grid.point_offset(low)
  var high = last
  for obstacle in @obstacles {
    limit = obstacle.span.low - room
    if limit > along { high = min(high, @grid.last_point_by(limit - 1)) }
  }

  high
}
