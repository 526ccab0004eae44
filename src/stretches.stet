// Divides one line's points into sections that are sailed, and sections that are lost.
import ./grid { Grid, origin_number }
import ./outline { Span, are_separate }
import ./survey { Length }

// A part of the line that's closed by the survey's zone with this index.
pub data Obstacle { zone: Size, span: Span }

pub type Loss = in_zone(zone: Size) | no_approach(zone: Size) | too_short

// The points numbered `low` to `high`, which are sailed if there's no loss.
pub data Section { low: Int, high: Int, loss: Loss? }

pub spec fn times_held(sections: [Section], point: Int) -> Int {
  sections.count(section => section.low <= point <= section.high)
}

// One line of the grid. Its approaches need open water `below` a section's lowest point or `above`
// its highest, depending on which way it's sailed.
pub data Course {
  grid: Grid,
  obstacles: List<Obstacle>,
  below: Size,
  above: Size,
  min_length: Length,
}

spec fn Course.offset(self, point: Int) -> Int { (point - origin_number) * @grid.point_spacing }

// Whether sailing the points `low` to `high`, with their approach, would touch the obstacle.
spec fn Course.hits(self, obstacle: Obstacle, low: Int, high: Int) -> Bool {
  obstacle.span.low <= @offset(high) + @above and @offset(low) - @below <= obstacle.span.high
}

spec fn Course.is_open(self, low: Int, high: Int) -> Bool {
  every obstacle in @obstacles { not @hits(obstacle, low, high) }
}

// A section that's sailed is open and long enough, and one that's lost is lost for its reason.
spec fn Course.is_justified(self, section: Section) -> Bool {
  Section { low, high, loss } = section
  match loss {
    none => @is_open(low, high) and @offset(high) - @offset(low) >= @min_length
    some(:too_short) => @is_open(low, high) and @offset(high) - @offset(low) < @min_length
    some(:in_zone(zone)) => any obstacle in @obstacles {
      obstacle.zone == zone
        and obstacle.span.low <= @offset(low)
        and @offset(high) <= obstacle.span.high
    }
    some(:no_approach(zone)) => any obstacle in @obstacles {
      obstacle.zone == zone and @hits(obstacle, low, low) and @hits(obstacle, high, high)
    }
  }
}

// A section lies in one pass through the boundary. At either end, sailing on to the next point
// would leave that pass or touch an obstacle, so nothing is too short just because it was cut up.
spec fn Course.is_whole(self, section: Section, inside: Span) -> Bool {
  Section { low, high, .. } = section
  inside.low <= @offset(low)
    and @offset(high) <= inside.high
    and (@offset(low - 1) < inside.low or not @is_open(low - 1, low))
    and (@offset(high + 1) > inside.high or not @is_open(high, high + 1))
}

pub spec fn Course.explains(self, section: Section, passes: [Span]) -> Bool {
  @is_justified(section) and any inside in passes { @is_whole(section, inside) }
}

// Divides each of the line's passes through the boundary.
pub fn Course.divide_all(self, passes: [Span]) -> List<Section> {
  proved require are_separate(passes)
  claim every section in result { section.low <= section.high and @explains(section, passes) }
  claim every point: Int {
    times_held(result, point)
      == if any inside in passes { inside.holds(@offset(point)) } { 1 } else { 0 }
  }

  var sections = List<Section>()
  for inside in passes { sections.append(@divide(inside)) }
  sections
}

// Divides the points in `inside`, which is one pass of the line through the boundary.
fn Course.divide(self, inside: Span) -> List<Section> {
  claim every section in result { section.low <= section.high and @is_justified(section) }

  // The sections hold every point that's inside, once each, and no others.
  claim every section in result {
    inside.low <= @offset(section.low) and @offset(section.high) <= inside.high
  }

  claim every at in 1..result.size { result[at].low == result[at - 1].high + 1 }
  claim every point: Int {
    if inside.low <= @offset(point) <= inside.high {
      result.size > 0 and result[0].low <= point <= result[result.size - 1].high
    }
  }

  claim every point: Int {
    times_held(result, point) == if inside.holds(@offset(point)) { 1 } else { 0 }
  }

  // A line is only broken where sailing on to the next point would touch an obstacle.
  claim every at in 1..result.size { not @is_open(result[at - 1].high, result[at].low) }
  claim every section in result { @is_whole(section, inside) }

  first = @grid.last_point_by(inside.low - 1) + 1
  last = @grid.last_point_by(inside.high)
  var sections = List<Section>(), next = first
  while next <= last {
    invariant every section in sections { @is_whole(section, inside) }
    invariant next == first or next > last or not @is_open(next - 1, next)
    invariant every point: Int {
      times_held(sections, point) == if first <= point < next { 1 } else { 0 }
    }

    section = @section_from(next, last)
    sections.push(section)
    next = section.high + 1
  }

  sections
}

// The points from `low` on that share its fate, going no further than `last`.
fn Course.section_from(self, low: Int, last: Int) -> Section {
  require low <= last
  claim result.low == low and low <= result.high <= last and @is_justified(result)
  claim result.high == last or not @is_open(result.high, result.high + 1)

  along = @grid.point_offset(low)
  if @obstacle_between(along, along) is some(obstacle) {
    high = min(last, @grid.last_point_by(obstacle.span.high))
    return Section { low, high, loss: :in_zone(obstacle.zone) }
  }

  if @obstacle_between(along - @below, along + @above) is some(obstacle) {
    shadow_end = min(last, @grid.last_point_by(obstacle.span.high + @below))
    high = @last_before_obstacle(low, shadow_end, room: 0)
    return Section { low, high, loss: :no_approach(obstacle.zone) }
  }

  high = @last_before_obstacle(low, last, room: @above)
  is_usable = @grid.point_offset(high) - along >= @min_length
  Section { low, high, loss: if is_usable { none } else { :too_short } }
}

fn Course.obstacle_between(self, from: Int, to: Int) -> Obstacle? {
  @obstacles.first_where(obstacle => obstacle.span.low <= to and from <= obstacle.span.high)
}

// The last point from `low` to `last` that leaves more than `room` before the next obstacle begins.
fn Course.last_before_obstacle(self, low: Int, last: Int, room: Size) -> Int {
  require low <= last
  claim low <= result <= last
  claim every obstacle in @obstacles {
    not (@offset(low) < obstacle.span.low - room <= @offset(result))
  }

  claim result == last or any obstacle in @obstacles {
    @offset(result) < obstacle.span.low - room <= @offset(result + 1)
  }

  along = @grid.point_offset(low)
  var high = last
  for obstacle in @obstacles {
    limit = obstacle.span.low - room
    if limit > along { high = min(high, @grid.last_point_by(limit - 1)) }
  }

  high
}
