// Chooses which of a stretch's points to sail its line's own way, and which the opposite way.

// The points numbered `low` to `high`, of which there are none if `high` is the smaller.
pub data Points { low: Int, high: Int }

pub const no_points = Points { low: 1, high: 0 }

pub fn Points.holds(self, point: Int) -> Bool { @low <= point <= @high }
pub fn Points.is_empty(self) -> Bool { @high < @low }
fn Points.is_within(self, other: Points) -> Bool { other.low <= @low and @high <= other.high }

fn Points.or_none_if_under(self, fewest: Int) -> Points {
  if @high - @low + 1 < fewest { no_points } else { self }
}

// Some of a stretch's points for each way: either all that have room that way, or a piece to sail.
pub data Ways { own: Points, opposite: Points }

pub fn Ways.holds(self, point: Int) -> Bool { @own.holds(point) or @opposite.holds(point) }

// How far the points from `low` on are all held, by one way or the other.
pub fn Ways.last_held(self, low: Int) -> Int {
  (one, other) = if @own.holds(low) { (@own, @opposite) } else { (@opposite, @own) }
  if other.holds(one.high + 1) { other.high } else { one.high }
}

// How far the points from `low` to `last` are all held by neither way.
pub fn Ways.last_not_held(self, low: Int, last: Int) -> Int {
  @own.last_not_held(low, @opposite.last_not_held(low, last))
}

fn Points.last_not_held(self, low: Int, last: Int) -> Int {
  if low < @low and not @is_empty() { min(last, @low - 1) } else { last }
}

// Chooses pieces of at least `fewest` points, out of those that have `room`.
pub fn choose(room: Ways, fewest: Int) -> Ways {
  require fewest > 0
  claim result.can_be_sailed(room, fewest) and result.costs_no_point(room, fewest)
  claim every other: Ways {
    if other.can_be_sailed(room, fewest) and other.costs_no_point(room, fewest) {
      not other.is_better_than(result)
    }
  }

  own = room.own.or_none_if_under(fewest)
  opposite = room.opposite.or_none_if_under(fewest)
  if own.is_empty() or opposite.is_empty() { return Ways { own, opposite } }
  if opposite.is_within(own) { return Ways { own, opposite: no_points } }
  if own.is_within(opposite) { return Ways { own: no_points, opposite } }

  // Each way has points that the other lacks, so it takes two pieces to sail them all.
  span = max(own.high, opposite.high) - min(own.low, opposite.low) + 1
  if span < 2 * fewest { return Ways { own, opposite: no_points } }

  // The line's own way only gives up what the opposite piece needs to be long enough.
  if own.low < opposite.low {
    high = min(own.high, opposite.high - fewest)
    low = max(opposite.low, high + 1)
    Ways { own: Points { ..own, high }, opposite: Points { ..opposite, low } }
  } else {
    low = max(own.low, opposite.low + fewest)
    high = min(opposite.high, low - 1)
    Ways { own: Points { ..own, low }, opposite: Points { ..opposite, high } }
  }
}

pub spec fn Points.count(self) -> Int { max(@high - @low + 1, 0) }

spec fn Points.is_piece_or_nothing(self, room: Points, fewest: Int) -> Bool {
  @count() == 0 or (@count() >= fewest and room.low <= @low and @high <= room.high)
}

// Each piece has room and is long enough, and no point is in both.
pub spec fn Ways.can_be_sailed(self, room: Ways, fewest: Int) -> Bool {
  @own.is_piece_or_nothing(room.own, fewest)
    and @opposite.is_piece_or_nothing(room.opposite, fewest)
    and max(@own.low, @opposite.low) > min(@own.high, @opposite.high)
}

pub spec fn Points.count_in(self, other: Points) -> Int {
  max(min(@high, other.high) - max(@low, other.low) + 1, 0)
}

// Between them, the pieces have all the points that the line's own way would sail by itself.
pub spec fn Ways.costs_no_point(self, room: Ways, fewest: Int) -> Bool {
  room.own.count() < fewest
    or @own.count_in(room.own) + @opposite.count_in(room.own) == room.own.count()
}

spec fn Ways.point_count(self) -> Int { @own.count() + @opposite.count() }
spec fn Ways.piece_count(self) -> Int { min(@own.count(), 1) + min(@opposite.count(), 1) }

// It has more points, or else fewer pieces, or else more points that go the line's own way.
spec fn Ways.is_better_than(self, other: Ways) -> Bool {
  if @point_count() != other.point_count() { return @point_count() > other.point_count() }
  if @piece_count() != other.piece_count() { return @piece_count() < other.piece_count() }
  @own.count() > other.own.count()
}
