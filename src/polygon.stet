// Polygons whose edges never cross or touch, so that there's no doubt about what's inside.
import ./box_tree { BoxTree, Extent }
import ./geometry { Bounds, Position, Segment }

pub type Polygon {
  pub readonly corners: List<Position>,
  pub readonly bounds: Bounds,
  tree: BoxTree,
} where corners.size >= 3
  claim every corner in @corners { @bounds.holds(corner) }

  // The tree has the edge that leaves each corner.
  claim @tree.items().size == @corners.size
  claim every at, item in @tree.items() {
    item == Extent { bounds: edge_leaving(@corners, at).bounds() }
  }

pub type Flaw = too_few_corners | edges_meet(Segment, Segment)

// Takes the corners in either order. One that's repeated at once, or to close the ring, counts
// once.
pub fn Polygon.new(take corners: List<Position>) -> Polygon {
  corners.dedup()
  if corners.size > 1 and corners[0] == corners[corners.size - 1] { _ = corners.pop() }
  if corners.size < 3 { fail Flaw.too_few_corners }

  tree = BoxTree(List.filled_by(corners.size, at => Extent {
    bounds: edge_leaving(corners, at).bounds(),
  }))

  polygon = Polygon { bounds: Bounds.around(corners), corners, tree }
  polygon.check_within(Chain { first: 0, end: polygon.corners.size })
  polygon
}

pub fn Polygon.edges(self) -> List<Segment> {
  // The ring leaves every corner, and has no opening.
  claim result.size == @corners.size and every at, edge in result { edge.from == @corners[at] }
  claim every at in 1..result.size { result[at - 1].to == result[at].from }
  claim result[result.size - 1].to == result[0].from

  List.filled_by(@corners.size, at => edge_leaving(@corners, at))
}

// The edges from `first` up to `end`.
data Chain { first: Size, end: Size }

fn Chain.size(self) -> Int { @end - @first }

fn Chain.halves(self) -> [Chain; 2] {
  middle = @first + @size() / 2
  [Chain { ..self, end: middle }, Chain { ..self, first: middle }]
}

// Halves the ring again and again, so that a long coastline doesn't compare every pair of edges. If
// several pairs clash, the order of this search decides which one a refusal names.
fn Polygon.check_within(self, chain: Chain) {
  if chain.size() == 1 { return }
  [one, other] = chain.halves()
  @check_within(one)
  @check_within(other)
  @check_between(one, other)
}

fn Polygon.check_between(self, one: Chain, other: Chain) {
  around_one = @tree.bounds_of(one.first, one.end)
  if around_one.is_beyond(@tree.bounds_of(other.first, other.end), 0) { return }

  if one.size() > other.size() {
    for half in one.halves() { @check_between(half, other) }
  } else if other.size() > 1 {
    for half in other.halves() { @check_between(one, half) }
  } else if edges_clash(@corners, one.first, other.first) {
    fail Flaw.edges_meet(edge_leaving(@corners, one.first), edge_leaving(@corners, other.first))
  }
}

// Neighbouring edges may share their corner, and nothing else.
fn edges_clash(corners: [Position], one: Size, other: Size) -> Bool {
  (edge, other_edge) = (edge_leaving(corners, one), edge_leaving(corners, other))
  if (one + 1) % corners.size == other { return doubles_back(edge, other_edge) }
  if (other + 1) % corners.size == one { return doubles_back(other_edge, edge) }
  edge.meets(other_edge)
}

fn doubles_back(edge: Segment, next: Segment) -> Bool {
  edge.meets(Segment { from: next.to, to: next.to })
    or next.meets(Segment { from: edge.from, to: edge.from })
}

// The edge that leaves the corner with this index.
pub spec fn Polygon.edge_from(self, at: Int) -> Segment {
  require 0 <= at < @corners.size

  Segment { from: @corners[at], to: @corners[if at + 1 == @corners.size { 0 } else { at + 1 }] }
}

// The edges that are left once all that `is_far` has been ruled out.
pub fn Polygon.edges_near(self, is_far: fn(Extent) -> Bool) -> List<Segment> {
  claim every at in 0..@corners.size {
    result.has(@edge_from(at)) or Extent { bounds: @edge_from(at).bounds() }.is_ruled_out(is_far)
  }

  @tree.near(is_far).map(at => edge_leaving(@corners, at))
}

fn edge_leaving(corners: [Position], at: Size) -> Segment {
  require at < corners.size

  Segment { from: corners[at], to: corners[if at + 1 == corners.size { 0 } else { at + 1 }] }
}

// Whether an odd number of the first `count` edges are due east of `position`.
pub spec fn Polygon.has_odd_crossings(self, position: Position, count: Int) -> Bool {
  require 0 <= count <= @corners.size

  if count == 0 { return false }
  @has_odd_crossings(position, count - 1) != @edge_from(count - 1).is_due_east_of(position)
}

// A ray from inside a ring crosses it an odd number of times. On an edge, it may go either way.
pub spec fn Polygon.encloses(self, position: Position) -> Bool {
  @has_odd_crossings(position, @corners.size)
}

pub fn Polygon.surrounds(self, position: Position) -> Bool {
  claim result == @encloses(position)

  level = @tree.near(extent => not extent.bounds.south <= position.north < extent.bounds.north)
  var is_inside = false
  spec var counted = 0
  for done, at in level {
    invariant counted == if done == 0 { 0 } else { level[done - 1] + 1 }
    invariant is_inside == @has_odd_crossings(position, counted)

    proof @none_cross(position, counted, at)
    spec counted = at + 1
    edge = edge_leaving(@corners, at)
    if edge.bounds().south <= position.north < edge.bounds().north {
      western_side = if edge.to.north > edge.from.north { 1 } else { -1 }
      if edge.side_of(position) == western_side { is_inside = not is_inside }
    }
  }

  proof @none_cross(position, counted, @corners.size)
  is_inside
}

proof fn Polygon.none_cross(self, position: Position, first: Int, end: Int) {
  require 0 <= first <= end <= @corners.size
  require every at in first..end { not @edge_from(at).is_due_east_of(position) }
  decreases end - first

  claim @has_odd_crossings(position, end) == @has_odd_crossings(position, first)

  if first < end { @none_cross(position, first, end - 1) }
}

// From west of a ring, the ray crosses every edge that's level with it, and those come in pairs.
pub proof fn Polygon.only_encloses_its_bounds(self, position: Position, count: Int) {
  require not @bounds.holds(position), 0 <= count <= @corners.size
  decreases count

  spec start = @corners[0]
  spec reached = if count == @corners.size { start } else { @corners[count] }
  claim @has_odd_crossings(position, count)
    == (position.east < @bounds.west
      and (start.north > position.north) != (reached.north > position.north))

  if count > 0 { @only_encloses_its_bounds(position, count - 1) }
}
