// Shapes turned into the grid's frame, and the parts of a line that they cover.
import ./box_tree { BoxTree, Extent }
import ./geometry { Bounds, Segment }
import ./grid { Grid, GridBounds, Offset }

// The offsets from `low` to `high`, including both.
pub data Span { low: Int, high: Int } where low <= high

pub spec fn Span.holds(self, along: Int) -> Bool { @low <= along <= @high }

pub fn Span.overlap(self, other: Span) -> Span? {
  (low, high) = (max(@low, other.low), min(@high, other.high))
  if low <= high { Span { low, high } } else { none }
}

// Each span ends before any later one begins.
pub spec fn are_separate(spans: [Span]) -> Bool {
  every later in 0..spans.size {
    every earlier in 0..later { spans[earlier].high < spans[later].low }
  }
}

pub data Edge { from: Offset, to: Offset }

fn Edge.bounds(self) -> GridBounds {
  GridBounds {
    rear: min(@from.along, @to.along),
    front: max(@from.along, @to.along),
    port: min(@from.across, @to.across),
    starboard: max(@from.across, @to.across),
  }
}

// A BoxTree holds a map's rectangles, so it's given the grid's as if the heading were north. Only
// these two functions depend on that.
fn to_tree(bounds: GridBounds) -> Extent {
  GridBounds { rear, front, port, starboard } = bounds
  Extent { bounds: Bounds { west: port, east: starboard, south: rear, north: front } }
}

fn from_tree(extent: Extent) -> GridBounds {
  Bounds { west, east, south, north } = extent.bounds
  GridBounds { rear: south, front: north, port: west, starboard: east }
}

// All that's inside a ring of edges, or within `reach` of one of them.
pub data Outline { edges: List<Edge>, tree: BoxTree, reach: Size }

pub fn Outline.new(grid: Grid, segments: [Segment], reach: Size) -> Outline {
  edges =
    segments.map(edge => Edge { from: grid.offset_of(edge.from), to: grid.offset_of(edge.to) })
  Outline { tree: BoxTree(edges.map(edge => to_tree(edge.bounds()))), edges, reach }
}

// The offsets across the grid that this reaches.
pub fn Outline.width(self) -> Span {
  claim every across: Int {
    if @reaches(across) { result.holds(across) }
  }

  var port = @edges[0].from.across, starboard = port
  for edge in @edges {
    port = min(port, min(edge.from.across, edge.to.across))
    starboard = max(starboard, max(edge.from.across, edge.to.across))
  }

  Span { low: port - @reach, high: starboard + @reach }
}

pub spec fn Outline.reaches(self, across: Int) -> Bool {
  any edge in @edges {
    min(edge.from.across, edge.to.across) - @reach <= across
      and across <= max(edge.from.across, edge.to.across) + @reach
  }
}

// The edges that reach this band of the grid, in their order.
pub fn Outline.edges_near(self, port: Int, starboard: Int) -> List<Edge> {
  @tree.near(extent => is_aside(extent, @reach, port, starboard)).map(at => @edges[at])
}

// Whether all that's within `reach` of an extent's rectangle is to one side of a band of the grid.
pub fn is_aside(extent: Extent, reach: Size, port: Int, starboard: Int) -> Bool {
  bounds = from_tree(extent)
  i128(bounds.starboard) + reach < port or starboard < i128(bounds.port) - reach
}

pub fn Outline.extent(self) -> Extent { Extent { bounds: @tree.bounds(), reach: @reach } }

// What this covers of the line at `across`.
pub fn Outline.spans(self, across: Int) -> List<Span> {
  claim are_separate(result)
  claim @reaches(across) or result.is_empty()

  // A wide margin reaches the line from much of a coast, but most of those edges add nothing. So a
  // group is dropped if all that it could add is known, and the first edge of each other is tried.
  var spans = List<Span>()
  unknown = @tree.pruned((edit groups) => {
    invariant @reaches(across) or spans.is_empty()

    groups.retain(group => @could_add_to(spans, from_tree(group.extent), across))
    for group in groups {
      if @edges[group.first].span_within(@reach, across) is some(span) { spans.push(span) }
    }

    spans = merged(spans)
  })

  var crossings = List<F64>()
  for at in unknown {
    invariant @reaches(across) or (spans.is_empty() and crossings.is_empty())

    // Leaving out one end counts a corner once if the ring passes through the line there.
    edge = @edges[at]
    if edge.bounds().port <= across < edge.bounds().starboard {
      crossings.push(edge.along_at(F64(across)))
    }

    if edge.span_within(@reach, across) is some(span) { spans.push(span) }
  }

  crossings.sort_by(along => along)
  for pair in crossings.chunks(2) { spans.push(span_around(pair[0], pair[1])) }
  merged(spans)
}

// Whether edges within these bounds could cross the line, or reach any of it outside `spans`.
fn Outline.could_add_to(self, spans: [Span], bounds: GridBounds, across: Int) -> Bool {
  aside = max(bounds.port - across, across - bounds.starboard)
  if aside <= 0 { return true }
  if aside > @reach { return false }

  // The extra millimetre is far more than the floating-point error of any edge's span.
  beyond = half_chord(F64(@reach + 1), F64(aside))
  most = span_around(F64(bounds.rear) - beyond, F64(bounds.front) + beyond)
  known = spans.get(spans.partition_point(span => span.high < most.high)) else return true
  most.low < known.low
}

fn half_chord(radius: F64, aside: F64) -> F64 { ((radius - aside) * (radius + aside)).sqrt() }

// Where an edge that isn't parallel to the lines meets the one at `across`.
pub fn Edge.along_at(self, across: F64) -> F64 {
  share = (across - F64(@from.across)) / F64(@to.across - @from.across)
  F64(@from.along) + share * F64(@to.along - @from.along)
}

// The water near an edge is convex. It's bounded by a circle around each end, and by a copy of the
// edge on either side, so the span runs between the outermost places where the line meets those.
fn Edge.span_within(self, distance: Size, across: Int) -> Span? {
  if across < @bounds().port - distance or across > @bounds().starboard + distance { return none }

  reach = F64(distance)
  var meetings = List<F64>()
  for end in [@from, @to] {
    aside = F64(across - end.across).abs()
    if aside > reach { continue }
    beyond = half_chord(reach, aside)
    meetings.extend([F64(end.along) - beyond, F64(end.along) + beyond])
  }

  if @from.across != @to.across {
    forward = F64(@to.along - @from.along)
    sideways = F64(@to.across - @from.across)
    scale = reach / forward.hypot(sideways)
    for shift in [-scale, scale] {
      share = (F64(across - @from.across) - shift * forward) / sideways
      if 0.0 <= share <= 1.0 {
        meetings.push(F64(@from.along) + share * forward - shift * sideways)
      }
    }
  }

  span_around(try meetings.min_by(along => along), try meetings.max_by(along => along))
}

fn span_around(low: F64, high: F64) -> Span {
  Span {
    low: low.floor().to_int() else panic("an offset is in range"),
    high: high.ceil().to_int() else panic("an offset is in range"),
  }
}

fn merged(take spans: List<Span>) -> List<Span> {
  claim are_separate(result) and result.size <= (old spans).size

  spans.sort_by(span => span.low)
  var joined = List<Span>()
  for span in spans {
    if edit joined.last() is some(last) and span.low <= last.high {
      last.high = max(last.high, span.high)
    } else {
      joined.push(span)
    }
  }

  joined
}
