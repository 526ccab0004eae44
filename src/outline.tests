import random
import ./geometry { Position }
import ./samples { at, circle, detailed_survey, reef, strip }
import ./survey { Survey, Zone }

// What a zone covers of the line that runs north at `east` metres, in millimetres north.
fn covered(zone: Zone, east: Int) -> List<(Int, Int)> {
  outline = Outline(Grid(Survey { ..strip([]), origin: at(0, 0) }), zone.edges(), zone.reach())
  outline.spans(east * 1000).map(span => (span.low, span.high))
}

test "a circle covers a chord, a single touch or nothing" {
  rig = circle(0, 100, radius: 2, margin: 3)
  expect covered(rig, 3) == [(96_000, 104_000)]
  expect covered(rig, -5) == [(100_000, 100_000)]
  expect covered(rig, 6) == []
}

test "a line crosses each arm of a C, and follows its edges" {
  shape = reef([(0, 0), (8, 0), (8, 2), (2, 2), (2, 4), (8, 4), (8, 6), (0, 6)], margin: 0)
  expect covered(shape, each(4, 8)) == [(0, 2000), (4000, 6000)]
  expect covered(shape, each(0, 1, 2)) == [(0, 6000)]
  expect covered(Zone { ..shape, margin: 1000 }, 4) == [(-1000, 7000)]
}

test "a line through two corners covers what's between them" {
  diamond = reef([(0, -4), (4, 0), (0, 4), (-4, 0)], margin: 0)
  expect covered(diamond, 0) == [(-4000, 4000)]
  expect covered(diamond, each(-4, 4)) == [(0, 0)]
}

test "a margin is measured square to a slanted edge, and is round at a corner" {
  wedge = reef([(0, 0), (64, 0), (0, 48)], margin: 5)
  expect covered(wedge, 32) == [(-5000, 30_250)]
  expect covered(wedge, 68) == [(-3000, 3000)]
}

fn Outline.spans_of_every_edge(self, across: Int) -> List<Span> {
  crossings = @edges
    .filter(edge => (edge.from.across <= across) != (edge.to.across <= across))
    .map(edge => edge.along_at(F64(across)))
    .sorted_by(along => along)
  var spans = @edges.filter_map(edge => edge.span_within(@reach, across))
  for pair in crossings.chunks(2) { spans.push(span_around(pair[0], pair[1])) }
  merged(spans)
}

// Many of its edges run along the lines or square to them, and so tie.
fn staircase(edit rng: random.Rng) -> List<Position> {
  var corners: List<Position> = [at(0, 0)]
  for _ in 0..rng.below(600) {
    last = corners[corners.size - 1]
    (eastward, northward) = (rng.below(3) - 1, rng.below(3))
    corners.push(Position { east: last.east + eastward, north: last.north + northward })
  }

  corners
}

test "a line's spans are just those that trying every edge gives, at any scale" (seed: u32) {
  set_time_limit(120s)
  var rng = random.new(seed)
  survey = detailed_survey(seed)
  (corners, largest_scale) = each((survey.boundary.corners, 100_000), (staircase(edit rng), 1000))
  scale = each(1, 1 + rng.below(largest_scale))
  scaled =
    corners.map(corner => Position { east: corner.east * scale, north: corner.north * scale })
  edges = List.filled_by(scaled.size, index => Segment {
    from: scaled[index],
    to: scaled[(index + 1) % scaled.size],
  })

  outline = Outline(Grid(survey), edges, reach: rng.below(Int(10).pow(rng.below(12))))
  Span { low, high } = outline.width()
  for edge in outline.edges.first_items(10) {
    for across in [
      edge.to.across,
      edge.to.across + outline.reach,
      low + rng.below(high - low + 1),
    ] {
      expect outline.spans(across) == outline.spans_of_every_edge(across)
    }
  }
}
