import ./samples { at, circle, reef, strip }
import ./survey { Survey, Zone }

// What a zone covers of the line that runs north at `east` metres, in millimetres north.
fn covered(zone: Zone, east: Int) -> List<(Int, Int)> {
  outline = Outline(Grid(Survey { ..strip([]), origin: at(0, 0) }), zone.edges(), zone.reach())
  outline.spans(east * 1000).map(span => (span.low, span.high))
}

test "a circle covers a chord, a single touch or nothing" {
  rig = circle(0, 100, radius: 2, margin: 3)
  expect covered(rig, 3) == [(96_000, 104_000)]
  expect covered(rig, -5) == [(100_000, 100_000)]
  expect covered(rig, 6) == []
}

test "a line crosses each arm of a C, and follows its edges" {
  shape = reef([(0, 0), (8, 0), (8, 2), (2, 2), (2, 4), (8, 4), (8, 6), (0, 6)], margin: 0)
  expect covered(shape, each(4, 8)) == [(0, 2000), (4000, 6000)]
  expect covered(shape, each(0, 1, 2)) == [(0, 6000)]
  expect covered(Zone { ..shape, margin: 1000 }, 4) == [(-1000, 7000)]
}

test "a line through two corners covers what's between them" {
  diamond = reef([(0, -4), (4, 0), (0, 4), (-4, 0)], margin: 0)
  expect covered(diamond, 0) == [(-4000, 4000)]
  expect covered(diamond, each(-4, 4)) == [(0, 0)]
}

test "a margin is measured square to a slanted edge, and is round at a corner" {
  wedge = reef([(0, 0), (64, 0), (0, 48)], margin: 5)
  expect covered(wedge, 32) == [(-5000, 30_250)]
  expect covered(wedge, 68) == [(-3000, 3000)]
}
