fn ring(corners: [(Int, Int)]) -> Polygon {
  Polygon(corners.map(((east, north)) => Position { east, north }))
}

test "repeated corners count once" {
  expect ring([(0, 0), (9, 0), (9, 0), (0, 9), (0, 0)]).corners.size == 3
  expect ring([(0, 0), (9, 0), (0, 0)]) fails Flaw.too_few_corners
  expect ring([]) fails Flaw.too_few_corners
}

test "a corner may lie along a straight side" {
  expect ring([(0, 0), (5, 0), (9, 0), (0, 9)]).edges().size == 4
}

test "edges may not cross, touch or double back" {
  expect ring([(0, 0), (9, 9), (9, 0), (0, 9)]) fails :edges_meet(_, _)
  expect ring([(0, 0), (8, 0), (8, 8), (4, 0), (0, 8)]) fails :edges_meet(_, _)
  expect ring([(0, 0), (4, 4), (8, 0), (8, 8), (4, 4), (0, 8)]) fails :edges_meet(_, _)
  expect ring([(0, 0), (5, 5), (9, 9)]) fails :edges_meet(_, _)
}

test "a U surrounds its arms and its base, but not its notch" {
  var corners: List<(Int, Int)> = [(0, 0), (6, 0), (6, 6), (4, 6), (4, 2), (2, 2), (2, 6), (0, 6)]
  if each(false, true) { corners.reverse() }
  shape = ring(corners)

  for (east, north) in [(1, 5), (5, 5), (3, 1), (1, 2)] {
    expect shape.surrounds(Position { east, north })
  }

  for (east, north) in [(3, 4), (3, 6), (-1, 2), (-1, 0), (7, 3)] {
    expect not shape.surrounds(Position { east, north })
  }
}
