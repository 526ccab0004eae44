import ./samples { at, circle, reef }

fn track(from: (Int, Int), to: (Int, Int)) -> Segment {
  Segment { from: at(from.0, from.1), to: at(to.0, to.1) }
}

test "touching a margin is entering it, and 3 mm more is clear" {
  square = reef([(0, 0), (100, 0), (100, 100), (0, 100)], margin: 5)
  (touching, zone) = each(
    (track((5, -900), (5, 900)), circle(0, 0, radius: 2, margin: 3)),
    (track((3, 4), (3, 900)), circle(0, 0, radius: 2, margin: 3)),
    (track((50, -5), (70, -900)), square),
    (track((-403, 296), (397, -304)), square),
    (track((900, 200), (103, 104)), square),
  )

  expect not is_clear(touching, zone)
  expect is_clear(touching, Zone { ..zone, margin: zone.margin - 3 })
}

test "a track may not cross a zone, or lie wholly inside one" {
  square = reef([(0, 0), (100, 0), (100, 100), (0, 100)], margin: 0)
  expect not is_clear(track((-900, 40), (900, 60)), square)
  expect not is_clear(track((40, 40), (60, 60)), square)
  expect not is_clear(track((-1, 0), (1, 0)), circle(0, 0, radius: each(0, 50), margin: 0))
}

test "a track may reach into a zone's bay" {
  shape =
    reef([(0, 0), (60, 0), (60, 60), (40, 60), (40, 20), (20, 20), (20, 60), (0, 60)], margin: 9)
  expect is_clear(track((30, 30), (30, 900)), shape)
}

fn route(positions: [(Int, Int)]) -> Route {
  ahead = Direction.toward(each(0.0, 1.0, -9.0), 1.0) else panic("that's a direction")
  Route(positions.map(((east, north)) => at(east, north)), ahead)
}

test "a route may not touch a margin, at a position or between two, and 1 mm more is clear" {
  zone = each(circle(0, 0, radius: 2, margin: 3), reef([(0, 0), (-9, 9), (-9, -9)], margin: 5))
  bend = each(0, 7)
  touching = route([(6, -900), (5, -bend), (5, bend), (6, 900)])
  expect not touching.is_clear(zone)
  expect touching.is_clear(Zone { ..zone, margin: zone.margin - 1 })
}

test "a route may go around a zone, but not through it or wholly inside it" {
  square = reef([(0, 0), (100, 0), (100, 100), (0, 100)], margin: 0)
  expect route([(-1, 50), (-1, 101), (101, 101), (101, 50)]).is_clear(square)
  expect not route([(-1, 101), (-1, 50), (101, 50)]).is_clear(square)
  expect not route([(40, 40), (60, 60), (60, 40)]).is_clear(square)
}
