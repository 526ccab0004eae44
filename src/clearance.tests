import random
import ./model
import ./samples { at, circle, detailed_survey, reef, ring }
import ./survey { Shape }

fn track(from: (Int, Int), to: (Int, Int)) -> Segment {
  Segment { from: at(from.0, from.1), to: at(to.0, to.1) }
}

fn any_way_ahead() -> Direction {
  Direction.toward(each(0.0, 1.0, -9.0), 1.0) else panic("that's a direction")
}

fn is_clear(track: Segment, zone: Zone) -> Bool {
  Route([track.from, track.to], any_way_ahead()).is_clear_of_zone(zone, rounding_room)
}

test "touching a margin is entering it, and 3 mm more is clear" {
  square = reef([(0, 0), (100, 0), (100, 100), (0, 100)], margin: 5)
  (touching, zone) = each(
    (track((5, -900), (5, 900)), circle(0, 0, radius: 2, margin: 3)),
    (track((3, 4), (3, 900)), circle(0, 0, radius: 2, margin: 3)),
    (track((50, -5), (70, -900)), square),
    (track((-403, 296), (397, -304)), square),
    (track((900, 200), (103, 104)), square),
  )

  expect not is_clear(touching, zone)
  expect is_clear(touching, Zone { ..zone, margin: zone.margin - 3 })
}

test "a track may not cross a zone, or lie wholly inside one" {
  square = reef([(0, 0), (100, 0), (100, 100), (0, 100)], margin: 0)
  expect not is_clear(track((-900, 40), (900, 60)), square)
  expect not is_clear(track((40, 40), (60, 60)), square)
  expect not is_clear(track((-1, 0), (1, 0)), circle(0, 0, radius: each(0, 50), margin: 0))
}

test "a track may reach into a zone's bay" {
  shape =
    reef([(0, 0), (60, 0), (60, 60), (40, 60), (40, 20), (20, 20), (20, 60), (0, 60)], margin: 9)
  expect is_clear(track((30, 30), (30, 900)), shape)
}

fn is_clear_through(positions: [(Int, Int)], zone: Zone) -> Bool {
  Route(positions.map(((east, north)) => at(east, north)), any_way_ahead())
    .is_clear_of_zone(zone, room: 0)
}

test "a route may not touch a margin, at a position or between two, and 1 mm more is clear" {
  zone = each(circle(0, 0, radius: 2, margin: 3), reef([(0, 0), (-9, 9), (-9, -9)], margin: 5))
  bend = each(0, 7)
  touching = [(6, -900), (5, -bend), (5, bend), (6, 900)]
  expect not is_clear_through(touching, zone)
  expect is_clear_through(touching, Zone { ..zone, margin: zone.margin - 1 })
}

test "a route may go around a zone, but not through it or wholly inside it" {
  square = reef([(0, 0), (100, 0), (100, 100), (0, 100)], margin: 0)
  expect is_clear_through([(-1, 50), (-1, 101), (101, 101), (101, 50)], square)
  expect not is_clear_through([(-1, 101), (-1, 50), (101, 50)], square)
  expect not is_clear_through([(40, 40), (60, 60), (60, 40)], square)
}

// They're in a straight line, but for a wobble like that of rounding.
fn random_positions(edit rng: random.Rng, ahead: Direction) -> List<Position> {
  grid = Grid {
    origin: at(rng.below(3000) - 1500, rng.below(3000) - 1500),
    ahead,
    line_spacing: 1 + rng.below(700),
    point_spacing: 1 + rng.below(20_000),
  }

  List.filled_by(2 + rng.below(60), at => grid.point_position(1001 + rng.below(2), 1001 + at))
}

test "a long route is clear of just the margins that the model says" (seed: u32) {
  set_time_limit(120s)
  var rng = random.new(seed)
  survey = detailed_survey(seed)
  positions = random_positions(edit rng, Grid(survey).ahead)
  route = Route(positions, Grid(survey).ahead)
  pipeline = ring([(-9000, -4000), (9000, 4000), (9000, 4001)])
  shape = each(Shape.polygon(survey.boundary), :polygon(pipeline), :circle(at(0, 0), 0))
  zone = Zone { name: "Island", shape, margin: 0 }

  // The narrowest margin that the route isn't clear of.
  var low = 0, high = 10_000_000
  while low < high {
    margin = (low + high) / 2
    if route.is_clear_of_zone(Zone { ..zone, margin }, room: 0) {
      low = margin + 1
    } else {
      high = margin
    }
  }

  expect route.touches(Zone { ..zone, margin: low })
  if low > 1 { expect not route.touches(Zone { ..zone, margin: low - 2 }) }
}

fn Route.touches(self, zone: Zone) -> Bool {
  any at in 1..@positions.size { model.touches(@positions[at - 1], @positions[at], zone) }
}

test "a route is clear of all the zones just if it's clear of each zone in turn" (seed: u32) {
  set_time_limit(120s)
  var rng = random.new(seed)
  survey = detailed_survey(seed)
  exclusions = Exclusions(survey.zones, room: each(0, rounding_room))
  for _ in 0..20 {
    positions = random_positions(edit rng, Grid(survey).ahead)
    route = Route(positions, Grid(survey).ahead)
    expect route.is_clear_of_zones(exclusions)
      == survey.zones.all(zone => route.is_clear_of_zone(zone, exclusions.room))
  }
}
