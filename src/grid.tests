import ./samples { at, ring, strip }

test "lines are centred on the boundary, and numbered from its rear port corner" {
  (heading, origin, next_line, next_point) = each(
    (0.0, at(50, 0), at(150, 0), at(50, 25)),
    (90.0, at(0, 950), at(0, 850), at(25, 950)),
    (180.0, at(250, 1000), at(150, 1000), at(250, 975)),
    (270.0, at(300, 50), at(300, 150), at(275, 50)),
    (360.0, at(50, 0), at(150, 0), at(50, 25)),
  )

  grid = Grid(Survey { ..strip([]), heading })
  expect grid.point_position(1001, 1001) == origin
  expect grid.point_position(1002, 1001) == next_line
  expect grid.point_position(1001, 1002) == next_point
}

test "a boundary that's narrower than the spacing has a line down its middle" {
  expect Grid(Survey { ..strip([]), boundary: ring([(0, 0), (20, 0), (0, 900)]) }).origin
    == at(10, 0)
}

test "a given origin pins the grid, to the millimetre however far away" {
  grid = Grid(Survey { ..strip([]), origin: at(7, 9), heading: 30.0 })
  expect grid.point_position(1001, 1001) == at(7, 9)
  expect grid.point_position(1001, 4_001_001)
    == Position { east: 50_000_007_000, north: 86_602_549_378 }
}

test "numbers run on behind and to port of the origin" {
  grid = Grid(strip([]))
  expect [-25_001, -1, 0, 24_999].map(along => grid.last_point_by(along)) == [999, 1000, 1001, 1001]
  expect [-1, 0, 100_000].map(across => grid.last_line_by(across)) == [1000, 1001, 1002]
}

type Tenths = Int where 0 <= it <= 3600
type Coordinate = Int where -100_000_000_000 <= it <= 100_000_000_000

test "an offset leads back to its position" (tenths: Tenths, east: Coordinate, north: Coordinate) {
  grid = Grid(Survey { ..strip([]), heading: F64(tenths) / 10.0 })
  back = grid.position_of(grid.offset_of(Position { east, north }))
  expect (back.east - east).abs() <= 1 and (back.north - north).abs() <= 1
}
