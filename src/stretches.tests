import ./samples { strip }

fn metres(low: Int, high: Int) -> Span { Span { low: low * 1000, high: high * 1000 } }

// Points are 25 m apart, and both an approach and the shortest line are 100 m.
fn course(closed: [(Int, Int)]) -> Course {
  obstacles = List.filled_by(closed.size, zone => Obstacle {
    zone,
    span: metres(closed[zone].0, closed[zone].1),
  })

  Course {
    grid: Grid(strip([])),
    obstacles,
    is_reversed: false,
    either_way: false,
    approach: 100_000,
    run_out: 0,
    min_length: 100_000,
  }
}

fn Course.fates(self, inside: Span = metres(0, 1000)) -> List<(Int, Int, Loss?)> {
  @divide(inside).map(
    section => (section.low, section.high, if section.outcome is :lost(loss) { loss } else { none })
  )
}

test "open water is sailed if it's long enough" {
  expect course([]).fates(metres(1, 125)) == [(1002, 1006, none)]
  expect course([]).fates(metres(1, 124)) == [(1002, 1005, :too_short)]
  expect course([]).fates(metres(1, 24)) == []
}

test "a line stops at an obstacle, and resumes after a whole approach" {
  expect course([(400, 500)]).fates() == [
    (1001, 1016, none),
    (1017, 1021, :in_zone(0)),
    (1022, 1025, :no_approach(0)),
    (1026, 1041, none),
  ]
}

test "sailed the other way, the approach is on the other side" {
  expect Course { ..course([(400, 500)]), is_reversed: true }.fates() == [
    (1001, 1012, none),
    (1013, 1016, :no_approach(0)),
    (1017, 1021, :in_zone(0)),
    (1022, 1041, none),
  ]
}

test "an obstacle outside the boundary can block an approach" {
  expect course([(-90, -60)]).fates() == [(1001, 1002, :no_approach(0)), (1003, 1041, none)]
}

test "a piece is measured after it has made room for its approach" {
  expect course([(700, 2000), (0, 500)]).fates() == [
    (1001, 1021, :in_zone(1)),
    (1022, 1025, :no_approach(1)),
    (1026, 1028, :too_short),
    (1029, 1041, :in_zone(0)),
  ]
}

test "an obstacle between two points breaks the line, though no point is lost" {
  expect Course { ..course([(505, 506)]), approach: 1000 }.fates()
    == [(1001, 1021, none), (1022, 1041, none)]
}

test "a line gives up its last points for a whole run-out" {
  expect Course { ..course([(400, 500)]), run_out: 50_000 }.fates() == [
    (1001, 1014, none),
    (1015, 1016, :no_run_out(0)),
    (1017, 1021, :in_zone(0)),
    (1022, 1025, :no_approach(0)),
    (1026, 1041, none),
  ]
}

test "a piece is measured after it has made room for its run-out" {
  expect Course { ..course([(200, 2000)]), run_out: 99_999 }.fates()[0] == (1001, 1005, none)
  expect Course { ..course([(200, 2000)]), run_out: 100_000 }.fates()[0] == (1001, 1004, :too_short)
}

test "a point with room for neither is charged to its approach, whichever way the line goes" {
  squeezed = Course { ..course([(-90, -10), (160, 170)]), run_out: 125_000 }
  expect squeezed.fates(metres(0, 150))
    == [(1001, 1004, :no_approach(0)), (1005, 1007, :no_run_out(1))]
  expect Course { ..squeezed, is_reversed: true }.fates(metres(0, 150))
    == [(1001, 1003, :no_run_out(0)), (1004, 1007, :no_approach(1))]
}
