fn ways(own: (Int, Int)?, opposite: (Int, Int)?) -> Ways {
  Ways { own: points(own), opposite: points(opposite) }
}

fn points(ends: (Int, Int)?) -> Points {
  ends.map(((low, high)) => Points { low, high }) else no_points
}

// A piece needs ten points.
fn chosen(own: (Int, Int)?, opposite: (Int, Int)?) -> Ways { choose(ways(own, opposite), 10) }

test "a way with too few points isn't sailed" {
  expect chosen((1, 9), (5, 13)) == ways(none, none)
  expect chosen((1, 10), (11, 19)) == ways((1, 10), none)
  expect chosen((1, 9), (5, 14)) == ways(none, (5, 14))
}

test "one piece is better than two, and the line's own way wins a tie" {
  expect chosen((1, 30), (1, 40)) == ways(none, (1, 40))
  expect chosen((1, 40), (1, 30)) == ways((1, 40), none)
  expect chosen((1, 40), (1, 40)) == ways((1, 40), none)
}

test "the line's own way keeps all that it can of two pieces" {
  expect chosen((1, 10), (21, 30)) == ways((1, 10), (21, 30))
  expect chosen((1, 30), (11, 45)) == ways((1, 30), (31, 45))
  expect chosen((1, 19), (2, 20)) == ways((1, 10), (11, 20))
  expect chosen((11, 45), (1, 30)) == ways((11, 45), (1, 10))
  expect chosen((2, 20), (1, 19)) == ways((11, 20), (1, 10))
}

test "a longer piece the opposite way isn't worth one point of the line's own" {
  expect chosen((1, 10), (2, 19)) == ways((1, 10), none)
  expect chosen((10, 19), (1, 18)) == ways((10, 19), none)
}
