import random
import ./samples { ring_mm }

test "repeated corners count once" {
  expect ring_mm([(0, 0), (9, 0), (9, 0), (0, 9), (0, 0)]).corners.size == 3
  expect ring_mm([(0, 0), (9, 0), (0, 0)]) fails Flaw.too_few_corners
  expect ring_mm([]) fails Flaw.too_few_corners
}

test "a corner may lie along a straight side" {
  expect ring_mm([(0, 0), (5, 0), (9, 0), (0, 9)]).edges().size == 4
}

test "edges may not cross, touch or double back" {
  expect ring_mm([(0, 0), (9, 9), (9, 0), (0, 9)]) fails :edges_meet(_, _)
  expect ring_mm([(0, 0), (8, 0), (8, 8), (4, 0), (0, 8)]) fails :edges_meet(_, _)
  expect ring_mm([(0, 0), (4, 4), (8, 0), (8, 8), (4, 4), (0, 8)]) fails :edges_meet(_, _)
  expect ring_mm([(0, 0), (5, 5), (9, 9)]) fails :edges_meet(_, _)
}

// Each ring is a fan around the lattice's middle, with one corner that may have strayed.
test "a ring is refused just if comparing every pair of its edges finds a clash" (seed: u32) {
  var rng = random.new(seed)
  var corners = List.filled_by(3 + rng.below(30), _ => lattice_position(edit rng))
  corners.sort_by(corner => (F64(corner.east) + 0.3).atan2(F64(corner.north) + 0.4))
  if rng.below(2) == 0 {
    corners[rng.below(corners.size)] = lattice_position(edit rng)
  }

  corners.dedup()

  count = corners.size
  if count < 3 or corners[0] == corners[count - 1] { return }
  var has_clash = false
  for other in 0..count {
    for one in 0..other { has_clash = has_clash or edges_clash(corners, one, other) }
  }

  if has_clash {
    expect Polygon(corners) fails :edges_meet(_, _)
  } else {
    expect Polygon(corners).corners == corners
  }
}

fn lattice_position(edit rng: random.Rng) -> Position {
  Position { east: rng.below(13) - 6, north: rng.below(13) - 6 }
}

test "a U surrounds its arms and its base, but not its notch" {
  var corners: List<(Int, Int)> = [(0, 0), (6, 0), (6, 6), (4, 6), (4, 2), (2, 2), (2, 6), (0, 6)]
  if each(false, true) { corners.reverse() }
  shape = ring_mm(corners)

  for (east, north) in [(1, 5), (5, 5), (3, 1), (1, 2)] {
    expect shape.surrounds(Position { east, north })
  }

  for (east, north) in [(3, 4), (3, 6), (-1, 2), (-1, 0), (7, 3)] {
    expect not shape.surrounds(Position { east, north })
  }
}

test "a comb with many teeth surrounds each of them, and no gap between two" {
  teeth = List.filled_by(500, at => 4 * at)
  shape = ring_mm(
    teeth.flat_map(east => [(east, 1), (east, 9 + east), (east + 2, 9 + east), (east + 2, 1)])
      + [(1998, -5), (0, -5)]
  )

  for east in teeth {
    expect shape.surrounds(Position { east: east + 1, north: 8 + east })
    expect not shape.surrounds(Position { east: east + 1, north: 10 + east })
    expect not shape.surrounds(Position { east: east + 3, north: 8 + east })
  }
}
