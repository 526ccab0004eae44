import random

fn random_extents(edit rng: random.Rng) -> List<Extent> {
  count = rng.below(Int(2).pow(rng.below(11)))
  List.filled_by(count, at => {
    (west, south) = (at + rng.below(20), rng.below(100))
    Extent {
      bounds: Bounds { west, east: west + rng.below(9), south, north: south + rng.below(9) },
      reach: rng.below(5),
    }
  })
}

test "a tree finds just the items that trying each one finds, in order" (seed: u32) {
  var rng = random.new(seed)
  items = random_extents(edit rng)
  west = rng.below(items.size + 40) - 20
  place = Bounds { west, east: west + rng.below(100), south: 40, north: 40 + rng.below(60) }
  expect BoxTree(items).near(extent => extent.bounds.is_beyond(place, extent.reach))
    == List
      .filled_by(items.size, at => at)
      .filter(at => not items[at].bounds.is_beyond(place, items[at].reach))
}

test "the bounds of some items in a row are those that joining each one gives" (seed: u32) {
  var rng = random.new(seed)
  items = random_extents(edit rng)
  if items.is_empty() { return }
  first = each(0, rng.below(items.size))
  end = each(items.size, first + 1 + rng.below(items.size - first))
  expect BoxTree(items).bounds_of(first, end) == Extent.around(items[first..end]).bounds
}

test "to find one item of 100,000, a tree only tries a few" {
  tree = BoxTree(List.filled_by(100_000, at => Extent {
    bounds: Bounds { west: at, east: at, south: 0, north: 0 },
  }))

  var tries = 0
  expect tree.near(extent => {
    tries += 1
    not extent.bounds.west <= 54_321 <= extent.bounds.east
  }) == [54_321]

  expect tries < 50
}
