import random
import ./geometry { Bounds }

fn spot(edit rng: random.Rng) -> Bounds {
  (east, north) = (rng.below(20_000) - 10_000, rng.below(20_000) - 10_000)
  Bounds { west: east, east, south: north, north }
}

test "a scatter finds just the items that trying each one finds, in order" (seed: u32) {
  var rng = random.new(seed)
  items = List.filled_by(rng.below(300), _ => Extent {
    bounds: spot(edit rng),
    reach: rng.below(Int(10).pow(rng.below(5))),
  })

  place = spot(edit rng).joined(spot(edit rng))
  expect Scatter(items).near(extent => extent.bounds.is_beyond(place, extent.reach))
    == List
      .filled_by(items.size, at => at)
      .filter(at => not items[at].bounds.is_beyond(place, items[at].reach))
}

test "to find one of 30,000 items that are strewn about, a scatter only tries a few" {
  var rng = random.new(1)
  items = List.filled_by(30_000, _ => Extent { bounds: spot(edit rng) })
  var tries = 0
  expect Scatter(items).near(extent => {
    tries += 1
    extent.bounds.is_beyond(items[77].bounds, 0)
  }) == [77]

  expect tries < 200
}
