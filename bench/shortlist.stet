// Times the shortlist on vans that are spread evenly over a square of 20 km, asked from its middle.

import nearish { Fraction, Item }
import random

data Spot { east: Int, north: Int }

// Each van has four alternatives within 800 m each way of its last report, and is absent with a
// chance of `absent` in 10,000. `has_stray` adds a van that's at the middle or else in a corner.
// `limit` is in meters.
data Fleet {
  vans: Int,
  absent: Int = 200,
  has_stray: Bool = false,
  closest: Int = 3,
  bar_is_one_in: Int = 100,
  limit: Int? = none,
}

const fleets = [
  Fleet { vans: 10_000 },
  Fleet { vans: 50_000 },
  Fleet { vans: 200_000 },
  Fleet { vans: 10_000, bar_is_one_in: 1_000_000 },
  Fleet { vans: 10_000, closest: 30 },
  Fleet { vans: 10_000, closest: 100 },
  Fleet { vans: 1_000_000, absent: 9999 },
  Fleet { vans: 10_000, has_stray: true },
  Fleet { vans: 10_000, has_stray: true, limit: 1000 },
]

fn random_vans(fleet: Fleet) -> List<Item<Spot>> {
  var rng = random.new(1), vans = List<Item<Spot>>()
  for _ in 0..fleet.vans {
    report = Spot { east: rng.below(20_001) - 10_000, north: rng.below(20_001) - 10_000 }
    var weighted = List<(Spot, Int)>()
    for _ in 0..4 {
      east = report.east + rng.below(1601) - 800
      north = report.north + rng.below(1601) - 800
      weighted.push((Spot { east, north }, 1 + rng.below(9)))
    }

    vans.push(Item<Spot>.new(weighted, Fraction(fleet.absent, 10_000)))
  }

  if fleet.has_stray {
    vans.push(Item([(Spot { east: 0, north: 0 }, 1), (Spot { east: 10_000, north: 10_000 }, 1)]))
  }

  vans
}

fn squared_distance(a: Spot, b: Spot) -> Int {
  (a.east - b.east).pow(2) + (a.north - b.north).pow(2)
}

fn main() {
  for fleet in fleets {
    vans = random_vans(fleet)
    bar = Fraction(1, fleet.bar_is_one_in)
    limit = fleet.limit.map(meters => meters.pow(2))
    start = Clock.monotonic()
    found = nearish.shortlist(
      vans,
      Spot { east: 0, north: 0 },
      squared_distance,
      bar,
      fleet.closest,
      limit,
    )
    listed = Clock.monotonic()
    check = found.most_useful_check()
    checked = Clock.monotonic()

    Console.print("{fleet}")
    Console.print("  {found.listed.size} listed in {listed - start}")
    if check is some(best) {
      Console.print("  chose van {best.item} in {checked - listed}")
    }

    _ = Stdout.flush()
  }
}
