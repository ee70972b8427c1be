// Times the shortlist on vans that are spread evenly over a square of 20 km, asked from its middle.

import nearish { Fraction, Item }
import /tests/samples { Point, middle, random_vans, squared_distance }

// Each van is absent with a chance of `absent` in 10,000. `has_stray` adds a van that's at the
// middle or else in a corner. `limit` is in meters.
data Fleet {
  vans: Size,
  absent: Int = 200,
  has_stray: Bool = false,
  closest: Int = 3,
  bar_is_one_in: Int = 100,
  limit: Int? = none,
}

const fleets = [
  Fleet { vans: 10_000 },
  Fleet { vans: 50_000 },
  Fleet { vans: 200_000 },
  Fleet { vans: 10_000, bar_is_one_in: 1_000_000 },
  Fleet { vans: 10_000, closest: 30 },
  Fleet { vans: 10_000, closest: 100 },
  Fleet { vans: 1_000_000, absent: 9999 },
  Fleet { vans: 10_000, has_stray: true },
  Fleet { vans: 10_000, has_stray: true, limit: 1000 },
]

fn vans_of(fleet: Fleet) -> List<Item<Point>> {
  var vans = random_vans(fleet.vans, Fraction(fleet.absent, 10_000))
  if fleet.has_stray {
    vans.push(Item([(middle, 1), (Point { east: 10_000, north: 10_000 }, 1)]))
  }

  vans
}

fn main() {
  for fleet in fleets {
    vans = vans_of(fleet)
    bar = Fraction(1, fleet.bar_is_one_in)
    limit = fleet.limit.map(meters => meters.pow(2))
    start = Clock.monotonic()
    found = nearish.shortlist(vans, middle, squared_distance, bar, fleet.closest, limit)
    listed = Clock.monotonic()
    check = found.most_useful_check()
    checked = Clock.monotonic()

    Console.print("{fleet}")
    Console.print("  {found.listed.size} listed in {listed - start}")
    if check is some(best) {
      Console.print("  chose van {best.item} in {checked - listed}")
    }

    _ = Stdout.flush()
  }
}
