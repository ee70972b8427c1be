// Lists of items, and distances for them, that the tests and the benches share.

import nearish { Fraction, Item }
import random

pub fn as_is<Distance: Copy>(_query: (), distance: Distance) -> Distance { distance }

pub fn gap(query: Int, value: Int) -> Int { (query - value).abs() }

// The sensors of README.md's example, which asks for the closest 2 to 20.
pub fn sensors() -> List<Item<Int>> {
  [
    Item.known(25),
    Item([(21, 1), (29, 2)]),
    Item([(22, 1), (28, 3)], absent: Fraction(1, 10)),
    Item([(0, 1), (40, 1)]),
  ]
}

// Items with one value each, which count up from `from`.
pub fn in_line(count: Size, absent: Fraction = Fraction.zero(), from: Int = 0) -> List<Item<Int>> {
  List.filled_by(count, at => Item<Int>.new([(from + at, 1)], absent))
}

// Items whose values take turns from 0 upward. Each also has `far` values from a million upward.
pub fn tracked(
  count: Size,
  samples: Size,
  far: Size = 0,
  absent: Fraction = Fraction.zero(),
) -> List<Item<Int>> {
  List.filled_by(count, at => {
    near = List.filled_by(samples, sample => (count * sample + at, 1))
    Item<Int>.new(near + List.filled_by(far, sample => (1_000_000 + sample, 1)), absent)
  })
}

// In meters from the middle.
pub data Point { east: Int, north: Int }

pub const middle = Point { east: 0, north: 0 }

pub fn squared_distance(a: Point, b: Point) -> Int {
  (a.east - b.east).pow(2) + (a.north - b.north).pow(2)
}

// Vans that are spread evenly over a square of 20 km. Each has four alternatives within 800 m each
// way of its last report.
pub fn random_vans(count: Size, absent: Fraction) -> List<Item<Point>> {
  var rng = random.new(1), vans = List<Item<Point>>()
  for _ in 0..count {
    report = Point { east: rng.below(20_001) - 10_000, north: rng.below(20_001) - 10_000 }
    var weighted = List<(Point, Int)>()
    for _ in 0..4 {
      east = report.east + rng.below(1601) - 800
      north = report.north + rng.below(1601) - 800
      weighted.push((Point { east, north }, 1 + rng.below(9)))
    }

    vans.push(Item<Point>.new(weighted, absent))
  }

  vans
}
