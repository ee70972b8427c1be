// Times the package on random items along a line, from an easy shape of data to the hardest ones.

import nearish { Fraction, Item }
import random

// Each item's alternatives lie within `blur` of each other, and the items lie within `spread`.
data Shape {
  items: Int,
  alternatives: Int = 4,
  spread: Int,
  blur: Int = 1000,
  absent_percent: Int = 0,
  closest: Int,
  limit: Int? = none,
}

const shapes = [
  Shape { items: 1_000_000, spread: 10_000_000, closest: 10 },
  Shape { items: 100_000, spread: 1_000_000, closest: 50_000 },
  Shape { items: 1000, spread: 1, closest: 10 },
  Shape { items: 100, alternatives: 1000, spread: 100, closest: 3 },
  Shape { items: 300, spread: 100, closest: 150 },
  Shape { items: 1000, spread: 100_000, absent_percent: 5, closest: 10 },
  Shape { items: 1000, spread: 100_000, absent_percent: 5, closest: 100 },
  Shape { items: 1000, spread: 1, blur: 1_000_000, absent_percent: 5, closest: 100 },
  Shape { items: 1000, spread: 100_000, absent_percent: 5, closest: 1000 },
  Shape { items: 5000, spread: 100_000, absent_percent: 5, closest: 10 },
  Shape { items: 1_000_000, spread: 10_000_000, absent_percent: 5, closest: 10, limit: 1000 },
]

fn random_items(shape: Shape) -> List<Item<Int>> {
  var rng = random.new(1), items = List<Item<Int>>()
  for _ in 0..shape.items {
    start = rng.below(shape.spread)
    var weighted = List<(Int, Int)>()
    for _ in 0..shape.alternatives {
      weighted.push((start + rng.below(shape.blur), 1 + rng.below(9)))
    }

    items.push(Item<Int>.new(weighted, Fraction(shape.absent_percent, 100)))
  }

  items
}

fn main() {
  for shape in shapes {
    items = random_items(shape)
    start = Clock.monotonic()
    ranking = nearish.rank(items, 0, (query, value) => value - query, shape.closest, shape.limit)
    ranked = Clock.monotonic()
    check = ranking.most_useful_check()
    checked = Clock.monotonic()

    contested = ranking.standings.size - ranking.certain.size
    Console.print("{shape}")
    Console.print("  {contested} contested, ranked in {ranked - start}")
    if check is some(best) {
      Console.print("  chose item {best.item} in {checked - ranked}")
    }

    _ = Stdout.flush()
  }
}
