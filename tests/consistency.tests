// Compares the package's answers with each other, in lists that have too many possible worlds for
// agreement.tests.

import nearish { Fraction, Item, Standing }
import random
import ./drawn {
  expect_best_check, expect_best_for_listed, expect_part_of, random_bar, random_sketch, times,
  to_item,
}
import ./samples { as_is }
import ./worlds { Sketch, all_worlds, weight_of }

// The scales are long, so the fractions are only equal if long numbers end in lowest terms.
test "scaling an item's weights changes no chance and no check" (seed: u64) {
  var rng = random.new(seed), items = List<Item<Int>>(), scaled = List<Item<Int>>()
  for _ in 0..8 {
    sketch = random_sketch(edit rng)
    scale = 1 + rng.below(Int.max_value() / 3)
    weighted = sketch.weighted.map(((distance, weight)) => (distance, weight * scale))
    items.push(to_item(sketch))
    scaled.push(to_item(Sketch { ..sketch, weighted }))
  }

  closest = 1 + rng.below(8)
  plain = nearish.rank(items, (), as_is, closest)
  long = nearish.rank(scaled, (), as_is, closest)
  expect long.standings == plain.standings and long.nothing_exists == plain.nothing_exists
  expect long.most_useful_check() == plain.most_useful_check()
}

test "a limit never raises a chance, and one that every alternative is within changes nothing" (
  seed: u64,
) {
  var rng = random.new(seed), items = List<Item<Int>>()
  for _ in 0..rng.below(20) { items.push(to_item(random_sketch(edit rng))) }
  closest = 1 + rng.below(items.size + 1)
  free = nearish.rank(items, (), as_is, closest)

  tight = nearish.rank(items, (), as_is, closest, limit: rng.below(9))
  expect_best_check(tight, items.size)
  for limited in tight.standings {
    expect free.standings.any(standing => {
      standing.item == limited.item
        and limited.among_closest.compare(standing.among_closest) <= 0
        and limited.nearest.compare(standing.nearest) <= 0
    })
  }

  farthest = items.flat_map(item => item.alternatives.map(each => each.value)).max() else 0
  wide = nearish.rank(items, (), as_is, closest, limit: farthest)
  expect wide.standings == free.standings and wide.nothing_exists == free.nothing_exists
  expect wide.certain == free.certain and wide.pruned == free.pruned
  expect wide.most_useful_check() == free.most_useful_check()
  for at in 0..items.size {
    expect wide.gain_from_checking(at) == free.gain_from_checking(at)
  }
}

test "a shortlist is the part of the ranking that reaches the bar" (seed: u64) {
  var rng = random.new(seed), items = List<Item<Int>>()
  for _ in 0..rng.below(30) {
    items.push(to_item(random_sketch(edit rng, most_alternatives: 6)))
  }

  closest = 1 + rng.below(items.size + 1)
  limit: Int? = if each(false, true) { rng.below(12) } else { none }
  ranking = nearish.rank(items, (), as_is, closest, limit)
  bar = random_bar(edit rng, ranking)
  found = nearish.shortlist(items, (), as_is, bar, closest, limit)
  expect_part_of(ranking, found, bar)
  expect_best_for_listed(found, items.size)
}

test "the best check is found among more items than the worlds can be listed for" (seed: u64) {
  var rng = random.new(seed), items = List<Item<Int>>()
  for _ in 0..30 { items.push(to_item(random_sketch(edit rng))) }
  ranking = nearish.rank(items, (), as_is, closest: 1 + rng.below(20))
  expect_best_check(ranking, items.size)
}

// So many unlisted items are in the running that their gains are worked out together.
test "the best check is found among many faint items, when few are listed" (seed: u64) {
  var rng = random.new(seed), items = List<Item<Int>>()
  for _ in 0..1 + rng.below(3) {
    items.push(to_item(random_sketch(edit rng, most_alternatives: 6)))
  }

  for _ in 0..25 {
    sketch = random_sketch(edit rng)
    items.push(to_item(Sketch { ..sketch, absent: 17 + rng.below(3), out_of: 20 }))
  }

  rng.shuffle(edit items)
  closest = 1 + rng.below(each(5, items.size))
  limit: Int? = if rng.below(3) == 0 { rng.below(12) } else { none }
  found = nearish.shortlist(items, (), as_is, Fraction(1, 6), closest, limit)
  expect_best_for_listed(found, items.size)
}

fn doubt_in(standings: [Standing]) -> Fraction {
  var sum = Fraction.zero()
  for standing in standings {
    chance = standing.among_closest
    losses = chance.denominator.checked_sub(chance.numerator) else panic("a chance is at most 1")
    sum = sum.add(Fraction.from_nats(chance.numerator.mul(losses), chance.denominator.pow(2)))
  }

  sum
}

// This needs no list of worlds, so it reaches sizes that the model can't.
test "a gain is the doubt that goes, on average, when the item is measured and ranked again" (
  seed: u64,
) {
  var rng = random.new(seed), sketches = List<Sketch>()
  for _ in 0..24 { sketches.push(random_sketch(edit rng, most_alternatives: 6)) }
  closest = 1 + rng.below(24)
  measured = rng.below(24)
  limit: Int? = if each(false, true) { rng.below(12) } else { none }

  var items = sketches.map(to_item)
  before = nearish.rank(items, (), as_is, closest, limit)
  var sum = before.gain_from_checking(measured)
  shown = all_worlds([sketches[measured]])
  for world in shown {
    items[measured] = world.distances[0].map(found => Item<Int>.known(found)) else Item.missing()
    after = nearish.rank(items, (), as_is, closest, limit)
    sum = sum.add(times(Fraction(world.weight, weight_of(shown)), doubt_in(after.standings)))
  }

  expect sum == doubt_in(before.standings)
}

// The items are strung out, so that the shortlist's sweep stops well short of the last of them.
test "a shortlist's gain is the listed items' doubt that goes when all are ranked again" (
  seed: u64,
) {
  var rng = random.new(seed), sketches = List<Sketch>()
  for _ in 0..40 {
    shift = rng.below(15)
    weighted = random_sketch(edit rng, most_alternatives: 6).weighted
    sketches.push(Sketch {
      weighted: weighted.map(((distance, weight)) => (distance + shift, weight)),
      absent: 1 + rng.below(5),
      out_of: 10,
    })
  }

  var items = sketches.map(to_item)
  closest = 1 + rng.below(8)
  before = nearish.shortlist(items, (), as_is, Fraction(1, 2 + rng.below(20)), closest)
  listed = before.listed.map(standing => standing.item)
  measured = (if rng.below(2) == 0 { rng.choice(listed) } else { none }) else rng.below(40)

  var sum = before.gain_from_checking(measured)
  shown = all_worlds([sketches[measured]])
  for world in shown {
    items[measured] = world.distances[0].map(found => Item<Int>.known(found)) else Item.missing()
    after = nearish.rank(items, (), as_is, closest)
    left = doubt_in(after.standings.filter(standing => listed.has(standing.item)))
    sum = sum.add(times(Fraction(world.weight, weight_of(shown)), left))
  }

  expect sum == doubt_in(before.listed)
}
