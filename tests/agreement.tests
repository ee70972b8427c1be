// Compares all that a ranking says with what the list of possible worlds shows.

import big { Nat }
import nearish { Check, Fraction, Item, Ranking, Shortlist, Standing }
import random
import ./helpers { positions }
import ./samples { as_is }
import ./worlds {
  Sketch, World, all_worlds, doubt, split_by_measuring, weight_among_closest, weight_of,
}

fn to_item(sketch: Sketch) -> Item<Int> {
  Item<Int>.new(sketch.weighted, Fraction(sketch.absent, sketch.out_of))
}

fn expect_agreement(sketches: [Sketch], limit: Int? = none) {
  items = sketches.map(to_item)
  worlds = all_worlds(sketches, limit)
  for closest in 1..=sketches.size + 1 {
    ranking = nearish.rank(items, (), as_is, closest, limit)
    expect_chances(ranking, worlds, closest)
    all = positions(0, items.size)
    expect_gains(all.map(at => ranking.gain_from_checking(at)), worlds, closest, all)
    expect_best_check(ranking, sketches.size)
  }
}

fn expect_chances(ranking: Ranking, worlds: [World], closest: Int) {
  total = weight_of(worlds)
  all = positions(0, worlds[0].distances.size)
  among_closest = all.map(at => weight_among_closest(worlds, at, closest))
  nearest = all.map(at => weight_among_closest(worlds, at, 1))

  expect ranking.pruned == all.filter(at => among_closest[at] == 0)
  expect ranking.certain == all.filter(at => among_closest[at] == total)

  hopefuls = all.filter(at => among_closest[at] > 0)
  likeliest_first = hopefuls.sorted_by(at => (-among_closest[at], -nearest[at], at))
  expect ranking.standings == likeliest_first.map(at => Standing {
    item: at,
    among_closest: Fraction(among_closest[at], total),
    nearest: Fraction(nearest[at], total),
  })

  empty_worlds = worlds.filter(world => {
    world.distances.all(distance => distance.map(away => world.is_too_far(away)) else true)
  })

  expect ranking.nothing_exists == Fraction(weight_of(empty_worlds), total)

  var sum = ranking.nothing_exists
  for standing in ranking.standings { sum = sum.add(standing.nearest) }
  expect sum.is_one()
}

// The doubt before a measurement is the doubt that's expected after it, plus the gain.
fn expect_gains(gains: [Fraction], worlds: [World], closest: Int, listed: [Size]) {
  total = weight_of(worlds)
  for item, gain in gains {
    var sum = gain
    for shown in split_by_measuring(worlds, item) {
      sum = sum.add(Fraction(doubt(shown, closest, listed), weight_of(shown) * total))
    }

    expect sum == Fraction(doubt(worlds, closest, listed), total * total)
  }
}

// This tries every item, where the package skips those that can't be the best.
fn best_of(gains: [Fraction]) -> Check? {
  var best: Check? = none
  for item, gain in gains {
    if gain.compare(best?.gain else Fraction.zero()) > 0 { best = Check { item, gain } }
  }

  best
}

fn expect_best_check(ranking: Ranking, item_count: Size) {
  best = best_of(List.filled_by(item_count, at => ranking.gain_from_checking(at)))
  expect ranking.most_useful_check() == best
  expect (best is none) == (ranking.certain.size + ranking.pruned.size == item_count)
}

fn expect_best_for_listed(found: Shortlist, item_count: Size) {
  best = best_of(List.filled_by(item_count, at => found.gain_from_checking(at)))
  expect found.most_useful_check() == best
  expect (best is none) == found.listed.all(standing => standing.among_closest.is_one())
}

// The distances are few, so that ties are common. Some weights are 0, and some items can't exist.
fn random_sketch(edit rng: random.Rng, most_alternatives: Int = 3) -> Sketch {
  nearest = rng.below(6)
  blur = most_alternatives + 1
  var weighted: List<(Int, Int)> = [(nearest + rng.below(blur), 1 + rng.below(3))]
  for _ in 0..rng.below(most_alternatives) {
    weighted.push((nearest + rng.below(blur), rng.below(4)))
  }

  rng.shuffle(edit weighted)

  out_of = 2 + rng.below(3)
  Sketch { weighted, absent: if rng.below(2) == 0 { 0 } else { rng.below(out_of + 1) }, out_of }
}

test "random items agree with the possible worlds" (seed: u64) {
  var rng = random.new(seed), sketches = List<Sketch>()
  for _ in 0..rng.below(7) { sketches.push(random_sketch(edit rng)) }
  expect_agreement(sketches)
  expect_agreement(sketches, limit: rng.below(10) - 1)
}

test "items with many alternatives agree with the possible worlds" (seed: u64) {
  var rng = random.new(seed), sketches = List<Sketch>()
  for _ in 0..3 {
    sketches.push(random_sketch(edit rng, most_alternatives: 16))
  }

  expect_agreement(sketches)
  expect_agreement(sketches, limit: rng.below(22))
}

test "every three small items agree with the possible worlds" {
  limit = each<Int?>(none, 0, 1)
  var kinds = List<Sketch>()
  for near in 0..3 {
    for far in near..3 {
      for absent in 0..2 {
        kinds.push(Sketch { weighted: [(far, 1), (near, 2)], absent, out_of: 2 })
      }
    }
  }

  kinds.push(Sketch { weighted: [(0, 1)], absent: 1, out_of: 1 })
  for a in kinds {
    for b in kinds {
      for c in kinds { expect_agreement([a, b, c], limit) }
    }
  }
}

test "the best check is found among more items than the worlds can be listed for" (seed: u64) {
  var rng = random.new(seed), items = List<Item<Int>>()
  for _ in 0..30 { items.push(to_item(random_sketch(edit rng))) }
  ranking = nearish.rank(items, (), as_is, closest: 1 + rng.below(20))
  expect_best_check(ranking, items.size)
}

// So many unlisted items are in the running that their gains are worked out together.
test "the best check is found among many faint items, when few are listed" (seed: u64) {
  var rng = random.new(seed), items = List<Item<Int>>()
  for _ in 0..1 + rng.below(3) {
    items.push(to_item(random_sketch(edit rng, most_alternatives: 6)))
  }

  for _ in 0..25 {
    sketch = random_sketch(edit rng)
    items.push(to_item(Sketch { ..sketch, absent: 17 + rng.below(3), out_of: 20 }))
  }

  rng.shuffle(edit items)
  closest = 1 + rng.below(each(5, items.size))
  limit: Int? = if rng.below(3) == 0 { rng.below(12) } else { none }
  found = nearish.shortlist(items, (), as_is, Fraction(1, 6), closest, limit)
  expect_best_for_listed(found, items.size)
}

// The scales are long, so the fractions are only equal if long numbers end in lowest terms.
test "scaling an item's weights changes no chance and no check" (seed: u64) {
  var rng = random.new(seed), items = List<Item<Int>>(), scaled = List<Item<Int>>()
  for _ in 0..8 {
    sketch = random_sketch(edit rng)
    scale = 1 + rng.below(Int.max_value() / 3)
    weighted = sketch.weighted.map(((distance, weight)) => (distance, weight * scale))
    items.push(to_item(sketch))
    scaled.push(to_item(Sketch { ..sketch, weighted }))
  }

  closest = 1 + rng.below(8)
  plain = nearish.rank(items, (), as_is, closest)
  long = nearish.rank(scaled, (), as_is, closest)
  expect long.standings == plain.standings and long.nothing_exists == plain.nothing_exists
  expect long.most_useful_check() == plain.most_useful_check()
}

test "a limit never raises a chance, and one that every alternative is within changes nothing" (
  seed: u64,
) {
  var rng = random.new(seed), items = List<Item<Int>>()
  for _ in 0..rng.below(20) { items.push(to_item(random_sketch(edit rng))) }
  closest = 1 + rng.below(items.size + 1)
  free = nearish.rank(items, (), as_is, closest)

  tight = nearish.rank(items, (), as_is, closest, limit: rng.below(9))
  expect_best_check(tight, items.size)
  for limited in tight.standings {
    expect free.standings.any(standing => {
      standing.item == limited.item
        and limited.among_closest.compare(standing.among_closest) <= 0
        and limited.nearest.compare(standing.nearest) <= 0
    })
  }

  farthest = items.flat_map(item => item.alternatives.map(each => each.value)).max() else 0
  wide = nearish.rank(items, (), as_is, closest, limit: farthest)
  expect wide.standings == free.standings and wide.nothing_exists == free.nothing_exists
  expect wide.certain == free.certain and wide.pruned == free.pruned
  expect wide.most_useful_check() == free.most_useful_check()
  for at in 0..items.size {
    expect wide.gain_from_checking(at) == free.gain_from_checking(at)
  }
}

fn doubt_in(standings: [Standing]) -> Fraction {
  var sum = Fraction.zero()
  for standing in standings {
    chance = standing.among_closest
    losses = chance.denominator.checked_sub(chance.numerator) else panic("a chance is at most 1")
    sum = sum.add(Fraction.from_nats(chance.numerator.mul(losses), chance.denominator.pow(2)))
  }

  sum
}

fn times(a: Fraction, b: Fraction) -> Fraction {
  Fraction.from_nats(a.numerator.mul(b.numerator), a.denominator.mul(b.denominator))
}

// This needs no list of worlds, so it reaches sizes that the model can't.
test "a gain is the doubt that goes, on average, when the item is measured and ranked again" (
  seed: u64,
) {
  var rng = random.new(seed), sketches = List<Sketch>()
  for _ in 0..24 { sketches.push(random_sketch(edit rng, most_alternatives: 6)) }
  closest = 1 + rng.below(24)
  measured = rng.below(24)
  limit: Int? = if each(false, true) { rng.below(12) } else { none }

  var items = sketches.map(to_item)
  before = nearish.rank(items, (), as_is, closest, limit)
  var sum = before.gain_from_checking(measured)
  shown = all_worlds([sketches[measured]])
  for world in shown {
    items[measured] = world.distances[0].map(found => Item<Int>.known(found)) else Item.missing()
    after = nearish.rank(items, (), as_is, closest, limit)
    sum = sum.add(times(Fraction(world.weight, weight_of(shown)), doubt_in(after.standings)))
  }

  expect sum == doubt_in(before.standings)
}

// A bar that's just some item's chance, or a hair more or less, or one that has nothing to do with
// them.
fn random_bar(edit rng: random.Rng, ranking: Ranking) -> Fraction {
  chance = rng.choice(ranking.standings)?.among_closest else Fraction.one()
  hair = Fraction.from_nats(Nat.from_u64(1), Nat.from_u64(2).pow(8 << rng.below(6)))
  bar = match rng.below(4) {
    0 => chance
    1 => chance.add(hair)
    2 => times(chance, Fraction(999, 1000))
    else => Fraction(1, 1 + rng.below(20))
  }

  if bar.compare(Fraction.one()) > 0 { Fraction.one() } else { bar }
}

fn expect_part_of(ranking: Ranking, found: Shortlist, bar: Fraction) {
  expect found.listed == ranking.standings.filter(each => each.among_closest.compare(bar) >= 0)
  expect found.certain == ranking.certain and found.pruned == ranking.pruned

  short = ranking.standings.filter(each => each.among_closest.compare(bar) < 0)
  expect found.unlikely == short.map(each => each.item).sorted()

  var sum = found.no_listed_nearest
  for standing in found.listed { sum = sum.add(standing.nearest) }
  expect sum.is_one()
}

test "a shortlist is the part of the ranking that reaches the bar" (seed: u64) {
  var rng = random.new(seed), items = List<Item<Int>>()
  for _ in 0..rng.below(30) {
    items.push(to_item(random_sketch(edit rng, most_alternatives: 6)))
  }

  closest = 1 + rng.below(items.size + 1)
  limit: Int? = if each(false, true) { rng.below(12) } else { none }
  ranking = nearish.rank(items, (), as_is, closest, limit)
  bar = random_bar(edit rng, ranking)
  found = nearish.shortlist(items, (), as_is, bar, closest, limit)
  expect_part_of(ranking, found, bar)
  expect_best_for_listed(found, items.size)
}

test "a shortlist and its gains agree with the possible worlds" (seed: u64) {
  var rng = random.new(seed), sketches = List<Sketch>()
  for _ in 0..1 + rng.below(6) { sketches.push(random_sketch(edit rng)) }
  items = sketches.map(to_item)
  limit: Int? = if each(false, true) { rng.below(10) - 1 } else { none }
  worlds = all_worlds(sketches, limit)
  all = positions(0, items.size)
  for closest in 1..=items.size + 1 {
    ranking = nearish.rank(items, (), as_is, closest, limit)
    bar = random_bar(edit rng, ranking)
    found = nearish.shortlist(items, (), as_is, bar, closest, limit)
    chances = all.map(at => Fraction(weight_among_closest(worlds, at, closest), weight_of(worlds)))
    listed = all.filter(at => chances[at].compare(bar) >= 0)
    expect found.listed.map(standing => standing.item).sorted() == listed
    expect_part_of(ranking, found, bar)
    expect_gains(all.map(at => found.gain_from_checking(at)), worlds, closest, listed)
    expect_best_for_listed(found, items.size)
  }
}

// The items are strung out, so that the shortlist's sweep stops well short of the last of them.
test "a shortlist's gain is the listed items' doubt that goes when all are ranked again" (
  seed: u64,
) {
  var rng = random.new(seed), sketches = List<Sketch>()
  for _ in 0..40 {
    shift = rng.below(15)
    weighted = random_sketch(edit rng, most_alternatives: 6).weighted
    sketches.push(Sketch {
      weighted: weighted.map(((distance, weight)) => (distance + shift, weight)),
      absent: 1 + rng.below(5),
      out_of: 10,
    })
  }

  var items = sketches.map(to_item)
  closest = 1 + rng.below(8)
  before = nearish.shortlist(items, (), as_is, Fraction(1, 2 + rng.below(20)), closest)
  listed = before.listed.map(standing => standing.item)
  measured = (if rng.below(2) == 0 { rng.choice(listed) } else { none }) else rng.below(40)

  var sum = before.gain_from_checking(measured)
  shown = all_worlds([sketches[measured]])
  for world in shown {
    items[measured] = world.distances[0].map(found => Item<Int>.known(found)) else Item.missing()
    after = nearish.rank(items, (), as_is, closest)
    left = doubt_in(after.standings.filter(standing => listed.has(standing.item)))
    sum = sum.add(times(Fraction(world.weight, weight_of(shown)), left))
  }

  expect sum == doubt_in(before.listed)
}
