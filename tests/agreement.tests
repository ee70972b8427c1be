// Compares all that a ranking or a shortlist says with what the list of possible worlds shows.

import nearish { Fraction, Ranking, Standing }
import random
import ./drawn {
  expect_best_check, expect_best_for_listed, expect_part_of, random_bar, random_sketch, to_item,
}
import ./helpers { positions }
import ./samples { as_is }
import ./worlds {
  Sketch, World, all_worlds, doubt, split_by_measuring, weight_among_closest, weight_of,
}

fn expect_agreement(sketches: [Sketch], limit: Int? = none) {
  items = sketches.map(to_item)
  worlds = all_worlds(sketches, limit)
  for closest in 1..=sketches.size + 1 {
    ranking = nearish.rank(items, (), as_is, closest, limit)
    expect_chances(ranking, worlds, closest)
    all = positions(0, items.size)
    expect_gains(all.map(at => ranking.gain_from_checking(at)), worlds, closest, all)
    expect_best_check(ranking, sketches.size)
  }
}

fn expect_chances(ranking: Ranking, worlds: [World], closest: Int) {
  total = weight_of(worlds)
  all = positions(0, worlds[0].distances.size)
  among_closest = all.map(at => weight_among_closest(worlds, at, closest))
  nearest = all.map(at => weight_among_closest(worlds, at, 1))

  expect ranking.pruned == all.filter(at => among_closest[at] == 0)
  expect ranking.certain == all.filter(at => among_closest[at] == total)

  hopefuls = all.filter(at => among_closest[at] > 0)
  likeliest_first = hopefuls.sorted_by(at => (-among_closest[at], -nearest[at], at))
  expect ranking.standings == likeliest_first.map(at => Standing {
    item: at,
    among_closest: Fraction(among_closest[at], total),
    nearest: Fraction(nearest[at], total),
  })

  empty_worlds = worlds.filter(world => {
    world.distances.all(distance => distance.map(away => world.is_too_far(away)) else true)
  })

  expect ranking.nothing_exists == Fraction(weight_of(empty_worlds), total)

  var sum = ranking.nothing_exists
  for standing in ranking.standings { sum = sum.add(standing.nearest) }
  expect sum.is_one()
}

// The doubt before a measurement is the doubt that's expected after it, plus the gain.
fn expect_gains(gains: [Fraction], worlds: [World], closest: Int, listed: [Size]) {
  total = weight_of(worlds)
  for item, gain in gains {
    var sum = gain
    for shown in split_by_measuring(worlds, item) {
      sum = sum.add(Fraction(doubt(shown, closest, listed), weight_of(shown) * total))
    }

    expect sum == Fraction(doubt(worlds, closest, listed), total * total)
  }
}

test "random items agree with the possible worlds" (seed: u64) {
  var rng = random.new(seed), sketches = List<Sketch>()
  for _ in 0..rng.below(7) { sketches.push(random_sketch(edit rng)) }
  expect_agreement(sketches)
  expect_agreement(sketches, limit: rng.below(10) - 1)
}

test "items with many alternatives agree with the possible worlds" (seed: u64) {
  var rng = random.new(seed), sketches = List<Sketch>()
  for _ in 0..3 {
    sketches.push(random_sketch(edit rng, most_alternatives: 16))
  }

  expect_agreement(sketches)
  expect_agreement(sketches, limit: rng.below(22))
}

test "every three small items agree with the possible worlds" {
  limit = each<Int?>(none, 0, 1)
  var kinds = List<Sketch>()
  for near in 0..3 {
    for far in near..3 {
      for absent in 0..2 {
        kinds.push(Sketch { weighted: [(far, 1), (near, 2)], absent, out_of: 2 })
      }
    }
  }

  kinds.push(Sketch { weighted: [(0, 1)], absent: 1, out_of: 1 })
  for a in kinds {
    for b in kinds {
      for c in kinds { expect_agreement([a, b, c], limit) }
    }
  }
}

test "a shortlist and its gains agree with the possible worlds" (seed: u64) {
  var rng = random.new(seed), sketches = List<Sketch>()
  for _ in 0..1 + rng.below(6) { sketches.push(random_sketch(edit rng)) }
  items = sketches.map(to_item)
  limit: Int? = if each(false, true) { rng.below(10) - 1 } else { none }
  worlds = all_worlds(sketches, limit)
  all = positions(0, items.size)
  for closest in 1..=items.size + 1 {
    ranking = nearish.rank(items, (), as_is, closest, limit)
    bar = random_bar(edit rng, ranking)
    found = nearish.shortlist(items, (), as_is, bar, closest, limit)
    chances = all.map(at => Fraction(weight_among_closest(worlds, at, closest), weight_of(worlds)))
    listed = all.filter(at => chances[at].compare(bar) >= 0)
    expect found.listed.map(standing => standing.item).sorted() == listed
    expect_part_of(ranking, found, bar)
    expect_gains(all.map(at => found.gain_from_checking(at)), worlds, closest, listed)
    expect_best_for_listed(found, items.size)
  }
}
