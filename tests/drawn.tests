// Draws the items and the bars for generated tests, and says what's expected of any answer to them.

import big { Nat }
import nearish { Check, Fraction, Item, Ranking, Shortlist }
import random
import ./worlds { Sketch }

// The distances are few, so that ties are common. Some weights are 0, and some items can't exist.
pub fn random_sketch(edit rng: random.Rng, most_alternatives: Int = 3) -> Sketch {
  nearest = rng.below(6)
  blur = most_alternatives + 1
  var weighted: List<(Int, Int)> = [(nearest + rng.below(blur), 1 + rng.below(3))]
  for _ in 0..rng.below(most_alternatives) {
    weighted.push((nearest + rng.below(blur), rng.below(4)))
  }

  rng.shuffle(edit weighted)

  out_of = 2 + rng.below(3)
  Sketch { weighted, absent: if rng.below(2) == 0 { 0 } else { rng.below(out_of + 1) }, out_of }
}

pub fn to_item(sketch: Sketch) -> Item<Int> {
  Item<Int>.new(sketch.weighted, Fraction(sketch.absent, sketch.out_of))
}

pub fn times(a: Fraction, b: Fraction) -> Fraction {
  Fraction.from_nats(a.numerator.mul(b.numerator), a.denominator.mul(b.denominator))
}

// A bar that's just some item's chance, or a hair more or less, or one that has nothing to do with
// them.
pub fn random_bar(edit rng: random.Rng, ranking: Ranking) -> Fraction {
  chance = rng.choice(ranking.standings)?.among_closest else Fraction.one()
  hair = Fraction.from_nats(Nat.from_u64(1), Nat.from_u64(2).pow(8 << rng.below(6)))
  bar = match rng.below(4) {
    0 => chance
    1 => chance.add(hair)
    2 => times(chance, Fraction(999, 1000))
    else => Fraction(1, 1 + rng.below(20))
  }

  if bar.compare(Fraction.one()) > 0 { Fraction.one() } else { bar }
}

// This tries every item, where the package skips those that can't be the best.
fn best_of(gains: [Fraction]) -> Check? {
  var best: Check? = none
  for item, gain in gains {
    if gain.compare(best?.gain else Fraction.zero()) > 0 { best = Check { item, gain } }
  }

  best
}

pub fn expect_best_check(ranking: Ranking, item_count: Size) {
  best = best_of(List.filled_by(item_count, at => ranking.gain_from_checking(at)))
  expect ranking.most_useful_check() == best
  expect (best is none) == (ranking.certain.size + ranking.pruned.size == item_count)
}

pub fn expect_best_for_listed(found: Shortlist, item_count: Size) {
  best = best_of(List.filled_by(item_count, at => found.gain_from_checking(at)))
  expect found.most_useful_check() == best
  expect (best is none) == found.listed.all(standing => standing.among_closest.is_one())
}

pub fn expect_part_of(ranking: Ranking, found: Shortlist, bar: Fraction) {
  expect found.listed == ranking.standings.filter(each => each.among_closest.compare(bar) >= 0)
  expect found.certain == ranking.certain and found.pruned == ranking.pruned

  short = ranking.standings.filter(each => each.among_closest.compare(bar) < 0)
  expect found.unlikely == short.map(each => each.item).sorted()

  var sum = found.no_listed_nearest
  for standing in found.listed { sum = sum.add(standing.nearest) }
  expect sum.is_one()
}
