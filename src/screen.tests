import random
import ./field { Field }
import ./order
import /tests/samples { as_is }

fn random_item(edit rng: random.Rng) -> Item<Int> {
  near = rng.below(100)
  blur = 1 + rng.below(100)
  var weighted = List<(Int, Int)>()
  for _ in 0..1 + rng.below(4) { weighted.push((near + rng.below(blur), 1 + rng.below(9))) }
  Item<Int>.new(weighted, Fraction(rng.below(2) * rng.below(11), 10))
}

test "the contenders are the items that reach the bar, and any within a billionth of it" (
  seed: u64,
) {
  var rng = random.new(seed), items = List<Item<Int>>()
  for _ in 0..1 + rng.below(80) { items.push(random_item(edit rng)) }
  limit: Int? = if each(false, true) { rng.below(150) } else { none }
  route = order.outward(items, (), as_is, limit)
  places = 1 + rng.below(1 + rng.below(items.size))
  judgment = Judgment(items, route, places)
  field = Field(items, route, judgment, List.filled(items.size, true))

  chance = field.chance(rng.below(items.size))
  bar = if chance.is_zero() { Fraction(1, 1 + rng.below(1000)) } else { chance }
  just_below = Fraction.from_nats(
    bar.numerator.mul(Nat.from_u64(999_999_999)),
    bar.denominator.mul(Nat.from_u64(1_000_000_000)),
  )

  for at, is_contender in find_contenders(items, route, judgment, bar) {
    expect field.meets_bar(at, just_below) or not is_contender
    expect is_contender or not field.meets_bar(at, bar)
  }
}
