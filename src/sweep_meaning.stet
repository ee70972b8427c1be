// What the sweep's numbers mean, and the lemmas that tie them to that. None of this is compiled.

part of sweep

// The number of worlds in which the item is at one of these steps, with fewer than `places` of the
// other items at earlier ones.
pub spec fn wins_of(item: Int, totals: [Nat], steps: [Step], places: Int) -> Int {
  step = steps.last() else return 0
  earlier = steps[..steps.size - 1]
  wins_here = step.shares.value() * worlds_below(places, totals, earlier, item)
  wins_of(item, totals, earlier, places) + if step.item == item { wins_here } else { 0 }
}

// The number of worlds in which fewer than `limit` items are at one of these steps.
pub spec fn worlds_below(limit: Int, totals: [Nat], steps: [Step], left_out: Int) -> Int {
  if limit <= 0 { return 0 }
  worlds_below(limit - 1, totals, steps, left_out) + worlds_with(limit - 1, totals, steps, left_out)
}

// The number of worlds in which exactly n items are at one of these steps. The last item either
// is or isn't. The item `left_out` has no part in the worlds, and may be `nobody`.
pub spec fn worlds_with(n: Int, totals: [Nat], steps: [Step], left_out: Int) -> Int {
  if n < 0 { return 0 }
  if totals.size == 0 { return Int(n == 0) }

  item = totals.size - 1
  if item == left_out { return worlds_with(n, totals[..item], steps, left_out) }

  passed = shares_of(item, steps)
  (totals[item].value() - passed) * worlds_with(n, totals[..item], steps, left_out)
    + passed * worlds_with(n - 1, totals[..item], steps, left_out)
}

pub const nobody = -1

pub spec fn shares_of(item: Int, steps: [Step]) -> Int {
  steps.sum(step => if step.item == item { step.shares.value() } else { 0 })
}

pub spec fn product_of(totals: [Nat]) -> Int {
  claim result >= 0

  last = totals.last() else return 1
  product_of(totals[..totals.size - 1]) * last.value()
}

spec fn are_counts_of(counts: [Nat], totals: [Nat], steps: [Step], left_out: Int) -> Bool {
  every n, count in counts { count.value() == worlds_with(n, totals, steps, left_out) }
}

// Before the first step, no item has been passed in any world.
proof fn at_the_start(n: Int, totals: [Nat]) {
  claim worlds_with(n, totals, [], nobody) == if n == 0 { product_of(totals) } else { 0 }

  if totals.size > 0 { at_the_start(n, totals[..totals.size - 1]) }
}

// Any item can be factored out of the counts, and not just the last.
proof fn factor_out(item: Int, n: Int, totals: [Nat], steps: [Step]) {
  require 0 <= item < totals.size
  claim worlds_with(n, totals, steps, nobody)
    == (totals[item].value() - shares_of(item, steps)) * worlds_with(n, totals, steps, item)
      + shares_of(item, steps) * worlds_with(n - 1, totals, steps, item)

  spec rest = totals[..totals.size - 1]
  if item == rest.size {
    leave_out_stranger(item, n, rest, steps)
  } else {
    factor_out(item, n, rest, steps)
    factor_out(item, n - 1, rest, steps)
  }
}

proof fn leave_out_stranger(item: Int, n: Int, totals: [Nat], steps: [Step]) {
  require item >= totals.size
  claim worlds_with(n, totals, steps, item) == worlds_with(n, totals, steps, nobody)

  if totals.size > 0 {
    leave_out_stranger(item, n, totals[..totals.size - 1], steps)
    leave_out_stranger(item, n - 1, totals[..totals.size - 1], steps)
  }
}

// A step changes nothing among the other items.
proof fn others_stay(step: Step, n: Int, totals: [Nat], steps: [Step]) {
  claim worlds_with(n, totals, steps + [step], step.item)
    == worlds_with(n, totals, steps, step.item)

  if totals.size > 0 {
    others_stay(step, n, totals[..totals.size - 1], steps)
    others_stay(step, n - 1, totals[..totals.size - 1], steps)
  }
}

pub proof fn counts_add_up(counts: [Nat], totals: [Nat], steps: [Step], left_out: Int) {
  require are_counts_of(counts, totals, steps, left_out)
  claim counts.sum(count => count.value()) == worlds_below(counts.size, totals, steps, left_out)

  if counts.size > 0 {
    counts_add_up(counts[..counts.size - 1], totals, steps, left_out)
  }
}

pub spec fn Tally.is_whole(self) -> Bool {
  @wins.sum(won => won.value()) + @unfilled.value() == @worlds.value()
}

// The coefficient n, or 0 if there's none.
spec fn count_at(n: Int, counts: [Nat]) -> Int {
  if 0 <= n < counts.size { counts[n].value() } else { 0 }
}

spec fn term(n: Int, counts: [Nat], split: Split) -> Int {
  count_at(n, counts) * split.left.value() + count_at(n - 1, counts) * split.passed.value()
}

spec fn is_product(product: [Nat], counts: [Nat], split: Split) -> Bool {
  product.size == counts.size
    and every n, count in product { count.value() == term(n, counts, split) }
}

spec fn is_quotient(quotient: [Nat], counts: [Nat], split: Split) -> Bool {
  quotient.size == counts.size and every n, count in quotient {
    split.left.value() > 0
      and count.value()
        == (counts[n].value() - count_at(n - 1, quotient) * split.passed.value())
          / split.left.value()
  }
}

spec fn is_split_of(split: Split, item: Int, totals: [Nat], steps: [Step]) -> Bool {
  0 <= item < totals.size
    and split.passed.value() == shares_of(item, steps)
    and split.left.value() == totals[item].value() - shares_of(item, steps)
}

// Every division is exact, so the quotient has the counts for the other items.
proof fn taking_out(
  item: Int,
  split: Split,
  others: [Nat],
  counts: [Nat],
  totals: [Nat],
  steps: [Step],
) {
  require is_split_of(split, item, totals, steps), is_quotient(others, counts, split)
  require are_counts_of(counts, totals, steps, nobody)
  claim are_counts_of(others, totals, steps, item)
  claim if counts.size > 0 { counts[0].value() == others[0].value() * split.left.value() }

  if counts.size > 0 {
    spec n = counts.size - 1
    taking_out(item, split, others[..n], counts[..n], totals, steps)
    factor_out(item, n, totals, steps)
    prove counts[n].value() - count_at(n - 1, others) * split.passed.value()
      == split.left.value() * worlds_with(n, totals, steps, item)
  }
}

proof fn putting_back(
  step: Step,
  split: Split,
  others: [Nat],
  counts: [Nat],
  totals: [Nat],
  steps: [Step],
) {
  require is_split_of(split, step.item, totals, steps + [step]), is_product(counts, others, split)
  require are_counts_of(others, totals, steps, step.item)
  claim every n in 0..counts.size {
    counts[n].value() == worlds_with(n, totals, steps + [step], nobody)
  } by {
    factor_out(step.item, n, totals, steps + [step])
    others_stay(step, n, totals, steps)
  }
}

// The last item either is or isn't at one of the steps.
pub proof fn split_on_last(limit: Int, totals: [Nat], steps: [Step], left_out: Int) {
  spec item = totals.size - 1
  claim worlds_below(limit, totals, steps, left_out)
    == if totals.size == 0 {
      Int(limit > 0)
    } else if item == left_out {
      worlds_below(limit, totals[..item], steps, left_out)
    } else {
      (totals[item].value() - shares_of(item, steps)) * worlds_below(
        limit,
        totals[..item],
        steps,
        left_out,
      ) + shares_of(item, steps) * worlds_below(limit - 1, totals[..item], steps, left_out)
    }

  if limit > 0 { split_on_last(limit - 1, totals, steps, left_out) }
}

// A step takes the room away in just the worlds in which it wins the very last place.
pub proof fn room_after(step: Step, limit: Int, totals: [Nat], steps: [Step]) {
  require step.item < totals.size, limit >= 0
  claim worlds_below(limit, totals, steps + [step], nobody)
    == worlds_below(limit, totals, steps, nobody)
      - worlds_with(limit - 1, totals, steps, step.item) * step.shares.value()

  if limit > 0 {
    room_after(step, limit - 1, totals, steps)
    factor_out(step.item, limit - 1, totals, steps)
    factor_out(step.item, limit - 1, totals, steps + [step])
    others_stay(step, limit - 2, totals, steps)
  }
}

// No item has more shares in its steps than it has in all.
pub spec fn Contest.is_valid(self) -> Bool {
  every item, total in @totals { shares_of(item, @steps) <= total.value() }
}

pub proof fn room_at_the_start(limit: Int, totals: [Nat]) {
  claim worlds_below(limit, totals, [], nobody) == if limit > 0 { product_of(totals) } else { 0 }

  if limit > 0 {
    room_at_the_start(limit - 1, totals)
    at_the_start(limit - 1, totals)
  }
}
