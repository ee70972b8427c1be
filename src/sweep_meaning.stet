// What the sweep's numbers mean, and the lemmas that tie them to that. None of this is compiled.

part of sweep

// The number of worlds in which the item is at one of these steps, with fewer than `places` of the
// other items at earlier ones.
pub spec fn wins_of(item: Int, totals: [Nat], steps: [Step], places: Int) -> Int {
  step = steps.last() else return 0
  earlier = steps[..steps.size - 1]
  wins_here = step.shares.value() * worlds_below(places, totals, earlier, item)
  wins_of(item, totals, earlier, places) + if step.item == item { wins_here } else { 0 }
}

// The number of worlds in which fewer than `capacity` items are at one of these steps.
pub spec fn worlds_below(capacity: Int, totals: [Nat], steps: [Step], left_out: Int) -> Int {
  if capacity <= 0 { return 0 }
  worlds_below(capacity - 1, totals, steps, left_out)
    + worlds_with(capacity - 1, totals, steps, left_out)
}

// The number of worlds in which exactly n items are at one of these steps. The last item either
// is or isn't. The item `left_out` has no part in the worlds, and may be `nobody`.
pub spec fn worlds_with(n: Int, totals: [Nat], steps: [Step], left_out: Int) -> Int {
  if n < 0 { return 0 }
  if totals.size == 0 { return Int(n == 0) }

  item = totals.size - 1
  if item == left_out { return worlds_with(n, totals[..item], steps, left_out) }

  passed = shares_of(item, steps)
  (totals[item].value() - passed) * worlds_with(n, totals[..item], steps, left_out)
    + passed * worlds_with(n - 1, totals[..item], steps, left_out)
}

pub const nobody = -1

pub spec fn shares_of(item: Int, steps: [Step]) -> Int {
  steps.sum(step => if step.item == item { step.shares.value() } else { 0 })
}

pub spec fn product_of(totals: [Nat]) -> Int {
  claim result >= 0

  last = totals.last() else return 1
  product_of(totals[..totals.size - 1]) * last.value()
}

// The number of items that may be at one of these steps.
spec fn items_met(totals: [Nat], steps: [Step], left_out: Int) -> Int {
  claim result >= 0

  if totals.size == 0 { return 0 }
  item = totals.size - 1
  items_met(totals[..item], steps, left_out) + Int(item != left_out and shares_of(item, steps) != 0)
}

spec fn Counts.are_of(self, totals: [Nat], steps: [Step], left_out: Int) -> Bool {
  @highest == items_met(totals, steps, left_out) and every at, count in @kept {
    count.value() == worlds_with(@number_at(at), totals, steps, left_out)
  }
}

// The number of passed items that `kept[at]` is the count for.
spec fn Counts.number_at(self, at: Int) -> Int {
  if @is_from_top { @highest - at } else { at }
}

proof fn first_counts(counts: Counts, totals: [Nat]) {
  require counts.highest == 0
  require every at, count in counts.kept {
    count.value() == if at == 0 { product_of(totals) } else { 0 }
  }

  claim counts.are_of(totals, [], nobody)

  prove every at in 0..counts.kept.size {
    counts.kept[at].value() == worlds_with(counts.number_at(at), totals, [], nobody)
  } by {
    at_the_start(counts.number_at(at), totals)
  }
}

// No world has more items at the steps than have been met.
proof fn none_above(n: Int, totals: [Nat], steps: [Step], left_out: Int) {
  claim if n > items_met(totals, steps, left_out) { worlds_with(n, totals, steps, left_out) == 0 }

  if totals.size > 0 {
    none_above(n, totals[..totals.size - 1], steps, left_out)
    none_above(n - 1, totals[..totals.size - 1], steps, left_out)
  }
}

proof fn met_without(item: Int, totals: [Nat], steps: [Step]) {
  require item >= 0
  claim items_met(totals, steps, nobody)
    == items_met(totals, steps, item) + Int(item < totals.size and shares_of(item, steps) != 0)

  if totals.size > 0 { met_without(item, totals[..totals.size - 1], steps) }
}

// Before the first step, no item has been passed in any world.
proof fn at_the_start(n: Int, totals: [Nat]) {
  claim worlds_with(n, totals, [], nobody) == if n == 0 { product_of(totals) } else { 0 }
  claim items_met(totals, [], nobody) == 0

  if totals.size > 0 { at_the_start(n, totals[..totals.size - 1]) }
}

// Any item can be factored out of the counts, and not just the last.
proof fn factor_out(item: Int, n: Int, totals: [Nat], steps: [Step]) {
  require 0 <= item < totals.size
  claim worlds_with(n, totals, steps, nobody)
    == (totals[item].value() - shares_of(item, steps)) * worlds_with(n, totals, steps, item)
      + shares_of(item, steps) * worlds_with(n - 1, totals, steps, item)

  spec rest = totals[..totals.size - 1]
  if item == rest.size {
    leave_out_stranger(item, n, rest, steps)
  } else {
    factor_out(item, n, rest, steps)
    factor_out(item, n - 1, rest, steps)
  }
}

proof fn leave_out_stranger(item: Int, n: Int, totals: [Nat], steps: [Step]) {
  require item >= totals.size
  claim worlds_with(n, totals, steps, item) == worlds_with(n, totals, steps, nobody)

  if totals.size > 0 {
    leave_out_stranger(item, n, totals[..totals.size - 1], steps)
    leave_out_stranger(item, n - 1, totals[..totals.size - 1], steps)
  }
}

// A step changes nothing among the other items.
proof fn others_stay(step: Step, n: Int, totals: [Nat], steps: [Step]) {
  claim worlds_with(n, totals, steps + [step], step.item)
    == worlds_with(n, totals, steps, step.item)
  claim items_met(totals, steps + [step], step.item) == items_met(totals, steps, step.item)

  if totals.size > 0 {
    others_stay(step, n, totals[..totals.size - 1], steps)
    others_stay(step, n - 1, totals[..totals.size - 1], steps)
  }
}

// What `room_among_others` relies on.
proof fn room_for_item(item: Int, capacity: Int, totals: [Nat], steps: [Step]) {
  require 0 <= item < totals.size, capacity >= 0
  claim worlds_below(capacity, totals, steps, nobody)
      + worlds_with(capacity - 1, totals, steps, item) * shares_of(item, steps)
    == worlds_below(capacity, totals, steps, item) * totals[item].value()

  if capacity > 0 {
    room_for_item(item, capacity - 1, totals, steps)
    factor_out(item, capacity - 1, totals, steps)
  }
}

pub spec fn Tally.is_whole(self) -> Bool {
  @wins.sum(won => won.value()) + @unfilled.value() == @worlds.value()
}

// The coefficient n, or 0 if there's none.
spec fn count_at(n: Int, counts: [Nat]) -> Int {
  if 0 <= n < counts.size { counts[n].value() } else { 0 }
}

spec fn term(n: Int, counts: [Nat], split: Split) -> Int {
  count_at(n, counts) * split.left.value() + count_at(n - 1, counts) * split.passed.value()
}

spec fn is_product(product: [Nat], counts: [Nat], split: Split) -> Bool {
  product.size == counts.size
    and every n, count in product { count.value() == term(n, counts, split) }
}

spec fn is_quotient(quotient: [Nat], counts: [Nat], split: Split) -> Bool {
  quotient.size == counts.size and every n, count in quotient {
    split.left.value() > 0
      and count.value()
        == (counts[n].value() - count_at(n - 1, quotient) * split.passed.value())
          / split.left.value()
  }
}

spec fn is_split_of(split: Split, item: Int, totals: [Nat], steps: [Step]) -> Bool {
  0 <= item < totals.size
    and split.passed.value() == shares_of(item, steps)
    and split.left.value() == totals[item].value() - shares_of(item, steps)
}

// From either end, a count is a term of the product of the others' counts and the item's factor.
proof fn term_at(at: Int, item: Int, split: Split, others: Counts, totals: [Nat], steps: [Step]) {
  spec factor = others.factor_for(split)
  spec n = others.number_at(at) + Int(others.is_from_top and split.passed.value() != 0)
  spec previous = worlds_with(others.number_at(at - 1), totals, steps, item)

  require is_split_of(split, item, totals, steps), others.highest == items_met(totals, steps, item)

  claim worlds_with(n, totals, steps, nobody)
    == worlds_with(others.number_at(at), totals, steps, item) * factor.left.value()
      + previous * factor.passed.value()
  claim at != 0 or previous == 0

  factor_out(item, n, totals, steps)
  none_above(others.highest + 1, totals, steps, item)
}

// Every division is exact, so the quotient has the counts for the other items.
proof fn taking_out(
  item: Int,
  split: Split,
  others: Counts,
  counts: Counts,
  totals: [Nat],
  steps: [Step],
  size: Int,
) {
  require is_split_of(split, item, totals, steps), counts.are_of(totals, steps, nobody)
  require others.is_from_top == counts.is_from_top, 0 <= size <= others.kept.size
  require others.highest == counts.highest - Int(split.passed.value() != 0)
  require is_quotient(others.kept, counts.kept, others.factor_for(split))
  claim others.highest == items_met(totals, steps, item) and every at in 0..size {
    others.kept[at].value() == worlds_with(others.number_at(at), totals, steps, item)
  }

  if size > 0 {
    spec at = size - 1
    spec factor = others.factor_for(split)
    taking_out(item, split, others, counts, totals, steps, at)
    term_at(at, item, split, others, totals, steps)
    prove counts.kept[at].value() - count_at(at - 1, others.kept) * factor.passed.value()
      == factor.left.value() * worlds_with(others.number_at(at), totals, steps, item)
  }
}

proof fn putting_back(
  step: Step,
  split: Split,
  others: Counts,
  counts: Counts,
  totals: [Nat],
  steps: [Step],
) {
  require is_split_of(split, step.item, totals, steps + [step])
  require others.are_of(totals, steps, step.item), counts.is_from_top == others.is_from_top
  require counts.highest == others.highest + Int(split.passed.value() != 0)
  require is_product(counts.kept, others.kept, others.factor_for(split))
  claim counts.are_of(totals, steps + [step], nobody)

  others_stay(step, 0, totals, steps)
  met_without(step.item, totals, steps + [step])
  prove every at in 0..counts.kept.size {
    counts.kept[at].value() == worlds_with(counts.number_at(at), totals, steps + [step], nobody)
  } by {
    term_at(at, step.item, split, others, totals, steps + [step])
    others_stay(step, others.number_at(at), totals, steps)
    others_stay(step, others.number_at(at - 1), totals, steps)
  }
}

// The last item either is or isn't at one of the steps.
pub proof fn split_on_last(capacity: Int, totals: [Nat], steps: [Step], left_out: Int) {
  spec item = totals.size - 1
  claim worlds_below(capacity, totals, steps, left_out)
    == if totals.size == 0 {
      Int(capacity > 0)
    } else if item == left_out {
      worlds_below(capacity, totals[..item], steps, left_out)
    } else {
      (totals[item].value() - shares_of(item, steps)) * worlds_below(
        capacity,
        totals[..item],
        steps,
        left_out,
      ) + shares_of(item, steps) * worlds_below(capacity - 1, totals[..item], steps, left_out)
    }

  if capacity > 0 { split_on_last(capacity - 1, totals, steps, left_out) }
}

// A step takes the room away in just the worlds in which it wins the very last place.
pub proof fn room_after(step: Step, capacity: Int, totals: [Nat], steps: [Step]) {
  require step.item < totals.size, capacity >= 0
  claim worlds_below(capacity, totals, steps + [step], nobody)
    == worlds_below(capacity, totals, steps, nobody)
      - worlds_with(capacity - 1, totals, steps, step.item) * step.shares.value()

  if capacity > 0 {
    room_after(step, capacity - 1, totals, steps)
    factor_out(step.item, capacity - 1, totals, steps)
    factor_out(step.item, capacity - 1, totals, steps + [step])
    others_stay(step, capacity - 2, totals, steps)
  }
}

// No item has more shares in its steps than it has in all.
pub spec fn Contest.is_valid(self) -> Bool {
  every item, total in @totals { shares_of(item, @steps) <= total.value() }
}

pub proof fn room_at_the_start(capacity: Int, totals: [Nat]) {
  claim worlds_below(capacity, totals, [], nobody)
    == if capacity > 0 { product_of(totals) } else { 0 }

  if capacity > 0 {
    room_at_the_start(capacity - 1, totals)
    at_the_start(capacity - 1, totals)
  }
}
