// The sweep outward from the query, which works out each item's chance of winning a place.
//
// A *world* picks one share of each item, so all worlds are equally likely, and their number is the
// product of the items' totals. The sweep counts worlds, and so never has to reduce a fraction.

import big { Nat }

// One alternative of an item, with the shares that it has of that item's total.
pub data Step { item: Size, shares: Nat }

// Items compete for the closest `places`. The steps are in order, with the nearest first. Shares
// that are in no step are an item's absence, or are too far away to matter.
pub data Contest { totals: List<Nat>, steps: List<Step>, places: Size }

// How many of an item's shares the sweep has passed, and how many are left.
pub data Split { passed: Nat, left: Nat }

// `counts[n]` is the number of worlds in which exactly n items have been passed. It's a coefficient
// of the product of every item's `left + passed * x`. Once there are as many of those items as
// places, nobody else can win, so higher counts aren't kept.
pub type Sweep { splits: List<Split>, pub readonly counts: List<Nat> }

pub fn Sweep.new(totals: [Nat], places: Size) -> Sweep {
  var counts = List.filled(places, Nat.zero())
  if places > 0 { counts[0] = count_worlds(totals) }
  Sweep { splits: totals.map(total => Split { passed: Nat.zero(), left: total }), counts }
}

// Moves past a step. Returns what `counts` would be if the step's item were left out, which says
// how many of the other items are nearer than the step.
pub fn Sweep.pass(edit self, step: Step) -> List<Nat> {
  before = @splits[step.item]
  after = Split {
    passed: before.passed.add(step.shares),
    left: before.left.checked_sub(step.shares) else panic("an item's steps fit in its total"),
  }

  others = without_item(@counts, before)
  @counts = with_item(others, after)
  @splits[step.item] = after
  others
}

// Multiplies the counts by `left + passed * x`.
fn with_item(counts: [Nat], split: Split) -> List<Nat> {
  var product = List<Nat>()
  for n, count in counts {
    if_left = count.mul(split.left)
    product.push(if n == 0 { if_left } else { if_left.add(counts[n - 1].mul(split.passed)) })
  }

  product
}

// Undoes `with_item`. The item has a step to come, so some of its shares are left to divide by.
fn without_item(counts: [Nat], split: Split) -> List<Nat> {
  var quotient = List<Nat>()
  for n, count in counts {
    if_passed = if n == 0 { Nat.zero() } else { quotient[n - 1].mul(split.passed) }
    if_left = count.checked_sub(if_passed) else panic("the counts include this item")
    division = if_left.div_rem(split.left) else panic("a step has at least one share")
    quotient.push(division.quotient)
  }

  quotient
}

// Out of all the `worlds`, item i wins a place in `wins[i]`, and a place stays empty in `unfilled`.
pub data Tally { worlds: Nat, wins: List<Nat>, unfilled: Nat }

pub fn Contest.tally(self) -> Tally {
  var sweep = Sweep.new(@totals, @places), wins = List.filled(@totals.size, Nat.zero())
  for step in @steps {
    with_room = add_up(sweep.pass(step))
    wins[step.item] = wins[step.item].add(with_room.mul(step.shares))
  }

  Tally { worlds: count_worlds(@totals), wins, unfilled: add_up(sweep.counts) }
}

fn count_worlds(totals: [Nat]) -> Nat {
  var product = Nat.from_u64(1)
  for total in totals { product = product.mul(total) }
  product
}

pub fn add_up(numbers: [Nat]) -> Nat {
  var sum = Nat.zero()
  for number in numbers { sum = sum.add(number) }
  sum
}
