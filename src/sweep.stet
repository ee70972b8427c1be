// The sweep outward from the query, which works out each item's chance of winning a place.
//
// A *world* picks one share of each item, so all worlds are equally likely, and their number is the
// product of the items' totals. The sweep counts worlds, and so never has to reduce a fraction.

part sweep_meaning

import big { Nat }

// One alternative of an item, with the shares that it has of that item's total.
pub data Step { item: Size, shares: Nat }

// Items compete for the closest `places`. The steps are in order, with the nearest first. Shares
// that are in no step are an item's absence, or are too far away to matter.
pub data Contest { totals: List<Nat>, steps: List<Step>, places: Size }

// How many of an item's shares the sweep has passed, and how many are left.
pub data Split { passed: Nat, left: Nat }

// `counts[n]` is the number of worlds in which exactly n items have been passed. It's a coefficient
// of the product of every item's `left + passed * x`. Once there are as many of those items as
// places, nobody else can win, so higher counts aren't kept.
pub type Sweep {
  splits: List<Split>,
  pub readonly counts: List<Nat>,
  pub readonly totals: ProofOnly<List<Nat>>,
  pub readonly done: ProofOnly<List<Step>>,
}
  claim are_counts_of(@counts, @totals, @done, nobody)
  claim @splits.size == @totals.size and every item, split in @splits {
    split.passed.value() == shares_of(item, @done)
      and split.left.value() == @totals[item].value() - shares_of(item, @done)
  }

pub fn Sweep.new(totals: [Nat], places: Size) -> Sweep {
  claim result.counts.size == places and result.totals == totals and result.done.size == 0
  claim if places > 0 { result.counts[0].value() == product_of(totals) }

  prove every n in 0..places {
    worlds_with(n, totals, [], nobody) == if n == 0 { product_of(totals) } else { 0 }
  } by {
    at_the_start(n, totals)
  }

  var counts = List.filled(places, Nat.zero())
  if places > 0 { counts[0] = count_worlds(totals) }
  splits = totals.map(total => Split { passed: Nat.zero(), left: total })
  Sweep { splits, counts, totals: proof_only(totals), done: proof_only([]) }
}

// Moves past a step. Returns what `counts` would be if the step's item were left out, which says
// how many of the other items are nearer than the step.
pub fn Sweep.pass(edit self, step: Step) -> List<Nat> {
  claim @totals == old @totals and @done == old @done + [step]
  claim result.size == @counts.size and @counts.size == old @counts.size
  claim are_counts_of(result, @totals, old @done, step.item)
  claim if result.size > 0 {
    old @counts[0].value() == @counts[0].value() + result[0].value() * step.shares.value()
  }

  before = @splits[step.item]
  after = Split {
    passed: before.passed.add(step.shares),
    left: before.left.checked_sub(step.shares) else panic("an item's steps fit in its total"),
  }

  others = without_item(@counts, before)
  counts = with_item(others, after)
  proof taking_out(step.item, before, others, @counts, @totals, @done)
  proof putting_back(step, after, others, counts, @totals, @done)
  @counts = counts
  @splits[step.item] = after
  @done = proof_only(@done + [step])
  others
}

// Multiplies the counts by `left + passed * x`.
fn with_item(counts: [Nat], split: Split) -> List<Nat> {
  claim is_product(result, counts, split)

  var product = List<Nat>()
  for n, count in counts {
    invariant product.size == n and every i in 0..n { product[i].value() == term(i, counts, split) }

    if_left = count.mul(split.left)
    product.push(if n == 0 { if_left } else { if_left.add(counts[n - 1].mul(split.passed)) })
  }

  product
}

// Undoes `with_item`. The item has a step to come, so some of its shares are left to divide by.
fn without_item(counts: [Nat], split: Split) -> List<Nat> {
  claim is_quotient(result, counts, split)

  var quotient = List<Nat>()
  for n, count in counts {
    if_passed = if n == 0 { Nat.zero() } else { quotient[n - 1].mul(split.passed) }
    if_left = count.checked_sub(if_passed) else panic("the counts include this item")
    division = if_left.div_rem(split.left) else panic("a step has at least one share")
    quotient.push(division.quotient)
  }

  quotient
}

// Out of all the `worlds`, item i wins a place in `wins[i]`, and a place stays empty in `unfilled`.
pub data Tally { worlds: Nat, wins: List<Nat>, unfilled: Nat }

pub fn Contest.tally(self) -> Tally {
  claim result.worlds.value() == product_of(@totals) and result.wins.size == @totals.size
  claim every item, won in result.wins { won.value() == wins_of(item, @totals, @steps, @places) }
  claim @is_valid()
  claim result.unfilled.value() == worlds_below(@places, @totals, @steps, nobody)

  // No world is lost or counted twice: one item is nearest in it, or else it's empty.
  claim if @places == 1 { result.is_whole() }
  claim if @places == 0 {
    result.wins.sum(won => won.value()) + result.unfilled.value() == 0
  }

  var sweep = Sweep.new(@totals, @places), wins = List.filled(@totals.size, Nat.zero())
  for at, step in @steps {
    invariant sweep.totals == @totals
      and sweep.done == @steps[..at]
      and sweep.counts.size == @places
    invariant wins.size == @totals.size
    invariant every item, won in wins {
      won.value() == wins_of(item, @totals, @steps[..at], @places)
    }

    invariant if @places == 1 {
      wins.sum(won => won.value()) + sweep.counts[0].value() == product_of(@totals)
    }

    invariant if @places == 0 { wins.sum(won => won.value()) == 0 }

    others = sweep.pass(step)
    proof counts_add_up(others, @totals, @steps[..at], step.item)
    wins[step.item] = wins[step.item].add(add_up(others).mul(step.shares))
  }

  proof counts_add_up(sweep.counts, @totals, @steps, nobody)

  Tally { worlds: count_worlds(@totals), wins, unfilled: add_up(sweep.counts) }
}

fn count_worlds(totals: [Nat]) -> Nat {
  claim result.value() == product_of(totals)

  var product = Nat.from_u64(1)
  for total in totals { product = product.mul(total) }

  product
}

pub fn add_up(numbers: [Nat]) -> Nat {
  claim result.value() == numbers.sum(number => number.value())

  var sum = Nat.zero()
  for number in numbers { sum = sum.add(number) }
  sum
}
