// The sweep outward from the query, which works out each item's chance of winning a place.
//
// A *world* picks one share of each item, so all worlds are equally likely, and their number is the
// product of the items' totals. The sweep counts worlds, and so never has to reduce a fraction.

part lookout, lookout_proofs, sweep_meaning

import big { Nat }

// One alternative of an item, with the shares that it has of that item's total.
pub data Step { item: Size, shares: Nat }

// Items compete for the closest `places`. The steps are in order, with the nearest first. Shares
// that are in no step are an item's absence, or are too far away to matter.
pub data Contest { totals: List<Nat>, steps: List<Step>, places: Size }

// How many of an item's shares the sweep has passed, and how many are left.
pub data Split { passed: Nat, left: Nat }

// The *count* for n is the number of worlds in which exactly n items have been passed. It's a
// coefficient of the product of every item's `left + passed * x`, and is 0 above `highest`.
//
// A step only needs the count for the last place, but each count is worked out from its neighbor.
// So they're kept from whichever end is nearer that one: from 0 up, or from `highest` down.
type Counts { kept: List<Nat>, is_from_top: Bool, highest: Size }

// `room` is the number of worlds in which fewer items have been passed than there are places.
pub type Sweep {
  splits: List<Split>,
  counts: Counts,
  pub readonly places: Size,
  pub readonly room: Nat,
  pub readonly totals: ProofOnly<List<Nat>>,
  pub readonly done: ProofOnly<List<Step>>,
}
  claim @counts.are_of(@totals, @done, nobody)
  claim @room.value() == worlds_below(@places, @totals, @done, nobody)
  claim @splits.size == @totals.size and every item, split in @splits {
    split.passed.value() == shares_of(item, @done)
      and split.left.value() == @totals[item].value() - shares_of(item, @done)
  }

pub fn Sweep.new(totals: [Nat], places: Size) -> Sweep {
  claim result.places == places and result.totals == totals and result.done.size == 0
  claim result.room.value() == if places > 0 { product_of(totals) } else { 0 }

  worlds = count_worlds(totals)
  from_top = max(totals.size - places + 1, 0)
  var kept = List.filled(min(places, from_top), Nat.zero())
  if kept.size > 0 { kept[0] = worlds }
  counts = Counts { kept, is_from_top: from_top < places, highest: 0 }
  proof first_counts(counts, totals)
  proof room_at_the_start(places, totals)

  Sweep {
    splits: totals.map(total => Split { passed: Nat.zero(), left: total }),
    counts,
    places,
    room: if places > 0 { worlds } else { Nat.zero() },
    totals: proof_only(totals),
    done: proof_only([]),
  }
}

// The number of worlds in which a step wins any place, and in which it wins the very last one.
pub data Wins { any_place: Nat, last_place: Nat }

// Moves past a step, and returns what it wins.
pub fn Sweep.pass(edit self, step: Step) -> Wins {
  claim @totals == old @totals and @done == old @done + [step] and @places == old @places
  claim result.any_place.value()
    == worlds_below(@places, @totals, old @done, step.item) * step.shares.value()
  claim result.last_place.value()
    == worlds_with(@places - 1, @totals, old @done, step.item) * step.shares.value()
  claim @room.value() == old @room.value() - result.last_place.value()

  before = @splits[step.item]
  after = Split {
    passed: before.passed.add(step.shares),
    left: before.left.checked_sub(step.shares) else panic("an item's steps fit in its total"),
  }

  others = @counts.leaving_out(before)
  counts = others.including(after)
  one_place_left = others.count_for(@places - 1)
  with_room = room_among_others(@room, one_place_left, before)
  proof {
    taking_out(step.item, before, others, @counts, @totals, @done, others.kept.size)
    putting_back(step, after, others, counts, @totals, @done)
    none_above(@places - 1, @totals, @done, step.item)
    room_for_item(step.item, @places, @totals, @done)
    room_after(step, @places, @totals, @done)
    prove one_place_left.value() == worlds_with(@places - 1, @totals, @done, step.item)
    prove @room.value() + one_place_left.value() * before.passed.value()
      == worlds_below(@places, @totals, @done, step.item)
        * (before.passed.value() + before.left.value())
    prove with_room.value() == worlds_below(@places, @totals, @done, step.item)
  }

  wins = Wins { any_place: with_room.mul(step.shares), last_place: one_place_left.mul(step.shares) }
  @room = @room.checked_sub(wins.last_place) else panic("there's room wherever a step wins")
  @counts = counts
  @splits[step.item] = after
  @done = proof_only(@done + [step])
  wins
}

// Each world of the other items that has room is in `room` once for every share of this item,
// except where one of its passed shares took the one place that was left.
fn room_among_others(room: Nat, one_place_left: Nat, split: Split) -> Nat {
  claim every others: Int {
    if room.value() + one_place_left.value() * split.passed.value()
        == others * (split.passed.value() + split.left.value()) {
      result.value() == others
    }
  }

  with_any_share = room.add(one_place_left.mul(split.passed))
  division = with_any_share.div_rem(split.passed.add(split.left)) else panic("an item has shares")
  division.quotient
}

fn Counts.count_for(self, n: Int) -> Nat {
  if n < 0 or n > @highest { return Nat.zero() }
  @kept[if @is_from_top { @highest - n } else { n }]
}

fn Counts.including(self, split: Split) -> Counts {
  Counts {
    kept: with_item(@kept, @factor_for(split)),
    is_from_top: @is_from_top,
    highest: @highest + Int(not split.passed.is_zero()),
  }
}

fn Counts.leaving_out(self, split: Split) -> Counts {
  Counts {
    kept: without_item(@kept, @factor_for(split)),
    is_from_top: @is_from_top,
    highest: @highest - Int(not split.passed.is_zero()),
  }
}

// From the top down, an item's coefficients come in the other order, once it has two of them.
fn Counts.factor_for(self, split: Split) -> Split {
  if not @is_from_top or split.passed.is_zero() { return split }
  Split { passed: split.left, left: split.passed }
}

// Multiplies the counts by `left + passed * x`.
fn with_item(counts: [Nat], split: Split) -> List<Nat> {
  claim is_product(result, counts, split)

  var product = List<Nat>()
  for n, count in counts {
    invariant product.size == n and every i in 0..n { product[i].value() == term(i, counts, split) }

    if_left = count.mul(split.left)
    product.push(if n == 0 { if_left } else { if_left.add(counts[n - 1].mul(split.passed)) })
  }

  product
}

// Undoes `with_item`, for a split that has some shares left to divide by.
fn without_item(counts: [Nat], split: Split) -> List<Nat> {
  claim is_quotient(result, counts, split)

  var quotient = List<Nat>()
  for n, count in counts {
    if_passed = if n == 0 { Nat.zero() } else { quotient[n - 1].mul(split.passed) }
    if_left = count.checked_sub(if_passed) else panic("the counts include this item")
    division = if_left.div_rem(split.left) else panic("a step has at least one share")
    quotient.push(division.quotient)
  }

  quotient
}

// Out of all the `worlds`, item i wins a place in `wins[i]`, and a place stays empty in `unfilled`.
pub data Tally { worlds: Nat, wins: List<Nat>, unfilled: Nat }

pub fn Contest.tally(self) -> Tally {
  claim @is_valid() and @has_tally(result)

  var sweep = Sweep.new(@totals, @places), wins = List.filled(@totals.size, Nat.zero())
  for at, step in @steps {
    invariant sweep.totals == @totals and sweep.done == @steps[..at] and sweep.places == @places
    invariant wins.size == @totals.size
    invariant every item, won in wins {
      won.value() == wins_of(item, @totals, @steps[..at], @places)
    }

    invariant if @places == 1 {
      wins.sum(won => won.value()) + sweep.room.value() == product_of(@totals)
    }

    invariant if @places == 0 { wins.sum(won => won.value()) == 0 }

    wins[step.item] = wins[step.item].add(sweep.pass(step).any_place)
  }

  Tally { worlds: count_worlds(@totals), wins, unfilled: sweep.room }
}

pub spec fn Contest.has_tally(self, tally: Tally) -> Bool {
  tally.worlds.value() == product_of(@totals)
    and tally.wins.size == @totals.size
    and (every item, won in tally.wins { won.value() == wins_of(item, @totals, @steps, @places) })
    and tally.unfilled.value() == worlds_below(@places, @totals, @steps, nobody)
    // No world is lost or counted twice: one item is nearest in it, or else it's empty.
    and (@places != 1 or tally.is_whole())
    and (@places != 0 or tally.wins.sum(won => won.value()) + tally.unfilled.value() == 0)
}

fn count_worlds(totals: [Nat]) -> Nat {
  claim result.value() == product_of(totals)

  var product = Nat.from_u64(1)
  for total in totals { product = product.mul(total) }

  product
}
