// What a lookout's numbers mean, and the lemmas that tie them to that. None of this is compiled.

part of sweep

// The watched item's narrow wins over the rival, in the first `at` steps.
pub spec fn Contest.narrow_wins(self, watched: Int, rival: Int, at: Int) -> Int {
  @arrivals(@places - 1, watched, rival, at)
}

// The number of worlds in which the watched item is at one of the first `at` steps, with exactly n
// items ahead of it. The rival has no part in the worlds, and may be `nobody`.
pub spec fn Contest.arrivals(self, n: Int, watched: Int, rival: Int, at: Int) -> Int {
  step = @steps.get(at - 1) else return 0
  here = step.shares.value() * worlds_without_two(n, @totals, @steps[..at - 1], watched, rival)
  @arrivals(n, watched, rival, at - 1) + if step.item == watched { here } else { 0 }
}

// The same as `worlds_with`, but two items have no part in the worlds.
pub spec fn worlds_without_two(n: Int, totals: [Nat], steps: [Step], a: Int, b: Int) -> Int {
  if n < 0 { return 0 }
  if totals.size == 0 { return Int(n == 0) }

  item = totals.size - 1
  if item == a or item == b { return worlds_without_two(n, totals[..item], steps, a, b) }

  passed = shares_of(item, steps)
  (totals[item].value() - passed) * worlds_without_two(n, totals[..item], steps, a, b)
    + passed * worlds_without_two(n - 1, totals[..item], steps, a, b)
}

// `totals` and `steps` are the contest's up to this step, but one item has one share, and
// no step.
pub spec fn leaves_out(
  left_out: Int,
  totals: [Nat],
  steps: [Step],
  contest: Contest,
  at: Int,
) -> Bool {
  0 <= at <= contest.steps.size
    and is_without(left_out, totals, contest.totals)
    and every item in 0..totals.size {
      shares_of(item, steps)
        == if item == left_out { 0 } else { shares_of(item, contest.steps[..at]) }
    }
}

// `totals` is the same as `all`, but one item has one share.
pub spec fn is_without(left_out: Int, totals: [Nat], all: [Nat]) -> Bool {
  0 <= left_out < totals.size and totals.size == all.size and every item, total in totals {
    total.value() == if item == left_out { 1 } else { all[item].value() }
  }
}

// The shares that an item has in none of the first `at` steps.
pub spec fn Contest.shares_left(self, item: Int, at: Int) -> Int {
  (@totals.get(item)?.value() else 0) - shares_of(item, @steps[..max(0, min(at, @steps.size))])
}

// The lookout's numbers are right for the steps that it has passed.
pub spec fn Lookout.is_sound(self) -> Bool {
  opaque

  count = @contest.totals.size
  leaves_out(@watched, @others.totals, @others.done, @contest, @passed)
    and @others.places == @contest.places
    and @arrivals.value.are_arrivals(@contest, @watched, @passed)
    and @seen.size == count
    and @seen_at.size == count
    and @narrow_wins.size == count
    and every rival in 0..count {
      rival == @watched
        or (@seen[rival].value.is_like(@arrivals.value)
          and @seen[rival].value.are_arrivals(@contest, @watched, @seen_at[rival])
          and @narrow_wins[rival].value() == @contest.narrow_wins(@watched, rival, @seen_at[rival])
          and @contest.is_steady(@watched, rival, @seen_at[rival], @passed))
    }
}

spec fn Counts.is_sum_of(self, before: Counts, other: Counts, shares: Int) -> Bool {
  @is_like(before) and every at, count in @kept {
    other.has_count_for(@number_at(at))
      and count.value() == before.kept[at].value() + other.count_of(@number_at(at)) * shares
  }
}

// Whether the count for n is either kept or known to be 0.
spec fn Counts.has_count_for(self, n: Int) -> Bool {
  n < 0 or n > @highest or @number_at(n) < @kept.size
}

spec fn Counts.count_of(self, n: Int) -> Int {
  if n < 0 or n > @highest { 0 } else { count_at(@number_at(n), @kept) }
}

spec fn Counts.is_like(self, other: Counts) -> Bool {
  @kept.size == other.kept.size and @is_from_top == other.is_from_top and @highest == other.highest
}

spec fn Counts.are_arrivals(self, contest: Contest, watched: Int, at: Int) -> Bool {
  @highest == contest.totals.size - 1 and every i, count in @kept {
    count.value() == contest.arrivals(@number_at(i), watched, nobody, at)
  }
}

// At each of the watched item's steps in `from..to`, the rival has passed as much as it has at
// `to`.
spec fn Contest.is_steady(self, watched: Int, rival: Int, from: Int, to: Int) -> Bool {
  0 <= from <= to <= @steps.size and every at in from..to {
    @steps[at].item != watched or shares_of(rival, @steps[..at]) == shares_of(rival, @steps[..to])
  }
}

spec fn Contest.arrivals_in(self, n: Int, watched: Int, rival: Int, from: Int, to: Int) -> Int {
  @arrivals(n, watched, rival, to) - @arrivals(n, watched, rival, from)
}

// To sweep without one item and leave out another is to leave out both, in either order.
pub proof fn either_order(
  a: Int,
  b: Int,
  totals: [Nat],
  steps: [Step],
  contest: Contest,
  at: Int,
  size: Int,
  n: Int,
) {
  spec count = worlds_with(n, totals[..size], steps, b)

  require leaves_out(a, totals, steps, contest, at), 0 <= size <= totals.size

  claim count == worlds_without_two(n, contest.totals[..size], contest.steps[..at], a, b)
  claim count == worlds_without_two(n, contest.totals[..size], contest.steps[..at], b, a)

  if size > 0 {
    either_order(a, b, totals, steps, contest, at, size - 1, n)
    either_order(a, b, totals, steps, contest, at, size - 1, n - 1)
  }
}

proof fn factor_out_rival(n: Int, totals: [Nat], steps: [Step], watched: Int, rival: Int) {
  spec others = worlds_without_two(n, totals, steps, watched, rival)

  require rival >= 0, rival != watched

  claim worlds_without_two(n, totals, steps, watched, nobody)
    == if rival >= totals.size {
      others
    } else {
      (totals[rival].value() - shares_of(rival, steps)) * others
        + shares_of(rival, steps) * worlds_without_two(n - 1, totals, steps, watched, rival)
    }

  if totals.size > 0 {
    factor_out_rival(n, totals[..totals.size - 1], steps, watched, rival)
    factor_out_rival(n - 1, totals[..totals.size - 1], steps, watched, rival)
  }
}

proof fn none_above_the_rest(n: Int, totals: [Nat], steps: [Step], a: Int, b: Int) {
  require a >= 0, b >= 0, a != b, n > totals.size - Int(a < totals.size) - Int(b < totals.size)
  claim worlds_without_two(n, totals, steps, a, b) == 0

  if totals.size > 0 {
    none_above_the_rest(n, totals[..totals.size - 1], steps, a, b)
    if totals.size - 1 != a and totals.size - 1 != b {
      none_above_the_rest(n - 1, totals[..totals.size - 1], steps, a, b)
    }
  }
}

spec fn Contest.has_pair(self, watched: Int, rival: Int) -> Bool {
  0 <= watched < @totals.size and 0 <= rival < @totals.size and watched != rival
}

proof fn no_arrivals(contest: Contest, n: Int, watched: Int, rival: Int, at: Int) {
  require contest.has_pair(watched, rival), n < 0 or n > contest.totals.size - 2
  require 0 <= at <= contest.steps.size
  claim contest.arrivals(n, watched, rival, at) == 0

  if at > 0 {
    no_arrivals(contest, n, watched, rival, at - 1)
    if n >= 0 {
      none_above_the_rest(n, contest.totals, contest.steps[..at - 1], watched, rival)
    }
  }
}

// While a rival is steady, its factor is common to all the arrivals, and so to their sum.
proof fn common_factor(
  contest: Contest,
  n: Int,
  watched: Int,
  rival: Int,
  split: Split,
  from: Int,
  at: Int,
  to: Int,
) {
  require contest.has_pair(watched, rival), contest.is_steady(watched, rival, from, to)
  require is_split_of(split, rival, contest.totals, contest.steps[..to]), from <= at <= to
  claim contest.arrivals_in(n, watched, nobody, from, at)
    == split.left.value() * contest.arrivals_in(n, watched, rival, from, at)
      + split.passed.value() * contest.arrivals_in(n - 1, watched, rival, from, at)

  if from < at {
    common_factor(contest, n, watched, rival, split, from, at - 1, to)
    factor_out_rival(n, contest.totals, contest.steps[..at - 1], watched, rival)
  }
}

// Every division is exact, so the quotient has the arrivals without the rival.
proof fn dividing(
  contest: Contest,
  watched: Int,
  rival: Int,
  split: Split,
  from: Int,
  to: Int,
  sum: Counts,
  quotient: Counts,
  size: Int,
) {
  require contest.has_pair(watched, rival), contest.is_steady(watched, rival, from, to)
  require is_split_of(split, rival, contest.totals, contest.steps[..to])
  require sum.highest == contest.totals.size - 1,
    every i, count in sum.kept {
      count.value() == contest.arrivals_in(sum.number_at(i), watched, nobody, from, to)
    }

  require quotient.is_from_top == sum.is_from_top, 0 <= size <= quotient.kept.size
  require quotient.highest == sum.highest - Int(split.passed.value() != 0)
  require is_quotient(quotient.kept, sum.kept, quotient.factor_for(split))
  claim every i in 0..size {
    quotient.kept[i].value() == contest.arrivals_in(quotient.number_at(i), watched, rival, from, to)
  }

  if size > 0 {
    spec i = size - 1
    spec factor = quotient.factor_for(split)
    spec wanted = contest.arrivals_in(quotient.number_at(i), watched, rival, from, to)
    dividing(contest, watched, rival, split, from, to, sum, quotient, i)
    common_factor(contest, sum.number_at(i), watched, rival, split, from, to, to)
    no_arrivals(contest, quotient.number_at(-1), watched, rival, from)
    prove sum.kept[i].value() - count_at(i - 1, quotient.kept) * factor.passed.value()
      == factor.left.value() * wanted
    prove quotient.kept[i].value() == wanted
  }
}

// The arrivals that a rival hasn't seen give its new narrow wins.
proof fn Lookout.catching_up(self, rival: Int, lately: Counts, without_rival: Counts, wins: Int) {
  spec last = @contest.places - 1

  require @is_sound(), 0 <= rival < @others.splits.size, rival < @seen.size, rival != @watched

  spec split = @others.splits[rival]

  require lately.is_like(@arrivals.value),
    every at, count in lately.kept {
      count.value() == @arrivals.value.kept[at].value() - count_at(at, @seen[rival].value.kept)
    }

  require without_rival.is_from_top == lately.is_from_top
  require without_rival.highest == lately.highest - Int(split.passed.value() != 0)
  require is_quotient(without_rival.kept, lately.kept, without_rival.factor_for(split))
  require without_rival.has_count_for(@others.places - 1),
    wins == without_rival.count_of(@others.places - 1)

  claim count_at(rival, @narrow_wins) + wins == @contest.narrow_wins(@watched, rival, @passed)

  unfold @is_sound()
  spec from = @seen_at[rival]
  dividing(@contest, @watched, rival, split, from, @passed, lately, without_rival, lately.kept.size)
  if last < 0 or last > without_rival.highest {
    no_arrivals(@contest, last, @watched, rival, from)
    no_arrivals(@contest, last, @watched, rival, @passed)
  } else {
    prove without_rival.number_at(without_rival.number_at(last)) == last
  }

  prove wins == @contest.arrivals_in(last, @watched, rival, from, @passed)
}

// The lookout stays sound at one of the watched item's steps.
proof fn Lookout.arriving(self, next: Lookout, step: Step) {
  require @is_sound(), @contest.steps.get(@passed) == step, step.item == @watched
  require identical(next, Lookout { ..self, arrivals: next.arrivals, passed: next.passed })
  require next.passed == @passed + 1
  require next.arrivals.value.is_sum_of(@arrivals.value, @others.counts, step.shares.value())
  claim next.is_sound()

  prove every at, count in next.arrivals.value.kept {
    count.value() == @contest.arrivals(@arrivals.value.number_at(at), @watched, nobody, next.passed)
  } by {
    spec n = @arrivals.value.number_at(at)
    none_above(n, @others.totals, @others.done, nobody)
    prove @others.counts.count_of(n) == worlds_with(n, @others.totals, @others.done, nobody)
    either_order(
      @watched, nobody, @others.totals, @others.done, @contest, @passed, @others.totals.size, n,
    )
  }

  prove leaves_out(@watched, @others.totals, @others.done, @contest, next.passed)
}

// It does at the step of a rival that has caught up, too.
proof fn Lookout.passing_rival(self, next: Lookout, step: Step) {
  require @is_sound(), @contest.steps.get(@passed) == step, step.item != @watched
  require @seen_at.get(step.item) == @passed, next.passed == @passed + 1
  require identical(next, Lookout { ..self, others: next.others, passed: next.passed })
  require next.others.totals == @others.totals, next.others.places == @others.places
  require next.others.done == @others.done + [step]
  claim next.is_sound()

  unfold @is_sound()
  prove leaves_out(@watched, next.others.totals, next.others.done, @contest, next.passed)
}
