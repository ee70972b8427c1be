// Why an unlisted item has the same gain whether it's worked out alone or with others.
//
// Its gain is the sum of its *sways* over the listed items. A sway is the variance of that item's
// wins over the measured item's outcomes. Only the narrow wins vary, and each of those counts for
// the measured item's shares that are farther away.

part of gain

spec fn are_unlisted_gains(gains: Map<Size, Nat>, contest: Contest, is_listed: [Bool]) -> Bool {
  every entrant, gain in gains {
    is_listed.get(entrant) == false
      and gain.value() == total_sway(contest, is_listed, entrant, is_listed.size)
  }
}

// The measured item's sways over those of the first n entrants that are listed.
spec fn total_sway(contest: Contest, is_listed: [Bool], measured: Int, n: Int) -> Int {
  if n <= 0 { return 0 }
  total_sway(contest, is_listed, measured, n - 1)
    + if is_listed.get(n - 1) == true { sway(contest, n - 1, measured) } else { 0 }
}

spec fn sway(contest: Contest, watched: Int, measured: Int) -> Int {
  sums = sums_at(contest, watched, measured, contest.steps.size)
  sums.squares * contest.shares_left(measured, 0) - sums.sum * sums.sum
}

// Narrow wins, and their squares, added up over the measured item's shares.
spec data Sums { sum: Int, squares: Int }

// Counts the narrow wins in the first `at` steps.
spec fn sums_at(contest: Contest, watched: Int, measured: Int, at: Int) -> Sums {
  if at <= 0 { return Sums { sum: 0, squares: 0 } }

  before = sums_at(contest, watched, measured, at - 1)
  level = contest.narrow_wins(watched, measured, at - 1)
  rise = contest.narrow_wins(watched, measured, at) - level
  farther = contest.shares_left(measured, at - 1)
  Sums {
    sum: before.sum + rise * farther,
    squares: before.squares + rise * farther * (2 * level + rise),
  }
}

spec fn Spread.sums(self) -> Sums { Sums { sum: @sum.value(), squares: @squares.value() } }

// What the sums are once this many more shares have `level` narrow wins.
spec fn Sums.with_shares(self, shares: Int, level: Int) -> Sums {
  Sums { sum: @sum + shares * level, squares: @squares + shares * level * level }
}

// The second invariant of `of_measuring`'s loop. Each listed rival's spread has its sums so far.
spec fn Measuring.has_sways(self, is_listed: [Bool]) -> Bool {
  opaque

  is_listed.size == @spreads.size
    and @narrow_wins.size == @spreads.size
    and every item, spread in @spreads {
      item == @measured
        or if is_listed[item] {
          spread.sums() == sums_at(@contest, item, @measured, @at)
            and @narrow_wins[item].value() == @contest.narrow_wins(item, @measured, @at)
        } else {
          spread.sums() == Sums { sum: 0, squares: 0 }
        }
    }
}

// That loop keeps it at any step.
proof fn Measuring.swaying(self, next: Measuring, is_listed: [Bool]) {
  require @is_sound(),
    @has_sways(is_listed),
    @has_sizes(),
    next.has_sizes(),
    is_listed.size == @spreads.size
  require 0 <= @at < @contest.steps.size, next.at == @at + 1
  require next.contest == @contest, next.measured == @measured

  spec step = @contest.steps[@at]

  require step.item < @spreads.size

  spec rise =
    worlds_with(@contest.places - 1, @others.totals, @others.done, step.item) * step.shares.value()

  require next.spreads == @spreads.with_item_at(step.item, next.spreads[step.item])
  require next.narrow_wins == @narrow_wins.with_item_at(step.item, next.narrow_wins[step.item])
  require step.item == @measured
    or if is_listed[step.item] {
      next.spreads[step.item].is_raised(
        @spreads[step.item],
        @narrow_wins[step.item].value(),
        rise,
        @farther.value(),
      ) and next.narrow_wins[step.item].value() == @narrow_wins[step.item].value() + rise
    } else {
      next.spreads[step.item] == @spreads[step.item]
    }

  claim next.has_sways(is_listed)

  prove leaves_out(@measured, @others.totals, @others.done, @contest, @at)
    and @farther.value() == @contest.shares_left(@measured, @at)

  either_order(
    @measured,
    step.item,
    @others.totals,
    @others.done,
    @contest,
    @at,
    @spreads.size,
    @contest.places - 1,
  )
  prove every item in 0..@spreads.size {
    @contest.narrow_wins(item, @measured, next.at)
      == @contest.narrow_wins(item, @measured, @at) + if item == step.item { rise } else { 0 }
  }

  prove if step.item != @measured and is_listed[step.item] {
    next.spreads[step.item].sums() == sums_at(@contest, step.item, @measured, next.at)
  }
}

// When it ends, the variances of the first n rivals add up to their sways.
proof fn Measuring.swayed(self, is_listed: [Bool], n: Int) {
  require @is_sound(), @has_sways(is_listed), @has_sizes(), @contest.is_valid()
  require @at == @contest.steps.size or @farther.value() == 0
  require 0 <= n <= @spreads.size, is_listed.get(@measured) == false
  claim variances_of(@spreads[..n], @total())
      - (if @measured < n { @spreads[@measured].scaled_variance(@total()) } else { 0 })
    == total_sway(@contest, is_listed, @measured, n)

  if n > 0 {
    @swayed(is_listed, n - 1)

    if @at < @contest.steps.size {
      all_nearer(@contest, n - 1, @measured, @at, @contest.steps.size)
    }

    prove n - 1 == @measured
      or @spreads[n - 1].scaled_variance(@total())
        == if is_listed[n - 1] { sway(@contest, n - 1, @measured) } else { 0 }
  }
}

// The sums stop growing once all of the measured item's shares are passed.
proof fn all_nearer(contest: Contest, watched: Int, measured: Int, from: Int, to: Int) {
  require contest.is_valid(), 0 <= measured < contest.totals.size
  require 0 <= from <= to <= contest.steps.size, contest.shares_left(measured, from) == 0
  claim sums_at(contest, watched, measured, to) == sums_at(contest, watched, measured, from)

  if from < to { all_nearer(contest, watched, measured, from, to - 1) }
}

// Until any of its shares is passed, they all have the same narrow wins.
proof fn all_farther(contest: Contest, watched: Int, measured: Int, at: Int) {
  require 0 <= at <= contest.steps.size, shares_of(measured, contest.steps[..at]) == 0
  claim sums_at(contest, watched, measured, at) == Sums { sum: 0, squares: 0 }.with_shares(
    contest.shares_left(measured, 0),
    contest.narrow_wins(watched, measured, at),
  )

  if at > 0 { all_farther(contest, watched, measured, at - 1) }
}

// An item that has all its shares in one step sways nobody.
proof fn no_sway(contest: Contest, is_listed: [Bool], measured: Int, at: Int, n: Int) {
  require contest.is_valid(), 0 <= measured < contest.totals.size, 0 <= at < contest.steps.size
  require contest.steps[at].item == measured, contest.steps[at].shares == contest.totals[measured]
  require is_listed.get(measured) == false
  claim total_sway(contest, is_listed, measured, n) == 0

  if n > 0 {
    no_sway(contest, is_listed, measured, at, n - 1)
    if n - 1 != measured {
      no_later_wins(measured, contest, 0, at)
      all_farther(contest, n - 1, measured, at)
      all_nearer(contest, n - 1, measured, at + 1, contest.steps.size)
      prove sums_at(contest, n - 1, measured, at + 1) == sums_at(contest, n - 1, measured, at)
    }
  }
}

// The invariant of `variances_for`. A spread lacks just the shares that haven't been passed.
spec fn Spread.is_behind(self, contest: Contest, watched: Int, measured: Int, at: Int) -> Bool {
  opaque

  sums_at(contest, watched, measured, at) == @sums()
    .with_shares(contest.shares_left(measured, at), contest.narrow_wins(watched, measured, at))
}

proof fn Spread.keeping_up(
  self,
  next: Spread,
  contest: Contest,
  watched: Int,
  measured: Int,
  at: Int,
) {
  require 0 <= at < contest.steps.size,
    watched != measured,
    @is_behind(contest, watched, measured, at)

  spec step = contest.steps[at]
  spec level = contest.narrow_wins(watched, measured, at)

  require if step.item == measured {
    next.is_raised(self, 0, level, step.shares.value())
  } else {
    next == self
  }

  claim next.is_behind(contest, watched, measured, at + 1)

  unfold @is_behind(contest, watched, measured, at)
  prove contest.shares_left(measured, at + 1)
    == contest.shares_left(measured, at)
      - if step.item == measured { step.shares.value() } else { 0 }
}
