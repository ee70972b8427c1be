// Why an item's gain is at most twice its own doubt.
//
// `of_measuring` moves the measured item outward. Each win that another item takes on the way is
// one that the measured item loses, so the others' variances together never grow faster than its
// own.

part of gain

spec fn Spread.scaled_variance(self, total: Int) -> Int {
  @squares.value() * total - @sum.value() * @sum.value()
}

spec fn Spread.is_raised(self, before: Spread, level: Int, rise: Int, shares: Int) -> Bool {
  @sum.value() == before.sum.value() + rise * shares
    and @squares.value() == before.squares.value() + rise * shares * (2 * level + rise)
}

// The variables of `of_measuring`, when it has passed `at` of the steps.
spec data Measuring {
  contest: Contest,
  measured: Size,
  at: Int,
  others: Sweep,
  farther: Nat,
  spreads: List<Spread>,
  narrow_wins: List<Nat>,
}

// The loop's invariant. No rival climbs by more than the measured item falls.
spec fn Measuring.is_sound(self) -> Bool {
  opaque

  own = @own()
  worlds = product_of(@others.totals)
  @has_sizes()
    and leaves_out(@measured, @others.totals, @others.done, @contest, @at)
    and own.farther == own.total - shares_of(@measured, @contest.steps[..@at]) <= own.total
    and own.sum == wins_of(@measured, @contest.totals, @contest.steps[..@at], @contest.places)
    and own.level <= worlds
    and own.squares <= worlds * own.sum
    and own.fall() >= 0
    and (every item in 0..@spreads.size { item == @measured or 0 <= @climb(item) <= own.fall() })
    and @rivals_variance() <= own.variance()
    and if @contest.places >= @contest.totals.size {
      own.level == worlds and own.squares == worlds * own.sum and @rivals_variance() == 0
    } else {
      true
    }
}

spec fn Measuring.has_sizes(self) -> Bool {
  @measured < @contest.totals.size == @spreads.size
    and @spreads.size == @narrow_wins.size
    and @others.places == @contest.places
}

spec fn Measuring.total(self) -> Int { @contest.totals.get(@measured)?.value() else 0 }

spec fn Measuring.gain(self) -> Int { variances_of(@spreads, @total()) }

spec fn variances_of(spreads: [Spread], total: Int) -> Int {
  spreads.sum(spread => spread.scaled_variance(total))
}

spec fn Measuring.rivals_variance(self) -> Int {
  @gain() - (@spreads.get(@measured)?.scaled_variance(@total()) else 0)
}

// How many more wins another item has now than it had with the measured item's nearer shares.
spec fn Measuring.climb(self, item: Int) -> Int {
  @total() * (@narrow_wins.get(item)?.value() else 0) - (@spreads.get(item)?.sum.value() else 0)
}

spec fn Measuring.own(self) -> Own {
  Own {
    sum: @spreads.get(@measured)?.sum.value() else 0,
    squares: @spreads.get(@measured)?.squares.value() else 0,
    total: @total(),
    farther: @farther.value(),
    level: @others.room.value(),
  }
}

proof fn Measuring.starting(self) {
  require @has_sizes(), @at == 0, @farther.value() == @total()
  require is_without(@measured, @others.totals, @contest.totals), @others.done.size == 0
  require every spread in @spreads { spread.sum.value() == 0 and spread.squares.value() == 0 }
  require every won in @narrow_wins { won.value() == 0 }
  claim @is_sound()

  room_at_the_start(@contest.places, @others.totals)
}

// The loop keeps its invariant at one of the measured item's own steps.
proof fn Measuring.passing_own(self, next: Measuring) {
  require @is_sound(), @has_sizes(), 0 <= @at < @contest.steps.size, next.has_sizes()

  spec step = @contest.steps[@at]

  require step.item == @measured, next.farther.value() == @farther.value() - step.shares.value()
  require identical(next, Measuring {
    ..self,
    at: @at + 1,
    farther: next.farther,
    spreads: next.spreads,
  })

  require next.spreads == @spreads.with_item_at(step.item, next.spreads[step.item])
  require next.spreads[step.item].is_raised(
    @spreads[step.item],
    0,
    @own().level,
    step.shares.value(),
  )

  claim next.is_sound()

  unfold @is_sound()
  same_without(
    @measured, @others.totals, @others.done, @contest, @at, @spreads.size, @contest.places,
  )
  own_step(@own(), next.own(), step.shares.value())
  prove next.rivals_variance() == @rivals_variance()
}

// It does at another item's step too, which takes `rise` wins from the measured item. They're all
// `counted` if that item is listed, and otherwise none are.
proof fn Measuring.passing_rival(self, next: Measuring, rise: Int, counted: Int) {
  require @is_sound(), @has_sizes(), 0 <= @at < @contest.steps.size, next.has_sizes()

  spec step = @contest.steps[@at]
  spec totals = @others.totals

  require step.item != @measured,
    step.item < @spreads.size,
    rise >= 0,
    counted == rise or counted == 0
  require identical(next, Measuring {
    ..self,
    at: @at + 1,
    others: next.others,
    spreads: next.spreads,
    narrow_wins: next.narrow_wins,
  })

  require next.others.totals == totals, next.others.done == @others.done + [step]
  require rise
    == worlds_with(@contest.places - 1, totals, @others.done, step.item) * step.shares.value()
  require next.spreads == @spreads.with_item_at(step.item, next.spreads[step.item])
  require next.narrow_wins == @narrow_wins.with_item_at(step.item, next.narrow_wins[step.item])
  require next.spreads[step.item].is_raised(
    @spreads[step.item],
    @narrow_wins[step.item].value(),
    counted,
    @farther.value(),
  )
  require next.narrow_wins[step.item].value() == @narrow_wins[step.item].value() + counted

  claim next.is_sound()

  room_after(step, @contest.places, totals, @others.done)
  rival_step(@own(), next.own(), rise, @climb(step.item))
  prove leaves_out(@measured, totals, next.others.done, @contest, next.at)
  prove next.spreads[step.item].scaled_variance(@total())
    == @spreads[step.item].scaled_variance(@total()) + growth(@own(), @climb(step.item), counted)
  prove next.rivals_variance() == @rivals_variance() + growth(@own(), @climb(step.item), counted)
  prove next.climb(step.item)
    == @climb(step.item) + if counted == 0 { 0 } else { next.own().fall() - @own().fall() }
  if @contest.places >= totals.size {
    same_without(
      @measured, totals, next.others.done, @contest, next.at, totals.size, @contest.places,
    )
    room_in_every_world(
      @measured,
      totals,
      @contest.totals,
      @contest.steps[..next.at],
      totals.size,
      @contest.places,
    )
    prove rise == 0
  }
}

proof fn Measuring.finishing(self) {
  require @is_sound(), @contest.is_valid(), @at == @contest.steps.size or @farther.value() == 0
  claim fits_doubt(@gain(), @measured, true, @contest)
  claim fits_doubt(@rivals_variance(), @measured, false, @contest)

  unfold @is_sound()
  no_later_wins(@measured, @contest, @at, @contest.steps.size)
  worlds_without(@measured, @others.totals, @contest.totals, @spreads.size)
  prove @own().sum == wins_of(@measured, @contest.totals, @contest.steps, @contest.places)
  last_step(@own(), product_of(@others.totals))
}

// With a place for everyone, an item that's already known has no doubt.
proof fn known_item(measured: Int, contest: Contest) {
  require contest.is_valid(), 0 <= measured < contest.totals.size
  require any step in contest.steps {
    step.item == measured and step.shares == contest.totals[measured]
  }

  claim fits_doubt(0, measured, true, contest)

  if contest.places >= contest.totals.size {
    spec totals = contest.totals.with_item_at(measured, Nat.from_u64(1))
    wins_by_existing(measured, totals, contest.totals, contest.steps, contest.places)
    worlds_without(measured, totals, contest.totals, totals.size)
  }
}

// The measured item's own spread, partway out. It has `farther` of its `total` shares to come, and
// one of those would now win in `level` worlds of the other items.
spec data Own { sum: Int, squares: Int, total: Int, farther: Int, level: Int }

// Its variance, if all the shares to come were to win as often as one would now.
spec fn Own.variance(self) -> Int {
  sum = @sum + @farther * @level
  (@squares + @farther * @level * @level) * @total - sum * sum
}

// How many more wins its nearer shares had than they would have now.
spec fn Own.fall(self) -> Int { @sum - (@total - @farther) * @level }

// What a variance grows by, when the shares to come move `rise` further from the nearer ones.
spec fn growth(own: Own, gap: Int, rise: Int) -> Int {
  rise * own.farther * (2 * gap + rise * (own.total - own.farther))
}

proof fn own_step(before: Own, after: Own, shares: Int) {
  require after == Own {
    ..before,
    sum: before.sum + before.level * shares,
    squares: before.squares + before.level * shares * before.level,
    farther: before.farther - shares,
  }

  claim after.variance() == before.variance() and after.fall() == before.fall()
}

proof fn rival_step(before: Own, after: Own, rise: Int, gap: Int) {
  require after == Own { ..before, level: before.level - rise }
  require 0 <= before.farther <= before.total, rise >= 0, 0 <= gap <= before.fall()
  claim 0 <= growth(before, gap, rise) <= after.variance() - before.variance()
  claim after.fall() == before.fall() + rise * (before.total - before.farther) >= before.fall()

  prove after.variance() - before.variance() == growth(before, before.fall(), rise)
}

// The shares that are left at the end win nothing, which can only add to the variance.
proof fn last_step(own: Own, worlds: Int) {
  spec variance = own.squares * own.total - own.sum * own.sum

  require 0 <= own.farther <= own.total, own.level >= 0, own.fall() >= 0
  require own.squares <= worlds * own.sum

  claim own.variance() <= variance <= own.sum * (worlds * own.total - own.sum)

  // It's as if one more rival took all the wins that are left.
  rival_step(own, Own { ..own, level: 0 }, own.level, 0)
}

// To give an item one share and no step is the same as to leave it out.
proof fn same_without(
  measured: Int,
  totals: [Nat],
  steps: [Step],
  contest: Contest,
  at: Int,
  n: Int,
  capacity: Int,
) {
  require leaves_out(measured, totals, steps, contest, at), 0 <= n <= totals.size
  claim worlds_below(capacity, totals[..n], steps, nobody)
    == worlds_below(capacity, contest.totals[..n], contest.steps[..at], measured)

  split_on_last(capacity, totals[..n], steps, nobody)
  split_on_last(capacity, contest.totals[..n], contest.steps[..at], measured)
  if n > 0 {
    same_without(measured, totals, steps, contest, at, n - 1, capacity)
    same_without(measured, totals, steps, contest, at, n - 1, capacity - 1)
  }
}

proof fn worlds_without(measured: Int, totals: [Nat], all: [Nat], n: Int) {
  require is_without(measured, totals, all), 0 <= n <= totals.size
  claim product_of(all[..n])
    == product_of(totals[..n]) * if measured < n { all[measured].value() } else { 1 }

  if n > 0 { worlds_without(measured, totals, all, n - 1) }
}

proof fn room_in_every_world(
  measured: Int,
  totals: [Nat],
  all: [Nat],
  steps: [Step],
  n: Int,
  capacity: Int,
) {
  require is_without(measured, totals, all), 0 <= n <= totals.size, n - Int(measured < n) < capacity
  claim worlds_below(capacity, all[..n], steps, measured) == product_of(totals[..n])

  split_on_last(capacity, all[..n], steps, measured)
  if n > 0 {
    room_in_every_world(measured, totals, all, steps, n - 1, capacity)
    if n - 1 != measured {
      room_in_every_world(measured, totals, all, steps, n - 1, capacity - 1)
    }
  }
}

// With a place for everyone, each share of a step wins in every world of the other items.
proof fn wins_by_existing(measured: Int, totals: [Nat], all: [Nat], steps: [Step], places: Int) {
  require is_without(measured, totals, all), places >= all.size
  claim wins_of(measured, all, steps, places) == shares_of(measured, steps) * product_of(totals)

  if steps.size > 0 {
    wins_by_existing(measured, totals, all, steps[..steps.size - 1], places)
    room_in_every_world(measured, totals, all, steps[..steps.size - 1], all.size, places)
  }
}

// An item has no more wins once all of its shares are passed.
proof fn no_later_wins(item: Int, contest: Contest, from: Int, to: Int) {
  require 0 <= from <= to <= contest.steps.size
  claim shares_of(item, contest.steps[..from]) <= shares_of(item, contest.steps[..to])
  claim if shares_of(item, contest.steps[..from]) == shares_of(item, contest.steps[..to]) {
    wins_of(item, contest.totals, contest.steps[..from], contest.places)
      == wins_of(item, contest.totals, contest.steps[..to], contest.places)
  }

  if from < to { no_later_wins(item, contest, from, to - 1) }
}

// An entrant's own doubt, as the tally has it.
spec fn doubt_in(tally: Tally, entrant: Int) -> Int {
  wins = tally.wins.get(entrant)?.value() else 0
  wins * (tally.worlds.value() - wins)
}

// The doubt falls along with the rarer of an entrant's two outcomes.
proof fn falling_doubt(order: [Size], rarer: [Nat], tally: Tally) {
  require rarer.size == tally.wins.size, every entrant in order { entrant < rarer.size }
  require every entrant, won in tally.wins {
    rarer[entrant].value() == min(won.value(), tally.worlds.value() - won.value())
  }

  require every j in 0..order.size {
    every i in 0..j { rarer[order[j]].value() <= rarer[order[i]].value() }
  }

  claim every j in 0..order.size {
    every i in 0..j { 0 <= doubt_in(tally, order[j]) <= doubt_in(tally, order[i]) }
  }
}
