// How much there is to gain by measuring an item exactly.
//
// The *doubt* is the sum of p * (1 - p) over the chances of the *listed* items, which in a ranking
// are all of them. A measurement moves each chance up or down, and the doubt that it's expected to
// remove is the sum of their variances over its outcomes. Every gain here is multiplied by the
// square of the number of worlds, which makes it a whole number.

part gain_proofs, sway_proofs

import big { Nat }
import ./sweep {
  Contest, Lookout, Step, Sweep, Tally, either_order, is_without, leaves_out, nobody, product_of,
  room_after, room_at_the_start, shares_of, split_on_last, wins_of, worlds_below, worlds_with,
}

pub data Best { entrant: Size, gain: Nat }

// Returns the entrant with the most gain, or the first of them if they tie. The most doubtful are
// tried first, so the rest seldom need a sweep.
pub fn find_best(contest: Contest, is_listed: [Bool], tally: Tally) -> Best? {
  require is_listed.size == contest.totals.size
  proved require contest.is_valid() and contest.has_tally(tally)

  claim (result is none) == (is_listed.size == 0)
  claim if result is some(best) { best.entrant < is_listed.size }
  claim if result is some(best) {
    every entrant in 0..is_listed.size {
      if of_measuring(contest, is_listed, Size(entrant)) returns gain {
        best.holds_against(entrant, gain.value())
      }
    }
  }

  by_doubt = most_doubtful_first(tally)
  first = try by_doubt.first()
  var best = Best { entrant: first, gain: of_measuring(contest, is_listed, first) }
  var sharing = Sharing(is_listed)
  for tried in 1..by_doubt.size {
    invariant by_doubt[..tried].has(best.entrant)
      and are_unlisted_gains(sharing.gains, contest, is_listed)
    invariant every i in 0..tried {
      if of_measuring(contest, is_listed, by_doubt[i]) returns gain {
        best.holds_against(by_doubt[i], gain.value())
      }
    }

    entrant = by_doubt[tried]
    if best.is_safe_from(entrant, tally) { break }
    if sharing.is_due(tried) {
      sharing.sweep_for(contest, is_listed, best.threats_among(by_doubt[tried..], tally))
    }

    gain = sharing.gains.get(entrant) else of_measuring(contest, is_listed, entrant)
    rival = Best { entrant, gain }
    if rival.beats(best) { best = rival }
  }

  best
}

fn most_doubtful_first(tally: Tally) -> List<Size> {
  claim is_permutation(result, range_list(0, tally.wins.size))
  claim every j in 0..result.size {
    every i in 0..j {
      0 <= doubt_in(tally, result[j]) <= doubt_in(tally, result[i])
    }
  }

  rarer = tally.wins.map(wins => rarer_outcome(wins, tally.worlds))
  var by_doubt = List.filled_by(rarer.size, entrant => Size(entrant))
  by_doubt.sort_with((a, b) => rarer[a].compare(rarer[b]) > 0)
  proof falling_doubt(by_doubt, rarer, tally)
  by_doubt
}

// Returns an entrant's wins or its losses, whichever are fewer. Its doubt grows with these, and
// they take no long multiplication to find.
pub fn rarer_outcome(wins: Nat, worlds: Nat) -> Nat {
  claim result.value() == min(wins.value(), worlds.value() - wins.value())

  lost = losses(wins, worlds)
  if wins.compare(lost) <= 0 { wins } else { lost }
}

// This is the entrant's own gain, or it's more, or it's as much and belongs to an earlier entrant.
pub spec fn Best.holds_against(self, entrant: Int, gain: Int) -> Bool {
  if entrant == @entrant { return gain == @gain.value() }
  gain < @gain.value() or (gain == @gain.value() and @entrant < entrant)
}

fn Best.beats(self, other: Best) -> Bool {
  by_gain = @gain.compare(other.gain)
  by_gain > 0 or (by_gain == 0 and @entrant < other.entrant)
}

// Whether the entrant surely has less gain, which takes no sweep to find.
//
// An item's gain is at most twice its own doubt. Its own variance is at most that doubt, and the
// others' together are no more than its own, since whenever it gives up a place, at most one of
// them takes it. `of_measuring` claims that bound.
fn Best.is_safe_from(self, entrant: Size, tally: Tally) -> Bool {
  claim result == (2 * doubt_in(tally, entrant) < @gain.value())

  doubt = tally.wins[entrant].mul(losses(tally.wins[entrant], tally.worlds))
  doubt.add(doubt).compare(@gain) < 0
}

// Returns those of the entrants that it isn't safe from. They have to be in order of doubt.
fn Best.threats_among(self, by_doubt: [Size], tally: Tally) -> [Size] {
  by_doubt[..by_doubt.partition_point(entrant => not @is_safe_from(entrant, tally))]
}

fn losses(wins: Nat, worlds: Nat) -> Nat {
  worlds.checked_sub(wins) else panic("an item wins at most once in each world")
}

// Unlisted entrants can share their sweeps, which takes about as long as `cost` plain ones. So
// sharing waits until that many entrants have been tried, and is only for more than that.
type Sharing { cost: Int, gains: Map<Size, Nat> }

fn Sharing.new(is_listed: [Bool]) -> Sharing {
  Sharing { cost: 2 * is_listed.count(flag => flag), gains: Map() }
}

fn Sharing.is_due(self, tried: Size) -> Bool { tried == @cost }

// Works out the gains of the unlisted ones among these entrants, if there are enough of them.
fn Sharing.sweep_for(edit self, contest: Contest, is_listed: [Bool], entrants: [Size]) {
  claim if are_unlisted_gains(old @gains, contest, is_listed) {
    are_unlisted_gains(@gains, contest, is_listed)
  }

  unlisted = entrants.filter(entrant => not is_listed[entrant])
  if unlisted.size > @cost { @gains = of_measuring_each(contest, is_listed, unlisted) }
}

// One item's wins, and their squares, added up over the measured item's shares.
type Spread { sum: Nat = Nat.zero(), squares: Nat = Nat.zero() }

// Takes one sweep, however many alternatives the measured item has. The others are swept without
// it. Where a step of theirs would win the very last place, it only wins if the measured item is
// farther away, and those are the only wins that the measurement affects.
pub fn of_measuring(contest: Contest, is_listed: [Bool], measured: Size) -> Nat {
  require is_listed.size == contest.totals.size
  claim if contest.is_valid() {
    fits_doubt(result.value(), measured, is_listed[measured], contest)
  }

  claim if contest.is_valid() and not is_listed[measured] {
    result.value() == total_sway(contest, is_listed, measured, is_listed.size)
  }

  total = contest.totals[measured]
  is_known = contest.steps.any(step => step.item == measured and step.shares == total)
  proof if is_known and contest.is_valid() { known_item(measured, contest) }
  proof if is_known and contest.is_valid() and not is_listed[measured] {
    spec at =
      contest.steps.find_where(step => step.item == measured and step.shares == total) else 0
    no_sway(contest, is_listed, measured, at, is_listed.size)
  }

  if is_known { return Nat.zero() }

  var totals = contest.totals
  totals[measured] = Nat.from_u64(1)
  var others = Sweep.new(totals, contest.places), farther = total
  var spreads = List.filled(totals.size, Spread {})
  var narrow_wins = List.filled(totals.size, Nat.zero())
  spec var now = Measuring { contest, measured, at: 0, others, farther, spreads, narrow_wins }
  proof now.starting()
  for at, step in contest.steps {
    invariant identical(now, Measuring {
      contest,
      measured,
      at,
      others,
      farther,
      spreads,
      narrow_wins,
    })

    // This is what bounds the gain: no rival climbs by more than the measured item falls.
    invariant now.is_sound()

    // This is what ties it to `of_measuring_each`.
    invariant now.has_sways(is_listed)

    spec before = now
    edit spread = spreads[step.item]
    if step.item == measured {
      spread.raise(Nat.zero(), others.room, step.shares)
      farther = farther.checked_sub(step.shares) else panic("an item's steps fit in its total")
      spec now = Measuring { ..now, at: at + 1, farther, spreads }
      proof before.passing_own(now)
      proof before.swaying(now, is_listed)
      if farther.is_zero() { break }
    } else {
      rise = others.pass(step).last_place
      if is_listed[step.item] {
        spread.raise(narrow_wins[step.item], rise, farther)
        narrow_wins[step.item] = narrow_wins[step.item].add(rise)
      }

      spec now = Measuring { ..now, at: at + 1, others, spreads, narrow_wins }
      proof before.passing_rival(
        now,
        rise.value(),
        if is_listed[step.item] { rise.value() } else { 0 },
      )

      // A listed rival's spread keeps up with its narrow wins.
      proof before.swaying(now, is_listed)
    }
  }

  proof if contest.is_valid() { now.finishing() }
  proof if contest.is_valid() and not is_listed[measured] { now.swayed(is_listed, is_listed.size) }
  if not is_listed[measured] { spreads[measured] = Spread {} }
  variances = spreads.map(spread => spread.variance(total))
  prove variances.sum(variance => variance.value())
    == if is_listed[measured] { now.gain() } else { now.rivals_variance() }
  add_up(variances)
}

// Returns what `of_measuring` does for each of the measured entrants, if they aren't listed. This
// takes a sweep for each listed entrant, however many are measured.
fn of_measuring_each(contest: Contest, is_listed: [Bool], measured: [Size]) -> Map<Size, Nat> {
  require is_listed.size == contest.totals.size
  claim if measured.all(entrant => is_listed.get(entrant) == false) {
    are_unlisted_gains(result, contest, is_listed)
  }

  var is_measured = List.filled(contest.totals.size, false)
  for at, entrant in measured {
    invariant every earlier in measured[..at] { is_measured.get(earlier) == true }

    is_measured[entrant] = true
  }

  var gains = List.filled(contest.totals.size, Nat.zero())
  for watched, flag in is_listed {
    invariant gains.size == is_listed.size and every entrant, gain in gains {
      if is_measured[entrant] and not is_listed[entrant] {
        gain.value() == total_sway(contest, is_listed, entrant, watched)
      }
    }

    if not flag { continue }
    variances = variances_for(contest, watched, is_measured)
    gains = List.filled_by(gains.size, entrant => gains[entrant].add(variances[entrant]))
  }

  Map.of(measured, entrant => (entrant, gains[entrant]))
}

// Returns the variance of the watched entrant's wins, over the outcomes of each measured one.
fn variances_for(contest: Contest, watched: Size, is_measured: [Bool]) -> List<Nat> {
  require is_measured.size == contest.totals.size
  claim result.size == is_measured.size and every entrant, variance in result {
    if is_measured[entrant] and entrant != watched {
      variance.value() == sway(contest, watched, entrant)
    }
  }

  var lookout = Lookout(contest, watched), spreads = List.filled(contest.totals.size, Spread {})
  for at, step in contest.steps {
    invariant lookout.passed == at and lookout.is_sound()
    invariant spreads.size == is_measured.size and every entrant, spread in spreads {
      if is_measured[entrant] and entrant != watched {
        spread.is_behind(contest, watched, entrant, at)
      }
    }

    spec before = spreads
    lookout.pass(step)
    if is_measured[step.item] {
      spreads[step.item].raise(Nat.zero(), lookout.narrow_wins[step.item], step.shares)
    }

    prove every entrant in 0..spreads.size {
      if is_measured[entrant] and entrant != watched {
        spreads[entrant].is_behind(contest, watched, entrant, at + 1)
      }
    } by {
      before[entrant].keeping_up(spreads[entrant], contest, watched, entrant, at)
    }
  }

  // The shares that are in no step are farther than all of the watched entrant's.
  var variances = List<Nat>()
  for entrant, total in contest.totals {
    invariant lookout.passed == contest.steps.size and lookout.is_sound()
    invariant variances.size == entrant and every done, variance in variances {
      if is_measured[done] and done != watched { variance.value() == sway(contest, watched, done) }
    }

    var spread = copy spreads[entrant]
    left = lookout.left(entrant)
    if is_measured[entrant] and not left.is_zero() {
      lookout.catch_up(entrant)
      spread.raise(Nat.zero(), lookout.narrow_wins[entrant], left)
    }

    prove if is_measured[entrant] and entrant != watched {
      spread.sums() == sums_at(contest, watched, entrant, contest.steps.size)
    } by {
      unfold spreads[entrant].is_behind(contest, watched, entrant, contest.steps.size)
    }

    variances.push(spread.variance(total))
  }

  variances
}

// A gain is at most twice the entrant's own doubt. With a place for everyone, it's just that doubt,
// or 0 if the entrant isn't listed.
spec fn fits_doubt(gain: Int, entrant: Int, is_listed: Bool, contest: Contest) -> Bool {
  if contest.places < contest.totals.size { return gain <= 2 * max(doubt_of(entrant, contest), 0) }
  gain == listed_doubt(entrant, is_listed, contest)
}

pub spec fn listed_doubt(entrant: Int, is_listed: Bool, contest: Contest) -> Int {
  if is_listed { doubt_of(entrant, contest) } else { 0 }
}

// An entrant's own doubt, from the worlds that it wins in and those that it doesn't.
spec fn doubt_of(entrant: Int, contest: Contest) -> Int {
  wins = wins_of(entrant, contest.totals, contest.steps, contest.places)
  wins * (product_of(contest.totals) - wins)
}

// Records that for this many shares, the wins go up from `level` by `rise`.
fn Spread.raise(edit self, level: Nat, rise: Nat, shares: Nat) {
  claim @is_raised(old self, level.value(), rise.value(), shares.value())

  added = rise.mul(shares)
  @sum = @sum.add(added)
  @squares = @squares.add(added.mul(level.add(level).add(rise)))
}

// Returns the variance, multiplied by the square of the total number of shares.
fn Spread.variance(self, total: Nat) -> Nat {
  claim result.value() == @scaled_variance(total.value())

  @squares.mul(total).checked_sub(@sum.mul(@sum)) else panic("a variance is never negative")
}

fn add_up(numbers: [Nat]) -> Nat {
  claim result.value() == numbers.sum(number => number.value())

  var sum = Nat.zero()
  for number in numbers { sum = sum.add(number) }
  sum
}
