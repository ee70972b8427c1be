// How much there is to gain by measuring an item exactly.
//
// The *doubt* in a ranking is the sum of p * (1 - p) over the items' chances. A measurement moves
// each chance up or down, and the doubt that it's expected to remove is the sum of their variances
// over its outcomes. Every gain here is multiplied by the square of the number of worlds, which
// makes it a whole number.

import big { Nat }

import ./sweep { Contest, Sweep, add_up }

// One item's wins, and their squares, added up over the measured item's shares.
type Spread { sum: Nat = Nat.zero(), squares: Nat = Nat.zero() }

// Takes one sweep, however many alternatives the measured item has. The others are swept without
// it. Where a step of theirs would win the very last place, it only wins if the measured item is
// farther away, and those are the only wins that the measurement affects.
pub fn of_measuring(contest: Contest, measured: Size) -> Nat {
  total = contest.totals[measured]
  is_known = contest.steps.any(step => step.item == measured and step.shares == total)
  if is_known { return Nat.zero() }

  var totals = contest.totals
  totals[measured] = Nat.from_u64(1)
  var others = Sweep.new(totals, contest.places), farther = total
  var spreads = List.filled(totals.size, Spread {})
  var narrow_wins = List.filled(totals.size, Nat.zero())
  for step in contest.steps {
    edit spread = spreads[step.item]
    if step.item == measured {
      spread.raise(Nat.zero(), add_up(others.counts), step.shares)
      farther = farther.checked_sub(step.shares) else panic("an item's steps fit in its total")
      if farther.is_zero() { break }
    } else {
      rise = others.pass(step)[contest.places - 1].mul(step.shares)
      spread.raise(narrow_wins[step.item], rise, farther)
      narrow_wins[step.item] = narrow_wins[step.item].add(rise)
    }
  }

  add_up(spreads.map(spread => spread.variance(total)))
}

// Records that for this many shares, the wins go up from `level` by `rise`.
fn Spread.raise(edit self, level: Nat, rise: Nat, shares: Nat) {
  added = rise.mul(shares)
  @sum = @sum.add(added)
  @squares = @squares.add(added.mul(level.add(level).add(rise)))
}

// Returns the variance, multiplied by the square of the total number of shares.
fn Spread.variance(self, total: Nat) -> Nat {
  @squares.mul(total).checked_sub(@sum.mul(@sum)) else panic("a variance is never negative")
}
