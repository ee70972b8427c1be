// The gains and the check when there's a place for every entrant. An item then wins just by
// existing, so a measurement settles its own doubt and no other, and nothing takes a sweep.

part of checker

fn Checker.has_place_for_all(self) -> Bool { @field.contest.places >= @field.contest.totals.size }

// Returns p * (1 - p) for the entrant's chance p, or 0 if it isn't listed. In lowest terms, a
// chance is often far shorter than the number of worlds.
fn Checker.own_doubt(self, entrant: Size) -> Fraction {
  spec scale = @field.worlds().power(2)

  claim result.equals(gain.listed_doubt(entrant, @is_listed[entrant], @field.contest), scale)

  // A sweep would give the same gain.
  claim if @has_place_for_all()
      and gain.of_measuring(@field.contest, @is_listed, entrant) returns scaled {
    result.equals(scaled.value(), scale)
  }

  if not @is_listed[entrant] { return Fraction.zero() }
  chance = @field.chance(@field.entrants[entrant])
  losses = chance.denominator.checked_sub(chance.numerator) else panic("a chance is at most 1")
  doubt =
    Fraction.from_nats(chance.numerator.mul(losses), chance.denominator.mul(chance.denominator))
  proof same_doubt(doubt, chance, @field.wins(@field.entrants[entrant]), @field.worlds())
  doubt
}

// Returns the check of the listed entrant that has the most doubt, or the earliest if they tie.
fn Checker.most_doubtful(self) -> Check {
  proved require @has_place_for_all() and @is_listed.size > 0
  claim @is_best(result)

  tally = @field.tally
  var best = 0, most = Nat.zero()
  for entrant, wins in tally.wins {
    // This is what settles a tie for the earlier entrant.
    invariant 0 <= best < @is_listed.size and @leads(best, most.value(), entrant)

    if not @is_listed[entrant] { continue }
    rarer = gain.rarer_outcome(wins, tally.worlds)
    if rarer.compare(most) > 0 {
      best = entrant
      most = rarer
    }
  }

  check = Check { item: @field.entrants[best], gain: @own_doubt(best) }
  proof @most_doubtful_of_all(best, most.value(), check)
  check
}

// The fewer of an entrant's wins and losses, or 0 if it isn't listed.
spec fn Checker.listed_rarer(self, entrant: Int) -> Int {
  wins = @field.tally.wins.get(entrant)?.value() else 0
  if @is_listed.get(entrant) == true { min(wins, @field.worlds() - wins) } else { 0 }
}

// Of the first n entrants, `best` is the earliest whose rarer outcome has the most worlds.
spec fn Checker.leads(self, best: Int, most: Int, n: Int) -> Bool {
  most == (if n == 0 { 0 } else { @listed_rarer(best) })
    and best < max(n, 1)
    and every entrant in 0..n {
      0 <= @listed_rarer(entrant) <= most and (entrant >= best or @listed_rarer(entrant) < most)
    }
}

// The most doubtful of the listed entrants is the best of all the items.
proof fn Checker.most_doubtful_of_all(self, best: Int, most: Int, check: Check) {
  spec entrants = @field.entrants
  spec worlds = @field.worlds()

  require @has_place_for_all(), @leads(best, most, entrants.size)
  require 0 <= best < entrants.size, check.item == entrants[best]
  require check.gain.equals(
    gain.listed_doubt(best, @is_listed[best], @field.contest),
    worlds.power(2),
  )

  claim @is_best(check)

  prove every item in 0..@field.verdicts.size {
    if @gain_from(Size(item)) returns other {
      holds_against(check, item, other, entrants.has(Size(item)))
    }
  } by {
    if entrants.find(Size(item)) is some(entrant) {
      spec rarer = @listed_rarer(entrant)
      @doubt_by_rarer(entrant)
      @doubt_by_rarer(best)
      same_scale(
        @gain_from(Size(item)),
        rarer * (worlds - rarer),
        check.gain,
        most * (worlds - most),
        worlds.power(2),
      )
    }
  }
}

proof fn Checker.doubt_by_rarer(self, entrant: Int) {
  spec rarer = @listed_rarer(entrant)

  require 0 <= entrant < @is_listed.size

  claim gain.listed_doubt(entrant, @is_listed[entrant], @field.contest)
    == rarer * (@field.worlds() - rarer)
}

// A chance has the same doubt, whether or not it's in lowest terms.
proof fn same_doubt(doubt: Fraction, chance: Fraction, wins: Int, worlds: Int) {
  spec top = chance.numerator.value()
  spec bottom = chance.denominator.value()

  require chance.equals(wins, worlds), doubt.equals(top * (bottom - top), bottom * bottom)

  claim doubt.equals(wins * (worlds - wins), worlds * worlds)

  spec crossed =
    doubt.numerator.value() * (worlds * worlds) - wins * (worlds - wins) * doubt.denominator.value()
  prove crossed * (bottom * bottom) == 0
}
