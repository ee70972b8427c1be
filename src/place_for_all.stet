// The gains and the check when there's a place for every entrant. An item then wins just by
// existing, so a measurement settles its own doubt and no other, and nothing takes a sweep.

part of checker

fn Checker.has_place_for_all(self) -> Bool { @field.contest.places >= @field.contest.totals.size }

// Returns p * (1 - p) for the entrant's chance p, or 0 if it isn't listed. In lowest terms, a
// chance is often far shorter than the number of worlds.
fn Checker.own_doubt(self, entrant: Size) -> Fraction {
  spec scale = @field.worlds().power(2)

  claim result.equals(gain.listed_doubt(entrant, @is_listed[entrant], @field.contest), scale)

  // A sweep would give the same gain.
  claim if @has_place_for_all()
      and gain.of_measuring(@field.contest, @is_listed, entrant) returns scaled {
    result.equals(scaled.value(), scale)
  }

  if not @is_listed[entrant] { return Fraction.zero() }
  chance = @field.chance(@field.entrants[entrant])
  losses = chance.denominator.checked_sub(chance.numerator) else panic("a chance is at most 1")
  doubt =
    Fraction.from_nats(chance.numerator.mul(losses), chance.denominator.mul(chance.denominator))
  proof same_doubt(doubt, chance, @field.wins(@field.entrants[entrant]), @field.worlds())
  doubt
}

// Returns the check of the listed entrant that has the most doubt, or the earliest if they tie.
fn Checker.most_doubtful(self) -> Check? {
  proved require @has_place_for_all()
  claim (result is not none) == @is_listed.has(true)
  claim if result is some(check) { @is_best(check) }

  by_doubt = gain.most_doubtful_first(@field.tally)
  best = try by_doubt.first_where(entrant => @is_listed[entrant])
  Check { item: @field.entrants[best], gain: @own_doubt(best) }
}

// A chance has the same doubt, whether or not it's in lowest terms.
proof fn same_doubt(doubt: Fraction, chance: Fraction, wins: Int, worlds: Int) {
  spec top = chance.numerator.value()
  spec bottom = chance.denominator.value()

  require chance.equals(wins, worlds), doubt.equals(top * (bottom - top), bottom * bottom)

  claim doubt.equals(wins * (worlds - wins), worlds * worlds)

  spec crossed =
    doubt.numerator.value() * (worlds * worlds) - wins * (worlds - wins) * doubt.denominator.value()
  prove crossed * (bottom * bottom) == 0
}
