// Lemmas that carry the fields' counts into a shortlist.

part of nearish

spec fn flagged(flags: [Bool]) -> List<Int> {
  range_list(0, flags.size).filter(at => flags.get(at) == true)
}

spec fn are_flags_for(is_listed: [Bool], lineup: Lineup, closest: Int, bar: Fraction) -> Bool {
  is_listed.size == lineup.totals.size and every at, flag in is_listed {
    flag == bar.is_at_most(lineup.wins(at, closest), lineup.worlds())
  }
}

spec fn has_verdicts(field: Field, lineup: Lineup, closest: Int) -> Bool {
  field.verdicts.size == lineup.totals.size and every at, verdict in field.verdicts {
    verdict.fits(lineup.wins(at, closest), lineup.worlds())
  }
}

// The screen rules out no item that reaches the bar, and the field is exact for the rest.
proof fn listed_by_wins(
  is_listed: [Bool],
  is_contender: [Bool],
  field: Field,
  lineup: Lineup,
  closest: Int,
  bar: Fraction,
) {
  require lineup.worlds() > 0, field.worlds() > 0, has_verdicts(field, lineup, closest)
  require 0 < bar.numerator.value() <= bar.denominator.value()
  require is_listed.size == lineup.totals.size, is_contender.size == lineup.totals.size
  require every at, flag in is_contender {
    if flag {
      field.has_chance_of(at, lineup, closest)
        and is_listed[at] == bar.is_at_most(field.wins(at), field.worlds())
    } else {
      not is_listed[at] and not bar.is_at_most(lineup.wins(at, closest), lineup.worlds())
    }
  }

  claim are_flags_for(is_listed, lineup, closest, bar)
  claim every at, verdict in field.verdicts {
    if is_listed[at] { verdict is :contested | :certain } else { verdict is not :certain }
  }
}

// A listed item is in doubt just when it's one of the entrants.
proof fn doubt_by_entrant(listed: [Standing], certain: [Size], is_listed: [Bool], field: Field) {
  spec all = range_list(0, field.verdicts.size)

  require is_listed.size == field.verdicts.size
  require certain == all.filter(at => field.verdicts.get(at) == :certain)
  require is_permutation(listed.map(standing => standing.item), flagged(is_listed))
  require every at, verdict in field.verdicts {
    not is_listed[at] or (verdict is :contested | :certain and field.knows(at))
  }

  claim field.entrants.map(at => is_listed[at]).has(true)
    == any standing in listed { not certain.has(standing.item) }

  prove every at in field.entrants {
    if is_listed[at] { flagged(is_listed).has(at) }
  } by {
    prove all[at] == at
  }

  prove every at in field.entrants {
    if is_listed[at] {
      listed.map(standing => standing.item).has(at) and not certain.has(at)
    }
  }
}

proof fn shortlist_is_exact(
  made: Shortlist,
  nearest: Field,
  is_listed: [Bool],
  lineup: Lineup,
  closest: Int,
  bar: Fraction,
) {
  spec field = made.checker.field
  spec all = range_list(0, field.verdicts.size)
  spec listed = made.listed.map(standing => standing.item)

  require lineup.worlds() > 0, field.worlds() > 0, nearest.worlds() > 0
  require has_verdicts(field, lineup, closest), are_flags_for(is_listed, lineup, closest, bar)
  require every at, flag in is_listed {
    if flag {
      field.has_chance_of(at, lineup, closest) and nearest.has_chance_of(at, lineup, 1)
    }
  }

  require made.certain == all.filter(at => field.verdicts.get(at) == :certain)
  require made.pruned == all.filter(at => field.verdicts.get(at) == :pruned)
  require made.unlikely
    == all.filter(at => is_listed.get(at) == false and field.verdicts.get(at) != :pruned)
  require is_permutation(listed, flagged(is_listed)), are_in_order(listed, field, nearest)
  require every standing in made.listed { standing.is_from(field, nearest) }
  require made.no_listed_nearest.equals(
    nearest.worlds() - flagged(is_listed).sum(at => nearest.wins(at)),
    nearest.worlds(),
  )

  claim made.is_exact_for(lineup, closest, bar)

  prove every at in listed { flagged(is_listed).has(at) }
  prove every at in listed {
    field.has_chance_of(at, lineup, closest) and nearest.has_chance_of(at, lineup, 1)
  }

  prove flagged(is_listed)
    == all.filter(at => bar.is_at_most(lineup.wins(at, closest), lineup.worlds()))
  order_by_wins(listed, field, nearest, lineup, closest)
  prove made.has_listing_of(lineup, closest, bar)

  prove every i, standing in made.listed {
    standing.among_closest.equals(lineup.wins(standing.item, closest), lineup.worlds())
      and standing.nearest.equals(lineup.wins(standing.item, 1), lineup.worlds())
  } by {
    prove listed[i] == standing.item
    same_value(
      standing.among_closest,
      field.wins(standing.item),
      field.worlds(),
      lineup.wins(standing.item, closest),
      lineup.worlds(),
    )
    same_value(
      standing.nearest,
      nearest.wins(standing.item),
      nearest.worlds(),
      lineup.wins(standing.item, 1),
      lineup.worlds(),
    )
  }

  scaled_sum(listed, nearest, lineup)
  same_value(
    made.no_listed_nearest,
    nearest.worlds() - listed.sum(at => nearest.wins(at)),
    nearest.worlds(),
    lineup.worlds() - listed.sum(at => lineup.wins(at, 1)),
    lineup.worlds(),
  )
  prove made.has_chances_of(lineup, closest)

  verdicts_by_wins(field, lineup, closest)
  prove made.has_verdicts_of(lineup, closest, bar)
}

proof fn same_value(chance: Fraction, a_wins: Int, a_worlds: Int, b_wins: Int, b_worlds: Int) {
  require a_worlds > 0, a_wins * b_worlds == b_wins * a_worlds, chance.equals(a_wins, a_worlds)
  claim chance.equals(b_wins, b_worlds)
}

proof fn scaled_sum(listed: [Int], nearest: Field, lineup: Lineup) {
  require every at in listed { nearest.has_chance_of(at, lineup, 1) }
  claim listed.sum(at => nearest.wins(at)) * lineup.worlds()
    == listed.sum(at => lineup.wins(at, 1)) * nearest.worlds()

  if listed.size > 0 { scaled_sum(listed[..listed.size - 1], nearest, lineup) }
}

proof fn named_once(made: Shortlist, lineup: Lineup, closest: Int, bar: Fraction) {
  require made.is_exact_for(lineup, closest, bar), has_verdicts(made.checker.field, lineup, closest)
  require lineup.worlds() > 0, bar.numerator.value() > 0
  claim every item in 0..lineup.totals.size { made.times_named(item) == 1 } by {
    unfold made.is_exact_for(lineup, closest, bar)
    spec meets_bar = bar.is_at_most(lineup.wins(item, closest), lineup.worlds())
    prove made.listed.map(standing => standing.item).has(item) == meets_bar
    prove made.listed.any(standing => standing.item == item) == meets_bar
    prove made.pruned.has(item) == (lineup.wins(item, closest) == 0)
    prove made.unlikely.has(item) == (lineup.wins(item, closest) > 0 and not meets_bar)
  }
}
