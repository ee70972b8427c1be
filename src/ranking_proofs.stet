// Lemmas that carry the fields' counts into a ranking.

part of nearish

// The field has fewer worlds than the lineup, but each thing happens in the same share of them.
spec fn is_exact(field: Field, lineup: Lineup, places: Int) -> Bool {
  field.worlds() > 0
    and field.verdicts.size == lineup.totals.size
    and (places > 1
      or field.tally.unfilled.value() * lineup.worlds() == lineup.unfilled(1) * field.worlds())
    and every item in 0..field.verdicts.size {
      field.wins(item) * lineup.worlds() == lineup.wins(item, places) * field.worlds()
    }
}

spec fn Standing.is_from(self, among_closest: Field, nearest: Field) -> Bool {
  @item < among_closest.verdicts.size
    and @item < nearest.verdicts.size
    and @among_closest.equals(among_closest.wins(@item), among_closest.worlds())
    and @nearest.equals(nearest.wins(@item), nearest.worlds())
}

proof fn ranking_is_exact(ranking: Ranking, nearest: Field, lineup: Lineup, closest: Int) {
  spec field = ranking.checker.field
  spec all = range_list(0, field.verdicts.size)
  spec listed = ranking.standings.map(standing => standing.item)

  require lineup.is_valid(), lineup.worlds() > 0, closest >= 1
  require is_exact(field, lineup, closest), is_exact(nearest, lineup, 1), nearest.places() == 1
  require every at, verdict in field.verdicts {
    verdict.fits(lineup.wins(at, closest), lineup.worlds())
  }

  require ranking.certain == all.filter(at => field.verdicts.get(at) == :certain)
  require ranking.pruned == all.filter(at => field.verdicts.get(at) == :pruned)
  require is_permutation(listed, field.hopefuls()), are_in_order(listed, field, nearest)
  require every standing in ranking.standings { standing.is_from(field, nearest) }
  require ranking.nothing_exists.equals(nearest.tally.unfilled.value(), nearest.worlds())

  claim ranking.is_exact_for(lineup, closest)
  claim ranking.nothing_exists.equals(lineup.unfilled(1), lineup.worlds())

  prove every standing in ranking.standings {
    standing.among_closest.equals(lineup.wins(standing.item, closest), lineup.worlds())
      and standing.nearest.equals(lineup.wins(standing.item, 1), lineup.worlds())
  }

  verdicts_by_wins(field, lineup, closest)
  hopefuls_by_wins(field, lineup, closest)
  order_by_wins(listed, field, nearest, lineup, closest)
  nearest_adds_up(listed, nearest, lineup, closest)
}

proof fn limit_only_lowers(standings: [Standing], lineup: Lineup, closest: Int) {
  require lineup.is_valid()
  require every standing in standings {
    standing.among_closest.equals(lineup.wins(standing.item, closest), lineup.worlds())
      and standing.nearest.equals(lineup.wins(standing.item, 1), lineup.worlds())
  }

  claim are_no_likelier_than_unlimited(standings, lineup, closest)

  prove every standing in standings {
    standing.among_closest.is_at_most(
      lineup.unlimited_wins(standing.item, closest),
      lineup.worlds(),
    ) and standing.nearest.is_at_most(lineup.unlimited_wins(standing.item, 1), lineup.worlds())
  } by {
    fewer_spots(lineup, standing.item, lineup.within, lineup.spots.size, closest)
    fewer_spots(lineup, standing.item, lineup.within, lineup.spots.size, 1)
  }
}

proof fn nothing_by_absence<Value: Owned>(chance: Fraction, items: [Item<Value>], route: Route) {
  spec lineup = lineup_of(items, route)
  spec numerators = items.map(item => item.absent.numerator.value())
  spec denominators = items.map(item => item.absent.denominator.value())

  require has_each_once(route.stops, items),
    route.is_uncut(),
    lineup.worlds() > 0,
    chance.equals(lineup.unfilled(1), lineup.worlds())

  claim chance.equals(product(numerators), product(denominators))

  all_absent(items, route, items.size)
}

proof fn verdicts_by_wins(field: Field, lineup: Lineup, closest: Int) {
  spec all = range_list(0, field.verdicts.size)

  require lineup.worlds() > 0
  require every at, verdict in field.verdicts {
    verdict.fits(lineup.wins(at, closest), lineup.worlds())
  }

  claim all.filter(at => field.verdicts.get(at) == :pruned)
    == all.filter(at => lineup.wins(at, closest) == 0)
  claim all.filter(at => field.verdicts.get(at) == :certain)
    == all.filter(at => lineup.wins(at, closest) == lineup.worlds())
}

spec fn is_ahead(a: Int, b: Int, among_closest: Field, nearest: Field) -> Bool {
  by_closest = among_closest.wins(a) - among_closest.wins(b)
  by_nearest = nearest.wins(a) - nearest.wins(b)
  by_closest > 0 or (by_closest == 0 and (by_nearest > 0 or (by_nearest == 0 and a <= b)))
}

spec fn are_in_order(listed: [Int], among_closest: Field, nearest: Field) -> Bool {
  every j in 0..listed.size {
    every i in 0..j { is_ahead(listed[i], listed[j], among_closest, nearest) }
  }
}

proof fn hopefuls_by_wins(field: Field, lineup: Lineup, closest: Int) {
  require lineup.worlds() > 0
  require every at, verdict in field.verdicts {
    verdict.fits(lineup.wins(at, closest), lineup.worlds())
  }

  claim field.hopefuls()
    == range_list(0, field.verdicts.size).filter(at => lineup.wins(at, closest) > 0)
}

proof fn same_order(a: Int, b: Int, field: Field, lineup: Lineup, places: Int) {
  require lineup.worlds() > 0, field.worlds() > 0
  require field.has_chance_of(a, lineup, places), field.has_chance_of(b, lineup, places)
  claim (field.wins(a) > field.wins(b)) == (lineup.wins(a, places) > lineup.wins(b, places))
  claim (field.wins(a) == field.wins(b)) == (lineup.wins(a, places) == lineup.wins(b, places))
}

proof fn order_by_wins(
  listed: [Int],
  among_closest: Field,
  nearest: Field,
  lineup: Lineup,
  closest: Int,
) {
  require lineup.worlds() > 0, among_closest.worlds() > 0, nearest.worlds() > 0
  require are_in_order(listed, among_closest, nearest)
  require every at in listed {
    among_closest.has_chance_of(at, lineup, closest) and nearest.has_chance_of(at, lineup, 1)
  }

  claim every j in 0..listed.size {
    every i in 0..j { is_listed_before(listed[i], listed[j], lineup, closest) }
  } by {
    // The chance of being among the closest comes first.
    same_order(listed[i], listed[j], among_closest, lineup, closest)

    // The chance of being nearest settles the ties.
    same_order(listed[i], listed[j], nearest, lineup, 1)
  }
}

proof fn scaled_wins(nearest: Field, lineup: Lineup, closest: Int, n: Int) {
  require lineup.is_valid(),
    closest >= 1,
    is_exact(nearest, lineup, 1),
    0 <= n <= nearest.verdicts.size
  claim nearest.wins_before(n) * lineup.worlds()
    == range_list(0, n).filter(at => lineup.wins(at, closest) > 0).sum(at => lineup.wins(at, 1))
      * nearest.worlds()

  if n > 0 {
    scaled_wins(nearest, lineup, closest, n - 1)
    fewer_places(lineup, n - 1, lineup.within, 1, closest)
  }
}

proof fn nearest_adds_up(listed: [Int], nearest: Field, lineup: Lineup, closest: Int) {
  spec hopefuls = range_list(0, lineup.totals.size).filter(at => lineup.wins(at, closest) > 0)

  require lineup.is_valid(), closest >= 1, is_exact(nearest, lineup, 1), nearest.places() == 1
  require is_permutation(listed, hopefuls)

  claim listed.sum(at => lineup.wins(at, 1)) + lineup.unfilled(1) == lineup.worlds()

  nearest.adding_up()
  scaled_wins(nearest, lineup, closest, nearest.verdicts.size)
  prove (hopefuls.sum(at => lineup.wins(at, 1)) + lineup.unfilled(1) - lineup.worlds())
      * nearest.worlds()
    == 0
}
