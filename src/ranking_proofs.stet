// Lemmas that carry the fields' counts into a ranking.

part of nearish

// The field has fewer worlds than the lineup, but each thing happens in the same share of them.
spec fn is_exact(field: Field, lineup: Lineup, places: Int) -> Bool {
  field.worlds() > 0
    and field.verdicts.size == lineup.totals.size
    and (places > 1
      or field.tally.unfilled.value() * lineup.worlds() == lineup.unfilled(1) * field.worlds())
    and every item in 0..field.verdicts.size {
      field.wins(item) * lineup.worlds() == lineup.wins(item, places) * field.worlds()
    }
}

proof fn ranking_is_exact(ranking: Ranking, nearest: Field, lineup: Lineup, closest: Int) {
  spec field = ranking.checker.field
  spec all = range_list(0, field.verdicts.size)
  spec listed = ranking.standings.map(standing => standing.item)

  require lineup.is_valid(), lineup.worlds() > 0, closest >= 1
  require is_exact(field, lineup, closest), is_exact(nearest, lineup, 1), nearest.places() == 1
  require every at, verdict in field.verdicts {
    verdict.fits(lineup.wins(at, closest), lineup.worlds())
  }

  require ranking.certain == all.filter(at => field.verdicts.get(at) == :certain)
  require ranking.pruned == all.filter(at => field.verdicts.get(at) == :pruned)
  require is_permutation(listed, field.hopefuls()), are_in_order(listed, field, nearest)
  require every standing in ranking.standings { standing.is_from(field, nearest) }
  require ranking.nothing_exists.equals(nearest.tally.unfilled.value(), nearest.worlds())

  claim ranking.is_exact_for(lineup, closest)
  claim ranking.nothing_exists.equals(lineup.unfilled(1), lineup.worlds())

  prove every standing in ranking.standings {
    standing.among_closest.equals(lineup.wins(standing.item, closest), lineup.worlds())
      and standing.nearest.equals(lineup.wins(standing.item, 1), lineup.worlds())
  }

  verdicts_by_wins(field, lineup, closest)
  hopefuls_by_wins(field, lineup, closest)
  order_by_wins(listed, field, nearest, lineup, closest)
  nearest_adds_up(listed, nearest, lineup, closest)
}

proof fn nothing_by_absence<Value: Owned>(chance: Fraction, items: [Item<Value>], route: Route) {
  spec lineup = lineup_of(items, route)
  spec numerators = items.map(item => item.absent.numerator.value())
  spec denominators = items.map(item => item.absent.denominator.value())

  require has_each_once(route.stops, items),
    route.is_uncut(),
    lineup.worlds() > 0,
    chance.equals(lineup.unfilled(1), lineup.worlds())

  claim chance.equals(product(numerators), product(denominators))

  all_absent(items, route, items.size)
}

proof fn hopefuls_by_wins(field: Field, lineup: Lineup, closest: Int) {
  require lineup.worlds() > 0
  require every at, verdict in field.verdicts {
    verdict.fits(lineup.wins(at, closest), lineup.worlds())
  }

  claim field.hopefuls()
    == range_list(0, field.verdicts.size).filter(at => lineup.wins(at, closest) > 0)
}

proof fn scaled_wins(nearest: Field, lineup: Lineup, closest: Int, n: Int) {
  require lineup.is_valid(),
    closest >= 1,
    is_exact(nearest, lineup, 1),
    0 <= n <= nearest.verdicts.size
  claim nearest.wins_before(n) * lineup.worlds()
    == range_list(0, n).filter(at => lineup.wins(at, closest) > 0).sum(at => lineup.wins(at, 1))
      * nearest.worlds()

  if n > 0 {
    scaled_wins(nearest, lineup, closest, n - 1)
    fewer_places(lineup, n - 1, lineup.within, 1, closest)
  }
}

proof fn nearest_adds_up(listed: [Int], nearest: Field, lineup: Lineup, closest: Int) {
  spec hopefuls = range_list(0, lineup.totals.size).filter(at => lineup.wins(at, closest) > 0)

  require lineup.is_valid(), closest >= 1, is_exact(nearest, lineup, 1), nearest.places() == 1
  require is_permutation(listed, hopefuls)

  claim listed.sum(at => lineup.wins(at, 1)) + lineup.unfilled(1) == lineup.worlds()

  nearest.adding_up()
  scaled_wins(nearest, lineup, closest, nearest.verdicts.size)
  prove (hopefuls.sum(at => lineup.wins(at, 1)) + lineup.unfilled(1) - lineup.worlds())
      * nearest.worlds()
    == 0
}
