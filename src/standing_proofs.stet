// Lemmas about standings and verdicts, which the proofs of a ranking and of a shortlist both use.

part of nearish

spec fn Standing.is_from(self, among_closest: Field, nearest: Field) -> Bool {
  @item < among_closest.verdicts.size
    and @item < nearest.verdicts.size
    and @among_closest.equals(among_closest.wins(@item), among_closest.worlds())
    and @nearest.equals(nearest.wins(@item), nearest.worlds())
}

spec fn is_ahead(a: Int, b: Int, among_closest: Field, nearest: Field) -> Bool {
  by_closest = among_closest.wins(a) - among_closest.wins(b)
  by_nearest = nearest.wins(a) - nearest.wins(b)
  by_closest > 0 or (by_closest == 0 and (by_nearest > 0 or (by_nearest == 0 and a <= b)))
}

spec fn are_in_order(listed: [Int], among_closest: Field, nearest: Field) -> Bool {
  every j in 0..listed.size {
    every i in 0..j { is_ahead(listed[i], listed[j], among_closest, nearest) }
  }
}

proof fn same_order(a: Int, b: Int, field: Field, lineup: Lineup, places: Int) {
  require lineup.worlds() > 0, field.worlds() > 0
  require field.has_chance_of(a, lineup, places), field.has_chance_of(b, lineup, places)
  claim (field.wins(a) > field.wins(b)) == (lineup.wins(a, places) > lineup.wins(b, places))
  claim (field.wins(a) == field.wins(b)) == (lineup.wins(a, places) == lineup.wins(b, places))
}

proof fn order_by_wins(
  listed: [Int],
  among_closest: Field,
  nearest: Field,
  lineup: Lineup,
  closest: Int,
) {
  require lineup.worlds() > 0, among_closest.worlds() > 0, nearest.worlds() > 0
  require are_in_order(listed, among_closest, nearest)
  require every at in listed {
    among_closest.has_chance_of(at, lineup, closest) and nearest.has_chance_of(at, lineup, 1)
  }

  claim every j in 0..listed.size {
    every i in 0..j { is_listed_before(listed[i], listed[j], lineup, closest) }
  } by {
    // The chance of being among the closest comes first.
    same_order(listed[i], listed[j], among_closest, lineup, closest)

    // The chance of being nearest settles the ties.
    same_order(listed[i], listed[j], nearest, lineup, 1)
  }
}

proof fn verdicts_by_wins(field: Field, lineup: Lineup, closest: Int) {
  spec all = range_list(0, field.verdicts.size)

  require lineup.worlds() > 0
  require every at, verdict in field.verdicts {
    verdict.fits(lineup.wins(at, closest), lineup.worlds())
  }

  claim all.filter(at => field.verdicts.get(at) == :pruned)
    == all.filter(at => lineup.wins(at, closest) == 0)
  claim all.filter(at => field.verdicts.get(at) == :certain)
    == all.filter(at => lineup.wins(at, closest) == lineup.worlds())
}

proof fn limit_only_lowers(standings: [Standing], lineup: Lineup, closest: Int) {
  require lineup.is_valid()
  require every standing in standings {
    standing.among_closest.equals(lineup.wins(standing.item, closest), lineup.worlds())
      and standing.nearest.equals(lineup.wins(standing.item, 1), lineup.worlds())
  }

  claim are_no_likelier_than_unlimited(standings, lineup, closest)

  prove every standing in standings {
    standing.among_closest.is_at_most(
      lineup.unlimited_wins(standing.item, closest),
      lineup.worlds(),
    ) and standing.nearest.is_at_most(lineup.unlimited_wins(standing.item, 1), lineup.worlds())
  } by {
    fewer_spots(lineup, standing.item, lineup.within, lineup.spots.size, closest)
    fewer_spots(lineup, standing.item, lineup.within, lineup.spots.size, 1)
  }
}
