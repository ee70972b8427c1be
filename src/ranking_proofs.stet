// Lemmas that carry the tallies' counts into a ranking.

part of nearish

// The tally has fewer worlds than the lineup, but each thing happens in the same share of them.
spec fn is_exact(tally: Tally, lineup: Lineup, places: Int) -> Bool {
  tally.worlds.value() > 0
    and tally.wins.size == lineup.totals.size
    and (places > 1
      or tally.unfilled.value() * lineup.worlds() == lineup.unfilled(1) * tally.worlds.value())
    and every item, won in tally.wins {
      won.value() * lineup.worlds() == lineup.wins(item, places) * tally.worlds.value()
    }
}

spec fn Standing.is_from(self, among_closest: Tally, nearest: Tally) -> Bool {
  @item < among_closest.wins.size
    and @item < nearest.wins.size
    and @among_closest.equals(among_closest.wins[@item].value(), among_closest.worlds.value())
    and @nearest.equals(nearest.wins[@item].value(), nearest.worlds.value())
}

proof fn verdicts_by_wins(field: Field, lineup: Lineup, closest: Int) {
  spec all = range_list(0, field.verdicts.size)

  require lineup.worlds() > 0
  require every at, verdict in field.verdicts {
    verdict.fits(lineup.wins(at, closest), lineup.worlds())
  }

  claim all.filter(at => field.verdicts.get(at) == :pruned)
    == all.filter(at => lineup.wins(at, closest) == 0)
  claim all.filter(at => field.verdicts.get(at) == :certain)
    == all.filter(at => lineup.wins(at, closest) == lineup.worlds())
}
