// The standings of all the items that have any chance.

part of nearish

pub type Ranking {
  // Every item that has a chance of being among the closest, with the likeliest first. Where those
  // chances are equal, the one that's likelier to be nearest comes first, and then the earlier one.
  pub readonly standings: List<Standing>,
  // The items that are among the closest whatever happens, in the list's order.
  pub readonly certain: List<Size>,
  // The items that can't be among the closest, in the list's order. They have no standing.
  pub readonly pruned: List<Size>,
  // The chance that every item is absent or beyond the limit. With the standings' `nearest`, it
  // adds up to 1.
  pub readonly nothing_exists: Fraction,
  checker: Checker,
  // The order of the alternatives, and how many are within the limit, for claims to refer to.
  route: ProofOnly<Route>,
}
  claim @checker.field.worlds() > 0 and not @checker.is_listed.has(false)
  claim @checker.field.is_whole() and every item, verdict in @checker.field.verdicts {
    @is_in_doubt(item) == (verdict is :contested)
  }

// Works out each item's chance of being among the `closest` items to the query.
//
// `distance` is called once for each alternative. Only the order of its results matters, so it may
// return an Int, a float, a tuple or anything else that has `<`.
//
// Where an item turns out to be farther than the `limit`, it gets no place, even if one is left
// empty. An item that's exactly at the limit is within it.
pub fn rank<Value: Owned, Query, Distance: Ordered + Owned, E>(
  items: [Item<Value>],
  query: Query,
  distance: fn(Query, Value) -> Distance fails E,
  closest: Int = 1,
  limit: Distance? = none,
) -> Ranking fails InvalidRank | InvalidDistance | InvalidLimit | E {
  claim succeeds
    == (closest >= 1 and is_comparable(limit) and are_measurable(items, query, distance))

  // The chances are for the order of the caller's distances, with ties going to the earlier item.
  claim if succeeds {
    has_each_once(result.route.stops, items)
      and is_outward(result.route.stops, items, query, distance)
  }

  claim if succeeds { is_cut_at(limit, result.route, items, query, distance) }
  claim if succeeds { result.is_exact_for(lineup_of(items, result.route), closest) }

  // A limit never raises a chance, and one that every alternative is within leaves nothing out.
  claim if succeeds {
    are_no_likelier_than_unlimited(result.standings, lineup_of(items, result.route), closest)
  }

  claim if succeeds and are_within(limit, items, query, distance) { result.route.is_uncut() }

  // Without counting anything: whatever turns out to be true, nobody was misled about an item.
  claim if succeeds {
    every world: [Int] {
      if is_possible(world, items, result.route.stops) { result.is_true_of(world, closest) }
    }
  }

  // Unless something is beyond the limit, nothing exists just when every item is absent.
  claim if succeeds and result.route.is_uncut() {
    result.nothing_exists.equals(
      product(items.map(item => item.absent.numerator.value())),
      product(items.map(item => item.absent.denominator.value())),
    )
  }

  places = places_for(closest, items.size)
  route = order.outward(items, query, distance, limit)
  judgment = Judgment(items, route, places)
  is_listed = List.filled(items.size, true)
  field = Field(items, route, judgment, is_listed)
  nearest = field_for_nearest(items, route, judgment, is_listed) else field

  certain = field.items_that_are(:certain)
  proof field.listing_hopefuls()
  in_order = likeliest_first(certain + field.entrants, field, nearest)
  prove is_permutation(in_order, field.hopefuls())
  ranking = Ranking {
    standings: standings(in_order, field, nearest),
    certain,
    pruned: field.items_that_are(:pruned),
    nothing_exists: Fraction.from_nats(nearest.tally.unfilled, nearest.tally.worlds),
    checker: Checker(field, is_listed),
    route: proof_only(route),
  }

  proof {
    spec lineup = lineup_of(items, route)
    shares_add_up(items, route)
    spare_places(lineup, places, closest)
    prove is_exact(ranking.checker.field, lineup, closest) and is_exact(nearest, lineup, 1)
    prove ranking.standings.map(standing => standing.item) == in_order
    ranking_is_exact(ranking, nearest, lineup, closest)
    prove ranking.has_chances_of(lineup, closest) by {
      unfold ranking.is_exact_for(lineup, closest)
    }

    limit_only_lowers(ranking.standings, lineup, closest)
    if route.is_uncut() { nothing_by_absence(ranking.nothing_exists, items, route) }
  }

  ranking
}

// Returns the item that has the most to gain from checking, or the earliest of them if they tie.
// It's none exactly when every item is already certain or pruned.
//
// This can take several more sweeps, which is why `rank` leaves it until it's asked for.
pub fn Ranking.most_useful_check(self) -> Check? {
  spec item_count = @checker.field.verdicts.size

  claim (result is not none) == any item in 0..item_count { @is_in_doubt(item) }
  claim if result is some(check) { check.item < item_count and @is_in_doubt(check.item) }
  claim if result is some(check) {
    every item in 0..item_count {
      if @gain_from_checking(Size(item)) returns other {
        holds_against(check, item, other, @is_in_doubt(item))
      }
    }
  }

  @checker.best_check()
}

// Returns how much doubt an exact measurement of this item is expected to remove. Doubt is the sum
// of p * (1 - p) over every item's chance p of being among the closest.
pub fn Ranking.gain_from_checking(self, item: Size) -> Fraction {
  require item < @checker.field.verdicts.size

  @checker.gain_from(item)
}

spec fn Ranking.is_exact_for(self, lineup: Lineup, closest: Int) -> Bool {
  opaque

  @checker.field.verdicts.size == lineup.totals.size
    and @has_chances_of(lineup, closest)
    and @has_verdicts_of(lineup, closest)
    and @has_standings_of(lineup, closest)
    and @adds_up_in(lineup)
}

// Each chance is the share of all worlds in which that thing happens.
spec fn Ranking.has_chances_of(self, lineup: Lineup, closest: Int) -> Bool {
  @nothing_exists.equals(lineup.unfilled(1), lineup.worlds()) and every standing in @standings {
    standing.among_closest.equals(lineup.wins(standing.item, closest), lineup.worlds())
      and standing.nearest.equals(lineup.wins(standing.item, 1), lineup.worlds())
  }
}

// The pruned items are those that win in no world, and the certain ones those that win in all.
spec fn Ranking.has_verdicts_of(self, lineup: Lineup, closest: Int) -> Bool {
  all = range_list(0, lineup.totals.size)
  @pruned == all.filter(at => lineup.wins(at, closest) == 0)
    and @certain == all.filter(at => lineup.wins(at, closest) == lineup.worlds())
}

// Each item that wins in some world has one standing, and they're in the order that Ranking gives.
spec fn Ranking.has_standings_of(self, lineup: Lineup, closest: Int) -> Bool {
  listed = @standings.map(standing => standing.item)
  hopefuls = range_list(0, lineup.totals.size).filter(at => lineup.wins(at, closest) > 0)
  is_permutation(listed, hopefuls) and every j in 0..listed.size {
    every i in 0..j { is_listed_before(listed[i], listed[j], lineup, closest) }
  }
}

// In every world, one of the items with a standing is nearest, or else none is within the limit.
spec fn Ranking.adds_up_in(self, lineup: Lineup) -> Bool {
  listed = @standings.map(standing => standing.item)
  listed.sum(at => lineup.wins(at, 1)) + lineup.unfilled(1) == lineup.worlds()
}

// In this world, every certain item is among the closest, and no pruned item is.
spec fn Ranking.is_true_of(self, world: [Int], closest: Int) -> Bool {
  (every at in @certain { wins_in(world, at, @route.within, closest) })
    and every at in @pruned { not wins_in(world, at, @route.within, closest) }
}

spec fn Ranking.is_in_doubt(self, item: Int) -> Bool {
  not (@certain.has(item) or @pruned.has(item))
}
