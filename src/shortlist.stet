// The standings of just those items whose chance reaches a bar.

part of nearish

// Every item is just one of listed, unlikely and pruned.
pub type Shortlist {
  // The items whose chance of being among the closest is at least the bar. They have the standings
  // that a ranking gives them, in the same order.
  pub readonly listed: List<Standing>,
  // The items whose chance is above 0 but below the bar, in the list's order.
  pub readonly unlikely: List<Size>,
  // The items that are among the closest whatever happens, in the list's order. They're listed too.
  pub readonly certain: List<Size>,
  // The items that can't be among the closest, in the list's order.
  pub readonly pruned: List<Size>,
  // The chance that an unlisted item is nearest, or that nothing exists within the limit. With the
  // listed items' `nearest`, it adds up to 1.
  pub readonly no_listed_nearest: Fraction,
  checker: Checker,
  // The order of the alternatives, and how many are within the limit, for claims to refer to.
  route: ProofOnly<Route>,
}
  claim @checker.is_listed.has(true) == @has_doubt()

// The bar is 0, or is more than 1.
pub data InvalidBar { bar: Fraction }

pub InvalidBar is Shown {
  fn text(self) -> Text {
    "can't shortlist with a bar of {@bar}, as it must be above 0 and at most 1"
  }
}

// Lists the items whose chance of being among the `closest` to the query is at least the bar. The
// other arguments are as for `rank`.
pub fn shortlist<Value: Owned, Query, Distance: Ordered + Owned, E>(
  items: [Item<Value>],
  query: Query,
  distance: fn(Query, Value) -> Distance fails E,
  bar: Fraction,
  closest: Int = 1,
  limit: Distance? = none,
) -> Shortlist fails InvalidBar | InvalidRank | InvalidDistance | InvalidLimit | E {
  claim succeeds
    == (0 < bar.numerator.value() <= bar.denominator.value()
      and closest >= 1
      and is_comparable(limit)
      and are_measurable(items, query, distance))

  // The chances are for the order of the caller's distances, with ties going to the earlier item.
  claim if succeeds {
    has_each_once(result.route.stops, items)
      and is_outward(result.route.stops, items, query, distance)
  }

  claim if succeeds { is_cut_at(limit, result.route, items, query, distance) }
  claim if succeeds {
    result.is_exact_for(lineup_of(items, result.route), closest, bar)
  }

  // Whatever the bar, no item is lost or is in two of the lists.
  claim if succeeds {
    every item in 0..items.size { result.times_named(item) == 1 }
  }

  // A limit never raises a chance, and one that every alternative is within leaves nothing out.
  claim if succeeds {
    are_no_likelier_than_unlimited(result.listed, lineup_of(items, result.route), closest)
  }

  claim if succeeds and are_within(limit, items, query, distance) { result.route.is_uncut() }

  // Without counting anything: whatever turns out to be true, nobody was misled about an item.
  claim if succeeds {
    every world: [Int] {
      if is_possible(world, items, result.route.stops) { result.is_true_of(world, closest) }
    }
  }

  if bar.is_zero() or bar.compare(Fraction.one()) > 0 { fail InvalidBar { bar } }
  places = places_for(closest, items.size)
  route = order.outward(items, query, distance, limit)
  judgment = Judgment(items, route, places)
  is_contender = screen.find_contenders(items, route, judgment, bar)
  field = Field(items, route, judgment, is_contender)
  is_listed = List.filled_by(items.size, at => is_contender[at] and field.meets_bar(at, bar))
  nearest = field_for_nearest(items, route, judgment, is_listed) else field

  (listed, unlikely) = split_hopefuls(is_listed, field)
  in_order = likeliest_first(listed, field, nearest)
  found = standings(in_order, field, nearest)
  certain = field.items_that_are(:certain)
  spec lineup = lineup_of(items, route)
  proof {
    shares_add_up(items, route)
    spare_places(lineup, places, closest)
    listed_by_wins(is_listed, is_contender, field, lineup, closest, bar)
    prove is_permutation(in_order, listed)
    prove found.map(standing => standing.item) == in_order
    prove listed == flagged(is_listed)
    prove is_permutation(found.map(standing => standing.item), flagged(is_listed))
    doubt_by_entrant(found, certain, is_listed, field)
  }

  made = Shortlist {
    listed: found,
    unlikely,
    certain,
    pruned: field.items_that_are(:pruned),
    no_listed_nearest: nearest.chance_of_none(listed),
    checker: Checker(field, is_listed),
    route: proof_only(route),
  }

  proof {
    shortlist_is_exact(made, nearest, is_listed, lineup, closest, bar)
    named_once(made, lineup, closest, bar)
    prove made.has_chances_of(lineup, closest) by { unfold made.is_exact_for(lineup, closest, bar) }
    limit_only_lowers(made.listed, lineup, closest)
  }

  made
}

// Returns the listed items and the unlikely ones, each in the list's order.
fn split_hopefuls(is_listed: [Bool], field: Field) -> (List<Size>, List<Size>) {
  spec all = range_list(0, is_listed.size)

  claim result.0 == flagged(is_listed)
  claim result.1
    == all.filter(at => is_listed.get(at) == false and field.verdicts.get(at) != :pruned)

  var listed = List<Size>(), unlikely = List<Size>()
  for at, flag in is_listed {
    if flag { listed.push(at) } else if field.verdicts[at] is not :pruned { unlikely.push(at) }
  }

  (listed, unlikely)
}

// Returns the item that has the most to gain from checking, or the earliest of them if they tie. It
// needn't be listed itself. It's none exactly when no listed item is in doubt.
pub fn Shortlist.most_useful_check(self) -> Check? {
  spec item_count = @checker.field.verdicts.size

  claim (result is not none) == @has_doubt()
  claim if result is some(check) { check.item < item_count }
  claim if result is some(check) {
    every item in 0..item_count {
      if @gain_from_checking(Size(item)) returns other {
        holds_against(check, item, other, not other.equals(0, 1))
      }
    }
  }

  @checker.best_check()
}

// Returns how much doubt an exact measurement of this item is expected to remove. Doubt is summed
// over the items that are listed now, whatever the measurement would do to the list.
pub fn Shortlist.gain_from_checking(self, item: Size) -> Fraction {
  require item < @checker.field.verdicts.size

  @checker.gain_from(item)
}

spec fn Shortlist.is_exact_for(self, lineup: Lineup, closest: Int, bar: Fraction) -> Bool {
  opaque

  @checker.field.verdicts.size == lineup.totals.size
    and @has_listing_of(lineup, closest, bar)
    and @has_chances_of(lineup, closest)
    and @has_verdicts_of(lineup, closest, bar)
}

// Each item whose share of the worlds reaches the bar has one standing, in a ranking's order.
spec fn Shortlist.has_listing_of(self, lineup: Lineup, closest: Int, bar: Fraction) -> Bool {
  listed = @listed.map(standing => standing.item)
  all = range_list(0, lineup.totals.size)
  is_permutation(
    listed,
    all.filter(at => bar.is_at_most(lineup.wins(at, closest), lineup.worlds())),
  )
    and every j in 0..listed.size {
      every i in 0..j { is_listed_before(listed[i], listed[j], lineup, closest) }
    }
}

// Each chance is the share of all worlds in which that thing happens.
spec fn Shortlist.has_chances_of(self, lineup: Lineup, closest: Int) -> Bool {
  listed = @listed.map(standing => standing.item)
  @no_listed_nearest.equals(lineup.worlds() - listed.sum(at => lineup.wins(at, 1)), lineup.worlds())
    and every standing in @listed {
      standing.among_closest.equals(lineup.wins(standing.item, closest), lineup.worlds())
        and standing.nearest.equals(lineup.wins(standing.item, 1), lineup.worlds())
    }
}

// The bar has no say in who is pruned or certain.
spec fn Shortlist.has_verdicts_of(self, lineup: Lineup, closest: Int, bar: Fraction) -> Bool {
  all = range_list(0, lineup.totals.size)
  @pruned == all.filter(at => lineup.wins(at, closest) == 0)
    and @certain == all.filter(at => lineup.wins(at, closest) == lineup.worlds())
    and @unlikely == all.filter(at => {
      lineup.wins(at, closest) > 0 and not bar.is_at_most(lineup.wins(at, closest), lineup.worlds())
    })
}

// How many of the listed, the unlikely and the pruned items include this one.
spec fn Shortlist.times_named(self, item: Int) -> Int {
  Int(@listed.any(standing => standing.item == item))
    + Int(@unlikely.has(item))
    + Int(@pruned.has(item))
}

// In this world, every certain item is among the closest, and no pruned item is.
spec fn Shortlist.is_true_of(self, world: [Int], closest: Int) -> Bool {
  (every at in @certain { wins_in(world, at, @route.within, closest) })
    and every at in @pruned { not wins_in(world, at, @route.within, closest) }
}

spec fn Shortlist.has_doubt(self) -> Bool {
  any standing in @listed { not @certain.has(standing.item) }
}
