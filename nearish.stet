// Ranks items whose values are known only as weighted possibilities by their exact chance of being
// nearest, and says which one is most worth measuring again.
//
// Items are independent of each other, and results refer to them by their position in the caller's
// list. Of two items at the same distance, the one that's earlier in that list is nearer.
//
// The two calls are `rank`, in src/ranking.stet, and `shortlist`, in src/shortlist.stet. This file
// has what they share.

pub module

part src/ranking, src/shortlist, src/standing_proofs, src/ranking_proofs, src/shortlist_proofs

import ./src/checker { Checker, holds_against }
import ./src/field { Field }
import ./src/fraction
import ./src/item
import ./src/judgment { Judgment, is_possible }
import ./src/lineup {
  Lineup, all_absent, fewer_places, fewer_spots, lineup_of, product, shares_add_up, spare_places,
}
import ./src/order {
  Route, are_measurable, are_within, has_each_once, is_comparable, is_cut_at, is_outward,
}
import ./src/screen
import ./src/triage { wins_in }

pub type Fraction = fraction.Fraction
pub type InvalidFraction = fraction.InvalidFraction
pub type Item<Value: Owned> = item.Item<Value>
pub type Alternative<Value: Owned> = item.Alternative<Value>
pub type InvalidItem = item.InvalidItem
pub type InvalidDistance = order.InvalidDistance
pub type InvalidLimit = order.InvalidLimit
pub type Check = checker.Check

// An item's chance of being among the closest few, and its chance of being the very nearest.
pub data Standing { item: Size, among_closest: Fraction, nearest: Fraction }

// The number of closest items that was asked for is below 1.
pub data InvalidRank { closest: Int }

pub InvalidRank is Shown {
  fn text(self) -> Text {
    "can't rank the closest {@closest} items, as it takes at least 1"
  }
}

// Returns how many places the items compete for.
fn places_for(closest: Int, item_count: Size) -> Size fails InvalidRank {
  if closest < 1 { fail InvalidRank { closest } }

  // Places beyond the number of items change nothing, and might not fit in a Size.
  min(closest, max(item_count, 1))
}

// Makes a second field, for the listed items' chances of being nearest. It returns none if there's
// just one place, since the first field then has those chances.
fn field_for_nearest<Value: Owned>(
  items: [Item<Value>],
  route: Route,
  take judgment: Judgment,
  is_listed: [Bool],
) -> Field? {
  proved require judgment.is_of(items, route)

  if judgment.places == 1 { return none }
  Field(items, route, judgment.for_nearest(route), is_listed)
}

// Returns these items in the order of their standings.
fn likeliest_first(take hopefuls: List<Size>, among_closest: Field, nearest: Field) -> List<Size> {
  claim is_permutation(result, old hopefuls)
  claim if (old hopefuls).all(at => among_closest.knows(at) and nearest.knows(at)) {
    are_in_order(result, among_closest, nearest)
  }

  hopefuls.sort_with((a, b) => goes_before(a, b, among_closest, nearest))
  hopefuls
}

fn goes_before(a: Size, b: Size, among_closest: Field, nearest: Field) -> Bool {
  claim result == not is_ahead(b, a, among_closest, nearest)

  (among_closest.compare_chances(b, a), nearest.compare_chances(b, a), a) < (0, 0, b)
}

fn standings(hopefuls: [Size], among_closest: Field, nearest: Field) -> List<Standing> {
  claim result.map(standing => standing.item) == hopefuls
  claim every standing in result { standing.is_from(among_closest, nearest) }

  hopefuls.map(at => Standing {
    item: at,
    among_closest: among_closest.chance(at),
    nearest: nearest.chance(at),
  })
}

spec fn is_listed_before(a: Int, b: Int, lineup: Lineup, closest: Int) -> Bool {
  by_closest = lineup.wins(a, closest) - lineup.wins(b, closest)
  by_nearest = lineup.wins(a, 1) - lineup.wins(b, 1)
  by_closest > 0 or (by_closest == 0 and (by_nearest > 0 or (by_nearest == 0 and a <= b)))
}

// No chance is above the share of worlds in which that thing would happen with no limit.
spec fn are_no_likelier_than_unlimited(
  standings: [Standing],
  lineup: Lineup,
  closest: Int,
) -> Bool {
  opaque

  every standing in standings {
    standing.among_closest.is_at_most(
      lineup.unlimited_wins(standing.item, closest),
      lineup.worlds(),
    ) and standing.nearest.is_at_most(lineup.unlimited_wins(standing.item, 1), lineup.worlds())
  }
}
