// Rankings and shortlists with a limit, whose answers were worked out by hand.

import nearish { Check, Fraction, InvalidBar, InvalidDistance, InvalidLimit, InvalidRank, Item }
import ./helpers { gains, listing }
import ./samples { as_is, gap, sensors }

test "an item keeps just the chance that its near alternatives earn" {
  ranking = nearish.rank(sensors(), 20, gap, closest: 2, limit: 5)
  expect listing(ranking.standings) == "0 (37/40, 31/60), 1 (1/3, 1/3), 2 (9/40, 3/20)"
  expect ranking.pruned == [3] and ranking.certain.is_empty()
  expect gains(4, at => ranking.gain_from_checking(at)) == "0, 1681/7200, 31/160, 0"
  expect ranking.most_useful_check()?.item == 1
}

test "a wider limit changes the order and the gains" {
  ranking = nearish.rank(sensors(), 20, gap, closest: 2, limit: 8)
  expect listing(ranking.standings) == "0 (37/40, 31/60), 2 (27/40, 3/20), 1 (1/3, 1/3)"
  expect gains(4, at => ranking.gain_from_checking(at)) == "0, 241/720, 71/800, 0"
}

test "a limit that no hopeful alternative is beyond changes nothing" {
  free = nearish.rank(sensors(), 20, gap, closest: 2)
  limited = nearish.rank(sensors(), 20, gap, closest: 2, limit: each(9, 20))
  expect limited.standings == free.standings and limited.nothing_exists == free.nothing_exists
  expect limited.certain == free.certain and limited.pruned == free.pruned
  expect gains(4, at => limited.gain_from_checking(at))
    == gains(4, at => free.gain_from_checking(at))
  expect limited.most_useful_check() == free.most_useful_check()
}

test "a shortlist's bar and check go by the chances within the limit" {
  found = nearish.shortlist(sensors(), 20, gap, Fraction(1, 2), closest: 2, limit: 5)
  expect listing(found.listed) == "0 (37/40, 31/60)"
  expect found.unlikely == [1, 2] and found.pruned == [3]
  expect found.no_listed_nearest == Fraction(29, 60)
  expect gains(4, at => found.gain_from_checking(at)) == "0, 9/800, 31/1600, 0"
  expect found.most_useful_check()?.item == 2
}

test "the bar changes the check when every item within the limit has a place" {
  items: List<Item<Int>> = [
    Item.known(1),
    Item([(2, 1)], Fraction(1, 2)),
    Item([(3, 1)], Fraction(1, 10)),
    Item.known(100),
  ]
  ranking = nearish.rank(items, (), as_is, closest: 3, limit: 10)
  expect listing(ranking.standings) == "0 (1, 1), 2 (9/10, 0), 1 (1/2, 0)"
  expect gains(4, at => ranking.gain_from_checking(at)) == "0, 1/4, 9/100, 0"
  expect ranking.most_useful_check()?.item == 1

  found = nearish.shortlist(items, (), as_is, Fraction(3, 4), closest: 3, limit: 10)
  expect listing(found.listed) == "0 (1, 1), 2 (9/10, 0)"
  expect found.unlikely == [1] and found.pruned == [3]
  expect gains(4, at => found.gain_from_checking(at)) == "0, 0, 9/100, 0"
  expect found.most_useful_check()?.item == 2
}

test "an item that's too far gets no place, even if one is left empty" {
  items: List<Item<Int>> = [Item.known(1), Item([(2, 3), (100, 1)]), Item.known(60)]
  ranking = nearish.rank(items, (), as_is, closest: 3, limit: 50)
  expect listing(ranking.standings) == "0 (1, 1), 1 (3/4, 0)"
  expect ranking.certain == [0] and ranking.pruned == [2]
  expect ranking.most_useful_check() == Check { item: 1, gain: Fraction(3, 16) }
}

test "items that tie at a negative limit are within it, and the earlier ones win" {
  ranking = nearish.rank(List.filled(3, Item<Int>.known(-7)), (), as_is, closest: 2, limit: -7)
  expect listing(ranking.standings) == "0 (1, 1), 1 (1, 0)"
  expect ranking.certain == [0, 1] and ranking.pruned == [2]
  expect ranking.most_useful_check() is none
}

test "nothing exists within the limit if every item is absent or too far" {
  expect nearish.rank(sensors(), 20, gap, closest: 2, limit: 4).nothing_exists == Fraction(31, 60)

  none_near = nearish.rank(sensors(), 20, gap, closest: each(1, 2, 5), limit: 0)
  expect none_near.nothing_exists.is_one() and none_near.pruned == [0, 1, 2, 3]
  expect none_near.standings.is_empty() and none_near.most_useful_check() is none
}

fn known(distances: [F64]) -> List<Item<F64>> { distances.map(away => Item<F64>.known(away)) }

test "a limit may be infinite, and the two zeros are the same limit" {
  items = known([1.0, F64.infinity()])
  expect nearish.rank(items, (), as_is, closest: 2, limit: F64.infinity()).certain == [0, 1]
  expect nearish.rank(items, (), as_is, closest: 2, limit: 1.0).pruned == [1]
  expect nearish.rank(items, (), as_is, closest: 2, limit: -F64.infinity()).pruned == [0, 1]
  expect nearish.rank(known([0.0, -0.0]), (), as_is, 2, limit: each(0.0, -0.0)).certain == [0, 1]
}

test "a limit is compared as the distances are, whatever their type" {
  items = known([2.0, 10.0, 3.0])
  expect nearish.rank(items, (), (_, value) => (1, value), 3, limit: (1, 3.0)).pruned == [1]
  expect nearish.rank(items, (), (_, value) => "{value}", 3, limit: "2").pruned == [2]
  expect nearish.rank(items, (), (_, value) => F32(value), 3, limit: 2.5).pruned == [1, 2]
}

const nan = 0.0 / 0.0

test "a limit that isn't a number is refused" {
  items = known([1.0, F64.infinity()])[..each(0, 2)]
  expect nearish.rank(items, (), as_is, closest: 2, limit: nan) fails InvalidLimit {}
  expect nearish.shortlist(items, (), as_is, Fraction(1, 2), 2, limit: nan) fails InvalidLimit {}
  expect nearish.rank(items, (), (_, value) => (0, value), limit: (1, nan)) fails InvalidLimit {}
  expect "{InvalidLimit {}}" == "the limit on the distance isn't a number"
}

data NoRoad {}

fn by_road(_query: (), distance: F64) -> F64 {
  if distance > 50.0 { fail NoRoad {} }
  distance
}

test "a limit doesn't stop a call from being refused" {
  half = Fraction(1, 2)
  items = known([1.0, nan])
  expect nearish.rank(items, (), as_is, 2, limit: 1.0) fails InvalidDistance { item: 1 }
  expect nearish.shortlist(items, (), as_is, half, 2, limit: 1.0) fails InvalidDistance { item: 1 }

  far = known([1.0, 99.0])
  expect nearish.rank(far, (), by_road, limit: 0.0) fails NoRoad {}
  expect nearish.shortlist(far, (), by_road, half, limit: 0.0) fails NoRoad {}
  expect nearish.rank(far, (), as_is, closest: 0, limit: 0.0) fails InvalidRank { .. }
  expect nearish.shortlist(far, (), as_is, Fraction.zero(), limit: 0.0) fails InvalidBar { .. }
}

test "a bad bar is reported first, then a bad closest, a bad limit and a bad distance" {
  items = known([1.0, nan, nan])
  half = Fraction(1, 2)
  expect nearish.shortlist(items, (), as_is, Fraction.zero(), 0, nan) fails InvalidBar { .. }
  expect nearish.shortlist(items, (), as_is, half, 0, nan) fails InvalidRank { .. }
  expect nearish.shortlist(items, (), as_is, half, 1, nan) fails InvalidLimit {}
  expect nearish.shortlist(items, (), as_is, half, 1, 5.0) fails InvalidDistance { item: 1 }

  expect nearish.rank(items, (), as_is, 0, nan) fails InvalidRank { .. }
  expect nearish.rank(items, (), as_is, 1, nan) fails InvalidLimit {}
  expect nearish.rank(items, (), as_is, 1, 5.0) fails InvalidDistance { item: 1 }
}
