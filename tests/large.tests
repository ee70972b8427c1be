// Large inputs whose answers are known, each with a limit on its time. As in cost.tests, time is
// measured in steps, and a second of those is about a quarter of a second in a built program.

import big { Nat }
import nearish { Check, Fraction, Item, Shortlist, Standing }
import tasks
import ./helpers { positions }
import ./samples { as_is, in_line, tracked }

fn shortlist_within(
  time: Duration,
  items: [Item<Int>],
  bar: Fraction,
  closest: Int,
  limit: Int? = none,
) -> Shortlist {
  tasks.isolated(
    limits: tasks.Limits { cpu: :total(time) },
    () => nearish.shortlist(items, (), as_is, bar, closest, limit),
  )
}

fn power(base: u64, exponent: Size) -> Nat { Nat.from_u64(base).pow(exponent) }

test "a shortlist of ten items with 20,000 alternatives each is quick" {
  set_time_limit(120s)

  items = tracked(10, 20_000)
  found = shortlist_within(3s, items, Fraction(1, 100), 3)
  ranking = nearish.rank(items, (), as_is, 3)
  expect found.listed == ranking.standings
  expect found.listed.map(standing => standing.item) == positions(0, 10)
  expect found.certain.is_empty() and found.unlikely.is_empty() and found.pruned.is_empty()
  expect found.no_listed_nearest.is_zero()
  expect found.most_useful_check() == Check { item: 0, gain: ranking.gain_from_checking(0) }
}

test "a bar parts two items with 50,000 alternatives each, exactly and quickly" {
  items = tracked(2, 50_000)
  (more, less) = (Fraction(50_001, 100_000), Fraction(49_999, 100_000))
  first = Standing { item: 0, among_closest: more, nearest: more }
  second = Standing { item: 1, among_closest: less, nearest: less }
  expect shortlist_within(3s, items, less, 1).listed == [first, second]

  found = shortlist_within(3s, items, Fraction(1, 2), 1)
  expect found.listed == [first] and found.unlikely == [1] and found.no_listed_nearest == less
}

test "items with many alternatives are quickly shortlisted from among many others" {
  absent = Fraction(1, 50)
  targets = tracked(10, 10_000, absent: absent)
  others = in_line(30_000, absent, from: 1_000_010)
  found = shortlist_within(4s, targets + others, Fraction(1, 100), 3)
  expect found.listed == nearish.rank(targets, (), as_is, 3).standings and found.listed.size == 10
  expect found.unlikely == positions(10, 30_010) and found.pruned.is_empty()
  expect found.no_listed_nearest == Fraction.from_nats(Nat.from_u64(1), power(50, 10))
}

test "a million alternatives beyond the limit don't slow a shortlist" {
  items = tracked(10, 1000, far: 100_000)
  found = shortlist_within(3s, items, Fraction(1, 1000), 3, limit: 10_000)
  expect found.listed == nearish.rank(items, (), as_is, 3, limit: 10_000).standings
  expect found.listed.map(standing => standing.item) == positions(0, 10)
  expect found.no_listed_nearest == Fraction.from_nats(power(100, 10), power(101, 10))
}

test "a quarter of a million certain items that overlap don't slow a shortlist" {
  count = 250_000
  overlapping = List.filled_by(count - 1, at => Item<Int>.new([(at + 1, 1), (count + at + 1, 1)]))
  items = [Item<Int>.known(0)] + overlapping + [Item<Int>.known(10 * count)]
  found = shortlist_within(2s, items, Fraction(1, 2), count)
  expect found.listed == positions(0, count).map(item => Standing {
    item,
    among_closest: Fraction.one(),
    nearest: if item == 0 { Fraction.one() } else { Fraction.zero() },
  })

  expect found.certain == positions(0, count) and found.pruned == [count]
  expect found.unlikely.is_empty() and found.most_useful_check() is none
}

test "with a place for all of 4,000 items, a ranking gives every gain quickly" {
  items = in_line(4000, Fraction(1, 50))
  gains = tasks.isolated(limits: tasks.Limits { cpu: :total(4s) }, () => {
    ranking = nearish.rank(items, (), as_is, 4000)
    positions(0, 4000).map(item => ranking.gain_from_checking(item))
  })

  expect gains == List.filled(4000, Fraction(49, 2500))
}

test "with a place for all of 4,000 items, a shortlist gives every gain quickly" {
  items = in_line(3999, Fraction(1, 50)) + [Item<Int>.new([(3999, 1)], Fraction(199, 200))]
  found = shortlist_within(3s, items, Fraction(1, 100), 4000)
  gains = tasks.isolated(limits: tasks.Limits { cpu: :total(2s) }, () => {
    positions(0, 4000).map(item => found.gain_from_checking(item))
  })

  expect found.unlikely == [3999]
  expect gains == List.filled(3999, Fraction(49, 2500)) + [Fraction.zero()]
}

fn check_within(time: Duration, found: Shortlist) -> Check? {
  tasks.isolated(limits: tasks.Limits { cpu: :total(time) }, () => found.most_useful_check())
}

test "the check is quick for one known item behind 2,000 faint ones" {
  items = in_line(2000, Fraction(999, 1000)) + [Item<Int>.known(2000)]
  found = shortlist_within(1s, items, Fraction(1, 100), 3)

  // None of the faint items exists, or one does, or two do.
  with_room = power(999, 1998).mul(Nat.from_u64(999 * 999 + 2000 * 999 + 1_999_000))
  expect found.listed == [
    Standing {
      item: 2000,
      among_closest: Fraction.from_nats(with_room, power(1000, 2000)),
      nearest: Fraction.from_nats(power(999, 2000), power(1000, 2000)),
    },
  ]

  // A faint item matters when just two of the other 1,999 exist.
  matters = Nat.from_u64(1_997_001).mul(power(999, 1997))
  gain = Fraction.from_nats(Nat.from_u64(999).mul(matters.pow(2)), power(1000, 2 + 2 * 1999))
  expect check_within(5s, found) == Check { item: 0, gain }
  expect found.gain_from_checking(each(0, 1000, 1999)) == gain
}

test "that check is as quick if no two of the faint items are alike" {
  // Item 1,300 is the likeliest to exist, which gives it the most gain.
  faint = List.filled_by(2000, at => {
    odds = 500 + (at + 700) % 2000
    Item<Int>.new([(at, 1)], Fraction(odds, odds + 1))
  })

  found = shortlist_within(1s, faint + [Item<Int>.known(2000)], Fraction(1, 100), 3)
  expect check_within(5s, found) == Check { item: 1300, gain: found.gain_from_checking(1300) }
}
