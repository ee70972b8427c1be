// Shortlists whose answers were worked out by hand.

import nearish { Check, Fraction, InvalidBar, InvalidDistance, InvalidRank, Item, Shortlist }
import sim
import tasks
import ./helpers { gains, listing, positions }
import ./samples { as_is, gap, in_line, sensors }

fn maybe_at(value: Int) -> Item<Int> { Item<Int>.new([(value, 1)], Fraction(1, 2)) }

fn of_sensors(bar: Fraction) -> Shortlist { nearish.shortlist(sensors(), 20, gap, bar, closest: 2) }

test "an item that falls short of the bar is unlikely, and isn't pruned" {
  found = of_sensors(Fraction(1, 2))
  expect listing(found.listed) == "0 (37/40, 31/60), 2 (27/40, 3/20)"
  expect found.unlikely == [1] and found.pruned == [3] and found.certain.is_empty()
  expect found.no_listed_nearest == Fraction(1, 3)
}

test "an unlikely item can be the one to check" {
  found = of_sensors(Fraction(1, 2))
  expect gains(4, at => found.gain_from_checking(at)) == "0, 9/80, 71/800, 0"
  expect found.most_useful_check() == Check { item: 1, gain: Fraction(9, 80) }
}

test "an item whose chance is just the bar is listed" {
  found = of_sensors(Fraction(2, 5))
  expect listing(found.listed) == "0 (37/40, 31/60), 2 (27/40, 3/20), 1 (2/5, 1/3)"
  expect found.unlikely.is_empty() and found.no_listed_nearest.is_zero()
  expect found.most_useful_check() == Check { item: 1, gain: Fraction(117, 400) }
}

test "a higher bar lists fewer items, and can change the check" {
  found = of_sensors(Fraction(7, 10))
  expect listing(found.listed) == "0 (37/40, 31/60)" and found.unlikely == [1, 2]
  expect found.no_listed_nearest == Fraction(29, 60)
  expect gains(4, at => found.gain_from_checking(at)) == "0, 9/800, 31/1600, 0"
  expect found.most_useful_check() == Check { item: 2, gain: Fraction(31, 1600) }
}

test "a bar of 1 lists just the certain items" {
  items = [Item<Int>.known(2), maybe_at(1), Item<Int>.known(3), Item<Int>.known(4)]
  found = nearish.shortlist(items, 0, gap, Fraction.one(), closest: 2)
  expect listing(found.listed) == "0 (1, 1/2)" and found.certain == [0]
  expect found.unlikely == [1, 2] and found.pruned == [3]
  expect found.no_listed_nearest == Fraction(1, 2)
  expect gains(4, at => found.gain_from_checking(at)) == "0, 0, 0, 0"
    and found.most_useful_check() is none
}

test "items that are both certain are listed by their chance of being nearest" {
  items: List<Item<Int>> = [Item([(3, 1), (5, 1)]), Item([(1, 1), (4, 1)]), Item.known(9)]
  found = nearish.shortlist(items, (), as_is, Fraction.one(), closest: 2)
  expect listing(found.listed) == "1 (1, 3/4), 0 (1, 1/4)"
  expect found.certain == [0, 1] and found.pruned == [2] and found.no_listed_nearest.is_zero()
  expect gains(3, at => found.gain_from_checking(at)) == "0, 0, 0"
  expect found.most_useful_check() is none
}

test "there's nothing to gain from an unlikely item that can't come ahead of a listed one" {
  found = nearish.shortlist(in_line(5, Fraction(1, 2)), (), as_is, Fraction(1, 2), closest: 2)
  expect listing(found.listed) == "0 (1/2, 1/2), 1 (1/2, 1/4)"
  expect found.unlikely == [2, 3, 4] and found.pruned.is_empty()
  expect found.no_listed_nearest == Fraction(1, 4)
  expect gains(5, at => found.gain_from_checking(at)) == "1/4, 1/4, 0, 0, 0"
  expect found.most_useful_check()?.item == 0
}

test "of a few faint items ahead of the listed one, the likeliest is the one to check" {
  var items = in_line(8, Fraction(9, 10)) + [Item<Int>.known(8)]
  items[6] = Item([(6, 1)], Fraction(4, 5))
  found = nearish.shortlist(items, (), as_is, Fraction(1, 2), closest: 2)
  expect listing(found.listed) == "8 (38795193/50000000, 4782969/12500000)"

  most = Fraction(13_839_047_287_569, 625_000_000_000_000)
  less = Fraction(34_173_973_914_201, 2_500_000_000_000_000)
  expect found.most_useful_check() == Check { item: 6, gain: most }
  expect positions(0, 9).map(at => found.gain_from_checking(at))
    == List.filled(6, less) + [most, less, Fraction.zero()]
}

test "with the largest closest there is, an item only has to exist often enough" {
  items: List<Item<Int>> = [
    Item.missing(),
    Item([(5, 1)], Fraction(1, 4)),
    Item([(2, 1)], Fraction(2, 3)),
    Item.known(7),
  ]
  found = nearish.shortlist(items, (), as_is, Fraction(1, 2), closest: Int.max_value())
  expect listing(found.listed) == "3 (1, 1/6), 1 (3/4, 1/2)"
  expect found.certain == [3] and found.unlikely == [2] and found.pruned == [0]
  expect found.no_listed_nearest == Fraction(1, 3)
  expect gains(4, at => found.gain_from_checking(at)) == "0, 3/16, 0, 0"
  expect found.most_useful_check()?.item == 1
}

test "unlikely items count against a listed one's far-off alternative" {
  items = [Item<Int>.new([(1, 1), (100, 1)])] + in_line(10, Fraction(1, 2), from: 2)
  found = nearish.shortlist(items, 0, gap, Fraction(1025, 2048))
  expect listing(found.listed) == "0 (1025/2048, 1025/2048)"
  expect found.most_useful_check() == Check { item: 0, gain: Fraction(1_046_529, 4_194_304) }
  for at in 1..=10 {
    expect found.gain_from_checking(at) == Fraction(1, 4_194_304)
  }

  empty = nearish.shortlist(items, 0, gap, Fraction(513, 1024))
  expect empty.listed.is_empty() and empty.unlikely == positions(0, 11)
  expect empty.no_listed_nearest.is_one() and empty.most_useful_check() is none
}

test "a tie goes to the earlier item in a shortlist too" {
  found = nearish.shortlist(List.filled(3, maybe_at(7)), 0, gap, Fraction(1, 4))
  expect listing(found.listed) == "0 (1/2, 1/2), 1 (1/4, 1/4)" and found.unlikely == [2]
  expect found.no_listed_nearest == Fraction(1, 4)
  expect gains(3, at => found.gain_from_checking(at)) == "5/16, 1/16, 0"
}

test "a bar of 0 or of more than 1 is refused" {
  bar = each(Fraction.zero(), Fraction(3, 2))
  expect nearish.shortlist([maybe_at(1)], 0, gap, bar) fails InvalidBar { .. }
  expect "{InvalidBar { bar }}"
    == "can't shortlist with a bar of {bar}, as it must be above 0 and at most 1"
}

data Unreachable {}

test "a shortlist refuses what a ranking does" {
  items = [maybe_at(1), maybe_at(0)]
  half = Fraction(1, 2)
  expect nearish.shortlist(items, 0, gap, half, closest: each(0, -1)) fails InvalidRank { .. }
  expect nearish.shortlist(
    items,
    0.0,
    (query, value) => query / F64(value),
    half,
  ) fails InvalidDistance { item: 1 }
  expect nearish.shortlist(items, 0, (_, value) => {
    if value == 0 { fail Unreachable {} }
    value
  }, half) fails Unreachable {}
}

test "no items give an empty shortlist" {
  found = nearish.shortlist(List<Item<Int>>(), 0, gap, Fraction(1, 2))
  expect found.listed.is_empty() and found.unlikely.is_empty() and found.pruned.is_empty()
  expect found.no_listed_nearest.is_one() and found.most_useful_check() is none
}

test "missing items are all pruned, and give an empty shortlist" {
  found = nearish.shortlist(List.filled(2, Item<Int>.missing()), (), as_is, Fraction(1, 2))
  expect found.listed.is_empty() and found.certain.is_empty() and found.unlikely.is_empty()
  expect found.pruned == [0, 1] and found.no_listed_nearest.is_one()
  expect gains(2, at => found.gain_from_checking(at)) == "0, 0"
  expect found.most_useful_check() is none
}

test "a shortlist asks for each distance once, and its check and gains ask for none" {
  items: List<Item<Int>> = [
    Item([(9, 1), (2, 0), (3, 5)]),
    Item([(4, 1)], Fraction.one()),
    Item([(5, 1), (1, 1)]),
  ]
  var asked = List<Int>()
  found = nearish.shortlist(items, (), (_, value) => {
    asked.push(value)
    value
  }, Fraction(1, 2), closest: 2, limit: 4)

  _ = found.most_useful_check()
  for at in 0..3 { _ = found.gain_from_checking(at) }
  expect asked == [9, 3, 5, 1]
}

test "asking a shortlist for the gain of a position that isn't in the list panics" {
  found = of_sensors(Fraction(1, 2))
  sim.allow_panics(1)
  expect tasks.isolated(() => found.gain_from_checking(4)) fails tasks.StopReport {
    reason: :panic,
    ..,
  }
}
