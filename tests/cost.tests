// Tests that long lists don't take time or memory that their answers don't need. A test measures
// CPU time in steps, so these limits don't depend on the machine.

import big { Nat }
import nearish { Fraction, Item }
import random
import tasks
import ./samples { as_is, in_line, middle, random_vans, squared_distance }

test "a place for every item doesn't make a long list slow" {
  items = in_line(4000, Fraction(1, 2))
  ranking = tasks.isolated(
    limits: tasks.Limits { cpu: :total(5s) },
    () => nearish.rank(items, (), as_is, closest: items.size),
  )

  expect ranking.standings.size == 4000
  expect ranking.standings.all(standing => standing.among_closest == Fraction(1, 2))
}

// Items that are all contested for any number of places, because each may be absent or far away.
fn contested_items(count: Size, may_be_absent: Bool) -> List<Item<Int>> {
  var rng = random.new(1), items = List<Item<Int>>()
  for _ in 0..count {
    near = rng.below(1000)
    if may_be_absent {
      items.push(Item<Int>.new([(near, 1)], Fraction(1, 2)))
    } else {
      items.push(Item<Int>.new([(near, 1), (1000 + rng.below(1000), 1)]))
    }
  }

  items
}

test "a ranking and a gain are as quick when few items can lose as when few can win" {
  items = contested_items(1500, may_be_absent: each(true, false))
  closest = each(1, 10, items.size - 10, items.size - 1, items.size, Int.max_value())
  _ = tasks.isolated(limits: tasks.Limits { cpu: :total(1s) }, () => {
    nearish.rank(items, (), as_is, closest).gain_from_checking(0)
  })
}

test "certain items don't fill the memory when many others are contested" {
  sure = in_line(20_000)
  doubtful = in_line(1000, Fraction(1, 10_000), from: 20_000)
  certain = tasks.isolated(limits: tasks.Limits { memory: 20 << 20 }, () => {
    nearish.rank(sure + doubtful, (), as_is, closest: 20_001).certain
  })

  expect certain.size == 20_000
}

test "certain and pruned items cost no more when the contested ones have long fractions" {
  // The contested items are nearest, in the middle or farthest, and the last place is among them
  // or beyond all the items.
  ahead = each(0, 5000, 10_000)
  closest = each(ahead + 1, Int.max_value())
  absent = Fraction.from_nats(Nat.from_u64(1), Nat.from_u64(2).pow(each(1, 40_000)))
  items = List.filled_by(10_000, place => Item<Int>.known(2 * place))
    + List.filled(3, Item<Int>.new([(2 * ahead - 1, 1)], absent))

  _ = tasks.isolated(limits: tasks.Limits { cpu: :total(1s), memory: 12 << 20 }, () => {
    nearish.rank(items, (), as_is, closest).most_useful_check()
  })
}

// Returns how many items are listed, if that and the check take little time and memory.
fn count_listed_quickly(
  items: [Item<Int>],
  bar: Fraction,
  closest: Int,
  limit: Int? = none,
) -> Size {
  tasks.isolated(limits: tasks.Limits { cpu: :total(1s), memory: 50 << 20 }, () => {
    found = nearish.shortlist(items, (), as_is, bar, closest, limit)
    _ = found.most_useful_check()
    found.listed.size
  })
}

test "a shortlist of 10,000 vans that may all be absent is quick, and so is its check" {
  vans = random_vans(10_000, Fraction(1, 50)).map(
    van => Item<Int>.new(
      van.alternatives.map(each => (squared_distance(middle, each.value), each.weight)),
      van.absent,
    )
  )

  expect count_listed_quickly(vans, Fraction(1, 100), 3) == 24
}

test "an unlikely item's far-off alternative doesn't slow a shortlist" {
  line = in_line(30_000, Fraction(1, 50))
  stray = Item<Int>.new([(-1, 1), (1_000_000, 101)])
  expect count_listed_quickly(line + [stray], Fraction(1, 100), 3) == 4
}

test "a very low bar doesn't slow a shortlist" {
  // Item i is nearest with a chance of 1 in 2^(i + 1).
  line = in_line(30_000, Fraction(1, 2))
  bits = each(60, 1100)
  bar = Fraction.from_nats(Nat.from_u64(1), Nat.from_u64(2).pow(bits))
  expect count_listed_quickly(line, bar, 1) == bits
}

test "a crowd of improbable items doesn't slow a shortlist that has none of them" {
  // It takes most of the crowd to show that the item behind it falls short.
  crowd = in_line(20_000, Fraction(1999, 2000))
  expect count_listed_quickly(crowd + [Item<Int>.known(20_000)], Fraction(1, 100), 3) == 0
  expect count_listed_quickly(crowd, Fraction(1, 100), each(3, 1000, 20_000)) == 0
}

test "a crowd of items that are probably too far doesn't slow a shortlist that has none of them" {
  crowd = List.filled_by(50_000, place => Item<Int>.new([(place, 1), (1_000_000, 19)]))
  expect count_listed_quickly(crowd, Fraction(1, 10), each(3, 1000, 20_000), limit: 999_999) == 0
}

test "a listed item's far-off alternative doesn't slow a shortlist if it's beyond the limit" {
  line = in_line(30_000, Fraction(1, 50))
  stray = Item<Int>.new([(-1, 1), (1_000_000, 1)])
  expect count_listed_quickly(line + [stray], Fraction(1, 100), 3, limit: each(10, 999_999)) == 5
}

test "the items beyond a limit cost a ranking little, however many places there are" {
  items = List.filled_by(50_000, place => {
    Item<Int>.new([(place, 1), (place + 100, Int.max_value())], Fraction(1, 50))
  })

  closest = each(1, 10, 1000, Int.max_value())
  pruned = tasks.isolated(limits: tasks.Limits { cpu: :total(1s), memory: 20 << 20 }, () => {
    ranking = nearish.rank(items, (), as_is, closest, limit: 19)
    _ = ranking.most_useful_check()
    ranking.pruned
  })

  expect pruned.size == 49_980
}

test "a shortlist is about as quick as a ranking when only one item can lose" {
  line = in_line(20_000, Fraction(1, 2))

  // The ranking takes 2.5 s.
  listed = tasks.isolated(limits: tasks.Limits { cpu: :total(4s) }, () => {
    nearish.shortlist(line, (), as_is, Fraction(1, 100), closest: 19_999).listed
  })

  expect listed == nearish.rank(line, (), as_is, closest: 19_999).standings
}
