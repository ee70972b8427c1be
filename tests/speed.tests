// Every test that puts a limit on time or memory goes here, under the call that it limits. A test
// measures CPU time in steps, so the limits don't depend on the machine. A second of those is about
// a quarter of a second in a built program.
//
// A limit is either fixed, or is a multiple of `time_to_rank`, for a call that should keep pace
// with a ranking on lists of many shapes.

import big { Nat }
import nearish { Check, Fraction, Item, Standing }
import random
import sim
import tasks
import ./helpers { listing, positions }
import ./samples { as_is, in_line, middle, random_vans, squared_distance, tracked }

// Returns what the work does, and fails if it takes more than this much time or memory.
fn run_within<Answer: Copy + Owned, E: Copy>(
  time: Duration,
  memory: Int = Size.max_items(),
  work: concurrent fn() -> Answer fails E,
) -> Answer fails E | tasks.StopReport {
  tasks.isolated(limits: tasks.Limits { cpu: :total(time), memory }, work)
}

// Returns at least the time that the ranking takes, and at most half as much again, or else 20 ms.
fn time_to_rank(items: [Item<Int>], closest: Int, limit: Int? = none) -> Duration {
  sim.allow_panics(30)  // A task that runs out of time counts as one.
  var time = 20ms
  loop {
    run_within(time, () => {
      _ = nearish.rank(items, (), as_is, closest, limit) catch _ { panic("refused") }
    }) catch stop {
      expect stop.reason is :cpu
      time = time * 3 / 2
      continue
    }

    return time
  }
}

fn power(base: u64, exponent: Size) -> Nat { Nat.from_u64(base).pow(exponent) }

// Items that are all contested for any number of places, because each may be absent or far away.
fn contested_items(count: Size, may_be_absent: Bool) -> List<Item<Int>> {
  var rng = random.new(1), items = List<Item<Int>>()
  for _ in 0..count {
    near = rng.below(1000)
    if may_be_absent {
      items.push(Item<Int>.new([(near, 1)], Fraction(1, 2)))
    } else {
      items.push(Item<Int>.new([(near, 1), (1000 + rng.below(1000), 1)]))
    }
  }

  items
}

fn everyday_bar(edit rng: random.Rng) -> Fraction {
  Fraction(1, rng.choice([2, 3, 10, 100, 1000]) else panic("there are five"))
}

// Each item's values are spread over `from..to`.
fn scattered(
  edit rng: random.Rng,
  count: Size,
  alternatives: Size,
  from: Int,
  to: Int,
  absent: Fraction,
) -> List<Item<Int>> {
  var items = List<Item<Int>>()
  for _ in 0..count {
    var weighted = List<(Int, Int)>()
    for _ in 0..alternatives {
      weighted.push((from + rng.below(to - from), 1 + rng.below(9)))
    }

    items.push(Item<Int>.new(weighted, absent))
  }

  items
}

// Up to three groups, each with anything from one item to hundreds, and at any distances.
fn any_shape(edit rng: random.Rng) -> List<Item<Int>> {
  var items = List<Item<Int>>()
  for _ in 0..1 + rng.below(3) {
    count = 1 + rng.below(2 << rng.below(9))
    alternatives = 1 + rng.below(8000 / count)
    from = rng.below(2) * rng.below(10_000)
    absent = Fraction(rng.choice([0, 2, 50, 90]) else panic("there are four"), 100)
    items.append(scattered(edit rng, count, alternatives, from, from + 10_000, absent))
  }

  items
}

// ---- Rankings

test "a place for every item doesn't make a long list slow" {
  items = in_line(4000, Fraction(1, 2))
  ranking = run_within(5s, () => nearish.rank(items, (), as_is, closest: items.size))
  expect ranking.standings.size == 4000
  expect ranking.standings.all(standing => standing.among_closest == Fraction(1, 2))
}

test "a ranking and a gain are as quick when few items can lose as when few can win" {
  items = contested_items(1500, may_be_absent: each(true, false))
  closest = each(1, 10, items.size - 10, items.size - 1, items.size, Int.max_value())
  _ = run_within(1s, () => {
    nearish.rank(items, (), as_is, closest).gain_from_checking(0)
  })
}

test "certain items don't fill the memory when many others are contested" {
  sure = in_line(20_000)
  doubtful = in_line(1000, Fraction(1, 10_000), from: 20_000)
  certain = run_within(forever, memory: 20 << 20, () => {
    nearish.rank(sure + doubtful, (), as_is, closest: 20_001).certain
  })

  expect certain.size == 20_000
}

test "certain and pruned items cost no more when the contested ones have long fractions" {
  // The contested items are nearest, in the middle or farthest, and the last place is among them
  // or beyond all the items.
  ahead = each(0, 5000, 10_000)
  closest = each(ahead + 1, Int.max_value())
  absent = Fraction.from_nats(Nat.from_u64(1), Nat.from_u64(2).pow(each(1, 40_000)))
  items = List.filled_by(10_000, place => Item<Int>.known(2 * place))
    + List.filled(3, Item<Int>.new([(2 * ahead - 1, 1)], absent))

  _ = run_within(1s, memory: 12 << 20, () => {
    nearish.rank(items, (), as_is, closest).most_useful_check()
  })
}

test "the items beyond a limit cost a ranking little, however many places there are" {
  items = List.filled_by(50_000, place => {
    Item<Int>.new([(place, 1), (place + 100, Int.max_value())], Fraction(1, 50))
  })

  closest = each(1, 10, 1000, Int.max_value())
  pruned = run_within(1s, memory: 20 << 20, () => {
    ranking = nearish.rank(items, (), as_is, closest, limit: 19)
    _ = ranking.most_useful_check()
    ranking.pruned
  })

  expect pruned.size == 49_980
}

test "a long line of items that may be absent is quick to rank if few are within the limit" {
  items = [Item<Int>.known(0)] + in_line(199_999, Fraction(1, 50), from: 1)
  (ranking, check) = run_within(1s, () => {
    made = nearish.rank(items, (), as_is, closest: 3, limit: 3)
    best = made.most_useful_check()
    (made, best)
  })

  expect listing(ranking.standings) == "0 (1, 1), 1 (49/50, 0), 2 (49/50, 0), 3 (4851/125000, 0)"
  expect ranking.pruned == positions(4, 200_000)

  most = Fraction(588_725_249, 15_625_000_000)
  expect check == Check { item: 1, gain: most } and ranking.gain_from_checking(2) == most
}

// ---- Shortlists

// Returns how many items are listed, if that and the check take little time and memory.
fn count_listed_quickly(
  items: [Item<Int>],
  bar: Fraction,
  closest: Int,
  limit: Int? = none,
) -> Size {
  run_within(1s, memory: 50 << 20, () => {
    found = nearish.shortlist(items, (), as_is, bar, closest, limit)
    _ = found.most_useful_check()
    found.listed.size
  })
}

test "a shortlist of 10,000 vans that may all be absent is quick, and so is its check" {
  vans = random_vans(10_000, Fraction(1, 50)).map(
    van => Item<Int>.new(
      van.alternatives.map(each => (squared_distance(middle, each.value), each.weight)),
      van.absent,
    )
  )

  expect count_listed_quickly(vans, Fraction(1, 100), 3) == 24
}

test "in a long line of items that may be absent, only the first few are listed" {
  items = in_line(200_000, Fraction(1, 50))
  (found, check) = run_within(1s, () => {
    made = nearish.shortlist(items, (), as_is, Fraction(1, 100), closest: 3)
    best = made.most_useful_check()
    (made, best)
  })

  expect listing(found.listed)
    == "0 (49/50, 49/50), 1 (49/50, 49/2500), 2 (49/50, 49/125000), "
      + "3 (360199/6250000, 49/6250000)"
  expect found.unlikely == positions(4, 200_000) and found.pruned.is_empty()
  expect found.no_listed_nearest == Fraction(1, 6_250_000)

  most = Fraction(1_443_848_072_849, 39_062_500_000_000)
  expect check == Check { item: 0, gain: most }
  expect found.gain_from_checking(1) == most and found.gain_from_checking(2) == most
  expect found.gain_from_checking(199_999).is_zero()
}

test "an unlikely item's far-off alternative doesn't slow a shortlist" {
  line = in_line(30_000, Fraction(1, 50))
  stray = Item<Int>.new([(-1, 1), (1_000_000, 101)])
  expect count_listed_quickly(line + [stray], Fraction(1, 100), 3) == 4
}

test "a very low bar doesn't slow a shortlist" {
  // Item i is nearest with a chance of 1 in 2^(i + 1).
  line = in_line(30_000, Fraction(1, 2))
  bits = each(60, 1100)
  bar = Fraction.from_nats(Nat.from_u64(1), Nat.from_u64(2).pow(bits))
  expect count_listed_quickly(line, bar, 1) == bits
}

test "a crowd of improbable items doesn't slow a shortlist that has none of them" {
  // It takes most of the crowd to show that the item behind it falls short.
  crowd = in_line(20_000, Fraction(1999, 2000))
  expect count_listed_quickly(crowd + [Item<Int>.known(20_000)], Fraction(1, 100), 3) == 0
  expect count_listed_quickly(crowd, Fraction(1, 100), each(3, 1000, 20_000)) == 0
}

test "a crowd of items that are probably too far doesn't slow a shortlist that has none of them" {
  crowd = List.filled_by(50_000, place => Item<Int>.new([(place, 1), (1_000_000, 19)]))
  expect count_listed_quickly(crowd, Fraction(1, 10), each(3, 1000, 20_000), limit: 999_999) == 0
}

test "a listed item's far-off alternative doesn't slow a shortlist if it's beyond the limit" {
  line = in_line(30_000, Fraction(1, 50))
  stray = Item<Int>.new([(-1, 1), (1_000_000, 1)])
  expect count_listed_quickly(line + [stray], Fraction(1, 100), 3, limit: each(10, 999_999)) == 5
}

test "a shortlist of ten items with 20,000 alternatives each is quick" {
  set_time_limit(120s)

  items = tracked(10, 20_000)
  found = run_within(3s, () => nearish.shortlist(items, (), as_is, Fraction(1, 100), 3))
  ranking = nearish.rank(items, (), as_is, 3)
  expect found.listed == ranking.standings
  expect found.listed.map(standing => standing.item) == positions(0, 10)
  expect found.certain.is_empty() and found.unlikely.is_empty() and found.pruned.is_empty()
  expect found.no_listed_nearest.is_zero()
  expect found.most_useful_check() == Check { item: 0, gain: ranking.gain_from_checking(0) }
}

test "a bar parts two items with 50,000 alternatives each, exactly and quickly" {
  items = tracked(2, 50_000)
  (more, less) = (Fraction(50_001, 100_000), Fraction(49_999, 100_000))
  first = Standing { item: 0, among_closest: more, nearest: more }
  second = Standing { item: 1, among_closest: less, nearest: less }
  expect run_within(3s, () => nearish.shortlist(items, (), as_is, less, 1)).listed
    == [first, second]

  found = run_within(3s, () => nearish.shortlist(items, (), as_is, Fraction(1, 2), 1))
  expect found.listed == [first] and found.unlikely == [1] and found.no_listed_nearest == less
}

test "items with many alternatives are quickly shortlisted from among many others" {
  absent = Fraction(1, 50)
  targets = tracked(10, 10_000, absent: absent)
  items = targets + in_line(30_000, absent, from: 1_000_010)
  found = run_within(4s, () => nearish.shortlist(items, (), as_is, Fraction(1, 100), 3))
  expect found.listed == nearish.rank(targets, (), as_is, 3).standings and found.listed.size == 10
  expect found.unlikely == positions(10, 30_010) and found.pruned.is_empty()
  expect found.no_listed_nearest == Fraction.from_nats(Nat.from_u64(1), power(50, 10))
}

test "a million alternatives beyond the limit don't slow a shortlist" {
  items = tracked(10, 1000, far: 100_000)
  found =
    run_within(3s, () => nearish.shortlist(items, (), as_is, Fraction(1, 1000), 3, limit: 10_000))
  expect found.listed == nearish.rank(items, (), as_is, 3, limit: 10_000).standings
  expect found.listed.map(standing => standing.item) == positions(0, 10)
  expect found.no_listed_nearest == Fraction.from_nats(power(100, 10), power(101, 10))
}

test "a quarter of a million certain items that overlap don't slow a shortlist" {
  count = 250_000
  overlapping = List.filled_by(count - 1, at => Item<Int>.new([(at + 1, 1), (count + at + 1, 1)]))
  items = [Item<Int>.known(0)] + overlapping + [Item<Int>.known(10 * count)]
  found = run_within(2s, () => nearish.shortlist(items, (), as_is, Fraction(1, 2), count))
  expect found.listed == positions(0, count).map(item => Standing {
    item,
    among_closest: Fraction.one(),
    nearest: if item == 0 { Fraction.one() } else { Fraction.zero() },
  })

  expect found.certain == positions(0, count) and found.pruned == [count]
  expect found.unlikely.is_empty() and found.most_useful_check() is none
}

test "a shortlist is about as quick as a ranking when only one item can lose" {
  line = in_line(20_000, Fraction(1, 2))

  // The ranking takes 2.5 s.
  listed = run_within(4s, () => {
    nearish.shortlist(line, (), as_is, Fraction(1, 100), closest: 19_999).listed
  })

  expect listed == nearish.rank(line, (), as_is, closest: 19_999).standings
}

// The line behind the targets would make a full ranking slow, so the shortlist has to rule it out.
test "a shortlist of targets with many alternatives keeps pace with a ranking of just those" (
  seed: u64,
) {
  var rng = random.new(seed)
  count = 2 + rng.below(12)
  targets = scattered(edit rng, count, 6000 / count, 0, 10_000, Fraction(rng.below(3), 10))
  items = targets + in_line(rng.below(2) * 3000, Fraction(1, 50), from: 10_000)
  closest = 1 + rng.below(count)
  limit: Int? = if rng.below(2) == 0 { rng.below(15_000) } else { none }
  time = time_to_rank(targets, closest, limit)
  bar = everyday_bar(edit rng)
  expect run_within(time * 10, () => {
    _ = nearish.shortlist(items, (), as_is, bar, closest, limit)
  }) succeeds
}

// The line has the last few places, and is too long to rank. Every item ahead of it is certain, and
// every item behind it is pruned.
test "certain and pruned items cost a shortlist about what they cost a ranking" (seed: u64) {
  var rng = random.new(seed)
  never_absent = Fraction.zero()
  ahead = scattered(edit rng, 5000, 1 + rng.below(4), 0, 10_000, never_absent)
  behind = scattered(edit rng, 5000, 1 + rng.below(4), 30_000, 40_000, never_absent)
  line = in_line(rng.below(2) * 3000, Fraction(1, 50), from: 10_000)
  spare = rng.below(5)
  fence = List.filled(spare + 1, Item<Int>.known(20_000))

  var items = ahead + line + fence + behind
  rng.shuffle(edit items)
  time = time_to_rank(ahead + fence + behind, ahead.size + spare)
  bar = everyday_bar(edit rng)
  expect run_within(time * 5, () => {
    _ = nearish.shortlist(items, (), as_is, bar, ahead.size + spare)
  }) succeeds
}

test "whatever the list, a shortlist at an everyday bar keeps pace with the full ranking" (
  seed: u64,
) {
  var rng = random.new(seed)
  items = any_shape(edit rng)

  // Few items can win, or few can lose. In between, a ranking is too slow for a test.
  few = 1 + rng.below(min(items.size, 10))
  closest = if rng.below(2) == 0 { few } else { items.size + 1 - few }
  limit: Int? = if rng.below(3) == 0 { rng.below(20_000) } else { none }
  time = time_to_rank(items, closest, limit)
  bar = everyday_bar(edit rng)
  expect run_within(time * 2 + 200ms, () => {
    _ = nearish.shortlist(items, (), as_is, bar, closest, limit)
  }) succeeds
}

// ---- Gains and checks

test "with a place for all of 4,000 items, a ranking gives every gain quickly" {
  items = in_line(4000, Fraction(1, 50))
  gains = run_within(4s, () => {
    ranking = nearish.rank(items, (), as_is, 4000)
    positions(0, 4000).map(item => ranking.gain_from_checking(item))
  })

  expect gains == List.filled(4000, Fraction(49, 2500))
}

test "with a place for all of 4,000 items, a shortlist gives every gain quickly" {
  items = in_line(3999, Fraction(1, 50)) + [Item<Int>.new([(3999, 1)], Fraction(199, 200))]
  found = run_within(3s, () => nearish.shortlist(items, (), as_is, Fraction(1, 100), 4000))
  gains = run_within(2s, () => {
    positions(0, 4000).map(item => found.gain_from_checking(item))
  })

  expect found.unlikely == [3999]
  expect gains == List.filled(3999, Fraction(49, 2500)) + [Fraction.zero()]
}

// Some of the items are certain, and with a limit some are pruned, or unlikely.
test "with a place for all, asking for every gain keeps pace with a ranking" (seed: u64) {
  var rng = random.new(seed), items = List<Item<Int>>()
  for absent in [Fraction.zero(), Fraction(1, 50), Fraction(9, 10)] {
    items.append(scattered(edit rng, 1 + rng.below(200), 1 + rng.below(4), 0, 10_000, absent))
  }

  closest = items.size + rng.below(2)
  limit: Int? = if rng.below(2) == 0 { rng.below(10_000) } else { none }
  ranking = nearish.rank(items, (), as_is, closest, limit)
  found = nearish.shortlist(items, (), as_is, everyday_bar(edit rng), closest, limit)
  count = items.size
  expect run_within(time_to_rank(items, closest, limit) * 3, () => {
    for item in 0..count {
      _ = ranking.gain_from_checking(item)
      _ = found.gain_from_checking(item)
    }
  }) succeeds
}

test "the check is quick for one known item behind 2,000 faint ones" {
  items = in_line(2000, Fraction(999, 1000)) + [Item<Int>.known(2000)]
  found = run_within(1s, () => nearish.shortlist(items, (), as_is, Fraction(1, 100), 3))

  // None of the faint items exists, or one does, or two do.
  with_room = power(999, 1998).mul(Nat.from_u64(999 * 999 + 2000 * 999 + 1_999_000))
  expect found.listed == [
    Standing {
      item: 2000,
      among_closest: Fraction.from_nats(with_room, power(1000, 2000)),
      nearest: Fraction.from_nats(power(999, 2000), power(1000, 2000)),
    },
  ]

  // A faint item matters when just two of the other 1,999 exist.
  matters = Nat.from_u64(1_997_001).mul(power(999, 1997))
  gain = Fraction.from_nats(Nat.from_u64(999).mul(matters.pow(2)), power(1000, 2 + 2 * 1999))
  expect run_within(5s, () => found.most_useful_check()) == Check { item: 0, gain }
  expect found.gain_from_checking(each(0, 1000, 1999)) == gain
}

test "that check is as quick if no two of the faint items are alike" {
  // Item 1,300 is the likeliest to exist, which gives it the most gain.
  faint = List.filled_by(2000, at => {
    odds = 500 + (at + 700) % 2000
    Item<Int>.new([(at, 1)], Fraction(odds, odds + 1))
  })

  items = faint + [Item<Int>.known(2000)]
  found = run_within(1s, () => nearish.shortlist(items, (), as_is, Fraction(1, 100), 3))
  expect run_within(5s, () => found.most_useful_check())
    == Check { item: 1300, gain: found.gain_from_checking(1300) }
}

// The faint items all have about as much doubt, so none of them can be ruled out as the best check.
test "with a few targets among many faint items, a shortlist's check keeps pace with a ranking" (
  seed: u64,
) {
  var rng = random.new(seed)
  from = rng.below(2) * 10_000
  count = 1 + rng.below(2)
  var items = scattered(edit rng, count, 1 << rng.below(9), from, from + 10_000, Fraction.zero())
  alternatives = 1 + rng.below(2)
  for _ in 0..250 {
    odds = 200 + rng.below(100)
    items.append(scattered(edit rng, 1, alternatives, 0, 10_000, Fraction(odds, odds + 1)))
  }

  rng.shuffle(edit items)
  few = 1 + rng.below(5)
  closest = if rng.below(2) == 0 { few } else { items.size - few }
  found = nearish.shortlist(items, (), as_is, Fraction(1, 100), closest)
  expect run_within(time_to_rank(items, closest) * 5, () => {
    _ = found.most_useful_check()
  }) succeeds
}
