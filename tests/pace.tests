// Draws lists of many shapes, and tests that a call on one keeps pace with a call that should cost
// about as much. As in cost.tests, time is measured in steps.

import nearish { Fraction, Item }
import random
import sim
import tasks
import ./samples { as_is, in_line }

// Returns at least the time that the work takes, and at most half as much again, or else 20 ms.
fn time_for(work: concurrent fn()) -> Duration {
  sim.allow_panics(30)  // A task that runs out of time counts as one.
  var time = 20ms
  while not fits_in(time, work) { time = time * 3 / 2 }

  time
}

fn fits_in(time: Duration, work: concurrent fn()) -> Bool {
  tasks.isolated(limits: tasks.Limits { cpu: :total(time) }, work) catch stop {
    expect stop.reason is :cpu
    return false
  }

  true
}

fn time_to_rank(items: [Item<Int>], closest: Int, limit: Int? = none) -> Duration {
  time_for(() => {
    _ = nearish.rank(items, (), as_is, closest, limit) catch _ { panic("refused") }
  })
}

fn can_shortlist_in(
  time: Duration,
  items: [Item<Int>],
  bar: Fraction,
  closest: Int,
  limit: Int? = none,
) -> Bool {
  fits_in(time, () => {
    _ = nearish.shortlist(items, (), as_is, bar, closest, limit) catch _ { panic("refused") }
  })
}

fn everyday_bar(edit rng: random.Rng) -> Fraction {
  Fraction(1, rng.choice([2, 3, 10, 100, 1000]) else panic("there are five"))
}

// Each item's values are spread over `from..to`.
fn scattered(
  edit rng: random.Rng,
  count: Size,
  alternatives: Size,
  from: Int,
  to: Int,
  absent: Fraction,
) -> List<Item<Int>> {
  var items = List<Item<Int>>()
  for _ in 0..count {
    var weighted = List<(Int, Int)>()
    for _ in 0..alternatives {
      weighted.push((from + rng.below(to - from), 1 + rng.below(9)))
    }

    items.push(Item<Int>.new(weighted, absent))
  }

  items
}

// The line behind the targets would make a full ranking slow, so the shortlist has to rule it out.
test "a shortlist of targets with many alternatives keeps pace with a ranking of just those" (
  seed: u64,
) {
  var rng = random.new(seed)
  count = 2 + rng.below(12)
  targets = scattered(edit rng, count, 6000 / count, 0, 10_000, Fraction(rng.below(3), 10))
  items = targets + in_line(rng.below(2) * 3000, Fraction(1, 50), from: 10_000)
  closest = 1 + rng.below(count)
  limit: Int? = if rng.below(2) == 0 { rng.below(15_000) } else { none }
  time = time_to_rank(targets, closest, limit)
  expect can_shortlist_in(time * 10, items, everyday_bar(edit rng), closest, limit)
}

// The line has the last few places, and is too long to rank. Every item ahead of it is certain, and
// every item behind it is pruned.
test "certain and pruned items cost a shortlist about what they cost a ranking" (seed: u64) {
  var rng = random.new(seed)
  never_absent = Fraction.zero()
  ahead = scattered(edit rng, 5000, 1 + rng.below(4), 0, 10_000, never_absent)
  behind = scattered(edit rng, 5000, 1 + rng.below(4), 30_000, 40_000, never_absent)
  line = in_line(rng.below(2) * 3000, Fraction(1, 50), from: 10_000)
  spare = rng.below(5)
  fence = List.filled(spare + 1, Item<Int>.known(20_000))

  var items = ahead + line + fence + behind
  rng.shuffle(edit items)
  time = time_to_rank(ahead + fence + behind, ahead.size + spare)
  expect can_shortlist_in(time * 5, items, everyday_bar(edit rng), ahead.size + spare)
}

// Up to three groups, each with anything from one item to hundreds, and at any distances.
fn any_shape(edit rng: random.Rng) -> List<Item<Int>> {
  var items = List<Item<Int>>()
  for _ in 0..1 + rng.below(3) {
    count = 1 + rng.below(2 << rng.below(9))
    alternatives = 1 + rng.below(8000 / count)
    from = rng.below(2) * rng.below(10_000)
    absent = Fraction(rng.choice([0, 2, 50, 90]) else panic("there are four"), 100)
    items.append(scattered(edit rng, count, alternatives, from, from + 10_000, absent))
  }

  items
}

test "whatever the list, a shortlist at an everyday bar keeps pace with the full ranking" (
  seed: u64,
) {
  var rng = random.new(seed)
  items = any_shape(edit rng)

  // Few items can win, or few can lose. In between, a ranking is too slow for a test.
  few = 1 + rng.below(min(items.size, 10))
  closest = if rng.below(2) == 0 { few } else { items.size + 1 - few }
  limit: Int? = if rng.below(3) == 0 { rng.below(20_000) } else { none }
  time = time_to_rank(items, closest, limit)
  expect can_shortlist_in(time * 2 + 200ms, items, everyday_bar(edit rng), closest, limit)
}

// Some of the items are certain, and with a limit some are pruned, or unlikely.
test "with a place for all, asking for every gain keeps pace with a ranking" (seed: u64) {
  var rng = random.new(seed), items = List<Item<Int>>()
  for absent in [Fraction.zero(), Fraction(1, 50), Fraction(9, 10)] {
    items.append(scattered(edit rng, 1 + rng.below(200), 1 + rng.below(4), 0, 10_000, absent))
  }

  closest = items.size + rng.below(2)
  limit: Int? = if rng.below(2) == 0 { rng.below(10_000) } else { none }
  ranking = nearish.rank(items, (), as_is, closest, limit)
  found = nearish.shortlist(items, (), as_is, everyday_bar(edit rng), closest, limit)
  count = items.size
  expect fits_in(time_to_rank(items, closest, limit) * 3, () => {
    for item in 0..count {
      _ = ranking.gain_from_checking(item)
      _ = found.gain_from_checking(item)
    }
  })
}

// The faint items all have about as much doubt, so none of them can be ruled out as the best check.
test "with a few targets among many faint items, a shortlist's check keeps pace with a ranking" (
  seed: u64,
) {
  var rng = random.new(seed)
  from = rng.below(2) * 10_000
  count = 1 + rng.below(2)
  var items = scattered(edit rng, count, 1 << rng.below(9), from, from + 10_000, Fraction.zero())
  alternatives = 1 + rng.below(2)
  for _ in 0..250 {
    odds = 200 + rng.below(100)
    items.append(scattered(edit rng, 1, alternatives, 0, 10_000, Fraction(odds, odds + 1)))
  }

  rng.shuffle(edit items)
  few = 1 + rng.below(5)
  closest = if rng.below(2) == 0 { few } else { items.size - few }
  found = nearish.shortlist(items, (), as_is, Fraction(1, 100), closest)
  expect fits_in(time_to_rank(items, closest) * 5, () => { _ = found.most_useful_check() })
}
