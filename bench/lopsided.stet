// Times lists that are far from an even fleet: few items with many alternatives, many that are
// certain, and many faint ones. A value is its own distance.

import nearish { Fraction, Item }
import /tests/samples { as_is, in_line, tracked }

// The first item is surely nearest, and the others are in any order.
fn overlapping(count: Size) -> List<Item<Int>> {
  [Item<Int>.known(-1)] + List.filled_by(count - 1, at => Item<Int>.new([(at, 1), (count + at, 1)]))
}

fn behind_faint(count: Size) -> List<Item<Int>> {
  in_line(count, Fraction(999, 1000)) + [Item<Int>.known(count)]
}

fn time(title: Str, items: [Item<Int>], bar: Fraction, closest: Int, limit: Int? = none) {
  start = Clock.monotonic()
  found = nearish.shortlist(items, (), as_is, bar, closest, limit)
  listed = Clock.monotonic()
  _ = found.most_useful_check()
  checked = Clock.monotonic()
  Console.print(
    "{title}: {found.listed.size} listed in {listed - start}, check in {checked - listed}"
  )
  _ = Stdout.flush()
}

fn main() {
  bar = Fraction(1, 100)
  time("20,000 alternatives each", tracked(10, 20_000), bar, 3)
  time(
    "100,000 more beyond the limit",
    tracked(10, 1000, far: 100_000),
    Fraction(1, 1000),
    3,
    limit: 10_000,
  )
  time("250,000 that overlap", overlapping(250_000), bar, 250_000)
  time("behind 2,000 faint items", behind_faint(2000), bar, 3)
  time("behind 4,000 faint items", behind_faint(4000), bar, 3)

  ranking = nearish.rank(in_line(4000, Fraction(1, 50)), (), as_is, 4000)
  start = Clock.monotonic()
  for item in 0..4000 { _ = ranking.gain_from_checking(item) }
  Console.print("4,000 gains with a place for all: {Clock.monotonic() - start}")
}
