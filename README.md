# nearish
This package finds which items are nearest when you aren't sure where they are. A stale sensor or a
vague record gives several possible values for one item, and their average can be a place where it
never was. You give each item's possible values, and get its exact chance of being among the closest
few. You also learn which item is most worth measuring again.

## An example
Add the package to your project with `stet add DIR local/nearish`, where DIR is this folder. Then
save this program as example.stet, and run it with `stet run example.stet`.

```stet
import local/nearish { Fraction, Item, Standing }

fn gap(query: Int, value: Int) -> Int { (query - value).abs() }

fn print_standings(title: Str, standings: [Standing]) {
  Console.print(title)
  for standing in standings {
    Console.print("  {standing.item}: {standing.among_closest}, nearest {standing.nearest}")
  }
}

fn main() {
  sensors: List<Item<Int>> = [
    Item.known(25),
    Item([(21, 1), (29, 2)]),  // (value, weight): it's twice as likely to read 29 as 21.
    Item([(22, 1), (28, 3)], absent: Fraction(1, 10)),
    Item([(0, 1), (40, 1)]),  // Its average is 20, but it's never close.
  ]

  ranking = nearish.rank(sensors, 20, gap, closest: 2)
  print_standings("The two closest to 20", ranking.standings)
  Console.print("  certain {ranking.certain}, pruned {ranking.pruned}")
  if ranking.most_useful_check() is some(check) { Console.print("  check {check.item}") }

  found = nearish.shortlist(sensors, 20, gap, bar: Fraction(1, 2), closest: 2)
  print_standings("With a chance of at least 1/2", found.listed)
  Console.print("  unlikely {found.unlikely}, pruned {found.pruned}")

  near = nearish.rank(sensors, 20, gap, closest: 2, limit: 4)
  print_standings("No farther than 4", near.standings)
  Console.print("  pruned {near.pruned}, nothing that near {near.nothing_exists}")
}
```
```text
The two closest to 20
  0: 37/40, nearest 31/60
  2: 27/40, nearest 3/20
  1: 2/5, nearest 1/3
  certain [], pruned [3]
  check 1
With a chance of at least 1/2
  0: 37/40, nearest 31/60
  2: 27/40, nearest 3/20
  unlikely [1], pruned [3]
No farther than 4
  1: 1/3, nearest 1/3
  2: 9/40, nearest 3/20
  pruned [0, 3], nothing that near 31/60
```

demo/main.stet goes on to measure and rank again until the answer is settled.

## What you give it
An item has (value, weight) pairs, with values of any type, and a chance of being `absent` that's 0
unless you give it. If it exists, it has one of its values, in proportion to the weights. Use
`Item.known(value)` for one that you've measured, and `Item.missing()` for one that's gone. Items
are taken to be independent of each other. Chances are exact fractions, which have `numerator`,
`denominator`, `add`, `compare` and `to_float`.

`rank` and `shortlist` both take the items, a query and these arguments:
- `distance(query, value)` may return an Int, a float or anything else that has `<`. **Of two items
  at the same distance, the one that's earlier in your list is nearer.** To settle ties another way,
  return a tuple.
- `closest` is the number of places, and is 1 unless you give it.
- `limit`, if you give one, is the farthest that an item may be. Where it turns out to be farther,
  it gets no place, even if one is left empty. An alternative that's exactly at the limit is within
  it. The limit is compared as a distance is, so if your distance is squared, square the limit too.

`shortlist` also takes a `bar`, which is the least chance that an item needs to be listed.

An item is refused for a negative weight, for a chance outside 0 to 1, or if it may exist but has no
alternative. A call is refused for a `closest` below 1, a bar that's 0 or more than 1, a distance
that fails, or a distance or a limit that's NaN. A NaN limit fails with `InvalidLimit`, and code
that lists every failure of a call has to name that one even if it gives no limit.

## What you get back
Both calls refer to items by their position in your list. An item's *standing* has its chance of
being `among_closest` and its chance of being `nearest`, and standings come likeliest first. The
`certain` items are among the closest whatever happens, and the `pruned` ones never are.

A ranking has `standings` for all the items that aren't pruned. `nothing_exists` is the chance that
every item is absent or beyond the limit.

A shortlist's `listed` has the same standings, but only for the items whose chance is at least the
bar, so it may be empty. The others that aren't pruned are `unlikely`, in your list's order.
`no_listed_nearest` is the chance that an unlisted item is nearest, or that none is.

Both answers help you choose what to measure. *Doubt* is the sum of `p * (1 - p)` over the
standings, where `p` is the chance of being among the closest, and not of being nearest. A shortlist
counts the items that are listed now, whatever a measurement would do to the list.
- `gain_from_checking(item)` returns how much doubt an exact measurement of any item is expected to
  remove. Use it to weigh checks that differ in cost.
- `most_useful_check()` returns the item with the most gain, or the earliest if they tie. That may
  be an unlikely item. It returns none just when every item with a standing is certain.

## Slow calls
Certain items, pruned items and alternatives beyond the limit cost little more than a sort. The
other items are *contested*, and so is a certain item that may or may not be nearest. A ranking's
time grows with the square or the cube of their number, and with the number of them that get a
place, or that don't if that's fewer. So a million items take about half a second if 63 are
contested, but 5,000 take 2 s if all are.

An item that may be absent, or may be beyond the limit, can't push another out for sure. So if all
may be absent, all are contested. Use a shortlist then, which only works exactly on the items that
can come ahead of a listed one. In a fleet of 10,000 vans that may each be absent, it takes 10 ms to
find the closest 3. At an everyday bar, it takes at most about twice as long as the full ranking, or
a fraction of a second if that's more. The programs in bench/ time many more lists.

Some calls are slow, though never less exact:
- **`most_useful_check` can take minutes where `rank` takes a second.** That happens if many items
  are listed or they all overlap, and when there's a place for all but one. Among 4,000 items that
  may be absent, it takes 3 minutes for the closest 3,999.
- **Asking for every gain is slow in a long list,** unless there's a place for all. Each gain takes
  another pass over the contested items.
- **A shortlist's time and memory grow with the square of the number of items that can come ahead of
  a listed one,** and its check's time can grow faster. A million vans in a square of 20 km, with no
  limit, take 3 minutes with the check, and 3 GB. One far-off alternative of a listed van makes
  20,000 take 45 s and 0.8 GB, unless it's beyond the limit.
- **An item that's short of the bar by about a trillionth of it, or less, costs what a listed one
  does.** So a bar of 1 can be slow if an item is almost certain. With 20,000 items, that can
  take 25 s.
- **Weights of 12 digits can take 20 times as long** as small ones.

## What's proved
A *possible world* is one way that all of your items could turn out, and counts in proportion to how
likely it is (src/lineup.stet). These things are proved of both `rank` and `shortlist`:
- An item keeps the weights and the chance of absence that you gave it, apart from alternatives that
  can't happen. An item or a call is refused just for the reasons above.
- Every alternative takes part once, in order of distance, and a tie goes to the earlier item. It
  can win a place only if it's within any limit.
- Each chance is exactly the share of possible worlds in which that happens, with all of your items
  counted. The standings' `nearest` chances add up to 1 with `nothing_exists` or
  `no_listed_nearest`.
- The pruned items are just those with a chance of 0, and the certain ones those with a chance of 1.
  No possible world has a pruned item among the closest, or leaves a certain one out.
- A ranking has one standing for each item that isn't pruned, and a shortlist for each whose exact
  chance is at least the bar. They come likeliest first. In a shortlist, every item is just one of
  listed, unlikely and pruned.
- A limit never raises an item's chances, and one that every alternative is within changes no
  chance.
- There's a check just when some item with a standing isn't certain. It names the item for which
  `gain_from_checking` gives the most, and reports that gain. If items that are neither certain nor
  pruned tie for a gain above 0, it names the earliest. A ranking's check is never a certain or a
  pruned item.

`Fraction`'s `add` and `compare` are proved to be exact too.

The proofs cover calls that return, on items whose values are Ints. The distance has to have no
effects, and be an Int, an F64 or an `(F64, Int)` (proved.stet). Other types run the same code, but
aren't proved. That a failing distance refuses the call is proved only for Ints. The arithmetic of
`big` and the sorting of std are taken as given.

## What's only tested
- **That the check really is the most useful one is only tested.** It's proved to have the largest
  gain, but not that a gain is the doubt that a measurement is expected to remove. Nor is it proved
  that a shortlist's gains count just the listed items, that the check's gain is above 0, or that a
  limit that every alternative is within changes no gain and no check.
- That a fraction ends in lowest terms, which `==` relies on, is only tested. That reducing it keeps
  its value is checked on every call.
- Time, memory and whether a call panics are only tested. So are `to_float`, how fractions and
  failures print, which failure a refused call gets and how often `distance` is called.

`stet prove` checks the proofs, and `stet test` runs the tests. tests/agreement.tests compares whole
answers with a model that lists every possible world, on thousands of small cases. In longer lists,
tests/consistency.tests compares a gain with the result of measuring the item and ranking again.
Every limit on time or memory is in tests/speed.tests.
