# nearish
Ranks items whose values are known only as weighted possibilities by their exact chance of being
nearest, and says which one is most worth measuring again.

Add it with `stet add DIR local/nearish`, where DIR is this folder. Then:

```stet
import local/nearish { Fraction, Item }

fn gap(query: Int, value: Int) -> Int { (query - value).abs() }

fn main() {
  sensors: List<Item<Int>> = [
    Item.known(25),
    Item([(21, 1), (29, 2)]),  // (value, weight): it's twice as likely to read 29 as 21.
    Item([(22, 1), (28, 3)], absent: Fraction(1, 10)),
    Item([(0, 1), (40, 1)]),  // Its average is 20, but it's never close.
  ]

  ranking = nearish.rank(sensors, 20, gap, closest: 2)
  for standing in ranking.standings {
    Console.print("{standing.item}: {standing.among_closest}, nearest {standing.nearest}")
  }

  Console.print("certain {ranking.certain}, pruned {ranking.pruned}")
  if ranking.most_useful_check() is some(check) { Console.print("check {check.item}") }
}
```
```text
0: 37/40, nearest 31/60
2: 27/40, nearest 3/20
1: 2/5, nearest 1/3
certain [], pruned [3]
check 1
```

demo/main.stet goes on to measure and rank again until the answer is settled.

To get just the items that have a real chance, ask for a *shortlist*. It's as exact as a ranking,
and far quicker in a long list of items that may all be absent. With the same sensors:

```stet
  found = nearish.shortlist(sensors, 20, gap, bar: Fraction(1, 2), closest: 2)
  for standing in found.listed {
    Console.print("{standing.item}: {standing.among_closest}, nearest {standing.nearest}")
  }

  Console.print("unlikely {found.unlikely}, pruned {found.pruned}")
  Console.print("no listed item is nearest: {found.no_listed_nearest}")
  if found.most_useful_check() is some(check) { Console.print("check {check.item}") }
```
```text
0: 37/40, nearest 31/60
2: 27/40, nearest 3/20
unlikely [1], pruned [3]
no listed item is nearest: 1/3
check 1
```

To say how far is too far, give either call a `limit`. Where an item turns out to be farther than
that, it gets no place, even if one is left empty. So it keeps just the chance that its near
alternatives earn, and it's pruned if it has none. One that's exactly at the limit is within it.

```stet
  near = nearish.rank(sensors, 20, gap, closest: 2, limit: 4)
  for standing in near.standings {
    Console.print("{standing.item}: {standing.among_closest}, nearest {standing.nearest}")
  }

  Console.print("pruned {near.pruned}, nothing within the limit: {near.nothing_exists}")
```
```text
1: 1/3, nearest 1/3
2: 9/40, nearest 3/20
pruned [0, 3], nothing within the limit: 31/60
```

## What goes in
| Call | What it does |
|-|-|
| `Item(weighted, absent: chance)` | Makes an item from (value, weight) pairs, with values of any type. If it exists, it has one of them, in proportion to the weights. `absent` is 0 unless you give it. |
| `Item.known(value)`, `Item.missing()` | Make an item that has been measured, or was found to be gone. |
| `Fraction(1, 10)` | Makes an exact fraction. It has `numerator`, `denominator`, `add`, `compare` and `to_float`, and prints as `1/10`. |
| `rank(items, query, distance, closest: k)` | Ranks the items. `distance(query, value)` may return an Int, a float or anything else that has `<`. `closest` is 1 unless you give it. |
| `shortlist(items, query, distance, bar, closest: k)` | Lists the items whose chance of being among the closest is at least `bar`, which is a Fraction. |
| `rank(…, limit: d)`, `shortlist(…, limit: d)` | Give no place to an alternative that's farther than `d`. It has the type that `distance` returns, and is compared in the same way. So if your distance is squared, square the limit too. There's no limit unless you give one. |

Items are taken to be independent of each other. **Of two items at the same distance, the one that's
earlier in your list is nearer.** To settle ties another way, return a tuple as the distance.

A call fails for a negative weight, a chance outside 0 to 1, an item that may exist but has no
alternative, a distance or a limit that's NaN, a `closest` below 1, or a bar that's 0 or more than 1.
A NaN limit fails with `InvalidLimit`. Code that lists every failure of `rank` or `shortlist` has to
name that one too, even if it gives no limit.

## What comes out
A ranking refers to items by their position in your list.

| Part | What it is |
|-|-|
| `standings` | Each item that isn't pruned, likeliest first, with its chances `among_closest` and `nearest`. |
| `certain` | The items whose chance of being among the closest is exactly 1. |
| `pruned` | The items for which it's exactly 0. |
| `nothing_exists` | The chance that every item is absent or beyond the limit. With all the `nearest` chances, it adds up to 1. |
| `most_useful_check()` | The item with the most gain, or the earliest if they tie. It's none once every item is certain or pruned. |
| `gain_from_checking(item)` | How much doubt an exact measurement of that item is expected to remove. Use it to weigh checks that differ in cost. |

*Doubt* is the sum of `p * (1 - p)` over every item's chance `p` of being among the closest. So a
check counts for what it says about the other items too.

A shortlist has these parts, and may be empty. Every item is just one of listed, unlikely and pruned.

| Part | What it is |
|-|-|
| `listed` | The items whose chance is at least the bar, with the standings and the order that a ranking gives them. Unlisted items count against them in full. |
| `unlikely` | The positions of the items whose chance is above 0 but below the bar, in your list's order. |
| `certain`, `pruned` | The same as in a ranking. Certain items are listed too. |
| `no_listed_nearest` | The chance that an unlisted item is nearest, or that every item is absent or beyond the limit. With the listed `nearest` chances, it adds up to 1. |
| `most_useful_check()` | The item with the most gain, or the earliest if they tie. It may be an unlikely one. It's none just when no listed item is in doubt. |
| `gain_from_checking(item)` | The gain for any item. Doubt is summed over the items that are listed now, whatever the check would do to the list. |

## Speed
Certain and pruned items cost little more than a sort. The others are *contested*, and so, for its
`nearest` chance, is a certain item that may or may not be nearest. An item that may be absent can't
push another out for sure, so if all may be absent, all are contested.

Alternatives beyond a limit cost little more than a sort too. An item that has some on each side
costs what one that may be absent does, so a limit can turn a certain item into a contested one.

The fractions grow with the number of contested items, and the time grows with its square or cube.
It also grows with the number of them that get a place, or the number that don't if that's fewer.
Keep the weights small if you can, since weights of 12 digits can take 20 times as long.

**`most_useful_check` can take minutes where `rank` takes a second.** It works out a gain for every
item that's doubtful enough to be the best, and that may be all of them. It happens if the items all
overlap, and also **when there's a place for all but one.** Among 4,000 items in a line that are
each absent with chance 1/50, the check takes 0.2 s for the closest 4,000, and 3 minutes for the
closest 3,999.

Each gain takes another pass over the contested items, so asking for every gain is slow in a long
list. With a place for all, it takes no pass, and those 4,000 gains take 20 ms in all, from a
ranking or a shortlist.

These times are from bench/main.stet, with four alternatives for each item.

| Items | `closest` | Contested | `rank` | `most_useful_check` |
|-:|-:|-:|-:|-:|
| 1,000,000 | 10 | 63 | 0.6 s | 4 ms |
| 1,000 | 10 | 1,000 | 60 ms | 0.4 s |
| 1,000 | 100 | 1,000 | 0.4 s | 4 s |
| 1,000, all overlapping | 100 | 1,000 | 0.5 s | 2 minutes |
| 1,000 | 1,000 | 1,000 | 30 ms | 7 ms |
| 300, all overlapping | 150 | 299 | 30 ms | 6 s |
| 5,000 | 10 | 5,000 | 2 s | 50 s |
| 1,000,000 that may all be absent, with a limit | 10 | 76 | 0.3 s | 6 ms |

### Of a shortlist
A shortlist rules items out with short numbers that are rounded up, and then works exactly on just
the items that can come ahead of one that's left. The others cost little more than a sort. It stops
ruling items out once that has cost what the exact work would. So at an everyday bar, it takes at
most about twice as long as the full ranking, or a fraction of a second if that's more.

These times are from bench/shortlist.stet. Its vans are spread over a square of 20 km. Each is absent
with chance 1/50, and has four alternatives within 800 m each way of its last report.

| Vans | `closest` | Bar | Listed | `shortlist` | `most_useful_check` |
|-:|-:|-:|-:|-:|-:|
| 10,000 | 3 | 1/100 | 24 | 10 ms | 10 ms |
| 50,000 | 3 | 1/100 | 20 | 80 ms | 0.1 s |
| 200,000 | 3 | 1/100 | 22 | 0.8 s | 4 s |
| 10,000 | 3 | 1/1,000,000 | 53 | 15 ms | 25 ms |
| 10,000 | 30 | 1/100 | 91 | 50 ms | 2 s |
| 10,000 | 100 | 1/100 | 194 | 0.3 s | 35 s |
| 1,000,000, each almost surely absent | 3 | 1/100 | 0 | 0.9 s | none to make |
| 10,000, and a listed one that may be in a far corner | 3 | 1/100 | 21 | 2 s | 10 s |
| The same, with a limit of 1 km | 3 | 1/100 | 21 | 3 ms | 2 ms |

These are from bench/lopsided.stet.

| Items | `closest` | Listed | `shortlist` | `most_useful_check` |
|-|-:|-:|-:|-:|
| 10, with 20,000 alternatives each | 3 | 10 | 0.3 s | 1.2 s |
| 10, with 1,000 each within a limit and 100,000 beyond it | 3 | 10 | 0.2 s | 60 ms |
| 250,000 that overlap, but are all certain | 250,000 | 250,000 | 0.1 s | none to make |
| One that's known, behind 2,000 faint ones | 3 | 1 | 40 ms | 0.3 s |
| One that's known, behind 4,000 faint ones | 3 | 1 | 0.15 s | 1.4 s |

Time and memory grow with the square of the number of items that can come ahead of a listed one. The
check's time can grow somewhat faster, as the last two rows show. So a shortlist is slow, though
never less exact, in these cases:
- **A million ordinary vans with no limit.** They're so dense that tens of thousands can come ahead
  of a listed one. For the closest 3 and a bar of 1/100, the shortlist takes 40 s, its check over 2
  minutes more, and they need 3 GB.
- **A listed item has a far-off alternative,** since every nearer item then counts against it. With
  20,000 vans, the far corner takes 45 s in all, and 0.8 GB. One that's beyond the limit doesn't.
- **An item falls short of the bar by about a trillionth of it, or less.** It then costs what it
  would if it were listed.
- **A bar of 1, with an item that's almost certain,** is such a case, though it only asks for the
  certain items. With a known item behind 20,000 that are each absent with chance 9999/10,000, the
  empty shortlist for the closest 30 takes 25 s.
- **Many items are listed, and you ask for the check.** As in a ranking, that works out a gain for
  every item that's doubtful enough to be the best.

## What's proved
A *possible world* is one way that all of your items could turn out. Each counts in proportion to how
likely it is, as src/lineup.stet defines.

Of `rank`, from your items to the ranking that you get:
- It refuses a call just when `closest` is below 1, the limit is NaN, or a distance fails or is NaN.
- Every alternative takes part once, with its own weight, in order of distance. A tie goes to the
  earlier item.
- An alternative can win a place only if there's no limit, or its distance is at most the limit. All
  such alternatives count in full, so a limit that every one is within leaves nothing out.
- Each `among_closest` and `nearest` is exactly the share of possible worlds in which that happens,
  with all of your items counted, even the pruned ones.
- A limit never raises either of an item's chances.
- `nothing_exists` is the share of worlds in which no item exists within the limit. If nothing is
  beyond the limit, that's the product of the items' chances of being absent. With the `nearest`
  chances, it adds up to 1.
- `pruned` has just the items with a chance of 0, and `certain` just those with a chance of 1. No
  possible world has a pruned item among the closest, or leaves a certain one out.
- Each item that isn't pruned has one standing, and the standings are in order, likeliest first.

Of a ranking's `most_useful_check`:
- It's none just when every item is certain or pruned, and it never names such an item.
- It names the item for which `gain_from_checking` gives the most, and reports that gain. If items
  that are neither certain nor pruned tie for the most, it names the earliest.

Of `shortlist`:
- It refuses a call just when `rank` would, or the bar is 0 or more than 1.
- An item is listed just when its exact chance is at least the bar, so rounding never loses one.
- A listed item's two chances are exact, with all of your items counted. Ties, the limit and the
  order of the list follow the same rules as in a ranking.
- `unlikely` has just the items with a chance above 0 and below the bar. `pruned` and `certain` are
  as for `rank`, whatever the bar. Every item is just one of listed, unlikely and pruned.
- `no_listed_nearest` and the listed items' chances of being nearest add up to exactly 1.
- Its `most_useful_check` is none just when every listed item is certain. Otherwise it names the item
  for which `gain_from_checking` gives the most, and reports that gain. If items tie for a gain above
  0, it names the earliest.

An item keeps the weights and the chance of absence that you gave it, apart from alternatives that
can't happen, and is refused only for the reasons under "What goes in". `Fraction`'s `add` and
`compare` are exact.

### Where the proofs stop
- They cover the calls that return. That a call doesn't panic is only tested.
- They cover items whose values are Ints, with a distance that's an Int, an F64 or an `(F64, Int)`,
  from a function that has no effects (proved.stet). Other types run the same code, but aren't
  proved. That a failing `distance` refuses the call is proved only for Int distances.
- They take the arithmetic of `big` and the sorting of std as given.
- **That the check really is the most useful one is only tested.** It's proved to have the largest
  gain. It's only tested that a gain is the doubt that a measurement is expected to remove, that a
  shortlist's counts just the listed items, and that the check's gain is above 0.
- A limit that every alternative is within is proved to change no chance. That it changes no gain
  and no check is only tested.
- That reducing a fraction keeps its value is checked on every call. That it ends in lowest terms,
  which `==` relies on, is only tested.
- Also only tested are `to_float`, how fractions and failures print, which failure a refused call
  gets, how often `distance` is called, and the panic for a position that isn't in the list.

The tests compare whole rankings, shortlists, gains and checks with a model that lists every possible
world, on thousands of small cases, with and without a limit. In longer lists, they compare a gain
with the result of measuring the item and ranking again. Time and memory are only tested, in
tests/cost.tests, tests/large.tests and tests/pace.tests.
