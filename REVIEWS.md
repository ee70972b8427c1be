# Reviews

## 2027-01-09, at 9e2482e
I found no wrong answer and no panic. I found two bugs of speed, both in `shortlist`.

### What I tried
All of it was through a caller or tests that aren't committed.
- 32,800 rankings and shortlists of up to 16 items, against a separate model in Python. Every
  standing, list, gain and check agreed. They had many ties, repeated items, weights of 0 and of the
  largest Int, chances of absence next to 0 and 1, bars that were just an item's chance, and limits
  that were just an alternative's distance or at either end of Int.
- Distances and limits that were F32s, Durations, Texts, lists, tuples and records, with both zeros,
  infinities and a NaN inside. `to_float` and printing, for fractions down to 1 in 2^100,000.
- Times for up to 500,000 tied items, 200,000 vans with a place for each, very low and very high
  bars, and items with many alternatives.

### Bugs
In both, a value is its own distance, every weight is 1 and no item may be absent.

**1. A shortlist takes minutes on a few items that have many alternatives,** as a tracker's samples
would be.
- Input: 10 items, where item i has the values `10 * j + i` for each j in `0..20_000`. Ask for the
  closest 3, with a bar of 1/100.
- Right: about what `rank` takes, which is 0.2 s. All ten items are listed, so the shortlist has just
  the ranking's standings. README.md says that its time grows with the number of items that can come
  ahead of a listed one, and there are only ten.
- Seen: `shortlist` took 209 s, before any check was asked for.

| Alternatives for each item | `rank` | `shortlist` |
|-:|-:|-:|
| 1,000 | 11 ms | 0.4 s |
| 4,000 | 45 ms | 9 s |
| 10,000 | 0.1 s | 57 s |
| 20,000 | 0.2 s | 209 s |

Two items with 50,000 each (`2 * j + i`, the closest 1) took 76 s, where `rank` took 28 ms.

**2. Alternatives beyond the limit cost a shortlist far more than a sort.**
- Input: 10 items, where item i has the values `10 * j + i` for each j in `0..1000`, and also
  `1_000_000 + j` for each j in `0..100_000`. Ask for the closest 3, with a bar of 1/1000 and a limit
  of 10,000.
- Right: under a second. The ticket and README.md both say that alternatives beyond a limit cost
  little more than a sort. The shortlist takes 0.35 s without the far ones, and `rank` takes 0.14 s
  with them.
- Seen: `shortlist` took 47 s. With 10,000 far ones for each item, it took 4.4 s.

### For the owner to decide
These are gaps that README.md or NOTES.md names, and that could hurt a user.
- **A shortlist's check can take minutes when just one item is listed.** Put item i at i, absent with
  chance 999/1000, for each i in `0..n`, and a known item at n. For the closest 3 and a bar of 1/100,
  only the known one is listed. `shortlist` takes 0.2 s at most, but `most_useful_check` takes 5 s
  for n = 1,000, 43 s for 2,000 and 312 s for 4,000. NOTES.md lets a check take any time. But
  README.md says that the time grows with the square, where this is the cube, and none of its three
  slow cases is this one.
- **A bar of 1 can be slow, though it only asks for the certain items.** With 20,000 items in a line,
  each absent with chance 9999/10,000, and a known one behind them, the empty shortlist for the
  closest 30 takes 21 s. For the closest 10, it takes 33 ms. This is README.md's item that falls
  short of the bar by a trillionth.
- **One van that may be in a far corner can use up the memory.** Among 40,000 vans like the bench's,
  with no limit, `shortlist` took 39 s and 3 GB. Nothing warns of it or refuses the call.
- **A caller that gives no limit may have stopped compiling.** A function that returns
  `nearish.rank(items, 0, gap)`, and says `fails InvalidRank | InvalidDistance`, is now refused. The
  ticket says that such calls "stay as they're written". This is the second question in NOTES.md.

## 2027-01-09, second review, at 5c8f6bd
I found no wrong answer and no panic. I found two more bugs of speed. The code hasn't changed since
the first review, so its two bugs are still open.

### What I tried
All of it was from separate projects that added the package as README.md says.
- 1,166 lists of 17 to 45 items, each ranked and shortlisted, against a separate model in Python.
  Every standing agreed. So did the gains of each check and of two random items, which the model
  found by measuring the item and ranking again. Each check had the most gain.
- Empty lists, lists of missing items, a list changed after it was ranked, and a distance that fails
  beyond the limit. Distances that were u8s, i128s, Bools, Moments and Decimals, an F32 just at the
  limit, and both zeros among 300,000 items.
- `stet release` and `stet prove deps` in a user's project. Both pass.
- Times for items that are all certain, for items at one depot, for a place for all or all but one,
  for every item's gain, and for a million vans.

### Bugs
In both, a value is its own distance and every weight is 1.

**1. A shortlist takes minutes on overlapping items, even when every one is certain or pruned.**
- Input: item 0 is known at 0. For each i in `1..n`, item i is at `i` or `n + i`. Item n is known at
  `10 * n`. None may be absent. Ask for the closest n, with a bar of 1/2.
- Right: about what `rank` takes. Items 0 to n - 1 are certain, item n is pruned, and item 0 is surely
  nearest, so nothing is contested. README.md says that certain and pruned items cost little more
  than a sort. No item has more than two alternatives, so this isn't the first review's input.
- Seen: the right list, after 145 s for n = 250,000. With a place for every item, so that all are
  certain, it still took 69 s, where `rank` took 80 ms.

| n | `rank` | `shortlist` |
|-:|-:|-:|
| 25,000 | 8 ms | 4 s |
| 100,000 | 39 ms | 31 s |
| 250,000 | 0.1 s | 145 s |

**2. With a place for every item, asking for each one's gain takes minutes,** though the check is
found at once. README.md says to use `gain_from_checking` to weigh checks that differ in cost, which
takes every gain, and it doesn't say that this is slow.
- Input: 4,000 items, where item i is at i, and is absent with chance 1/50. Rank the closest 4,000,
  and call `gain_from_checking` for each item.
- Right: about a second. No item affects another, so each gain is just the item's own doubt, 49/2500.
  `rank` takes 0.4 s, and `most_useful_check`, which has to compare all those gains, takes 0.2 s.
- Seen: the right gains, after 119 s. It took 2 s for 1,000 items, and 16 s for 2,000.

### For the owner to decide
These are gaps that README.md names, and that could hurt a user.
- **An ordinary fleet of a million vans takes three minutes and 3 GB.** They're like the bench's,
  with no stray and no limit, for the closest 3 and a bar of 1/100. Just 21 are listed, but
  `shortlist` took 40 s, and its check 135 s. That fits README.md's rule of the square, but it's none
  of the three slow cases, and the table's only row for a million vans says 0.9 s.
- **One place fewer can make a check 700 times as slow.** For the items of bug 2, `most_useful_check`
  takes 0.2 s for the closest 4,000, and 190 s for the closest 3,999. README.md warns of minutes for
  items that all overlap, and none of these do.
