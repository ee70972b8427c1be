# Notes

## Open questions
There are none.

## Rules that must always hold
1. An item's chance is exactly the share of possible worlds in which it exists, is within any limit
   and is among the closest few. Nothing is rounded, sampled or averaged.
2. The chances of being nearest, and the chance that nothing exists (within any limit), add up to
   exactly one.
3. Of two items at the same distance, the one that's earlier in my list is nearer.
4. An item is pruned only if there's no possible world in which it reaches the rank that I asked for.
5. An item is called certain only if it's among the closest few in every possible world.
6. No other item would tell me more, on average, than the one that I'm told to check.
7. An item is on a shortlist exactly when its true chance reaches the bar, and its standing is the
   one that the full ranking gives it.
8. In a shortlist, every item is just one of listed, unlikely and pruned. Falling short of the bar
   never makes it pruned.
9. No other item would tell me more about the listed ones, on average, than the one that a shortlist
   tells me to check.
10. A limit never raises an item's chance, and a limit that every alternative is within changes no
    answer.
11. At an everyday bar, a shortlist never takes much longer than the full ranking would, or than a
    second if that's more.

## Other rules
- An alternative with a weight of 0 can't happen. It's dropped, and its distance is never asked for.
- An item whose chance of being absent is 1 is always pruned, and needs no alternatives.
- Negative and infinite distances are ranked like any other, and 0.0 ties with -0.0.
- If `closest` is at least the number of items, an item's chance is just that of existing within
  any limit.
- An alternative that's exactly at the limit is within it, and a limit may be negative or infinite.
- A limit that's NaN, or has one inside it, is refused even if there are no items.
- `rank` and `shortlist` are the only two calls, with or without a limit. There's no second pair
  that can't fail with `InvalidLimit`.
- The distance is still asked for an alternative that's beyond the limit, and its failure or NaN
  still refuses the call.
- Standings with equal chances are ordered by the chance of being nearest, and then by position.
- A check is taken to show an item's exact value, or that it's absent.
- The most useful check is the one that's expected to remove the most doubt about who is among the
  closest, where doubt is the sum of `p * (1 - p)` over the items' chances. Who is nearest plays no
  part in it, unless I ask for the closest 1.
- A shortlist sums doubt over the items that are listed now, whatever a check would do to the list.
  Any item may be the one to check, and there's none just when no listed item is in doubt.
- A check is always the exact best, however long that takes. There's no quick, inexact one.
- A bar is above 0 and at most 1, and any other is refused. An empty shortlist isn't a failure.
- Asking for the gain of a position that isn't in the list is the caller's bug, and panics.
