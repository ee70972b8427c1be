# Notes

## Rules that must always hold
1. An item's chance is exactly the share of possible worlds in which it exists, is within any limit
   and is among the closest few. Nothing is rounded, sampled or averaged.
2. The chances of being nearest, and the chance that nothing exists (within any limit), add up to
   exactly one.
3. Of two items at the same distance, the one that's earlier in my list is nearer.
4. An item is pruned only if there's no possible world in which it reaches the rank that I asked
   for, and is called certain only if it does so in every one.
5. An item is on a shortlist exactly when its true chance reaches the bar, and its standing is the
   one that the full ranking gives it. Every other item is either unlikely or pruned, and not both.
6. No other item would tell me more about the ranked or listed ones, on average, than the one that
   I'm told to check, however long that one takes to find.
7. A limit never raises an item's chance, and a limit that every alternative is within changes no
   answer.
8. At an everyday bar, a shortlist never takes much longer than the full ranking would, or than a
   second if that's more.

## Other rules
- An alternative with a weight of 0 can't happen. It's dropped, and its distance is never asked for.
- An item whose chance of being absent is 1 is always pruned, and needs no alternatives.
- A distance or a limit may be negative or infinite, and 0.0 ties with -0.0.
- If `closest` is at least the number of items, an item's chance is just that of existing within any
  limit.
- A limit that's NaN, or has one inside it, is refused even if there are no items.
- The distance is still asked for an alternative that's beyond the limit, and its failure or NaN
  still refuses the call.
- Standings with equal chances are ordered by the chance of being nearest, and then by position.
- A check is taken to show an item's exact value, or that it's absent.
- Asking for the gain of a position that isn't in the list is the caller's bug, and panics.
