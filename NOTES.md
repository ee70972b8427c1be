# Notes

## Open questions
- SPEC.md doesn't say what makes an item "most useful to check". Here it's the item whose exact
  measurement is expected to remove the most doubt about who is among the closest, where doubt is the
  sum of `p * (1 - p)` over all the items' chances. Entropy wouldn't be an exact fraction, and the
  gain in right guesses is often 0 for every item while the answer is still open.
- SPEC.md asks for "a stated order" for ties, and doesn't state one. Here the item that's earlier in
  the caller's list is nearer.
- SPEC.md gives no sizes. Here the check is always the exact best, which takes two minutes for 100
  places among 1,000 items that all overlap. The alternative is a second call that tries only the
  few most doubtful items. It would be quick, but wouldn't keep rule 6.

## Rules that must always hold
1. An item's chance is exactly the share of possible worlds in which it exists and is among the
   closest few. Nothing is rounded, sampled or averaged.
2. The chances of being nearest, and the chance that nothing exists, add up to exactly one.
3. Of two items at the same distance, the one that's earlier in my list is nearer.
4. An item is pruned only if there's no possible world in which it reaches the rank that I asked for.
5. An item is called certain only if it's among the closest few in every possible world.
6. No other item would tell me more, on average, than the one that I'm told to check.

## Other rules
- An alternative with a weight of 0 can't happen. It's dropped, and its distance is never asked for.
- An item whose chance of being absent is 1 is always pruned, and needs no alternatives.
- Negative and infinite distances are ranked like any other, and 0.0 ties with -0.0.
- If `closest` is at least the number of items, an item's chance is just that of existing.
- Standings with equal chances are ordered by the chance of being nearest, and then by position.
- A check is taken to show an item's exact value, or that it's absent. It's chosen for what it says
  about who is among the closest, and not about their order.
- Asking for the gain of a position that isn't in the list is the caller's bug, and panics.
