# Notes

## Open questions about the spec
- **Does "ordered" mean sorted by key?** We take it so, since the gaps that the spec splits at only
  make sense then. Keys may repeat. A list whose keys ever fall is refused, and never sorted for the
  caller.
- **What's the median of an even number of offsets?** We take the lower of the middle two, so that
  it's a whole number and an offset that really occurred.
- **How are the items returned?** As positions in the caller's lists, so nothing is copied, and
  equal items can be told apart.
- **May a key function fail?** We take it that every item has a key, so one that can fail doesn't
  compile. `pair_by` could pass its failure on instead.
- **Is there a limit on time or memory?** The spec gives none, so no test or proof sets one. A
  change that made large lists slow would only show as test/large.stet taking longer.

## Rules that must always hold
1. No item is used twice, and pairs never cross in order.
2. No partner is earlier or later than I allowed.
3. No other such pairing has more pairs, or as many with less total distance.
4. No item goes missing: each one is either in a pair or listed as unmatched.
5. The offsets and their median are those of the pairs that I was given.
6. Ties are settled the same way every time: they go to the earliest items, on both sides and in
   every pair.
7. Lists that are in order always get an answer, however large their keys or the tolerance.

## Other rules
- If both lists are out of order, the failure names the left one. It names the first key that falls.
- `pair_by` asks for each item's key once, before it checks the order.
