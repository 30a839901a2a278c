# Notes

## Open questions about the spec
- **May `SkipReason.all`, `SkipReason.from_name` and `Int(reason)` stop building?** The ticket only
  lets a match on every reason break. But `:overruled` holds a position, and Stet has those three
  only if no case holds anything. A new field for the position would instead break patterns on
  `SkippedStretch`, which seem commoner. So we let those three go. `reason.name` still works.

## Rules that must always hold
1. No item is used twice, and pairs never cross in order.
2. No partner is earlier or later than I allowed.
3. No other such pairing has more pairs, or as many with less total distance.
4. No item goes missing: each one is either in a pair or listed as unmatched.
5. The offsets and their median are those of the pairs that I was given.
6. Ties are settled the same way every time: they go to the earliest items, on both sides and in
   every pair.
7. Lists that are in order always get an answer, however large their keys or the tolerance. With
   marks, they do unless a mark breaks the order or an expected key doesn't fit in an Int.
8. Correcting the clock never reorders my items.
9. Marks that were found are always in an order that pairing accepts, along with any known ones.
10. With marks, rules 1 to 6 hold, measured from the expected keys.
11. Every known mark comes back, once and unchanged.
12. With no known marks, finding's answer is exactly that of the calls that take none.
13. Finding drops no more found marks than their order, and that of the known ones, demands.
14. Repeating an item in the right list never changes what finding gives.
15. A list's expected keys are the ones that I get one at a time, and that pairing measures from.

## Other rules
- If both lists are out of order, the failure names the left one. It names the first key that falls.
- A call that takes key functions asks for each item's key once, before it checks anything.
- With marks, the left list's order is that of its own keys. One that falls is refused, even if both
  keys have the same expected key.
- Marks that break the order are refused even if no key needs them, as when a list is empty.
- A window may reach beyond the least or the most difference, but it only ever holds candidates.
- If a search is bad in several ways, the failure names a least above the most, or else a negative
  width, or else a size below 1.
- There's no limit on memory, so a long stretch with a very wide range of differences can run out.
