# Notes

## Rules that must always hold
1. Each item is either in just one pair or listed as unmatched, and pairs never cross in order.
2. No partner is earlier or later than I allowed.
3. No other such pairing has more pairs, or as many with less total distance.
4. The offsets and their median are those of the pairs that I was given.
5. Ties are settled the same way every time: they go to the earliest items, on both sides and in
   every pair.
6. Lists that are in order always get a pairing, however large their keys or the tolerance. With
   marks, they do unless a mark breaks the order or an expected key doesn't fit in an Int.
7. With marks, rules 1 to 5 hold, measured from the expected keys. Those are the same whether I ask
   for one or for a whole list, and they never reorder my items.
8. Finding gives marks in an order that pairing accepts. Every known mark is among them, once and
   unchanged, and no more found marks are dropped than that order demands.
9. Repeating an item in the right list never changes what finding gives.

## Other rules
- With marks, the left list's order is that of its own keys. One that falls is refused, even if both
  keys have the same expected key.
- Marks that break the order are refused even if no key needs them, as when a list is empty.
- If a search is bad in several ways, the failure names a least above the most, or else a negative
  width, or else a size below 1.
- There's no limit on memory, so a long stretch with a very wide range of differences can run out.
