# Reviews

## 2027-01-07, after known marks
**No bug was found.** These were tried from a program that imports the package:
- All nine calls, on 240,000 generated cases, against a separate model written from the tickets.
  They had many ties, empty and unsorted lists, bad searches, keys and limits at the ends of an Int,
  known marks that cover or clash, and stretches of up to 20,000 items. Every answer and refusal
  agreed.
- A clock that drifts 50 ppm for 5.5 hours, with eight seeds. Found marks recovered all the true
  pairs, with or without a known mark at each end.
- Large lists. Pairing took up to 0.2 s for a million items a side, and 1.6 s for ten million, at
  tolerances from 0 to the largest. Finding with a million known marks took under 1 s.
- The version before known marks. `find_marks` is now faster, `pair_keys` takes about the same time,
  and `stet add` no longer warns about a loop.

### For the owner to decide
README.md or NOTES.md names each of these, but they could still hurt a user.
1. **One mistyped known mark can throw out most of the good ones.** On the drifting clock, with a
   digit missing from the last known mark's right key, about 350 of the 390 stretches were
   `:backward`, and pairing recovered 10% of the true pairs. The call succeeds, and `:backward`
   doesn't say that a known mark was the cause, or which. For a small case, take the lists and
   search in README.md's example of known marks, with just (2000, 650). Both stretches are backward,
   and nothing is then paired within 10. Should such a clash have its own reason, or be refused?
2. **`expected_key` is slow on many keys,** since it checks all the marks on every call. A million
   keys with 20,000 marks took 25 s, where pairing by a million marks takes under 0.2 s. Should
   there be a call that takes a list of keys?
3. **A search with no limits on one long stretch needs a lot of memory.** With `least` and `most` at
   the ends of an Int, 5,000 items a side took 0.8 GB, and 10,000 took 3.1 GB and 7 s. You've
   settled that there's no limit, so this is just to show how soon it matters.
4. **One event that's logged several times can give a mark by itself.** Left [0, 0, 0, 50, 100] and
   right [7, 53, 103], with differences 0 to 9, width 0 and size 5, give (0, 7) and no warning,
   though two separate events agree on 3. Should equal keys count once?
