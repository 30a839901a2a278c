# Reviews

## 2027-01-07, after known marks
**No bug was found.** These were tried from a program that imports the package:
- All nine calls, on 240,000 generated cases, against a separate model written from the tickets.
  They had many ties, empty and unsorted lists, bad searches, keys and limits at the ends of an Int,
  known marks that cover or clash, and stretches of up to 20,000 items. Every answer and refusal
  agreed.
- A clock that drifts 50 ppm for 5.5 hours, with eight seeds. Found marks recovered all the true
  pairs, with or without a known mark at each end.
- Large lists. Pairing took up to 0.2 s for a million items a side, and 1.6 s for ten million, at
  tolerances from 0 to the largest. Finding with a million known marks took under 1 s.
- The version before known marks. `find_marks` is now faster, `pair_keys` takes about the same time,
  and `stet add` no longer warns about a loop.

### For the owner to decide
README.md or NOTES.md names each of these, but they could still hurt a user.
1. **One mistyped known mark can throw out most of the good ones.** On the drifting clock, with a
   digit missing from the last known mark's right key, about 350 of the 390 stretches were
   `:backward`, and pairing recovered 10% of the true pairs. The call succeeds, and `:backward`
   doesn't say that a known mark was the cause, or which. For a small case, take the lists and
   search in README.md's example of known marks, with just (2000, 650). Both stretches are backward,
   and nothing is then paired within 10. Should such a clash have its own reason, or be refused?
2. **`expected_key` is slow on many keys,** since it checks all the marks on every call. A million
   keys with 20,000 marks took 25 s, where pairing by a million marks takes under 0.2 s. Should
   there be a call that takes a list of keys?
3. **A search with no limits on one long stretch needs a lot of memory.** With `least` and `most` at
   the ends of an Int, 5,000 items a side took 0.8 GB, and 10,000 took 3.1 GB and 7 s. You've
   settled that there's no limit, so this is just to show how soon it matters.
4. **One event that's logged several times can give a mark by itself.** Left [0, 0, 0, 50, 100] and
   right [7, 53, 103], with differences 0 to 9, width 0 and size 5, give (0, 7) and no warning,
   though two separate events agree on 3. Should equal keys count once?

## 2027-01-07, a second look, where the first didn't
**No bug was found.** These were tried from programs that import the package:
- Other targets. On 60,000 generated cases of pairing by marks and finding with known marks, with
  keys around 2^31, 2^53 and the ends of an Int, the native, JavaScript and Wasm builds all agreed
  with a new model. On 80 cases of 20,000 items, they agreed with each other.
- Clocks that wander or jump by 500 ms, long outages on either side, a late start, bursts, and 20%
  losses. Found marks recovered at least 99.7% of the true pairs.
- 24 more shapes for speed, at one and four million items, such as offsets that are hard to sort,
  one-sided tolerances and one item against all. Time grew about in step, to at most 2.6 s.
- Slices, optionals, bytes and Moments as items, 16 tasks at once whose key functions wait, a key
  function that panics, a negative limit edited into a `Tolerance`, and an importer whose modules
  have the same names as the package's.
- The importer tests of two earlier versions, claims on an importer's own types, and releasing both
  the package and a program that uses it.

### For the owner to decide
The first four follow SPEC.md and the tickets, but could hurt a user. README.md doesn't warn of the
first two.
1. **One wrong found mark can throw out the good ones after it,** even with no known marks. Take
   left [0, 11, 30, 100, 150, 220, 300, 390, 500] and right [105, 155, 225, 305, 395, 505, 900, 911,
   930], with differences 0 to 1000, width 0 and size 3. Two stretches agree on 5, but the one mark
   is (11, 911), and those two are `:backward`. Pairing within 5 then gives three false pairs and
   none of the six true ones. On 2,000 events, with one passage played twice and missed on the right
   the first time, a range of an hour either way recovered 4 to 12% of the true pairs, and 2 s
   recovered all. `skipped` lists the good stretches, and not the bad one. Should finding keep the
   most marks that are in order, and not the earliest?
2. **Correct known marks can lose pairs if partners are steadily late.** Found marks take in the
   delay, and marks read from the two clocks don't, so the expected keys swing between them. Take
   left [0, 100, 250, 450, 700, 1000], each partner 30 later, differences 0 to 50, width 0 and size
   3. Pairing within 5 by the found marks gives six pairs, and with the known mark (0, 0), two. On
   the drifting clock, with a delay of 100 ms and a tolerance of 20, a known mark every five minutes
   cut the true pairs from 100% to about 73%. No stretch was skipped. Should README.md say that a
   known mark has to include the delay?
3. **A tolerance as wide as the gap between events can make every pair false,** since more pairs
   always win. Left [0, 100, …, 800] and right [100, 200, …, 900] give the eight exact pairs within
   99, and nine pairs that are all one event off within 100. README.md only says that widening "may
   change who is paired with whom". Should it warn of this, as it does for finding?
4. **Finding is slow on coarse keys,** since equal keys each count as candidates. With a million
   items a side, 1,000 to a key, differences -2 to 2, width 0 and size 50, it took 156 s to skip
   every stretch. With 100 to a key it took 13 s. Pairing those lists takes 0.1 s. This bears on
   the earlier question of whether equal keys should count once.
5. **`stet publish` passes, but with 23 `not-assumed` warnings about proved.stet.** It says that
   programs which trust the published package will have to prove the claims that they rely on.
   Adding it from a folder, as README.md says to, gives no such warning. Will it be published?
