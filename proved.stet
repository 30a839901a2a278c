// What must never happen to a user, worded without the terms that the package's own claims use.
// This file is only here for its proofs.
import ./nearpair {
  FoundMarks, Mark, MarkOutOfOrder, Pair, Pairing, Search, Tolerance, expected_key, expected_keys,
  find_marks, find_marks_by, find_marks_by_with_known, find_marks_with_known, pair_by,
  pair_by_with_marks, pair_keys, pair_keys_with_marks,
}
import ./src/clocks
import ./src/rules

// If neither instrument missed an event, there's a pair for every event.
pub proof fn complete_records_are_fully_paired(left: [Int], right: [Int], tolerance: Tolerance) {
  require left.size == right.size
  require every i in 0..left.size { -tolerance.early <= right[i] - left[i] <= tolerance.late }
  claim if pair_keys(left, right, tolerance) returns pairing { pairing.pairs.size == left.size }

  in_step = range_list(0, left.size)
    .map(i => Pair { left: Size(i), right: Size(i), offset: right[i] - left[i] })
  prove rules.is_allowed(left, right, tolerance, in_step)
  if pair_keys(left, right, tolerance) returns pairing {
    prove every at in 0..pairing.pairs.size { at <= pairing.pairs[at].left }
    prove pairing.pairs.last() is none or pairing.pairs[pairing.pairs.size - 1].left < left.size
  }
}

// Allowing more never costs a pair.
pub proof fn a_wider_tolerance_loses_no_pairs(
  left: [Int],
  right: [Int],
  narrow: Tolerance,
  wide: Tolerance,
) {
  require narrow.early <= wide.early, narrow.late <= wide.late
  claim if pair_keys(left, right, narrow) returns before {
    pair_keys(left, right, wide).pairs.size >= before.pairs.size
  }
}

// No item is reported as both paired and unmatched.
pub proof fn a_paired_item_is_not_unmatched(left: [Int], right: [Int], tolerance: Tolerance) {
  claim if pair_keys(left, right, tolerance) returns pairing {
    every pair in pairing.pairs {
      not pairing.unmatched_left.has(pair.left) and not pairing.unmatched_right.has(pair.right)
    }
  }
}

// An item never goes unmatched in favor of the next in its list, if it would do just as well.
pub proof fn no_item_loses_a_tie_to_the_next(
  left: [Int],
  right: [Int],
  tolerance: Tolerance,
  at: Size,
) {
  claim if pair_keys(left, right, tolerance) returns pairing
      and pairing.pairs.get(at) is some(pair) {
    if pair.left > 0 and pairing.unmatched_left.has(pair.left - 1) {
      is_worse(right[pair.right] - left[pair.left - 1], pair.offset, tolerance)
    }
  }

  claim if pair_keys(left, right, tolerance) returns pairing
      and pairing.pairs.get(at) is some(pair) {
    if pair.right > 0 and pairing.unmatched_right.has(pair.right - 1) {
      is_worse(right[pair.right - 1] - left[pair.left], pair.offset, tolerance)
    }
  }

  if pair_keys(left, right, tolerance) returns pairing and at < pairing.pairs.size {
    pairs = pairing.pairs
    pair = pairs[at]
    if pair.left > 0 and pairing.unmatched_left.has(pair.left - 1) {
      an_earlier_pair_is_worse(left, right, tolerance, pairs, at, pair.left - 1, pair.right)
    }

    if pair.right > 0 and pairing.unmatched_right.has(pair.right - 1) {
      an_earlier_pair_is_worse(left, right, tolerance, pairs, at, pair.left, pair.right - 1)
    }
  }
}

spec fn is_worse(offset: Int, chosen: Int, tolerance: Tolerance) -> Bool {
  offset < -tolerance.early
    or offset > tolerance.late
    or max(offset, -offset) > max(chosen, -chosen)
}

// Otherwise, putting items i and j in that pair's place would give a rival that wins the tie.
proof fn an_earlier_pair_is_worse(
  left: [Int],
  right: [Int],
  tolerance: Tolerance,
  pairs: List<Pair>,
  at: Size,
  i: Size,
  j: Size,
) {
  require rules.is_allowed(left, right, tolerance, pairs),
    rules.has_earliest_items(left, right, tolerance, pairs)
  require at < pairs.size <= 1 << 48,
    i <= pairs[at].left,
    j <= pairs[at].right,
    i + j < pairs[at].left + pairs[at].right
  require at == 0 or (pairs[at - 1].left < i and pairs[at - 1].right < j)
  claim is_worse(right[j] - left[i], pairs[at].offset, tolerance)

  if not is_worse(right[j] - left[i], pairs[at].offset, tolerance) {
    rival = pairs[..at] + [Pair { left: i, right: j, offset: right[j] - left[i] }] + pairs[at + 1..]
    prove rules.is_allowed(left, right, tolerance, rival)

    // It's no farther in that pair, and the same in all the others.
    prove rules.is_as_good(rival, pairs)
  }
}

// Correcting the clock never reorders two items.
pub proof fn expected_keys_keep_their_order(earlier: Int, later: Int, marks: [Mark]) {
  require earlier <= later
  claim if expected_key(earlier, marks) returns first
      and expected_key(later, marks) returns second {
    first <= second
  }

  if rules.marks_are_in_order(marks) { clocks.order_is_kept(earlier, later, marks) }
}

// A mark is one moment, so its left key is expected at its right key, and is never refused.
pub proof fn a_mark_is_expected_at_itself(marks: [Mark], at: Size) {
  require rules.marks_are_in_order(marks), at < marks.size
  claim expected_key(marks[at].left, marks) == marks[at].right

  clocks.a_mark_is_kept(marks, at)
}

// A list's expected keys are those that come one at a time, and that pairing measures from.
pub proof fn a_list_is_expected_as_its_keys_are(
  left: [Int],
  right: [Int],
  tolerance: Tolerance,
  marks: [Mark],
) {
  claim if expected_keys(left, marks) returns expected {
    expected.size == left.size
      and every at, key in left { expected[at] == expected_key(key, marks) }
  }

  claim if pair_keys_with_marks(left, right, tolerance, marks) returns pairing {
    pairing == pair_keys(expected_keys(left, marks), right, tolerance)
  }
}

// A list is refused in pairing's own words.
pub proof fn a_list_is_refused_as_pairing_would(left: [Int], tolerance: Tolerance, marks: [Mark]) {
  claim if expected_keys(left, marks) fails problem {
    pair_keys_with_marks(left, [], tolerance, marks) fails problem
  }
}

// An empty list of marks gives the answer of the call that takes none.
pub proof fn pairing_with_no_marks_is_plain_pairing(
  left: [Int],
  right: [Int],
  tolerance: Tolerance,
) {
  claim if pair_keys(left, right, tolerance) returns pairing {
    pair_keys_with_marks(left, right, tolerance, []) == pairing
  }
}

// Pairing never refuses marks that were found, whichever lists it's then given.
pub proof fn found_marks_are_accepted(
  left: [Int],
  right: [Int],
  search: Search,
  other_left: [Int],
  other_right: [Int],
  tolerance: Tolerance,
) {
  claim if find_marks(left, right, search) returns found {
    not (pair_keys_with_marks(
      other_left, other_right, tolerance, found.marks,
    ) fails MarkOutOfOrder { .. })
  }
}

// Nor does it refuse them when some were known, however badly those fit the lists.
pub proof fn known_and_found_marks_are_accepted(
  left: [Int],
  right: [Int],
  search: Search,
  known: [Mark],
  tolerance: Tolerance,
) {
  claim if find_marks_with_known(left, right, search, known) returns found {
    not (pair_keys_with_marks(left, right, tolerance, found.marks) fails MarkOutOfOrder { .. })
  }
}

// A known mark comes back just once, and no guess can change where its moment is expected.
pub proof fn a_known_mark_comes_back_once_and_still_holds(
  left: [Int],
  right: [Int],
  search: Search,
  known: [Mark],
  mine: Mark,
) {
  require known.has(mine)
  claim if find_marks_with_known(left, right, search, known) returns found {
    found.marks.count(mark => mark == mine) == 1
      and expected_key(mine.left, found.marks) == mine.right
  }

  if find_marks_with_known(left, right, search, known) returns found
      and found.marks.find(mine) is some(at) {
    a_mark_is_expected_at_itself(found.marks, at)
  }
}

// An empty list of known marks gives the answer of the call that takes none.
pub proof fn finding_with_no_known_marks_is_plain_finding(
  left: [Int],
  right: [Int],
  search: Search,
) {
  claim if find_marks(left, right, search) returns found {
    find_marks_with_known(left, right, search, []) == found
  }
}

// Logging an event on the right several times never changes what's found.
pub proof fn repeats_on_the_right_change_nothing(
  left: [Int],
  right: [Int],
  repeated: [Int],
  search: Search,
  known: [Mark],
) {
  require repeated.is_sorted()
  require every key in right { repeated.has(key) }
  require every key in repeated { right.has(key) }
  claim if find_marks_with_known(left, right, search, known) returns found {
    find_marks_with_known(left, repeated, search, known) == found
  }

  if rules.is_ascending(right) {
    same_members_sorted(right.deduped(), repeated.deduped(), (a, b) => a < b)
  }
}

// These two types stand for a user's.
pub data Sent { label: Text, ms: Int }
pub data Heard { samples: List<u8> }

// `pair_by` is only proved for the functions that it's passed. So keep these as parameters, which
// makes its claims cover every key function.
pub fn pair_by_any_keys(
  sent: [Sent],
  heard: [Heard],
  sent_key: fn(Sent) -> Int,
  heard_key: fn(Heard) -> Int,
  tolerance: Tolerance,
) -> Pairing {
  // Items that are in order of their keys always get an answer.
  claim succeeds == (sent.map(sent_key).is_sorted() and heard.map(heard_key).is_sorted())

  // A pair's positions find two items in the user's own lists, whose keys are near enough.
  claim if succeeds {
    every pair in result.pairs {
      -tolerance.early <= heard_key(heard[pair.right]) - sent_key(sent[pair.left]) <= tolerance.late
    }
  }

  pair_by(sent, heard, sent_key, heard_key, tolerance)
}

pub fn pair_by_any_keys_with_marks(
  sent: [Sent],
  heard: [Heard],
  sent_key: fn(Sent) -> Int,
  heard_key: fn(Heard) -> Int,
  tolerance: Tolerance,
  marks: [Mark],
) -> Pairing {
  // A pair's offset is from the key that `expected_key` gives for its left item, and is allowed.
  claim if succeeds {
    every pair in result.pairs {
      pair.offset == heard_key(heard[pair.right]) - expected_key(sent_key(sent[pair.left]), marks)
        and -tolerance.early <= pair.offset <= tolerance.late
    }
  }

  pair_by_with_marks(sent, heard, sent_key, heard_key, tolerance, marks)
}

pub fn find_marks_by_any_keys(
  sent: [Sent],
  heard: [Heard],
  sent_key: fn(Sent) -> Int,
  heard_key: fn(Heard) -> Int,
  search: Search,
) -> FoundMarks {
  // No mark is made up: it has the keys of two of the user's items, whose difference is in range.
  claim if succeeds {
    every mark in result.marks {
      sent.map(sent_key).has(mark.left)
        and heard.map(heard_key).has(mark.right)
        and search.least <= mark.right - mark.left <= search.most
    }
  }

  find_marks_by(sent, heard, sent_key, heard_key, search)
}

pub fn find_marks_by_any_keys_with_known(
  sent: [Sent],
  heard: [Heard],
  sent_key: fn(Sent) -> Int,
  heard_key: fn(Heard) -> Int,
  search: Search,
  known: [Mark],
) -> FoundMarks {
  // No mark is made up: it's one of the user's own, or has the keys of two of their items.
  claim if succeeds {
    every mark in result.marks {
      known.has(mark)
        or (sent.map(sent_key).has(mark.left) and heard.map(heard_key).has(mark.right))
    }
  }

  find_marks_by_with_known(sent, heard, sent_key, heard_key, search, known)
}

// Each item's key is asked for once and in order, on both sides, even if the lists are then
// refused.
pub fn items_asked_for(left: [Int], right: [Int], tolerance: Tolerance) -> (List<Int>, List<Int>) {
  claim result.0 == left and result.1 == right

  var asked_left = List<Int>(), asked_right = List<Int>()
  _ = pair_by(
    left,
    right,
    item => noted(item, edit asked_left),
    item => noted(item, edit asked_right),
    tolerance,
  ) catch _ {}
  (asked_left, asked_right)
}

pub fn items_asked_for_with_marks(
  left: [Int],
  right: [Int],
  tolerance: Tolerance,
  marks: [Mark],
) -> (List<Int>, List<Int>) {
  claim result.0 == left and result.1 == right

  var asked_left = List<Int>(), asked_right = List<Int>()
  _ = pair_by_with_marks(
    left,
    right,
    item => noted(item, edit asked_left),
    item => noted(item, edit asked_right),
    tolerance,
    marks,
  ) catch _ {}
  (asked_left, asked_right)
}

pub fn items_asked_for_in_finding(
  left: [Int],
  right: [Int],
  search: Search,
) -> (List<Int>, List<Int>) {
  claim result.0 == left and result.1 == right

  var asked_left = List<Int>(), asked_right = List<Int>()
  _ = find_marks_by(
    left,
    right,
    item => noted(item, edit asked_left),
    item => noted(item, edit asked_right),
    search,
  ) catch _ {}
  (asked_left, asked_right)
}

pub fn items_asked_for_with_known_marks(
  left: [Int],
  right: [Int],
  search: Search,
  known: [Mark],
) -> (List<Int>, List<Int>) {
  claim result.0 == left and result.1 == right

  var asked_left = List<Int>(), asked_right = List<Int>()
  _ = find_marks_by_with_known(
    left,
    right,
    item => noted(item, edit asked_left),
    item => noted(item, edit asked_right),
    search,
    known,
  ) catch _ {}
  (asked_left, asked_right)
}

fn noted(item: Int, edit asked: List<Int>) -> Int {
  asked.push(item)
  item
}
