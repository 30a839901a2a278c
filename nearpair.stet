// Pairs the items of two ordered lists one to one by their nearest keys, as when two instruments
// have recorded the same events at slightly different times, and each has missed a few.

pub module

// Without this, `stet add` warns that the package could panic. It doesn't cover a key function.
must not panic

import ./src/clocks
import ./src/finding
import ./src/finding_rules {
  is_from_a_stretch, is_rightly_skipped, is_valid, keeps_the_most, stretch_count, uncovered_count,
}
import ./src/medians
import ./src/parts
import ./src/positions
import ./src/rules {
  all_fit, expected_at, fits_in_an_int, has_earliest_items, is_allowed, is_ascending,
  is_first_break, is_first_fall, is_first_misfit, is_median, is_strictly_ascending, is_the_rest,
  is_unbeaten, marks_are_in_order,
}
import ./src/table_proof
import ./src/terms
import ./src/ties

pub type Distance = terms.Distance
pub type Tolerance = terms.Tolerance
pub type Pair = terms.Pair
pub type Mark = terms.Mark
pub type MarkOutOfOrder = clocks.MarkOutOfOrder
pub type ExpectedKeyOutOfRange = clocks.ExpectedKeyOutOfRange
pub type Search = terms.Search
pub type InvalidSearch = finding.InvalidSearch
pub type FoundMarks = terms.FoundMarks
pub type SkippedStretch = terms.SkippedStretch
pub type SkipReason = terms.SkipReason

pub data Pairing {
  // In the order of both lists.
  pairs: List<Pair>,
  // The positions of the items that have no partner, in order.
  unmatched_left: List<Size>,
  unmatched_right: List<Size>,
  // Of an even number of offsets, it's the lower of the middle two. It's none if there are no
  // pairs.
  median_offset: Int?,
}

pub type Side = left | right

// The item at this position has a smaller key than the one before it.
pub data OutOfOrder { side: Side, position: Size }

OutOfOrder is Shown {
  fn text(self) -> Text {
    "the {@side.name} list is out of order: item {@position} has a smaller key than the one before"
  }
}

// Finds the pairing that has the most pairs, and then the least total distance. Of those that
// tie, it returns the one that uses the earliest items. Each list has to be in order of its key,
// and each item's key is asked for once.
pub fn pair_by<Left: Any, Right: Any>(
  left: [Left],
  right: [Right],
  left_key: fn(Left) -> Int,
  right_key: fn(Right) -> Int,
  tolerance: Tolerance,
) -> Pairing fails OutOfOrder {
  // The answer or refusal is that of `pair_keys` for the items' keys, so its claims hold here too.
  spec left_keys = left.map(left_key)
  spec right_keys = right.map(right_key)
  claim succeeds == (is_ascending(left_keys) and is_ascending(right_keys))
  claim if succeeds { result == pair_keys(left_keys, right_keys, tolerance) }
  claim if fails problem { pair_keys(left_keys, right_keys, tolerance) fails problem }

  // Only a key function can make it panic or loop forever.
  claim never panics
  claim terminates

  pair_keys(left.map(left_key), right.map(right_key), tolerance)
}

// The same as `pair_by`, for lists that are their own keys.
pub fn pair_keys(left: [Int], right: [Int], tolerance: Tolerance) -> Pairing fails OutOfOrder {
  // Lists are refused if they're out of order, and all others get an answer.
  claim succeeds == (is_ascending(left) and is_ascending(right))
  claim never panics
  claim terminates

  // A refusal names the first key that falls, in the left list if both are out of order.
  claim if fails OutOfOrder { side, position } { is_first_fall_of(left, right, side, position) }

  // No item is used twice, no pair exceeds the tolerance, and pairs never cross.
  claim if succeeds { is_allowed(left, right, tolerance, result.pairs) }

  // No other such pairing has more pairs, or as many with less total distance.
  claim if succeeds { is_unbeaten(left, right, tolerance, result.pairs) }

  // Ties go to the earliest items, on both sides and in every pair.
  claim if succeeds { has_earliest_items(left, right, tolerance, result.pairs) }

  // Each item is either in a pair or listed as unmatched, and never both.
  claim if succeeds {
    is_the_rest(left.size, result.pairs.map(pair => pair.left), result.unmatched_left)
      and is_the_rest(right.size, result.pairs.map(pair => pair.right), result.unmatched_right)
  }

  // There's a median whenever there are pairs, and it's that of their offsets.
  claim if succeeds {
    if result.median_offset is some(median) {
      is_median(result.pairs.map(pair => pair.offset), median)
    } else {
      result.pairs.is_empty()
    }
  }

  check_order(left, :left)
  check_order(right, :right)

  var pairs = parts.best_pairs(left, right, tolerance)
  spec found = pairs
  ties.prefer_earliest(left, right, edit pairs)
  proof ties.first_unused_items_are_earliest(left, right, tolerance, found, pairs)
  proof table_proof.best_is_unbeaten(left, right, tolerance, pairs)

  Pairing {
    unmatched_left: positions.unused_positions(left.size, pairs.map(pair => pair.left)),
    unmatched_right: positions.unused_positions(right.size, pairs.map(pair => pair.right)),
    median_offset: medians.median_of(pairs.map(pair => pair.offset)),
    pairs,
  }
}

// The same as `pair_by`, for clocks that disagree. The tolerance, the distances, the offsets and
// their median are all measured from each left item's `expected_key`.
pub fn pair_by_with_marks<Left: Any, Right: Any>(
  left: [Left],
  right: [Right],
  left_key: fn(Left) -> Int,
  right_key: fn(Right) -> Int,
  tolerance: Tolerance,
  marks: [Mark],
) -> Pairing fails OutOfOrder | MarkOutOfOrder | ExpectedKeyOutOfRange {
  // The answer or refusal is that of `pair_keys_with_marks` for the items' keys.
  spec left_keys = left.map(left_key)
  spec right_keys = right.map(right_key)
  claim succeeds
    == (is_ascending(left_keys)
      and is_ascending(right_keys)
      and marks_are_in_order(marks)
      and all_fit(left_keys, marks))
  claim if succeeds {
    result == pair_keys_with_marks(left_keys, right_keys, tolerance, marks)
  }

  claim if fails problem {
    pair_keys_with_marks(left_keys, right_keys, tolerance, marks) fails problem
  }

  claim never panics
  claim terminates

  pair_keys_with_marks(left.map(left_key), right.map(right_key), tolerance, marks)
}

// The same as `pair_by_with_marks`, for lists that are their own keys.
pub fn pair_keys_with_marks(
  left: [Int],
  right: [Int],
  tolerance: Tolerance,
  marks: [Mark],
) -> Pairing fails OutOfOrder | MarkOutOfOrder | ExpectedKeyOutOfRange {
  // There are three reasons to refuse, and no others.
  spec are_lists_ascending = is_ascending(left) and is_ascending(right)
  claim succeeds == (are_lists_ascending and marks_are_in_order(marks) and all_fit(left, marks))
  claim never panics
  claim terminates

  // A refusal gives the first reason that applies, at the first position where it does.
  claim if fails OutOfOrder { side, position } { is_first_fall_of(left, right, side, position) }
  claim if fails MarkOutOfOrder { position } {
    are_lists_ascending and is_first_break(marks, position)
  }

  claim if fails ExpectedKeyOutOfRange { position } {
    are_lists_ascending and marks_are_in_order(marks) and is_first_misfit(left, marks, position)
  }

  // The answer is that of `pair_keys` for the expected keys, so its claims hold of those.
  claim if succeeds {
    result == pair_keys(left.map(key => expected_at(key, marks)), right, tolerance)
  }

  // `pair_keys` checks the order too, but only after the marks, which could also hide a fall.
  check_order(left, :left)
  check_order(right, :right)
  pair_keys(clocks.expected_keys(left, marks), right, tolerance)
}

// Where a left key is expected on the right clock. Between two marks, that's on the straight line
// through them, rounded down. Outside them, it's the key shifted by the nearest mark's difference,
// and with no marks it's the key itself. If it doesn't fit in an Int, the failure's position is 0.
// It checks all the marks on every call, so use `expected_keys` for a list.
pub fn expected_key(key: Int, marks: [Mark]) -> Int fails MarkOutOfOrder | ExpectedKeyOutOfRange {
  claim succeeds == (marks_are_in_order(marks) and fits_in_an_int(expected_at(key, marks)))
  claim if succeeds { result == expected_at(key, marks) }
  claim if fails MarkOutOfOrder { position } { is_first_break(marks, position) }
  claim if fails ExpectedKeyOutOfRange { position } { marks_are_in_order(marks) and position == 0 }
  claim never panics
  claim terminates

  clocks.expected_keys([key], marks)[0]
}

// The `expected_key` of each of a left list's keys, in one pass. The list has to be in order, and
// it's refused just as `pair_keys_with_marks` would refuse it.
pub fn expected_keys(left: [Int], marks: [Mark]) -> List<Int>
    fails OutOfOrder | MarkOutOfOrder | ExpectedKeyOutOfRange {
  claim succeeds == (is_ascending(left) and marks_are_in_order(marks) and all_fit(left, marks))
  claim if succeeds { result == left.map(key => expected_at(key, marks)) }
  claim if fails OutOfOrder { side, position } { side == :left and is_first_fall(left, position) }
  claim if fails MarkOutOfOrder { position } {
    is_ascending(left) and is_first_break(marks, position)
  }

  claim if fails ExpectedKeyOutOfRange { position } {
    is_ascending(left) and marks_are_in_order(marks) and is_first_misfit(left, marks, position)
  }

  claim never panics
  claim terminates

  check_order(left, :left)
  clocks.expected_keys(left, marks)
}

// Guesses marks for two lists whose clocks disagree. It cuts the left list into stretches, and
// takes a mark from each one in which more than half of the different keys agree on a difference,
// and only on one. README.md has the exact rules, and says when the guess goes wrong. Each list has
// to be in order of its key, and each item's key is asked for once.
pub fn find_marks_by<Left: Any, Right: Any>(
  left: [Left],
  right: [Right],
  left_key: fn(Left) -> Int,
  right_key: fn(Right) -> Int,
  search: Search,
) -> FoundMarks fails InvalidSearch | OutOfOrder {
  // The answer or refusal is that of `find_marks` for the items' keys.
  spec left_keys = left.map(left_key)
  spec right_keys = right.map(right_key)
  claim succeeds == (is_valid(search) and is_ascending(left_keys) and is_ascending(right_keys))
  claim if succeeds { result == find_marks(left_keys, right_keys, search) }
  claim if fails problem { find_marks(left_keys, right_keys, search) fails problem }
  claim never panics
  claim terminates

  find_marks(left.map(left_key), right.map(right_key), search)
}

// The same as `find_marks_by`, for lists that are their own keys.
pub fn find_marks(left: [Int], right: [Int], search: Search) -> FoundMarks
    fails InvalidSearch | OutOfOrder {
  // Only a search that makes no sense is refused, or else a list that's out of order.
  claim succeeds == (is_valid(search) and is_ascending(left) and is_ascending(right))
  claim if fails InvalidSearch(_) { not is_valid(search) }
  claim if fails OutOfOrder { side, position } {
    is_valid(search) and is_first_fall_of(left, right, side, position)
  }

  claim never panics
  claim terminates

  // The marks are in an order that pairing accepts.
  claim if succeeds { marks_are_in_order(result.marks) }

  // Each mark is a candidate in the best window of a stretch that's neither weak nor ambiguous.
  claim if succeeds {
    every mark in result.marks { is_from_a_stretch(mark, left, right, search, []) }
  }

  // No more marks are dropped than their order demands.
  claim if succeeds { keeps_the_most(result, left, right, search, []) }

  // There's a mark or a reason for each stretch, and the reasons are in order.
  claim if succeeds {
    result.marks.size + result.skipped.size == stretch_count(left.size, search.stretch_size)
      and is_strictly_ascending(result.skipped.map(skip => skip.position))
      and every skip in result.skipped { is_rightly_skipped(skip, left, right, search, []) }
  }

  finding.check_search(search)
  check_order(left, :left)
  check_order(right, :right)
  finding.find_marks(left, right, search, [])
}

// The same as `find_marks_by`, but it keeps the marks that you know, and finds the rest. They come
// back as one list, in an order that pairing accepts. A stretch isn't searched if a known mark's
// left key is from its first key to its last, and a found mark that clashes with a known one is
// dropped as `:overruled`, with that one's position in `known`.
pub fn find_marks_by_with_known<Left: Any, Right: Any>(
  left: [Left],
  right: [Right],
  left_key: fn(Left) -> Int,
  right_key: fn(Right) -> Int,
  search: Search,
  known: [Mark],
) -> FoundMarks fails InvalidSearch | OutOfOrder | MarkOutOfOrder {
  // The answer or refusal is that of `find_marks_with_known` for the items' keys.
  spec left_keys = left.map(left_key)
  spec right_keys = right.map(right_key)
  claim succeeds
    == (is_valid(search)
      and is_ascending(left_keys)
      and is_ascending(right_keys)
      and marks_are_in_order(known))
  claim if succeeds {
    result == find_marks_with_known(left_keys, right_keys, search, known)
  }

  claim if fails problem {
    find_marks_with_known(left_keys, right_keys, search, known) fails problem
  }

  claim never panics
  claim terminates

  find_marks_with_known(left.map(left_key), right.map(right_key), search, known)
}

// The same as `find_marks_by_with_known`, for lists that are their own keys.
pub fn find_marks_with_known(left: [Int], right: [Int], search: Search, known: [Mark]) -> FoundMarks
    fails InvalidSearch | OutOfOrder | MarkOutOfOrder {
  // It refuses what `find_marks` does, or else known marks that are out of order.
  spec is_searchable = is_valid(search) and is_ascending(left) and is_ascending(right)
  claim succeeds == (is_searchable and marks_are_in_order(known))
  claim if fails InvalidSearch(_) { not is_valid(search) }
  claim if fails OutOfOrder { side, position } {
    is_valid(search) and is_first_fall_of(left, right, side, position)
  }

  claim if fails MarkOutOfOrder { position } { is_searchable and is_first_break(known, position) }
  claim never panics
  claim terminates

  // The marks are in an order that pairing accepts, and the known ones are all among them.
  claim if succeeds { marks_are_in_order(result.marks) }
  claim if succeeds {
    every mark in known { result.marks.has(mark) }
  }

  // Each of the others is a candidate in the best window of a stretch that isn't covered, weak or
  // ambiguous.
  claim if succeeds {
    every mark in result.marks {
      known.has(mark) or is_from_a_stretch(mark, left, right, search, known)
    }
  }

  // No more marks are dropped than their order demands.
  claim if succeeds { keeps_the_most(result, left, right, search, known) }

  // There's a mark or a reason for each stretch that isn't covered, and the reasons are in order.
  spec size = search.stretch_size
  claim if succeeds {
    result.marks.size - known.size + result.skipped.size
        == uncovered_count(left, stretch_count(left.size, size), size, known)
      and is_strictly_ascending(result.skipped.map(skip => skip.position))
      and every skip in result.skipped { is_rightly_skipped(skip, left, right, search, known) }
  }

  finding.check_search(search)
  check_order(left, :left)
  check_order(right, :right)
  clocks.check_marks(known)
  finding.find_marks(left, right, search, known)
}

spec fn is_first_fall_of(left: [Int], right: [Int], side: Side, position: Int) -> Bool {
  match side {
    :left => is_first_fall(left, position)
    :right => is_ascending(left) and is_first_fall(right, position)
  }
}

fn check_order(keys: [Int], side: Side) fails OutOfOrder {
  claim succeeds == is_ascending(keys)
  claim if fails problem {
    problem.side == side and is_first_fall(keys, problem.position)
  }

  for position in 1..keys.size {
    if keys[position] < keys[position - 1] { fail OutOfOrder { side, position } }
  }
}
