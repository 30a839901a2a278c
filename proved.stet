// What must never happen to a user, worded without the terms that the package's own claims use.
// This file is only here for its proofs.
import ./nearpair { Pair, Tolerance, pair_keys }
import ./src/rules

// If neither instrument missed an event, there's a pair for every event.
pub proof fn complete_records_are_fully_paired(left: [Int], right: [Int], tolerance: Tolerance) {
  require left.size == right.size
  require every i in 0..left.size { -tolerance.early <= right[i] - left[i] <= tolerance.late }
  claim if pair_keys(left, right, tolerance) returns pairing { pairing.pairs.size == left.size }

  in_step = range_list(0, left.size)
    .map(i => Pair { left: Size(i), right: Size(i), offset: right[i] - left[i] })
  prove rules.is_allowed(left, right, tolerance, in_step)
  if pair_keys(left, right, tolerance) returns pairing {
    prove every at in 0..pairing.pairs.size { at <= pairing.pairs[at].left }
    prove pairing.pairs.last() is none or pairing.pairs[pairing.pairs.size - 1].left < left.size
  }
}

// Allowing more never costs a pair.
pub proof fn a_wider_tolerance_loses_no_pairs(
  left: [Int],
  right: [Int],
  narrow: Tolerance,
  wide: Tolerance,
) {
  require narrow.early <= wide.early, narrow.late <= wide.late
  claim if pair_keys(left, right, narrow) returns before {
    pair_keys(left, right, wide).pairs.size >= before.pairs.size
  }
}

// No item is reported as both paired and unmatched.
pub proof fn a_paired_item_is_not_unmatched(left: [Int], right: [Int], tolerance: Tolerance) {
  claim if pair_keys(left, right, tolerance) returns pairing {
    every pair in pairing.pairs {
      not pairing.unmatched_left.has(pair.left) and not pairing.unmatched_right.has(pair.right)
    }
  }
}
