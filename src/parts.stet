// Splits the lists at the gaps that no pair can cross, and pairs each part by itself.

part parts_proof

import ./earliest_proof
import ./rules { has_earliest_keys, is_allowed, is_ascending }
import ./sweep
import ./table_proof { Table, is_needed, needs_latest, table_for, worth_of }
import ./terms { Pair, Tolerance }

// Returns the pairs of a best pairing, in order.
pub fn best_pairs(left: [Int], right: [Int], tolerance: Tolerance) -> List<Pair> {
  proved require is_ascending(left) and is_ascending(right)
  spec table = table_for(left, right, tolerance)
  claim is_allowed(left, right, tolerance, result)
  claim worth_of(result) == table.best(left.size, right.size)
  claim has_earliest_keys(left, right, tolerance, result)

  var pairs = List<Pair>(), i: Size = 0, j: Size = 0
  while i < left.size and j < right.size {
    invariant splits_at(table, i, j) and worth_of(pairs) == table.best(i, j)
    invariant is_allowed(left, right, tolerance, pairs)
    invariant every pair in pairs { pair.left < i and pair.right < j }
    invariant every pair in pairs { is_needed(table, pair) }

    (left_end, right_end) = next_gap(left, right, tolerance, i, j)
    found = sweep.best_pairs(left[i..left_end], right[j..right_end], tolerance)
    proof parts_add_up(table, i, j, left_end, right_end, left_end - i, right_end - j)

    spec earlier = pairs
    for done, pair in found {
      invariant worth_of(pairs) == worth_of(earlier) + worth_of(found[..done])
      invariant every added in pairs {
        added.left < left_end
          and added.right < right_end
          and (done == found.size
            or (added.left < i + found[done].left and added.right < j + found[done].right))
      }

      proof a_part_needs_the_same(table, i, j, left_end, right_end, pair.left + 1, pair.right + 1)
      pairs.push(Pair { left: i + pair.left, right: j + pair.right, offset: pair.offset })
    }

    (i, j) = (left_end, right_end)
  }

  proof later_rights_add_nothing(table, i, j, i, right.size)
  proof later_lefts_add_nothing(table, i, j, left.size, j)
  proof earliest_proof.needed_pairs_have_earliest_keys(left, right, tolerance, pairs)
  pairs
}

// Passes over items in order of key, and returns the positions at the first gap after the start.
fn next_gap(
  left: [Int],
  right: [Int],
  tolerance: Tolerance,
  left_start: Size,
  right_start: Size,
) -> (Size, Size) {
  proved require left_start < left.size and right_start < right.size
  claim result.0 >= left_start and result.1 >= right_start
  claim result.0 + result.1 > left_start + right_start
  claim splits_at(table_for(left, right, tolerance), result.0, result.1)

  var i = left_start, j = right_start
  loop {
    decreases left.size - i + right.size - j

    if sweep.is_left_next(left, right, i, j) { i += 1 } else { j += 1 }
    if is_gap(left, right, tolerance, i, j) { return (i, j) }
  }
}

// Whether each list's items from its position on are too far ahead for the other list's items
// before its position.
fn is_gap(left: [Int], right: [Int], tolerance: Tolerance, i: Size, j: Size) -> Bool {
  proved require i <= left.size and j <= right.size

  (i == 0 or j == right.size or i128(right[j]) - left[i - 1] > tolerance.late)
    and (j == 0 or i == left.size or i128(left[i]) - right[j - 1] > tolerance.early)
}
