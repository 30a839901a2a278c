// Splits the lists at the gaps that no pair can cross, and pairs each part by itself.
import ./rules { is_ascending }
import ./sweep
import ./terms { Pair, Tolerance }

// Returns the pairs of a best pairing, in order.
pub fn best_pairs(left: [Int], right: [Int], tolerance: Tolerance) -> List<Pair> {
  proved require is_ascending(left) and is_ascending(right)

  var pairs = List<Pair>(), i: Size = 0, j: Size = 0
  while i < left.size and j < right.size {
    (left_end, right_end) = next_gap(left, right, tolerance, i, j)
    for pair in sweep.best_pairs(left[i..left_end], right[j..right_end], tolerance) {
      pairs.push(Pair { left: i + pair.left, right: j + pair.right, offset: pair.offset })
    }

    (i, j) = (left_end, right_end)
  }

  pairs
}

// Passes over items in order of key, and returns the positions at the first gap after the start.
fn next_gap(
  left: [Int],
  right: [Int],
  tolerance: Tolerance,
  left_start: Size,
  right_start: Size,
) -> (Size, Size) {
  var i = left_start, j = right_start
  loop {
    if sweep.is_left_next(left, right, i, j) { i += 1 } else { j += 1 }
    if is_gap(left, right, tolerance, i, j) { return (i, j) }
  }
}

// Whether each list's items from its position on are too far ahead for the other list's items
// before its position.
fn is_gap(left: [Int], right: [Int], tolerance: Tolerance, i: Size, j: Size) -> Bool {
  (i == 0 or j == right.size or i128(right[j]) - left[i - 1] > tolerance.late)
    and (j == 0 or i == left.size or i128(left[i]) - right[j - 1] > tolerance.early)
}
