// Pairs the items of two ordered lists one to one by their nearest keys, as when two instruments
// have recorded the same events at slightly different times, and each has missed a few.

pub module

import ./src/parts
import ./src/rules { is_ascending }
import ./src/summary
import ./src/terms
import ./src/ties

pub type Distance = terms.Distance
pub type Tolerance = terms.Tolerance
pub type Pair = terms.Pair

pub data Pairing {
  // In the order of both lists.
  pairs: List<Pair>,
  // The positions of the items that have no partner, in order.
  unmatched_left: List<Size>,
  unmatched_right: List<Size>,
  // Of an even number of offsets, it's the lower of the middle two. It's none if there are no
  // pairs.
  median_offset: Int?,
}

pub type Side = left | right

// The item at this position has a smaller key than the one before it.
pub data OutOfOrder { side: Side, position: Size }

OutOfOrder is Shown {
  fn text(self) -> Text {
    "the {@side.name} list is out of order: item {@position} has a smaller key than the one before"
  }
}

// Finds the pairing that has the most pairs, and then the least total distance. Of those that
// tie, it returns the one that uses the earliest items. Each list has to be in order of its key,
// and each item's key is asked for once.
pub fn pair_by<Left: Any, Right: Any>(
  left: [Left],
  right: [Right],
  left_key: fn(Left) -> Int,
  right_key: fn(Right) -> Int,
  tolerance: Tolerance,
) -> Pairing fails OutOfOrder {
  pair_keys(left.map(left_key), right.map(right_key), tolerance)
}

// The same as `pair_by`, for lists that are their own keys.
pub fn pair_keys(left: [Int], right: [Int], tolerance: Tolerance) -> Pairing fails OutOfOrder {
  check_order(left, :left)
  check_order(right, :right)

  var pairs = parts.best_pairs(left, right, tolerance)
  ties.prefer_earliest(left, right, edit pairs)
  Pairing {
    unmatched_left: summary.unused_positions(left.size, pairs.map(pair => pair.left)),
    unmatched_right: summary.unused_positions(right.size, pairs.map(pair => pair.right)),
    median_offset: summary.median(pairs.map(pair => pair.offset)),
    pairs,
  }
}

fn check_order(keys: [Int], side: Side) fails OutOfOrder {
  claim succeeds == is_ascending(keys)

  for position in 1..keys.size {
    if keys[position] < keys[position - 1] { fail OutOfOrder { side, position } }
  }
}
