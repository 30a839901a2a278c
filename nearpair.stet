// Pairs the items of two ordered lists one to one by their nearest keys, as when two instruments
// have recorded the same events at slightly different times, and each has missed a few.

pub module

import ./src/parts
import ./src/terms
import ./src/ties

pub type Distance = terms.Distance
pub type Tolerance = terms.Tolerance
pub type Pair = terms.Pair

pub data Pairing {
  // In the order of both lists.
  pairs: List<Pair>,
}

pub type Side = left | right

// The item at this position has a smaller key than the one before it.
pub data OutOfOrder { side: Side, position: Size }

OutOfOrder is Shown {
  fn text(self) -> Text {
    "the {@side.name} list is out of order: item {@position} has a smaller key than the one before"
  }
}

// Finds the pairing that has the most pairs, and then the least total distance. Of those that
// tie, it returns the one that uses the earliest items.
pub fn pair_keys(left: [Int], right: [Int], tolerance: Tolerance) -> Pairing fails OutOfOrder {
  check_order(left, :left)
  check_order(right, :right)

  var pairs = parts.best_pairs(left, right, tolerance)
  ties.prefer_earliest(left, right, edit pairs)
  Pairing { pairs }
}

fn check_order(keys: [Int], side: Side) fails OutOfOrder {
  for position in 1..keys.size {
    if keys[position] < keys[position - 1] { fail OutOfOrder { side, position } }
  }
}
