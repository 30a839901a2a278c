// The values that every stage of the pairing works with.

pub type Distance = Int where it >= 0

// How far a right item's key may be before (`early`) or after (`late`) its left partner's. Both
// limits are inclusive.
pub data Tolerance { early: Distance, late: Distance }

// Allows the same distance in both directions.
pub fn Tolerance.either_way(distance: Distance) -> Tolerance {
  claim result.early == distance and result.late == distance

  Tolerance { early: distance, late: distance }
}

// The positions of two partners in their lists. The offset is the right key minus the left key, so
// it's positive if the right item is late.
pub data Pair { left: Size, right: Size, offset: Int }

// One moment on both clocks, as a left key and a right key.
pub data Mark { left: Int, right: Int }

// How to look for marks.
pub data Search {
  // The least and the most that a right key minus its left partner's may be, inclusive.
  least: Int,
  most: Int,
  // How far apart two differences may be, and still agree.
  width: Int,
  // How many left items to take for each mark.
  stretch_size: Int,
}
