// The values that pairing and finding work with, and that their claims are about.

pub type Distance = Int where it >= 0

// How far a right item's key may be before (`early`) or after (`late`) its left partner's. Both
// limits are inclusive.
pub data Tolerance { early: Distance, late: Distance }

// Allows the same distance in both directions.
pub fn Tolerance.either_way(distance: Distance) -> Tolerance {
  claim result.early == distance and result.late == distance

  Tolerance { early: distance, late: distance }
}

// The positions of two partners in their lists. The offset is the right key minus the left key, so
// it's positive if the right item is late.
pub data Pair { left: Size, right: Size, offset: Int }

// One moment on both clocks, as a left key and a right key.
pub data Mark { left: Int, right: Int }

// How to look for marks.
pub data Search {
  // The least and the most that a right key minus its left partner's may be, inclusive.
  least: Int,
  most: Int,
  // How far apart two differences may be, and still agree.
  width: Int,
  // How many left items to take for each mark.
  stretch_size: Int,
}

pub type SkipReason =
  // No window has the support of more than half of the stretch's different keys.
  | weak
  // Another window has too, and it doesn't overlap the best one.
  | ambiguous
  // Its mark clashes with other found marks, and was dropped to keep the most of them in order.
  | backward
  // Its mark clashes with the known mark at this position, and with none whose left key is nearer.
  | overruled(Size)

// A stretch that gave no mark, by the position of its first item in the left list.
pub data SkippedStretch { position: Size, reason: SkipReason }

// Each stretch is in one of these lists, unless a known mark covers it. Both are in order, and
// `marks` has the known ones too.
pub data FoundMarks { marks: List<Mark>, skipped: List<SkippedStretch> }

// What a stretch's own keys say, before its mark is compared with any other.
pub type Outcome = gives(Mark) | skips(SkipReason)

// The mark that the stretch at this position gives, which may yet be dropped.
pub data Guess { position: Size, mark: Mark }
