// The terms that the package's claims are written in. None of this is compiled.
import ./terms { Mark, Pair, Tolerance }

pub spec fn is_ascending(keys: [Int]) -> Bool {
  every j in 0..keys.size {
    every i in 0..j { keys[i] <= keys[j] }
  }
}

// The key at `position` is the first that's smaller than the one before it.
pub spec fn is_first_fall(keys: [Int], position: Int) -> Bool {
  0 < position < keys.size
    and keys[position] < keys[position - 1]
    and every at in 1..position { keys[at - 1] <= keys[at] }
}

pub spec fn is_strictly_ascending(positions: [Size]) -> Bool {
  every j in 0..positions.size {
    every i in 0..j { positions[i] < positions[j] }
  }
}

// Each pair is of two real items, has their offset, and is within the tolerance. No two pairs share
// an item or cross.
pub spec fn is_allowed(left: [Int], right: [Int], tolerance: Tolerance, pairs: [Pair]) -> Bool {
  (every pair in pairs { is_allowed_pair(left, right, tolerance, pair) })
    and pairs_are_in_order(pairs)
}

pub spec fn is_allowed_pair(left: [Int], right: [Int], tolerance: Tolerance, pair: Pair) -> Bool {
  pair.left < left.size
    and pair.right < right.size
    and pair.offset == right[pair.right] - left[pair.left]
    and -tolerance.early <= pair.offset <= tolerance.late
}

pub spec fn pairs_are_in_order(pairs: [Pair]) -> Bool {
  every j in 0..pairs.size {
    every i in 0..j {
      pairs[i].left < pairs[j].left and pairs[i].right < pairs[j].right
    }
  }
}

pub spec fn total_distance(pairs: [Pair]) -> Int {
  pairs.sum(pair => max(pair.offset, -pair.offset))
}

// No allowed pairing has more pairs, or as many with less total distance.
pub spec fn is_unbeaten(left: [Int], right: [Int], tolerance: Tolerance, pairs: [Pair]) -> Bool {
  every rival: List<Pair> {
    if is_allowed(left, right, tolerance, rival) {
      rival.size < pairs.size
        or (rival.size == pairs.size and total_distance(rival) >= total_distance(pairs))
    }
  }
}

// As many pairs, with no more total distance.
pub spec fn is_as_good(rival: [Pair], pairs: [Pair]) -> Bool {
  rival.size == pairs.size and total_distance(rival) <= total_distance(pairs)
}

// No allowed pairing that's as good has an earlier item, on either side, in its first pair, or in
// its second, and so on.
pub spec fn has_earliest_items(
  left: [Int],
  right: [Int],
  tolerance: Tolerance,
  pairs: [Pair],
) -> Bool {
  every rival: List<Pair> {
    if is_allowed(left, right, tolerance, rival) and is_as_good(rival, pairs) {
      every at, pair in pairs {
        pair.left <= rival[at].left and pair.right <= rival[at].right
      }
    }
  }
}

// No allowed pairing that's as good has an earlier key, on either side, in any of its pairs.
pub spec fn has_earliest_keys(
  left: [Int],
  right: [Int],
  tolerance: Tolerance,
  pairs: [Pair],
) -> Bool {
  is_allowed(left, right, tolerance, pairs) and every rival: List<Pair> {
    if is_allowed(left, right, tolerance, rival) and is_as_good(rival, pairs) {
      every at, pair in pairs {
        left[pair.left] <= left[rival[at].left] and right[pair.right] <= right[rival[at].right]
      }
    }
  }
}

// `unused` has each position below `size` that isn't in `used`, once and in order, and no others.
pub spec fn is_the_rest(size: Int, used: [Size], unused: [Size]) -> Bool {
  is_strictly_ascending(unused) and every position: Size {
    unused.has(position) == (position < size and not used.has(position))
  }
}

// The middle number, or the lower of the middle two.
pub spec fn is_median(numbers: [Int], median: Int) -> Bool {
  2 * numbers.count(number => number < median) < numbers.size
    and 2 * numbers.count(number => number <= median) >= numbers.size
}

// Each mark's left key is above those before it, and its right key isn't below theirs.
pub spec fn marks_are_in_order(marks: [Mark]) -> Bool {
  every j in 0..marks.size {
    every i in 0..j {
      marks[i].left < marks[j].left and marks[i].right <= marks[j].right
    }
  }
}

// The mark at `position` is the first that breaks the order.
pub spec fn is_first_break(marks: [Mark], position: Int) -> Bool {
  0 < position < marks.size
    and marks_are_in_order(marks[..position])
    and (marks[position].left <= marks[position - 1].left
      or marks[position].right < marks[position - 1].right)
}

// A key's expected key, with no limit on its size.
pub spec fn expected_at(key: Int, marks: [Mark]) -> Int {
  last = marks.last() else return key
  if marks.size == 1 or key > last.left { return key + (last.right - last.left) }

  previous = marks[marks.size - 2]
  if key <= previous.left { return expected_at(key, marks[..marks.size - 1]) }
  previous.right
    + ((last.right - previous.right) * (key - previous.left)).floor_div(last.left - previous.left)
}

pub spec fn fits_in_an_int(key: Int) -> Bool { Int.min_value() <= key <= Int.max_value() }

pub spec fn all_fit(keys: [Int], marks: [Mark]) -> Bool {
  every key in keys { fits_in_an_int(expected_at(key, marks)) }
}

// The key at `position` is the first whose expected key doesn't fit in an Int.
pub spec fn is_first_misfit(keys: [Int], marks: [Mark], position: Int) -> Bool {
  0 <= position < keys.size
    and all_fit(keys[..position], marks)
    and not fits_in_an_int(expected_at(keys[position], marks))
}
