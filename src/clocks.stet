// Carries keys from the left clock to the right one, by marks.
part clocks_proof

import ./rules {
  all_fit, expected_at, is_ascending, is_first_break, is_first_misfit, marks_are_in_order,
}
import ./terms { Mark }

// The mark at this position may not follow the one before it.
pub data MarkOutOfOrder { position: Size }

MarkOutOfOrder is Shown {
  fn text(self) -> Text {
    "mark {@position} is out of order: its left key has to rise, and its right key can't fall"
  }
}

// The expected key of the left item at this position doesn't fit in an Int.
pub data ExpectedKeyOutOfRange { position: Size }

ExpectedKeyOutOfRange is Shown {
  fn text(self) -> Text {
    "the expected key of left item {@position} doesn't fit in an Int"
  }
}

pub fn may_follow(mark: Mark, previous: Mark) -> Bool {
  mark.left > previous.left and mark.right >= previous.right
}

pub fn check_marks(marks: [Mark]) fails MarkOutOfOrder {
  claim succeeds == marks_are_in_order(marks)
  claim if fails problem { is_first_break(marks, problem.position) }

  for position in 1..marks.size {
    if not may_follow(marks[position], marks[position - 1]) { fail MarkOutOfOrder { position } }
  }
}

// Returns the expected key for each of `keys`, which are in order, in one pass over both lists.
pub fn expected_keys(keys: [Int], marks: [Mark]) -> List<Int>
    fails MarkOutOfOrder | ExpectedKeyOutOfRange {
  proved require is_ascending(keys)
  claim succeeds == (marks_are_in_order(marks) and all_fit(keys, marks))
  claim if fails MarkOutOfOrder { position } { is_first_break(marks, position) }
  claim if fails ExpectedKeyOutOfRange { position } {
    marks_are_in_order(marks) and is_first_misfit(keys, marks, position)
  }

  claim if succeeds {
    result == keys.map(key => expected_at(key, marks)) and is_ascending(result)
  }

  check_marks(marks)

  var expected = List<Int>(), passed: Size = 0
  for position, key in keys {
    invariant expected.size == position
      and every at in 0..position { expected[at] == expected_at(keys[at], marks) }

    while passed < marks.size and marks[passed].left <= key { passed += 1 }
    expected.push(Int.of(carry(key, marks, passed)) else fail ExpectedKeyOutOfRange { position })
  }

  prove every j in 0..keys.size {
    every i in 0..j { expected_at(keys[i], marks) <= expected_at(keys[j], marks) }
  } by {
    order_is_kept(keys[i], keys[j], marks)
  }

  expected
}

// The expected key, whether or not it fits in an Int. `passed` is how many marks are at or before
// the key.
fn carry(key: Int, marks: [Mark], passed: Size) -> i128 {
  proved require marks_are_in_order(marks) and has_passed(key, marks, passed)
  claim result == expected_at(key, marks)

  proof only_neighbors_matter(key, marks, passed)
  if marks.is_empty() { return key }
  if passed == 0 { return shift(key, marks[0]) }
  if passed == marks.size { return shift(key, marks[passed - 1]) }
  interpolate(key, marks[passed - 1], marks[passed])
}

fn shift(key: Int, mark: Mark) -> i128 { i128(key) + mark.right - mark.left }

fn interpolate(key: Int, from: Mark, to: Mark) -> i128 {
  proved require from.left <= key < to.left and from.right <= to.right
  claim result == on_line(key, from, to)

  rise = i128(to.right) - from.right
  run = i128(to.left) - from.left

  // Each factor can need 64 bits without its sign, so a plain product could overflow even an i128.
  from.right + (rise.mul_div(i128(key) - from.left, run, :floor) else never)
}
