// Why one pass finds each expected key, and why those keep their order.
part of clocks

spec fn has_passed(key: Int, marks: [Mark], passed: Int) -> Bool {
  0 <= passed <= marks.size
    and (passed == 0 or marks[passed - 1].left <= key)
    and (passed == marks.size or key < marks[passed].left)
}

spec fn on_line(key: Int, from: Mark, to: Mark) -> Int {
  require from.left < to.left

  from.right + ((to.right - from.right) * (key - from.left)).floor_div(to.left - from.left)
}

proof fn only_neighbors_matter(key: Int, marks: [Mark], passed: Int) {
  require marks_are_in_order(marks), has_passed(key, marks, passed)
  decreases marks.size
  claim expected_at(key, marks)
    == if marks.is_empty() {
      key
    } else if passed == 0 {
      key + marks[0].right - marks[0].left
    } else if passed == marks.size {
      key + marks[passed - 1].right - marks[passed - 1].left
    } else {
      on_line(key, marks[passed - 1], marks[passed])
    }

  last = marks.size - 1
  if last > 0 and passed <= last { only_neighbors_matter(key, marks[..last], passed) }
}

pub proof fn a_mark_is_kept(marks: [Mark], at: Int) {
  require marks_are_in_order(marks), 0 <= at < marks.size
  claim expected_at(marks[at].left, marks) == marks[at].right
}

pub proof fn order_is_kept(low: Int, high: Int, marks: [Mark]) {
  require low <= high, marks_are_in_order(marks)
  decreases marks.size
  claim expected_at(low, marks) <= expected_at(high, marks)

  last = marks.size - 1
  if last > 0 {
    // Either both keys come before the last line starts, or its start lies between them, or both
    // are on it or beyond.
    joint = marks[last - 1].left
    order_is_kept(low, high, marks[..last])
    if low <= joint { order_is_kept(low, joint, marks[..last]) }
  }
}
