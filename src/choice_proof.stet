// Why one pass from the end finds each chain's length, and why no chain is longer.
part of choice

// It's one more than the most for any later mark that may follow this one.
spec fn has_length(marks: [Mark], lengths: [Size], at: Int) -> Bool {
  require lengths.size == marks.size, 0 <= at < marks.size

  lengths[at] >= 1
    and (every next in at + 1..marks.size {
      if may_follow(marks[next], marks[at]) { lengths[next] < lengths[at] }
    })
    and (lengths[at] == 1 or any next in at + 1..marks.size {
      may_follow(marks[next], marks[at]) and lengths[next] == lengths[at] - 1
    })
}

spec fn are_lengths(marks: [Mark], lengths: [Size]) -> Bool {
  lengths.size == marks.size and every at in 0..marks.size { has_length(marks, lengths, at) }
}

spec fn are_highest(highest: [Int], marks: [Mark], lengths: [Size], usable: Int) -> Bool {
  lengths.size == marks.size
    and 0 <= usable <= marks.size
    and (every j in 0..highest.size {
      every i in 0..j { highest[i] >= highest[j] }
    })
    and (every at in usable..marks.size {
      1 <= lengths[at] <= highest.size and marks[at].right <= highest[lengths[at] - 1]
    })
    and every more, right in highest {
      any at in usable..marks.size { lengths[at] == more + 1 and marks[at].right == right }
    }
}

// The mark can join `highest` without leaving a gap, or making its keys rise.
spec fn can_join(highest: [Int], mark: Mark, length: Int) -> Bool {
  1 <= length <= highest.size + 1 and (length == 1 or highest[length - 2] >= mark.right)
}

proof fn no_chain_is_longer(marks: [Mark], lengths: [Size], rival: [Mark], at: Int) {
  require lefts_never_fall(marks), are_lengths(marks, lengths)
  require marks_are_in_order(rival), every mark in rival { marks.has(mark) }
  require rival.size > 0, 0 <= at < marks.size, marks[at] == rival[0]
  decreases rival.size
  claim rival.size <= lengths[at]

  if rival.size > 1 and marks.find(rival[1]) is some(next) {
    no_chain_is_longer(marks, lengths, rival[1..], next)
  }
}
