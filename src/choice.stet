// Chooses the most marks that are in order, from some that may clash. A *chain* is a choice of
// marks in which each may follow the one before.

part choice_proof

import ./clocks { may_follow }
import ./finding_rules { is_the_most, lefts_never_fall }
import ./rules { is_strictly_ascending, marks_are_in_order }
import ./terms { Mark }

// The positions of the marks in the longest chain. If several tie, it's the one whose first mark is
// earliest, then whose second is, and so on. The left keys may repeat, but they can't fall.
pub fn longest_chain(marks: [Mark]) -> List<Size> {
  proved require lefts_never_fall(marks)
  claim is_strictly_ascending(result) and every at in result { at < marks.size }
  claim marks_are_in_order(result.map(at => marks[at]))
  claim is_the_most(result.size, marks)

  lengths = chain_lengths(marks)
  longest = lengths.max() else 0
  prove every rival: List<Mark> {
    if marks_are_in_order(rival) and every mark in rival { marks.has(mark) } {
      rival.size <= longest
    }
  } by {
    if rival.size > 0 and marks.find(rival[0]) is some(first) {
      no_chain_is_longer(marks, lengths, rival, first)
    }
  }

  var chain = List<Size>()
  for at, mark in marks {
    invariant every n, kept in chain { kept < at and lengths[kept] == longest - n }

    // A mark that can carry the chain on is still to come.
    invariant chain.size == longest or any next in at..marks.size {
      lengths[next] == longest - chain.size
        and (chain.is_empty() or may_follow(marks[next], marks[chain[chain.size - 1]]))
    }

    if lengths[at] == longest - chain.size
        and (chain.is_empty() or may_follow(mark, marks[chain[chain.size - 1]])) {
      chain.push(at)
    }
  }

  chain
}

// For each mark, the length of the longest chain that starts with it.
fn chain_lengths(marks: [Mark]) -> List<Size> {
  proved require lefts_never_fall(marks)
  claim are_lengths(marks, result)

  // Of the marks from `usable` on, `highest[n]` is the highest right key of one that has n more in
  // its chain. Those keys never rise with n.
  var lengths = List.filled(marks.size, Size(0)), highest = List<Int>(), usable: Size = marks.size
  for at in reverse 0..marks.size {
    invariant at <= usable and are_highest(highest, marks, lengths, usable)
    invariant at == marks.size or at < usable
    invariant usable == marks.size or marks[at].left < marks[usable].left
    invariant every done in at..usable { can_join(highest, marks[done], lengths[done]) }
    invariant every done in at..marks.size { has_length(marks, lengths, done) }

    mark = marks[at]

    // A mark that has the same left key can't follow this one, so it has to wait.
    while marks[usable - 1].left > mark.left {
      invariant at < usable and are_highest(highest, marks, lengths, usable)
      invariant usable == marks.size or mark.left < marks[usable].left
      invariant every done in at + 1..usable { can_join(highest, marks[done], lengths[done]) }
      decreases usable

      usable -= 1
      more = lengths[usable] - 1
      if more == highest.size {
        highest.push(marks[usable].right)
      } else {
        highest[more] = max(highest[more], marks[usable].right)
      }
    }

    more = highest.partition_point(right => right >= mark.right)
    prove every n, right in highest { (n < more) == (right >= mark.right) }
    spec before = lengths
    lengths[at] = more + 1
    prove has_length(marks, lengths, at)
    prove every done in at + 1..marks.size {
      has_length(marks, before, done) and has_length(marks, lengths, done)
    }
  }

  lengths
}
