// Chooses the most marks that are in order, from some that may clash. A *chain* is a choice of
// marks in which each may follow the one before.

import ./clocks { may_follow }
import ./terms { Mark }

// The positions of the marks in the longest chain. If several tie, it's the one whose first mark is
// earliest, then whose second is, and so on. The left keys may repeat, but they can't fall.
pub fn longest_chain(marks: [Mark]) -> List<Size> {
  lengths = chain_lengths(marks)
  longest = lengths.max() else 0

  var chain = List<Size>()
  for at, mark in marks {
    if lengths[at] == longest - chain.size
        and (chain.is_empty() or may_follow(mark, marks[chain[chain.size - 1]])) {
      chain.push(at)
    }
  }

  chain
}

// For each mark, the length of the longest chain that starts with it.
fn chain_lengths(marks: [Mark]) -> List<Size> {
  // Of the marks from `usable` on, `highest[n]` is the highest right key of one that has n more in
  // its chain. Those keys never rise with n.
  var lengths = List.filled(marks.size, Size(0)), highest = List<Int>(), usable: Size = marks.size
  for at in reverse 0..marks.size {
    mark = marks[at]

    // A mark that has the same left key can't follow this one, so it has to wait.
    while marks[usable - 1].left > mark.left {
      usable -= 1
      more = lengths[usable] - 1
      if more == highest.size {
        highest.push(marks[usable].right)
      } else {
        highest[more] = max(highest[more], marks[usable].right)
      }
    }

    lengths[at] = 1 + highest.partition_point(right => right >= mark.right)
  }

  lengths
}
