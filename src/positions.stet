// Lists the positions that a choice leaves out, such as unmatched items or dropped marks.
import ./rules { is_strictly_ascending, is_the_rest }

// The positions below `size` that aren't in `used`, which is strictly increasing.
pub fn unused_positions(size: Size, used: [Size]) -> List<Size> {
  proved require is_strictly_ascending(used)
  claim is_the_rest(size, used, result)
  claim if every at in used { at < size } { result.size == size - used.size }

  var unused = List<Size>(), next: Size = 0
  for position in 0..size {
    invariant next <= used.size and (next == used.size or position <= used[next])
    invariant every at in 0..next { used[at] < position }
    invariant unused.size == position - next

    if next < used.size and used[next] == position { next += 1 } else { unused.push(position) }
  }

  unused
}
