// Settles ties between items that have the same key.
//
// The sweep already leaves out a later item whenever an earlier one does as well. But of several
// equal keys, it uses those that are next to their partners in the merged list, which may be the
// last ones.
import ./terms { Pair }

// Moves each pair to the first unused items that have its keys.
pub fn prefer_earliest(left: [Int], right: [Int], edit pairs: [Pair]) {
  var next_left: Size = 0, next_right: Size = 0
  for edit pair in pairs {
    pair.left = first_alike(left, next_left, pair.left)
    pair.right = first_alike(right, next_right, pair.right)
    next_left = pair.left + 1
    next_right = pair.right + 1
  }
}

// The first position, at or after `from`, that has the same key as `position`. Searching forward
// passes each item once in all, where searching back could pass the same ones for every pair.
fn first_alike(keys: [Int], from: Size, position: Size) -> Size {
  var at = from
  while keys[at] != keys[position] { at += 1 }
  at
}
