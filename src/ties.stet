// Settles ties between items that have the same key.
//
// The sweep already leaves out a later item whenever an earlier one does as well. But of several
// equal keys, it uses those that are next to their partners in the merged list, which may be the
// last ones.
part ties_proof

import ./rules {
  has_earliest_items, has_earliest_keys, is_allowed, is_as_good, is_ascending, pairs_are_in_order,
  total_distance,
}
import ./terms { Pair, Tolerance }

// Moves each pair to the first unused items that have its keys.
pub fn prefer_earliest(left: [Int], right: [Int], edit pairs: [Pair]) {
  spec found = old pairs
  proved require pairs_are_in_order(pairs)
  proved require every pair in pairs { pair.left < left.size and pair.right < right.size }
  claim pairs.size == found.size and pairs_are_in_order(pairs)
  claim every at, pair in pairs { is_stand_in(left, right, pair, found[at]) }
  claim total_distance(pairs) == total_distance(found)
  claim every at in 0..pairs.size { is_first_unused(left, right, pairs, at) }

  var next_left: Size = 0, next_right: Size = 0
  for done, edit pair in pairs {
    // The pairs that are done have moved as far back as they can.
    invariant every at in 0..done { is_first_unused(left, right, pairs, at) }
    invariant done == 0
      or (next_left == pairs[done - 1].left + 1 and next_right == pairs[done - 1].right + 1)
    invariant done > 0 or (next_left == 0 and next_right == 0)

    pair.left = first_alike(left, next_left, pair.left)
    pair.right = first_alike(right, next_right, pair.right)
    next_left = pair.left + 1
    next_right = pair.right + 1
  }
}

// The first position, at or after `from`, that has the same key as `position`. Searching forward
// passes each item once in all, where searching back could pass the same ones for every pair.
fn first_alike(keys: [Int], from: Size, position: Size) -> Size {
  proved require from <= position < keys.size
  claim from <= result <= position and keys[result] == keys[position]
  claim every at in from..result { keys[at] != keys[position] }

  var at = from
  while keys[at] != keys[position] { at += 1 }
  at
}

spec fn is_stand_in(left: [Int], right: [Int], pair: Pair, original: Pair) -> Bool {
  pair.left <= original.left < left.size
    and pair.right <= original.right < right.size
    and left[pair.left] == left[original.left]
    and right[pair.right] == right[original.right]
    and pair.offset == original.offset
}

// On each side, the item just before this pair's has another key, or is in the pair before.
spec fn is_first_unused(left: [Int], right: [Int], pairs: [Pair], at: Int) -> Bool {
  require 0 <= at < pairs.size

  starts_its_key(left, pairs[at].left, if at == 0 { 0 } else { pairs[at - 1].left + 1 })
    and starts_its_key(right, pairs[at].right, if at == 0 { 0 } else { pairs[at - 1].right + 1 })
}

spec fn starts_its_key(keys: [Int], position: Int, from: Int) -> Bool {
  position == from or (0 < position < keys.size and keys[position - 1] != keys[position])
}
