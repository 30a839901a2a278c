// Why moving pairs that have the earliest keys to the first unused items gives them the earliest
// items.
part of ties

// If a rival's item were earlier, it would have the same key. Then so would the item just before
// ours, which has to be in our previous pair, and the rival's previous item would be earlier too.
pub proof fn first_unused_items_are_earliest(
  left: [Int],
  right: [Int],
  tolerance: Tolerance,
  found: [Pair],
  pairs: [Pair],
) {
  require is_ascending(left), is_ascending(right), has_earliest_keys(left, right, tolerance, found)
  require pairs.size == found.size, total_distance(pairs) == total_distance(found)
  require every at, pair in pairs { is_stand_in(left, right, pair, found[at]) }
  require every at in 0..pairs.size { is_first_unused(left, right, pairs, at) }
  claim has_earliest_items(left, right, tolerance, pairs)

  prove every rival: List<Pair> {
    if is_allowed(left, right, tolerance, rival) and is_as_good(rival, pairs) {
      every at, pair in pairs {
        pair.left <= rival[at].left and pair.right <= rival[at].right
      }
    }
  } by {
    no_rival_has_an_earlier_item(left, right, tolerance, pairs, rival, pairs.size)
  }
}

proof fn no_rival_has_an_earlier_item(
  left: [Int],
  right: [Int],
  tolerance: Tolerance,
  pairs: [Pair],
  rival: [Pair],
  count: Int,
) {
  require is_ascending(left), is_ascending(right), is_allowed(left, right, tolerance, rival)
  require 0 <= count <= pairs.size == rival.size
  require every at, pair in pairs {
    pair.left < left.size
      and pair.right < right.size
      and left[pair.left] <= left[rival[at].left]
      and right[pair.right] <= right[rival[at].right]
  }

  require every at in 0..pairs.size { is_first_unused(left, right, pairs, at) }
  decreases count
  claim every at in 0..count {
    pairs[at].left <= rival[at].left and pairs[at].right <= rival[at].right
  }

  if count > 0 {
    no_rival_has_an_earlier_item(left, right, tolerance, pairs, rival, count - 1)
  }
}
