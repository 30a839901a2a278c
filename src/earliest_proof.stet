// Why no best pairing has an earlier key than the sweep's, in any pair. It's only here for the
// proofs.
//
// Take two best pairings, and trade items between their first pairs, their second pairs and so on,
// so that one gets the earlier item on each side and the other gets the later. They lose nothing
// between them, so the earlier one is a best pairing too. But each of the sweep's pairs needs its
// later item, and that item has no partner as near with an earlier key. So the sweep's pairing
// already had the earlier keys.
import ./rules { has_earliest_keys, is_allowed, is_as_good, is_ascending }
import ./table_proof { Table, is_needed, more_items_never_hurt, table_for, worth_of }
import ./terms { Pair, Tolerance }

// The most that a pairing is worth if it ends by pairing left item i with right item j.
spec fn ending_at(table: Table, i: Int, j: Int) -> Int { table.best(i, j) + table.gain(i, j) }

spec fn ending_at_earlier(table: Table, a: Pair, b: Pair) -> Int {
  ending_at(table, min(a.left, b.left), min(a.right, b.right))
}

spec fn ending_at_later(table: Table, a: Pair, b: Pair) -> Int {
  ending_at(table, max(a.left, b.left), max(a.right, b.right))
}

proof fn an_ending_is_limited(table: Table, i: Int, j: Int, end_i: Int, end_j: Int) {
  require 0 <= i < end_i, 0 <= j < end_j
  claim ending_at(table, i, j) <= table.best(end_i, end_j)

  // It's one of the choices for the entry at (i + 1, j + 1).
  more_items_never_hurt(table, i + 1, j + 1, end_i, end_j)
}

// Two pairs that cross are no better than the two that their items make in order.
proof fn uncrossing_loses_nothing(table: Table, a: Pair, b: Pair) {
  require table.is_valid(), table.gain(a.left, a.right) > 0, table.gain(b.left, b.right) > 0
  claim table.gain(a.left, a.right) + table.gain(b.left, b.right)
    <= table.gain(min(a.left, b.left), min(a.right, b.right))
      + table.gain(max(a.left, b.left), max(a.right, b.right))
}

proof fn trading_loses_nothing(
  left: [Int],
  right: [Int],
  tolerance: Tolerance,
  ours: [Pair],
  rival: [Pair],
) {
  require is_ascending(left), is_ascending(right), ours.size == rival.size > 0
  require is_allowed(left, right, tolerance, ours), is_allowed(left, right, tolerance, rival)
  decreases ours.size

  spec table = table_for(left, right, tolerance)
  spec last = ours.size - 1
  claim worth_of(ours) + worth_of(rival)
    <= ending_at_earlier(table, ours[last], rival[last])
      + ending_at_later(table, ours[last], rival[last])

  (a, b) = (ours[last], rival[last])
  uncrossing_loses_nothing(table, a, b)
  if last > 0 {
    trading_loses_nothing(left, right, tolerance, ours[..last], rival[..last])
    (c, d) = (ours[last - 1], rival[last - 1])
    an_ending_is_limited(
      table,
      min(c.left, d.left),
      min(c.right, d.right),
      min(a.left, b.left),
      min(a.right, b.right),
    )
    an_ending_is_limited(
      table,
      max(c.left, d.left),
      max(c.right, d.right),
      max(a.left, b.left),
      max(a.right, b.right),
    )
  }
}

// Earlier items only do as well as a needed pair if they have its keys.
proof fn a_needed_pair_has_no_earlier_match(table: Table, pair: Pair, i: Int, j: Int) {
  require table.is_valid(), is_needed(table, pair), 0 <= i <= pair.left, 0 <= j <= pair.right
  require ending_at(table, i, j) >= table.best(pair.left + 1, pair.right + 1)
  claim table.left[i] == table.left[pair.left] and table.right[j] == table.right[pair.right]

  more_items_never_hurt(table, i, j, pair.left, pair.right)
  if j < pair.right { an_ending_is_limited(table, i, j, pair.left + 1, pair.right) }
  if i < pair.left { an_ending_is_limited(table, i, j, pair.left, pair.right + 1) }
}

// `ours` is a best pairing of the items before `own_end`. `rival` is a best one of those before
// `end`, which include all of ours.
proof fn no_rival_has_an_earlier_key(
  left: [Int],
  right: [Int],
  tolerance: Tolerance,
  ours: [Pair],
  rival: [Pair],
  own_end: (Int, Int),
  end: (Int, Int),
) {
  spec table = table_for(left, right, tolerance)

  require is_ascending(left), is_ascending(right), ours.size == rival.size
  require is_allowed(left, right, tolerance, ours), is_allowed(left, right, tolerance, rival)
  require every pair in ours {
    is_needed(table, pair) and pair.left < own_end.0 and pair.right < own_end.1
  }

  require every pair in rival { pair.left < end.0 and pair.right < end.1 }
  require own_end.0 <= end.0, own_end.1 <= end.1
  require worth_of(ours) >= table.best(own_end.0, own_end.1)
  require worth_of(rival) >= table.best(end.0, end.1)
  decreases ours.size

  claim every at, pair in ours {
    left[pair.left] <= left[rival[at].left] and right[pair.right] <= right[rival[at].right]
  }

  if ours.size > 0 {
    last = ours.size - 1
    (a, b) = (ours[last], rival[last])
    earlier = (min(a.left, b.left), min(a.right, b.right))
    later = (max(a.left, b.left), max(a.right, b.right))

    // The later items can't beat the rival, so the earlier ones do as well as ours.
    trading_loses_nothing(left, right, tolerance, ours, rival)
    an_ending_is_limited(table, later.0, later.1, end.0, end.1)
    more_items_never_hurt(table, a.left + 1, a.right + 1, own_end.0, own_end.1)
    a_needed_pair_has_no_earlier_match(table, a, earlier.0, earlier.1)

    // So the later items have the rival's keys, and the same holds without the last pairs.
    prove left[later.0] == left[b.left] and right[later.1] == right[b.right]
    no_rival_has_an_earlier_key(
      left,
      right,
      tolerance,
      ours[..last],
      rival[..last],
      (a.left, a.right),
      later,
    )
  }
}

pub proof fn needed_pairs_have_earliest_keys(
  left: [Int],
  right: [Int],
  tolerance: Tolerance,
  pairs: [Pair],
) {
  spec table = table_for(left, right, tolerance)

  require is_ascending(left), is_ascending(right), is_allowed(left, right, tolerance, pairs)
  require worth_of(pairs) == table.best(left.size, right.size)
  require every pair in pairs { is_needed(table, pair) }

  claim has_earliest_keys(left, right, tolerance, pairs)

  end = (left.size, right.size)
  prove every rival: List<Pair> {
    if is_allowed(left, right, tolerance, rival) and is_as_good(rival, pairs) {
      every at, pair in pairs {
        left[pair.left] <= left[rival[at].left] and right[pair.right] <= right[rival[at].right]
      }
    }
  } by {
    no_rival_has_an_earlier_key(left, right, tolerance, pairs, rival, end, end)
  }
}
