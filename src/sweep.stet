// Finds the best pairs of two sorted lists of keys, in time that's linear in their sizes.
//
// Merge the lists by key. A best pairing needn't reach over an unmatched item, since that item
// would be at least as near as the one beyond it. So it's made of *runs*. A run is a slice of the
// merged list that has as many items from each side, all paired off in order. Only one shortest run
// can end at any item, which leaves one choice for each: end that run here, or leave the item out.
//
// A forward pass makes those choices, and a backward pass reads off the pairs.
part sweep_proof

import ./rules { is_allowed, is_allowed_pair, is_ascending }
import ./table_proof {
  Table, flipping_keeps_best, is_needed, more_items_never_hurt, needed_left_is_paired,
  needed_right_is_paired, needs_latest, table_for, worth, worth_of,
}
import ./terms { Distance, Pair, Tolerance }

// The distance is wide because one pair's alone can be as large as an Int.
type Score { pairs: Int = 0, distance: i128 = 0 }

fn Score.beats(self, other: Score) -> Bool {
  @pairs > other.pairs or (@pairs == other.pairs and @distance < other.distance)
}

// How far the forward pass has got in one of the lists.
type Lane {
  keys: [Int],
  // How far beyond one of these keys its partner's may be.
  reach: Distance,
  taken: Size = 0,
  key_sum: i128 = 0,
  // The unfinished runs that began on this side, oldest first. The last one needs one more item
  // from the other side, the one before it needs two, and so on. Each is kept as the best score
  // when it began, less the lanes' totals at that time. Adding the totals at its end then gives its
  // score, so no run has to be updated in between.
  open_runs: Deque<Score> = Deque(),
}

// Drops the runs whose next item would be too far from a partner at `key`, or any later one.
fn Lane.expire(edit self, key: Int) {
  // Keep `items()` here. A Deque's own `size` is code, which an importer's proofs would have to
  // assume returns, and then none of the package's claims could prove one of its guards.
  proved require @open_runs.items().size <= @taken <= @keys.size
  spec runs = old @open_runs.items()
  claim @open_runs.size <= runs.size and @open_runs.items() == runs[runs.size - @open_runs.size..]
  claim every at in @taken - runs.size..@taken - @open_runs.size { key - @keys[at] > @reach }
  claim @open_runs.size == 0 or key - @keys[@taken - @open_runs.size] <= @reach

  while not @open_runs.is_empty() and i128(key) - @keys[@taken - @open_runs.size] > @reach {
    @open_runs.pop_front()
  }
}

// Takes the next item of the merged list, which is on the side of `own`. Returns whether the best
// score is better with that item than without it.
fn take_item(edit own: Lane, edit other: Lane, edit best: Score) -> Bool {
  spec table = table_of(old other, old own)
  proved require table_of(other, own).is_valid() and own.taken < own.keys.size
  proved require own.is_tracking(other) and other.is_tracking(own)
  proved require other.taken == 0 or other.keys[other.taken - 1] <= own.keys[own.taken]
  proved require best.worth() == table_of(other, own).best(other.taken, own.taken)
  proved require is_bounded(best.pairs, best.distance, own.taken + other.taken)
  claim table_of(other, own) == table
  claim own.taken == old own.taken + 1 and other.taken == old other.taken
  claim own.is_tracking(other) and other.is_tracking(own)
  claim best.worth() == table.best(other.taken, own.taken)
  claim is_bounded(best.pairs, best.distance, own.taken + other.taken)
  claim result == table.needs_right(other.taken, own.taken)

  key = own.keys[own.taken]
  other.expire(key)
  proof runs_advance(
    table,
    (old other).open_runs.items(),
    other.open_runs.items(),
    other.taken,
    own.taken,
  )

  proof flipping_keeps_best(table, other.taken, own.taken)
  own.open_runs.push_back(Score {
    pairs: best.pairs - other.taken,
    distance: best.distance - (other.key_sum - own.key_sum),
  })

  own.taken += 1
  own.key_sum += key

  // This side has the later key in each of the run's pairs, so their distances add up to the
  // difference between its two sums of keys.
  run = other.open_runs.pop_back() else return false
  score = Score {
    pairs: run.pairs + own.taken,
    distance: run.distance + (own.key_sum - other.key_sum),
  }

  if not score.beats(best) { return false }
  best = score
  true
}

// Says, for each item of the merged list, whether it improves on the best pairing of those before
// it. Of two equal keys, the left one comes first.
fn find_gains(left: [Int], right: [Int], tolerance: Tolerance) -> List<Bool> {
  spec table = table_for(left, right, tolerance)
  proved require table_for(left, right, tolerance).is_valid()
  claim result.size == left.size + right.size and are_gains(table, result)

  var lefts = Lane { keys: left, reach: tolerance.late }
  var rights = Lane { keys: right, reach: tolerance.early }
  var best = Score {}, gains = List<Bool>()
  while lefts.taken < left.size or rights.taken < right.size {
    // Each lane has every run that could still be part of a best pairing.
    invariant lefts.is_tracking(rights) and rights.is_tracking(lefts)
    invariant is_on_path(table, lefts.taken, rights.taken)
    invariant best.worth() == table.best(lefts.taken, rights.taken)
    invariant gains.size == lefts.taken + rights.taken and are_gains(table, gains)

    if is_left_next(left, right, lefts.taken, rights.taken) {
      proof flipping_keeps_best(table, lefts.taken, rights.taken)
      gains.push(take_item(edit lefts, edit rights, edit best))
    } else {
      gains.push(take_item(edit rights, edit lefts, edit best))
    }
  }

  gains
}

// Whether the merged list goes on with a left item, after i left items and j right ones.
pub fn is_left_next(left: [Int], right: [Int], i: Size, j: Size) -> Bool {
  proved require i <= left.size and j <= right.size

  i < left.size and (j == right.size or left[i] <= right[j])
}

// Whether the first i left items and the first j right ones are a prefix of the merged list.
fn is_merged_prefix(left: [Int], right: [Int], i: Size, j: Size) -> Bool {
  proved require i <= left.size and j <= right.size

  (i == 0 or j == right.size or left[i - 1] <= right[j])
    and (j == 0 or i == left.size or right[j - 1] < left[i])
}

// Returns the pairs of a best pairing, in order.
pub fn best_pairs(left: [Int], right: [Int], tolerance: Tolerance) -> List<Pair> {
  proved require is_ascending(left) and is_ascending(right)
  spec table = table_for(left, right, tolerance)
  claim is_allowed(left, right, tolerance, result)
  claim worth_of(result) == table.best(left.size, right.size)
  claim every pair in result { is_needed(table, pair) }

  gains = find_gains(left, right, tolerance)
  var pairs = List<Pair>(), i = left.size, j = right.size
  while i > 0 and j > 0 {
    invariant i == 0 or j == 0 or is_on_path(table, i, j) or needs_latest(table, i, j)
    invariant table.best(i, j) + worth_of(pairs) == table.best(left.size, right.size)
    invariant every pair in pairs {
      is_allowed_pair(left, right, tolerance, pair) and pair.left >= i and pair.right >= j
    }

    invariant every pair in pairs { is_needed(table, pair) }
    invariant is_in_reverse_order(pairs)

    proof a_step_back(table, i, j)

    // A run is finished once the items that remain are a prefix of the merged list again.
    is_inside_run = not is_merged_prefix(left, right, i, j)
    if is_inside_run or gains[i + j - 1] {
      i -= 1
      j -= 1
      pairs.push(Pair { left: i, right: j, offset: right[j] - left[i] })
    } else if left[i - 1] <= right[j - 1] {
      j -= 1
    } else {
      i -= 1
    }
  }

  pairs.reverse()
  pairs
}
