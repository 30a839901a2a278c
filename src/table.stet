// The textbook table of the best pairing for every two prefixes. It's only here for the proofs,
// which show that the code reaches the table's last entry, and that nothing does better than that.
import ./rules { is_allowed, is_unbeaten, total_distance }
import ./terms { Pair, Tolerance }

// One number ranks pairings, since a pair is worth more than any total distance can be.
pub spec fn worth(pairs: Int, distance: Int) -> Int { pairs * (1 << 128) - distance }

pub spec fn worth_of(pairs: [Pair]) -> Int { worth(pairs.size, total_distance(pairs)) }

pub spec data Table { left: [Int], right: [Int], early: Int, late: Int }

pub spec fn table_for(left: [Int], right: [Int], tolerance: Tolerance) -> Table {
  Table { left, right, early: tolerance.early, late: tolerance.late }
}

// What pairing left item i with right item j is worth, which is nothing if it isn't allowed.
pub spec fn Table.gain(self, i: Int, j: Int) -> Int {
  if not (0 <= i < @left.size and 0 <= j < @right.size) { return 0 }
  offset = @right[j] - @left[i]
  if -@early <= offset <= @late { worth(1, max(offset, -offset)) } else { 0 }
}

// The most that a pairing of the first i left items and the first j right ones is worth.
pub spec fn Table.best(self, i: Int, j: Int) -> Int {
  decreases max(i + j, 0)
  claim result >= 0

  if i <= 0 or j <= 0 { return 0 }
  max(max(@best(i - 1, j), @best(i, j - 1)), @best(i - 1, j - 1) + @gain(i - 1, j - 1))
}

proof fn more_items_never_hurt(table: Table, i: Int, j: Int, more_i: Int, more_j: Int) {
  require 0 <= i <= more_i, 0 <= j <= more_j
  decreases more_i + more_j
  claim table.best(i, j) <= table.best(more_i, more_j)

  if i < more_i {
    more_items_never_hurt(table, i, j, more_i - 1, more_j)
  } else if j < more_j {
    more_items_never_hurt(table, i, j, more_i, more_j - 1)
  }
}

proof fn best_is_a_bound(
  left: [Int],
  right: [Int],
  tolerance: Tolerance,
  pairs: [Pair],
  i: Int,
  j: Int,
) {
  require is_allowed(left, right, tolerance, pairs)
  require every pair in pairs { pair.left < i and pair.right < j }
  decreases pairs.size
  claim worth_of(pairs) <= table_for(left, right, tolerance).best(i, j)

  if pairs.last() is some(last) {
    best_is_a_bound(left, right, tolerance, pairs[..pairs.size - 1], last.left, last.right)
    more_items_never_hurt(table_for(left, right, tolerance), last.left + 1, last.right + 1, i, j)
  }
}

proof fn distance_is_limited(pairs: [Pair]) {
  decreases pairs.size
  claim 0 <= total_distance(pairs) <= pairs.size * (1 << 63)

  if not pairs.is_empty() { distance_is_limited(pairs[..pairs.size - 1]) }
}

pub proof fn best_is_unbeaten(left: [Int], right: [Int], tolerance: Tolerance, pairs: [Pair]) {
  require worth_of(pairs) == table_for(left, right, tolerance).best(left.size, right.size)
  claim is_unbeaten(left, right, tolerance, pairs)

  distance_is_limited(pairs)
  prove every rival: List<Pair> {
    if is_allowed(left, right, tolerance, rival) {
      rival.size < pairs.size
        or (rival.size == pairs.size and total_distance(rival) >= total_distance(pairs))
    }
  } by {
    best_is_a_bound(left, right, tolerance, rival, left.size, right.size)
    distance_is_limited(rival)
  }
}
