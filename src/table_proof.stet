// The textbook table of the best pairing for every two prefixes. It's only here for the proofs,
// which show that the code reaches the table's last entry, and that nothing does better than that.
import ./rules { is_allowed, is_ascending, is_unbeaten, total_distance }
import ./terms { Pair, Tolerance }

// One number ranks pairings, since a pair is worth more than any total distance can be.
pub spec fn worth(pairs: Int, distance: Int) -> Int { pairs * (1 << 128) - distance }

pub spec fn worth_of(pairs: [Pair]) -> Int { worth(pairs.size, total_distance(pairs)) }

pub spec data Table { left: [Int], right: [Int], early: Int, late: Int }

pub spec fn table_for(left: [Int], right: [Int], tolerance: Tolerance) -> Table {
  Table { left, right, early: tolerance.early, late: tolerance.late }
}

// What pairing left item i with right item j is worth, which is nothing if it isn't allowed.
pub spec fn Table.gain(self, i: Int, j: Int) -> Int {
  if not (0 <= i < @left.size and 0 <= j < @right.size) { return 0 }
  offset = @right[j] - @left[i]
  if -@early <= offset <= @late { worth(1, max(offset, -offset)) } else { 0 }
}

// The most that a pairing of the first i left items and the first j right ones is worth.
pub spec fn Table.best(self, i: Int, j: Int) -> Int {
  decreases max(i + j, 0)
  claim result >= 0

  if i <= 0 or j <= 0 { return 0 }
  max(max(@best(i - 1, j), @best(i, j - 1)), @best(i - 1, j - 1) + @gain(i - 1, j - 1))
}

pub spec fn Table.is_valid(self) -> Bool {
  is_ascending(@left) and is_ascending(@right) and 0 <= @early < 1 << 63 and 0 <= @late < 1 << 63
}

pub spec fn Table.flipped(self) -> Table {
  Table { left: @right, right: @left, early: @late, late: @early }
}

// Whether the best for these prefixes is lost without the last right item.
pub spec fn Table.needs_right(self, i: Int, j: Int) -> Bool { @best(i, j) > @best(i, j - 1) }

pub spec fn Table.needs_left(self, i: Int, j: Int) -> Bool { @best(i, j) > @best(i - 1, j) }

// Whether the best for two prefixes is lost without the item that's last in the merged list.
pub spec fn needs_latest(table: Table, i: Int, j: Int) -> Bool {
  require 0 < i <= table.left.size, 0 < j <= table.right.size

  if table.left[i - 1] <= table.right[j - 1] {
    table.needs_right(i, j)
  } else {
    table.needs_left(i, j)
  }
}

// Whether the items up to this pair would do worse without the later of its two partners.
pub spec fn is_needed(table: Table, pair: Pair) -> Bool {
  pair.left < table.left.size
    and pair.right < table.right.size
    and needs_latest(table, pair.left + 1, pair.right + 1)
}

pub proof fn flipping_keeps_best(table: Table, i: Int, j: Int) {
  decreases max(i + j, 0)
  claim table.flipped().best(j, i) == table.best(i, j)

  if i > 0 and j > 0 {
    flipping_keeps_best(table, i - 1, j)
    flipping_keeps_best(table, i, j - 1)
    flipping_keeps_best(table, i - 1, j - 1)
  }
}

// The item with the latest key is either left out, or paired with the other side's last one.
pub proof fn latest_right_has_two_choices(table: Table, i: Int, j: Int) {
  require table.is_valid(), 0 < i <= table.left.size, 0 < j <= table.right.size
  require table.left[i - 1] <= table.right[j - 1]
  decreases i
  claim table.best(i, j)
    == max(table.best(i, j - 1), table.best(i - 1, j - 1) + table.gain(i - 1, j - 1))

  if i > 1 {
    latest_right_has_two_choices(table, i - 1, j)

    // An earlier left item is no nearer.
    prove table.gain(i - 2, j - 1) <= table.gain(i - 1, j - 1)
  }
}

// Why a best pairing is made of runs. If the latest item is needed, it's paired, and so is the item
// before it if that lies between the two partners.
pub proof fn needed_right_is_paired(table: Table, i: Int, j: Int) {
  require table.is_valid(), 0 < i <= table.left.size, 0 < j <= table.right.size
  require table.left[i - 1] <= table.right[j - 1], table.needs_right(i, j)
  claim table.right[j - 1] - table.left[i - 1] <= table.late
  claim table.best(i, j)
    == table.best(i - 1, j - 1) + worth(1, table.right[j - 1] - table.left[i - 1])
  claim if j > 1 and table.left[i - 1] <= table.right[j - 2] { table.needs_right(i - 1, j - 1) }

  // It isn't left out, so it's paired.
  latest_right_has_two_choices(table, i, j)
  if j > 1 and table.left[i - 1] <= table.right[j - 2] {
    // If the item before it were spare, that one would be at least as good a partner.
    prove table.gain(i - 1, j - 1) <= table.gain(i - 1, j - 2)
  }
}

pub proof fn needed_left_is_paired(table: Table, i: Int, j: Int) {
  require table.is_valid(), 0 < i <= table.left.size, 0 < j <= table.right.size
  require table.right[j - 1] <= table.left[i - 1], table.needs_left(i, j)
  claim table.left[i - 1] - table.right[j - 1] <= table.early
  claim table.best(i, j)
    == table.best(i - 1, j - 1) + worth(1, table.left[i - 1] - table.right[j - 1])
  claim if i > 1 and table.right[j - 1] <= table.left[i - 2] { table.needs_left(i - 1, j - 1) }

  // It's the same argument, with the sides swapped.
  flipping_keeps_best(table, i, j)
  flipping_keeps_best(table, i - 1, j)
  flipping_keeps_best(table, i - 1, j - 1)
  flipping_keeps_best(table, i - 2, j - 1)
  needed_right_is_paired(table.flipped(), j, i)
}

pub proof fn more_items_never_hurt(table: Table, i: Int, j: Int, more_i: Int, more_j: Int) {
  require 0 <= i <= more_i, 0 <= j <= more_j
  decreases more_i + more_j
  claim table.best(i, j) <= table.best(more_i, more_j)

  if i < more_i {
    more_items_never_hurt(table, i, j, more_i - 1, more_j)
  } else if j < more_j {
    more_items_never_hurt(table, i, j, more_i, more_j - 1)
  }
}

proof fn best_is_a_bound(
  left: [Int],
  right: [Int],
  tolerance: Tolerance,
  pairs: [Pair],
  i: Int,
  j: Int,
) {
  require is_allowed(left, right, tolerance, pairs)
  require every pair in pairs { pair.left < i and pair.right < j }
  decreases pairs.size
  claim worth_of(pairs) <= table_for(left, right, tolerance).best(i, j)

  if pairs.last() is some(last) {
    best_is_a_bound(left, right, tolerance, pairs[..pairs.size - 1], last.left, last.right)
    more_items_never_hurt(table_for(left, right, tolerance), last.left + 1, last.right + 1, i, j)
  }
}

proof fn distance_is_limited(pairs: [Pair]) {
  decreases pairs.size
  claim 0 <= total_distance(pairs) <= pairs.size * (1 << 63)

  if not pairs.is_empty() { distance_is_limited(pairs[..pairs.size - 1]) }
}

pub proof fn best_is_unbeaten(left: [Int], right: [Int], tolerance: Tolerance, pairs: [Pair]) {
  require worth_of(pairs) == table_for(left, right, tolerance).best(left.size, right.size)
  claim is_unbeaten(left, right, tolerance, pairs)

  distance_is_limited(pairs)
  prove every rival: List<Pair> {
    if is_allowed(left, right, tolerance, rival) {
      rival.size < pairs.size
        or (rival.size == pairs.size and total_distance(rival) >= total_distance(pairs))
    }
  } by {
    best_is_a_bound(left, right, tolerance, rival, left.size, right.size)
  }
}
