// Why the sweep's open runs are enough to work out the table along the merged list.
//
// These are written for runs that began on the left. The right's use the flipped table. After i
// left items and j right ones, a run that needs i - row more right items is a pairing of the first
// `row` left items with the first j right ones.
part of sweep

spec fn table_of(lefts: Lane, rights: Lane) -> Table {
  Table { left: lefts.keys, right: rights.keys, early: rights.reach, late: lefts.reach }
}

spec fn Score.worth(self) -> Int { worth(@pairs, @distance) }

// All that the forward pass keeps true of one lane.
spec fn Lane.is_tracking(self, other: Lane) -> Bool {
  @taken <= @keys.size
    and other.taken <= other.keys.size
    and @key_sum == @keys[..@taken].sum()
    and -@taken * (1 << 63) <= @key_sum <= @taken * (1 << 63)
    and are_open(table_of(self, other), @open_runs.items(), @taken, other.taken)
}

// The runs belong to the last rows, and no earlier row matters.
spec fn are_open(table: Table, runs: [Score], i: Int, j: Int) -> Bool {
  runs.size <= i <= table.left.size
    and 0 <= j <= table.right.size
    and (every row in 0..i - runs.size { not matters(table, row, j) })
    and every at, run in runs { is_open(table, run, i - runs.size + at, j) }
}

// A run never does better than the table, and does as well wherever that matters.
spec fn is_open(table: Table, run: Score, row: Int, j: Int) -> Bool {
  require 0 <= row < table.left.size, 0 <= j <= table.right.size

  is_run_bounded(table, run, row, j)
    and run_worth(table, run, row, j) <= table.best(row, j)
    and if matters(table, row, j) { run_worth(table, run, row, j) == table.best(row, j) }
}

// A row stops mattering once it can do without a right item that its next item could have had.
spec fn matters(table: Table, row: Int, j: Int) -> Bool {
  require 0 <= row < table.left.size, 0 <= j <= table.right.size

  j == 0 or table.right[j - 1] < table.left[row] or table.needs_right(row, j)
}

spec fn run_worth(table: Table, run: Score, row: Int, j: Int) -> Int {
  require 0 <= row <= table.left.size, 0 <= j <= table.right.size

  worth(run.pairs + j, run.distance + table.right[..j].sum() - table.left[..row].sum())
}

// A score for this many items is far from overflowing.
spec fn is_bounded(pairs: Int, distance: Int, items: Int) -> Bool {
  0 <= pairs <= items and 0 <= distance <= items * (1 << 63)
}

spec fn is_run_bounded(table: Table, run: Score, row: Int, j: Int) -> Bool {
  require 0 <= row <= table.left.size, 0 <= j <= table.right.size

  is_bounded(
    run.pairs + j,
    run.distance + table.right[..j].sum() - table.left[..row].sum(),
    row + j,
  )
}

proof fn a_run_grows(table: Table, run: Score, row: Int, j: Int) {
  require table.is_valid(), 0 <= row < table.left.size, 0 <= j < table.right.size
  require 0 <= table.right[j] - table.left[row] <= table.late, is_open(table, run, row, j)
  claim is_run_bounded(table, run, row + 1, j + 1)
  claim run_worth(table, run, row + 1, j + 1) <= table.best(row + 1, j + 1)
  claim if table.needs_right(row + 1, j + 1) {
    run_worth(table, run, row + 1, j + 1) == table.best(row + 1, j + 1)
  }

  // The growth of the two sums of keys accounts for exactly one more pair.
  prove run_worth(table, run, row + 1, j + 1) == run_worth(table, run, row, j) + table.gain(row, j)

  if table.needs_right(row + 1, j + 1) { needed_right_is_paired(table, row + 1, j + 1) }
}

proof fn a_dropped_run_is_not_missed(table: Table, row: Int, j: Int) {
  require table.is_valid(), 0 <= row < table.left.size, 0 <= j < table.right.size
  require table.left[row] <= table.right[j]
  require not matters(table, row, j) or table.right[j] - table.left[row] > table.late
  claim not table.needs_right(row + 1, j + 1)

  if table.needs_right(row + 1, j + 1) { needed_right_is_paired(table, row + 1, j + 1) }
}

// Taking a right item moves each run that's within reach to the next row, and ends the last one.
proof fn runs_advance(table: Table, runs: [Score], kept: [Score], i: Int, j: Int) {
  require table.is_valid(), are_open(table, runs, i, j), j < table.right.size
  require i == 0 or table.left[i - 1] <= table.right[j]
  require kept.size <= runs.size, kept == runs[runs.size - kept.size..]
  require every row in i - runs.size..i - kept.size {
    table.right[j] - table.left[row] > table.late
  }

  require kept.is_empty() or table.right[j] - table.left[i - kept.size] <= table.late
  claim are_open(table, kept[..max(kept.size - 1, 0)], i, j + 1)
  claim if kept.last() is some(run) {
    table.best(i, j + 1) == max(table.best(i, j), run_worth(table, run, i, j + 1))
      and is_run_bounded(table, run, i, j + 1)
  } else {
    table.best(i, j + 1) == table.best(i, j)
  }

  first = i - kept.size
  more_items_never_hurt(table, i, j, i, j + 1)
  prove every row in 0..first + 1 { not table.needs_right(row, j + 1) } by {
    if row > 0 { a_dropped_run_is_not_missed(table, row - 1, j) }
  }

  prove every at in 0..kept.size - 1 { is_open(table, kept[at], first + at + 1, j + 1) } by {
    prove is_open(table, runs[runs.size - kept.size + at], first + at, j)
    a_run_grows(table, kept[at], first + at, j)
  }

  // The last run ends here.
  if kept.last() is some(run) {
    prove is_open(table, runs[runs.size - 1], i - 1, j)
    a_run_grows(table, run, i - 1, j)
  }
}

// Whether the first i left items and the first j right ones are a prefix of the merged list.
spec fn is_on_path(table: Table, i: Int, j: Int) -> Bool {
  0 <= i <= table.left.size
    and 0 <= j <= table.right.size
    and (i == 0 or j == table.right.size or table.left[i - 1] <= table.right[j])
    and (j == 0 or i == table.left.size or table.right[j - 1] < table.left[i])
}

spec fn are_gains(table: Table, gains: [Bool]) -> Bool {
  every i in 1..table.left.size + 1 {
    every j in 1..table.right.size + 1 {
      if i + j <= gains.size and is_on_path(table, i, j) {
        gains[i + j - 1] == needs_latest(table, i, j)
      }
    }
  }
}

spec fn is_in_reverse_order(pairs: [Pair]) -> Bool {
  every j in 0..pairs.size {
    every i in 0..j {
      pairs[i].left > pairs[j].left and pairs[i].right > pairs[j].right
    }
  }
}

// The backward pass loses nothing, and only leaves the merged list's prefixes for items it needs.
proof fn a_step_back(table: Table, i: Int, j: Int) {
  require table.is_valid(), 0 < i <= table.left.size, 0 < j <= table.right.size

  spec offset = table.right[j - 1] - table.left[i - 1]
  claim if needs_latest(table, i, j) {
    -table.early <= offset <= table.late
      and table.best(i, j) == table.best(i - 1, j - 1) + worth(1, max(offset, -offset))
      and (i == 1 or j == 1 or is_on_path(table, i - 1, j - 1) or needs_latest(table, i - 1, j - 1))
  } else {
    table.best(i, j) == if offset >= 0 { table.best(i, j - 1) } else { table.best(i - 1, j) }
  }

  // The latest item may be on either side.
  if needs_latest(table, i, j) {
    if offset >= 0 {
      needed_right_is_paired(table, i, j)
    } else {
      needed_left_is_paired(table, i, j)
    }
  }
}
