// Why pairing each part by itself loses nothing.
part of parts

// No allowed pair has one item before these positions and the other at or after them.
spec fn splits_at(table: Table, i: Int, j: Int) -> Bool {
  0 <= i <= table.left.size
    and 0 <= j <= table.right.size
    and (i == 0 or j == table.right.size or table.right[j] - table.left[i - 1] > table.late)
    and (j == 0 or i == table.left.size or table.left[i] - table.right[j - 1] > table.early)
}

proof fn later_rights_add_nothing(table: Table, gap_i: Int, gap_j: Int, i: Int, j: Int) {
  require table.is_valid(), splits_at(table, gap_i, gap_j), 0 <= i <= gap_i, gap_j <= j
  decreases i + j
  claim table.best(i, j) == table.best(i, gap_j)

  if i > 0 and j > gap_j {
    later_rights_add_nothing(table, gap_i, gap_j, i - 1, j)
    later_rights_add_nothing(table, gap_i, gap_j, i, j - 1)
    later_rights_add_nothing(table, gap_i, gap_j, i - 1, j - 1)
  }
}

proof fn later_lefts_add_nothing(table: Table, gap_i: Int, gap_j: Int, i: Int, j: Int) {
  require table.is_valid(), splits_at(table, gap_i, gap_j), gap_i <= i, 0 <= j <= gap_j
  claim table.best(i, j) == table.best(gap_i, j)
}

// Past a gap, the whole table is the part's own table plus the best that came before the gap.
proof fn parts_add_up(
  table: Table,
  gap_i: Int,
  gap_j: Int,
  end_i: Int,
  end_j: Int,
  i: Int,
  j: Int,
) {
  require table.is_valid(), splits_at(table, gap_i, gap_j)
  require 0 <= i,
    gap_i + i <= end_i <= table.left.size,
    0 <= j,
    gap_j + j <= end_j <= table.right.size
  decreases i + j

  spec own = Table { ..table, left: table.left[gap_i..end_i], right: table.right[gap_j..end_j] }
  claim table.best(gap_i + i, gap_j + j) == table.best(gap_i, gap_j) + own.best(i, j)

  if i == 0 {
    later_rights_add_nothing(table, gap_i, gap_j, gap_i, gap_j + j)
  } else if j == 0 {
    later_lefts_add_nothing(table, gap_i, gap_j, gap_i + i, gap_j)
  } else {
    parts_add_up(table, gap_i, gap_j, end_i, end_j, i - 1, j)
    parts_add_up(table, gap_i, gap_j, end_i, end_j, i, j - 1)
    parts_add_up(table, gap_i, gap_j, end_i, end_j, i - 1, j - 1)
  }
}

// So a part needs an item just when the whole table does.
proof fn a_part_needs_the_same(
  table: Table,
  gap_i: Int,
  gap_j: Int,
  end_i: Int,
  end_j: Int,
  i: Int,
  j: Int,
) {
  require table.is_valid(), splits_at(table, gap_i, gap_j)
  require 0 < i, gap_i + i <= end_i <= table.left.size
  require 0 < j, gap_j + j <= end_j <= table.right.size

  spec own = Table { ..table, left: table.left[gap_i..end_i], right: table.right[gap_j..end_j] }
  claim needs_latest(table, gap_i + i, gap_j + j) == needs_latest(own, i, j)

  parts_add_up(table, gap_i, gap_j, end_i, end_j, i, j)
  parts_add_up(table, gap_i, gap_j, end_i, end_j, i - 1, j)
  parts_add_up(table, gap_i, gap_j, end_i, end_j, i, j - 1)
}
