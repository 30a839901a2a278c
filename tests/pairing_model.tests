// Compares pairing without marks with slow, plain versions that are written from SPEC.md's words.
import nearpair { Pair, Pairing, Tolerance, pair_keys }
import random

// The number of pairs and the negated total distance, so that a larger merit is better.
type Merit = (Int, i128)

fn allowed_distance(left_key: Int, right_key: Int, tolerance: Tolerance) -> i128? {
  offset = i128(right_key) - left_key
  if -tolerance.early <= offset <= tolerance.late { offset.abs() } else { none }
}

// The textbook table, which has the best merit for every two prefixes.
fn best_merits(left: [Int], right: [Int], tolerance: Tolerance) -> List<List<Merit>> {
  var rows: List<List<Merit>> = [List<Merit>.filled(right.size + 1, (0, 0))]
  for i, left_key in left {
    above = rows[i]
    var row: List<Merit> = [(0, 0)]
    for j, right_key in right {
      var best = max(row[j], above[j + 1])
      if allowed_distance(left_key, right_key, tolerance) is some(distance) {
        best = max(best, (above[j].0 + 1, above[j].1 - distance))
      }

      row.push(best)
    }

    rows.push(row)
  }

  rows
}

// Two items are partners in some best pairing if their pair, the best before it and the best after
// it add up to the best of all. The pair that has the same place in `pairs` mustn't be later.
fn check_earliest(left: [Int], right: [Int], tolerance: Tolerance, pairs: [Pair]) {
  of_prefixes = best_merits(left, right, tolerance)
  of_suffixes = best_merits(left.reversed(), right.reversed(), tolerance)
  for i, left_key in left {
    for j, right_key in right {
      distance = allowed_distance(left_key, right_key, tolerance) else continue
      before = of_prefixes[i][j]
      after = of_suffixes[left.size - 1 - i][right.size - 1 - j]
      with_pair = (before.0 + 1 + after.0, before.1 - distance + after.1)
      if with_pair == of_prefixes[left.size][right.size] {
        expect pairs[before.0].left <= i and pairs[before.0].right <= j
      }
    }
  }
}

fn check_summary(left: [Int], right: [Int], pairing: Pairing) {
  pairs = pairing.pairs
  expect pairing.unmatched_left
    == List.filled_by(left.size, i => Size(i)).filter(i => pairs.all(pair => pair.left != i))
  expect pairing.unmatched_right
    == List.filled_by(right.size, j => Size(j)).filter(j => pairs.all(pair => pair.right != j))

  // The median is the least offset that at least half of the offsets don't exceed.
  offsets = pairs.map(pair => pair.offset)
  expect pairing.median_offset
    == offsets.filter(offset => 2 * offsets.count(other => other <= offset) >= offsets.size).min()
}

fn check_against_table(left: [Int], right: [Int], tolerance: Tolerance) {
  pairing = pair_keys(left, right, tolerance)
  check_summary(left, right, pairing)

  pairs = pairing.pairs
  var total: i128 = 0
  for at, pair in pairs {
    expect at == 0 or (pairs[at - 1].left < pair.left and pairs[at - 1].right < pair.right)
    expect pair.offset == right[pair.right] - left[pair.left]
    expect -tolerance.early <= pair.offset <= tolerance.late
    total += pair.offset.abs()
  }

  expect (Int(pairs.size), -total) == best_merits(left, right, tolerance)[left.size][right.size]
  check_earliest(left, right, tolerance, pairs)
}

test "any keys get the earliest best pairing" (
  left: List<Int>,
  right: List<Int>,
  tolerance: Tolerance,
) {
  check_against_table(left.sorted(), right.sorted(), tolerance)
}

fn random_keys(edit rng: random.Rng, span: Int) -> List<Int> {
  List.filled_by(rng.below(60), _ => Int(rng.below(span))).sorted()
}

test "crowded lists get the earliest best pairing" (seed: u64) {
  var rng = random.new(seed)
  span = 1 + rng.below(300)
  left = random_keys(edit rng, span)
  right = random_keys(edit rng, span)
  check_against_table(left, right, Tolerance { early: rng.below(40), late: rng.below(40) })
}

// Most keys are two apart, so many are midway between two partners. Some repeat, and a few follow a
// gap.
fn keys_with_ties(edit rng: random.Rng) -> List<Int> {
  steps = [0, 0, 1, 2, 2, 2, 2, 2, 2, 2, 2, 2, 4, 4, 4, 12]
  var key = Int(rng.below(2))
  List.filled_by(100 + rng.below(100), _ => {
    key += steps[rng.below(steps.size)]
    key
  })
}

test "long lists that are full of ties get the earliest best pairing" (seed: u64) {
  var rng = random.new(seed)
  left = keys_with_ties(edit rng)
  right = keys_with_ties(edit rng)
  check_against_table(left, right, Tolerance { early: rng.below(12), late: rng.below(12) })
}

// Every pairing that the rules allow.
fn all_pairings(left: [Int], right: [Int], tolerance: Tolerance) -> List<List<Pair>> {
  var pairings: List<List<Pair>> = [[]]
  for i, left_key in left {
    for j, right_key in right {
      if allowed_distance(left_key, right_key, tolerance) is none { continue }
      for earlier in all_pairings(left[..i], right[..j], tolerance) {
        pairings.push(earlier + [Pair { left: i, right: j, offset: right_key - left_key }])
      }
    }
  }

  pairings
}

fn merit(pairs: [Pair]) -> Merit { (pairs.size, -pairs.sum(pair => pair.offset.abs())) }

fn check_against_search(left: [Int], right: [Int], tolerance: Tolerance) {
  pairs = pair_keys(left, right, tolerance).pairs
  rivals = all_pairings(left, right, tolerance)
  expect rivals.has(pairs)
  for rival in rivals {
    expect merit(rival) <= merit(pairs)
    if merit(rival) < merit(pairs) { continue }
    for at, pair in pairs {
      expect pair.left <= rival[at].left and pair.right <= rival[at].right
    }
  }
}

// Every sorted list of up to `size` keys below `span`.
fn sorted_lists(size: Int, span: Int) -> List<List<Int>> {
  var lists: List<List<Int>> = [[]]
  if size == 0 { return lists }
  for last in 0..span {
    for earlier in sorted_lists(size - 1, last + 1) { lists.push(earlier + [last]) }
  }

  lists
}

test "all short lists get the earliest of their best pairings" {
  tolerance = Tolerance { early: each(0..4), late: each(0..4) }
  lists = sorted_lists(4, 4)
  for left in lists {
    for right in lists { check_against_search(left, right, tolerance) }
  }
}

test "longer lists get the earliest of their best pairings" (seed: u64) {
  var rng = random.new(seed)
  left = List.filled_by(rng.below(9), _ => Int(rng.below(12))).sorted()
  right = List.filled_by(rng.below(9), _ => Int(rng.below(12))).sorted()
  check_against_search(left, right, Tolerance { early: rng.below(6), late: rng.below(6) })
}
