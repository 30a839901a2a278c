// Compares expected keys, and pairing by them, with a slow, plain version that's written from
// README.md's rules for marks.
import big { Integer }
import nearpair {
  ExpectedKeyOutOfRange, Mark, Tolerance, expected_key, expected_keys, pair_keys,
  pair_keys_with_marks,
}
import random
import ./helpers { put_in_order }

// It's none if the expected key doesn't fit in an Int.
fn model_expected_key(key: Int, marks: [Mark]) -> Int? {
  for at in 1..marks.size {
    (from, to) = (marks[at - 1], marks[at])
    if from.left <= key <= to.left {
      weighted = gap(key, to.left).mul_int(from.right).add(gap(from.left, key).mul_int(to.right))
      return weighted.div_rounded(gap(from.left, to.left), :floor)?.to_int()
    }
  }

  nearest = marks.min_by(mark => (i128(mark.left) - key).abs()) else return key
  gap(nearest.left, nearest.right).add_int(key).to_int()
}

fn gap(from: Int, to: Int) -> Integer { Integer.from_int(to).sub_int(from) }

test "any key is expected where the model says" (key: Int, any_marks: List<Mark>) {
  marks = put_in_order(any_marks)
  if model_expected_key(key, marks) is some(expected) {
    expect expected_key(key, marks) == expected
  } else {
    expect expected_key(key, marks) fails ExpectedKeyOutOfRange { position: 0 }
  }
}

fn check_against_model(left: [Int], right: [Int], tolerance: Tolerance, marks: [Mark]) {
  if left.find_where(key => model_expected_key(key, marks) is none) is some(position) {
    expect pair_keys_with_marks(left, right, tolerance, marks) fails ExpectedKeyOutOfRange {
      position,
    }

    expect expected_keys(left, marks) fails ExpectedKeyOutOfRange { position: at }
      and at == position
  } else {
    expected = left.filter_map(key => model_expected_key(key, marks))
    expect expected_keys(left, marks) == expected
    expect pair_keys_with_marks(left, right, tolerance, marks)
      == pair_keys(expected, right, tolerance)
  }
}

test "any keys are paired as the model's expected keys are" (
  left: List<Int>,
  right: List<Int>,
  tolerance: Tolerance,
  marks: List<Mark>,
) {
  check_against_model(left.sorted(), right.sorted(), tolerance, put_in_order(marks))
}

test "crowded keys and marks are paired as the model's expected keys are" (seed: u64) {
  var rng = random.new(seed)
  left = List.filled_by(rng.below(40), _ => rng.below(100) - 50).sorted()
  right = List.filled_by(rng.below(40), _ => rng.below(100) - 50).sorted()
  marks =
    List.filled_by(rng.below(20), _ => Mark { left: rng.below(80) - 40, right: rng.below(80) - 40 })
  check_against_model(
    left,
    right,
    Tolerance { early: rng.below(5), late: rng.below(5) },
    put_in_order(marks),
  )
}
