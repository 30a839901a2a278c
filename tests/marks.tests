// Expected keys, and pairing by them.
import big { Integer }
import nearpair { ExpectedKeyOutOfRange, Mark, MarkOutOfOrder, expected_key }

const lowest = Int.min_value()
const highest = Int.max_value()

fn marks_at(keys: [(Int, Int)]) -> List<Mark> { keys.map(((left, right)) => Mark { left, right }) }

test "a key is on the line between two marks, and is shifted beyond them" {
  marks = marks_at([(0, 400), (1000, 1410)])
  expect [0, 500, 1000, 2000].map(key => expected_key(key, marks)) == [400, 905, 1410, 2410]
}

test "an expected key is rounded toward minus infinity, and may be the same for several keys" {
  marks = marks_at([(-10, -20), (-7, -10), (0, -10)])
  expect [-12, -9, -8, -7, -3, 5].map(key => expected_key(key, marks))
    == [-22, -17, -14, -10, -10, -5]
}

test "with no marks, a key is expected where it is" (key: Int) {
  expect expected_key(key, []) == key
}

test "an expected key is exact, however large the keys are" {
  nanoseconds = marks_at([(0, 1800000000000000000), (36000000000000, 1800036001800000000)])
  expect expected_key(12000000000001, nanoseconds) == 1800012000600000001

  widest = marks_at([(lowest, lowest), (highest, highest - 1)])
  expect expected_key(0, widest) == -1
  expect expected_key(highest - 1, widest) == highest - 2

  // The mark's difference doesn't fit in an Int, but these keys do.
  expect expected_key(lowest, marks_at([(lowest, highest)])) == highest
  expect expected_key(highest, marks_at([(highest, lowest)])) == lowest
}

test "a single key is refused if its expected key doesn't fit" {
  expect expected_key(highest - 1, marks_at([(0, 1)])) == highest
  expect expected_key(highest, marks_at([(0, 1)])) fails ExpectedKeyOutOfRange { position: 0 }
  expect expected_key(lowest + 1, marks_at([(1, 0)])) == lowest
  expect expected_key(lowest, marks_at([(1, 0)])) fails ExpectedKeyOutOfRange { position: 0 }
}

test "a single key is refused at the first mark that breaks the order, wherever the key is" {
  key = each(lowest, 1, highest)
  expect expected_key(key, marks_at([(0, 0), (10, 10), (10, 20)])) fails MarkOutOfOrder {
    position: 2,
  }

  expect expected_key(key, marks_at([(0, 5), (10, 4), (9, 9)])) fails MarkOutOfOrder { position: 1 }
}

test "the messages about marks name their positions" {
  expect "{MarkOutOfOrder { position: 2 }}"
    == "mark 2 is out of order: its left key has to rise, and its right key can't fall"
  expect "{ExpectedKeyOutOfRange { position: 1 }}"
    == "the expected key of left item 1 doesn't fit in an Int"
}

// Marks that are in order, made from any keys.
fn in_order(marks: [Mark]) -> List<Mark> {
  var lefts = marks.map(mark => mark.left).sorted()
  lefts.dedup()
  rights = marks.map(mark => mark.right).sorted()
  List.filled_by(lefts.size, at => Mark { left: lefts[at], right: rights[at] })
}

// A slow version that's written from the ticket's words. It's none if the key doesn't fit.
fn model_expected_key(key: Int, marks: [Mark]) -> Int? {
  for at in 1..marks.size {
    (from, to) = (marks[at - 1], marks[at])
    if from.left <= key <= to.left {
      weighted = gap(key, to.left).mul_int(from.right).add(gap(from.left, key).mul_int(to.right))
      return weighted.div_rounded(gap(from.left, to.left), :floor)?.to_int()
    }
  }

  nearest = marks.min_by(mark => (i128(mark.left) - key).abs()) else return key
  gap(nearest.left, nearest.right).add_int(key).to_int()
}

fn gap(from: Int, to: Int) -> Integer { Integer.from_int(to).sub_int(from) }

test "any key is expected where the model says" (key: Int, any_marks: List<Mark>) {
  marks = in_order(any_marks)
  if model_expected_key(key, marks) is some(expected) {
    expect expected_key(key, marks) == expected
  } else {
    expect expected_key(key, marks) fails ExpectedKeyOutOfRange { position: 0 }
  }
}
