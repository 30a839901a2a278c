// Expected keys, and pairing by them, on cases whose answers are known.
import nearpair {
  ExpectedKeyOutOfRange, MarkOutOfOrder, OutOfOrder, Pair, Pairing, Tolerance, expected_key,
  expected_keys, pair_by_with_marks, pair_keys_with_marks,
}
import ./helpers { expect_each_key_asked_once, highest, lowest, marks_at }

const exact = Tolerance { early: 0, late: 0 }

test "a key is on the line between two marks, and is shifted beyond them" {
  marks = marks_at([(0, 400), (1000, 1410)])
  expect [0, 500, 1000, 2000].map(key => expected_key(key, marks)) == [400, 905, 1410, 2410]
}

test "an expected key is rounded toward minus infinity, and may be the same for several keys" {
  marks = marks_at([(-10, -20), (-7, -10), (0, -10)])
  expect [-12, -9, -8, -7, -3, 5].map(key => expected_key(key, marks))
    == [-22, -17, -14, -10, -10, -5]
}

test "with no marks, a key is expected where it is" (key: Int) {
  expect expected_key(key, []) == key
}

test "an expected key is exact, however large the keys are" {
  nanoseconds = marks_at([(0, 1800000000000000000), (36000000000000, 1800036001800000000)])
  expect expected_key(12000000000001, nanoseconds) == 1800012000600000001

  widest = marks_at([(lowest, lowest), (highest, highest - 1)])
  expect expected_key(0, widest) == -1
  expect expected_key(highest - 1, widest) == highest - 2

  // The mark's difference doesn't fit in an Int, but these keys do.
  expect expected_key(lowest, marks_at([(lowest, highest)])) == highest
  expect expected_key(highest, marks_at([(highest, lowest)])) == lowest
}

test "a single key is refused if its expected key doesn't fit" {
  expect expected_key(highest - 1, marks_at([(0, 1)])) == highest
  expect expected_key(highest, marks_at([(0, 1)])) fails ExpectedKeyOutOfRange { position: 0 }
  expect expected_key(lowest + 1, marks_at([(1, 0)])) == lowest
  expect expected_key(lowest, marks_at([(1, 0)])) fails ExpectedKeyOutOfRange { position: 0 }
}

test "a single key is refused at the first mark that breaks the order, wherever the key is" {
  key = each(lowest, 1, highest)
  expect expected_key(key, marks_at([(0, 0), (10, 10), (10, 20)])) fails MarkOutOfOrder {
    position: 2,
  }

  expect expected_key(key, marks_at([(0, 5), (10, 4), (9, 9)])) fails MarkOutOfOrder { position: 1 }
}

test "a list gets an expected key for each of its keys, in order" {
  marks = marks_at([(0, 400), (1000, 1410)])
  expect expected_keys([-5, 0, 500, 500, 1000, 2000], marks) == [395, 400, 905, 905, 1410, 2410]
  expect expected_keys([], marks) == []
}

test "a list is refused if it's out of order, or else the marks are, or else a key doesn't fit" {
  falling = marks_at([(0, 5), (10, 4)])
  expect expected_keys([], falling) fails MarkOutOfOrder { position: 1 }
  expect expected_keys([2, 1], falling) fails OutOfOrder { side: :left, position: 1 }
  expect expected_keys([0, highest], marks_at([(0, 1)])) fails ExpectedKeyOutOfRange { position: 1 }
}

test "a list may span the whole of an Int, unless the key at one end then doesn't fit" {
  left = [lowest, 0, highest]
  expect expected_keys(left, marks_at([(lowest, lowest), (highest, highest - 1)]))
    == [lowest, -1, highest - 1]
  expect expected_keys(left, marks_at([(0, -1)])) fails ExpectedKeyOutOfRange { position: 0 }
  expect expected_keys(left, marks_at([(0, 1)])) fails ExpectedKeyOutOfRange { position: 2 }
}

test "the messages about marks name their positions" {
  expect "{MarkOutOfOrder { position: 2 }}"
    == "mark 2 is out of order: its left key has to rise, and its right key can't fall"
  expect "{ExpectedKeyOutOfRange { position: 1 }}"
    == "the expected key of left item 1 doesn't fit in an Int"
}

test "pairs, offsets and the median are measured from the expected keys" {
  marks = marks_at([(0, 400), (1000, 1410)])
  expect pair_keys_with_marks(
    [0, 500, 1000, 2000],
    [401, 903, 1200, 2412],
    Tolerance.either_way(5),
    marks,
  )
    == Pairing {
      pairs: [
        Pair { left: 0, right: 0, offset: 1 },
        Pair { left: 1, right: 1, offset: -2 },
        Pair { left: 3, right: 3, offset: 2 },
      ],
      unmatched_left: [2],
      unmatched_right: [2],
      median_offset: 1,
    }
}

test "of two items with the same expected key, the first one wins" {
  pairing =
    pair_keys_with_marks([-7, -3], [-10], exact, marks_at([(-10, -20), (-7, -10), (0, -10)]))
  expect pairing.pairs == [Pair { left: 0, right: 0, offset: 0 }]
  expect pairing.unmatched_left == [1]
}

test "pairing is refused at the first item whose expected key doesn't fit" {
  left: List<Int> = each([0, highest], [0, highest, highest])
  expect pair_keys_with_marks(left, [1], exact, marks_at([(0, 1)])) fails ExpectedKeyOutOfRange {
    position: 1,
  }
}

test "pairing is refused at the first mark that breaks the order, before any key is carried" {
  left: List<Int> = each([1], [], [lowest, highest])
  expect pair_keys_with_marks(left, [1], exact, marks_at([
    (0, 0),
    (10, 10),
    (10, 20),
  ])) fails MarkOutOfOrder { position: 2 }
  expect pair_keys_with_marks(left, [1], exact, marks_at([(0, 5), (10, 4)])) fails MarkOutOfOrder {
    position: 1,
  }
}

test "a list that's out of order is refused before the marks are" {
  marks = each(marks_at([(0, 0), (10, 10), (10, 20)]), marks_at([(0, 5), (10, 4)]))
  expect pair_keys_with_marks([1], [2, 1], exact, marks) fails OutOfOrder {
    side: :right,
    position: 1,
  }

  expect pair_keys_with_marks([1, 2, 0], [2, 1], exact, marks) fails OutOfOrder {
    side: :left,
    position: 2,
  }
}

test "a left key that falls is refused, even if its expected key doesn't fall" {
  expect pair_keys_with_marks([6, 5], [0], exact, marks_at([(0, 0), (10, 0)])) fails OutOfOrder {
    side: :left,
    position: 1,
  }
}

test "pairing by marks takes any items, and asks for each key once, even if it's refused" {
  marks = each(marks_at([(10, 3)]), marks_at([(10, 3), (10, 3)]))
  pairs = expect_each_key_asked_once((left, right, left_key, right_key) => {
    pair_by_with_marks(
      left, right, left_key, right_key, exact, marks,
    ).pairs catch MarkOutOfOrder { position: 1 } {
      List<Pair>()
    }
  })

  expect pairs == if marks.size == 1 { [Pair { left: 0, right: 1, offset: 0 }] } else { [] }
}
