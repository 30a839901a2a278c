fn positions(left: [Int], right: [Int], tolerance: Tolerance) -> List<(Int, Int)> {
  pair_keys(left, right, tolerance).pairs.map(pair => (Int(pair.left), Int(pair.right)))
}

test "each event finds its partner, past those that one side missed" {
  expect pair_keys([100, 200, 300], [103, 250, 298], Tolerance.either_way(5)).pairs
    == [Pair { left: 0, right: 0, offset: 3 }, Pair { left: 2, right: 2, offset: -2 }]
}

test "more pairs are better than nearer ones" {
  expect positions([0, 10], [10, 20], Tolerance.either_way(10)) == [(0, 0), (1, 1)]
}

// README.md warns of this.
test "a tolerance as wide as the gap between events shifts every pair by a whole event" {
  left = List.filled_by(9, at => 100 * at)
  right = left.map(key => key + 100)
  expect pair_keys(left, right, Tolerance.either_way(99)) == Pairing {
    pairs: List.filled_by(8, at => Pair { left: at + 1, right: at, offset: 0 }),
    unmatched_left: [0],
    unmatched_right: [8],
    median_offset: 0,
  }

  expect pair_keys(left, right, Tolerance.either_way(100)) == Pairing {
    pairs: List.filled_by(9, at => Pair { left: at, right: at, offset: 100 }),
    unmatched_left: [],
    unmatched_right: [],
    median_offset: 100,
  }
}

test "the nearest partner wins, and not the first that fits" {
  expect positions([10], [6, 9, 12], Tolerance.either_way(5)) == [(0, 1)]
}

test "early and late are separate limits, and both are inclusive" (offset: i8) {
  pairs = positions([100], [100 + Int(offset)], Tolerance { early: 2, late: 7 })
  expect pairs.size == Int(-2 <= offset <= 7)
}

test "of two partners that are as near, the earlier one wins" {
  expect positions([10], [8, 12], Tolerance.either_way(5)) == [(0, 0)]
  expect positions([8, 12], [10], Tolerance.either_way(5)) == [(0, 0)]
}

test "of items with the same key, the first ones win" {
  expect positions([5, 5, 5], [each(4, 5, 6), 7], Tolerance.either_way(2)) == [(0, 0), (1, 1)]
  expect positions([each(4, 5, 6), 7], [5, 5, 5], Tolerance.either_way(2)) == [(0, 0), (1, 1)]
}

test "an empty list has no pairs" {
  expect positions([], [], Tolerance.either_way(5)) == []
  expect positions([1], [], Tolerance.either_way(5)) == []
  expect positions([], [1], Tolerance.either_way(5)) == []
}

test "keys and tolerances can be as large as an Int" {
  (low, high) = (Int.min_value(), Int.max_value())
  widest = Tolerance.either_way(high)
  expect positions([low], [high], widest) == []
  expect positions([0], [low], widest) == []
  expect positions([low, low, low], [-1, -1, -1], widest) == [(0, 0), (1, 1), (2, 2)]
  expect positions([high, high], [0, 1, 2], widest) == [(0, 1), (1, 2)]
}

test "a list that's out of order is refused, at the first key that falls" {
  exact = Tolerance.either_way(0)
  expect pair_keys([1, 3, 2, 0], [2, 1], exact) fails OutOfOrder { side: :left, position: 2 }
  expect pair_keys([], [2, 2, 1], exact) fails OutOfOrder { side: :right, position: 2 }
  expect pair_keys([1, 2, 3, 2], [2, 1], exact) fails OutOfOrder { side: :left, position: 3 }
  expect pair_keys([Int.max_value(), Int.min_value()], [], exact) fails OutOfOrder {
    side: :left,
    position: 1,
  }
}

test "a refusal's message names its side and position" {
  expect "{OutOfOrder { side: :left, position: 7 }}"
    == "the left list is out of order: item 7 has a smaller key than the one before"
  expect "{OutOfOrder { side: :right, position: 2 }}"
    == "the right list is out of order: item 2 has a smaller key than the one before"
}

test "the items without a partner are listed for each side" {
  pairing = pair_keys([0, 100, 200, 300], [101, 150, 299, 400, 500], Tolerance.either_way(5))
  expect pairing.unmatched_left == [0, 2]
  expect pairing.unmatched_right == [1, 3, 4]
}

test "the median is the middle offset, or the lower of the middle two" {
  tolerance = Tolerance.either_way(9)
  expect pair_keys([0, 100, 200], [9, 98, 201], tolerance).median_offset == 1
  expect pair_keys([0, 100, 200, 300], [9, 98, 204, 299], tolerance).median_offset == -1
}

test "with no pairs, everything is unmatched and there's no median" {
  expect pair_keys([1, 2], [50], Tolerance.either_way(5))
    == Pairing { pairs: [], unmatched_left: [0, 1], unmatched_right: [0], median_offset: none }
}

data Flash { seconds: Int }
data Clap { label: Text, ms: Int }

test "the lists can hold different types, each with its own key" {
  flashes = [Flash { seconds: 1 }, Flash { seconds: 5 }]
  claps = [Clap { label: "door", ms: 900 }, Clap { label: "thunder", ms: 5_300 }]
  tolerance = Tolerance { early: 0, late: 500 }
  pairing = pair_by(flashes, claps, flash => flash.seconds * 1000, clap => clap.ms, tolerance)
  expect pairing.pairs == [Pair { left: 1, right: 1, offset: 300 }]
  expect pairing.unmatched_right.map(at => claps[at].label) == ["door"]
}

test "the order that counts is that of the keys" {
  exact = Tolerance.either_way(0)
  expect pair_by([3, 2], [3, 2], n => -n, n => -n, exact).pairs.size == 2
  expect pair_by([2, 3], [2, 3], n => n, n => -n, exact) fails OutOfOrder {
    side: :right,
    position: 1,
  }
}

fn noted(item: Int, edit asked: List<Int>) -> Int {
  asked.push(item)
  item
}

test "each item's key is asked for once, on both sides, even if a list is out of order" {
  left: List<Int> = each([1, 2, 3], [2, 1, 3], [])
  right: List<Int> = each([2], [4, 5, 6, 7], [5, 4, 6, 7], [])
  var asked_left = List<Int>(), asked_right = List<Int>(), is_refused = false
  _ = pair_by(
    left,
    right,
    n => noted(n, edit asked_left),
    n => noted(n, edit asked_right),
    Tolerance.either_way(5),
  ) catch _ {
    is_refused = true
  }

  expect asked_left == left and asked_right == right
  expect is_refused == not (left.is_sorted() and right.is_sorted())
}

// The items are all alike, so only the order of the calls tells them apart.
fn pair_by_turns(left_keys: [Int], right_keys: [Int], tolerance: Tolerance) -> Pairing {
  var asked_left = List<Int>(), asked_right = List<Int>()
  pair_by(
    List.filled(left_keys.size, "left"),
    List.filled(right_keys.size, "right"),
    _ => noted(left_keys[asked_left.size], edit asked_left),
    _ => noted(right_keys[asked_right.size], edit asked_right),
    tolerance,
  )
}

test "key functions that keep state get the answer for the keys they gave" (
  left: List<Int>,
  right: List<Int>,
  tolerance: Tolerance,
) {
  left_keys = each(left, left.sorted())
  right_keys = each(right, right.sorted())
  expected = pair_keys(left_keys, right_keys, tolerance) catch problem {
    expect pair_by_turns(left_keys, right_keys, tolerance) fails problem
    return
  }

  expect pair_by_turns(left_keys, right_keys, tolerance) == expected
}
