test "a part ends at the first gap that no pair can cross" {
  left = [0, 4, 20]
  right = [2, 6, 21]
  tolerance = Tolerance.either_way(2)
  expect next_gap(left, right, tolerance, 0, 0) == (2, 2)
  expect next_gap(left, right, tolerance, 2, 2) == (3, 3)
}

test "a gap has to be wider than the limit for its direction" {
  tolerance = Tolerance { early: 1, late: 5 }
  expect next_gap([10], [15], tolerance, 0, 0) == (1, 1)
  expect next_gap([10], [16], tolerance, 0, 0) == (1, 0)
  expect next_gap([10], [9], tolerance, 0, 0) == (1, 1)
  expect next_gap([10], [8], tolerance, 0, 0) == (0, 1)
}

test "splitting doesn't change the pairs" (left: List<i8>, right: List<i8>, early: u8, late: u8) {
  left_keys = left.map(key => Int(key)).sorted()
  right_keys = right.map(key => Int(key)).sorted()
  tolerance = Tolerance { early: early % 16, late: late % 16 }
  expect best_pairs(left_keys, right_keys, tolerance)
    == sweep.best_pairs(left_keys, right_keys, tolerance)
}
