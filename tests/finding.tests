// Finding marks, on cases whose answers are known.
import nearpair {
  InvalidSearch, OutOfOrder, Pairing, Search, SkipReason, SkippedStretch, Tolerance, find_marks,
  find_marks_by, pair_keys, pair_keys_with_marks,
}
import random
import ./helpers { expect_each_key_asked_once, found, highest, lowest, pairs_of }

test "marks are found for a drifting clock, and the lists are then paired by them" {
  left = [0, 100, 250, 450, 700, 1000, 1350]
  right = [400, 502, 651, 860, 1412, 1763]
  guess = find_marks(left, right, Search { least: 0, most: 500, width: 4, stretch_size: 3 })
  expect guess == found([(250, 651), (1000, 1412)])

  pairing = pair_keys_with_marks(left, right, Tolerance.either_way(10), guess.marks)
  expect pairs_of(pairing) == [(0, 0, -1), (1, 1, 1), (2, 2, 0), (3, 3, 7), (5, 4, 0), (6, 5, 1)]
  expect pairing.unmatched_left == [4] and pairing.median_offset == 0
}

test "a steady pulse is ambiguous, unless the range of differences leaves one answer" {
  (left, right) = ([0, 100, 200, 300], [30, 130, 230, 330])
  search = Search { least: 0, most: 90, width: 2, stretch_size: 4 }
  expect find_marks(left, right, search) == found([(100, 130)])
  expect find_marks(left, right, Search { ..search, most: 150 }) == found([], [(0, :ambiguous)])
  expect find_marks(left, right, Search { ..search, least: -70 }) == found([], [(0, :ambiguous)])
}

test "of overlapping windows that tie, the lowest wins" {
  search = Search { least: 0, most: 90, width: 2, stretch_size: 4 }
  expect find_marks([0, 100, 200, 300], [10, 112, 212, 314], search) == found([(100, 112)])
}

test "the best window starts as low as it can, and a rival may begin just past it" {
  // The best window is from 6 to 10, so the one from 11 to 15 doesn't overlap it.
  search = Search { least: 10, most: 11, width: 4, stretch_size: 1 }
  expect find_marks([0], [10, 11], search) == found([], [(0, :ambiguous)])
}

test "a burst only has the support of one item, and half of the items aren't enough" {
  left = [0, 100, 300, 600]
  right = [10, 11, 12, 13, 14, 50, 150, 350]
  search = Search { least: 0, most: 60, width: 4, stretch_size: 4 }
  expect find_marks(left, right, search) == found([(100, 150)])
  expect find_marks(left, right[..7], search) == found([], [(0, :weak)])
}

test "equal keys in a stretch count once, in support and in its half" {
  search = Search { least: 0, most: 9, width: 0, stretch_size: 5 }
  expect find_marks([0, 0, 0, 50, 100], [7, 53, 103], search) == found([(50, 53)])
  expect find_marks([0, 0, 0, 50], [7], search) == found([], [(0, :weak)])
  expect find_marks([0, 0, 50], [5], Search { ..search, width: 2, stretch_size: 3 })
    == found([], [(0, :weak)])
}

test "equal keys in the right list count once, in choosing the middle candidate" {
  search = Search { least: 0, most: 9, width: 2, stretch_size: 3 }
  expect find_marks([0, 50, 100], [3, 3, 3, 3, 54, 105], search) == found([(50, 54)])
  expect find_marks([0, 50, 100], [3, 54, 105], search) == found([(50, 54)])
  expect find_marks([0, 20, 40], [5, 26, 47, 47, 47], search) == found([(20, 26)])
}

test "of two marks that clash, the later one is dropped" {
  search = Search { least: 0, most: 8, width: 0, stretch_size: 1 }
  expect find_marks([0, 0, 10], [5, 16], search) == found([(0, 5), (10, 16)], [(1, :backward)])

  // The second stretch's mark would be (20, 45), whose right key falls.
  expect find_marks([0, 10, 20, 23], [45, 48, 50, 60], Search {
    least: 25,
    most: 50,
    width: 0,
    stretch_size: 2,
  }) == found([(0, 50)], [(2, :backward)])
}

test "a key that fills several stretches gives one mark, and the other stretches are backward" {
  search = Search { least: 0, most: 9, width: 0, stretch_size: 2 }
  expect find_marks([0, 0, 0, 0, 0, 20, 20, 20], [5, 25], search)
    == found([(0, 5), (20, 25)], [(2, :backward), (4, :backward)])
}

test "two marks may share a right key, though only one of their items is then paired" {
  (left, right) = ([0, 10], [20])
  guess = find_marks(left, right, Search { least: 0, most: 20, width: 0, stretch_size: 1 })
  expect guess == found([(0, 20), (10, 20)])

  pairing = pair_keys_with_marks(left, right, Tolerance.either_way(0), guess.marks)
  expect pairs_of(pairing) == [(0, 0, 0)] and pairing.unmatched_left == [1]
}

test "of choices that keep as many marks and begin alike, the earliest later stretches win" {
  left = [0, 11, 100, 112, 200, 213, 300, 314, 400, 415]
  right = [500, 511, 600, 613, 700, 712, 800, 815, 900, 914]
  expect find_marks(left, right, Search { least: 0, most: 1000, width: 0, stretch_size: 2 })
    == found([(0, 500), (100, 700), (300, 900)], [(4, :backward), (8, :backward)])
}

test "one wrong mark doesn't throw out the good ones after it" {
  left = [0, 11, 30, 100, 150, 220, 300, 390, 500]
  right = [105, 155, 225, 305, 395, 505, 900, 911, 930]
  search = Search { least: 0, most: 1000, width: 0, stretch_size: 3 }
  guess = find_marks(left, right, search)
  expect guess == found([(150, 155), (390, 395)], [(0, :backward)])

  pairing = pair_keys_with_marks(left, right, Tolerance.either_way(5), guess.marks)
  expect pairs_of(pairing) == [(3, 0, 0), (4, 1, 0), (5, 2, 0), (6, 3, 0), (7, 4, 0), (8, 5, 0)]

  // Against just one good mark it's a tie, which goes to the earlier stretch.
  expect find_marks(left[..6], right, search) == found([(11, 911)], [(3, :backward)])
}

test "leftovers join the last stretch, a short list is one stretch, and an empty one has none" {
  (count, starts) =
    each((0, List<Size>()), (1, [0]), (5, [0]), (6, [0, 3]), (8, [0, 3]), (9, [0, 3, 6]))
  search = Search { least: 0, most: 8, width: 0, stretch_size: 3 }
  expect find_marks(List.filled(count, 0), [], search)
    == found([], starts.map(at => (at, SkipReason.weak)))
}

test "keys and searches can be as large as an Int" {
  search = Search { least: lowest, most: highest, width: highest, stretch_size: each(50, highest) }
  expect find_marks([], [5, 16], search) == found([])
  expect find_marks([lowest], [-1, highest], search) == found([(lowest, -1)])
  expect find_marks([highest], [lowest, -1], search) == found([(highest, -1)])
  expect find_marks([0], [lowest, highest], search) == found([], [(0, :ambiguous)])
}

test "a search that makes no sense is refused, and then a list that's out of order" {
  keys: List<Int> = each([], [2, 1])
  valid = Search { least: 1, most: 1, width: 0, stretch_size: 1 }
  expect find_marks(keys, keys, Search {
    least: 1,
    most: 0,
    width: -1,
    stretch_size: 0,
  }) fails InvalidSearch.least_above_most

  expect find_marks(keys, keys, Search {
    ..valid,
    width: -1,
    stretch_size: 0,
  }) fails InvalidSearch.negative_width

  expect find_marks(keys, keys, Search {
    ..valid,
    stretch_size: each(0, lowest),
  }) fails InvalidSearch.size_below_one

  expect find_marks([1, 2, 0], keys, valid) fails OutOfOrder { side: :left, position: 2 }
  expect find_marks([], [2, 1], valid) fails OutOfOrder { side: :right, position: 1 }
}

test "the messages about a search say what's wrong with it" {
  expect InvalidSearch.all.map(problem => "{problem}") == [
    "the search's least difference is above its most",
    "the search's width is negative",
    "the search's stretch size is below 1",
  ]
}

test "finding takes any items, and asks for each key once, even if it's refused" {
  search = Search { least: -17, most: -17, width: each(0, -1), stretch_size: 1 }
  guess = expect_each_key_asked_once((left, right, left_key, right_key) => {
    find_marks_by(left, right, left_key, right_key, search) catch InvalidSearch(_) { found([]) }
  })

  expect guess == if search.width == 0 { found([(20, 3)], [(0, :weak)]) } else { found([]) }
}

data Heard { event: Int, ms: Int }

fn true_pairs(left: [Heard], right: [Heard], pairing: Pairing) -> Int {
  pairing.pairs.count(pair => left[pair.left].event == right[pair.right].event)
}

test "found marks recover the true pairs of a clock that drifts 50 ppm for 5.5 hours" {
  // There's about one event a second. Each side misses 2%, and the right one is up to 5 ms off.
  var rng = random.new(1), left = List<Heard>(), right = List<Heard>(), ms = 0, on_both = 0
  for event in 0..19_800 {
    ms += 11 + rng.below(1980)
    (is_left, is_right) = (rng.below(50) > 0, rng.below(50) > 0)
    if is_left { left.push(Heard { event, ms }) }
    if is_right {
      right.push(Heard { event, ms: ms + ms / 20_000 + rng.below(11) - 5 })
    }

    if is_left and is_right { on_both += 1 }
  }

  (left_keys, right_keys) = (left.map(heard => heard.ms), right.map(heard => heard.ms))
  tolerance = Tolerance.either_way(20)
  expect 100 * true_pairs(left, right, pair_keys(left_keys, right_keys, tolerance)) < 3 * on_both

  search = Search { least: -2000, most: 2000, width: 15, stretch_size: 50 }
  guess = find_marks(left_keys, right_keys, search)
  pairing = pair_keys_with_marks(left_keys, right_keys, tolerance, guess.marks)
  expect guess.skipped.is_empty()
  expect 1000 * true_pairs(left, right, pairing) >= 995 * on_both
}

// These are the limits that README.md warns of.
test "a steady pulse gives a wrong mark, if the range misses its true difference of 30" {
  pulse = List.filled_by(10, i => 100 * i)
  search = Search { least: 100, most: 190, width: 2, stretch_size: 10 }
  expect find_marks(pulse, pulse.map(key => key + 30), search) == found([(400, 530)])
}

fn irregular(count: Size, widest_gap: Int) -> List<Int> {
  var rng = random.new(1), now = 0
  List.filled_by(count, _ => {
    now += 1 + rng.below(widest_gap)
    now
  })
}

test "a passage that's played twice, and missed the first time, only costs its own mark" {
  // Events 100 to 149 are played again as 1,800 to 1,849.
  times = irregular(2000, 2000)
  var left = List<Heard>(), ms = 0
  for event in 0..2000 {
    played = if 1800 <= event < 1850 { event - 1700 } else { event }
    ms += times[played] - (times.get(played - 1) else 0)
    left.push(Heard { event, ms })
  }

  right = (left[..100] + left[150..]).map(heard => Heard { ..heard, ms: heard.ms + 300 })
  (left_keys, right_keys) = (left.map(heard => heard.ms), right.map(heard => heard.ms))
  search = Search { least: -3_600_000, most: 3_600_000, width: 0, stretch_size: 50 }
  guess = find_marks(left_keys, right_keys, search)
  expect guess.skipped == [SkippedStretch { position: 100, reason: :backward }]

  pairing = pair_keys_with_marks(left_keys, right_keys, Tolerance.either_way(20), guess.marks)
  expect true_pairs(left, right, pairing) == right.size
}

test "crowded events are ambiguous, until the width is narrow enough" {
  left = irregular(50, 20)
  right = left.map(key => key + 30)
  search = Search { least: 0, most: 100, width: 10, stretch_size: 50 }
  expect find_marks(left, right, search) == found([], [(0, :ambiguous)])
  expect find_marks(left, right, Search { ..search, width: 0 }) == found([(left[24], right[24])])
}

test "a stretch that has lost half of its partners is weak" {
  left = irregular(50, 2000)
  right = List.filled_by(25, i => left[2 * i] + 30)
  search = Search { least: 0, most: 100, width: 10, stretch_size: 50 }
  expect find_marks(left, right, search) == found([], [(0, :weak)])
}

test "partners that are always late are on both sides of the marks that are found" {
  (left, right) = ([0, 100, 250, 450, 700], [10, 114, 262, 461, 713])
  marks = find_marks(left, right, Search { least: 0, most: 30, width: 4, stretch_size: 5 }).marks
  expect pair_keys_with_marks(left, right, Tolerance { early: 0, late: 30 }, marks).unmatched_left
    == [0, 3]
  expect pair_keys_with_marks(left, right, Tolerance.either_way(2), marks).unmatched_left == []
}
