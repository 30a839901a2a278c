// Finding marks when some are known, on cases whose answers are known.
import nearpair {
  FoundMarks, InvalidSearch, MarkOutOfOrder, OutOfOrder, Search, Tolerance,
  find_marks_by_with_known, find_marks_with_known, pair_keys_with_marks,
}
import ./helpers { expect_each_key_asked_once, found, highest, lowest, marks_at, pairs_of }

// The stretches are from 0 to 250, and from 450 to 1350.
const sent = [0, 100, 250, 450, 700, 1000, 1350]
const heard = [400, 502, 651, 860, 1412, 1763]
const usual = Search { least: 0, most: 500, width: 4, stretch_size: 3 }

fn knowing(keys: [(Int, Int)]) -> FoundMarks {
  find_marks_with_known(sent, heard, usual, marks_at(keys))
}

test "known marks come back with the found ones, even from outside the items and the search" {
  expect knowing([]) == found([(250, 651), (1000, 1412)])
  expect knowing([(-50, 350), (2000, 2600)])
    == found([(-50, 350), (250, 651), (1000, 1412), (2000, 2600)])
}

test "a stretch is covered from its first key to its last, and then gives no mark" {
  expect knowing([(450, 860)]) == found([(250, 651), (450, 860)])
  expect knowing([(1350, 1763)]) == found([(250, 651), (1350, 1763)])
  expect knowing([(0, 400), (100, 502)]) == found([(0, 400), (100, 502), (1000, 1412)])
}

test "a known mark between two stretches covers neither, and the lists are paired by all three" {
  guess = knowing([(449, 859)])
  expect guess == found([(250, 651), (449, 859), (1000, 1412)])

  pairing = pair_keys_with_marks(sent, heard, Tolerance.either_way(2), guess.marks)
  expect pairs_of(pairing) == [(0, 0, -1), (1, 1, 1), (2, 2, 0), (3, 3, 0), (5, 4, 0), (6, 5, 1)]
  expect pairing.unmatched_left == [4] and pairing.unmatched_right == []
  expect pairing.median_offset == 0
}

test "an ambiguous stretch is only listed as skipped if it isn't covered" {
  (left, right) = ([0, 100, 200, 300], [30, 130, 230, 330])
  search = Search { least: 0, most: 150, width: 2, stretch_size: 4 }
  expect find_marks_with_known(left, right, search, marks_at([(150, 180)])) == found([(150, 180)])
  expect find_marks_with_known(left, right, search, marks_at([(301, 331)]))
    == found([(301, 331)], [(0, :ambiguous)])
}

test "one known mark covers every stretch that has its key" {
  (left, right) = ([0, 10, 10, 20, 30, 40], [5, 15, 15, 25, 35, 45])
  search = Search { least: 0, most: 8, width: 0, stretch_size: 2 }
  expect find_marks_with_known(left, right, search, marks_at([(10, 14)]))
    == found([(10, 14), (30, 35)])
}

test "known marks come back even if a list is empty" {
  known = marks_at([(0, 400)])
  expect find_marks_with_known([], heard, usual, known) == found([(0, 400)])
  expect find_marks_with_known(sent, [], usual, known) == found([(0, 400)], [(3, :weak)])
}

test "a found mark is dropped if its right key is below that of a known mark before it" {
  expect knowing([(-50, 652)]) == found([(-50, 652), (1000, 1412)], [(0, :overruled(0))])
  expect knowing([(100, 1413)]) == found([(100, 1413)], [(3, :overruled(0))])
  expect knowing([(-50, 651)]) == found([(-50, 651), (250, 651), (1000, 1412)])
}

test "a found mark is dropped if its right key is above that of a known mark after it" {
  expect knowing([(449, 650)]) == found([(449, 650), (1000, 1412)], [(0, :overruled(0))])
  expect knowing([(2000, 650)]) == found([(2000, 650)], [(0, :overruled(0)), (3, :overruled(0))])
  expect knowing([(449, 651)]) == found([(250, 651), (449, 651), (1000, 1412)])
}

test "an overruled stretch names the nearest known mark that it clashes with" {
  expect knowing([(-50, 350), (2000, 650), (3000, 700)])
    == found([(-50, 350), (2000, 650), (3000, 700)], [(0, :overruled(1)), (3, :overruled(1))])
  expect knowing([(-100, 660), (-50, 700), (2000, 2600)])
    == found([(-100, 660), (-50, 700), (1000, 1412), (2000, 2600)], [(0, :overruled(1))])
  expect knowing([(2000, 651)]) == found([(250, 651), (2000, 651)], [(3, :overruled(0))])

  // The mark at 300 is nearer to the second stretch's, but they don't clash.
  expect knowing([(300, 700), (9000, 800)])
    == found([(250, 651), (300, 700), (9000, 800)], [(3, :overruled(1))])
}

test "a mark that's dropped, or whose stretch is covered, doesn't hold back the next" {
  // With no known marks, (0, 50) is kept, and (20, 45) is backward.
  (left, right) = ([0, 10, 20, 23], [45, 48, 50, 60])
  search = Search { least: 25, most: 50, width: 0, stretch_size: 2 }
  expect find_marks_with_known(left, right, search, marks_at([(30, 49)]))
    == found([(20, 45), (30, 49)], [(0, :overruled(0))])
  expect find_marks_with_known(left, right, search, marks_at([(5, 30)]))
    == found([(5, 30), (20, 45)])
}

test "a mark that clashes with a known one takes no part in choosing among the rest" {
  left = [0, 11, 30, 100, 150, 220, 300, 390, 500, 520, 545, 580]
  right = [105, 155, 225, 305, 395, 505, 525, 550, 585, 900, 911, 930]
  search = Search { least: 0, most: 1000, width: 0, stretch_size: 3 }
  known = marks_at([(-10, 200)])
  expect find_marks_with_known(left[..9], right[..6] + right[9..], search, known)
    == found([(-10, 200), (11, 911)], [(3, :overruled(0)), (6, :backward)])
  expect find_marks_with_known(left, right, search, known)
    == found([(-10, 200), (390, 395), (545, 550)], [(0, :backward), (3, :overruled(0))])
}

test "each stretch that one key fills is overruled" {
  search = Search { least: 0, most: 9, width: 0, stretch_size: 2 }
  expect find_marks_with_known([0, 0, 0, 0, 0, 0], [5], search, marks_at([(-1, 6)]))
    == found([(-1, 6)], [(0, :overruled(0)), (2, :overruled(0)), (4, :overruled(0))])
}

test "skipped stretches come in order, whatever their reasons" {
  left = [0, 11, 100, 112, 200, 213, 300, 314, 400, 415, 500, 516]
  right = [600, 614, 650, 666, 700, 711, 750, 763, 800, 813, 900, 915]
  search = Search { least: 0, most: 1000, width: 0, stretch_size: 2 }
  expect find_marks_with_known(left, right, search, marks_at([(600, 850)])) == found(
    [(300, 600), (500, 650), (600, 850)],
    [(0, :backward), (2, :weak), (4, :ambiguous), (8, :overruled(0))],
  )
}

// README.md warns of this.
test "a known mark loses pairs, unless it includes a steady delay as found marks do" {
  left = [0, 100, 250, 450, 700, 1000]
  right = left.map(key => key + 30)
  search = Search { least: 0, most: 50, width: 0, stretch_size: 3 }
  all_six = List.filled_by(6, at => (Int(at), Int(at), 0))
  (known, first, pairs) = each(
    (marks_at([]), (100, 130), all_six),
    (marks_at([(0, 0)]), (0, 0), copy all_six[4..]),
    (marks_at([(0, 30)]), (0, 30), all_six),
  )

  guess = find_marks_with_known(left, right, search, known)
  expect guess == found([first, (700, 730)])
  expect pairs_of(pair_keys_with_marks(left, right, Tolerance.either_way(5), guess.marks)) == pairs
}

test "known marks can be as large as an Int" {
  expect knowing([(lowest, lowest), (highest, highest)])
    == found([(lowest, lowest), (250, 651), (1000, 1412), (highest, highest)])
  expect knowing([(lowest, highest)])
    == found([(lowest, highest)], [(0, :overruled(0)), (3, :overruled(0))])
}

test "known marks that are out of order are refused, after the search and the lists" {
  (known, position) =
    each((marks_at([(0, 400), (100, 502), (100, 503)]), 2), (marks_at([(0, 400), (2000, 399)]), 1))
  left: List<Int> = each(copy sent[..], [])
  expect find_marks_with_known(left, heard, usual, known) fails MarkOutOfOrder { position: at }
    and at == position
  expect find_marks_with_known(left, [2, 1], usual, known) fails OutOfOrder {
    side: :right,
    position: 1,
  }

  expect find_marks_with_known([1, 2, 0], [2, 1], usual, known) fails OutOfOrder {
    side: :left,
    position: 2,
  }

  negative = Search { ..usual, width: -1 }
  expect find_marks_with_known(left, [2, 1], negative, known) fails InvalidSearch.negative_width
}

test "it takes any items, and asks for each key once, even if the known marks are refused" {
  search = Search { least: -17, most: -17, width: 0, stretch_size: 1 }
  known = marks_at([(10, 1), (each(30, 10), 9)])
  guess = expect_each_key_asked_once((left, right, left_key, right_key) => {
    find_marks_by_with_known(
      left, right, left_key, right_key, search, known,
    ) catch MarkOutOfOrder { position: 1 } {
      found([])
    }
  })

  expect guess == if known[1].left == 30 { found([(10, 1), (20, 3), (30, 9)]) } else { found([]) }
}
