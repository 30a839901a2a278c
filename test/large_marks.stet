// Pairs large lists by marks, and finds marks for them, in shapes whose whole answer is known. The
// number of items on a side can be given as an argument.
import nearpair { FoundMarks, Mark, Pair, Pairing, Search, SkipReason, SkippedStretch, Tolerance }
import random
import ./limit { within_a_minute }

data WrongAnswer { shape: Text }

// Each right key is just after the expected key of the left item at the same position.
fn check_pairing(shape: Str, left: [Int], marks: [Mark], expected_keys: [Int]) {
  right = expected_keys.map(key => key + 1)
  tolerance = Tolerance.either_way(1)
  expected = Pairing {
    pairs: List.filled_by(left.size, at => Pair { left: at, right: at, offset: 1 }),
    unmatched_left: [],
    unmatched_right: [],
    median_offset: 1,
  }

  within_a_minute(shape, () => {
    start = Clock.monotonic()
    found = nearpair.pair_keys_with_marks(left, right, tolerance, marks)
    Console.print("{shape}: {found.pairs.size} pairs in {Clock.monotonic() - start}")

    by_keys = nearpair.pair_by_with_marks(left, right, key => key, key => key, tolerance, marks)
    if found != expected or by_keys != expected { fail WrongAnswer { shape } }

    asked = Clock.monotonic()
    carried = nearpair.expected_keys(left, marks)
    Console.print("{shape}: {carried.size} expected keys in {Clock.monotonic() - asked}")
    if carried != expected_keys { fail WrongAnswer { shape } }
  })
}

// With no known marks, this tries the two calls that don't take any.
fn check_finding(
  shape: Str,
  left: [Int],
  right: [Int],
  search: Search,
  expected: FoundMarks,
  known: [Mark] = [],
) {
  within_a_minute(shape, () => {
    start = Clock.monotonic()
    found = if known.is_empty() {
      nearpair.find_marks(left, right, search)
    } else {
      nearpair.find_marks_with_known(left, right, search, known)
    }

    Console.print("{shape}: {found.marks.size} marks in {Clock.monotonic() - start}")

    by_keys = if known.is_empty() {
      nearpair.find_marks_by(left, right, key => key, key => key, search)
    } else {
      nearpair.find_marks_by_with_known(left, right, key => key, key => key, search, known)
    }

    if found != expected or by_keys != expected { fail WrongAnswer { shape } }
  })
}

fn check_pairings(size: Size) {
  tens = List.filled_by(size, i => 10 * i)
  check_pairing("no marks", tens, [], tens)

  between = List.filled_by(size + 1, i => Mark { left: 10 * i - 5, right: 20 * i - 10 })
  check_pairing("a mark for each item", tens, between, tens.map(key => 2 * key))

  flat = between.map(mark => Mark { ..mark, right: 7 })
  check_pairing("one expected key for all", tens, flat, List.filled(size, 7))

  // These keys are so far from the first mark that each product needs more than an i128.
  (low, high) = (Int.min_value(), Int.max_value())
  widest = [Mark { left: low, right: low }, Mark { left: high, right: high - 1 }]
  far = tens.map(key => key + (1 << 62))
  check_pairing("the widest marks", far, widest, far.map(key => key - 1))
}

fn all_skipped(count: Size, search: Search, reason: SkipReason) -> List<SkippedStretch> {
  List.filled_by(count, at => SkippedStretch { position: at * search.stretch_size, reason })
}

fn check_findings(size: Size) {
  // Events are 1,000 apart on average, so this range gives each item about ten candidates.
  var rng = random.new(1), now = 0
  left = List.filled_by(size, _ => {
    now += 1 + rng.below(2000)
    now
  })

  right = left.map(key => key + 500)
  search = Search { least: -5000, most: 5000, width: 0, stretch_size: 50 }
  count = size / 50
  middles =
    List.filled_by(count, at => Mark { left: left[50 * at + 24], right: right[50 * at + 24] })
  check_finding("ten candidates each", left, right, search, FoundMarks {
    marks: middles,
    skipped: [],
  })

  middle = Mark { left: left[(size - 1) / 2], right: right[(size - 1) / 2] }
  check_finding(
    "one long stretch",
    left,
    right,
    Search { ..search, stretch_size: size },
    FoundMarks { marks: [middle], skipped: [] },
  )

  weak = all_skipped(count, search, :weak)
  check_finding("no candidates", left, right.map(key => key - 2 * now), search, FoundMarks {
    marks: [],
    skipped: weak,
  })

  // Each item of a steady pulse has candidates 3, 1,003 and so on up to 9,003 after it.
  pulse = List.filled_by(size, i => 1000 * i)
  echo = List.filled_by(size + 9, i => 1000 * i + 3)
  singly = Search { least: 0, most: 9999, width: 0, stretch_size: 1 }
  ambiguous = all_skipped(size, singly, :ambiguous)
  check_finding("a stretch for each item", pulse, echo, singly, FoundMarks {
    marks: [],
    skipped: ambiguous,
  })

  same = List.filled(size, 7)
  whole = Search { least: 0, most: 0, width: Int.max_value(), stretch_size: size }
  check_finding("equal keys", same, same[..10], whole, FoundMarks {
    marks: [Mark { left: 7, right: 7 }],
    skipped: [],
  })

  // Every candidate is in one window, which has ten for each item but the first nine.
  ones = List.filled_by(size, i => i)
  check_finding(
    "one window",
    ones,
    ones[..10],
    Search { ..whole, least: -size },
    FoundMarks { marks: [Mark { left: size / 2 - 1, right: 2 }], skipped: [] },
  )
}

// Each stretch is two events with a gap of its own, so it gives a mark wherever they're heard. The
// first of every five is heard after the other four, and clashes with them.
fn check_clashes(count: Size) {
  var left = List<Int>(), right = List<Int>(), expected = FoundMarks { marks: [], skipped: [] }
  for number in 0..count {
    is_late = number % 5 == 0
    (played, gap) = (1000 * number, 100 + number % 50)
    heard = played + if is_late { 4000 } else { -1000 }
    left.extend([played, played + gap])
    right.extend([heard, heard + gap])
    if is_late {
      expected.skipped.push(SkippedStretch { position: 2 * number, reason: :backward })
    } else {
      expected.marks.push(Mark { left: played, right: heard })
    }
  }

  search = Search { least: -1000, most: 4000, width: 0, stretch_size: 2 }
  check_finding("stretches that clash", left, right.sorted(), search, expected)
}

fn check_repeats(size: Size) {
  coarse = List.filled_by(size, i => i / 1000)
  near = Search { least: -2, most: 2, width: 0, stretch_size: 50 }
  check_finding("a thousand items to a key", coarse, coarse, near, FoundMarks {
    marks: [],
    skipped: all_skipped(size / 50, near, :ambiguous),
  })

  for left_keys in [1, 10, 1000, size / 2] {
    for stretch_size in [1, 7, 50, size] { check_shared_out(size, left_keys, stretch_size) }
  }
}

// Every right key is a candidate of every left one, which makes as many candidates as items. So
// searching a key's repeats again would take hours, whichever side has them and however it's cut.
fn check_shared_out(size: Size, left_keys: Int, stretch_size: Int) {
  right_keys = size / left_keys
  left = List.filled_by(size, i => i * left_keys / size * size)
  right = List.filled_by(size, i => i * right_keys / size)
  search = Search { least: Int.min_value(), most: size, width: 0, stretch_size }

  // No two left keys agree, and one that has a stretch to itself backs each of its candidates.
  count = size / stretch_size
  skipped = List.filled_by(count, at => {
    position = at * stretch_size
    end = if at == count - 1 { size } else { position + stretch_size }
    SkippedStretch {
      position,
      reason: if left[position] == left[end - 1] { :ambiguous } else { :weak },
    }
  })

  shape = "{left_keys} by {right_keys} keys, in stretches of {stretch_size}"
  check_finding(shape, left, right, search, FoundMarks { marks: [], skipped })
}

// There's a known mark for each item, and a stretch for each too.
fn check_known_marks(size: Size) {
  left = List.filled_by(size, i => 10 * i)
  right = left.map(key => key + 3)
  singly = Search { least: 0, most: 9, width: 0, stretch_size: 1 }

  between = left.map(key => Mark { left: key + 5, right: key + 8 })
  both = List.filled_by(2 * size, i => Mark { left: 5 * i, right: 5 * i + 3 })
  check_finding(
    "known marks between the items",
    left,
    right,
    singly,
    FoundMarks { marks: both, skipped: [] },
    known: between,
  )

  // They're all after the last item, and their right keys are before the first.
  clashing = left.map(key => Mark { left: key + 10 * size, right: 0 })
  check_finding(
    "known marks that clash with all",
    left,
    right,
    singly,
    FoundMarks { marks: clashing, skipped: all_skipped(size, singly, :overruled(0)) },
    known: clashing,
  )

  // Every item is a candidate of every other, so searching these stretches would take hours.
  covering = left.map(key => Mark { left: key, right: key + 4 })
  widest = Search { ..singly, least: -10 * size, most: 10 * size }
  check_finding(
    "known marks that cover all",
    left,
    right,
    widest,
    FoundMarks { marks: covering, skipped: [] },
    known: covering,
  )
}

fn main() {
  size = if Env.args() is [arg] { arg.to_int() else panic("expected a size") } else { 1_000_000 }
  if size < 2000 or size % 50 != 0 { panic("expected a multiple of 50, from 2,000 up") }
  check_pairings(size)
  check_findings(size)
  check_clashes(size)
  check_repeats(size)
  check_known_marks(size)
}
