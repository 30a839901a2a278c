// Compares finding marks with a slow, plain version that's written from README.md's steps.
import nearpair {
  FoundMarks, Mark, MarkOutOfOrder, Search, SkipReason, SkippedStretch, Tolerance, find_marks,
  find_marks_with_known, pair_keys_with_marks,
}
import random
import ./helpers { put_in_order }

data Candidate { key_at: Int, difference: i128, mark: Mark }

fn candidates_of(keys: [Int], right: [Int], search: Search) -> List<Candidate> {
  var candidates = List<Candidate>()
  for key_at, key in keys {
    for other in right {
      difference = i128(other) - key
      if search.least <= difference <= search.most {
        candidates.push(Candidate { key_at, difference, mark: Mark { left: key, right: other } })
      }
    }
  }

  candidates
}

// Where each window starts that could hold a candidate. If there are too many to try, it's just
// those that have a candidate at one end.
fn window_starts(candidates: [Candidate], search: Search) -> List<i128> {
  lowest = i128(search.least) - search.width
  if search.most - lowest < 200 {
    return List.filled_by(Int(search.most - lowest) + 1, at => lowest + at)
  }

  candidates.map(each => each.difference - search.width) + candidates.map(each => each.difference)
}

fn inside(candidates: [Candidate], start: i128, width: Int) -> List<Candidate> {
  candidates.filter(candidate => start <= candidate.difference <= start + width)
}

fn support(candidates: [Candidate], start: i128, width: Int) -> Int {
  Set.of(inside(candidates, start, width).map(candidate => candidate.key_at)).size
}

fn model_mark(stretch: [Int], right: [Int], search: Search) -> Mark fails SkipReason {
  keys = Set.of(stretch).keys()
  candidates = candidates_of(keys, Set.of(right).keys(), search)
  width = search.width
  majorities = window_starts(candidates, search)
    .filter(start => 2 * support(candidates, start, width) > keys.size)
  best = majorities.min_by(start => (-support(candidates, start, width), start)) else fail :weak
  if majorities.any(start => start > best + width or start + width < best) { fail :ambiguous }

  chosen = inside(candidates, best, width).sorted_by(each => (each.difference, each.mark.left))
  chosen[if chosen.size % 2 == 1 { chosen.size / 2 } else { chosen.size / 2 - 1 }].mark
}

fn is_before(a: Mark, b: Mark) -> Bool { a.left < b.left and a.right <= b.right }

fn clash(a: Mark, b: Mark) -> Bool { not is_before(a, b) and not is_before(b, a) }

data Given { position: Size, mark: Mark }

// The longest choice, and of those, the one whose stretches come first.
fn best_of(choices: [List<Given>]) -> List<Given> {
  choices.min_by(choice => (-choice.size, choice.map(each => each.position))) else []
}

fn model_choice(given: [Given]) -> List<Given> {
  // The best choice that starts with each of the later marks.
  var choices = List<List<Given>>()
  for first in reverse given {
    choices.push([first] + best_of(choices.filter(rest => is_before(first.mark, rest[0].mark))))
  }

  best_of(choices)
}

fn model_find(left: [Int], right: [Int], search: Search, known: [Mark] = []) -> FoundMarks {
  var given = List<Given>(), skipped = List<SkippedStretch>()
  count = if left.is_empty() { 0 } else { max(1, left.size / search.stretch_size) }
  for number in 0..count {
    position = number * search.stretch_size
    stretch = if number == count - 1 {
      left[position..]
    } else {
      left[position..][..search.stretch_size]
    }

    if known.any(mark => stretch[0] <= mark.left <= stretch[stretch.size - 1]) { continue }

    mark = model_mark(stretch, right, search) catch reason {
      skipped.push(SkippedStretch { position, reason })
      continue
    }

    clashing = known.filter(mine => clash(mine, mark))
    if clashing.min_by(mine => (i128(mine.left) - mark.left).abs()) is some(nearest) {
      skipped.push(SkippedStretch { position, reason: :overruled(known.find(nearest) else never) })
    } else {
      given.push(Given { position, mark })
    }
  }

  kept = model_choice(given)
  for dropped in given.filter(each => not kept.has(each)) {
    skipped.push(SkippedStretch { position: dropped.position, reason: :backward })
  }

  FoundMarks {
    marks: (known + kept.map(each => each.mark)).sorted_by(mark => mark.left),
    skipped: skipped.sorted_by(skip => skip.position),
  }
}

fn check_against_model(left: [Int], right: [Int], search: Search) {
  found = find_marks(left, right, search)
  expect found == model_find(left, right, search)
  expect pair_keys_with_marks([], [], Tolerance.either_way(0), found.marks) succeeds
  expect find_marks_with_known(left, right, search, []) == found
}

test "any keys give the model's marks, unless the search is refused" (
  left: List<Int>,
  right: List<Int>,
  search: Search,
) {
  if search.least > search.most or search.width < 0 or search.stretch_size < 1 {
    expect find_marks(left.sorted(), right.sorted(), search) fails _
  } else {
    check_against_model(left.sorted(), right.sorted(), search)
  }
}

fn near_an_end_or_zero(edit rng: random.Rng) -> Int {
  choices = [Int.min_value() + rng.below(4), rng.below(7) - 3, Int.max_value() - rng.below(4)]
  choices[rng.below(3)]
}

test "keys and searches at the ends of an Int give the model's marks" (seed: u64) {
  var rng = random.new(seed)
  for _ in 0..20 {
    left = List.filled_by(rng.below(6), _ => near_an_end_or_zero(edit rng)).sorted()
    right = List.filled_by(rng.below(6), _ => near_an_end_or_zero(edit rng)).sorted()
    limits = List.filled_by(2, _ => near_an_end_or_zero(edit rng)).sorted()
    width = if rng.below(2) == 0 { rng.below(4) } else { Int.max_value() - rng.below(4) }
    check_against_model(left, right, Search {
      least: limits[0],
      most: limits[1],
      width,
      stretch_size: 1 + rng.below(4),
    })
  }
}

test "crowded lists give the model's marks" (seed: u64) {
  var rng = random.new(seed)
  for _ in 0..10 {
    span = 1 + rng.below(200)
    left = List.filled_by(rng.below(30), _ => rng.below(span) - 50).sorted()
    right = List.filled_by(rng.below(30), _ => rng.below(span) - 50).sorted()
    least = rng.below(30) - 20
    check_against_model(left, right, Search {
      least,
      most: least + rng.below(25),
      width: rng.below(8),
      stretch_size: 1 + rng.below(9),
    })
  }
}

fn with_repeats(keys: [Int], edit rng: random.Rng) -> List<Int> {
  keys.flat_map(key => List.filled(1 + rng.below(3) * rng.below(4), key))
}

test "events that are logged several times give the model's marks" (seed: u64) {
  var rng = random.new(seed)
  for _ in 0..10 {
    left = List.filled_by(rng.below(10), _ => rng.below(100)).sorted()
    right =
      left.filter_map(key => if rng.below(4) > 0 { key + rng.below(5) } else { none }).sorted()
    search = Search { least: 0, most: 5, width: rng.below(5), stretch_size: 1 + rng.below(9) }
    (many_left, many_right) = (with_repeats(left, edit rng), with_repeats(right, edit rng))
    check_against_model(many_left, many_right, search)

    // Repeats on the right never matter, and nor do those inside one stretch.
    expect find_marks(many_left, many_right, search) == find_marks(many_left, right, search)
    whole = Search { ..search, stretch_size: Int.max_value() }
    expect find_marks(many_left, right, whole) == find_marks(left, right, whole)
  }
}

fn check_with_known(left: [Int], right: [Int], search: Search, known: [Mark]) {
  found = find_marks_with_known(left, right, search, known)
  expect found == model_find(left, right, search, known)
  expect pair_keys_with_marks([], [], Tolerance.either_way(0), found.marks) succeeds
  expect found.marks.filter(mark => known.has(mark)) == known
}

test "any known marks give the model's answer, unless pairing would refuse them" (
  left: List<Int>,
  right: List<Int>,
  any_marks: List<Mark>,
) {
  search = Search { least: Int.min_value(), most: Int.max_value(), width: 3, stretch_size: 2 }
  known = each(any_marks, put_in_order(any_marks))
  _ = pair_keys_with_marks([], [], Tolerance.either_way(0), known) catch MarkOutOfOrder(problem) {
    expect find_marks_with_known(left.sorted(), right.sorted(), search, known) fails MarkOutOfOrder(
      ours
    ) and ours == problem
    return
  }

  check_with_known(left.sorted(), right.sorted(), search, known)
}

test "known marks that are close to the found ones give the model's answer" (seed: u64) {
  var rng = random.new(seed)
  for _ in 0..10 {
    // Most items have a partner, so most stretches find a mark that a known one could clash with.
    span = 1 + rng.below(100)
    left = List.filled_by(rng.below(20), _ => rng.below(span)).sorted()
    right = left.filter_map(key => if rng.below(6) > 0 { key + 5 + rng.below(2) } else { none })
    lefts = List.filled_by(rng.below(6), _ => rng.below(span + 6) - 3)
    known = put_in_order(lefts.map(key => Mark { left: key, right: key + rng.below(31) - 10 }))
    search = Search { least: 4, most: 6 + rng.below(4), width: 2, stretch_size: 1 + rng.below(4) }
    check_with_known(left, right.sorted(), search, known)
  }
}

test "passages that are heard in any order give the model's answer" (seed: u64) {
  // Each stretch is two events with a gap of its own, so it gives a mark wherever they're heard.
  var rng = random.new(seed), left = List<Int>(), right = List<Int>()
  for number in 0..rng.below(12) {
    (played, heard, gap) = (1000 * number, 1000 * rng.below(8), 100 + number)
    left.extend([played, played + gap])
    right.extend([heard, heard + gap])
  }

  search = Search { least: -20_000, most: 20_000, width: 0, stretch_size: 2 }
  check_against_model(left, right.sorted(), search)

  lefts = List.filled_by(1 + rng.below(3), _ => 500 * rng.below(24))
  known = put_in_order(lefts.map(key => Mark { left: key, right: 500 * rng.below(16) }))
  check_with_known(left, right.sorted(), search, known)
}
