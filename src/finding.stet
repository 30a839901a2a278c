// Guesses marks, from the difference that most of the keys in each stretch agree on.

part finding_proof

import ./choice
import ./clocks { may_follow }
import ./finding_rules {
  clashes_with_none, has_candidate, has_rival, is_ambiguous, is_backed, is_best, is_covered,
  is_nearest_clash, is_the_most, is_valid, is_weak, lefts_never_fall, starts_a_stretch, stretch_at,
  stretch_count, support, uncovered_count,
}
import ./positions
import ./rules { is_ascending, is_strictly_ascending, marks_are_in_order }
import ./terms { Mark, Search }

pub type InvalidSearch = least_above_most | negative_width | size_below_one

InvalidSearch is Shown {
  fn text(self) -> Text {
    match self {
      :least_above_most => "the search's least difference is above its most"
      :negative_width => "the search's width is negative"
      :size_below_one => "the search's stretch size is below 1"
    }
  }
}

pub type SkipReason =
  // No window has the support of more than half of the stretch's different keys.
  | weak
  // Another window has too, and it doesn't overlap the best one.
  | ambiguous
  // Its mark clashes with other found marks, and was dropped to keep the most of them in order.
  | backward
  // Its mark clashes with the known mark at this position, and with none whose left key is nearer.
  | overruled(Size)

// A stretch that gave no mark, by the position of its first item in the left list.
pub data SkippedStretch { position: Size, reason: SkipReason }

// Each stretch is in one of these lists, unless a known mark covers it. Both are in order, and
// `marks` has the known ones too.
pub data FoundMarks { marks: List<Mark>, skipped: List<SkippedStretch> }

// What a stretch's own keys say, before its mark is compared with any other.
type Outcome = gives(Mark) | skips(SkipReason)

// The mark that the stretch at this position gives, which may yet be dropped.
data Guess { position: Size, mark: Mark }

// A position among a stretch's different keys, and a right key minus the key there.
type Candidate { item: Size, difference: Int }

// A window, as the positions of the sorted candidates that are in it.
type Window { start: Size = 0, end: Size = 0, support: Int = 0 }

pub fn check_search(search: Search) fails InvalidSearch {
  if search.least > search.most { fail :least_above_most }
  if search.width < 0 { fail :negative_width }
  if search.stretch_size < 1 { fail :size_below_one }
}

// The skipped stretch is a real one that isn't covered, and it's weak or ambiguous if that's the
// reason given. Otherwise it's neither, and it's overruled just if its mark clashes with a known
// one.
pub spec fn is_rightly_skipped(
  skip: SkippedStretch,
  left: [Int],
  right: [Int],
  search: Search,
  known: [Mark],
) -> Bool {
  if not starts_a_stretch(skip.position, left.size, search.stretch_size) { return false }
  if is_covered(left, skip.position, search.stretch_size, known) { return false }
  stretch = stretch_at(left, skip.position, search.stretch_size).deduped()
  match skip.reason {
    :weak => is_weak(stretch, right, search)
    :ambiguous => is_ambiguous(stretch, right, search)
    :backward => any mark: Mark {
      is_backed(mark, stretch, right, search) and clashes_with_none(mark, known)
    }
    :overruled(at) => any mark: Mark {
      is_backed(mark, stretch, right, search) and is_nearest_clash(mark, known, at)
    }
  }
}

pub spec fn is_from_a_stretch(
  mark: Mark,
  left: [Int],
  right: [Int],
  search: Search,
  known: [Mark],
) -> Bool {
  any position in 0..left.size {
    starts_a_stretch(position, left.size, search.stretch_size)
      and not is_covered(left, position, search.stretch_size, known)
      and is_backed(mark, stretch_at(left, position, search.stretch_size).deduped(), right, search)
  }
}

// No more marks could be in order, of those that were found and kept and one from each stretch
// that's backward.
pub spec fn keeps_the_most(
  found: FoundMarks,
  left: [Int],
  right: [Int],
  search: Search,
  known: [Mark],
) -> Bool {
  any guesses: List<Guess> {
    (every guess in guesses { is_guess(guess, left, right, search, known) })
      and (every mark in found.marks {
        known.has(mark) or any guess in guesses { guess.mark == mark }
      })
      and (every skip in found.skipped {
        skip.reason != :backward or any guess in guesses { guess.position == skip.position }
      })
      and is_the_most(found.marks.size - known.size, guesses.map(guess => guess.mark))
  }
}

spec fn is_guess(guess: Guess, left: [Int], right: [Int], search: Search, known: [Mark]) -> Bool {
  starts_a_stretch(guess.position, left.size, search.stretch_size)
    and not is_covered(left, guess.position, search.stretch_size, known)
    and is_backed(
      guess.mark,
      stretch_at(left, guess.position, search.stretch_size).deduped(),
      right,
      search,
    )
    and clashes_with_none(guess.mark, known)
}

// `right` is the right list's `distinct` keys.
pub fn find_marks(left: [Int], right: [Int], search: Search, known: [Mark]) -> FoundMarks {
  proved require is_ascending(left) and is_ascending(right)
  proved require is_valid(search) and marks_are_in_order(known)

  claim marks_are_in_order(result.marks)
  claim every mark in known { result.marks.has(mark) }
  claim every mark in result.marks {
    known.has(mark) or is_from_a_stretch(mark, left, right, search, known)
  }

  claim keeps_the_most(result, left, right, search, known)
  claim every skip in result.skipped { is_rightly_skipped(skip, left, right, search, known) }

  claim is_strictly_ascending(result.skipped.map(skip => skip.position))
  spec size = search.stretch_size
  claim result.marks.size - known.size + result.skipped.size
    == uncovered_count(left, stretch_count(left.size, size), size, known)

  var (guesses, skipped) = search_stretches(left, right, search, known)
  marks = guesses.map(guess => guess.mark)

  // Usually nothing clashes, and this check is much quicker than choosing.
  if every at in 1..marks.size { may_follow(marks[at], marks[at - 1]) } {
    proof all_is_the_most(marks)
    return FoundMarks { marks: merged(known, marks), skipped }
  }

  kept = choice.longest_chain(marks)
  dropped = positions.unused_positions(marks.size, kept)
  spec early = skipped
  for n, at in dropped {
    invariant skipped.size == early.size + n
    invariant every skip in skipped { is_rightly_skipped(skip, left, right, search, known) }

    invariant every skip in skipped {
      skip.reason != :backward or any guess in guesses { guess.position == skip.position }
    }

    invariant every skip in skipped {
      every later in n..dropped.size { skip.position != guesses[dropped[later]].position }
    }

    invariant every j in 0..skipped.size {
      every i in 0..j { skipped[i].position != skipped[j].position }
    }

    skipped.push(SkippedStretch { position: guesses[at].position, reason: :backward })
  }

  skipped.sort_by_int(skip => skip.position)
  FoundMarks { marks: merged(known, kept.map(at => marks[at])), skipped }
}

// Each stretch that isn't covered gives a guess that clashes with no known mark, or is skipped.
fn search_stretches(
  left: [Int],
  right: [Int],
  search: Search,
  known: [Mark],
) -> (List<Guess>, List<SkippedStretch>) {
  proved require is_ascending(left) and is_ascending(right)
  proved require is_valid(search) and marks_are_in_order(known)

  // `stet add` warns that the loop may not end, unless a plain `require` says this too.
  require search.stretch_size >= 1

  claim every guess in result.0 { is_guess(guess, left, right, search, known) }
  claim every skip in result.1 {
    is_rightly_skipped(skip, left, right, search, known) and skip.reason != :backward
  }

  claim are_ordered_and_disjoint(result.0, result.1)
  claim lefts_never_fall(result.0.map(guess => guess.mark))
  spec size = search.stretch_size
  claim result.0.size + result.1.size
    == uncovered_count(left, stretch_count(left.size, size), size, known)

  // `passed` is how many of the known marks are before the stretch.
  var guesses = List<Guess>(), skipped = List<SkippedStretch>(), next: Size = 0, passed: Size = 0
  var keys = List<Int>(), searched = List<Int>(), outcome = Outcome.skips(:weak)
  spec var done = 0
  while next < left.size {
    invariant next == left.size or (starts_a_stretch(next, left.size, size) and next == done * size)
    invariant next < left.size or done == stretch_count(left.size, size)
    invariant guesses.size + skipped.size == uncovered_count(left, done, size, known)
    invariant searched.is_empty() or is_outcome(outcome, searched, right, search)
    invariant every guess in guesses {
      guess.position < next
        and (next == left.size or guess.mark.left <= left[next])
        and is_guess(guess, left, right, search, known)
    }

    invariant every skip in skipped {
      skip.position < next
        and skip.reason != :backward
        and is_rightly_skipped(skip, left, right, search, known)
    }

    decreases left.size - next

    // Leftovers join the last stretch.
    position = next
    is_last = (left.size - position) / 2 < search.stretch_size
    next = if is_last { left.size } else { position + search.stretch_size }
    spec done += 1

    // A known mark at this stretch's last key stays ahead, since it may cover the next one too.
    while passed < known.size and known[passed].left < left[position] {
      invariant passed == 0 or known[passed - 1].left < left[position]

      passed += 1
    }

    // Only the next known mark can be the first to cover it.
    prove is_covered(left, position, size, known)
      == (passed < known.size and known[passed].left <= left[next - 1])
    if known.get(passed) is some(ahead) and ahead.left <= left[next - 1] { continue }

    // Reusing `keys` matters when stretches are short, since `distinct` would allocate for each.
    keys.clear()
    keys.extend(left[position..next])
    keys.dedup()

    // A repeated key can fill many stretches, and they share one search.
    if keys != searched {
      outcome = outcome_of(keys, right, search)
      swap(edit searched, edit keys)
    }

    mark = match outcome {
      :gives(mark) => mark
      :skips(reason) => {
        skipped.push(SkippedStretch { position, reason })
        continue
      }
    }

    prove left[position] <= mark.left <= left[next - 1]

    // The known marks are in order, so any that it clashes with are all on one side of it, and
    // include its neighbor there.
    if passed > 0 and not may_follow(mark, known[passed - 1]) {
      skipped.push(SkippedStretch { position, reason: :overruled(passed - 1) })
    } else if passed < known.size and not may_follow(known[passed], mark) {
      skipped.push(SkippedStretch { position, reason: :overruled(passed) })
    } else {
      guesses.push(Guess { position, mark })
    }
  }

  (guesses, skipped)
}

// Equal keys count once in finding.
pub fn distinct(keys: [Int]) -> List<Int> {
  proved require is_ascending(keys)
  claim result == keys.deduped() and is_ascending(result)
  claim every key in result { keys.has(key) }

  var once = copy keys
  once.dedup()
  once
}

fn merged(known: [Mark], found: [Mark]) -> List<Mark> {
  proved require marks_are_in_order(known) and marks_are_in_order(found)
  proved require every mark in found { clashes_with_none(mark, known) }
  claim marks_are_in_order(result) and result.size == known.size + found.size
  claim every mark in known { result.has(mark) }
  claim every mark in result { known.has(mark) or found.has(mark) }

  var marks = List<Mark>(), passed: Size = 0
  marks.reserve(known.size + found.size)
  for at, mark in found {
    invariant marks_are_in_order(marks + known[passed..])
      and marks_are_in_order(marks + found[at..])

    while passed < known.size and known[passed].left < mark.left {
      marks.push(known[passed])
      passed += 1
    }

    marks.push(mark)
  }

  marks.extend(known[passed..])
  marks
}

fn outcome_of(stretch: [Int], right: [Int], search: Search) -> Outcome {
  proved require is_ascending(right) and is_valid(search)
  claim is_outcome(result, stretch, right, search)

  // The sort is stable, so equal differences stay in order of their left keys.
  var candidates = candidates_of(stretch, right, search)
  candidates.sort_by_int(candidate => candidate.difference)
  prove are_candidates(candidates, stretch, right, search)

  half = stretch.size / 2
  best = best_window(candidates, stretch.size, search.width)
  prove every window: i128 {
    support(stretch, right, search, window)
        == backing(candidates, stretch.size, window, search.width)
      and is_no_better(window, best, candidates, stretch.size, search.width)
  } by {
    backing_is_support(candidates, stretch, right, search, window)
  }

  if best.support <= half { return :skips(:weak) }
  prove is_best(stretch, right, search, start_of(best, candidates, search.width))

  // A window that holds only candidates from one side of the best can be slid clear of it, and
  // loses none of them.
  below = best_window(candidates[..best.start], stretch.size, search.width)
  above = best_window(candidates[best.end..], stretch.size, search.width)
  proof rivals_are_on_one_side(candidates, stretch, right, search, best, below, above)
  if below.support > half or above.support > half { return :skips(:ambiguous) }

  middle = candidates[best.start + (best.end - best.start - 1) / 2]
  :gives(Mark { left: stretch[middle.item], right: stretch[middle.item] + middle.difference })
}

// The candidates of each item in turn.
fn candidates_of(stretch: [Int], right: [Int], search: Search) -> List<Candidate> {
  proved require is_ascending(right)
  claim are_candidates(result, stretch, right, search)

  var candidates = List<Candidate>()
  for item, key in stretch {
    // Most of finding's time goes to this search, which is quicker in Ints than in i128s.
    first = if key.checked_add(search.least) is some(lowest) {
      right.partition_point(other => other < lowest)
    } else if search.least < 0 {
      0
    } else {
      right.size
    }

    for at in first..right.size {
      invariant every candidate in candidates { is_candidate(candidate, stretch, right, search) }
      invariant every done in 0..item { has_all_of(candidates, done, stretch[done], right, search) }
      invariant has_all_of(candidates, item, key, right[..at], search)

      other = right[at]
      if i128(other) - key > search.most { break }
      candidates.push(Candidate { item, difference: other - key })
    }
  }

  candidates
}

// The lowest window that has the most support. Support only rises where a window's top reaches a
// candidate, so those are the only windows to try.
fn best_window(candidates: [Candidate], items: Size, width: Int) -> Window {
  proved require is_by_difference(candidates) and width >= 0
  proved require every candidate in candidates { candidate.item < items }
  claim is_best_of(result, candidates, items, width)

  // An item supports the window for as long as its latest candidate is in it.
  var latest = List.filled(items, -1), start: Size = 0, backers = 0, best = Window {}
  for at, top in candidates {
    // `backers` is the number of different items that have a candidate from `start` up to `at`.
    invariant backers == count_from(latest, start)
    invariant latest.size == items and is_latest(latest, candidates, at) and start <= at
    invariant start == 0
      or (at > 0 and candidates[at - 1].difference - candidates[start - 1].difference > width)
    invariant (best.support == 0 and best.end == 0)
      or (best.support > 0 and best.end <= at and is_window(best, candidates, items, width))

    // `best` is the best of the windows that end below this candidate.
    invariant every window: i128 {
      if at == candidates.size or window + width < candidates[at].difference {
        is_no_better(window, best, candidates, items, width)
      }
    }

    while i128(top.difference) - candidates[start].difference > width {
      invariant start <= at and backers == count_from(latest, start)
      decreases at - start

      proof a_candidate_leaves(latest, candidates, start, at)
      if latest[candidates[start].item] == start { backers -= 1 }
      start += 1
    }

    if latest[top.item] < start { backers += 1 }
    latest[top.item] = at
    prove is_latest(latest, candidates, at + 1) and backers == count_from(latest, start)

    is_complete = at + 1 == candidates.size or candidates[at + 1].difference > top.difference
    prove every window: i128 {
      if top.difference <= window + width
          and (at + 1 == candidates.size or window + width < candidates[at + 1].difference) {
        backing(candidates, items, window, width) <= backers
      }
    } by {
      latest_gives_backing(latest, candidates, start, at + 1, window, width)
    }

    if is_complete and backers > best.support {
      proof latest_gives_backing(latest, candidates, start, at + 1, top.difference - width, width)
      best = Window { start, end: at + 1, support: backers }
    }
  }

  best
}
