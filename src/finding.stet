// Guesses marks, from the difference that most of the keys in each stretch agree on.
//
// The steps are those of "Finding marks" in README.md. Steps 1 and 6 are here, searching.stet drops
// repeated keys for step 2, and windows.stet does the rest. known_marks.stet has the rules for
// known marks, and finding_rules.stet has the terms of the claims.

part finding_proof

import ./choice
import ./clocks { may_follow }
import ./finding_rules {
  is_covered, is_from_a_stretch, is_guess, is_rightly_skipped, is_the_most, is_valid,
  keeps_the_most, lefts_never_fall, starts_a_stretch, stretch_count, uncovered_count,
}
import ./known_marks { KnownMarks }
import ./positions
import ./rules { is_ascending, is_strictly_ascending, marks_are_in_order }
import ./searching { Searcher }
import ./terms { FoundMarks, Guess, Mark, Search, SkippedStretch }

pub type InvalidSearch = least_above_most | negative_width | size_below_one

InvalidSearch is Shown {
  fn text(self) -> Text {
    match self {
      :least_above_most => "the search's least difference is above its most"
      :negative_width => "the search's width is negative"
      :size_below_one => "the search's stretch size is below 1"
    }
  }
}

pub fn check_search(search: Search) fails InvalidSearch {
  if search.least > search.most { fail :least_above_most }
  if search.width < 0 { fail :negative_width }
  if search.stretch_size < 1 { fail :size_below_one }
}

pub fn find_marks(left: [Int], right: [Int], search: Search, known: [Mark]) -> FoundMarks {
  proved require is_ascending(left) and is_ascending(right)
  proved require is_valid(search) and marks_are_in_order(known)

  claim marks_are_in_order(result.marks)
  claim every mark in known { result.marks.has(mark) }
  claim every mark in result.marks {
    known.has(mark) or is_from_a_stretch(mark, left, right, search, known)
  }

  claim keeps_the_most(result, left, right, search, known)
  claim every skip in result.skipped { is_rightly_skipped(skip, left, right, search, known) }

  claim is_strictly_ascending(result.skipped.map(skip => skip.position))
  spec size = search.stretch_size
  claim result.marks.size - known.size + result.skipped.size
    == uncovered_count(left, stretch_count(left.size, size), size, known)

  var (guesses, skipped) = search_stretches(left, Searcher(right, search), known)
  kept = drop_backward(guesses, edit skipped)
  FoundMarks { marks: known_marks.merged(known, kept), skipped }
}

// Each stretch that isn't covered gives a guess that clashes with no known mark, or is skipped.
fn search_stretches(
  left: [Int],
  take searcher: Searcher,
  known: [Mark],
) -> (List<Guess>, List<SkippedStretch>) {
  spec right = (old searcher).right
  spec search = (old searcher).search
  proved require is_ascending(left) and marks_are_in_order(known)

  // `stet add` warns that the loop may not end, unless a plain `require` says this too.
  require searcher.search.stretch_size >= 1

  claim every guess in result.0 { is_guess(guess, left, right, search, known) }
  claim every skip in result.1 {
    is_rightly_skipped(skip, left, right, search, known) and skip.reason != :backward
  }

  claim are_ordered_and_disjoint(result.0, result.1)
  claim lefts_never_fall(result.0.map(guess => guess.mark))
  spec size = search.stretch_size
  claim result.0.size + result.1.size
    == uncovered_count(left, stretch_count(left.size, size), size, known)

  var guesses = List<Guess>(), skipped = List<SkippedStretch>(), next: Size = 0
  var nearby = KnownMarks(known)
  spec var done = 0
  while next < left.size {
    invariant next == left.size or (starts_a_stretch(next, left.size, size) and next == done * size)
    invariant next < left.size or done == stretch_count(left.size, size)
    invariant guesses.size + skipped.size == uncovered_count(left, done, size, known)
    invariant next == left.size or nearby.is_before(left[next])
    invariant every guess in guesses {
      guess.position < next
        and (next == left.size or guess.mark.left <= left[next])
        and is_guess(guess, left, right, search, known)
    }

    invariant every skip in skipped {
      skip.position < next
        and skip.reason != :backward
        and is_rightly_skipped(skip, left, right, search, known)
    }

    decreases left.size - next

    position = next
    next = stretch_end(position, left.size, searcher.search.stretch_size)
    spec done += 1

    nearby.move_to(left[position])
    prove is_covered(left, position, size, known) == nearby.covers_up_to(left[next - 1])
    if nearby.covers_up_to(left[next - 1]) { continue }

    match searcher.outcome_of(left[position..next]) {
      :skips(reason) => skipped.push(SkippedStretch { position, reason })
      :gives(mark) => if nearby.overruler_of(mark) is some(at) {
        skipped.push(SkippedStretch { position, reason: :overruled(at) })
      } else {
        guesses.push(Guess { position, mark })
      }
    }
  }

  (guesses, skipped)
}

// Step 1. Where the stretch that starts at `position` ends. Leftovers join the last stretch.
fn stretch_end(position: Size, items: Size, size: Int) -> Size {
  proved require position < items and size >= 1

  is_last = (items - position) / 2 < size
  if is_last { items } else { position + size }
}

// Step 6. Returns the most of the guesses' marks that are in order, and adds the others' stretches
// to `skipped`.
fn drop_backward(guesses: [Guess], edit skipped: List<SkippedStretch>) -> List<Mark> {
  spec early = old skipped
  proved require are_ordered_and_disjoint(guesses, skipped)
  proved require lefts_never_fall(guesses.map(guess => guess.mark))
  claim marks_are_in_order(result) and is_the_most(result.size, guesses.map(guess => guess.mark))
  claim every mark in result {
    any guess in guesses { guess.mark == mark }
  }

  claim result.size + skipped.size == guesses.size + early.size
  claim is_strictly_ascending(skipped.map(skip => skip.position))
  claim every skip in skipped { early.has(skip) or is_a_dropped_guess(skip, guesses) }

  marks = guesses.map(guess => guess.mark)

  // Usually nothing clashes, and this check is much quicker than choosing.
  if every at in 1..marks.size { may_follow(marks[at], marks[at - 1]) } {
    proof all_is_the_most(marks)
    return marks
  }

  kept = choice.longest_chain(marks)
  dropped = positions.unused_positions(marks.size, kept)
  for n, at in dropped {
    invariant every skip in skipped {
      every later in n..dropped.size { skip.position != guesses[dropped[later]].position }
    }

    invariant every j in 0..skipped.size {
      every i in 0..j { skipped[i].position != skipped[j].position }
    }

    skipped.push(SkippedStretch { position: guesses[at].position, reason: :backward })
  }

  skipped.sort_by_int(skip => skip.position)
  kept.map(at => marks[at])
}
