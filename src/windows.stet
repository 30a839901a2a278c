// Searches one stretch for the window of differences that most of its keys agree on. These are
// steps 2 to 5 of "Finding marks" in README.md.

part windows_proof

import ./finding_rules { has_candidate, has_rival, is_best, is_outcome, is_valid, support }
import ./rules { is_ascending }
import ./terms { Mark, Outcome, Search }

// A position among a stretch's different keys, and a right key minus the key there.
type Candidate { item: Size, difference: Int }

// A window, as the positions of the sorted candidates that are in it.
type Window { start: Size = 0, end: Size = 0, support: Int = 0 }

pub fn outcome_of(stretch: [Int], right: [Int], search: Search) -> Outcome {
  proved require is_ascending(right) and is_valid(search)
  claim is_outcome(result, stretch, right, search)

  // The sort is stable, so equal differences stay in order of their left keys.
  var candidates = candidates_of(stretch, right, search)
  candidates.sort_by_int(candidate => candidate.difference)
  prove are_candidates(candidates, stretch, right, search)

  half = stretch.size / 2
  best = best_window(candidates, stretch.size, search.width)
  prove every window: i128 {
    support(stretch, right, search, window)
        == backing(candidates, stretch.size, window, search.width)
      and is_no_better(window, best, candidates, stretch.size, search.width)
  } by {
    backing_is_support(candidates, stretch, right, search, window)
  }

  if best.support <= half { return :skips(:weak) }
  prove is_best(stretch, right, search, start_of(best, candidates, search.width))

  // A window that holds only candidates from one side of the best can be slid clear of it, and
  // loses none of them.
  below = best_window(candidates[..best.start], stretch.size, search.width)
  above = best_window(candidates[best.end..], stretch.size, search.width)
  proof rivals_are_on_one_side(candidates, stretch, right, search, best, below, above)
  if below.support > half or above.support > half { return :skips(:ambiguous) }

  middle = candidates[best.start + (best.end - best.start - 1) / 2]
  :gives(Mark { left: stretch[middle.item], right: stretch[middle.item] + middle.difference })
}

// The candidates of each item in turn.
fn candidates_of(stretch: [Int], right: [Int], search: Search) -> List<Candidate> {
  proved require is_ascending(right)
  claim are_candidates(result, stretch, right, search)

  var candidates = List<Candidate>()
  for item, key in stretch {
    // Most of finding's time goes to this search, which is quicker in Ints than in i128s.
    first = if key.checked_add(search.least) is some(lowest) {
      right.partition_point(other => other < lowest)
    } else if search.least < 0 {
      0
    } else {
      right.size
    }

    for at in first..right.size {
      invariant every candidate in candidates { is_candidate(candidate, stretch, right, search) }
      invariant every done in 0..item { has_all_of(candidates, done, stretch[done], right, search) }
      invariant has_all_of(candidates, item, key, right[..at], search)

      other = right[at]
      if i128(other) - key > search.most { break }
      candidates.push(Candidate { item, difference: other - key })
    }
  }

  candidates
}

// The lowest window that has the most support. Support only rises where a window's top reaches a
// candidate, so those are the only windows to try.
fn best_window(candidates: [Candidate], items: Size, width: Int) -> Window {
  proved require is_by_difference(candidates) and width >= 0
  proved require every candidate in candidates { candidate.item < items }
  claim is_best_of(result, candidates, items, width)

  // An item supports the window for as long as its latest candidate is in it.
  var latest = List.filled(items, -1), start: Size = 0, backers = 0, best = Window {}
  for at, top in candidates {
    // `backers` is the number of different items that have a candidate from `start` up to `at`.
    invariant backers == count_from(latest, start)
    invariant latest.size == items and is_latest(latest, candidates, at) and start <= at
    invariant start == 0
      or (at > 0 and candidates[at - 1].difference - candidates[start - 1].difference > width)
    invariant (best.support == 0 and best.end == 0)
      or (best.support > 0 and best.end <= at and is_window(best, candidates, items, width))

    // `best` is the best of the windows that end below this candidate.
    invariant every window: i128 {
      if at == candidates.size or window + width < candidates[at].difference {
        is_no_better(window, best, candidates, items, width)
      }
    }

    while i128(top.difference) - candidates[start].difference > width {
      invariant start <= at and backers == count_from(latest, start)
      decreases at - start

      proof a_candidate_leaves(latest, candidates, start, at)
      if latest[candidates[start].item] == start { backers -= 1 }
      start += 1
    }

    if latest[top.item] < start { backers += 1 }
    latest[top.item] = at
    prove is_latest(latest, candidates, at + 1) and backers == count_from(latest, start)

    is_complete = at + 1 == candidates.size or candidates[at + 1].difference > top.difference
    prove every window: i128 {
      if top.difference <= window + width
          and (at + 1 == candidates.size or window + width < candidates[at + 1].difference) {
        backing(candidates, items, window, width) <= backers
      }
    } by {
      latest_gives_backing(latest, candidates, start, at + 1, window, width)
    }

    if is_complete and backers > best.support {
      proof latest_gives_backing(latest, candidates, start, at + 1, top.difference - width, width)
      best = Window { start, end: at + 1, support: backers }
    }
  }

  best
}
