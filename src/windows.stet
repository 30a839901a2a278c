// Searches one stretch for the window of differences that most of its keys agree on. These are
// steps 2 to 5 of "Finding marks" in README.md.
//
// `keys` is always a stretch's different keys. A `window` is given by its lowest difference, while
// `start` and `end` are positions among the sorted candidates.

part windows_proof

import ./finding_rules { has_candidate, has_rival, is_best, is_outcome, is_valid, support }
import ./rules { is_ascending }
import ./terms { Mark, Outcome, Search }

// A position among a stretch's different keys, and a right key minus the key there.
type Candidate { key_at: Size, difference: Int }

// The positions of the sorted candidates that one window holds, and that window's support.
type CandidateRange { start: Size = 0, end: Size = 0, support: Int = 0 }

pub fn outcome_of(keys: [Int], right: [Int], search: Search) -> Outcome {
  proved require is_ascending(right) and is_valid(search)
  claim is_outcome(result, keys, right, search)

  // The sort is stable, so equal differences stay in order of their left keys.
  var candidates = candidates_of(keys, right, search)
  candidates.sort_by_int(candidate => candidate.difference)
  prove are_candidates(candidates, keys, right, search)

  half = keys.size / 2
  best = best_range(candidates, keys.size, search.width)
  prove every window: i128 {
    support(keys, right, search, window) == backing(candidates, keys.size, window, search.width)
      and is_no_better(window, best, candidates, keys.size, search.width)
  } by {
    // The list has every candidate, so counting in it gives the true support.
    backing_is_support(candidates, keys, right, search, window)
  }

  if best.support <= half { return :skips(:weak) }
  prove is_best(keys, right, search, window_of(best, candidates, search.width))

  // A window that holds only candidates from one side of the best can be slid clear of it, and
  // loses none of them.
  below = best_range(candidates[..best.start], keys.size, search.width)
  above = best_range(candidates[best.end..], keys.size, search.width)
  proof rivals_are_on_one_side(candidates, keys, right, search, best, below, above)
  if below.support > half or above.support > half { return :skips(:ambiguous) }

  middle = candidates[best.start + (best.end - best.start - 1) / 2]
  :gives(Mark { left: keys[middle.key_at], right: keys[middle.key_at] + middle.difference })
}

// The candidates of each key in turn.
fn candidates_of(keys: [Int], right: [Int], search: Search) -> List<Candidate> {
  proved require is_ascending(right)
  claim are_candidates(result, keys, right, search)

  var candidates = List<Candidate>()
  for key_at, key in keys {
    // Most of finding's time goes to this search, which is quicker in Ints than in i128s.
    first = if key.checked_add(search.least) is some(lowest) {
      right.partition_point(other => other < lowest)
    } else if search.least < 0 {
      0
    } else {
      right.size
    }

    for at in first..right.size {
      invariant every candidate in candidates { is_candidate(candidate, keys, right, search) }
      invariant every done in 0..key_at { has_all_of(candidates, done, keys[done], right, search) }
      invariant has_all_of(candidates, key_at, key, right[..at], search)

      other = right[at]
      if i128(other) - key > search.most { break }
      candidates.push(Candidate { key_at, difference: other - key })
    }
  }

  candidates
}

// The candidates in the lowest window that has the most support. Support only rises where a
// window's top reaches a candidate, so those are the only windows to try.
fn best_range(candidates: [Candidate], key_count: Size, width: Int) -> CandidateRange {
  proved require is_by_difference(candidates) and width >= 0
  proved require every candidate in candidates { candidate.key_at < key_count }
  claim is_best_of(result, candidates, key_count, width)

  // There's often nothing on one side of the best window, and this saves an allocation.
  if candidates.is_empty() { return CandidateRange {} }

  // A key supports the window for as long as its latest candidate is in it.
  var latest = List.filled(key_count, -1), start: Size = 0, backers = 0, best = CandidateRange {}
  for at, top in candidates {
    // `backers` is the number of keys that have a candidate from `start` up to `at`.
    invariant backers == count_from(latest, start)
    invariant latest.size == key_count and is_latest(latest, candidates, at) and start <= at
    invariant start == 0
      or (at > 0 and candidates[at - 1].difference - candidates[start - 1].difference > width)
    invariant (best.support == 0 and best.end == 0)
      or (best.support > 0
        and best.end <= at
        and is_range_of_a_window(best, candidates, key_count, width))

    // `best` is the best of the windows that end below this candidate.
    invariant every window: i128 {
      if at == candidates.size or window + width < candidates[at].difference {
        is_no_better(window, best, candidates, key_count, width)
      }
    }

    while i128(top.difference) - candidates[start].difference > width {
      invariant start <= at and backers == count_from(latest, start)
      decreases at - start

      // Its key only stops backing the window if this was its latest candidate.
      proof a_candidate_leaves(latest, candidates, start, at)
      if latest[candidates[start].key_at] == start { backers -= 1 }
      start += 1
    }

    if latest[top.key_at] < start { backers += 1 }
    latest[top.key_at] = at
    prove is_latest(latest, candidates, at + 1) and backers == count_from(latest, start)

    is_complete = at + 1 == candidates.size or candidates[at + 1].difference > top.difference
    prove every window: i128 {
      if top.difference <= window + width
          and (at + 1 == candidates.size or window + width < candidates[at + 1].difference) {
        backing(candidates, key_count, window, width) <= backers
      }
    } by {
      // Such a window's candidates are all from `start` up to this one.
      latest_gives_backing(latest, candidates, start, at + 1, window, width)
    }

    if is_complete and backers > best.support {
      proof latest_gives_backing(latest, candidates, start, at + 1, top.difference - width, width)
      best = CandidateRange { start, end: at + 1, support: backers }
    }
  }

  best
}
