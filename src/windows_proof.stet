// Why sliding one window over the sorted candidates gives every window's support.
part of windows

spec fn is_by_difference(candidates: [Candidate]) -> Bool {
  every j in 0..candidates.size {
    every i in 0..j { candidates[i].difference <= candidates[j].difference }
  }
}

// These are all of the stretch's candidates, and nothing else.
spec fn are_candidates(candidates: [Candidate], keys: [Int], right: [Int], search: Search) -> Bool {
  (every candidate in candidates { is_candidate(candidate, keys, right, search) })
    and every key_at in 0..keys.size { has_all_of(candidates, key_at, keys[key_at], right, search) }
}

spec fn is_candidate(candidate: Candidate, keys: [Int], right: [Int], search: Search) -> Bool {
  candidate.key_at < keys.size
    and search.least <= candidate.difference <= search.most
    and any other in right { other - keys[candidate.key_at] == candidate.difference }
}

spec fn has_all_of(
  candidates: [Candidate],
  key_at: Int,
  key: Int,
  right: [Int],
  search: Search,
) -> Bool {
  every other in right {
    if search.least <= other - key <= search.most { backs(candidates, key_at, other - key, 0) }
  }
}

spec fn backs(candidates: [Candidate], key_at: Int, window: Int, width: Int) -> Bool {
  any candidate in candidates {
    candidate.key_at == key_at and window <= candidate.difference <= window + width
  }
}

// A window's support, among just these candidates.
spec fn backing(candidates: [Candidate], key_count: Int, window: Int, width: Int) -> Int {
  range_list(0, key_count).count(key_at => backs(candidates, key_at, window, width))
}

// The window whose top is at the range's last candidate.
spec fn window_of(range: CandidateRange, candidates: [Candidate], width: Int) -> Int {
  require 0 < range.end <= candidates.size

  candidates[range.end - 1].difference - width
}

// It has just the candidates that are within the width of its last one, and their support.
spec fn is_range_of_a_window(
  range: CandidateRange,
  candidates: [Candidate],
  key_count: Int,
  width: Int,
) -> Bool {
  range.start < range.end <= candidates.size
    and range.support == backing(candidates, key_count, window_of(range, candidates, width), width)
    and every at, candidate in candidates {
      (range.start <= at < range.end)
        == (0 <= candidate.difference - window_of(range, candidates, width) <= width)
    }
}

// The window has less support than the range's, or as much and isn't lower.
spec fn is_no_better(
  window: Int,
  range: CandidateRange,
  candidates: [Candidate],
  key_count: Int,
  width: Int,
) -> Bool {
  backing(candidates, key_count, window, width) <= range.support
    and (not (0 < range.end <= candidates.size)
      or backing(candidates, key_count, window, width) < range.support
      or window >= window_of(range, candidates, width))
}

// For each key, it has the last position before `end` that holds one of its candidates, or -1.
spec fn is_latest(latest: [Int], candidates: [Candidate], end: Int) -> Bool {
  0 <= end <= candidates.size
    and (every key_at, at in latest {
      at == -1 or (0 <= at < end and candidates[at].key_at == key_at)
    })
    and every at in 0..end {
      candidates[at].key_at < latest.size and at <= latest[candidates[at].key_at]
    }
}

spec fn count_from(latest: [Int], start: Int) -> Int { latest.count(at => at >= start) }

proof fn a_candidate_leaves(latest: [Int], candidates: [Candidate], start: Int, end: Int) {
  require is_latest(latest, candidates, end), 0 <= start < end
  claim count_from(latest, start + 1)
    == count_from(latest, start) - Int(latest[candidates[start].key_at] == start)
}

// A window whose candidates are all from `start` to `end` has no more support than those give, and
// it has all of that if it holds them all.
proof fn latest_gives_backing(
  latest: [Int],
  candidates: [Candidate],
  start: Int,
  end: Int,
  window: Int,
  width: Int,
) {
  require is_latest(latest, candidates, end), 0 <= start
  require every at, candidate in candidates {
    if window <= candidate.difference <= window + width { start <= at < end }
  }

  claim backing(candidates, latest.size, window, width) <= count_from(latest, start)
  claim if every at in start..end { window <= candidates[at].difference <= window + width } {
    backing(candidates, latest.size, window, width) == count_from(latest, start)
  }
}

proof fn backing_is_support(
  candidates: [Candidate],
  keys: [Int],
  right: [Int],
  search: Search,
  window: Int,
) {
  require are_candidates(candidates, keys, right, search)
  claim backing(candidates, keys.size, window, search.width) == support(keys, right, search, window)

  prove every key_at, key in keys {
    has_candidate(key, right, search, window) == backs(candidates, key_at, window, search.width)
  }
}

proof fn backing_grows(
  some_of: [Candidate],
  from: Int,
  more: [Candidate],
  to: Int,
  key_count: Int,
  width: Int,
) {
  require every candidate in some_of {
    if from <= candidate.difference <= from + width {
      more.has(candidate) and to <= candidate.difference <= to + width
    }
  }

  claim backing(some_of, key_count, from, width) <= backing(more, key_count, to, width)
}

// There's a rival just if the candidates on one side of the best window have a majority of their
// own.
proof fn rivals_are_on_one_side(
  candidates: [Candidate],
  keys: [Int],
  right: [Int],
  search: Search,
  best: CandidateRange,
  below: CandidateRange,
  above: CandidateRange,
) {
  spec key_count = keys.size
  spec width = search.width

  require width >= 0, are_candidates(candidates, keys, right, search), is_by_difference(candidates)
  require is_range_of_a_window(best, candidates, key_count, width)
  require is_best_of(below, candidates[..best.start], key_count, width)
  require is_best_of(above, candidates[best.end..], key_count, width)

  claim has_rival(keys, right, search, window_of(best, candidates, width))
    == (2 * max(below.support, above.support) > key_count)

  (lower, higher) = (candidates[..best.start], candidates[best.end..])
  best_window = window_of(best, candidates, width)
  if 2 * below.support > key_count {
    rival = window_of(below, lower, width)
    backing_grows(lower, rival, candidates, rival, key_count, width)
    backing_is_support(candidates, keys, right, search, rival)
  } else if 2 * above.support > key_count {
    rival = max(window_of(above, higher, width), best_window + width + 1)
    backing_grows(higher, window_of(above, higher, width), candidates, rival, key_count, width)
    backing_is_support(candidates, keys, right, search, rival)
  } else {
    prove every window: i128 {
      if window + width < best_window or window > best_window + width {
        2 * support(keys, right, search, window) <= key_count
      }
    } by {
      backing_grows(
        candidates,
        window,
        if window < best_window { lower } else { higher },
        window,
        key_count,
        width,
      )
    }
  }
}

spec fn is_best_of(
  range: CandidateRange,
  candidates: [Candidate],
  key_count: Int,
  width: Int,
) -> Bool {
  ((range.support == 0 and range.end == 0)
      or (range.support > 0 and is_range_of_a_window(range, candidates, key_count, width)))
    and every window: i128 { is_no_better(window, range, candidates, key_count, width) }
}
