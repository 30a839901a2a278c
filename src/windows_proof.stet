// Why sliding one window over the sorted candidates gives every window's support.
part of windows

spec fn is_by_difference(candidates: [Candidate]) -> Bool {
  every j in 0..candidates.size {
    every i in 0..j { candidates[i].difference <= candidates[j].difference }
  }
}

// These are all of the stretch's candidates, and nothing else.
spec fn are_candidates(
  candidates: [Candidate],
  stretch: [Int],
  right: [Int],
  search: Search,
) -> Bool {
  (every candidate in candidates { is_candidate(candidate, stretch, right, search) })
    and every item in 0..stretch.size { has_all_of(candidates, item, stretch[item], right, search) }
}

spec fn is_candidate(candidate: Candidate, stretch: [Int], right: [Int], search: Search) -> Bool {
  candidate.item < stretch.size
    and search.least <= candidate.difference <= search.most
    and any other in right { other - stretch[candidate.item] == candidate.difference }
}

spec fn has_all_of(
  candidates: [Candidate],
  item: Int,
  key: Int,
  right: [Int],
  search: Search,
) -> Bool {
  every other in right {
    if search.least <= other - key <= search.most { backs(candidates, item, other - key, 0) }
  }
}

spec fn backs(candidates: [Candidate], item: Int, window: Int, width: Int) -> Bool {
  any candidate in candidates {
    candidate.item == item and window <= candidate.difference <= window + width
  }
}

// A window's support, among just these candidates.
spec fn backing(candidates: [Candidate], items: Int, window: Int, width: Int) -> Int {
  range_list(0, items).count(item => backs(candidates, item, window, width))
}

spec fn start_of(found: Window, candidates: [Candidate], width: Int) -> Int {
  require 0 < found.end <= candidates.size

  candidates[found.end - 1].difference - width
}

// It has just the candidates that are within the width of its last one, and their support.
spec fn is_window(found: Window, candidates: [Candidate], items: Int, width: Int) -> Bool {
  found.start < found.end <= candidates.size
    and found.support == backing(candidates, items, start_of(found, candidates, width), width)
    and every at, candidate in candidates {
      (found.start <= at < found.end)
        == (0 <= candidate.difference - start_of(found, candidates, width) <= width)
    }
}

// The window has less support than the one found, or as much and isn't lower.
spec fn is_no_better(
  window: Int,
  found: Window,
  candidates: [Candidate],
  items: Int,
  width: Int,
) -> Bool {
  backing(candidates, items, window, width) <= found.support
    and (not (0 < found.end <= candidates.size)
      or backing(candidates, items, window, width) < found.support
      or window >= start_of(found, candidates, width))
}

// For each item, it has the last position before `end` that holds one of its candidates, or -1.
spec fn is_latest(latest: [Int], candidates: [Candidate], end: Int) -> Bool {
  0 <= end <= candidates.size
    and (every item, at in latest { at == -1 or (0 <= at < end and candidates[at].item == item) })
    and every at in 0..end {
      candidates[at].item < latest.size and at <= latest[candidates[at].item]
    }
}

spec fn count_from(latest: [Int], start: Int) -> Int { latest.count(at => at >= start) }

proof fn a_candidate_leaves(latest: [Int], candidates: [Candidate], start: Int, end: Int) {
  require is_latest(latest, candidates, end), 0 <= start < end
  claim count_from(latest, start + 1)
    == count_from(latest, start) - Int(latest[candidates[start].item] == start)
}

// A window whose candidates are all from `start` to `end` has no more support than those give, and
// it has all of that if it holds them all.
proof fn latest_gives_backing(
  latest: [Int],
  candidates: [Candidate],
  start: Int,
  end: Int,
  window: Int,
  width: Int,
) {
  require is_latest(latest, candidates, end), 0 <= start
  require every at, candidate in candidates {
    if window <= candidate.difference <= window + width { start <= at < end }
  }

  claim backing(candidates, latest.size, window, width) <= count_from(latest, start)
  claim if every at in start..end { window <= candidates[at].difference <= window + width } {
    backing(candidates, latest.size, window, width) == count_from(latest, start)
  }
}

proof fn backing_is_support(
  candidates: [Candidate],
  stretch: [Int],
  right: [Int],
  search: Search,
  window: Int,
) {
  require are_candidates(candidates, stretch, right, search)
  claim backing(candidates, stretch.size, window, search.width)
    == support(stretch, right, search, window)

  prove every item, key in stretch {
    has_candidate(key, right, search, window) == backs(candidates, item, window, search.width)
  }
}

proof fn backing_grows(
  some_of: [Candidate],
  from: Int,
  more: [Candidate],
  to: Int,
  items: Int,
  width: Int,
) {
  require every candidate in some_of {
    if from <= candidate.difference <= from + width {
      more.has(candidate) and to <= candidate.difference <= to + width
    }
  }

  claim backing(some_of, items, from, width) <= backing(more, items, to, width)
}

// There's a rival just if the candidates on one side of the best window have a majority of their
// own.
proof fn rivals_are_on_one_side(
  candidates: [Candidate],
  stretch: [Int],
  right: [Int],
  search: Search,
  best: Window,
  below: Window,
  above: Window,
) {
  spec items = stretch.size
  spec width = search.width

  require width >= 0,
    are_candidates(candidates, stretch, right, search),
    is_by_difference(candidates)
  require is_window(best, candidates, items, width)
  require is_best_of(below, candidates[..best.start], items, width)
  require is_best_of(above, candidates[best.end..], items, width)

  claim has_rival(stretch, right, search, start_of(best, candidates, width))
    == (2 * max(below.support, above.support) > items)

  (lower, higher) = (candidates[..best.start], candidates[best.end..])
  start = start_of(best, candidates, width)
  if 2 * below.support > items {
    rival = start_of(below, lower, width)
    backing_grows(lower, rival, candidates, rival, items, width)
    backing_is_support(candidates, stretch, right, search, rival)
  } else if 2 * above.support > items {
    rival = max(start_of(above, higher, width), start + width + 1)
    backing_grows(higher, start_of(above, higher, width), candidates, rival, items, width)
    backing_is_support(candidates, stretch, right, search, rival)
  } else {
    prove every window: i128 {
      if window + width < start or window > start + width {
        2 * support(stretch, right, search, window) <= items
      }
    } by {
      backing_grows(
        candidates,
        window,
        if window < start { lower } else { higher },
        window,
        items,
        width,
      )
    }
  }
}

spec fn is_best_of(found: Window, candidates: [Candidate], items: Int, width: Int) -> Bool {
  ((found.support == 0 and found.end == 0)
      or (found.support > 0 and is_window(found, candidates, items, width)))
    and every window: i128 { is_no_better(window, found, candidates, items, width) }
}
