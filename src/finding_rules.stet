// The terms that the claims about finding marks are written in. None of this is compiled. A window
// is named by its lowest difference, which is an i128 because it may be beyond an Int.
import ./rules { marks_are_in_order }
import ./terms { FoundMarks, Guess, Mark, Outcome, Search, SkippedStretch }

pub spec fn is_valid(search: Search) -> Bool {
  search.least <= search.most and search.width >= 0 and search.stretch_size >= 1
}

pub spec fn stretch_count(items: Int, size: Int) -> Int {
  if items == 0 or size < 1 { 0 } else { max(1, items / size) }
}

pub spec fn starts_a_stretch(position: Int, items: Int, size: Int) -> Bool {
  size >= 1
    and 0 <= position < items
    and position % size == 0
    and (position == 0 or position + size <= items)
}

// Leftovers join the last stretch.
pub spec fn stretch_at(left: [Int], position: Int, size: Int) -> [Int] {
  require starts_a_stretch(position, left.size, size)

  if position + 2 * size > left.size { left[position..] } else { left[position..position + size] }
}

// A known mark's left key is from the stretch's first key to its last.
pub spec fn is_covered(left: [Int], position: Int, size: Int, known: [Mark]) -> Bool {
  if not starts_a_stretch(position, left.size, size) { return false }
  stretch = stretch_at(left, position, size)
  any mark in known { stretch[0] <= mark.left <= stretch[stretch.size - 1] }
}

// How many of the first `count` stretches aren't covered.
pub spec fn uncovered_count(left: [Int], count: Int, size: Int, known: [Mark]) -> Int {
  range_list(0, count).count(number => not is_covered(left, number * size, size, known))
}

// The keys that one stretch's search compares.
pub spec data SearchedKeys { stretch: [Int], right: [Int] }

// Equal keys count once, within a stretch and within the right list. It's none unless a stretch
// starts at this position and isn't covered.
pub spec fn searched_keys(
  position: Int,
  left: [Int],
  right: [Int],
  search: Search,
  known: [Mark],
) -> SearchedKeys? {
  size = search.stretch_size
  if not starts_a_stretch(position, left.size, size) { return none }
  if is_covered(left, position, size, known) { return none }
  SearchedKeys { stretch: stretch_at(left, position, size).deduped(), right: right.deduped() }
}

pub spec fn is_in_window(difference: Int, search: Search, window: Int) -> Bool {
  search.least <= difference <= search.most and window <= difference <= window + search.width
}

pub spec fn has_candidate(key: Int, right: [Int], search: Search, window: Int) -> Bool {
  any other in right { is_in_window(other - key, search, window) }
}

// Here and below, `keys` is one stretch's different keys.
pub spec fn support(keys: [Int], right: [Int], search: Search, window: Int) -> Int {
  keys.count(key => has_candidate(key, right, search, window))
}

pub spec fn is_weak(keys: [Int], right: [Int], search: Search) -> Bool {
  every window: i128 { 2 * support(keys, right, search, window) <= keys.size }
}

// It has the most support, which is more than half, and it's the lowest if several tie.
pub spec fn is_best(keys: [Int], right: [Int], search: Search, best: Int) -> Bool {
  most = support(keys, right, search, best)
  2 * most > keys.size and every window: i128 {
    support(keys, right, search, window) < most
      or (support(keys, right, search, window) == most and window >= best)
  }
}

// A window that doesn't overlap this one has more than half too.
pub spec fn has_rival(keys: [Int], right: [Int], search: Search, best: Int) -> Bool {
  any window: i128 {
    (window + search.width < best or window > best + search.width)
      and 2 * support(keys, right, search, window) > keys.size
  }
}

pub spec fn is_ambiguous(keys: [Int], right: [Int], search: Search) -> Bool {
  any best: i128 {
    is_best(keys, right, search, best) and has_rival(keys, right, search, best)
  }
}

// The stretch is neither weak nor ambiguous, and the mark is a candidate in its best window.
pub spec fn is_backed(mark: Mark, keys: [Int], right: [Int], search: Search) -> Bool {
  keys.has(mark.left) and right.has(mark.right) and any best: i128 {
    is_best(keys, right, search, best)
      and not has_rival(keys, right, search, best)
      and is_in_window(mark.right - mark.left, search, best)
  }
}

pub spec fn is_outcome(outcome: Outcome, keys: [Int], right: [Int], search: Search) -> Bool {
  match outcome {
    :gives(mark) => is_backed(mark, keys, right, search)
    :skips(reason) => (reason == :weak and is_weak(keys, right, search))
      or (reason == :ambiguous and is_ambiguous(keys, right, search))
  }
}

// Neither mark may follow the other.
pub spec fn clash(a: Mark, b: Mark) -> Bool {
  not (a.left < b.left and a.right <= b.right) and not (b.left < a.left and b.right <= a.right)
}

pub spec fn clashes_with_none(mark: Mark, known: [Mark]) -> Bool {
  every mine in known { not clash(mark, mine) }
}

// The mark clashes with the known mark at `position`, and any other that it clashes with is
// farther.
pub spec fn is_nearest_clash(mark: Mark, known: [Mark], position: Int) -> Bool {
  0 <= position < known.size and clash(mark, known[position]) and every at, mine in known {
    at == position
      or not clash(mark, mine)
      or left_key_distance(mark, mine) > left_key_distance(mark, known[position])
  }
}

spec fn left_key_distance(a: Mark, b: Mark) -> Int { max(a.left - b.left, b.left - a.left) }

pub spec fn lefts_never_fall(marks: [Mark]) -> Bool {
  every j in 0..marks.size {
    every i in 0..j { marks[i].left <= marks[j].left }
  }
}

// No more than `count` of these marks can be put in order.
pub spec fn is_the_most(count: Int, marks: [Mark]) -> Bool {
  every rival: List<Mark> {
    if marks_are_in_order(rival) and every mark in rival { marks.has(mark) } { rival.size <= count }
  }
}

// The stretch is searched, and it's weak or ambiguous if that's the reason given. Otherwise it's
// neither, and it's overruled just if its mark clashes with a known one.
pub spec fn is_rightly_skipped(
  skip: SkippedStretch,
  left: [Int],
  right: [Int],
  search: Search,
  known: [Mark],
) -> Bool {
  keys = searched_keys(skip.position, left, right, search, known) else return false
  match skip.reason {
    :weak => is_weak(keys.stretch, keys.right, search)
    :ambiguous => is_ambiguous(keys.stretch, keys.right, search)
    :backward => any mark: Mark {
      is_backed(mark, keys.stretch, keys.right, search) and clashes_with_none(mark, known)
    }
    :overruled(at) => any mark: Mark {
      is_backed(mark, keys.stretch, keys.right, search) and is_nearest_clash(mark, known, at)
    }
  }
}

// Some stretch is searched, and backs the mark.
pub spec fn is_from_a_stretch(
  mark: Mark,
  left: [Int],
  right: [Int],
  search: Search,
  known: [Mark],
) -> Bool {
  any position in 0..left.size {
    searched_keys(position, left, right, search, known) is some(keys)
      and is_backed(mark, keys.stretch, keys.right, search)
  }
}

// The guess's stretch is searched and backs its mark, which no known mark overrules.
pub spec fn is_guess(
  guess: Guess,
  left: [Int],
  right: [Int],
  search: Search,
  known: [Mark],
) -> Bool {
  searched_keys(guess.position, left, right, search, known) is some(keys)
    and is_backed(guess.mark, keys.stretch, keys.right, search)
    and clashes_with_none(guess.mark, known)
}

// No more marks could be in order, of those that were found and kept and one from each stretch
// that's backward.
pub spec fn keeps_the_most(
  found: FoundMarks,
  left: [Int],
  right: [Int],
  search: Search,
  known: [Mark],
) -> Bool {
  any guesses: List<Guess> {
    (every guess in guesses { is_guess(guess, left, right, search, known) })
      and (every mark in found.marks {
        known.has(mark) or any guess in guesses { guess.mark == mark }
      })
      and (every skip in found.skipped {
        skip.reason != :backward or any guess in guesses { guess.position == skip.position }
      })
      and is_the_most(found.marks.size - known.size, guesses.map(guess => guess.mark))
  }
}
