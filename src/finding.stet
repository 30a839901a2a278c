// Guesses marks, from the difference that most of the items in each stretch agree on.
import ./clocks
import ./terms { Mark, Search }

pub type InvalidSearch = least_above_most | negative_width | size_below_one

InvalidSearch is Shown {
  fn text(self) -> Text {
    match self {
      :least_above_most => "the search's least difference is above its most"
      :negative_width => "the search's width is negative"
      :size_below_one => "the search's stretch size is below 1"
    }
  }
}

pub type SkipReason =
  // No window has the support of more than half of the stretch's items.
  | weak
  // Another window has too, and it doesn't overlap the best one.
  | ambiguous
  // Its mark may not follow the last one that was kept.
  | backward

// A stretch that gave no mark, by the position of its first item in the left list.
pub data SkippedStretch { position: Size, reason: SkipReason }

// Each stretch is in one of these lists, and both are in order.
pub data FoundMarks { marks: List<Mark>, skipped: List<SkippedStretch> }

// A position in a stretch, and a right key minus the key there.
type Candidate { item: Size, difference: Int }

// A window, as the positions of the sorted candidates that are in it.
type Window { start: Size = 0, end: Size = 0, support: Int = 0 }

pub fn check_search(search: Search) fails InvalidSearch {
  if search.least > search.most { fail :least_above_most }
  if search.width < 0 { fail :negative_width }
  if search.stretch_size < 1 { fail :size_below_one }
}

// Both lists have to be in order, and the search has to be valid.
pub fn find_marks(left: [Int], right: [Int], search: Search) -> FoundMarks {
  var marks = List<Mark>(), skipped = List<SkippedStretch>(), next: Size = 0
  while next < left.size {
    // Leftovers join the last stretch.
    position = next
    is_last = (left.size - position) / 2 < search.stretch_size
    next = if is_last { left.size } else { position + search.stretch_size }

    mark = mark_of(left[position..next], right, search) catch reason {
      skipped.push(SkippedStretch { position, reason })
      continue
    }

    if marks.last() is some(previous) and not clocks.may_follow(mark, previous) {
      skipped.push(SkippedStretch { position, reason: :backward })
    } else {
      marks.push(mark)
    }
  }

  FoundMarks { marks, skipped }
}

fn mark_of(stretch: [Int], right: [Int], search: Search) -> Mark fails SkipReason {
  // The sort is stable, so equal differences stay in order of their left keys.
  var candidates = candidates_of(stretch, right, search)
  candidates.sort_by_int(candidate => candidate.difference)

  half = stretch.size / 2
  best = best_window(candidates, stretch.size, search.width)
  if best.support <= half { fail :weak }

  // A window that holds only candidates from one side of the best can be slid clear of it, and
  // loses none of them.
  below = best_window(candidates[..best.start], stretch.size, search.width)
  above = best_window(candidates[best.end..], stretch.size, search.width)
  if below.support > half or above.support > half { fail :ambiguous }

  middle = candidates[best.start + (best.end - best.start - 1) / 2]
  Mark { left: stretch[middle.item], right: stretch[middle.item] + middle.difference }
}

// The candidates of each item in turn.
fn candidates_of(stretch: [Int], right: [Int], search: Search) -> List<Candidate> {
  var candidates = List<Candidate>()
  for item, key in stretch {
    first = right.partition_point(other => i128(other) - key < search.least)
    for other in right[first..] {
      if i128(other) - key > search.most { break }
      candidates.push(Candidate { item, difference: other - key })
    }
  }

  candidates
}

// The lowest window that has the most support. Support only rises where a window's top reaches a
// candidate, so those are the only windows to try.
fn best_window(candidates: [Candidate], items: Size, width: Int) -> Window {
  // An item supports the window for as long as its latest candidate is in it.
  var latest = List.filled(items, -1), start: Size = 0, support = 0, best = Window {}
  for at, top in candidates {
    while i128(top.difference) - candidates[start].difference > width {
      if latest[candidates[start].item] == start { support -= 1 }
      start += 1
    }

    if latest[top.item] < start { support += 1 }
    latest[top.item] = at

    is_complete = at + 1 == candidates.size or candidates[at + 1].difference > top.difference
    if is_complete and support > best.support { best = Window { start, end: at + 1, support } }
  }

  best
}
