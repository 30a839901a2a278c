// Searches stretches against one right list, so that equal keys count once and cost little. This is
// the start of step 2 of "Finding marks" in README.md.

part searching_proof

import ./finding_rules { is_outcome, is_valid }
import ./rules { is_ascending }
import ./terms { Outcome, Search }
import ./windows

// The outcome of any stretch whose items all have this key.
type Remembered { key: Int, outcome: Outcome }

pub type Searcher {
  // The right list's different keys.
  pub readonly right: List<Int>,
  pub readonly search: Search,
  // Room for a stretch's different keys. Allocating it each time would slow short stretches down.
  keys: List<Int> = [],
  remembered: Remembered? = none,
}
  claim is_ascending(@right) and @right == @right.deduped() and is_valid(@search)
  claim if @remembered is some(last) { is_outcome(last.outcome, [last.key], @right, @search) }

pub fn Searcher.new(right: [Int], search: Search) -> Searcher {
  proved require is_ascending(right) and is_valid(search)
  claim result.right == right.deduped() and result.search == search

  var different = copy right
  different.dedup()
  proof different_keys_are_all_kept(different)
  Searcher { right: different, search }
}

pub fn Searcher.outcome_of(edit self, stretch: [Int]) -> Outcome {
  proved require is_ascending(stretch) and not stretch.is_empty()
  claim is_outcome(result, stretch.deduped(), @right, @search)

  if stretch[0] == stretch[stretch.size - 1] { return @outcome_of_key(stretch[0]) }

  @keys.clear()
  @keys.extend(stretch)
  @keys.dedup()
  windows.outcome_of(@keys, @right, @search)
}

// A repeated key can fill many stretches, and they share one search. The left list is in order, so
// no other stretches can have the same keys as each other.
fn Searcher.outcome_of_key(edit self, key: Int) -> Outcome {
  claim is_outcome(result, [key], @right, @search)

  if @remembered is some(last) and last.key == key { return last.outcome }
  outcome = windows.outcome_of([key], @right, @search)
  @remembered = Remembered { key, outcome }
  outcome
}
