// Works out the median that a pairing reports.
import ./rules { is_median }

// The middle number, or the lower of the middle two. It's none if there are no numbers.
pub fn median_of(take numbers: List<Int>) -> Int? {
  claim if result is some(middle) {
    is_median(old numbers, middle)
  } else {
    (old numbers).is_empty()
  }

  if numbers.is_empty() { return none }
  numbers.sort_by_int(number => number)
  numbers[(numbers.size - 1) / 2]
}
